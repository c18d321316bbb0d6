// A repair packet. Inside its frame it has:
//
//   4 bytes    the map's edition
//   4 bytes    how many ingredients there are
//   12 bytes   for each ingredient: its tile's number, its size and its fingerprint
//   the rest   the XOR of the ingredients, as long as the longest of them
//
// It doesn't name its receivers. Any vehicle that lacks just one ingredient can use it.
import xxh
import ./frame { FrameError }
import ./ids { Edition, Tile }
import ./xor

const header_size = 8
const ingredient_size = 12

// Where the ingredients start in a whole message, which has its kind in front.
const listing_start = 1 + header_size

pub data Ingredient { tile: Tile, size: u32, fingerprint: u32 }

// Most packets are of no use to a vehicle, so the ingredients are left in the message, to be read
// as far as they're needed.
pub type Packet { pub readonly edition: Edition, listing: [u8], pub readonly mix: [u8] }

pub inline fn Packet.ingredient_count(self) -> Size { @listing.size / ingredient_size }

pub inline fn Packet.ingredient(self, n: Size) -> Ingredient {
  require n < @ingredient_count()

  at = ingredient_size * n
  Ingredient {
    tile: Int(@listing.load_le32(at)),
    size: @listing.load_le32(at + 4),
    fingerprint: @listing.load_le32(at + 8),
  }
}

pub fn Packet.ingredients(self) -> List<Ingredient> {
  claim result.size == @ingredient_count()
  claim every n in 0..result.size { result[n] == @ingredient(n) }

  List.filled_by(@ingredient_count(), n => @ingredient(n))
}

// This isn't a CRC, since all tiles of one size that end in their own CRC would look alike to it.
pub fn fingerprint(bytes: [u8]) -> u32 { u32.wrap(xxh.xxh64(bytes)) }

// Whether these are the bytes that the center mixed in.
pub fn Ingredient.matches(self, bytes: [u8]) -> Bool {
  bytes.size == @size and fingerprint(bytes) == @fingerprint
}

// How many bytes a whole packet has, frame and all, if its longest ingredient has `mix_size`.
pub inline fn size_for(ingredient_count: Size, mix_size: Size) -> Int {
  frame.overhead + header_size + ingredient_size * ingredient_count + mix_size
}

// Returns the packet that mixes these tiles. `map` has the bytes of every tile, each under 4 GiB.
pub fn encode(edition: Edition, tiles: [Tile], map: [List<u8>]) -> List<u8> {
  require every tile in tiles { tile < map.size and map[tile].size < 1 << 32 }
  claim decode(result).edition == edition and decode(result).carries(tiles, map)

  contents = tiles.map(tile => map[tile][..])
  var mix_size = 0
  for done, bytes in contents {
    invariant is_longest(mix_size, contents[..done])

    mix_size = max(mix_size, bytes.size)
  }

  spec mix_start = listing_start + ingredient_size * tiles.size
  body_size = header_size + ingredient_size * tiles.size + mix_size
  sealed = frame.seal(:packet, body_size, (edit message) => {
    var mix = List.filled(mix_size, u8(0))
    message.put_le32(u32(edition))
    message.put_le32(u32(tiles.size))
    xor.add_tiles(edit mix, contents, n => {
      invariant message.size == listing_start + ingredient_size * n
      invariant every k in 0..n {
        is_listed(message, listing_start + ingredient_size * k, tiles[k], contents[k])
      }

      message.put_le32(u32(tiles[n]))
      message.put_le32(u32(contents[n].size))
      message.put_le32(fingerprint(contents[n]))
    })

    message.extend(mix)
  })

  prove frame.is_sealed(:packet, sealed)
  prove sealed.size == mix_start + mix_size + 4 and sealed.load_le32(5) == tiles.size
  prove every n in 0..tiles.size {
    is_listed(sealed, listing_start + ingredient_size * n, tiles[n], contents[n])
  }

  prove contents == contents_of(tiles, map)
  prove is_packet(sealed)
  sealed
}

pub fn decode(message: [u8]) -> Packet fails FrameError {
  claim never panics
  claim succeeds == is_packet(message)
  claim if succeeds { result.is_read_from(message) }
  claim if succeeds {
    every n in 0..result.ingredient_count() { result.ingredient(n).size <= result.mix.size }
  }

  body = frame.open(:packet, message)
  count = Int(body.le32(4) else fail :damaged)
  mix_start = header_size + ingredient_size * count
  if mix_start > body.size { fail :damaged }

  packet = Packet {
    edition: Int(body.load_le32(0)),
    listing: body[header_size..mix_start],
    mix: body[mix_start..],
  }

  for n in 0..packet.ingredient_count() {
    if packet.ingredient(n).size > packet.mix.size { fail :damaged }
  }

  packet
}

// Whether a message has a sound frame, all its ingredients, and a mix that's as long as each.
pub spec fn is_packet(message: [u8]) -> Bool {
  if message.size < frame.overhead + header_size or not frame.is_sealed(:packet, message) {
    return false
  }

  count = Int(message.load_le32(5))
  mix_size = message.size - frame.overhead - header_size - ingredient_size * count
  mix_size >= 0 and every n in 0..count {
    message.load_le32(listing_start + ingredient_size * n + 4) <= mix_size
  }
}

pub spec fn Packet.is_read_from(self, message: [u8]) -> Bool {
  mix_start = listing_start + ingredient_size * @ingredient_count()
  message.size == mix_start + @mix.size + 4
    and message.load_le32(1) == @edition
    and message.load_le32(5) == @ingredient_count()
    and @mix == message[mix_start..message.size - 4]
    and every n in 0..@ingredient_count() {
      spec at = listing_start + ingredient_size * n
      @ingredient(n).tile == message.load_le32(at)
        and @ingredient(n).size == message.load_le32(at + 4)
        and @ingredient(n).fingerprint == message.load_le32(at + 8)
    }
}

// Whether the packet lists just these tiles, and its mix is their XOR and as long as the longest.
pub spec fn Packet.carries(self, tiles: [Tile], map: [List<u8>]) -> Bool {
  every tile in tiles { tile < map.size }
    and @ingredient_count() == tiles.size
    and every n, tile in tiles {
      @ingredient(n).tile == tile and @ingredient(n).matches(map[tile])
    }
    and is_longest(@mix.size, contents_of(tiles, map))
    and every at, byte in @mix { byte == xor.mixed_byte(contents_of(tiles, map), at) }
}

pub spec fn contents_of(tiles: [Tile], map: [List<u8>]) -> [[u8]] {
  require every tile in tiles { tile < map.size }

  tiles.map(tile => map[tile][..])
}

spec fn is_longest(size: Int, contents: [[u8]]) -> Bool {
  every bytes in contents { bytes.size <= size }
    and (size == 0 or any bytes in contents { bytes.size == size })
}

spec fn is_listed(message: [u8], at: Int, tile: Tile, bytes: [u8]) -> Bool {
  0 <= at <= message.size - ingredient_size
    and message.load_le32(at) == tile
    and message.load_le32(at + 4) == bytes.size
    and message.load_le32(at + 8) == fingerprint(bytes)
}
