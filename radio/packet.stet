// A repair packet. Inside its frame it has:
//
//   4 bytes    how many ingredients there are
//   12 bytes   for each ingredient: its tile's number, its size and its fingerprint
//   the rest   the XOR of the ingredients, as long as the longest of them
//
// It doesn't name its receivers. Any vehicle that lacks just one ingredient can use it.
import xxh
import ./frame { FrameError }
import ./ids { Tile }
import ./xor

const ingredient_size = 12

pub data Ingredient { tile: Tile, size: u32, fingerprint: u32 }
pub data Packet { ingredients: List<Ingredient>, mix: [u8] }

// This isn't a CRC, since all tiles of one size that end in their own CRC would look alike to it.
fn fingerprint(bytes: [u8]) -> u32 { u32.wrap(xxh.xxh64(bytes)) }

// Whether these are the bytes that the center mixed in.
pub fn Ingredient.matches(self, bytes: [u8]) -> Bool {
  bytes.size == @size and fingerprint(bytes) == @fingerprint
}

// Returns the packet that mixes these tiles. `map` has the bytes of every tile, each under 4 GiB.
pub fn encode(tiles: [Tile], map: [List<u8>]) -> List<u8> {
  require every tile in tiles { tile < map.size and map[tile].size < 1 << 32 }

  var mix_size = 0
  for tile in tiles { mix_size = max(mix_size, map[tile].size) }

  frame.seal(:packet, 4 + ingredient_size * tiles.size + mix_size, (edit message) => {
    message.put_le32(u32(tiles.size))
    for tile in tiles {
      message.put_le32(u32(tile))
      message.put_le32(u32(map[tile].size))
      message.put_le32(fingerprint(map[tile]))
    }

    mix_start = message.size
    message.grow_by(mix_size, 0)
    xor.add_tiles(edit message[mix_start..], tiles, map)
  })
}

pub fn decode(message: [u8]) -> Packet fails FrameError {
  claim never panics
  claim if succeeds {
    every ingredient in result.ingredients { ingredient.size <= result.mix.size }
  }

  body = frame.open(:packet, message)
  count = Int(body.le32(0) else fail :damaged)
  mix_start = 4 + ingredient_size * count
  if mix_start > body.size { fail :damaged }

  mix = body[mix_start..]
  ingredients = List.filled_by(count, n => {
    at = 4 + ingredient_size * n
    Ingredient {
      tile: Int(body.load_le32(at)),
      size: body.load_le32(at + 4),
      fingerprint: body.load_le32(at + 8),
    }
  })

  if ingredients.any(ingredient => ingredient.size > mix.size) { fail :damaged }
  Packet { ingredients, mix }
}
