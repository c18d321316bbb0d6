// A vehicle's side: its tiles, the packets that add to them, and its replies.
import bitset { BitSet }
import ../radio/ack { Ack }
import ../radio/frame { FrameError }
import ../radio/ids { Count, Edition, Tile, Vehicle }
import ../radio/packet { Ingredient, Packet }
import ../radio/parts { Part }
import ../radio/xor
import ./shelf { Shelf }

pub type Receiver {
  pub readonly vehicle: Vehicle,
  pub readonly tile_count: Count,
  pub readonly edition: Edition,
  // A tile that isn't held is empty here, so it cancels nothing.
  shelf: Shelf,
  held: BitSet,
  wanted: BitSet,
  next_sequence: u64,
} where shelf.tile_count() == tile_count
  claim every tile in 0..@tile_count { @held.has(tile) or @shelf.bytes_of(tile) == [] }
  // Its replies name only tiles of the map, so the center doesn't refuse them.
  claim every tile: Size {
    if @held.has(tile) or @wanted.has(tile) { tile < @tile_count }
  }
  claim every pub method {
    @vehicle == old @vehicle and @tile_count == old @tile_count and @edition == old @edition
  }
  claim every pub method except [next_ack, next_parts] { @next_sequence == old @next_sequence }
  claim every pub method except [set_wanted] {
    every tile: Tile { @wants(tile) == (old self).wants(tile) }
  }

// What a packet did for a vehicle. Most packets are meant for others, so that isn't a failure.
pub type Update = recovered(Tile) | nothing_needed | too_many_missing

// `wrong_copy` is a held tile that differs from the center's. No packet that it's in yields a
// tile, until the caller discards it.
pub type PacketError =
  | unreadable(FrameError)
  | other_edition(Edition)
  | unknown_tile(Tile)
  | wrong_copy(Tile)

PacketError is Shown {
  fn text(self) -> Text {
    match self {
      :unreadable(reason) => reason.text()
      :other_edition(edition) => "the packet is for edition {edition} of the map"
      :unknown_tile(tile) => "the map has no tile {tile}"
      :wrong_copy(tile) => "this vehicle's copy of tile {tile} differs from the center's"
    }
  }
}

// Returns a receiver that holds no tiles and wants them all. The center ignores replies that aren't
// numbered above the last that it had, so `first_sequence` has to be above any number that the
// vehicle sent before it restarted. The time in microseconds will do, if the clock never goes back.
pub fn Receiver.new(
  vehicle: Vehicle,
  tile_count: Count,
  first_sequence: u64,
  edition: Edition = 0,
) -> Receiver {
  claim result.vehicle == vehicle and result.tile_count == tile_count and result.edition == edition
  claim result.next_sequence == first_sequence
  claim every tile: Tile {
    not result.holds(tile) and result.wants(tile) == (tile < tile_count)
  }

  Receiver {
    vehicle,
    tile_count,
    edition,
    shelf: Shelf.new(tile_count),
    held: BitSet.new(),
    wanted: BitSet.new().complement(tile_count),
    next_sequence: first_sequence,
  }
}

pub fn Receiver.holds(self, tile: Tile) -> Bool { tile < @tile_count and @held.has(tile) }

pub fn Receiver.get(self, tile: Tile) -> [u8]? {
  claim (result is not none) == @holds(tile)

  if @holds(tile) { @shelf.get(tile) } else { none }
}

// Whether the vehicle holds every tile that it wants.
pub fn Receiver.is_complete(self) -> Bool {
  claim result == every tile: Tile { @holds(tile) or not @wants(tile) }

  @held.has_all(@wanted)
}

// Adds a tile that came some other way, such as from the vehicle's disk.
pub fn Receiver.store(edit self, tile: Tile, take bytes: List<u8>) {
  require tile < @tile_count
  claim @get(tile) is some(stored) and stored == bytes
  claim keeps_other_tiles(self, old self, tile)

  @shelf.put(tile, bytes)
  @held.add(tile)
}

// Drops a tile. If it's wanted, the next reply asks for it again.
pub fn Receiver.discard(edit self, tile: Tile) {
  require tile < @tile_count
  claim not @holds(tile)
  claim keeps_other_tiles(self, old self, tile)

  @shelf.clear(tile)
  @held.remove(tile)
}

pub fn Receiver.set_wanted(edit self, tile: Tile, is_wanted: Bool) {
  require tile < @tile_count
  claim every other: Tile {
    @wants(other) == if other == tile { is_wanted } else { (old self).wants(other) }
  }

  claim identical(self, Receiver { ..old self, wanted: @wanted })

  if is_wanted { @wanted.add(tile) } else { @wanted.remove(tile) }
}

// Returns the next reply to send to the center.
pub fn Receiver.next_ack(edit self) -> Ack {
  claim result.edition == @edition and result.vehicle == @vehicle
  claim result.sequence == old @next_sequence and @next_sequence > result.sequence
  claim every tile: Size {
    result.held.has(tile) == (tile < @tile_count and @holds(tile))
      and result.wanted.has(tile) == (tile < @tile_count and @wants(tile))
  }

  claim identical(self, Receiver { ..old self, next_sequence: @next_sequence })

  @next_sequence += 1
  Ack {
    edition: @edition,
    vehicle: @vehicle,
    sequence: @next_sequence - 1,
    held: @held,
    wanted: @wanted,
  }
}

// Returns the next reply as one or more parts, each of at most `limit` bytes and of use by itself.
// They share one number, from the same series as whole replies.
pub fn Receiver.next_parts(edit self, limit: Int) -> List<Part> {
  require limit >= parts.min_limit
  claim parts.are_parts_of(result, (old self).whole_reply(), @tile_count, limit)
  claim @next_sequence > old @next_sequence
  claim identical(self, Receiver { ..old self, next_sequence: @next_sequence })

  @next_ack().encode_parts(@tile_count, limit)
}

// Takes a message from the radio, and keeps the tile that it yields, if that's one that's wanted.
pub fn Receiver.receive(edit self, message: [u8]) -> ignorable Update fails PacketError {
  spec before = old self

  claim never panics
  claim if succeeds and result is :recovered(tile) {
    @holds(tile)
      and @wants(tile)
      and not (old self).holds(tile)
      and keeps_other_tiles(self, old self, tile)
  } else {
    identical(self, old self)
  }

  claim if packet.decode(message) fails { fails :unreadable(_) }

  // This is the answer to each sound packet that it can't use.
  claim if packet.decode(message) returns packet {
    if packet.edition != @edition {
      fails :other_edition(named) and named == packet.edition
    } else if not knows_tiles_of(before, packet) {
      fails :unknown_tile(_)
    } else if not needs_any_of(before, packet) {
      succeeds and result is :nothing_needed
    } else if every n in 0..packet.ingredient_count() { not can_use(before, packet, n) } {
      succeeds and result is :too_many_missing
    }
  }

  // This is the answer to all the rest. It only blames the packet if no copy is wrong, or a wrong
  // one would never be discarded.
  claim if packet.decode(message) returns packet {
    every n in 0..packet.ingredient_count() {
      if can_use(before, packet, n) {
        spec missing = packet.ingredient(n)
        spec left = left_of(before, packet, missing.size)
        if any k in 0..packet.ingredient_count() { is_wrong_copy(before, packet.ingredient(k)) } {
          fails :wrong_copy(tile) and is_first_wrong_copy(before, packet, tile)
        } else if not missing.matches(left) {
          fails :unreadable(:damaged)
        } else {
          succeeds
            and result == :recovered(missing.tile)
            and @get(missing.tile) is some(bytes)
            and bytes == left
        }
      }
    }
  }

  packet = packet.decode(message) catch reason { fail :unreadable(reason) }
  if packet.edition != @edition { fail :other_edition(packet.edition) }

  Gaps { count, needed } = @gaps_in(packet)
  missing = packet.ingredient(needed else return :nothing_needed)
  if count > 1 { return :too_many_missing }

  // The right bytes don't show that the copies are right. One may be wrong past the end of this
  // tile, or two may be wrong in the same way.
  bytes = @cancel_copies(packet, missing.size)
  if @first_wrong_copy(packet) is some(tile) { fail :wrong_copy(tile) }
  if not missing.matches(bytes) { fail :unreadable(:damaged) }

  @store(missing.tile, bytes)
  :recovered(missing.tile)
}

// How many of a packet's ingredients a vehicle lacks, and the position of one that it also wants.
data Gaps { count: Int = 0, needed: Size? = none }

// Most packets get no further than this, so it reads their ingredients only once.
inline fn Receiver.gaps_in(self, packet: Packet) -> Gaps fails PacketError {
  claim if knows_tiles_of(self, packet) {
    succeeds and result.are_among(self, packet, packet.ingredient_count())
  } else {
    fails :unknown_tile(_)
  }

  var gaps = Gaps {}
  for n in 0..packet.ingredient_count() {
    invariant gaps.are_among(self, packet, n)

    tile = packet.ingredient(n).tile
    if tile >= @tile_count { fail :unknown_tile(tile) }
    if @held.has(tile) { continue }
    gaps.count += 1
    if @wanted.has(tile) { gaps.needed = n }
  }

  gaps
}

// Returns the first `size` bytes of a packet's mix, with the vehicle's own copies XORed out.
inline fn Receiver.cancel_copies(self, packet: Packet, size: Size) -> List<u8> {
  proved require knows_tiles_of(self, packet) and size <= packet.mix.size
  claim result == left_of(self, packet, size)

  copies = packet.ingredients().map(ingredient => @shelf.get(ingredient.tile))
  var bytes = copy packet.mix[..size]
  xor.add_tiles(edit bytes, copies, _ => {})
  bytes
}

// Returns the first ingredient that the vehicle holds with another size or fingerprint.
fn Receiver.first_wrong_copy(self, packet: Packet) -> Tile? {
  claim if result is some(tile) {
    is_first_wrong_copy(self, packet, tile)
  } else {
    every n in 0..packet.ingredient_count() { not is_wrong_copy(self, packet.ingredient(n)) }
  }

  for n in 0..packet.ingredient_count() {
    ingredient = packet.ingredient(n)
    if @get(ingredient.tile) is some(bytes) and not ingredient.matches(bytes) {
      return ingredient.tile
    }
  }

  none
}

// What `next_ack` would return.
pub spec fn Receiver.whole_reply(self) -> Ack {
  Ack {
    edition: @edition,
    vehicle: @vehicle,
    sequence: @next_sequence,
    held: @held,
    wanted: @wanted,
  }
}

pub spec fn Receiver.wants(self, tile: Tile) -> Bool { @wanted.has(tile) }

// Whether every tile but this one is held by both or by neither, and with the same bytes.
pub spec fn keeps_other_tiles(a: Receiver, b: Receiver, tile: Tile) -> Bool {
  every other: Tile {
    other == tile or a.holds(other) == b.holds(other) and a.get(other) == b.get(other)
  }
}

pub spec fn Receiver.needs(self, tile: Tile) -> Bool { @wants(tile) and not @holds(tile) }

pub spec fn knows_tiles_of(receiver: Receiver, packet: Packet) -> Bool {
  every n in 0..packet.ingredient_count() { packet.ingredient(n).tile < receiver.tile_count }
}

pub spec fn needs_any_of(receiver: Receiver, packet: Packet) -> Bool {
  any n in 0..packet.ingredient_count() { receiver.needs(packet.ingredient(n).tile) }
}

// Whether a vehicle has the packet's edition, needs the ingredient at `missing`, and holds all the
// others.
pub spec fn can_use(receiver: Receiver, packet: Packet, missing: Int) -> Bool {
  packet.edition == receiver.edition
    and 0 <= missing < packet.ingredient_count()
    and receiver.needs(packet.ingredient(missing).tile)
    and every n in 0..packet.ingredient_count() {
      n == missing or receiver.holds(packet.ingredient(n).tile)
    }
}

// A vehicle's own bytes for each ingredient, which are empty for one that it lacks.
pub spec fn copies_for(receiver: Receiver, packet: Packet) -> [[u8]] {
  range_list(0, packet.ingredient_count())
    .map(n => receiver.shelf.bytes_of(packet.ingredient(n).tile))
}

// The start of the mix, with a vehicle's own copies XORed out.
pub spec fn left_of(receiver: Receiver, packet: Packet, size: Int) -> [u8] {
  range_list(0, size)
    .map(at => xor.byte_of(packet.mix, at) ^ xor.mixed_byte(copies_for(receiver, packet), at))
}

// Whether the vehicle holds an ingredient with another size or fingerprint than the packet gives.
pub spec fn is_wrong_copy(receiver: Receiver, ingredient: Ingredient) -> Bool {
  receiver.get(ingredient.tile) is some(bytes) and not ingredient.matches(bytes)
}

pub spec fn is_first_wrong_copy(receiver: Receiver, packet: Packet, tile: Tile) -> Bool {
  any n in 0..packet.ingredient_count() {
    packet.ingredient(n).tile == tile
      and is_wrong_copy(receiver, packet.ingredient(n))
      and every earlier in 0..n { not is_wrong_copy(receiver, packet.ingredient(earlier)) }
  }
}

// Whether these are the vehicle's gaps among a packet's first `end` ingredients.
spec fn Gaps.are_among(self, receiver: Receiver, packet: Packet, end: Size) -> Bool {
  require end <= packet.ingredient_count()

  tiles = range_list(0, packet.ingredient_count()).map(n => packet.ingredient(n).tile)[..end]
  @count == tiles.count(tile => not receiver.holds(tile))
    and if @needed is some(n) {
      n < tiles.size and receiver.needs(tiles[n])
    } else {
      every tile in tiles { not receiver.needs(tile) }
    }
}
