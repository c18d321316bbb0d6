// A vehicle's side: its tiles, the packets that add to them, and its replies.
import bitset { BitSet }
import ../radio/ack { Ack }
import ../radio/frame { FrameError }
import ../radio/ids { Count, Tile, Vehicle }
import ../radio/packet { Ingredient, Packet }
import ../radio/xor
import ./shelf { Shelf }

pub type Receiver {
  pub readonly vehicle: Vehicle,
  pub readonly tile_count: Count,
  // A tile that isn't held is empty here, so it cancels nothing.
  shelf: Shelf,
  held: BitSet,
  wanted: BitSet,
  next_sequence: u64,
} where shelf.tile_count() == tile_count
  claim every tile in 0..@tile_count { @held.has(tile) or @shelf.bytes_of(tile) == [] }
  // Its replies name only tiles of the map, so the center doesn't refuse them.
  claim every tile: Size {
    if @held.has(tile) or @wanted.has(tile) { tile < @tile_count }
  }
  claim every pub method { @vehicle == old @vehicle and @tile_count == old @tile_count }
  claim every pub method except [next_ack] { @next_sequence == old @next_sequence }
  claim every pub method except [set_wanted] {
    every tile: Tile { @wants(tile) == (old self).wants(tile) }
  }

// What a packet did for a vehicle. Most packets are meant for others, so that isn't a failure.
pub type Update = recovered(Tile) | nothing_needed | too_many_missing

// `wrong_copy` is a held tile that differs from the center's. It spoils every packet that it's in,
// until the caller discards it.
pub type PacketError = unreadable(FrameError) | unknown_tile(Tile) | wrong_copy(Tile)

PacketError is Shown {
  fn text(self) -> Text {
    match self {
      :unreadable(reason) => reason.text()
      :unknown_tile(tile) => "the map has no tile {tile}"
      :wrong_copy(tile) => "this vehicle's copy of tile {tile} differs from the center's"
    }
  }
}

// Returns a receiver that holds no tiles and wants them all. The center ignores replies that aren't
// numbered above the last that it had, so a vehicle that may restart should pass a `first_sequence`
// that only grows, such as the time in microseconds.
pub fn Receiver.new(vehicle: Vehicle, tile_count: Count, first_sequence: u64 = 0) -> Receiver {
  claim result.vehicle == vehicle and result.tile_count == tile_count
  claim result.next_sequence == first_sequence
  claim every tile: Tile {
    not result.holds(tile) and result.wants(tile) == (tile < tile_count)
  }

  Receiver {
    vehicle,
    tile_count,
    shelf: Shelf.new(tile_count),
    held: BitSet.new(),
    wanted: BitSet.new().complement(tile_count),
    next_sequence: first_sequence,
  }
}

pub fn Receiver.holds(self, tile: Tile) -> Bool { tile < @tile_count and @held.has(tile) }

pub fn Receiver.get(self, tile: Tile) -> [u8]? {
  claim (result is not none) == @holds(tile)

  if @holds(tile) { @shelf.get(tile) } else { none }
}

// Whether the vehicle holds every tile that it wants.
pub fn Receiver.is_complete(self) -> Bool {
  claim result == every tile: Tile { @holds(tile) or not @wants(tile) }

  @held.has_all(@wanted)
}

// Adds a tile that came some other way, such as from the vehicle's disk.
pub fn Receiver.store(edit self, tile: Tile, take bytes: List<u8>) {
  require tile < @tile_count
  claim @get(tile) is some(stored) and stored == bytes
  claim keeps_other_tiles(self, old self, tile)

  @shelf.put(tile, bytes)
  @held.add(tile)
}

// Drops a tile. If it's wanted, the next reply asks for it again.
pub fn Receiver.discard(edit self, tile: Tile) {
  require tile < @tile_count
  claim not @holds(tile)
  claim keeps_other_tiles(self, old self, tile)

  @shelf.clear(tile)
  @held.remove(tile)
}

pub fn Receiver.set_wanted(edit self, tile: Tile, is_wanted: Bool) {
  require tile < @tile_count
  claim every other: Tile {
    @wants(other) == if other == tile { is_wanted } else { (old self).wants(other) }
  }

  claim identical(self, Receiver { ..old self, wanted: @wanted })

  if is_wanted { @wanted.add(tile) } else { @wanted.remove(tile) }
}

// Returns the next reply to send to the center.
pub fn Receiver.next_ack(edit self) -> Ack {
  claim result.vehicle == @vehicle
  claim result.sequence == old @next_sequence and @next_sequence > result.sequence
  claim every tile: Size {
    result.held.has(tile) == (tile < @tile_count and @holds(tile))
      and result.wanted.has(tile) == (tile < @tile_count and @wants(tile))
  }

  claim identical(self, Receiver { ..old self, next_sequence: @next_sequence })

  @next_sequence += 1
  Ack { vehicle: @vehicle, sequence: @next_sequence - 1, held: @held, wanted: @wanted }
}

// Takes a message from the radio, and keeps the tile that it yields, if that's one that's wanted.
pub fn Receiver.receive(edit self, message: [u8]) -> ignorable Update fails PacketError {
  claim never panics
  claim if succeeds and result is :recovered(tile) {
    @holds(tile)
      and @wants(tile)
      and not (old self).holds(tile)
      and keeps_other_tiles(self, old self, tile)
  } else {
    identical(self, old self)
  }

  repair = packet.decode(message) catch reason { fail :unreadable(reason) }
  var lacked_count = 0, needed: Ingredient? = none
  for n in 0..repair.ingredient_count() {
    tile = repair.ingredient(n).tile
    if tile >= @tile_count { fail :unknown_tile(tile) }
    if @held.has(tile) { continue }
    lacked_count += 1
    if @wanted.has(tile) { needed = repair.ingredient(n) }
  }

  missing = needed else return :nothing_needed
  if lacked_count > 1 { return :too_many_missing }

  tiles = repair.ingredients().map(ingredient => @shelf.get(ingredient.tile))
  var bytes = copy repair.mix[..missing.size]
  xor.add_tiles(edit bytes, tiles, _ => {})
  if not missing.matches(bytes) { fail @blame(repair) }

  @store(missing.tile, bytes)
  :recovered(missing.tile)
}

// Says why a packet yielded the wrong bytes.
fn Receiver.blame(self, repair: Packet) -> PacketError {
  for ingredient in repair.ingredients() {
    if @get(ingredient.tile) is some(bytes) and not ingredient.matches(bytes) {
      return :wrong_copy(ingredient.tile)
    }
  }

  :unreadable(:damaged)
}

pub spec fn Receiver.wants(self, tile: Tile) -> Bool { @wanted.has(tile) }

// Whether every tile but this one is held by both or by neither, and with the same bytes.
pub spec fn keeps_other_tiles(a: Receiver, b: Receiver, tile: Tile) -> Bool {
  every other: Tile {
    other == tile or a.holds(other) == b.holds(other) and a.get(other) == b.get(other)
  }
}
