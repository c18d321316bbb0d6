import random
import sim
import tasks
import ../radio/frame
import ../radio/part_layout
import ../tests/messages { sealed }

const city: List<List<u8>> = ["harbor".bytes, "old town and market".bytes, [], "park".bytes]

fn holding(tiles: [Tile]) -> Receiver {
  var receiver = Receiver.new(7, city.size, first_sequence: 0)
  for tile in tiles { receiver.store(tile, city[tile]) }
  receiver
}

test "whichever ingredient is missing is recovered, at its own size" {
  missing: Tile = each(0..4)
  tiles: List<Tile> = [0, 1, 2, 3]
  var receiver = holding(tiles.filter(tile => tile != missing))
  expect receiver.get(missing) is none and not receiver.is_complete()
  expect receiver.receive(packet.encode(0, tiles, city)) == :recovered(missing)
  expect receiver.get(missing) == city[missing][..] and receiver.is_complete()
  expect receiver.receive(packet.encode(0, tiles, city)) == :nothing_needed
}

test "any tiles come back byte for byte" (map: List<List<u8>>, pick: u8) {
  if map.is_empty() { return }
  missing: Tile = Int(pick) % map.size
  var receiver = Receiver.new(0, map.size, first_sequence: 0)
  for tile, bytes in map { receiver.store(tile, bytes) }
  receiver.discard(missing)
  expect receiver.receive(packet.encode(0, List.filled_by(map.size, n => Tile(n)), map))
    == :recovered(missing)
  expect receiver.get(missing) == map[missing][..]
}

test "a packet with two missing ingredients yields nothing, even if only one is wanted" {
  var receiver = holding([0])
  receiver.set_wanted(3, each(true, false))
  expect receiver.receive(packet.encode(0, [0, 1, 3], city)) == :too_many_missing
  expect not receiver.holds(1) and not receiver.holds(3)
}

test "a tile that isn't wanted isn't kept" {
  var receiver = holding([0, 2, 3])
  receiver.set_wanted(1, false)
  expect receiver.receive(packet.encode(0, [0, 1], city)) == :nothing_needed
  expect not receiver.holds(1) and receiver.is_complete()
}

test "a wrong copy of another ingredient is named, and can be replaced" {
  var receiver = holding([3])
  receiver.store(0, each("harbot", "harbo", "harbors").bytes)
  message = packet.encode(0, [3, 0, 1], city)
  expect receiver.receive(message) fails :wrong_copy(0)
  expect not receiver.holds(1)

  receiver.discard(0)
  expect receiver.receive(packet.encode(0, [0], city)) == :recovered(0)
  expect receiver.receive(message) == :recovered(1)
}

fn flipped(bytes: [u8], at: Size) -> List<u8> {
  var spoiled = copy bytes
  spoiled[at] ^= 1
  spoiled
}

fn map_of(sizes: [Size]) -> List<List<u8>> {
  var rng = random.new(3)
  sizes.map(size => rng.bytes(size))
}

test "a wrong copy is named even if it's only wrong past the end of the missing tile" {
  map = map_of([100, 10])
  copies = [flipped(map[0], 5), flipped(map[0], 50), copy map[0][..60], map[0] + [0]]
  var receiver = Receiver.new(0, 2, first_sequence: 0)
  receiver.store(0, copies[each(0..4)])
  (alone, mixed) = (packet.encode(0, [0], map), packet.encode(0, [0, 1], map))
  expect receiver.receive(mixed) fails :wrong_copy(0)
  expect not receiver.holds(1)
  expect receiver.receive(alone) == :nothing_needed

  receiver.discard(0)
  expect receiver.receive(alone) == :recovered(0) and receiver.receive(mixed) == :recovered(1)
  for tile, bytes in map { expect receiver.get(tile) == bytes[..] }
}

test "of two wrong copies that cancel each other, the first in the packet is named" {
  map = map_of([100, 100, 100])
  var receiver = Receiver.new(0, 3, first_sequence: 0)
  for tile in 0..2 { receiver.store(tile, flipped(map[tile], 5)) }
  expect receiver.receive(packet.encode(0, [1, 0, 2], map)) fails :wrong_copy(1)
  expect not receiver.holds(2)
}

// Returns bytes that differ in one place, or are cut short, or have a zero added.
fn wrong_copy_of(bytes: [u8], edit rng: random.Rng) -> List<u8> {
  if bytes.is_empty() or rng.chance(0.3) { return bytes + [0] }
  at = rng.below(bytes.size)
  if rng.chance(0.5) { flipped(bytes, at) } else { copy bytes[..at] }
}

test "whichever copies are wrong, and however, a packet that's of use names the first" (seed: u32) {
  var rng = random.new(seed)
  for _ in 0..20 {
    map = List.filled_by(6, _ => rng.bytes([0, 1, 10, 100, 5000][rng.below(5)]))
    var receiver = Receiver.new(0, map.size, first_sequence: 0)
    for tile, bytes in map {
      receiver.set_wanted(tile, rng.chance(0.8))
      if rng.chance(0.25) { continue }
      receiver.store(
        tile,
        if rng.chance(0.3) { wrong_copy_of(bytes, edit rng) } else { copy bytes },
      )
    }

    tiles = rng.sample(List.filled_by(map.size, n => Tile(n)), 1 + rng.below(map.size))
    (before, message) = (copy receiver, packet.encode(0, tiles, map))
    lacked = tiles.filter(tile => not before.holds(tile))
    wrong = tiles.filter(tile => before.get(tile) is some(bytes) and bytes != map[tile])
    if not lacked.any(tile => before.wanted.has(tile)) {
      expect receiver.receive(message) == :nothing_needed
    } else if lacked.size > 1 {
      expect receiver.receive(message) == :too_many_missing
    } else if wrong.first() is some(first) {
      expect receiver.receive(message) fails :wrong_copy(named) and named == first
    } else {
      expect receiver.receive(message) == :recovered(lacked[0])
      expect receiver.get(lacked[0]) == map[lacked[0]][..]
      receiver.discard(lacked[0])
    }

    for tile in 0..map.size { expect receiver.get(tile) == before.get(tile) }
  }
}

test "a mix that was spoiled before it was sealed is refused" {
  var body = copy frame.open(:packet, packet.encode(0, [0, 3], city))
  body[body.size - 1] ^= 1
  var receiver = holding([3])
  expect receiver.receive(sealed(:packet, body)) fails :unreadable(:damaged)
}

test "noise, or a packet for a larger map, is refused" {
  var receiver = Receiver.new(0, 3, first_sequence: 0)
  expect receiver.receive("static") fails :unreadable(:damaged)
  expect receiver.receive(packet.encode(0, [3], city)) fails :unknown_tile(3)
}

test "an unknown tile comes before too many missing, and that before a wrong copy" {
  map = map_of([10, 10, 10, 10, 10])
  wrong = flipped(map[0], 5)
  var receiver = Receiver.new(0, 3, first_sequence: 0)
  receiver.store(0, wrong)
  expect receiver.receive(packet.encode(0, [0, 1, 3], map)) fails :unknown_tile(3)
  expect receiver.receive(packet.encode(0, [1, 2, 4, 3], map)) fails :unknown_tile(4)
  expect receiver.receive(packet.encode(0, [0, 1, 2], map)) == :too_many_missing
  expect receiver.receive(packet.encode(0, [0, 1], map)) fails :wrong_copy(0)
  expect receiver.get(0) == wrong[..] and not receiver.holds(1) and not receiver.holds(2)
}

test "another edition's packet is refused, whatever else it would have done" {
  var receiver = Receiver.new(0, 3, first_sequence: 0, edition: 2)
  receiver.store(0, "old harbor".bytes)
  mixes: List<List<Tile>> = [[], [0], [1], [0, 1], [1, 2], [3]]
  for tiles in mixes {
    expect receiver.receive(packet.encode(3, tiles, city)) fails :other_edition(3)
  }
}

test "each reply has a higher number, and says what's held and wanted" {
  var receiver = Receiver.new(7, 3, first_sequence: 40)
  expect receiver.next_ack().sequence == 40
  receiver.store(2, [])
  receiver.set_wanted(0, false)
  ack = receiver.next_ack()
  expect ack.vehicle == 7 and ack.sequence == 41
  expect ack.held.list() == [2] and ack.wanted.list() == [1, 2]
}

test "replies in parts are numbered in the same series as whole ones" {
  var receiver = Receiver.new(7, 200, first_sequence: 5, edition: 2)
  for tile in 0..200 by 2 { receiver.store(tile, []) }
  expect receiver.next_ack().sequence == 5
  reply = receiver.next_parts(64)
  expect receiver.next_ack().sequence == 7

  expect reply.map(part => (Int(part.start), Int(part.end)))
    == [(0, 64), (64, 128), (128, 192), (192, 200)]
  for part in reply {
    decoded = part_layout.decode(part.bytes)
    expect decoded.edition == 2 and decoded.vehicle == 7 and decoded.sequence == 6
  }
}

test "a limit under 64 panics" {
  sim.allow_panics(1)
  expect tasks.isolated(() => {
    var receiver = Receiver.new(0, 65_536, first_sequence: 0)
    receiver.next_parts(63)
  }) fails
}

test "a reply after number 2^64 - 2 panics, whether whole or in parts" {
  sim.allow_panics(1)
  var receiver = Receiver.new(0, 1, first_sequence: u64.max_value() - 1)
  expect receiver.next_ack().sequence == u64.max_value() - 1

  is_whole = each(true, false)
  expect tasks.isolated(() => {
    var spare = copy receiver
    if is_whole { _ = spare.next_ack() } else { _ = spare.next_parts(64) }
  }) fails
}
