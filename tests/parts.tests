// Replies in parts, from a vehicle to the center.
import bitset { BitSet }
import random
import tilecast {
  Ack, AckError, Count, Edition, FrameError, Part, Planner, Receipt, Receiver, Vehicle,
}
import ../radio/frame
import ./messages { sealed }

type Knowledge = delivered | needed | neither

fn knowledge(planner: Planner) -> List<Knowledge> {
  List.filled_by(planner.tile_count, tile => {
    if planner.is_delivered(0, tile) {
      Knowledge.delivered
    } else if planner.is_needed(0, tile) {
      Knowledge.needed
    } else {
      Knowledge.neither
    }
  })
}

fn count_of(planner: Planner, kind: Knowledge) -> Int { knowledge(planner).count(it => it == kind) }

fn covers(part: Part, tile: Int) -> Bool { part.start <= tile < part.end }

// Checks that the center has heard just these tiles of a vehicle that wants them all, and truly.
fn check_heard(planner: Planner, receiver: Receiver, is_heard: fn(Int) -> Bool) {
  var unheard_count = 0
  for tile, known in knowledge(planner) {
    if is_heard(tile) {
      expect known == if receiver.holds(tile) { Knowledge.delivered } else { Knowledge.needed }
    } else {
      expect known == :neither
      unheard_count += 1
    }
  }

  expect planner.unheard_count(0) == unheard_count
}

// It holds tile 0 and a random half of the others, and its next reply is number 5.
fn half_mended() -> Receiver {
  var rng = random.new(17), receiver = Receiver.new(0, 4096, first_sequence: 5)
  for tile in 0..4096 {
    if tile == 0 or rng.chance(0.5) { receiver.store(tile, []) }
  }

  receiver
}

test "a few gaps in a large map take one short part" {
  set_time_limit(120s)
  var planner = Planner.new(1, 65_536), receiver = Receiver.new(0, 65_536, first_sequence: 0)
  expect receiver.next_parts(64) is [empty] and empty.bytes.size <= 51

  for tile in 0..65_536 {
    if tile != 7 and not (40_000 <= tile < 40_100) { receiver.store(tile, []) }
  }

  expect receiver.next_ack().encode().size == 16_409
  [only] = receiver.next_parts(64) else panic("five runs fit in one part")
  expect only.bytes.size <= 63 and planner.receive(only.bytes) == :applied
  expect count_of(planner, :needed) == 101 and count_of(planner, :delivered) == 65_435
  expect planner.unheard_count(0) == 0 and planner.next_plan()?.tiles == [7]
}

test "a map with no long runs takes two bits a tile, and its parts apply last first" {
  set_time_limit(120s)
  var planner = Planner.new(1, 65_536), receiver = Receiver.new(0, 65_536, first_sequence: 0)
  for tile in 0..65_536 {
    if tile % 2 == 0 { receiver.store(tile, []) }
    receiver.set_wanted(tile, tile % 3 == 0)
  }

  (limit, most_parts) = each((1500, 12), (64, 1024))
  reply = receiver.next_parts(limit)
  expect reply.size <= most_parts
  for part in reply.reversed() {
    expect planner.receive(part.bytes) == :applied
    expect planner.receive(part.bytes) == :stale
  }

  expect count_of(planner, :delivered) == 32_768 and count_of(planner, :needed) == 10_923
}

test "a part takes two bits a tile if it then covers more, though its runs would be shorter" {
  var receiver = Receiver.new(0, 65, first_sequence: 0)
  for tile in 0..65 { receiver.store(tile, []) }
  for tile in [0, 10, 20] { receiver.discard(tile) }
  expect receiver.next_parts(65) is [as_bits] and as_bits.bytes.size == 54
  expect receiver.next_parts(66) is [as_runs] and as_runs.bytes.size == 48
}

test "a lost part's tiles stay unheard, and out of every plan, until it arrives" {
  set_time_limit(120s)
  var planner = Planner.new(1, 4096), receiver = half_mended()
  expect planner.unheard_count(0) == 4096

  reply = receiver.next_parts(64)
  for n, part in reply {
    if n != 1 { expect planner.receive(part.bytes) == :applied }
  }

  check_heard(planner, receiver, tile => not covers(reply[1], tile))
  var sent = Set<Int>()
  for _ in 0..5000 {
    for tile in planner.next_plan()?.tiles else [] { sent.add(tile) }
  }

  for tile in 0..4096 {
    expect sent.has(tile) == (not receiver.holds(tile) and not covers(reply[1], tile))
  }

  expect planner.receive(reply[1].bytes) == :applied
  check_heard(planner, receiver, _ => true)
}

test "one part of a newer reply changes just its tiles, and makes all of the older one stale" {
  var planner = Planner.new(1, 4096), receiver = half_mended()
  fifth = receiver.next_parts(64)
  last = fifth[fifth.size - 1]
  for part in fifth[..fifth.size - 1] { planner.receive(part.bytes) }

  receiver.discard(0)
  expect planner.receive(receiver.next_parts(64)[0].bytes) == :applied
  expect planner.is_needed(0, 0)
  check_heard(planner, receiver, tile => not covers(last, tile))

  expect planner.receive(fifth[0].bytes) == :stale and planner.receive(last.bytes) == :stale
  check_heard(planner, receiver, tile => not covers(last, tile))
}

test "a vehicle may switch between whole replies and parts" {
  var planner = Planner.new(1, 4096), receiver = half_mended()
  fifth = receiver.next_ack()
  sixth = receiver.next_parts(64)
  seventh = receiver.next_ack()
  expect fifth.sequence == 5 and seventh.sequence == 7

  expect planner.receive(sixth[0].bytes) == :applied and planner.last_sequence(0) == 6
  expect planner.receive(fifth.encode()) == :stale
  expect planner.receive(Ack { ..fifth, sequence: 6 }.encode()) == :stale
  check_heard(planner, receiver, tile => covers(sixth[0], tile))

  expect planner.receive(seventh.encode()) == :applied
  check_heard(planner, receiver, _ => true)
  expect planner.receive(sixth[1].bytes) == :stale
  for part in seventh.encode_parts(4096, 64) { expect planner.receive(part.bytes) == :stale }
}

test "a forgotten vehicle's parts still to come are stale, until its numbers restart" {
  var planner = Planner.new(1, 4096), receiver = half_mended()
  fifth = receiver.next_parts(64)
  planner.receive(fifth[0].bytes)
  planner.forget(0)
  expect planner.receive(fifth[1].bytes) == :stale
  expect planner.next_plan() is none and planner.unheard_count(0) == 4096

  last = receiver.next_parts(64).last() else panic("a reply has a part")
  expect planner.receive(last.bytes) == :applied
  check_heard(planner, receiver, tile => covers(last, tile))

  planner.restart_numbers(0)
  expect planner.receive(fifth[0].bytes) == :applied
  check_heard(planner, receiver, tile => covers(fifth[0], tile))
}

test "a part is stale if the center has had even one of its tiles under that number" {
  var planner = Planner.new(1, 4096), receiver = half_mended()
  ack = receiver.next_ack()
  (short, long) = (ack.encode_parts(4096, 64), ack.encode_parts(4096, 65))
  expect planner.receive(long[0].bytes) == :applied
  expect planner.receive(short[1].bytes) == :stale
  check_heard(planner, receiver, tile => covers(long[0], tile))
  expect planner.receive(short[2].bytes) == :applied
}

// When README.md tells the center to stop.
fn may_stop(edit planner: Planner) -> Bool {
  planner.next_plan() is none and planner.unconfirmed_count(0) == 0
}

fn whole_map_of_200() -> Receiver {
  var receiver = Receiver.new(0, 200, first_sequence: 0)
  for tile in 0..200 { receiver.store(tile, []) }
  receiver
}

// Returns the two parts of a reply that says that three tiles are gone, all of them in the first.
fn discard_and_reply(edit receiver: Receiver) -> (List<u8>, List<u8>) {
  for tile in [0, 100, 102] { receiver.discard(tile) }
  [first, second] = receiver.next_parts(64) else panic("six runs take two parts")
  expect (first.start, first.end, second.start, second.end) == (0, 103, 103, 200)
  (first.bytes, second.bytes)
}

test "the center doesn't stop while it has only half of a vehicle's newest reply" {
  var planner = Planner.new(1, 200), receiver = whole_map_of_200()
  expect planner.unconfirmed_count(0) == 200
  planner.acknowledge(receiver.next_ack())
  expect may_stop(edit planner)

  (first, second) = discard_and_reply(edit receiver)
  planner.receive(second)
  expect not may_stop(edit planner)
  expect planner.next_plan() is none and planner.unheard_count(0) == 0
  expect planner.unconfirmed_count(0) == 103

  expect planner.receive(second) == :stale and planner.unconfirmed_count(0) == 103
  expect planner.receive(first) == :applied and planner.unconfirmed_count(0) == 0
  expect planner.next_plan()?.tiles == [0]
}

test "only news under the newest number confirms a tile, until the vehicle is dropped" {
  var planner = Planner.new(1, 200), receiver = whole_map_of_200()
  planner.acknowledge(receiver.next_ack())
  earlier = discard_and_reply(edit receiver)
  expect planner.receive(earlier.1) == :applied and planner.unconfirmed_count(0) == 103

  later = discard_and_reply(edit receiver)
  expect planner.receive(later.0) == :applied and planner.unconfirmed_count(0) == 97
  expect planner.receive(earlier.0) == :stale and planner.unconfirmed_count(0) == 97
  expect planner.receive(Receiver.new(0, 201, first_sequence: 9).next_ack().encode()) fails
  expect planner.unconfirmed_count(0) == 97

  planner.forget(0)
  expect planner.unconfirmed_count(0) == 200
  expect planner.receive(later.1) == :stale and planner.unconfirmed_count(0) == 200

  planner.receive(discard_and_reply(edit receiver).1)
  expect planner.unconfirmed_count(0) == 103
  planner.acknowledge(receiver.next_ack())
  expect planner.unconfirmed_count(0) == 0
  planner.restart_numbers(0)
  expect planner.unconfirmed_count(0) == 200
}

// Returns the one part of a vehicle that holds all of its map.
fn full_part(edition: Edition, vehicle: Vehicle, tile_count: Count) -> List<u8> {
  var receiver = Receiver.new(vehicle, tile_count, first_sequence: 0, edition: edition)
  for tile in 0..tile_count { receiver.store(tile, []) }
  [only] = receiver.next_parts(64) else panic("one run fits in one part")
  only.bytes
}

// Returns a sound part from vehicle 0 of edition 2, which says that it holds a long stretch.
fn long_part(start: u32, end: u32) -> List<u8> {
  frame.seal(:part, 30, (edit message) => {
    message.put_le32(2)
    message.grow_by(12, 0)
    message.put_le32(start)
    message.put_le32(end)
    message.extend([0, 0, 0, 0, 0, 1])
  })
}

test "parts are refused as replies are, and one that reaches past the map is refused whole" {
  var planner = Planner.new(2, 100, edition: 2), other = full_part(1, 7, 101)
  expect planner.receive(other) fails AckError(:other_edition(1))
  other[other.size - 1] ^= 1
  expect planner.receive(other) fails FrameError(:damaged)
  expect planner.receive(full_part(2, 7, 101)) fails AckError(:unknown_vehicle(7))
  expect planner.receive(full_part(2, 0, 101)) fails AckError(:unknown_tile(100))
  expect planner.receive(long_part(0, 4_294_967_295)) fails AckError(:unknown_tile(100))
  expect planner.receive(long_part(500, 4_294_967_295)) fails AckError(:unknown_tile(500))
  expect planner.receive([]) fails FrameError(:damaged)
  for vehicle in 0..2 {
    expect planner.last_sequence(vehicle) is none and planner.unheard_count(vehicle) == 100
  }

  // A refusal comes before `:stale`.
  expect planner.receive(full_part(2, 0, 100)) == :applied
  expect planner.receive(full_part(2, 0, 101)) fails AckError(:unknown_tile(100))
}

test "nothing that reads another kind of message takes a part for one, nor the center a packet" {
  var planner = Planner.new(1, 1), receiver = Receiver.new(0, 1, first_sequence: 0)
  message = receiver.next_parts(64)[0].bytes
  expect receiver.receive(message) fails :unreadable(:other_kind)
  expect Ack.decode(message) fails :other_kind

  planner.receive(message)
  plan = planner.next_plan() else panic("the tile is needed")
  expect planner.receive(plan.encode([[1]])) fails FrameError(:other_kind)
}

test "an empty map's part covers nothing, and is stale when it's repeated" {
  tile_count: Count = each(0, 9)
  var planner = Planner.new(1, tile_count), receiver = Receiver.new(0, 0, first_sequence: 0)
  [only] = receiver.next_parts(64) else panic("an empty map has one part")
  expect only.start == 0 and only.end == 0
  expect planner.receive(only.bytes) == :applied and planner.receive(only.bytes) == :stale
  expect planner.unheard_count(0) == tile_count and planner.unconfirmed_count(0) == tile_count
}

test "a smaller map's parts leave the rest unheard, and its whole reply doesn't" {
  var planner = Planner.new(1, 100)
  planner.receive(full_part(0, 0, 60))
  expect planner.unheard_count(0) == 40
  planner.acknowledge(Ack { vehicle: 0, sequence: 1, held: BitSet.new(), wanted: BitSet.new() })
  expect planner.unheard_count(0) == 0
}

test "a smaller map's part leaves older news of the rest, and its whole reply clears that" {
  var planner = Planner.new(1, 100), large = Receiver.new(0, 100, first_sequence: 0)
  for tile in 0..99 { large.store(tile, []) }
  planner.acknowledge(large.next_ack())

  var small = Receiver.new(0, 60, first_sequence: 1)
  for tile in 0..60 { small.store(tile, []) }
  [only] = small.next_parts(64) else panic("one run fits in one part")
  expect planner.receive(only.bytes) == :applied
  expect planner.unheard_count(0) == 0 and planner.unconfirmed_count(0) == 40
  expect planner.is_needed(0, 99)

  expect planner.acknowledge(small.next_ack()) == :applied and planner.unconfirmed_count(0) == 0
  expect not planner.is_needed(0, 99) and not planner.is_delivered(0, 99)
  expect planner.next_plan() is none
}

test "a part that's altered and sealed again is applied or refused, and never panics" (
  seed: u32,
  edits: List<(u8, u8)>,
) {
  var rng = random.new(seed)
  var planner = Planner.new(2, 300)
  var receiver = Receiver.new(0, 300, first_sequence: 0)
  share = [0.0, 0.02, 0.5][rng.below(3)]
  for tile in 0..300 {
    if rng.chance(share) { receiver.store(tile, []) }
  }

  reply = receiver.next_parts(64 + rng.below(64))
  for (place, byte) in edits {
    var body = copy frame.open(:part, reply[rng.below(reply.size)].bytes)
    at = Int(place) % body.size
    body[at] = byte
    if rng.chance(0.1) { body.truncate(rng.below(body.size)) }

    before = (planner.last_sequence(0), planner.unheard_count(0))
    receipt = planner.receive(sealed(:part, body)) catch _ { Receipt.stale }
    if receipt is :stale {
      expect (planner.last_sequence(0), planner.unheard_count(0)) == before
    }

    _ = planner.next_plan()
  }
}
