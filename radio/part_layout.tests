import bitset { BitSet }
import random
import ../tests/bitmaps { random_bitmap }
import ../tests/messages { damaged_copies, sealed }

// Reply 5 of vehicle 258, in edition 259.
fn by_hand(start: u32, end: u32, form: u8, rest: [u8]) -> List<u8> {
  numbers: List<u8> = [3, 1, 0, 0, 2, 1, 0, 0, 5, 0, 0, 0, 0, 0, 0, 0]
  sealed(:part, concat([numbers, start.le_bytes(), end.le_bytes(), [form], rest]))
}

fn sample(start: Tile, end: Count, held: [Size], wanted: [Size]) -> List<u8> {
  ack = Ack {
    edition: 259,
    vehicle: 258,
    sequence: 5,
    held: BitSet.of(held),
    wanted: BitSet.of(wanted),
  }

  (list, _) = runs.find(ack.held.key(), ack.wanted.key(), start, end, Int.max_value())
  encode(ack, start, end, list)
}

test "the format, worked by hand" {
  expect sample(10, 65_546, held: [10, 11], wanted: [11, 268])
    == by_hand(10, 65_546, 0, [0, 0, 1, 1, 0, 3, 2, 0, 0, 2, 1, 2, 3, 1, 0])
  expect sample(10, 65_547, held: [], wanted: [65_546])
    == by_hand(10, 65_547, 0, [0, 0, 0, 0, 0, 0, 0, 1, 0, 2])
  expect sample(40, 70, held: [40, 42, 64], wanted: [44, 69])
    == by_hand(40, 70, 1, [0, 5, 0, 0, 0, 16, 0, 0, 1, 0, 0, 0, 32, 0, 0, 0])
  expect by_hand(0, 0, 1, [])[0] == 'r'
}

test "a part reads back the same in either form" (
  edition: Edition,
  vehicle: Vehicle,
  sequence: u64,
  seed: u32,
) {
  var rng = random.new(seed)
  (held, wanted) = (random_bitmap(edit rng), random_bitmap(edit rng))
  ack = Ack {
    edition,
    vehicle,
    sequence,
    held: BitSet.of_words(held),
    wanted: BitSet.of_words(wanted),
  }

  start = rng.below(64 * held.size + 70)
  end = start + 1 + rng.below([3, 130, 3000][rng.below(3)])
  (list, _) = runs.find(held, wanted, start, end, Int.max_value())

  for message in [encode(ack, start, end, list), encode(ack, start, end, none)] {
    part = decode(message)
    expect part.edition == edition and part.vehicle == vehicle and part.sequence == sequence
    expect part.start == start and part.end == end
    drawn = part.draw(first: rng.below(start / 64 + 1))
    (drawn_held, drawn_wanted) = (BitSet.of_words(drawn.held), BitSet.of_words(drawn.wanted))
    for tile in start..end {
      expect drawn_held.has(tile - 64 * drawn.first) == ack.held.has(tile)
      expect drawn_wanted.has(tile - 64 * drawn.first) == ack.wanted.has(tile)
    }
  }
}

test "a part that's cut short, or has any bit flipped, is refused" {
  message = sample(10, each(40, 400, 70_000), held: [10, 12], wanted: [30])
  expect decode(message).start == 10
  for damaged in damaged_copies(message) { expect decode(damaged) fails :damaged }
}

test "a sound frame that no vehicle would write is refused" {
  expect decode(sealed(:part, List.filled(24, u8(0)))) fails :damaged
  expect decode(by_hand(0, 9, 2, [0, 0, 1])) fails :damaged

  // Stretches that are backward or empty.
  expect decode(by_hand(9, 8, 1, List.filled(8, u8(0)))) fails :damaged
  expect decode(by_hand(32, 32, 1, [])) fails :damaged
  expect decode(by_hand(0, 0, 0, [0, 0, 1])) fails :damaged

  // Too few groups, or too many.
  expect decode(by_hand(31, 33, 1, List.filled(each(8, 15, 24), u8(0)))) fails :damaged
  expect decode(by_hand(0, 4_294_967_295, 1, List.filled(8, u8(0)))) fails :damaged

  // No runs, part of one, a late first one, a repeat, a step back, one past the end, and a bad
  // status.
  bad_runs: List<List<u8>> = [
    [],
    [0, 0, 1, 5],
    [1, 0, 1],
    [0, 0, 1, 0, 0, 2],
    [0, 0, 1, 5, 0, 2, 4, 0, 3],
    [0, 0, 1, 9, 0, 2],
    [0, 0, 4],
  ]

  for rest in bad_runs { expect decode(by_hand(1, 10, 0, rest)) fails :damaged }
}
