import ../tests/messages { damaged_copies, sealed }

fn sample() -> Ack {
  Ack {
    edition: 259,
    vehicle: 258,
    sequence: 5,
    held: BitSet.of([0, 9]),
    wanted: BitSet.of([1, 64]),
  }
}

test "the format, worked by hand" {
  expect sample().encode() == sealed(:ack, concat([
    [3, 1, 0, 0],
    [2, 1, 0, 0],
    [5, 0, 0, 0, 0, 0, 0, 0],
    [1, 0, 0, 0],
    [1, 2, 0, 0, 0, 0, 0, 0],
    [2, 0, 0, 0, 0, 0, 0, 0, 1, 0, 0, 0, 0, 0, 0, 0],
  ]))
}

test "a reply reads back the same" (
  edition: Edition,
  vehicle: Vehicle,
  sequence: u64,
  held: List<u64>,
  wanted: List<u64>,
) {
  ack = Ack {
    edition,
    vehicle,
    sequence,
    held: BitSet.of_words(held),
    wanted: BitSet.of_words(wanted),
  }

  decoded = Ack.decode(ack.encode())
  expect decoded.edition == edition and decoded.vehicle == vehicle and decoded.sequence == sequence
  expect decoded.held.list() == ack.held.list() and decoded.wanted.list() == ack.wanted.list()
}

test "a reply that's cut short, or has any bit flipped, is refused" {
  message = sample().encode()
  for damaged in damaged_copies(message) { expect Ack.decode(damaged) fails :damaged }
}

test "a sound frame with impossible sizes is refused" {
  expect Ack.decode(sealed(:ack, List.filled(each(0, 8, 12, 17, 21, 24), u8(0)))) fails :damaged
  expect Ack.decode(sealed(:ack, List.filled(28, u8(255)))) fails :damaged
}

test "long bitmaps of different sizes are written word after word" {
  sizes = [0, 7, 8, 9, 16, 130]
  held = List.filled_by(sizes[each(0..6)], at => u64(at + 1))
  wanted = List.filled_by(sizes[each(0..6)], at => u64(at + 1) << 40)
  var body = List.filled(16, u8(0))
  body.put_le32(u32(held.size))
  for word in held + wanted { body.put_le64(word) }

  ack = Ack {
    vehicle: 0,
    sequence: 0,
    held: BitSet.of_words(held),
    wanted: BitSet.of_words(wanted),
  }

  expect ack.encode() == sealed(:ack, body)
}
