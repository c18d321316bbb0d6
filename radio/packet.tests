import crc
import ../tests/messages { damaged_copies, sealed }

const map: List<List<u8>> = [[], "a".bytes, [1, 2, 3]]

test "the format, worked by hand" {
  // The fingerprints are the low halves of XXH64's published values for "a" and "".
  expected = concat([
    "p",
    [3, 1, 0, 0],
    [2, 0, 0, 0],
    [1, 0, 0, 0, 1, 0, 0, 0, 0x5b, 0x6e, 0x8c, 0xa9],
    [0, 0, 0, 0, 0, 0, 0, 0, 0x99, 0xe9, 0xd8, 0x51],
    "a",
  ])

  expect encode(259, [1, 0], map) == concat([expected, crc.crc32c(0, expected).le_bytes()])
}

test "a packet reads back with its ingredients and their mix" {
  message = encode(0, [2, 1], map)
  packet = decode(message)
  expect packet.ingredients().map(ingredient => ingredient.tile) == [2, 1]
  expect packet.ingredients().all(ingredient => ingredient.matches(map[ingredient.tile]))
  expect not packet.ingredients()[0].matches([1, 2, 4])
  expect packet.mix == [0x60, 2, 3]
}

test "a packet's size is known before it's encoded" {
  expect encode(0, [0], map).size == size_for(1, 0)
  expect encode(0, [1, 2, 0], map).size == size_for(3, 3)
  expect size_for(4, 100) == 161
}

test "a packet that's cut short, or has any bit flipped, is refused" {
  message = encode(0, [2, 1], map)
  for damaged in damaged_copies(message) { expect decode(damaged) fails :damaged }
}

test "a sound frame with impossible sizes is refused" {
  expect decode(sealed(:packet, [1, 0, 0])) fails :damaged
  expect decode(sealed(:packet, [0, 0, 0, 0, 1, 0, 0])) fails :damaged
  expect decode(sealed(:packet, [0, 0, 0, 0, 255, 255, 255, 255])) fails :damaged
  expect decode(sealed(:packet, [
    0, 0, 0, 0, 1, 0, 0, 0, 0, 0, 0, 0, 2, 0, 0, 0, 0, 0, 0, 0, 7,
  ])) fails :damaged
}

test "a reply isn't mistaken for a packet" {
  expect decode(sealed(:ack, [0, 0, 0, 0])) fails :other_kind
}
