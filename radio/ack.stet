// What a vehicle tells the center. Inside its frame it has:
//
//   4 bytes    the vehicle's number
//   8 bytes    the sequence number
//   4 bytes    how many words the first bitmap has
//   the rest   the bitmap of held tiles and then that of wanted tiles, in words of 8 bytes
//
// Bit n of a bitmap's word k stands for tile 64k + n, and zero words at its end are left off.
import bitset { BitSet }
import ./frame { FrameError }
import ./ids { Vehicle }

// A whole picture of one vehicle, and not a list of changes, so a lost reply is made good by the
// next. The vehicle needs each tile that's wanted and isn't held.
pub data Ack {
  vehicle: Vehicle,
  // A vehicle's later replies have higher numbers.
  sequence: u64,
  held: BitSet,
  wanted: BitSet,
}

const header_size = 16

pub fn Ack.encode(self) -> List<u8> {
  (held, wanted) = (@held.key(), @wanted.key())
  frame.seal(:ack, header_size + 8 * (held.size + wanted.size), (edit message) => {
    message.put_le32(u32(@vehicle))
    message.put_le64(@sequence)
    message.put_le32(u32(held.size))
    write_bitmaps(edit message, held, wanted)
  })
}

pub fn Ack.decode(message: [u8]) -> Ack fails FrameError {
  claim never panics

  body = frame.open(:ack, message)
  if body.size < header_size or body.size % 8 != 0 { fail :damaged }
  held_end = header_size + 8 * Int(body.load_le32(12))
  if held_end > body.size { fail :damaged }

  Ack {
    vehicle: Int(body.load_le32(0)),
    sequence: body.load_le64(4),
    held: read_bitmap(body[header_size..held_end]),
    wanted: read_bitmap(body[held_end..]),
  }
}

// Copying the two side by side keeps more of their words on the way from memory at once.
simd fn write_bitmaps(edit message: List<u8>, first: [u64], second: [u64]) {
  for at in 0..first.size by 128 { first.prefetch(at) }
  for at in 0..second.size by 128 { second.prefetch(at) }

  first_start = message.size
  second_start = first_start + 8 * first.size
  message.grow_by(8 * (first.size + second.size), 0)
  shared = min(first.size, second.size) / 8
  for line in 0..shared {
    write_words(edit message[first_start + 64 * line..][..64], first[8 * line..][..8])
    write_words(edit message[second_start + 64 * line..][..64], second[8 * line..][..8])
  }

  write_words(edit message[first_start + 64 * shared..second_start], first[8 * shared..])
  write_words(edit message[second_start + 64 * shared..], second[8 * shared..])
}

inline fn write_words(edit bytes: [u8], words: [u64]) {
  require bytes.size == 8 * words.size

  for at, word in words { bytes.store_le64(8 * at, word) }
}

simd fn read_bitmap(bytes: [u8]) -> BitSet {
  require bytes.size % 8 == 0

  BitSet.of_words(bytes.load_le64s(word => word))
}
