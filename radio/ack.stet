// What a vehicle tells the center. Inside its frame it has:
//
//   4 bytes    the map's edition
//   4 bytes    the vehicle's number
//   8 bytes    the sequence number
//   4 bytes    how many words the first bitmap has
//   the rest   the bitmap of held tiles and then that of wanted tiles, in words of 8 bytes
//
// Bit n of a bitmap's word k stands for tile 64k + n, and zero words at its end are left off.
import bitset { BitSet }
import ./frame { FrameError }
import ./ids { Count, Edition, Vehicle }
import ./parts { Part }
import ./runs { Status }

// A whole picture of one vehicle, and not a list of changes, so a lost reply is made good by the
// next. The vehicle needs each tile that's wanted and isn't held.
pub data Ack {
  edition: Edition = 0,
  vehicle: Vehicle,
  // A vehicle's later replies have higher numbers.
  sequence: u64,
  held: BitSet,
  wanted: BitSet,
}

const header_size = 20

// Returns the words of a set's bitmap.
pub inline fn words_of(set: BitSet) -> [u64] {
  claim are_words_of(result, set)

  set.key()
}

pub fn Ack.encode(self) -> List<u8> {
  claim Ack.decode(result).says_the_same_as(self)

  (held, wanted) = (words_of(@held), words_of(@wanted))
  sealed = frame.seal(:ack, header_size + 8 * (held.size + wanted.size), (edit message) => {
    message.put_le32(u32(@edition))
    message.put_le32(u32(@vehicle))
    message.put_le64(@sequence)
    message.put_le32(u32(held.size))
    write_bitmaps(edit message, held, wanted)
  })

  proof reads_back(sealed, self, held, wanted)
  sealed
}

// Returns this reply, about a map of `tile_count` tiles, as one or more parts of at most `limit`
// bytes. It panics if the limit is under 64, or the reply names a tile that the map lacks.
pub fn Ack.encode_parts(self, tile_count: Count, limit: Int) -> List<Part> {
  claim parts.are_parts_of(result, self, tile_count, limit)

  parts.split(self, tile_count, limit)
}

pub fn Ack.decode(message: [u8]) -> Ack fails FrameError {
  claim never panics
  claim frame.is_sealed(:ack, message) or fails

  body = frame.open(:ack, message)
  if body.size < header_size or (body.size - header_size) % 8 != 0 { fail :damaged }
  held_end = header_size + 8 * Int(body.load_le32(16))
  if held_end > body.size { fail :damaged }

  Ack {
    edition: Int(body.load_le32(0)),
    vehicle: Int(body.load_le32(4)),
    sequence: body.load_le64(8),
    held: read_bitmap(body[header_size..held_end]),
    wanted: read_bitmap(body[held_end..]),
  }
}

// Copying the two side by side keeps more of their words on the way from memory at once.
simd fn write_bitmaps(edit message: List<u8>, first: [u64], second: [u64]) {
  spec start = old message.size

  claim message.size == start + 8 * (first.size + second.size)
    and (old message).is_prefix_of(message)
  claim has_words(message, start, first, first.size)
  claim has_words(message, start + 8 * first.size, second, second.size)

  for at in 0..first.size by 128 { first.prefetch(at) }
  for at in 0..second.size by 128 { second.prefetch(at) }

  first_start = message.size
  second_start = first_start + 8 * first.size
  message.grow_by(8 * (first.size + second.size), 0)
  shared = min(first.size, second.size) / 8
  for line in 0..shared {
    invariant (old message).is_prefix_of(message)
    invariant has_words(message, first_start, first, 8 * line)
    invariant has_words(message, second_start, second, 8 * line)

    write_words(edit message, first_start + 64 * line, first[8 * line..][..8])
    write_words(edit message, second_start + 64 * line, second[8 * line..][..8])
  }

  write_words(edit message, first_start + 64 * shared, first[8 * shared..])
  write_words(edit message, second_start + 64 * shared, second[8 * shared..])
}

inline fn write_words(edit bytes: [u8], start: Size, words: [u64]) {
  spec end = start + 8 * words.size

  require start + 8 * words.size <= bytes.size
  claim has_words(bytes, start, words, words.size)
  claim every at in 0..bytes.size { start <= at < end or bytes[at] == (old bytes)[at] }

  for done, word in words { bytes.store_le64(start + 8 * done, word) }
}

simd fn read_bitmap(bytes: [u8]) -> BitSet {
  require bytes.size % 8 == 0
  claim every tile: Size {
    result.has(tile)
      == (8 * (tile / 64) < bytes.size and has_bit(bytes.load_le64(8 * (tile / 64)), tile % 64))
  }

  BitSet.of_words(bytes.load_le64s(word => word))
}

pub spec fn status_by(ack: Ack, tile: Int) -> Status {
  Status { is_held: ack.held.has(tile), is_wanted: ack.wanted.has(tile) }
}

pub spec fn Ack.says_the_same_as(self, other: Ack) -> Bool {
  @edition == other.edition
    and @vehicle == other.vehicle
    and @sequence == other.sequence
    and every tile: Size {
      @held.has(tile) == other.held.has(tile) and @wanted.has(tile) == other.wanted.has(tile)
    }
}

pub spec fn are_words_of(words: [u64], set: BitSet) -> Bool {
  every tile: Size {
    has_bit(words.get(tile / 64) else 0, tile % 64) == set.has(tile)
  }
}

// Whether the first `count` of these words are in a message, from `start` on.
spec fn has_words(message: [u8], start: Int, words: [u64], count: Int) -> Bool {
  0 <= start <= message.size - 8 * count
    and count <= words.size
    and every n in 0..count { message.load_le64(start + 8 * n) == words[n] }
}

proof fn reads_back(message: [u8], ack: Ack, held: [u64], wanted: [u64]) {
  spec held_end = 1 + header_size + 8 * held.size

  require are_words_of(held, ack.held), are_words_of(wanted, ack.wanted)
  require frame.is_sealed(:ack, message), message.size == held_end + 8 * wanted.size + 4
  require message.load_le32(1) == ack.edition, message.load_le32(5) == ack.vehicle
  require message.load_le64(9) == ack.sequence, message.load_le32(17) == held.size
  require has_words(message, 1 + header_size, held, held.size)
  require has_words(message, held_end, wanted, wanted.size)

  claim Ack.decode(message).says_the_same_as(ack)
}
