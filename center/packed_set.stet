// A set of tiles that stores only those words of its bitmap that have both ones and zeros. What a
// vehicle wants, or holds once it's nearly mended, has few of them. So a whole fleet's replies take
// little memory, and a new reply is compared with the last without waiting for much of it.
import masks
import ./grid

// 64 words of the bitmap, with a bit for each. A word that's neither full nor listed is zero.
data Chunk {
  full: u64,
  listed: u64,
  // Where the first of its listed words is.
  start: Size,
}

pub type PackedSet {
  chunks: List<Chunk> = [],
  listed: List<u64> = [],
  // How many times a listed word has become all ones or all zeros.
  settled_count: Int = 0,
}

// A bitmap leaves off the zeros at its end.
pub inline fn word_of(bitmap: [u64], at: Int) -> u64 { bitmap.get(at) else 0 }

pub fn PackedSet.new() -> PackedSet { PackedSet {} }

pub simd fn PackedSet.of(bitmap: [u64]) -> PackedSet {
  var size: Size = 0
  chunks = List.filled_by(bitmap.size.ceil_div(64), number => {
    words = chunk_of(bitmap, number)
    full = ~other_than(u64.max_value(), words)
    listed = other_than(0, words) & ~full
    Chunk { full, listed, start: replace(edit size, size + listed.count_ones()) }
  })

  var listed = List<u64>()
  listed.reserve_exact(size)
  for number, chunk in chunks {
    grid.each_member(chunk.listed, number, at => listed.push(bitmap[at]))
  }

  PackedSet { chunks, listed }
}

pub fn PackedSet.chunk_count(self) -> Size { @chunks.size }

pub inline fn PackedSet.word(self, at: Size) -> u64 {
  chunk = @chunk(at / 64)
  if chunk.place_of(at % 64) is some(place) { return @listed[place] }
  if (chunk.full >> (at % 64)) & 1 == 1 { u64.max_value() } else { 0 }
}

pub fn PackedSet.has(self, tile: Size) -> Bool { (@word(tile / 64) >> (tile % 64)) & 1 == 1 }

// Returns a range of words outside which all are zero.
pub fn PackedSet.span(self) -> (Size, Size) {
  first = @chunks.find_where(chunk => chunk.used() != 0) else return (0, 0)
  last = @chunks.find_last_where(chunk => chunk.used() != 0) else first
  (
    64 * first + @chunks[first].used().trailing_zeros(),
    64 * last + @chunks[last].used().bit_width(),
  )
}

// Clears the bits that aren't in this set, where `words` are a bitmap's words from `start` on.
pub simd fn PackedSet.intersect(self, edit words: [u64], start: Size) {
  end = start + words.size
  for number in start / 64..end.ceil_div(64) {
    chunk = @chunk(number)
    if chunk.listed == u64.max_value() and start <= 64 * number <= end - 64 {
      grid.keep_only(edit words[64 * number - start..][..64], @listed[chunk.start..][..64])
      continue
    }

    var place = chunk.start
    grid.each_member(chunk.listed, number, at => {
      if start <= at < end { words[at - start] &= @listed[place] }
      place += 1
    })

    grid.each_member(~chunk.used(), number, at => {
      if start <= at < end { words[at - start] = 0 }
    })
  }
}

// Asks for the set's first 16 chunks to be brought into the cache.
pub inline fn PackedSet.prefetch(self) {
  for at in 0..min(@chunks.size, 16) by 2 { @chunks.prefetch(at) }
  for at in 0..min(@listed.size, 16 * 64) by 8 { @listed.prefetch(at) }
}

// Returns a bit for each word of a chunk in which the bitmap differs from this set.
pub inline fn PackedSet.differences(self, bitmap: [u64], number: Size) -> u64 {
  chunk = @chunk(number)
  words = chunk_of(bitmap, number)
  if chunk.full == u64.max_value() and is_full(words) { return 0 }
  if chunk.used() == 0 and is_blank(words) { return 0 }

  var found = chunk.full & other_than(u64.max_value(), words), unseen = chunk.listed
  if ~chunk.used() != 0 { found |= ~chunk.used() & other_than(0, words) }
  for word in @listed[chunk.start..chunk.start + unseen.count_ones()] {
    at = masks.first_set_bit(unseen)
    if word_of(words, at) != word { found |= u64(1) << at }
    unseen = masks.clear_first_set_bit(unseen)
  }

  found
}

// Makes one word the same as the bitmap's. The others may be brought up to date along with it.
pub inline fn PackedSet.follow(edit self, bitmap: [u64], at: Size) {
  word = word_of(bitmap, at)
  if word == @word(at) { return }
  if @chunk(at / 64).place_of(at % 64) is some(place) and 2 * @settled_count < @listed.size {
    @listed[place] = word
    @settled_count += Int(word == 0 or word == u64.max_value())
  } else {
    self = PackedSet.of(bitmap)
  }
}

inline fn PackedSet.chunk(self, number: Size) -> Chunk {
  @chunks.get(number) else Chunk { full: 0, listed: 0, start: 0 }
}

inline fn Chunk.used(self) -> u64 { @full | @listed }

inline fn Chunk.place_of(self, lane: masks.Lane64) -> Int? {
  bit = u64(1) << lane
  if @listed & bit == 0 { none } else { @start + (@listed & (bit - 1)).count_ones() }
}

// Returns a chunk's 64 words, or as many of them as the bitmap has.
inline fn chunk_of(bitmap: [u64], number: Size) -> [u64] {
  bitmap[min(64 * number, bitmap.size)..].first_items(64)
}

// Returns a bit for each of a chunk's words that isn't `word`.
inline fn other_than(word: u64, words: [u64]) -> u64 {
  if words.size >= 64 { return masks.bitmask_x64(k => words[k] != word) }

  var found = if word == 0 { 0 } else { u64.max_value() <<% words.size }
  for k, other in words { found |= u64(Int(other != word)) << k }
  found
}

inline fn is_full(words: [u64]) -> Bool { words.size == 64 and are_all(u64.max_value(), words) }

inline fn is_blank(words: [u64]) -> Bool {
  if words.size == 64 { are_all(0, words) } else { words.all(word => word == 0) }
}

inline fn are_all(word: u64, words: [u64]) -> Bool {
  require words.size == 64

  var odd = [u64(0); 16]
  for row in 0..4 {
    for k in 0..16 { odd[k] |= words[16 * row + k] ^ word }
  }

  masks.bitmask_x16(k => odd[k] != 0) == 0
}
