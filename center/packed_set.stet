// A set of tiles that stores only those words of its bitmap that have both ones and zeros. What a
// vehicle wants, or holds once it's nearly mended, has few of them. So a whole fleet's replies take
// little memory, and a new reply is compared with the last without waiting for much of it.
import masks
import ./grid

// 64 words of the bitmap, with a bit for each. A word that's neither full nor listed is zero.
data Chunk {
  full: u64,
  listed: u64,
  // Where the first of its listed words is.
  start: Size,
}

pub type PackedSet {
  chunks: List<Chunk> = [],
  listed: List<u64> = [],
  // How many times a listed word has become all ones or all zeros, or has moved and left a hole.
  settled_count: Int = 0,
}
  claim are_laid_out(@chunks, @listed.size)

// A bitmap leaves off the zeros at its end.
pub inline fn word_of(bitmap: [u64], at: Int) -> u64 { bitmap.get(at) else 0 }

pub fn PackedSet.new() -> PackedSet {
  claim every at: Size { result.word_at(at) == 0 }

  PackedSet {}
}

pub simd fn PackedSet.of(bitmap: [u64]) -> PackedSet {
  claim every at: Size { result.word_at(at) == word_of(bitmap, at) }

  var chunks = List<Chunk>(), size: Size = 0
  chunks.reserve_exact(bitmap.size.ceil_div(64))
  for number in 0..bitmap.size.ceil_div(64) {
    invariant chunks.size == number and size == start_of(chunks, number)
    invariant are_laid_out(chunks, size)
    invariant every n, chunk in chunks { chunk.start == start_of(chunks, n) }
    invariant every n, chunk in chunks { chunk.describes(bitmap, n) }

    chunk = Chunk.of(bitmap, number, start: size)
    chunks.push(chunk)
    size += chunk.listed.count_ones()
  }

  var listed = List<u64>()
  listed.reserve_exact(size)
  for number, chunk in chunks {
    invariant listed.size == start_of(chunks, number)
    invariant every n in 0..number { chunks[n].has_copied(bitmap, n, listed, 64) }

    chunk.copy_words(bitmap, number, edit listed)
  }

  PackedSet { chunks, listed }
}

inline fn Chunk.of(bitmap: [u64], number: Size, start: Size) -> Chunk {
  claim result.start == start and result.describes(bitmap, number)
  claim result.full & result.listed == 0

  words = chunk_of(bitmap, number)
  full = ~other_than(u64.max_value(), words)
  Chunk { full, listed: other_than(0, words) & ~full, start }
}

inline fn Chunk.copy_words(self, bitmap: [u64], number: Size, edit listed: List<u64>) {
  proved require @start == listed.size
  claim listed.size == @end() and (old listed).is_prefix_of(listed)
  claim @has_copied(bitmap, number, listed, 64)

  grid.each_member(@listed, number, at => {
    invariant listed.size == @start + ones_below(@listed, at - 64 * number)
    invariant @has_copied(bitmap, number, listed, at - 64 * number)

    prove has_bit(@listed, at - 64 * number)
    listed.push(bitmap[at])
  })
}

pub fn PackedSet.chunk_count(self) -> Size {
  claim every at: Size { at < 64 * result or @word_at(at) == 0 }

  @chunks.size
}

pub inline fn PackedSet.word(self, at: Size) -> u64 {
  claim result == @word_at(at)

  chunk = @chunk(at / 64)
  if chunk.place_of(at % 64) is some(place) { return @listed[place] }
  if (chunk.full >> (at % 64)) & 1 == 1 { u64.max_value() } else { 0 }
}

pub fn PackedSet.has(self, tile: Size) -> Bool {
  claim never panics
  claim result == has_bit(@word_at(tile / 64), tile % 64)

  (@word(tile / 64) >> (tile % 64)) & 1 == 1
}

// Returns a range of words outside which all are zero.
pub fn PackedSet.span(self) -> (Size, Size) {
  first = @chunks.find_where(chunk => chunk.used() != 0) else return (0, 0)
  last = @chunks.find_last_where(chunk => chunk.used() != 0) else first
  (
    64 * first + @chunks[first].used().trailing_zeros(),
    64 * last + @chunks[last].used().bit_width(),
  )
}

// Returns a bit for each word of a chunk in which this set may have a tile that the other lacks.
pub inline fn PackedSet.words_beyond(self, other: PackedSet, number: Size) -> u64 {
  @chunk(number).used() & ~other.chunk(number).full
}

// Clears the bits that aren't in this set, where `words` are a bitmap's words from `start` on.
pub simd fn PackedSet.intersect(self, edit words: [u64], start: Size) {
  claim @has_masked(words, old words, start, end: start + words.size)

  for number in start / 64..(start + words.size).ceil_div(64) {
    invariant @has_masked(words, old words, start, end: 64 * number)

    @intersect_chunk(edit words, start, number)
  }
}

inline fn PackedSet.intersect_chunk(self, edit words: [u64], start: Size, number: Size) {
  claim every n, word in old words {
    words[n] == if 0 <= start + n - 64 * number < 64 { word & @word_at(start + n) } else { word }
  }

  chunk = @chunk(number)
  if chunk.listed == u64.max_value() and start <= 64 * number <= start + words.size - 64 {
    prove every k in 0..64 { ones_below(chunk.listed, k) == k } by { all_ones_below(k) }
    prove every k in 0..64 { @word_at(64 * number + k) == @listed[chunk.start + k] }
    keep_only_from(edit words, 64 * number - start, @listed[chunk.start..][..64])
    return
  }

  @intersect_listed(edit words, start, number)
  clear_words(edit words, start, number, lanes: ~chunk.used())
  prove every n, word in old words {
    spec lane = start + n - 64 * number
    if has_bit(chunk.listed, lane) { words[n] == word & @word_at(start + n) }
  }

  prove every word in old words { word & 0 == 0 and word & u64.max_value() == word }
}

inline fn keep_only_from(edit words: [u64], first: Size, mask: [u64]) {
  claim every n, word in old words {
    words[n] == if first <= n < first + mask.size { word & mask[n - first] } else { word }
  }

  grid.keep_only(edit words[first..][..mask.size], mask)
}

inline fn PackedSet.intersect_listed(self, edit words: [u64], start: Size, number: Size) {
  claim every n, word in old words {
    spec is_listed = has_bit(@chunk(number).listed, start + n - 64 * number)
    words[n] == if is_listed { word & @word_at(start + n) } else { word }
  }

  chunk = @chunk(number)
  var place = chunk.start
  grid.each_member(chunk.listed, number, at => {
    invariant place == chunk.start + ones_below(chunk.listed, at - 64 * number)
    invariant every n, word in old words {
      spec is_done = start + n < at and has_bit(chunk.listed, start + n - 64 * number)
      words[n] == if is_done { word & @word_at(start + n) } else { word }
    }

    prove has_bit(chunk.listed, at - 64 * number)
    if start <= at < start + words.size { words[at - start] &= @listed[place] }
    place += 1
  })
}

inline fn clear_words(edit words: [u64], start: Size, number: Size, lanes: u64) {
  claim every n, word in old words {
    words[n] == if has_bit(lanes, start + n - 64 * number) { 0 } else { word }
  }

  grid.each_member(lanes, number, at => {
    invariant every n, word in old words {
      words[n] == if start + n < at and has_bit(lanes, start + n - 64 * number) { 0 } else { word }
    }

    if start <= at < start + words.size { words[at - start] = 0 }
  })
}

// Asks for the set's first 16 chunks to be brought into the cache.
pub inline fn PackedSet.prefetch(self) {
  for at in 0..min(@chunks.size, 16) by 2 { @chunks.prefetch(at) }
  for at in 0..min(@listed.size, 16 * 64) by 8 { @listed.prefetch(at) }
}

// Returns a bit for each word of a chunk that differs from `words`, which are from `chunk_of`.
pub inline fn PackedSet.differences(self, number: Size, words: [u64]) -> u64 {
  proved require words.size <= 64
  claim every k in 0..64 {
    has_bit(result, k) == (@word_at(64 * number + k) != word_of(words, k))
  }

  chunk = @chunk(number)
  if chunk.full == u64.max_value() and is_full(words) { return 0 }
  if chunk.used() == 0 and is_blank(words) { return 0 }

  var found = chunk.full & other_than(u64.max_value(), words), unseen = chunk.listed
  if ~chunk.used() != 0 { found |= ~chunk.used() & other_than(0, words) }
  for done, word in @listed[chunk.start..chunk.start + unseen.count_ones()] {
    invariant done == ones_below(chunk.listed, masks.first_set_bit(unseen))
    invariant every k in 0..64 {
      has_bit(unseen, k) == (has_bit(chunk.listed, k) and k >= masks.first_set_bit(unseen))
    }

    invariant every k in 0..64 {
      has_bit(found, k)
        == (not has_bit(unseen, k) and @word_at(64 * number + k) != word_of(words, k))
    }

    at = masks.first_set_bit(unseen)
    if word_of(words, at) != word { found |= u64(1) << at }
    unseen = masks.clear_first_set_bit(unseen)
  }

  found
}

// Makes one word the same as the bitmap's. The others may be brought up to date along with it.
pub inline fn PackedSet.follow(edit self, bitmap: [u64], at: Size) {
  claim @word_at(at) == word_of(bitmap, at)
  claim every other: Size {
    @word_at(other) == (old self).word_at(other) or @word_at(other) == word_of(bitmap, other)
  }

  word = word_of(bitmap, at)
  if word == @word(at) { return }
  if @chunk(at / 64).place_of(at % 64) is some(place) and 2 * @settled_count < @listed.size {
    @listed[place] = word
    @settled_count += Int(word == 0 or word == u64.max_value())
  } else {
    self = PackedSet.of(bitmap)
  }
}

// Changes one word. Unlike `follow`, it needs no bitmap, and on average its time doesn't grow with
// the set.
pub inline fn PackedSet.put(edit self, at: Size, word: u64) {
  claim every other: Size {
    @word_at(other) == if other == at { word } else { (old self).word_at(other) }
  }

  if word == @word(at) { return }
  if @chunk(at / 64).place_of(at % 64) is some(place) {
    @listed[place] = word
    @settled_count += Int(word == 0 or word == u64.max_value())
  } else {
    @put_unlisted(at / 64, at % 64, word)
  }

  if 2 * @settled_count > @listed.size + @chunks.size { @repack() }
}

simd fn PackedSet.put_unlisted(edit self, number: Size, lane: masks.Lane64, word: u64) {
  proved require not has_bit(@chunk(number).listed, lane)
  claim every at: Size {
    @word_at(at) == if at == 64 * number + lane { word } else { (old self).word_at(at) }
  }

  if number >= @chunks.size {
    @chunks.grow_to(number + 1, Chunk { full: 0, listed: 0, start: 0 })
  }

  if word == 0 or word == u64.max_value() {
    @set_full(number, lane, word != 0)
  } else {
    @set_full(number, lane, false)
    @move_to_end(number)
    @list_word(number, lane, word)
  }
}

inline fn PackedSet.set_full(edit self, number: Size, lane: masks.Lane64, is_full: Bool) {
  proved require number < @chunks.size and not has_bit(@chunks[number].listed, lane)
  claim @chunks.size == old @chunks.size and @chunks[number].listed == (old @chunks)[number].listed
  claim has_bit(@chunks[number].full, lane) == is_full
  claim every at: Size {
    spec word = if is_full { u64.max_value() } else { 0 }
    @word_at(at) == if at == 64 * number + lane { word } else { (old self).word_at(at) }
  }

  @chunks[number] = @chunks[number].with_full(lane, is_full)
}

inline fn Chunk.with_full(self, lane: masks.Lane64, is_full: Bool) -> Chunk {
  claim result.listed == @listed and result.start == @start
  claim if @full & @listed == 0 and not has_bit(@listed, lane) { result.full & @listed == 0 }
  claim every k in 0..64 {
    has_bit(result.full, k) == if k == lane { is_full } else { has_bit(@full, k) }
  }

  bit = u64(1) << lane
  Chunk { ..self, full: if is_full { @full | bit } else { @full & ~bit } }
}

// Puts a chunk's listed words after all the others, where it can gain one without moving the rest.
inline fn PackedSet.move_to_end(edit self, number: Size) {
  proved require number < @chunks.size
  claim @chunks.size == old @chunks.size and @chunks[number].end() == @listed.size
  claim @chunks[number] == Chunk { ..(old @chunks)[number], start: @chunks[number].start }
  claim every at: Size { @word_at(at) == (old self).word_at(at) }

  Chunk { listed, start, .. } = @chunks[number]
  (count, size) = (listed.count_ones(), @listed.size)
  if start + count == size { return }

  @listed.extend(copy @listed[start..start + count])
  @chunks[number].start = size
  @settled_count += count
}

inline fn PackedSet.list_word(edit self, number: Size, lane: masks.Lane64, word: u64) {
  proved require number < @chunks.size and @chunks[number].end() == @listed.size
  proved require not has_bit(@chunks[number].listed, lane)
    and not has_bit(@chunks[number].full, lane)
  claim every at: Size {
    @word_at(at) == if at == 64 * number + lane { word } else { (old self).word_at(at) }
  }

  proof others_come_first(@chunks, @listed.size, number)

  chunk = @chunks[number].with_listed(lane)
  place = chunk.place_of(lane) else panic("the word has just been listed")
  @listed.insert(place, word)
  @chunks[number] = chunk
  prove every k in 0..64 {
    @word_at(64 * number + k) == if k == lane { word } else { (old self).word_at(64 * number + k) }
  }
}

inline fn Chunk.with_listed(self, lane: masks.Lane64) -> Chunk {
  proved require not has_bit(@listed, lane) and not has_bit(@full, lane) and @full & @listed == 0
  claim result.full == @full and result.start == @start and result.full & result.listed == 0
  claim every k in 0..64 {
    has_bit(result.listed, k) == (k == lane or has_bit(@listed, k))
  }

  claim every k in 0..=64 {
    ones_below(result.listed, k) == ones_below(@listed, k) + Int(lane < k)
  }

  claim result.end() == @end() + 1

  listed = @listed | u64(1) << lane
  proof one_bit_is_added(@listed, listed, lane, 64)
  prove ones_below(listed, 64) == ones_below(@listed, 64) + 1
  Chunk { ..self, listed }
}

simd fn PackedSet.repack(edit self) {
  claim every at: Size { @word_at(at) == (old self).word_at(at) }

  var bitmap = List.filled(64 * @chunks.size, u64.max_value())
  @intersect(edit bitmap, 0)
  self = PackedSet.of(bitmap)
}

inline fn PackedSet.chunk(self, number: Size) -> Chunk {
  @chunks.get(number) else Chunk { full: 0, listed: 0, start: 0 }
}

inline fn Chunk.used(self) -> u64 { @full | @listed }

inline fn Chunk.place_of(self, lane: masks.Lane64) -> Int? {
  claim if has_bit(@listed, lane) {
    result is some(place) and place == @start + ones_below(@listed, lane)
  } else {
    result is none
  }

  bit = u64(1) << lane
  if @listed & bit == 0 { none } else { @start + (@listed & (bit - 1)).count_ones() }
}

// Returns a chunk's 64 words, or as many of them as the bitmap has.
pub inline fn chunk_of(bitmap: [u64], number: Size) -> [u64] {
  claim result.size <= 64
  claim every k in 0..64 { word_of(result, k) == word_of(bitmap, 64 * number + k) }

  bitmap[min(64 * number, bitmap.size)..].first_items(64)
}

// Returns a bit for each of a chunk's words that isn't `word`.
inline fn other_than(word: u64, words: [u64]) -> u64 {
  claim every k in 0..64 { has_bit(result, k) == (word_of(words, k) != word) }

  if words.size >= 64 { return masks.bitmask_x64(k => words[k] != word) }

  var found = if word == 0 { 0 } else { u64.max_value() <<% words.size }
  for k, other in words { found |= u64(Int(other != word)) << k }

  found
}

inline fn is_full(words: [u64]) -> Bool { words.size == 64 and are_all(u64.max_value(), words) }

inline fn is_blank(words: [u64]) -> Bool {
  if words.size == 64 { are_all(0, words) } else { words.all(word => word == 0) }
}

inline fn are_all(word: u64, words: [u64]) -> Bool {
  require words.size == 64
  claim if result {
    every other in words { other == word }
  }

  var odd = [u64(0); 16]
  for row in 0..4 {
    invariant every at in 0..16 * row { odd[at % 16] != 0 or words[at] == word }

    for k in 0..16 { odd[k] |= words[16 * row + k] ^ word }
  }

  masks.bitmask_x16(k => odd[k] != 0) == 0
}

// The word of the bitmap that the set stands for.
pub spec fn PackedSet.word_at(self, at: Int) -> u64 {
  chunk = @chunks.get(at / 64) else return 0
  if has_bit(chunk.listed, at % 64) {
    @listed.get(chunk.start + ones_below(chunk.listed, at % 64)) else 0
  } else if has_bit(chunk.full, at % 64) {
    u64.max_value()
  } else {
    0
  }
}

// Whether each chunk has its own stretch of a list of this size.
spec fn are_laid_out(chunks: [Chunk], size: Int) -> Bool {
  every chunk in chunks { chunk.end() <= size and chunk.full & chunk.listed == 0 }
    and every j in 0..chunks.size, i in 0..j { are_apart(chunks[i], chunks[j]) }
}

// A chunk that lists no words has none to share, wherever its start is.
spec fn are_apart(a: Chunk, b: Chunk) -> Bool {
  a.listed == 0 or b.listed == 0 or a.end() <= b.start or b.end() <= a.start
}

spec fn Chunk.end(self) -> Int { @start + @listed.count_ones() }

spec fn start_of(chunks: [Chunk], number: Int) -> Int {
  if chunks.get(number - 1) is some(previous) { previous.end() } else { 0 }
}

// Whether each of the chunk's words that isn't listed is right.
spec fn Chunk.describes(self, bitmap: [u64], number: Int) -> Bool {
  every k in 0..64 {
    has_bit(@listed, k)
      or (bitmap.get(64 * number + k) else 0) == if has_bit(@full, k) { u64.max_value() } else { 0 }
  }
}

// Whether each of its listed words before `end` is in its place.
spec fn Chunk.has_copied(self, bitmap: [u64], number: Int, listed: [u64], end: Int) -> Bool {
  every k in 0..end {
    if has_bit(@listed, k) {
      listed.get(@start + ones_below(@listed, k)) is some(word)
        and word == bitmap.get(64 * number + k)
    }
  }
}

spec fn ones_below(word: u64, end: Int) -> Int {
  opaque

  claim 0 <= result <= word.count_ones()
  claim if has_bit(word, end) { result < word.count_ones() }
  claim if end >= 64 { result == word.count_ones() }
  claim if end <= word.trailing_zeros() { result == 0 }

  if end <= 0 {
    0
  } else if end >= 64 {
    word.count_ones()
  } else {
    (word & ((u64(1) << end) - 1)).count_ones()
  }
}

// The count goes up just after each bit that's set, and nowhere else.
proof fn ones_between(word: u64, a: Int, b: Int) {
  about ones_below(word, a), ones_below(word, b)

  require 0 <= a < b <= 64, has_bit(word, a)
  decreases b

  claim ones_below(word, a) < ones_below(word, b)
  claim if every k in a + 1..b { not has_bit(word, k) } {
    ones_below(word, b) == ones_below(word, a) + 1
  }

  one_more_bit(word, b - 1)
  if a < b - 1 { ones_between(word, a, b - 1) }
}

proof fn one_more_bit(word: u64, k: Int) {
  require 0 <= k < 64
  claim ones_below(word, k + 1) == ones_below(word, k) + Int(has_bit(word, k))

  low = word & ((u64(1) << k) - 1)
  next = if k == 63 { word } else { word & ((u64(1) << (k + 1)) - 1) }
  prove next.count_ones() == low.count_ones() + Int(has_bit(word, k))
  unfold ones_below(word, k)
  unfold ones_below(word, k + 1)
}

proof fn others_come_first(chunks: [Chunk], size: Int, last: Int) {
  require are_laid_out(chunks, size), 0 <= last < chunks.size, chunks[last].end() == size
  claim every n in 0..chunks.size {
    n == last or chunks[n].listed == 0 or chunks[n].end() <= chunks[last].start
  } by {
    prove chunks[n].listed == 0 or chunks[n].listed.count_ones() > 0
    prove chunks[last].listed != 0 or chunks[last].listed.count_ones() == 0
  }
}

proof fn one_bit_is_added(before: u64, after: u64, lane: Int, end: Int) {
  require 0 <= lane < 64, 0 <= end <= 64, not has_bit(before, lane)
  require every k in 0..64 { has_bit(after, k) == (k == lane or has_bit(before, k)) }
  decreases end
  claim every k in 0..=end {
    ones_below(after, k) == ones_below(before, k) + Int(lane < k)
  }

  if end > 0 {
    one_bit_is_added(before, after, lane, end - 1)
    one_more_bit(before, end - 1)
    one_more_bit(after, end - 1)
  }
}

proof fn all_ones_below(end: Int) {
  require 0 <= end <= 64
  decreases end
  claim ones_below(u64.max_value(), end) == end

  if end > 0 { all_ones_below(end - 1) }
}

// Whether a bitmap's words from `start` have been intersected with the set, as far as `end`.
pub spec fn PackedSet.has_masked(self, words: [u64], before: [u64], start: Int, end: Int) -> Bool {
  words.size == before.size and every n, word in before {
    words[n] == if start + n < end { word & @word_at(start + n) } else { word }
  }
}
