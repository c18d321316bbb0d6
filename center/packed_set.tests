import bitset { BitSet }
import random
import ../tests/bitmaps { random_bitmap, random_word }

test "a packed set says what its bitmap does" (seed: u32) {
  var rng = random.new(seed)
  bitmap = random_bitmap(edit rng)
  (packed, plain) = (PackedSet.of(bitmap), BitSet.of_words(bitmap))
  (start, end) = packed.span()
  for at in 0..bitmap.size + 70 {
    expect packed.word(at) == (bitmap.get(at) else 0)
    if packed.word(at) != 0 { expect start <= at < end }
    tile = 64 * at + rng.below(64)
    expect packed.has(tile) == plain.has(tile)
  }
}

test "any stretch of words can be intersected with it" (seed: u32, start: u8) {
  var rng = random.new(seed)
  (bitmap, other) = (random_bitmap(edit rng), random_bitmap(edit rng))
  var words = copy other
  PackedSet.of(bitmap).intersect(edit words, start)
  for at, word in words { expect word == other[at] & (bitmap.get(start + at) else 0) }
}

test "a set that has been mended gives its memory back" {
  var bitmap = List.filled(200, u64(5)), packed = PackedSet.of(bitmap)
  for at in 0..bitmap.size {
    bitmap[at] = u64.max_value()
    packed.follow(bitmap, at)
  }

  expect packed.listed.size <= 1
}

test "words can be put in any order, and the holes that they leave are given back" (seed: u32) {
  var rng = random.new(seed), bitmap = random_bitmap(edit rng), packed = PackedSet.of(bitmap)
  bitmap.grow_by(140, 0)
  for _ in 0..rng.below(400) {
    (at, word) = (rng.below(bitmap.size), random_word(edit rng))
    bitmap[at] = word
    packed.put(at, word)
    expect packed.word(at) == word
  }

  for at, word in bitmap { expect packed.word(at) == word }
  mixed_count = bitmap.count(word => word != 0 and word != u64.max_value())
  expect packed.listed.size <= 2 * mixed_count + packed.chunks.size
}
