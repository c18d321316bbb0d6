import random { Rng }
import ../tests/bitmaps { random_bitmap, random_word }

// Most replies differ from the last in a few words, and some have nothing in common with it.
fn next_bitmap(last: [u64], edit rng: Rng) -> List<u64> {
  if last.is_empty() or rng.chance(0.2) { return random_bitmap(edit rng) }
  var bitmap = copy last
  for _ in 0..rng.below(8) { bitmap[rng.below(last.size)] = random_word(edit rng) }
  bitmap
}

fn plain_words(held: [u64], wanted: [u64]) -> List<Word> {
  List.filled_by(520, at => Word { held: held.get(at) else 0, wanted: wanted.get(at) else 0 })
}

test "a picture follows each reply, and lists just the words that changed" (seed: u32) {
  var rng = random.new(seed), picture = Picture.blank(0), held = List<u64>(), wanted = List<u64>()
  for _ in 0..8 {
    before = plain_words(held, wanted)
    (held, wanted) = (next_bitmap(held, edit rng), next_bitmap(wanted, edit rng))
    after = plain_words(held, wanted)
    every_word =
      List.filled_by(after.size, at => Change { at, before: before[at], after: after[at] })
    expect picture.redraw(held, wanted) == every_word.filter(word => word.before != word.after)
    expect List.filled_by(after.size, at => picture.word(at)) == after
  }
}

test "a picture visits each tile that's wanted and isn't held, once" (seed: u32) {
  var rng = random.new(seed), picture = Picture.blank(0)
  (held, wanted) = (random_bitmap(edit rng), random_bitmap(edit rng))
  _ = picture.redraw(held, wanted)
  var unvisited = plain_words(held, wanted).map(word => word.wanted & ~word.held)
  picture.each_need(tile => grid.toggle(edit unvisited, tile))
  expect unvisited.all(word => word == 0)
}

test "a patch changes just its own tiles, and lists just the words that changed" (seed: u32) {
  set_time_limit(120s)
  var rng = random.new(seed), picture = Picture.blank(0), expected = plain_words([], [])
  for _ in 0..6 {
    (held, wanted) = (random_bitmap(edit rng), random_bitmap(edit rng))
    before = copy expected
    changes = if rng.chance(0.2) {
      expected = plain_words(held, wanted)
      picture.redraw(held, wanted)
    } else {
      start = [0, 4095, 4096, rng.below(9000)][rng.below(4)]
      end = start + [1, 64, 4096, rng.below(9000)][rng.below(4)]
      first = first_word_for(start)
      for tile in start..end {
        (at, bit) = (tile / 64, u64(1) << (tile % 64))
        edit word = expected[at]
        word.held = word.held & ~bit | word_of(held, at - first) & bit
        word.wanted = word.wanted & ~bit | word_of(wanted, at - first) & bit
      }

      picture.patch(start, end, Bitmaps { first, held, wanted })
    }

    every_word =
      List.filled_by(before.size, at => Change { at, before: before[at], after: expected[at] })
    expect changes == every_word.filter(word => word.before != word.after)
    expect List.filled_by(expected.size, at => picture.word(at)) == expected
  }
}
