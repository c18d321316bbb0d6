// How many tiles a vehicle holds, and how many it needs, kept up from the changes to its replies.
import masks
import ./picture { Change, Picture, Word, are_in_order, are_the_changes }

pub data Tally { held: Int = 0, needed: Int = 0 }

pub inline fn Tally.follow(edit self, change: Change) {
  claim @held == old @held + held_gain(change) and @needed == old @needed + needed_gain(change)

  Change { before, after, .. } = change
  @held += after.held.count_ones() - before.held.count_ones()
  @needed += after.needed().count_ones() - before.needed().count_ones()
}

pub spec fn held_gain(change: Change) -> Int {
  change.after.held.count_ones() - change.before.held.count_ones()
}

pub spec fn needed_gain(change: Change) -> Int {
  change.after.needed().count_ones() - change.before.needed().count_ones()
}

pub spec fn held_count(words: [Word]) -> Int { words.sum(word => word.held.count_ones()) }

pub spec fn needed_count(words: [Word]) -> Int { words.sum(word => word.needed().count_ones()) }

// Whether these are all the changes between two replies' words, in order.
pub spec fn lead_to(changes: [Change], before: [Word], after: [Word]) -> Bool {
  before.size == after.size
    and are_in_order(changes)
    and every change in changes {
      before.get(change.at) == change.before and after.get(change.at) == change.after
    }
    and every at, word in before {
      word == after[at] or any change in changes { change.at == at }
    }
}

pub spec fn is_held(words: [Word], tile: Int) -> Bool {
  words.get(tile / 64) is some(word) and has_bit(word.held, tile % 64)
}

pub spec fn is_needed(words: [Word], tile: Int) -> Bool {
  words.get(tile / 64) is some(word) and has_bit(word.needed(), tile % 64)
}

// Whether these are the words of a reply about a map of this size.
pub spec fn fit_map(words: [Word], tile_count: Int) -> Bool {
  tile_count >= 0
    and words.size == (tile_count + 63) / 64
    and every tile in tile_count..64 * words.size {
      not is_held(words, tile) and not is_needed(words, tile)
    }
}

pub spec fn cover_map(words: [Word], tile_count: Int) -> Bool {
  every tile in 0..tile_count { is_held(words, tile) or is_needed(words, tile) }
}

pub proof fn gains_add_up(changes: [Change], before: [Word], after: [Word]) {
  require lead_to(changes, before, after)
  decreases changes.size
  claim held_count(after) == held_count(before) + changes.sum(change => held_gain(change))
  claim needed_count(after) == needed_count(before) + changes.sum(change => needed_gain(change))

  if changes.last() is some(last) {
    gains_add_up(changes[..changes.size - 1], before, after.with_item_at(last.at, last.before))
  }
}

pub proof fn count_shows_needs(words: [Word], tile_count: Size) {
  require fit_map(words, tile_count)
  claim (needed_count(words) > 0) == any tile in 0..tile_count { is_needed(words, tile) }

  prove every at, word in words {
    word.needed().count_ones() == 0 or is_needed(words, 64 * at + word.needed().trailing_zeros())
  }

  prove every tile in 0..tile_count {
    if is_needed(words, tile) { words[tile / 64].needed().count_ones() > 0 }
  }
}

// A vehicle that holds or needs as many tiles as the map has, holds or needs each of them.
pub proof fn count_shows_cover(words: [Word], tile_count: Size) {
  require fit_map(words, tile_count)
  decreases words.size
  claim held_count(words) + needed_count(words) <= tile_count
  claim if held_count(words) + needed_count(words) == tile_count { cover_map(words, tile_count) }

  if words.last() is some(last) {
    at = words.size - 1
    count_shows_cover(words[..at], 64 * at)
    prove every lane in 0..64 {
      has_bit(last.held | last.wanted, lane)
        == (is_held(words, 64 * at + lane) or is_needed(words, 64 * at + lane))
    }

    count_shows_full(last.held | last.wanted, tile_count - 64 * at)
  }
}

proof fn count_shows_full(word: u64, size: Int) {
  require 1 <= size <= 64, every lane in size..64 { not has_bit(word, lane) }
  claim word.count_ones() <= size
  claim if word.count_ones() == size {
    every lane in 0..size { has_bit(word, lane) }
  }
}

// The changes to a picture lead from the words that it had to those that it has.
pub proof fn changes_lead_on(
  changes: [Change],
  before: Picture,
  after: Picture,
  words: [Word],
  tile_count: Size,
) {
  require are_the_changes(changes, before, after), after.is_within(tile_count)
  require fit_map(words, tile_count), before.has_words(words)
  claim lead_to(changes, words, after.words(tile_count))
  claim fit_map(after.words(tile_count), tile_count) and after.has_words(after.words(tile_count))

  prove every at: Size {
    at < words.size or after.word_at(at) == Word { held: 0, wanted: 0 }
  } by {
    word = after.word_at(at)
    prove word.held == 0 or has_bit(word.held, word.held.trailing_zeros())
    prove word.wanted == 0 or has_bit(word.wanted, word.wanted.trailing_zeros())
  }
}

// A picture that has a map's words names only its tiles.
pub proof fn words_keep_within(picture: Picture, words: [Word], tile_count: Size) {
  require fit_map(words, tile_count), picture.has_words(words)
  claim picture.is_within(tile_count)

  prove every at: Size, lane: masks.Lane64 {
    spec word = picture.word_at(at)
    (has_bit(word.held, lane) or has_bit(word.wanted, lane))
      == (is_held(words, 64 * at + lane) or is_needed(words, 64 * at + lane))
  }
}
