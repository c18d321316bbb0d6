// What the center keeps of a vehicle's replies: the newest news of each tile.
import masks
import ../radio/ack { Ack, status_by, words_of }
import ../radio/ids { Count, Tile }
import ../radio/lanes { lanes_before }
import ../radio/part_layout { DecodedPart }
import ../radio/runs { Bitmaps, Status }
import ./grid
import ./packed_set { PackedSet, chunk_of, word_of }
import ./stretches { Stretches }

pub data Picture {
  sequence: u64,
  held: PackedSet,
  wanted: PackedSet,
  // The tiles that no reply or part has covered since the vehicle was last dropped.
  unheard: Stretches,
  // The tiles that none has covered under this sequence number. They include the unheard ones.
  unconfirmed: Stretches,
  // A forgotten vehicle's picture is blank but for its number, and takes no more parts under that.
  is_forgotten: Bool,
}

// The number of any bit of any word, even far past the end of a map.
pub type Bit = Int where 0 <= it < 64 * (1 << 56) + 64

// What a reply says of 64 tiles.
pub data Word { held: u64, wanted: u64 }

pub fn Word.needed(self) -> u64 { @wanted & ~@held }

// A word in which a reply differs from the one before.
pub data Change { at: Size, before: Word, after: Word }

// What's assumed of a vehicle that hasn't replied.
pub fn Picture.blank(tile_count: Count) -> Picture {
  claim every at: Size { result.word_at(at) == Word { held: 0, wanted: 0 } }
  claim result.sequence == 0 and not result.is_forgotten
  claim every tile: Tile {
    result.unheard.has(tile) == (tile < tile_count)
      and result.unconfirmed.has(tile) == (tile < tile_count)
  }

  Picture {
    sequence: 0,
    held: PackedSet.new(),
    wanted: PackedSet.new(),
    unheard: Stretches.of_map(tile_count),
    unconfirmed: Stretches.of_map(tile_count),
    is_forgotten: false,
  }
}

pub inline fn Picture.word(self, at: Size) -> Word {
  claim result == @word_at(at)

  Word { held: @held.word(at), wanted: @wanted.word(at) }
}

pub inline fn Picture.each_need(self, visit: fn(Int)) {
  for chunk in 0..@wanted.chunk_count() {
    grid.each_member(@wanted.words_beyond(@held, chunk), chunk, at => {
      grid.each_member(@word(at).needed(), at, visit)
    })
  }
}

// Takes on a whole reply, and returns the words that changed, in order.
pub inline fn Picture.apply_reply(edit self, ack: Ack) -> List<Change> {
  claim are_the_changes(result, old self, self) and @sequence == ack.sequence and not @is_forgotten
  claim every tile: Tile {
    @status(tile) == status_by(ack, tile) and not @unheard.has(tile) and not @unconfirmed.has(tile)
  }

  claim every tile_count: Count {
    if ack.held.first_from(tile_count) is none and ack.wanted.first_from(tile_count) is none {
      @is_within(tile_count)
    }
  }

  @sequence = ack.sequence
  @unheard = Stretches.new()
  @unconfirmed = Stretches.new()
  @is_forgotten = false
  @redraw(words_of(ack.held), words_of(ack.wanted))
}

// Takes on one part of a reply, and returns the words that changed, in order.
pub inline fn Picture.apply_part(edit self, part: DecodedPart, tile_count: Count) -> List<Change> {
  spec before = old self

  claim are_the_changes(result, before, self) and @sequence == part.sequence and not @is_forgotten
  claim if before.is_within(tile_count) and part.end <= tile_count { @is_within(tile_count) }
  claim every tile: Tile {
    @status(tile)
      == if part.start <= tile < part.end { part.status(tile) } else { before.status(tile) }
  }

  claim every tile: Tile {
    spec is_left = not (part.start <= tile < part.end)
    spec was_unconfirmed = if part.sequence == before.sequence {
      before.unconfirmed.has(tile)
    } else {
      tile < tile_count
    }

    @unheard.has(tile) == (is_left and before.unheard.has(tile))
      and @unconfirmed.has(tile) == (is_left and was_unconfirmed)
  }

  changes = @patch(part.start, part.end, part.draw(first_word_for(part.start)))
  proof stays_within(before, self, tile_count)
  if part.sequence != @sequence { @unconfirmed = Stretches.of_map(tile_count) }
  @sequence = part.sequence
  @unheard.remove(part.start, part.end)
  @unconfirmed.remove(part.start, part.end)
  @is_forgotten = false
  changes
}

pub fn Picture.finds_stale(self, part: DecodedPart) -> Bool {
  if part.sequence != @sequence { return part.sequence < @sequence }
  @is_forgotten or part.start == part.end or not @unconfirmed.has_all(part.start, part.end)
}

// Takes on a reply's bitmaps, and returns the words that changed, in order.
pub simd fn Picture.redraw(edit self, held: [u64], wanted: [u64]) -> List<Change> {
  spec before = old self

  claim every at: Size { @word_at(at) == word_in(held, wanted, at) }
  claim are_the_changes(result, before, self)

  @held.prefetch()
  @wanted.prefetch()

  var changes = List<Change>()
  old_count = max(@held.chunk_count(), @wanted.chunk_count())
  for chunk in 0..max(old_count, max(held.size, wanted.size).ceil_div(64)) {
    invariant lists_changes(changes, before, held, wanted, 64 * chunk)

    differences = @held.differences(chunk, chunk_of(held, chunk))
      | @wanted.differences(chunk, chunk_of(wanted, chunk))
    grid.each_member(differences, chunk, at => {
      invariant lists_changes(changes, before, held, wanted, at)

      if changes.is_empty() { changes.reserve(24) }
      changes.push(Change {
        at,
        before: @word(at),
        after: Word { held: word_of(held, at), wanted: word_of(wanted, at) },
      })
    })
  }

  for done, change in changes {
    invariant follows(@held, before.held, held, changes[..done])
    invariant follows(@wanted, before.wanted, wanted, changes[..done])

    @held.follow(held, change.at)
    @wanted.follow(wanted, change.at)
  }

  changes
}

// The word from which `patch` wants the bitmaps of a stretch that starts at this tile.
pub inline fn first_word_for(start: Tile) -> Size { 64 * (start / 4096) }

// Takes on what the bitmaps say of the tiles in `start..end`, and returns the words that changed,
// in order.
pub simd fn Picture.patch(edit self, start: Tile, end: Count, bitmaps: Bitmaps) -> List<Change> {
  spec before = old self

  proved require bitmaps.first == first_word_for(start)
  claim every tile: Bit {
    @status(tile) == if start <= tile < end { bitmaps.status(tile) } else { before.status(tile) }
  }

  claim are_the_changes(result, before, self)

  @held.prefetch()
  @wanted.prefetch()

  var changes = List<Change>()
  for chunk in start / 4096..end.ceil_div(4096) {
    invariant lists_patches(changes, before, start, end, bitmaps, 64 * chunk)

    held = chunk_of(bitmaps.held, chunk - start / 4096)
    wanted = chunk_of(bitmaps.wanted, chunk - start / 4096)
    differences = @held.differences(chunk, held) | @wanted.differences(chunk, wanted)
    prove every at in 64 * chunk..64 * chunk + 64 {
      has_bit(differences, at - 64 * chunk)
        or patched(before, start, end, bitmaps, at) == before.word_at(at)
    }

    grid.each_member(differences, chunk, at => {
      invariant lists_patches(changes, before, start, end, bitmaps, at)

      said = Word { held: word_of(held, at % 64), wanted: word_of(wanted, at % 64) }
      known = @word(at)
      after = known.mixed_with(said, lanes: lanes_before(end, at) & ~lanes_before(start, at))
      prove after == patched(before, start, end, bitmaps, at)
      if after != known {
        if changes.is_empty() { changes.reserve(24) }
        changes.push(Change { at, before: known, after })
      }
    })
  }

  for done, change in changes {
    invariant every at: Size {
      @word_at(at)
        == if done == changes.size or at < changes[done].at {
          patched(before, start, end, bitmaps, at)
        } else {
          before.word_at(at)
        }
    }

    @held.put(change.at, change.after.held)
    @wanted.put(change.at, change.after.wanted)
  }

  prove every tile: Bit {
    @status(tile) == if start <= tile < end { bitmaps.status(tile) } else { before.status(tile) }
  } by {
    patch_keeps_to_its_tiles(before, start, end, bitmaps, tile)
  }

  changes
}

inline fn Word.mixed_with(self, other: Word, lanes: u64) -> Word {
  claim if lanes == 0 or other == self { result == self }

  Word {
    held: @held & ~lanes | other.held & lanes,
    wanted: @wanted & ~lanes | other.wanted & lanes,
  }
}

pub spec fn Picture.word_at(self, at: Int) -> Word {
  Word { held: @held.word_at(at), wanted: @wanted.word_at(at) }
}

pub spec fn Picture.status(self, tile: Int) -> Status { @word_at(tile / 64).status(tile % 64) }

spec fn Word.status(self, lane: Int) -> Status {
  Status { is_held: has_bit(@held, lane), is_wanted: has_bit(@wanted, lane) }
}

// Its words for a map of this size.
pub spec fn Picture.words(self, tile_count: Int) -> [Word] {
  range_list(0, (tile_count + 63) / 64).map(at => @word_at(at))
}

// Whether it has these words, and nothing after them.
pub spec fn Picture.has_words(self, words: [Word]) -> Bool {
  every at: Size {
    @word_at(at) == (words.get(at) else Word { held: 0, wanted: 0 })
  }
}

// Whether it names only tiles of a map of this size.
pub spec fn Picture.is_within(self, tile_count: Int) -> Bool {
  every at: Size, lane: masks.Lane64 {
    if has_bit(@word_at(at).held, lane) or has_bit(@word_at(at).wanted, lane) {
      64 * at + lane < tile_count
    }
  }
}

pub spec fn word_in(held: [u64], wanted: [u64], at: Int) -> Word {
  Word { held: held.get(at) else 0, wanted: wanted.get(at) else 0 }
}

// Whether these are just the words in which two pictures differ, in order.
pub spec fn are_the_changes(changes: [Change], before: Picture, after: Picture) -> Bool {
  are_in_order(changes)
    and every change in changes {
      change.before == before.word_at(change.at)
        and change.after == after.word_at(change.at)
        and change.before != change.after
    }
    and every at: Size {
      before.word_at(at) == after.word_at(at) or any change in changes { change.at == at }
    }
}

pub spec fn are_in_order(changes: [Change]) -> Bool {
  every j in 0..changes.size, i in 0..j { changes[i].at < changes[j].at }
}

// The same, for a reply's words before `end`.
spec fn lists_changes(
  changes: [Change],
  before: Picture,
  held: [u64],
  wanted: [u64],
  end: Int,
) -> Bool {
  are_in_order(changes)
    and every change in changes {
      change.at < end
        and change.before == before.word_at(change.at)
        and change.after == word_in(held, wanted, change.at)
        and change.before != change.after
    }
    and every at in 0..end {
      before.word_at(at) == word_in(held, wanted, at) or any change in changes { change.at == at }
    }
}

// Whether each word of a set is as it was or as the bitmap has it, and the latter at these changes.
spec fn follows(set: PackedSet, before: PackedSet, bitmap: [u64], changes: [Change]) -> Bool {
  every change in changes { set.word_at(change.at) == word_of(bitmap, change.at) }
    and every at: Size {
      set.word_at(at) == before.word_at(at) or set.word_at(at) == word_of(bitmap, at)
    }
}

// A word as a patch leaves it.
spec fn patched(before: Picture, start: Tile, end: Count, bitmaps: Bitmaps, at: Size) -> Word {
  if at < start / 64 or 64 * at >= end { return before.word_at(at) }
  said = word_in(bitmaps.held, bitmaps.wanted, at - bitmaps.first)
  before.word_at(at).mixed_with(said, lanes: lanes_before(end, at) & ~lanes_before(start, at))
}

// Whether these are just the words before `next` that a patch changes, in order.
spec fn lists_patches(
  changes: [Change],
  before: Picture,
  start: Tile,
  end: Count,
  bitmaps: Bitmaps,
  next: Int,
) -> Bool {
  are_in_order(changes)
    and every change in changes {
      change.at < next
        and change.before == before.word_at(change.at)
        and change.after == patched(before, start, end, bitmaps, change.at)
        and change.before != change.after
    }
    and every at: Size {
      at >= next
        or before.word_at(at) == patched(before, start, end, bitmaps, at)
        or any change in changes { change.at == at }
    }
}

proof fn patch_keeps_to_its_tiles(
  before: Picture,
  start: Tile,
  end: Count,
  bitmaps: Bitmaps,
  tile: Bit,
) {
  require 64 * bitmaps.first <= start
  claim patched(before, start, end, bitmaps, tile / 64).status(tile % 64)
    == if start <= tile < end { bitmaps.status(tile) } else { before.status(tile) }
}

// A tile's status is what the two sets say of it.
pub proof fn status_is_by_sets(picture: Picture) {
  claim every tile: Tile {
    picture.held.has(tile) == picture.status(tile).is_held
      and picture.wanted.has(tile) == picture.status(tile).is_wanted
  }
}

// A picture still names only a map's tiles, if it has changed at no others.
proof fn stays_within(before: Picture, after: Picture, tile_count: Size) {
  claim if before.is_within(tile_count) and every tile: Bit {
    tile < tile_count or after.status(tile) == before.status(tile)
  } {
    after.is_within(tile_count)
  }

  prove every at: Size, lane: masks.Lane64 {
    after.status(64 * at + lane) == after.word_at(at).status(lane)
      and before.status(64 * at + lane) == before.word_at(at).status(lane)
  }
}
