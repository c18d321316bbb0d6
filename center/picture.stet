// What the center keeps of a vehicle's newest reply.
import ./grid
import ./packed_set { PackedSet, word_of }

pub data Picture { sequence: u64, held: PackedSet, wanted: PackedSet }

// What a reply says of 64 tiles.
pub data Word { held: u64, wanted: u64 }

pub fn Word.needed(self) -> u64 { @wanted & ~@held }

// A word in which a reply differs from the one before.
pub data Change { at: Size, before: Word, after: Word }

// What's assumed of a vehicle that hasn't replied.
pub fn Picture.blank() -> Picture {
  Picture { sequence: 0, held: PackedSet.new(), wanted: PackedSet.new() }
}

pub inline fn Picture.word(self, at: Size) -> Word {
  Word { held: @held.word(at), wanted: @wanted.word(at) }
}

// Takes on a reply's bitmaps, and returns the words that changed, in order.
pub simd fn Picture.redraw(edit self, held: [u64], wanted: [u64]) -> List<Change> {
  @held.prefetch()
  @wanted.prefetch()

  var changes = List<Change>()
  old_count = max(@held.chunk_count(), @wanted.chunk_count())
  for chunk in 0..max(old_count, max(held.size, wanted.size).ceil_div(64)) {
    differences = @held.differences(held, chunk) | @wanted.differences(wanted, chunk)
    grid.each_member(differences, chunk, at => {
      if changes.is_empty() { changes.reserve(24) }
      changes.push(Change {
        at,
        before: @word(at),
        after: Word { held: word_of(held, at), wanted: word_of(wanted, at) },
      })
    })
  }

  for change in changes {
    @held.follow(held, change.at)
    @wanted.follow(wanted, change.at)
  }

  changes
}
