// The line in which needed tiles wait for a packet: the most urgent first, and among equals, the
// one that has waited longest.
import masks
import ../radio/ids { Count, Tile }

// A higher number is more urgent.
pub type Urgency = u8

// A tile's place is one number, its rank, so that comparing two tiles takes one instruction. The
// top bits hold its urgency, inverted, and the rest hold the ticket that it drew when it joined. A
// lower rank goes first.
const ticket_bits = 54
const not_waiting = 1 << 62

type Ticket = Int where 0 <= it < 1 << ticket_bits

fn rank_of(urgency: Urgency, ticket: Ticket) -> Int {
  ((255 - Int(urgency)) << ticket_bits) + ticket
}

// Sets of tiles are words of 64 bits. A word's best rank lets a search skip all 64 at once.
pub type Line {
  urgencies: List<Urgency>,
  ranks: List<[Int; 64]>,
  best_ranks: List<Int>,
  waiting: List<u64>,
  next_ticket: Ticket = 0,
}

// Returns an empty line, in which every tile's urgency is 0.
pub fn Line.new(tile_count: Count) -> Line {
  word_count = tile_count.ceil_div(64)
  Line {
    urgencies: List.filled(tile_count, Urgency(0)),
    ranks: List.filled(word_count, [not_waiting; 64]),
    best_ranks: List.filled(word_count, not_waiting),
    waiting: List.filled(word_count, u64(0)),
  }
}

pub fn Line.urgency(self, tile: Tile) -> Urgency { @urgencies[tile] }

pub fn Line.has(self, tile: Tile) -> Bool { @rank(tile) != not_waiting }

// A tile that's waiting keeps its ticket, and so the time that it has waited.
pub fn Line.set_urgency(edit self, tile: Tile, urgency: Urgency) {
  @urgencies[tile] = urgency
  if @has(tile) {
    @set_rank(tile, rank_of(urgency, @rank(tile) % (1 << ticket_bits)))
  }
}

// Puts a tile behind all the others of its urgency, whether or not it was already waiting.
pub fn Line.put_last(edit self, tile: Tile) {
  @waiting[tile / 64] |= u64(1) << (tile % 64)
  @set_rank(tile, rank_of(@urgencies[tile], @next_ticket))
  @next_ticket += 1
}

pub fn Line.remove(edit self, tile: Tile) {
  @waiting[tile / 64] &= ~(u64(1) << (tile % 64))
  @set_rank(tile, not_waiting)
}

fn Line.rank(self, tile: Tile) -> Int { @ranks[tile / 64][tile % 64] }

fn Line.set_rank(edit self, tile: Tile, rank: Int) {
  word = tile / 64
  was_best = replace(edit @ranks[word][tile % 64], rank) == @best_ranks[word]
  if rank < @best_ranks[word] {
    @best_ranks[word] = rank
  } else if was_best {
    @best_ranks[word] = least_of(@ranks[word])
  }
}

simd fn least_of(ranks: [Int; 64]) -> Int {
  var least = not_waiting
  for rank in ranks { least = min(least, rank) }
  least
}

// The waiting tiles that could still go into the packet that's being planned. It only shrinks.
pub type Shortlist {
  ranks: [[Int; 64]],
  words: List<u64>,
  // No tile that's left in a word ranks before the word's bound. Each look into a word tightens it.
  bounds: List<Int>,
  is_empty: Bool = false,
} where words.size == ranks.size and bounds.size == ranks.size

// Returns a shortlist of every tile that's waiting.
pub fn Line.shortlist(self) -> Shortlist {
  Shortlist { ranks: @ranks, words: @waiting, bounds: @best_ranks }
}

// Keeps only the tiles of a set, whose words may leave off the zeros at their end.
pub fn Shortlist.keep_only(edit self, set: [u64]) {
  if not @is_empty { @is_empty = not intersect(edit @words, set) }
}

// Returns whether anything is left.
simd fn intersect(edit words: [u64], set: [u64]) -> Bool {
  require set.size <= words.size

  var left = u64(0)
  for at in 0..set.size {
    words[at] &= set[at]
    left |= words[at]
  }

  words[set.size..].fill(0)
  left != 0
}

data Pick { tile: Tile, rank: Int }

// Returns the tile that's first in line among those that are useful. A tile that's found to be
// useless is dropped, so it has to stay useless for as long as this shortlist is used.
pub fn Shortlist.first_where(edit self, is_useful: fn(Tile) -> Bool) -> Tile? {
  if @is_empty { return none }

  // Starting with the most promising word lets the pass skip nearly all the others.
  var best = Pick { tile: 0, rank: not_waiting }
  @look_into(try most_promising(@words, @bounds), edit best, is_useful)
  for word in 0..@words.size {
    if (@words[word] != 0) & (@bounds[word] < best.rank) { @look_into(word, edit best, is_useful) }
  }

  if best.rank == not_waiting { none } else { best.tile }
}

// Returns the word with the lowest bound, among those that aren't empty.
simd fn most_promising(words: [u64], bounds: [Int]) -> Int? {
  require words.size == bounds.size

  var least = not_waiting
  for at in 0..words.size {
    least = min(least, if words[at] == 0 { not_waiting } else { bounds[at] })
  }

  if least == not_waiting { none } else { bounds.find(least) }
}

fn Shortlist.look_into(edit self, word: Size, edit best: Pick, is_useful: fn(Tile) -> Bool) {
  var unseen = @words[word], bound = not_waiting
  while unseen != 0 {
    bit = masks.first_set_bit(unseen)
    unseen = masks.clear_first_set_bit(unseen)
    rank = @ranks[word][bit]
    if rank < best.rank {
      tile: Tile = 64 * word + bit
      if not is_useful(tile) {
        @words[word] ^= u64(1) << bit
        continue
      }

      best = Pick { tile, rank }
    }

    bound = min(bound, rank)
  }

  @bounds[word] = bound
}

// Whether the line's tables are for a map of this size, and agree with each other.
pub spec fn Line.is_sound(self, tile_count: Int) -> Bool {
  word_count = tile_count.ceil_div(64)
  @urgencies.size == tile_count
    and @ranks.size == word_count
    and @best_ranks.size == word_count
    and @waiting.size == word_count
    and every word, ranks in @ranks {
      @best_ranks[word] == ranks.min() and every bit, rank in ranks {
        if has_bit(@waiting[word], bit) {
          @urgencies.get(64 * word + bit) is some(urgency)
            and 0 <= rank - rank_of(urgency, 0) < @next_ticket
        } else {
          rank == not_waiting
        }
      }
    }
}
