// The tiles that all of a packet's local receivers hold. It only shrinks.
import masks
import ../radio/ids { Tile }

// `words` are a bitmap's words from `start` on, without the zeros at either end.
pub type Shortlist { start: Size, words: List<u64> }

pub fn Shortlist.of(held: [u64]) -> Shortlist {
  start = held.find_where(word => word != 0) else 0
  Shortlist { start, words: held[start..] }
}

pub fn Shortlist.is_empty(self) -> Bool { @words.is_empty() }

pub inline fn Shortlist.has(self, tile: Tile) -> Bool {
  @words.get(tile / 64 - @start) is some(word) and (word >> (tile % 64)) & 1 == 1
}

// Returns a bit for each of the tiles that's within the shortlist's words.
pub inline fn Shortlist.in_range(self, tiles: [u32; 64]) -> u64 {
  // A tile before the start wraps round to a large offset.
  (start, size) = (u32(@start), u32(@words.size))
  masks.bitmask_x64(k => (tiles[k] >> 6) -% start < size)
}

// Keeps only the tiles of a set, whose words may leave off the zeros at their end.
pub simd fn Shortlist.keep_only(edit self, held: [u64]) {
  shared = held.slice(@start, held.size) else []
  @words.truncate(shared.size)
  for at in 0..@words.size { @words[at] &= shared[at] }

  last = @words.find_last_where(word => word != 0) else return @words.clear()
  @words.truncate(last + 1)
  if @words.find_where(word => word != 0) is some(first) and first > 0 {
    @words.remove_range(0, first)
    @start += first
  }
}
