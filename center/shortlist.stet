// The tiles that all of a packet's local receivers hold. It only shrinks.
import masks
import ../radio/ids { Tile }
import ./grid
import ./packed_set { PackedSet }

// `words` are a bitmap's words from `start` on, without the zeros at either end.
pub type Shortlist { start: Size, words: List<u64> }

pub fn Shortlist.of(held: PackedSet) -> Shortlist {
  claim every tile: Tile { held.has(tile) or not result.has(tile) }

  (start, end) = held.span()
  var shortlist = Shortlist { start, words: List.filled(end - start, u64.max_value()) }
  shortlist.keep_only(held)
  shortlist
}

// Returns the first and the last tile of its words, or none if it's empty.
pub fn Shortlist.bounds(self) -> (Tile, Tile)? {
  if @words.is_empty() { none } else { (64 * @start, 64 * (@start + @words.size) - 1) }
}

pub inline fn Shortlist.has(self, tile: Tile) -> Bool {
  @words.get(tile / 64 - @start) is some(word) and (word >> (tile % 64)) & 1 == 1
}

// Returns a bit for each of the tiles that's within the shortlist's words.
pub inline fn Shortlist.in_range(self, tiles: [u32; 64]) -> u64 {
  // A tile before the start wraps round to a large offset.
  (start, size) = (u32(@start), u32(@words.size))
  var found = u64(0)
  for quarter in 0..4 {
    found |= u64(masks.bitmask_x16(k => (tiles[16 * quarter + k] >> 6) -% start < size))
      << (16 * quarter)
  }

  found
}

// Returns those of `lanes` whose tiles are on the shortlist.
pub inline fn Shortlist.filter(self, tiles: [u32; 64], lanes: u64) -> u64 {
  var found = u64(0)
  grid.each_member(lanes, 0, lane => { found |= u64(Int(@has(tiles[lane]))) << lane })
  found
}

pub fn Shortlist.keep_only(edit self, held: PackedSet) {
  claim every tile: Tile {
    if @has(tile) { (old self).has(tile) and held.has(tile) }
  }

  held.intersect(edit @words, @start)

  last = @words.find_last_where(word => word != 0) else return @words.clear()
  @words.truncate(last + 1)
  if @words.find_where(word => word != 0) is some(first) and first > 0 {
    @words.remove_range(0, first)
    @start += first
  }
}
