// A set of vehicles for each tile, as rows of 64-bit words in one block of memory.
import masks
import ../radio/ids { Count, Tile, Vehicle }

pub type Grid { row_size: Count, words: List<u64> }

pub fn Grid.new(vehicle_count: Count, tile_count: Count) -> Grid {
  row_size = vehicle_count.ceil_div(64)
  Grid { row_size, words: List.filled(row_size * tile_count, u64(0)) }
}

pub inline fn Grid.row(self, tile: Tile) -> [u64] {
  @words[tile * @row_size..(tile + 1) * @row_size]
}

pub inline fn Grid.prefetch(self, tile: Int) {
  for at in [0, @row_size / 2, @row_size - 1] { @words.prefetch(tile * @row_size + at) }
}

// Adds the vehicle to the tile's set, or removes it if it's there.
pub inline fn Grid.toggle(edit self, tile: Tile, vehicle: Vehicle) {
  @words[tile * @row_size + vehicle / 64] ^= u64(1) << (vehicle % 64)
}

pub inline fn has(row: [u64], vehicle: Vehicle) -> Bool {
  (row[vehicle / 64] >> (vehicle % 64)) & 1 == 1
}

pub inline fn toggle(edit row: [u64], vehicle: Vehicle) {
  row[vehicle / 64] ^= u64(1) << (vehicle % 64)
}

pub fn count(row: [u64]) -> Int { row.sum(word => word.count_ones()) }

pub inline fn is_empty(row: [u64]) -> Bool { not any_bit(row, row, (word, _) => word) }

pub inline fn overlap(a: [u64], b: [u64]) -> Bool { any_bit(a, b, (x, y) => x & y) }

pub inline fn is_subset(a: [u64], b: [u64]) -> Bool { not any_bit(a, b, (x, y) => x & ~y) }

pub inline fn keep_only(edit row: [u64], other: [u64]) { update(edit row, other, (x, y) => x & y) }

pub inline fn remove_all(edit row: [u64], other: [u64]) {
  update(edit row, other, (x, y) => x & ~y)
}

// Rows are short, so these loops take 16 words at a time, with none of a general loop's setting up.
const stride = 16

inline fn any_bit(a: [u64], b: [u64], combine: fn(u64, u64) -> u64) -> Bool {
  require a.size == b.size

  var at: Size = 0
  while at + stride <= a.size {
    if masks.bitmask_x16(k => combine(a[at + k], b[at + k]) != 0) != 0 { return true }
    at += stride
  }

  var found = u64(0)
  for k in at..a.size { found |= combine(a[k], b[k]) }
  found != 0
}

inline fn update(edit row: [u64], other: [u64], combine: fn(u64, u64) -> u64) {
  require row.size == other.size

  var at: Size = 0
  while at + stride <= row.size {
    for k in 0..stride { row[at + k] = combine(row[at + k], other[at + k]) }
    at += stride
  }

  for k in at..row.size { row[k] = combine(row[k], other[k]) }
}

// Calls `visit` with each vehicle that's in both rows, in order.
pub inline fn each_shared(a: [u64], b: [u64], visit: fn(Int)) {
  require a.size == b.size

  var at: Size = 0
  while at + stride <= a.size {
    words = masks.bitmask_x16(k => a[at + k] & b[at + k] != 0)
    each_member(words, 0, k => each_member(a[at + k] & b[at + k], at + k, visit))
    at += stride
  }

  for k in at..a.size { each_member(a[k] & b[k], k, visit) }
}

// Calls `visit` with the number of each bit that's set, where `word` is the word at `at` in a set.
pub inline fn each_member(word: u64, at: Size, visit: fn(Int)) {
  var unseen = word
  while unseen != 0 {
    invariant every k in 0..64 {
      has_bit(unseen, k) == (has_bit(word, k) and k >= masks.first_set_bit(unseen))
    }

    visit(64 * at + masks.first_set_bit(unseen))
    unseen = masks.clear_first_set_bit(unseen)
  }
}

pub spec fn Grid.has_shape(self, vehicle_count: Int, tile_count: Int) -> Bool {
  @row_size == vehicle_count.ceil_div(64) and @words.size == @row_size * tile_count
}

pub spec fn Grid.has(self, tile: Int, vehicle: Int) -> Bool {
  @words.get(tile * @row_size + vehicle / 64) is some(word) and has_bit(word, vehicle % 64)
}
