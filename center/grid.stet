// A set of vehicles for each tile, as rows of 64-bit words in one block of memory.
import masks
import ../radio/ids { Count, Tile, Vehicle }
import ../radio/lanes { is_rest }

pub type Grid { pub readonly row_size: Count, words: List<u64> }

pub fn Grid.new(vehicle_count: Count, tile_count: Count) -> Grid {
  claim result.has_shape(vehicle_count, tile_count)
  claim every tile: Size, vehicle: Size { not result.has(tile, vehicle) }

  row_size = vehicle_count.ceil_div(64)
  Grid { row_size, words: List.filled(row_size * tile_count, u64(0)) }
}

pub inline fn Grid.row(self, tile: Tile) -> [u64] {
  claim result.size == @row_size
  claim every vehicle: Size { is_in(result, vehicle) == @has(tile, vehicle) }

  @words[tile * @row_size..(tile + 1) * @row_size]
}

pub inline fn Grid.prefetch(self, tile: Int) {
  for at in [0, @row_size / 2, @row_size - 1] { @words.prefetch(tile * @row_size + at) }
}

// Adds the vehicle to the tile's set, or removes it if it's there.
pub inline fn Grid.toggle(edit self, tile: Tile, vehicle: Vehicle) {
  proved require vehicle < 64 * @row_size
  claim @row_size == old @row_size and @words.size == old @words.size
  claim every row: Size, other: Size {
    @has(row, other) == ((old self).has(row, other) != (row == tile and other == vehicle))
  }

  @words[tile * @row_size + vehicle / 64] ^= u64(1) << (vehicle % 64)
}

pub inline fn has(row: [u64], vehicle: Vehicle) -> Bool {
  claim result == is_in(row, vehicle)

  (row[vehicle / 64] >> (vehicle % 64)) & 1 == 1
}

pub inline fn toggle(edit row: [u64], vehicle: Vehicle) {
  claim every other: Size {
    is_in(row, other) == (is_in(old row, other) != (other == vehicle))
  }

  row[vehicle / 64] ^= u64(1) << (vehicle % 64)
}

pub inline fn add(edit row: [u64], vehicle: Vehicle) {
  claim every other: Size {
    is_in(row, other) == (other == vehicle or is_in(old row, other))
  }

  row[vehicle / 64] |= u64(1) << (vehicle % 64)
}

pub inline fn is_empty(row: [u64]) -> Bool {
  claim result == every vehicle: Size { not is_in(row, vehicle) }

  not any_bit(row, row, (word, _) => word)
}

pub inline fn overlap(a: [u64], b: [u64]) -> Bool {
  claim result == any vehicle: Size { is_in(a, vehicle) and is_in(b, vehicle) }

  any_bit(a, b, (x, y) => x & y)
}

pub inline fn is_subset(a: [u64], b: [u64]) -> Bool {
  claim result == every vehicle: Size { is_in(b, vehicle) or not is_in(a, vehicle) }

  not any_bit(a, b, (x, y) => x & ~y)
}

pub inline fn keep_only(edit row: [u64], other: [u64]) {
  claim row.size == other.size and every at in 0..row.size { row[at] == (old row)[at] & other[at] }
  claim every vehicle: Size {
    is_in(row, vehicle) == (is_in(old row, vehicle) and is_in(other, vehicle))
  }

  update(edit row, other, (x, y) => x & y)
}

pub inline fn remove_all(edit row: [u64], other: [u64]) {
  claim every vehicle: Size {
    is_in(row, vehicle) == (is_in(old row, vehicle) and not is_in(other, vehicle))
  }

  update(edit row, other, (x, y) => x & ~y)
}

// Rows are short, so these loops take 16 words at a time, with none of a general loop's setting up.
pub const stride = 16

inline fn any_bit(a: [u64], b: [u64], combine: fn(u64, u64) -> u64) -> Bool {
  require a.size == b.size
  claim result == any k in 0..a.size { combine(a[k], b[k]) != 0 }

  var at: Size = 0
  while at + stride <= a.size {
    if masks.bitmask_x16(k => combine(a[at + k], b[at + k]) != 0) != 0 { return true }
    at += stride
  }

  var found = u64(0)
  for k in at..a.size { found |= combine(a[k], b[k]) }

  found != 0
}

inline fn update(edit row: [u64], other: [u64], combine: fn(u64, u64) -> u64) {
  require row.size == other.size
  claim every k in 0..row.size { row[k] == combine((old row)[k], other[k]) }

  var at: Size = 0
  while at + stride <= row.size {
    invariant every k in 0..row.size {
      row[k] == if k < at { combine((old row)[k], other[k]) } else { (old row)[k] }
    }

    for k in 0..stride { row[at + k] = combine(row[at + k], other[at + k]) }
    at += stride
  }

  for k in at..row.size { row[k] = combine(row[k], other[k]) }
}

// Returns a bit for each of the `stride` words from `at` in which the rows share a vehicle.
pub inline fn shared_words(a: [u64], b: [u64], at: Size) -> u64 {
  require a.size == b.size
  claim every k in 0..64 {
    has_bit(result, k) == (k < stride and at + k < a.size and a[at + k] & b[at + k] != 0)
  }

  if at + stride <= a.size { return masks.bitmask_x16(k => a[at + k] & b[at + k] != 0) }

  var found = u64(0)
  for k in 0..a.size - at { found |= u64(Int(a[at + k] & b[at + k] != 0)) << k }

  found
}

// Calls `visit` with the number of each bit that's set, where `word` is the word at `at` in a set.
pub inline fn each_member(word: u64, at: Size, visit: fn(Int)) {
  var unseen = word
  while unseen != 0 {
    invariant is_rest(unseen, word)

    visit(64 * at + take_first(edit unseen))
  }
}

// Clears the lowest bit that's set, and returns its number. A loop that calls a function with a
// `proved require` uses this, since the proof of `each_member` can't see what a closure captures.
pub inline fn take_first(edit word: u64) -> Int {
  first = masks.first_set_bit(word)
  word = masks.clear_first_set_bit(word)
  first
}

pub spec fn Grid.has_shape(self, vehicle_count: Int, tile_count: Int) -> Bool {
  @row_size == vehicle_count.ceil_div(64) and @words.size == @row_size * tile_count
}

pub spec fn Grid.has(self, tile: Int, vehicle: Int) -> Bool {
  0 <= vehicle < 64 * @row_size
    and @words.get(tile * @row_size + vehicle / 64) is some(word)
    and has_bit(word, vehicle % 64)
}

pub spec fn is_in(row: [u64], vehicle: Int) -> Bool {
  row.get(vehicle / 64) is some(word) and has_bit(word, vehicle % 64)
}
