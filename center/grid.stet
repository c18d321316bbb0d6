// A set of vehicles for each tile, as rows of 64-bit words in one block of memory.
import ../radio/ids { Count, Tile, Vehicle }

pub type Grid { row_size: Count, words: List<u64> }

pub fn Grid.new(vehicle_count: Count, tile_count: Count) -> Grid {
  row_size = vehicle_count.ceil_div(64)
  Grid { row_size, words: List.filled(row_size * tile_count, u64(0)) }
}

pub inline fn Grid.row(self, tile: Tile) -> [u64] {
  @words[tile * @row_size..(tile + 1) * @row_size]
}

// Adds the vehicle to the tile's set, or removes it if it's there.
pub inline fn Grid.toggle(edit self, tile: Tile, vehicle: Vehicle) {
  @words[tile * @row_size + vehicle / 64] ^= u64(1) << (vehicle % 64)
}

pub simd fn is_empty(row: [u64]) -> Bool {
  var members = u64(0)
  for word in row { members |= word }
  members == 0
}

pub simd fn count(row: [u64]) -> Int { row.sum(word => word.count_ones()) }

pub simd fn overlap(a: [u64], b: [u64]) -> Bool {
  require a.size == b.size

  var shared = u64(0)
  for at in 0..a.size { shared |= a[at] & b[at] }
  shared != 0
}

// Calls `visit` with the number of each bit that's set, where `word` is the word at `at` in a set.
pub inline fn each_member(word: u64, at: Size, visit: fn(Int)) {
  var unseen = word
  while unseen != 0 {
    visit(64 * at + unseen.trailing_zeros())
    unseen &= unseen - 1
  }
}

pub spec fn Grid.has_shape(self, vehicle_count: Int, tile_count: Int) -> Bool {
  @row_size == vehicle_count.ceil_div(64) and @words.size == @row_size * tile_count
}

pub spec fn Grid.has(self, tile: Int, vehicle: Int) -> Bool {
  @words.get(tile * @row_size + vehicle / 64) is some(word) and has_bit(word, vehicle % 64)
}
