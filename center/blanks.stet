// Who has a blank at each tile, which is to neither hold it nor want it. A vehicle holds a tile
// unless it needs it or has a blank there, and this takes far less room than a grid of holders.
import ../radio/ids { Count, Tile, Vehicle }
import ./grid { Grid }
import ./picture { Change, Word }

// Blanks come in long stretches, so both tables have an entry for each word of 64 tiles.
pub type Blanks {
  vehicle_count: Count,
  tile_count: Count,
  // The vehicles that hold any of a word's tiles.
  visitors: Grid,
  // The visitors that have a blank at each of its tiles, if any ever has.
  scattered: List<Grid?>,
}

// Every vehicle starts with a blank at every tile.
pub fn Blanks.new(vehicle_count: Count, tile_count: Count) -> Blanks {
  word_count = tile_count.ceil_div(64)
  Blanks {
    vehicle_count,
    tile_count,
    visitors: Grid.new(vehicle_count, word_count),
    scattered: List.filled(word_count, none),
  }
}

pub inline fn Blanks.revise(edit self, vehicle: Vehicle, change: Change) {
  Change { at, before, after } = change
  if (before.held == 0) != (after.held == 0) { @visitors.toggle(at, vehicle) }

  lanes = scattered_blanks(before) ^ scattered_blanks(after)
  if lanes != 0 { @toggle_scattered(vehicle, at, lanes) }
}

fn scattered_blanks(word: Word) -> u64 {
  if word.held == 0 { 0 } else { ~(word.held | word.wanted) }
}

fn Blanks.toggle_scattered(edit self, vehicle: Vehicle, at: Size, lanes: u64) {
  size = min(64, @tile_count - 64 * at)
  on_map = lanes & (u64.max_value() >> (64 - size))
  if on_map == 0 { return }

  var rows = @scattered[at].take() else Grid.new(@vehicle_count, size)
  grid.each_member(on_map, 0, lane => rows.toggle(lane, vehicle))
  @scattered[at] = rows
}

// Keeps only the holders of a tile, given vehicles that don't need it.
pub inline fn Blanks.keep_holders(self, edit vehicles: [u64], tile: Tile) {
  grid.keep_only(edit vehicles, @visitors.row(tile / 64))
  if @scattered[tile / 64] is some(rows) { grid.remove_all(edit vehicles, rows.row(tile % 64)) }
}

// Whether a vehicle that doesn't need a tile has a blank there.
pub spec fn Blanks.has(self, tile: Int, vehicle: Int) -> Bool {
  not @visitors.has(tile / 64, vehicle)
    or @scattered.get(tile / 64) is some(some(rows)) and rows.has(tile % 64, vehicle)
}
