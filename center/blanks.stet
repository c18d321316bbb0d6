// Who has a blank at each tile, which is to neither hold it nor want it. A vehicle holds a tile
// unless it needs it or has a blank there, and this takes far less room than a grid of holders.
import masks
import ../radio/ids { Count, Tile, Vehicle }
import ../radio/lanes { is_rest }
import ./grid { Grid }
import ./picture { Change, Word }

// Blanks come in long stretches, so both tables have an entry for each word of 64 tiles.
pub type Blanks {
  pub readonly vehicle_count: Count,
  pub readonly tile_count: Count,
  // The vehicles that hold any of a word's tiles.
  visitors: Grid,
  // The visitors that have a blank at each of its tiles, if any ever has.
  scattered: List<Grid?>,
}
  claim @visitors.row_size == @vehicle_count.ceil_div(64)
  claim every entry in @scattered {
    if entry is some(rows) { rows.row_size == @visitors.row_size }
  }
  claim every method {
    @vehicle_count == old @vehicle_count and @tile_count == old @tile_count
  }

// Every vehicle starts with a blank at every tile.
pub fn Blanks.new(vehicle_count: Count, tile_count: Count) -> Blanks {
  claim result.vehicle_count == vehicle_count and result.tile_count == tile_count
  claim every vehicle: Size, at: Size { result.follows(vehicle, at, Word { held: 0, wanted: 0 }) }

  word_count = tile_count.ceil_div(64)
  Blanks {
    vehicle_count,
    tile_count,
    visitors: Grid.new(vehicle_count, word_count),
    scattered: List.filled(word_count, none),
  }
}

pub inline fn Blanks.revise(edit self, vehicle: Vehicle, change: Change) {
  proved require vehicle < @vehicle_count and @follows(vehicle, change.at, change.before)
  claim @follows(vehicle, change.at, change.after)
  claim every other: Size, at: Size, word: Word {
    if (other != vehicle or at != change.at) and (old self).follows(other, at, word) {
      @follows(other, at, word)
    }
  }

  Change { at, before, after } = change
  if (before.held == 0) != (after.held == 0) { @visitors.toggle(at, vehicle) }

  lanes = scattered_blanks(before) ^ scattered_blanks(after)
  if lanes != 0 { @toggle_scattered(vehicle, at, lanes) }
}

fn scattered_blanks(word: Word) -> u64 {
  if word.held == 0 { 0 } else { ~(word.held | word.wanted) }
}

fn Blanks.toggle_scattered(edit self, vehicle: Vehicle, at: Size, lanes: u64) {
  proved require vehicle < @vehicle_count
  claim identical(@visitors, old @visitors)
  claim every other: Size, place: Size, lane: masks.Lane64 {
    spec is_toggled =
      other == vehicle and place == at and has_bit(lanes, lane) and 64 * at + lane < @tile_count
    @is_scattered(other, place, lane) == ((old self).is_scattered(other, place, lane) != is_toggled)
  }

  size = min(64, @tile_count - 64 * at)
  on_map = lanes & (u64.max_value() >> (64 - size))
  prove every lane in 0..64 {
    has_bit(on_map, lane) == (has_bit(lanes, lane) and lane < size)
  }

  if on_map == 0 { return }

  var rows = @scattered[at].take() else Grid.new(@vehicle_count, size)
  spec before = rows
  var unseen = on_map
  while unseen != 0 {
    spec lane = masks.first_set_bit(unseen)

    invariant is_rest(unseen, on_map)
    invariant every row: Size, other: Size {
      rows.has(row, other)
        == (before.has(row, other) != (other == vehicle and row < lane and has_bit(on_map, row)))
    }

    rows.toggle(grid.take_first(edit unseen), vehicle)
  }

  @scattered[at] = rows
}

// Keeps only the holders of a tile, given vehicles that don't need it.
pub inline fn Blanks.keep_holders(self, edit vehicles: [u64], tile: Tile) {
  proved require tile < @tile_count
  claim every vehicle: Size {
    grid.is_in(old vehicles, vehicle) or not grid.is_in(vehicles, vehicle)
  }

  claim every vehicle: Size, word: Word {
    if grid.is_in(old vehicles, vehicle)
        and @follows(vehicle, tile / 64, word)
        and not has_bit(word.needed(), tile % 64) {
      grid.is_in(vehicles, vehicle) == has_bit(word.held, tile % 64)
    }
  }

  grid.keep_only(edit vehicles, @visitors.row(tile / 64))
  if @scattered[tile / 64] is some(rows) { grid.remove_all(edit vehicles, rows.row(tile % 64)) }
}

// Whether the tables agree with one word of a vehicle's reply.
pub spec fn Blanks.follows(self, vehicle: Size, at: Size, word: Word) -> Bool {
  opaque

  @visitors.has(at, vehicle) == (word.held != 0) and every lane in 0..64 {
    if 64 * at + lane < @tile_count {
      @is_scattered(vehicle, at, lane) == has_bit(scattered_blanks(word), lane)
    }
  }
}

spec fn Blanks.is_scattered(self, vehicle: Size, at: Size, lane: Int) -> Bool {
  @scattered.get(at) is some(some(rows)) and rows.has(lane, vehicle)
}
