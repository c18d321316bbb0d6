// The vehicles' replies turned sideways: who holds each tile, who needs it, and its place in line.
import ../radio/ack { Ack }
import ../radio/ids { Count, Tile, Vehicle }
import ./grid { Grid }
import ./line { Line }

// A tile is in the line exactly when it has a needer.
pub data Index {
  tile_count: Count,
  holders: Grid,
  needers: Grid,
  line: Line,
  tallies: List<Tally>,
  // The vehicles that need some tile.
  needy: List<u64>,
  // The vehicles that hold or want every tile. The others are called local.
  citywide: List<u64>,
}

// How many tiles a vehicle holds, and how many it needs.
pub data Tally { held: Int = 0, needed: Int = 0 }

pub fn Index.new(vehicle_count: Count, tile_count: Count) -> Index {
  Index {
    tile_count,
    holders: Grid.new(vehicle_count, tile_count),
    needers: Grid.new(vehicle_count, tile_count),
    line: Line.new(vehicle_count, tile_count),
    tallies: List.filled(vehicle_count, Tally {}),
    needy: List.filled(vehicle_count.ceil_div(64), u64(0)),
    citywide: List.filled(vehicle_count.ceil_div(64), u64(0)),
  }
}

// The words of a reply's bitmaps, which leave off the zeros at their ends.
pub data Bitmaps { held: [u64], wanted: [u64] }

pub fn Bitmaps.of(ack: Ack) -> Bitmaps {
  Bitmaps { held: ack.held.key(), wanted: ack.wanted.key() }
}

// What's assumed of a vehicle that hasn't replied.
pub fn Bitmaps.blank() -> Bitmaps { Bitmaps { held: [], wanted: [] } }

pub fn Bitmaps.of_latest(latest: Ack?) -> Bitmaps {
  if latest is some(ack) { Bitmaps.of(ack) } else { Bitmaps.blank() }
}

fn Bitmaps.size(self) -> Size { max(@held.size, @wanted.size) }

fn Bitmaps.held_at(self, at: Size) -> u64 { @held.get(at) else 0 }

fn Bitmaps.needed_at(self, at: Size) -> u64 { (@wanted.get(at) else 0) & ~@held_at(at) }

// Moves from a vehicle's previous reply to its new one. The two are compared 64 tiles at a time,
// and only the tiles that differ are touched.
pub simd fn Index.revise(edit self, vehicle: Vehicle, before: Bitmaps, after: Bitmaps) {
  var tally = @tallies[vehicle]
  for at in 0..max(before.size(), after.size()) {
    held_changes = before.held_at(at) ^ after.held_at(at)
    was_needed = before.needed_at(at)
    is_needed = after.needed_at(at)
    if held_changes | (was_needed ^ is_needed) == 0 { continue }

    tally.held += after.held_at(at).count_ones() - before.held_at(at).count_ones()
    tally.needed += is_needed.count_ones() - was_needed.count_ones()
    grid.each_member(held_changes, at, tile => @holders.toggle(tile, vehicle))
    grid.each_member(is_needed & ~was_needed, at, tile => @add_need(vehicle, tile))
    grid.each_member(was_needed & ~is_needed, at, tile => @remove_need(vehicle, tile))
  }

  @tallies[vehicle] = tally
  if grid.has(@needy, vehicle) != (tally.needed > 0) { grid.toggle(edit @needy, vehicle) }
  if grid.has(@citywide, vehicle) != (tally.held + tally.needed == @tile_count) {
    grid.toggle(edit @citywide, vehicle)
    for at in 0..after.size() {
      grid.each_member(after.needed_at(at), at, tile => @mark_if_citywide(tile))
    }
  }
}

inline fn Index.add_need(edit self, vehicle: Vehicle, tile: Tile) {
  @needers.toggle(tile, vehicle)
  if not @line.has(tile) { @line.add(tile) }
  @line.note_needers(tile, @needers.row(tile), vehicle)
  if grid.has(@citywide, vehicle) { @line.set_citywide(tile, true) }
}

inline fn Index.remove_need(edit self, vehicle: Vehicle, tile: Tile) {
  @needers.toggle(tile, vehicle)
  if grid.is_empty(@needers.row(tile)) { return @line.remove(tile) }
  @line.note_needers(tile, @needers.row(tile), vehicle)
  @mark_if_citywide(tile)
}

inline fn Index.mark_if_citywide(edit self, tile: Tile) {
  @line.set_citywide(tile, grid.overlap(@needers.row(tile), @citywide))
}

// Whether the index says just what these replies do.
pub spec fn Index.agrees_with(self, latest: [Ack?], tile_count: Count) -> Bool {
  @holders.has_shape(latest.size, tile_count)
    and @needers.has_shape(latest.size, tile_count)
    and @line.is_sound(tile_count)
    and every vehicle, reply in latest { @has_tallied(vehicle, reply) }
    and every tile in 0..tile_count {
      @line.has(tile) == (grid.count(@needers.row(tile)) > 0)
        and grid.count(@needers.row(tile)) == latest.count(reply => needs(reply, tile))
        and (not @line.has(tile)
          or @line.has_noted(tile, @needers.row(tile), grid.overlap(@needers.row(tile), @citywide)))
        and every vehicle, reply in latest {
          @holders.has(tile, vehicle) == (reply is some(ack) and ack.held.has(tile))
            and @needers.has(tile, vehicle) == needs(reply, tile)
        }
    }
}

spec fn Index.has_tallied(self, vehicle: Vehicle, reply: Ack?) -> Bool {
  grid.has(@needy, vehicle) == any tile in 0..@tile_count { needs(reply, tile) }
    and if grid.has(@citywide, vehicle) {
      every tile in 0..@tile_count {
        reply is some(ack) and (ack.held.has(tile) or ack.wanted.has(tile))
      }
    }
}

spec fn needs(reply: Ack?, tile: Int) -> Bool {
  reply is some(ack) and ack.wanted.has(tile) and not ack.held.has(tile)
}
