// The vehicles' replies turned sideways: who holds each tile, who needs it, and its place in line.
import ../radio/ids { Count, Tile, Vehicle }
import ./blanks { Blanks }
import ./grid { Grid }
import ./line { Line }
import ./picture { Change, Picture }

// A tile is in the line exactly when it has a needer.
pub data Index {
  tile_count: Count,
  needers: Grid,
  blanks: Blanks,
  line: Line,
  tallies: List<Tally>,
  // The vehicles that need some tile.
  needy: List<u64>,
  // The vehicles that hold or want every tile. The others are called local.
  citywide: List<u64>,
}

// How many tiles a vehicle holds, and how many it needs.
pub data Tally { held: Int = 0, needed: Int = 0 }

pub fn Index.new(vehicle_count: Count, tile_count: Count) -> Index {
  Index {
    tile_count,
    needers: Grid.new(vehicle_count, tile_count),
    blanks: Blanks.new(vehicle_count, tile_count),
    line: Line.new(vehicle_count, tile_count),
    tallies: List.filled(vehicle_count, Tally {}),
    needy: List.filled(vehicle_count.ceil_div(64), u64(0)),
    citywide: List.filled(vehicle_count.ceil_div(64), u64(0)),
  }
}

// Follows the changes that have been made to a vehicle's picture, touching only the tiles that
// differ.
pub simd fn Index.revise(edit self, vehicle: Vehicle, picture: Picture, changes: [Change]) {
  edit tally = @tallies[vehicle]
  for Change { at, before, after } in changes {
    tally.held += after.held.count_ones() - before.held.count_ones()
    tally.needed += after.needed().count_ones() - before.needed().count_ones()
    first = 64 * at + (before.needed() ^ after.needed()).trailing_zeros()
    @needers.prefetch(first)
    @line.prefetch(first)
  }

  had_needs = grid.has(@needy, vehicle)
  has_moved = grid.has(@citywide, vehicle) != (tally.held + tally.needed == @tile_count)
  if had_needs != (tally.needed > 0) { grid.toggle(edit @needy, vehicle) }
  if has_moved { grid.toggle(edit @citywide, vehicle) }

  for change in changes {
    Change { at, before, after } = change
    @blanks.revise(vehicle, change)
    grid.each_member(after.needed() & ~before.needed(), at, tile => @add_need(vehicle, tile))
    grid.each_member(before.needed() & ~after.needed(), at, tile => @remove_need(vehicle, tile))
  }

  if has_moved and had_needs {
    for at in 0..@tile_count.ceil_div(64) {
      grid.each_member(picture.word(at).needed(), at, tile => @mark_if_citywide(tile))
    }
  }
}

inline fn Index.add_need(edit self, vehicle: Vehicle, tile: Tile) {
  @needers.toggle(tile, vehicle)
  if not @line.has(tile) { @line.add(tile) }
  @line.note_needers(tile, @needers.row(tile), vehicle)
  if grid.has(@citywide, vehicle) { @line.set_citywide(tile, true) }
}

inline fn Index.remove_need(edit self, vehicle: Vehicle, tile: Tile) {
  @needers.toggle(tile, vehicle)
  if grid.is_empty(@needers.row(tile)) { return @line.remove(tile) }
  @line.note_needers(tile, @needers.row(tile), vehicle)
  @mark_if_citywide(tile)
}

inline fn Index.mark_if_citywide(edit self, tile: Tile) {
  @line.set_citywide(tile, grid.overlap(@needers.row(tile), @citywide))
}

// Whether the index says just what these replies do.
pub spec fn Index.agrees_with(self, latest: [Picture?], tile_count: Count) -> Bool {
  @needers.has_shape(latest.size, tile_count)
    and @line.is_sound(tile_count)
    and every vehicle, reply in latest { @has_tallied(vehicle, reply) }
    and every tile in 0..tile_count {
      @line.has(tile) == (grid.count(@needers.row(tile)) > 0)
        and grid.count(@needers.row(tile)) == latest.count(reply => needs(reply, tile))
        and (not @line.has(tile)
          or @line.has_noted(tile, @needers.row(tile), grid.overlap(@needers.row(tile), @citywide)))
        and every vehicle, reply in latest {
          (@needers.has(tile, vehicle) or @blanks.has(tile, vehicle))
              != (reply is some(picture) and picture.held.has(tile))
            and @needers.has(tile, vehicle) == needs(reply, tile)
        }
    }
}

spec fn Index.has_tallied(self, vehicle: Vehicle, reply: Picture?) -> Bool {
  grid.has(@needy, vehicle) == any tile in 0..@tile_count { needs(reply, tile) }
    and if grid.has(@citywide, vehicle) {
      every tile in 0..@tile_count {
        reply is some(picture) and (picture.held.has(tile) or picture.wanted.has(tile))
      }
    }
}

spec fn needs(reply: Picture?, tile: Int) -> Bool {
  reply is some(picture) and picture.wanted.has(tile) and not picture.held.has(tile)
}
