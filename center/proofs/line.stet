// The words in which the line's claims are stated.
part of line

// The home of a block that's in no level, and the level of a tile that isn't waiting.
const spare = -1

pub spec fn Line.has_shape(self, vehicle_count: Int, tile_count: Int) -> Bool {
  @seats.size == tile_count and vehicle_count <= samples.group_size * @samples.group_count
}

pub spec fn Line.urgency_of(self, tile: Size) -> Urgency { @urgencies.get(tile) else 0 }

pub spec fn Line.keeps_urgencies(self, before: Line) -> Bool { @urgencies == before.urgencies }

pub spec fn Line.waits(self, tile: Size) -> Bool {
  @seats.get(tile) is some(seat) and is_taken(@blocks, seat) and tile_in(@tiles, seat) == tile
}

// Whether a tile is waiting, and is marked as one that a citywide vehicle needs.
pub spec fn Line.is_citywide(self, tile: Size) -> Bool {
  @waits(tile) and has_bit(@blocks[@seats[tile].block].citywide, @seats[tile].lane)
}

// Whether a tile is waiting, and has this vehicle among its samples.
pub spec fn Line.names(self, tile: Size, vehicle: Size) -> Bool {
  @waits(tile) and @samples.names(@seats[tile], vehicle)
}

spec fn Line.level_of(self, tile: Size) -> Int {
  if @waits(tile) { @homes.get(@seats[tile].block) else spare } else { spare }
}

// Whether each waiting tile is in the level of its urgency.
pub spec fn Line.is_ranked(self) -> Bool {
  every tile: Size { not @waits(tile) or @level_of(tile) == @urgency_of(tile) }
}

// Whether a tile waits in both lines or in neither, with the same notes of its needers.
pub spec fn Line.keeps_notes_of(self, before: Line, tile: Size) -> Bool {
  @waits(tile) == before.waits(tile)
    and @is_citywide(tile) == before.is_citywide(tile)
    and every vehicle: Size { @names(tile, vehicle) == before.names(tile, vehicle) }
}

pub spec fn Line.keeps_notes(self, before: Line) -> Bool {
  every tile: Size { @keeps_notes_of(before, tile) }
}

pub spec fn Line.keeps_notes_but(self, before: Line, changed: Int) -> Bool {
  every tile: Size { tile == changed or @keeps_notes_of(before, tile) }
}

// Whether the tiles have at most changed seats within their levels.
spec fn Line.keeps_all(self, before: Line) -> Bool {
  @keeps_notes(before) and every tile: Size { @level_of(tile) == before.level_of(tile) }
}

spec fn Line.keeps_all_but(self, before: Line, changed: Int) -> Bool {
  @keeps_notes_but(before, changed) and every tile: Size {
    tile == changed
      or @level_of(tile) == before.level_of(tile) and @seats.get(tile) == before.seats.get(tile)
  }
}

spec fn is_taken(blocks: [Block], seat: Seat) -> Bool {
  blocks.get(seat.block) is some(block) and has_bit(block.taken, seat.lane)
}

spec fn tile_in(tiles: [[u32; 64]], seat: Seat) -> Int {
  if tiles.get(seat.block) is some(row) { row[seat.lane] } else { 0 }
}

// Whether a seat is empty, and is in some level.
spec fn Line.is_free(self, seat: Seat) -> Bool {
  @homes.get(seat.block) is some(home) and home != spare and not is_taken(@blocks, seat)
}

spec fn Line.is_empty_from(self, block: u32, start: Int) -> Bool {
  @blocks.get(block) is some(seats) and every lane in start..64 { not has_bit(seats.taken, lane) }
}

spec fn Line.share_a_level(self, a: u32, b: u32) -> Bool {
  @homes.get(a) is some(home) and home != spare and @homes.get(b) == home
}

// Whether each block is listed in its home, just once, and nowhere else.
spec fn are_filed(levels: [Level], spare_blocks: [u32], homes: [Int]) -> Bool {
  are_spare(spare_blocks, homes)
    and every urgency, level in levels {
      are_distinct(level.blocks) and every block in level.blocks { homes.get(block) == urgency }
    }
    and every block, home in homes {
      home == spare
        or levels.get(home) is some(level) and any listed in level.blocks { listed == block }
    }
}

spec fn are_spare(blocks: [u32], homes: [Int]) -> Bool {
  are_distinct(blocks) and every block in blocks { homes.get(block) == spare }
}

spec fn are_distinct(blocks: [u32]) -> Bool {
  every j in 0..blocks.size, i in 0..j { blocks[i] != blocks[j] }
}

// A search finds each waiting tile in the level of its urgency.
pub proof fn tiles_have_seats(line: Line) {
  require line.is_ranked()
  claim every tile: Size {
    if line.waits(tile) {
      line.levels.get(line.urgency_of(tile)) is some(level)
        and any block in level.blocks { line.has_tiles_in(block) }
    }
  }
}

pub spec fn Line.has_tiles_in(self, block: u32) -> Bool {
  @blocks.get(block) is some(seats) and seats.taken != 0
}

// All that it finds in a level are waiting, and have that urgency.
pub proof fn seats_have_tiles(line: Line, urgency: Int, at: Int) {
  require line.is_ranked(), 0 <= urgency < line.levels.size
  require 0 <= at < line.levels[urgency].blocks.size
  claim line.has_at(line.levels[urgency].blocks[at], urgency)

  block = line.levels[urgency].blocks[at]
  prove every lane in 0..64 {
    if has_bit(line.blocks[block].taken, lane) {
      line.seats.get(line.tiles[block][lane]) == Seat.at(block, lane)
    }
  } by {
    prove is_taken(line.blocks, Seat.at(block, lane))
  }
}

pub spec fn Line.has_at(self, block: u32, urgency: Int) -> Bool {
  block < @blocks.size and every lane in 0..64 {
    spec tile = Int(@tiles[block][lane])
    if has_bit(@blocks[block].taken, lane) { @waits(tile) and @urgency_of(tile) == urgency }
  }
}

// A block that has tiles has a region, and its marks are those of its tiles.
pub proof fn block_shows_its_tiles(line: Line, block: u32) {
  require block < line.blocks.size
  claim line.blocks[block].taken == 0 or line.blocks[block].regions != 0
  claim if every tile: Size { line.is_citywide(tile) or not line.waits(tile) } {
    line.blocks[block].citywide == line.blocks[block].taken
  }

  seats = line.blocks[block]
  if seats.taken != 0 {
    prove is_taken(line.blocks, Seat.at(block, seats.taken.trailing_zeros()))
  }

  if seats.taken != seats.citywide {
    lane = (seats.taken ^ seats.citywide).trailing_zeros()
    prove is_taken(line.blocks, Seat.at(block, lane))
  }
}
