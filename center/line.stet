// The line in which needed tiles wait for a packet: the most urgent first, and among equals, the
// one that has waited longest.
//
// It's kept in that order, in blocks of 64 seats, so a search reads it once from front to back.
// Each seat names a few of its tile's needers, which is enough to rule out most tiles 64 at a time.
import masks { Lane64 }
import ../radio/ids { Count, Tile, Vehicle }
import ./grid
import ./samples { Samples }

// A higher number is more urgent.
pub type Urgency = u8

// A tile draws a ticket when it joins the line, and a lower one goes first.
type Ticket = Int where it >= 0

// The masks have a bit for each seat. What an empty seat holds means nothing.
pub data Block {
  taken: u64 = 0,
  // The tiles that a citywide vehicle needs.
  citywide: u64 = 0,
  // A bit for each 64th of the map that may have a tile here.
  regions: u64 = 0,
  // No ticket here is lower, and every ticket in the level's earlier blocks is.
  first_ticket: Int,
}

pub data Seat { block: u32, lane: u8 where it < 64 }

fn Seat.at(block: u32, lane: Lane64) -> Seat { Seat { block, lane: u8(lane) } }

fn Seat.bit(self) -> u64 { u64(1) << Int(@lane) }

// The tiles of one urgency.
pub data Level { blocks: List<u32> = [], vacated_count: Int = 0 }

pub type Line {
  // By urgency, up to the highest that has been used.
  pub readonly levels: List<Level> = [Level {}],
  // These four are indexed by a block's number.
  pub readonly blocks: List<Block> = [],
  pub readonly tiles: List<[u32; 64]> = [],
  pub readonly samples: Samples,
  tickets: List<[Int; 64]> = [],
  spare_blocks: List<u32> = [],
  // These two are indexed by tile. A tile that isn't waiting has the seat that it last had.
  seats: List<Seat>,
  urgencies: List<Urgency>,
  next_ticket: Ticket = 0,
  // Shifting a tile's number by this gives its region.
  region_shift: Lane64,
}

// Returns an empty line, in which every tile's urgency is 0.
pub fn Line.new(vehicle_count: Count, tile_count: Count) -> Line {
  Line {
    region_shift: (max(tile_count - 1, 0) / 64).bit_width(),
    samples: Samples.new(vehicle_count),
    seats: List.filled(tile_count, Seat.at(0, 0)),
    urgencies: List.filled(tile_count, Urgency(0)),
  }
}

pub fn Line.urgency(self, tile: Tile) -> Urgency { @urgencies[tile] }

pub inline fn Line.has(self, tile: Tile) -> Bool {
  seat = @seats[tile]
  @blocks.get(seat.block) is some(block)
    and block.taken & seat.bit() != 0
    and @tiles[seat.block][seat.lane] == tile
}

// Returns the regions that cover a stretch of the map.
pub fn Line.regions_between(self, first: Tile, last: Tile) -> u64 {
  (u64.max_value() <<% (first >> @region_shift))
    & (u64.max_value() >> (63 - (last >> @region_shift)))
}

pub inline fn Line.prefetch(self, tile: Int) {
  @seats.prefetch(tile)
  @urgencies.prefetch(tile)
}

// Puts a tile that wasn't waiting behind all the others of its urgency, with no needers noted.
pub fn Line.add(edit self, tile: Tile) {
  seat = @last_seat(@urgencies[tile])
  @occupy(seat, tile)
  @samples.clear(seat)
  @draw_ticket(seat)
}

// Sends a waiting tile behind all the others of its urgency.
pub fn Line.put_last(edit self, tile: Tile) {
  seat = @last_seat(@urgencies[tile])
  @move(@seats[tile], seat)
  @draw_ticket(seat)
  @count_vacated(@urgencies[tile], 1)
}

// Takes a waiting tile out of the line.
pub fn Line.remove(edit self, tile: Tile) {
  @vacate(@seats[tile])
  @count_vacated(@urgencies[tile], 1)
}

// A tile that's waiting keeps its ticket, and so the time that it has waited.
pub fn Line.set_urgency(edit self, tile: Tile, urgency: Urgency) {
  before = replace(edit @urgencies[tile], urgency)
  if urgency >= @levels.size { @levels.grow_to(Int(urgency) + 1, Level {}) }
  if urgency == before or not @has(tile) { return }

  from = @seats[tile]
  to = @make_room(urgency, @tickets[from.block][from.lane])
  @move(from, to)
  @count_vacated(before, 1)
}

// Notes a waiting tile's needers, after `vehicle` has joined or left them.
pub inline fn Line.note_needers(edit self, tile: Tile, needers: [u64], vehicle: Vehicle) {
  @samples.redraw(@seats[tile], needers, vehicle)
}

pub inline fn Line.set_citywide(edit self, tile: Tile, is_citywide: Bool) {
  seat = @seats[tile]
  edit mask = @blocks[seat.block].citywide
  mask = (mask & ~seat.bit()) | if is_citywide { seat.bit() } else { 0 }
}

inline fn Line.draw_ticket(edit self, seat: Seat) {
  @tickets[seat.block][seat.lane] = @next_ticket
  @next_ticket += 1
}

inline fn Line.occupy(edit self, seat: Seat, tile: Tile) {
  @seats[tile] = seat
  @tiles[seat.block][seat.lane] = u32(tile)
  @blocks[seat.block].taken |= seat.bit()
  @blocks[seat.block].regions |= u64(1) << (tile >> @region_shift)
}

inline fn Line.vacate(edit self, seat: Seat) {
  edit block = @blocks[seat.block]
  block.taken &= ~seat.bit()
  block.citywide &= ~seat.bit()
}

// Moves a tile to an empty seat.
fn Line.move(edit self, from: Seat, to: Seat) {
  @occupy(to, @tiles[from.block][from.lane])
  @tickets[to.block][to.lane] = @tickets[from.block][from.lane]
  @samples.move(from, to)

  citywide = (@blocks[from.block].citywide >> Int(from.lane)) & 1
  @blocks[to.block].citywide |= citywide << Int(to.lane)
  @vacate(from)
}

// Returns the empty seat behind a level's last tile.
inline fn Line.last_seat(edit self, urgency: Urgency) -> Seat {
  if @levels[urgency].blocks.last() is some(block) {
    lane = @blocks[block].taken.bit_width()
    if lane < 64 { return Seat.at(block, lane) }
  }

  Seat.at(@insert_block(urgency, @levels[urgency].blocks.size, @next_ticket), 0)
}

// Returns an empty seat at the place in a level where this ticket belongs.
fn Line.make_room(edit self, urgency: Urgency, ticket: Int) -> Seat {
  @count_vacated(urgency, 0)
  order = @levels[urgency].blocks
  if order.is_empty() { return Seat.at(@insert_block(urgency, 0, ticket), 0) }
  at = order[1..].partition_point(block => @blocks[block].first_ticket <= ticket)
  block = order[at]
  @blocks[block].first_ticket = min(@blocks[block].first_ticket, ticket)

  taken = @blocks[block].taken
  lane = (taken & lanes_before(@tickets[block], ticket)).bit_width()
  if lane < 64 and ~taken >> lane != 0 {
    // The later tiles move back, as far as the first empty seat.
    for later in reverse lane..lane + (~taken >> lane).trailing_zeros() {
      @move(Seat.at(block, later), Seat.at(block, later + 1))
    }

    return Seat.at(block, lane)
  }

  // There's no empty seat behind, so this tile and the later ones start a new block.
  next = @insert_block(urgency, at + 1, ticket)
  @levels[urgency].vacated_count += 64
  if lane == 64 { return Seat.at(next, 0) }
  @blocks[next].first_ticket = ticket + 1
  for later in lane..64 { @move(Seat.at(block, later), Seat.at(next, later - lane)) }
  Seat.at(block, lane)
}

simd fn lanes_before(tickets: [Int; 64], ticket: Int) -> u64 {
  masks.bitmask_x64(lane => tickets[lane] < ticket)
}

// Adds an empty block to a level, and returns its number.
fn Line.insert_block(edit self, urgency: Urgency, at: Size, first_ticket: Int) -> u32 {
  block = @spare_blocks.pop() else u32(@blocks.size)
  if block == @blocks.size {
    @blocks.push(Block { first_ticket })
    @tiles.push([0; 64])
    @tickets.push([0; 64])
    @samples.add_block()
  }

  @blocks[block] = Block { first_ticket }
  @levels[urgency].blocks.insert(at, block)
  block
}

// Empty seats slow the search, so a level is closed up whenever a sixteenth of it has been vacated.
inline fn Line.count_vacated(edit self, urgency: Urgency, count: Int) {
  edit level = @levels[urgency]
  level.vacated_count += count
  if level.vacated_count > 64 + 4 * level.blocks.size { @close_up(urgency) }
}

// Fills each sparse block from the next, if that's sparse too, and drops the empty ones. Leaving
// the fuller blocks alone keeps one gap at the front from moving the whole line.
fn Line.close_up(edit self, urgency: Urgency) {
  var kept = List<u32>()
  for block in @levels[urgency].blocks.take() {
    if kept.last() is some(previous) and @is_sparse(previous) and @is_sparse(block) {
      @fill(previous, block)
    }

    if @blocks[block].taken == 0 { @spare_blocks.push(block) } else { kept.push(block) }
  }

  @levels[urgency] = Level { blocks: kept }
}

fn Line.is_sparse(self, block: u32) -> Bool { 0 < @blocks[block].taken.count_ones() <= 48 }

// Moves a block's tiles to its front, and fills the rest of it from the front of the next.
fn Line.fill(edit self, block: u32, next: u32) {
  // Regions only pile up as tiles come and go, so this is where they're worked out afresh.
  @blocks[block].regions = 0
  var size = 0
  for source in [block, next] {
    grid.each_member(@blocks[source].taken, 0, lane => {
      if size == 64 { return }
      (from, to) = (Seat.at(source, lane), Seat.at(block, size))
      if from == to { @occupy(to, @tiles[block][lane]) } else { @move(from, to) }
      size += 1
    })
  }

  @blocks[next].first_ticket = @tickets[block][size - 1] + 1
}

// Whether the line's tables are for a map of this size, and agree with each other.
pub spec fn Line.is_sound(self, tile_count: Int) -> Bool {
  @urgencies.size == tile_count
    and @seats.size == tile_count
    and @tiles.size == @blocks.size
    and @tickets.size == @blocks.size
    and @levels.sum(level => level.blocks.size) + @spare_blocks.size == @blocks.size
    and every block in @spare_blocks { @blocks.get(block)?.taken == 0 }
    and every urgency, level in @levels {
      every at, block in level.blocks {
        @block_is_sound(block, urgency, @first_ticket_of(level.blocks.get(at + 1)))
      }
    }
}

spec fn Line.first_ticket_of(self, block: u32?) -> Int {
  if block is some(number) and @blocks.get(number) is some(seats) {
    seats.first_ticket
  } else {
    @next_ticket
  }
}

// Whether a block's tiles know their seats, are of this urgency, and have rising tickets below
// `end`.
spec fn Line.block_is_sound(self, number: u32, urgency: Int, end: Int) -> Bool {
  block = @blocks.get(number) else return false
  tiles = @tiles.get(number) else return false
  tickets = @tickets.get(number) else return false
  block.citywide & ~block.taken == 0 and block.first_ticket <= end and every lane in 0..64 {
    if has_bit(block.taken, lane) {
      @seats.get(tiles[lane]) == Seat.at(number, lane)
        and @urgencies.get(tiles[lane]) is some(own)
        and own == urgency
        and has_bit(block.regions, Int(tiles[lane]) >> @region_shift)
        and block.first_ticket <= tickets[lane] < ticket_after(block.taken, tickets, lane, end)
    }
  }
}

spec fn ticket_after(taken: u64, tickets: [Int; 64], lane: Lane64, end: Int) -> Int {
  tickets.get(lane + 1 + (taken >> lane >> 1).trailing_zeros()) else end
}

// Whether a waiting tile's seat has the right notes of its needers.
pub spec fn Line.has_noted(self, tile: Int, needers: [u64], is_citywide: Bool) -> Bool {
  @seats.get(tile) is some(seat)
    and @blocks.get(seat.block) is some(block)
    and has_bit(block.citywide, seat.lane) == is_citywide
    and @samples.are_among(seat, needers)
}
