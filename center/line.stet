// The line in which needed tiles wait for a packet: the most urgent first, and among equals, the
// one that has waited longest.
//
// It's kept in that order, in blocks of 64 seats, so a search reads it once from front to back.
// Each seat names a few of its tile's needers, which is enough to rule out most tiles 64 at a time.
import masks { Lane64 }
import ../radio/ids { Count, Tile, Vehicle }
import ../radio/lanes { is_rest }
import ./grid
import ./samples { Samples }

part proofs/line

// A higher number is more urgent.
pub type Urgency = u8

// A tile draws a ticket when it joins the line, and a lower one goes first.
type Ticket = Int where it >= 0

// The masks have a bit for each seat. What an empty seat holds means nothing.
pub data Block {
  taken: u64 = 0,
  // The tiles that a citywide vehicle needs.
  citywide: u64 = 0,
  // A bit for each 64th of the map that may have a tile here.
  regions: u64 = 0,
  // No ticket here is lower, and every ticket in the level's earlier blocks is.
  first_ticket: Int,
}

pub data Seat { block: u32, lane: u8 where it < 64 }

fn Seat.at(block: u32, lane: Lane64) -> Seat { Seat { block, lane: u8(lane) } }

fn Seat.bit(self) -> u64 { u64(1) << Int(@lane) }

inline fn set_bit(edit mask: u64, lane: Lane64, is_set: Bool) {
  claim every k in 0..64 {
    has_bit(mask, k) == if k == lane { is_set } else { has_bit(old mask, k) }
  }

  mask = (mask & ~(u64(1) << lane)) | (u64(Int(is_set)) << lane)
}

// The tiles of one urgency.
pub data Level { blocks: List<u32> = [], vacated_count: Int = 0 }

pub type Line {
  // How many tiles are waiting.
  pub readonly size: Int = 0,
  // By urgency, up to the highest that has been used.
  pub readonly levels: List<Level> = [Level {}],
  // These four are indexed by a block's number.
  pub readonly blocks: List<Block> = [],
  pub readonly tiles: List<[u32; 64]> = [],
  pub readonly samples: Samples,
  tickets: List<[Int; 64]> = [],
  spare_blocks: List<u32> = [],
  // These two are indexed by tile. A tile that isn't waiting has the seat that it last had.
  seats: List<Seat>,
  urgencies: List<Urgency>,
  next_ticket: Ticket = 0,
  // Shifting a tile's number by this gives its region.
  region_shift: Lane64,
  // The level that each block is in, or `spare`.
  homes: ProofOnly<List<Int>> = proof_only([]),
}
  claim @seats.size == @urgencies.size and @seats.size < 1 << 32
  claim @tiles.size == @blocks.size and @homes.size == @blocks.size and @blocks.size <= 1 << 32
  claim are_filed(@levels, @spare_blocks, @homes)
  claim every number, block in @blocks { @homes[number] != spare or block.taken == 0 }
  claim every block in @blocks {
    every lane in 0..64 {
      has_bit(block.taken, lane) or not has_bit(block.citywide, lane)
    }
  }
  // Each tile that's in a seat knows which, and its block's regions cover it.
  claim every seat: Seat {
    if is_taken(@blocks, seat) {
      @seats.get(tile_in(@tiles, seat)) == seat
        and has_bit(@blocks[seat.block].regions, tile_in(@tiles, seat) >> @region_shift)
    }
  }
  claim every method {
    @seats.size == old @seats.size and @samples.group_count == old @samples.group_count
  }
  claim every method except [set_urgency] { @urgencies == old @urgencies }
  claim every pub method {
    if (old self).is_ranked() { @is_ranked() }
  }

// Returns an empty line, in which every tile's urgency is 0.
pub fn Line.new(vehicle_count: Count, tile_count: Count) -> Line {
  claim result.has_shape(vehicle_count, tile_count) and result.is_ranked()
  claim every tile: Size { not result.waits(tile) and result.urgency_of(tile) == 0 }

  Line {
    region_shift: (max(tile_count - 1, 0) / 64).bit_width(),
    samples: Samples.new(vehicle_count),
    seats: List.filled(tile_count, Seat.at(0, 0)),
    urgencies: List.filled(tile_count, Urgency(0)),
  }
}

pub fn Line.urgency(self, tile: Tile) -> Urgency {
  claim result == @urgency_of(tile)

  @urgencies[tile]
}

pub inline fn Line.has(self, tile: Tile) -> Bool {
  claim result == @waits(tile)

  seat = @seats[tile]
  @blocks.get(seat.block) is some(block)
    and block.taken & seat.bit() != 0
    and @tiles[seat.block][seat.lane] == tile
}

// Adds a waiting tile's seat to a set that has a word for each block.
pub inline fn Line.mark_seat(self, edit marks: [u64], tile: Tile) {
  seat = @seats[tile]
  marks[seat.block] |= seat.bit()
}

// Returns the regions that cover a stretch of the map.
pub fn Line.regions_between(self, first: Tile, last: Tile) -> u64 {
  (u64.max_value() <<% (first >> @region_shift))
    & (u64.max_value() >> (63 - (last >> @region_shift)))
}

pub inline fn Line.prefetch(self, tile: Int) {
  @seats.prefetch(tile)
  @urgencies.prefetch(tile)
}

// Puts a tile that wasn't waiting behind all the others of its urgency, with no needers noted.
pub fn Line.add(edit self, tile: Tile) {
  proved require not @waits(tile)
  claim @waits(tile)
    and not @is_citywide(tile)
    and every vehicle: Size { not @names(tile, vehicle) }
  claim @keeps_notes_but(old self, tile)

  seat = @last_seat(@urgencies[tile])
  @occupy(seat, tile)
  @samples.clear(seat)
  @draw_ticket(seat)
  @size += 1
}

// Sends a waiting tile behind all the others of its urgency.
pub fn Line.put_last(edit self, tile: Tile) {
  proved require @waits(tile)
  claim @keeps_notes(old self)

  seat = @last_seat(@urgencies[tile])
  @move(@seats[tile], seat)
  @draw_ticket(seat)
  @count_vacated(@urgencies[tile], 1)
}

// Takes a waiting tile out of the line.
pub fn Line.remove(edit self, tile: Tile) {
  proved require @waits(tile)
  claim not @waits(tile) and @keeps_notes_but(old self, tile)

  @size -= 1
  @vacate(@seats[tile])
  @count_vacated(@urgencies[tile], 1)
}

// A tile that's waiting keeps its ticket, and so the time that it has waited.
pub fn Line.set_urgency(edit self, tile: Tile, urgency: Urgency) {
  claim every other: Size {
    @urgency_of(other) == if other == tile { urgency } else { (old self).urgency_of(other) }
  }

  claim @keeps_notes(old self)

  before = replace(edit @urgencies[tile], urgency)
  if urgency >= @levels.size { @levels.grow_to(Int(urgency) + 1, Level {}) }
  if urgency == before or not @has(tile) { return }

  from = @seats[tile]
  to = @make_room(urgency, @tickets[from.block][from.lane])
  @move(@seats[tile], to)
  @count_vacated(before, 1)
}

// Notes a waiting tile's needers, after `vehicle` has joined or left them.
pub inline fn Line.note_needers(edit self, tile: Tile, needers: [u64], vehicle: Vehicle) {
  proved require @waits(tile) and vehicle < samples.group_size * @samples.group_count
  claim @waits(tile) and @is_citywide(tile) == (old self).is_citywide(tile)
  claim every named: Size {
    if @names(tile, named) {
      grid.is_in(needers, named) or named != vehicle and (old self).names(tile, named)
    }
  }

  claim @keeps_notes_but(old self, tile)

  @samples.redraw(@seats[tile], needers, vehicle)
}

pub inline fn Line.set_citywide(edit self, tile: Tile, is_citywide: Bool) {
  proved require @waits(tile)
  claim @waits(tile) and @is_citywide(tile) == is_citywide
  claim every vehicle: Size { @names(tile, vehicle) == (old self).names(tile, vehicle) }
  claim @keeps_notes_but(old self, tile)

  seat = @seats[tile]
  set_bit(edit @blocks[seat.block].citywide, seat.lane, is_citywide)
}

inline fn Line.draw_ticket(edit self, seat: Seat) {
  @tickets[seat.block][seat.lane] = @next_ticket
  @next_ticket += 1
}

inline fn Line.occupy(edit self, seat: Seat, tile: Tile) {
  proved require @is_free(seat) and not @waits(tile)
  claim @waits(tile) and @seats[tile] == seat and not @is_citywide(tile)
  claim @keeps_all_but(old self, tile) and @homes == old @homes and @levels == old @levels
  claim identical(@samples, old @samples)

  @seats[tile] = seat
  @tiles[seat.block][seat.lane] = u32(tile)
  set_bit(edit @blocks[seat.block].taken, seat.lane, true)
  set_bit(edit @blocks[seat.block].regions, tile >> @region_shift, true)
}

inline fn Line.vacate(edit self, seat: Seat) {
  spec tile = tile_in(old @tiles, seat)

  proved require is_taken(@blocks, seat)
  claim not @waits(tile)
  claim @keeps_all_but(old self, tile) and @homes == old @homes and @levels == old @levels
  claim identical(@samples, old @samples)

  edit block = @blocks[seat.block]
  set_bit(edit block.taken, seat.lane, false)
  set_bit(edit block.citywide, seat.lane, false)
}

// Moves a tile to an empty seat.
fn Line.move(edit self, from: Seat, to: Seat) {
  spec moved = tile_in(old @tiles, from)

  proved require is_taken(@blocks, from) and @is_free(to)
  claim @keeps_notes(old self) and @homes == old @homes and @levels == old @levels
  claim every tile: Size {
    @level_of(tile) == if tile == moved { @homes[to.block] } else { (old self).level_of(tile) }
  }

  claim @blocks.size == old @blocks.size and every block in 0..@blocks.size, lane in 0..64 {
    has_bit(@blocks[block].taken, lane)
      == (block == to.block and lane == to.lane
        or not (block == from.block and lane == from.lane)
          and has_bit((old @blocks)[block].taken, lane))
  }

  is_citywide = @blocks[from.block].citywide & from.bit() != 0
  @vacate(from)
  @occupy(to, @tiles[from.block][from.lane])
  set_bit(edit @blocks[to.block].citywide, to.lane, is_citywide)
  @tickets[to.block][to.lane] = @tickets[from.block][from.lane]
  @samples.move(from, to)
  prove @keeps_notes_of(old self, moved)
}

// Returns the empty seat behind a level's last tile.
inline fn Line.last_seat(edit self, urgency: Urgency) -> Seat {
  claim @is_free(result) and @homes[result.block] == urgency and @keeps_all(old self)

  if @levels[urgency].blocks.last() is some(block) {
    lane = @blocks[block].taken.bit_width()
    if lane < 64 { return Seat.at(block, lane) }
  }

  Seat.at(@insert_block(urgency, @levels[urgency].blocks.size, @next_ticket), 0)
}

// Returns an empty seat at the place in a level where this ticket belongs.
fn Line.make_room(edit self, urgency: Urgency, ticket: Int) -> Seat {
  claim @is_free(result) and @homes[result.block] == urgency and @keeps_all(old self)

  @count_vacated(urgency, 0)
  order = @levels[urgency].blocks
  if order.is_empty() { return Seat.at(@insert_block(urgency, 0, ticket), 0) }
  at = order[1..].partition_point(block => @blocks[block].first_ticket <= ticket)
  block = order[at]
  prove @homes.get(block) == Int(urgency)
  @blocks[block].first_ticket = min(@blocks[block].first_ticket, ticket)

  taken = @blocks[block].taken
  lane = (taken & earlier_tickets(@tickets[block], ticket)).bit_width()
  if lane < 64 and ~taken >> lane != 0 {
    // The later tiles move back, as far as the first empty seat.
    for later in reverse lane..lane + (~taken >> lane).trailing_zeros() {
      invariant not has_bit(@blocks[block].taken, later)
      invariant every k in lane..later { has_bit(@blocks[block].taken, k) }

      @move(Seat.at(block, later), Seat.at(block, later + 1))
    }

    return Seat.at(block, lane)
  }

  // There's no empty seat behind, so this tile and the later ones start a new block.
  next = @insert_block(urgency, at + 1, ticket)
  @levels[urgency].vacated_count += 64
  if lane == 64 { return Seat.at(next, 0) }
  @blocks[next].first_ticket = ticket + 1
  for later in lane..64 {
    invariant @keeps_all(old self)
    invariant every k in lane..64 { has_bit(@blocks[block].taken, k) == (k >= later) }
    invariant every k in later - lane..64 { not has_bit(@blocks[next].taken, k) }

    @move(Seat.at(block, later), Seat.at(next, later - lane))
  }

  Seat.at(block, lane)
}

// Returns a bit for each of a block's seats whose ticket is lower than this one.
simd fn earlier_tickets(tickets: [Int; 64], ticket: Int) -> u64 {
  masks.bitmask_x64(lane => tickets[lane] < ticket)
}

// Adds an empty block to a level, and returns its number.
fn Line.insert_block(edit self, urgency: Urgency, at: Size, first_ticket: Int) -> u32 {
  claim @homes.get(result) == Int(urgency) and @blocks[result].taken == 0 and @keeps_all(old self)
  claim every block, home in old @homes {
    home == spare
      or block != result and @homes.get(block) == home and @blocks[block] == (old @blocks)[block]
  }

  block = @spare_blocks.pop() else u32(@blocks.size)
  if block == @blocks.size {
    @blocks.push(Block { first_ticket })
    @tiles.push([0; 64])
    @tickets.push([0; 64])
    @samples.add_block()
    @homes = proof_only(@homes + [spare])
  }

  @blocks[block] = Block { first_ticket }
  @levels[urgency].blocks.insert(at, block)
  @homes = proof_only(@homes.with_item_at(block, urgency))
  block
}

// Empty seats slow the search, so a level is closed up whenever a sixteenth of it has been vacated.
inline fn Line.count_vacated(edit self, urgency: Urgency, count: Int) {
  claim @keeps_all(old self)

  edit level = @levels[urgency]
  level.vacated_count += count
  if level.vacated_count > 64 + 4 * level.blocks.size { @close_up(urgency) }
}

// Fills each sparse block from the next, if that's sparse too, and drops the empty ones. Leaving
// the fuller blocks alone keeps one gap at the front from moving the whole line.
fn Line.close_up(edit self, urgency: Urgency) {
  claim @keeps_all(old self)

  var previous: u32? = none
  for at in 0..@levels[urgency].blocks.size {
    invariant if previous is some(block) { @levels[urgency].blocks[..at].has(block) }

    block = @levels[urgency].blocks[at]
    if previous is some(front) and @is_sparse(front) and @is_sparse(block) { @fill(front, block) }
    if @blocks[block].taken != 0 { previous = block }
  }

  @drop_empty_blocks(urgency)
}

fn Line.drop_empty_blocks(edit self, urgency: Urgency) {
  claim @keeps_all(old self)

  level = @levels[urgency].blocks
  var kept = List<u32>()
  for at, block in level {
    invariant @homes.size == @blocks.size and are_spare(@spare_blocks, @homes)
    invariant every number, home in @homes {
      home
        == if @blocks[number].taken == 0 and level[..at].has(u32(number)) {
          spare
        } else {
          (old @homes)[number]
        }
    }

    invariant are_distinct(kept)
    invariant every other: u32 {
      kept.has(other) == (level[..at].has(other) and @homes[other] != spare)
    }

    if @blocks[block].taken == 0 {
      @spare_blocks.push(block)
      @homes = proof_only(@homes.with_item_at(block, spare))
    } else {
      kept.push(block)
    }
  }

  @levels[urgency] = Level { blocks: kept }
}

fn Line.is_sparse(self, block: u32) -> Bool { 0 < @blocks[block].taken.count_ones() <= 48 }

// Moves a block's tiles to its front, and fills the rest of it from the front of the next.
fn Line.fill(edit self, block: u32, next: u32) {
  proved require block != next and @share_a_level(block, next)
  claim @keeps_all(old self) and @homes == old @homes and @levels == old @levels

  own_count = @gather(block, source: block, start: 0)
  size = @gather(block, source: next, start: own_count)
  @blocks[next].first_ticket = @tickets[block][size - 1] + 1

  // Regions only pile up as tiles come and go, so this is where they're worked out afresh.
  @blocks[block].regions = regions_of(@tiles[block][..size], @region_shift)
}

// Moves the tiles of `source` to a block's seats from `start` on, as far as they go. Returns the
// end of the seats that it filled.
inline fn Line.gather(edit self, block: u32, source: u32, start: Size) -> Size {
  proved require @share_a_level(block, source) and start <= 64
  proved require if source == block { start == 0 } else { @is_empty_from(block, start) }
  claim @keeps_all(old self) and @homes == old @homes and @levels == old @levels
  claim result <= 64 and @is_empty_from(block, result)

  var size = start, unseen = @blocks[source].taken
  spec waiting = unseen
  while unseen != 0 and size < 64 {
    spec lane = masks.first_set_bit(unseen)

    invariant is_rest(unseen, waiting)
    invariant @keeps_all(old self) and @homes == old @homes and @levels == old @levels
    invariant size <= 64 and (source != block or size <= lane)
    invariant every k in lane..64 { has_bit(@blocks[source].taken, k) == has_bit(waiting, k) }
    invariant every k in size..64 {
      not has_bit(@blocks[block].taken, k) or source == block and k >= lane
    }

    (from, to) = (Seat.at(source, grid.take_first(edit unseen)), Seat.at(block, size))
    if from != to { @move(from, to) }
    size += 1
  }

  size
}

inline fn regions_of(tiles: [u32], shift: Lane64) -> u64 {
  claim every tile in tiles { has_bit(result, Int(tile) >> shift) }

  var regions = u64(0)
  for tile in tiles { set_bit(edit regions, Int(tile) >> shift, true) }

  regions
}

// Whether the tickets rise from the front of each level to its back.
pub spec fn Line.is_in_order(self) -> Bool {
  every level in @levels {
    every at, block in level.blocks {
      @block_is_in_order(block, @first_ticket_of(level.blocks.get(at + 1)))
    }
  }
}

spec fn Line.first_ticket_of(self, block: u32?) -> Int {
  if block is some(number) and @blocks.get(number) is some(seats) {
    seats.first_ticket
  } else {
    @next_ticket
  }
}

// Whether a block has rising tickets below `end`.
spec fn Line.block_is_in_order(self, number: u32, end: Int) -> Bool {
  block = @blocks.get(number) else return false
  tickets = @tickets.get(number) else return false
  block.first_ticket <= end and every lane in 0..64 {
    if has_bit(block.taken, lane) {
      block.first_ticket <= tickets[lane] < ticket_after(block.taken, tickets, lane, end)
    }
  }
}

spec fn ticket_after(taken: u64, tickets: [Int; 64], lane: Lane64, end: Int) -> Int {
  tickets.get(lane + 1 + (taken >> lane >> 1).trailing_zeros()) else end
}
