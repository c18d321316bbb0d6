// The greedy search for a group of needs that one packet can satisfy.
//
// Two needs fit together if they're for the same tile, or if each vehicle holds the other's tile. A
// packet is a clique in that graph, which is never built. The search keeps two sets instead:
//
//   the receivers    the vehicles that the packet serves so far
//   the listeners    the vehicles that need something, and hold every ingredient so far
//
// A need fits the whole clique exactly when every receiver holds its tile, and its vehicle is a
// listener. A citywide vehicle holds whatever it doesn't need, so a tile's needers settle both
// questions for it. Only local vehicles take more work, and a few ingredients usually rule them
// out.
import masks
import ../radio/ids { Count, Tile, Vehicle }
import ../radio/packet
import ./grid
import ./index { Index }
import ./line { Line }
import ./picture { Picture }
import ./samples { Roster }
import ./shortlist { Shortlist }

// A gap that a packet mends, if it arrives.
pub data Repair { vehicle: Vehicle, tile: Tile }

// What to broadcast next. The first of the tiles is the one that was first in line.
pub data Plan { tiles: List<Tile>, repairs: List<Repair> }

// Returns the bytes to broadcast. `map` has the bytes of every tile, each under 4 GiB.
pub fn Plan.encode(self, map: [List<u8>]) -> List<u8> {
  claim packet.decode(result).carries(@tiles, map)

  packet.encode(@tiles, map)  // allow(slow-guard): it's one test for each ingredient
}

// A plan, and those of its tiles whose needers it serves every one of.
pub data Clique { plan: Plan, fully_served: List<Tile> }

// Candidates are checked this many at a time, so that their needers come from memory together.
const batch_size = 8

type Search {
  clique: Clique,
  listeners: List<u64>,
  has_local_listeners: Bool,
  // The vehicles that the plan serves so far, in two forms.
  receivers: List<u64>,
  roster: Roster,
  // The tiles that all the local receivers hold, once there is one, and where on the map they are.
  shortlist: Shortlist? = none,
  regions: u64 = u64.max_value(),
}

// Takes the tiles in the order of the line, adding each that fits with all the needers that fit.
// The plan is empty if nothing is needed.
pub simd fn grow(index: Index, latest: [Picture?], max_tiles: Int) -> Clique {
  var search = Search.new(index, latest.size, max_tiles)
  var batch = [u32(0); batch_size], size: Size = 0
  for level in reverse index.line.levels {
    var from: Size = 0
    while search.next_candidates(index.line, level.blocks, from) is some((at, found)) {
      decreases level.blocks.size - from

      block = level.blocks[at]
      var lanes = found
      while lanes != 0 {
        decreases lanes

        tile = index.line.tiles[block][masks.first_set_bit(lanes)]
        lanes = masks.clear_first_set_bit(lanes)
        index.needers.prefetch(tile)
        batch[size] = tile
        size += 1
        if size < min(batch_size, max_tiles - search.clique.plan.tiles.size) { continue }

        search.add_those_that_fit(index, latest, batch[..size])
        if search.clique.plan.tiles.size == max_tiles or search.is_over() { return search.clique }
        size = 0
        lanes &= search.candidates(index.line, block, lanes)
      }

      from = at + 1
    }
  }

  search.add_those_that_fit(index, latest, batch[..size])
  search.clique
}

// Returns the position of the next block that has candidates, and their lanes.
simd fn Search.next_candidates(self, line: Line, blocks: [u32], from: Size) -> (Size, u64)? {
  claim if result is some((at, _)) { from <= at < blocks.size }

  for at in from..blocks.size {
    lanes = @candidates(line, blocks[at], u64.max_value())
    if lanes != 0 { return (at, lanes) }
  }

  none
}

inline fn Search.new(index: Index, vehicle_count: Count, max_tiles: Int) -> Search {
  var clique = Clique { plan: Plan { tiles: [], repairs: [] }, fully_served: [] }
  room = min(vehicle_count, 128)
  clique.plan.repairs.reserve(room)
  clique.plan.tiles.reserve(min(room, max_tiles))
  clique.fully_served.reserve(min(room, max_tiles))
  Search {
    clique,
    listeners: index.needy,
    has_local_listeners: not grid.is_subset(index.needy, index.citywide),
    receivers: List.filled(index.needy.size, u64(0)),
    roster: Roster.new(vehicle_count),
  }
}

// Returns those of a block's `lanes` that can't be ruled out in bulk.
inline fn Search.candidates(self, line: Line, block: u32, lanes: u64) -> u64 {
  seats = line.blocks[block]
  var left = lanes & if @has_local_listeners { seats.taken } else { seats.citywide }
  if (left == 0) | (seats.regions & @regions == 0) { return 0 }
  shortlist = @shortlist else return line.samples.clear_of(@roster, block, left)

  left &= shortlist.in_range(line.tiles[block])
  if left != 0 { left = line.samples.clear_of(@roster, block, left) }
  if left == 0 { 0 } else { shortlist.filter(line.tiles[block], left) }
}

simd fn Search.add_those_that_fit(edit self, index: Index, latest: [Picture?], tiles: [u32]) {
  for tile in tiles {
    if @fits(index, tile) { @add(index, latest, tile) }
  }
}

// Whether every receiver holds the tile, and some listener needs it.
inline fn Search.fits(self, index: Index, tile: Tile) -> Bool {
  if @shortlist is some(shortlist) and not shortlist.has(tile) { return false }
  needers = index.needers.row(tile)
  not grid.overlap(needers, @receivers) and grid.overlap(needers, @listeners)
}

inline fn Search.add(edit self, index: Index, latest: [Picture?], tile: Tile) {
  index.line.prefetch(tile)
  needers = index.needers.row(tile)
  @clique.plan.tiles.push(tile)
  if grid.is_subset(needers, @listeners) { @clique.fully_served.push(tile) }

  grid.each_shared(needers, @listeners, vehicle => {
    @clique.plan.repairs.push(Repair { vehicle, tile })
    grid.toggle(edit @receivers, vehicle)
    @roster.add(vehicle)
    if @has_local_listeners and not grid.has(index.citywide, vehicle) {
      picture = latest[vehicle] else panic("a vehicle with a need has replied")
      if edit @shortlist is some(shortlist) {
        shortlist.keep_only(picture.held)
      } else {
        @shortlist = Shortlist.of(picture.held)
      }
    }
  })

  grid.remove_all(edit @listeners, needers)
  if @has_local_listeners {
    index.blanks.keep_holders(edit @listeners, tile)
    @has_local_listeners = not grid.is_subset(@listeners, index.citywide)
    if @shortlist is some(shortlist) {
      @regions =
        shortlist.bounds().map(((first, last)) => index.line.regions_between(first, last)) else 0
    }
  }
}

inline fn Search.is_over(self) -> Bool { grid.is_empty(@listeners) or @regions == 0 }
