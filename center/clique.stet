// The greedy search for a group of needs that one packet can satisfy.
//
// Two needs fit together if they're for the same tile, or if each vehicle holds the other's tile. A
// packet is a clique in that graph, which is never built. The search keeps two sets instead:
//
//   the receivers    the vehicles that the packet serves so far
//   the listeners    the vehicles that need something, and hold every ingredient so far
//
// A need fits the whole clique exactly when every receiver holds its tile, and its vehicle is a
// listener. A citywide vehicle holds whatever it doesn't need, so a tile's needers settle both
// questions for it. Only local vehicles take more work, and a few ingredients usually rule them
// out.
import masks
import ../radio/ids { Count, Tile }
import ./grid { is_in }
import ./index { Index, index_says_of, needers_are_needy }
import ./line { Line, block_shows_its_tiles }
import ./picture { Picture }
import ./plan { ByteLimit, Repair }
import ./samples { Roster }
import ./shortlist { Shortlist }
import ./waits { Waits }

part proofs/clique

// What one plan has to keep to.
pub data Limits { max_tiles: Int, bytes: ByteLimit? }

// The tiles to mix, starting with the one that was first in line, and the gaps that they mend.
pub data Clique {
  tiles: List<Tile> = [],
  repairs: List<Repair> = [],
  // Those of its tiles whose needers it serves every one of.
  fully_served: List<Tile> = [],
  // The listeners that were left by its most urgent tiles. It's empty if the plan has no others.
  contenders: List<u64> = [],
}

// Candidates are checked this many at a time, so that their needers come from memory together.
const batch_size = 8

// Checking a tile's needers takes about as long as finding the seats of this many needs.
const needs_per_check = 4

type Search {
  clique: Clique,
  listeners: List<u64>,
  has_local_listeners: Bool,
  // The vehicles that go ahead of the line where there's room for them.
  overdue: List<u64>,
  // The vehicles that the plan serves so far, in two forms.
  receivers: List<u64>,
  roster: Roster,
  // The tiles that all the local receivers hold, once there is one, and where on the map they are.
  shortlist: Shortlist? = none,
  regions: u64 = u64.max_value(),
  limits: Limits,
  // The size of the longest ingredient so far, which is only kept if there's a limit in bytes.
  mix_size: Size = 0,
}

// Takes the tiles in the order of the line, adding each that fits with all the needers that fit.
// At each urgency after the first, an overdue vehicle's tile goes ahead of the line. The plan is
// empty if nothing is needed.
pub simd fn grow(index: Index, latest: [Picture?], waits: Waits, limits: Limits) -> Clique {
  proved require index.is_sound() and index.was_told(latest) and limits.max_tiles >= 1
  claim result.is_valid(index) and result.tiles.size <= limits.max_tiles
  claim if limits.bytes is some(limit) { limit.allows(result.tiles) }
  claim every tile: Size {
    if index.line.waits(tile) {
      result.tiles.first() is some(first)
        and index.line.urgency_of(first) >= index.line.urgency_of(tile)
    }
  }

  proof line.tiles_have_seats(index.line)
  var search = Search.new(index, waits, latest.size, limits)
  var batch = [u32(0); batch_size], size: Size = 0
  for urgency, level in reverse index.line.levels {
    invariant search.is_valid(index) and size < search.tiles_left()

    // A fresh search rules out nothing, so it only passes over a level that's empty.
    invariant search.is_led(index, batch[..size])
      or search.is_fresh(index) and size == 0 and are_below(index.line, urgency)

    // The room that's left for this level depends on all the more urgent tiles.
    search.add_those_that_fit(index, latest, batch[..size])
    if search.is_full() { return search.clique }
    size = 0
    if search.overdue_tile(index, latest, waits, level.blocks) is some(tile) {
      search.add_those_that_fit(index, latest, [tile])
      if search.is_finished() { return search.clique }
    }

    var from: Size = 0
    while search.next_candidates(index.line, level.blocks, from) is some((at, found)) {
      invariant search.is_led(index, batch[..size])
        or search.is_fresh(index) and size == 0 and are_below(index.line, urgency + 1) and from == 0
      decreases level.blocks.size - from

      block = level.blocks[at]
      proof line.seats_have_tiles(index.line, urgency, at)
      var lanes = found
      while lanes != 0 {
        invariant search.is_led(index, batch[..size])
          or search.is_fresh(index)
            and size == 0
            and are_below(index.line, urgency + 1)
            and lanes != 0
            and lanes == index.line.blocks[block].taken
        decreases lanes

        tile = index.line.tiles[block][masks.first_set_bit(lanes)]
        lanes = masks.clear_first_set_bit(lanes)

        // Much of the line may be too long, and a size costs far less to fetch than the needers.
        if search.is_too_long(tile) { continue }
        index.needers.prefetch(tile)
        batch[size] = tile
        size += 1
        prove search.is_led(index, batch[..size])
        if size < min(batch_size, search.tiles_left()) { continue }

        search.add_those_that_fit(index, latest, batch[..size])
        if search.is_finished() { return search.clique }
        size = 0
        lanes &= search.candidates(index.line, block, lanes)
      }

      from = at + 1
    }
  }

  search.add_those_that_fit(index, latest, batch[..size])
  search.clique
}

// Returns the first of a level's tiles that fits for the overdue vehicle that has gone longest
// without a repair, among those for which any fits. No wait changes which tile leads a plan.
simd fn Search.overdue_tile(
  self,
  index: Index,
  latest: [Picture?],
  waits: Waits,
  blocks: [u32],
) -> u32? {
  claim if @clique.tiles.is_empty() { result is none }

  if blocks.is_empty() or @clique.tiles.is_empty() { return none }
  if not grid.overlap(@overdue, @listeners) { return none }

  // The overdue listeners that would go ahead of the chosen tile's needers.
  var ahead = copy @listeners, chosen: u32? = none
  grid.keep_only(edit ahead, @overdue)

  // A vehicle for which nothing fits stays overdue, and would have every plan check the whole
  // level. So once the checks have cost as much as finding their needs would, only those seats are
  // tried.
  var seats: List<u64>? = none, checked = 0, need_count = index.need_count(ahead)
  for block in blocks {
    if seats is none and needs_per_check * checked > need_count {
      seats = seats_needed_by(ahead, index.line, latest)
    }

    var lanes =
      @candidates(index.line, block, seats.map(marks => marks[block]) else u64.max_value())
    grid.each_member(lanes, 0, lane => index.needers.prefetch(index.line.tiles[block][lane]))
    checked += lanes.count_ones()
    while lanes != 0 {
      tile = index.line.tiles[block][grid.take_first(edit lanes)]
      if grid.overlap(index.needers.row(tile), ahead) and @fits(index, tile) {
        chosen = tile
        waits.keep_ahead_of(edit ahead, index.needers.row(tile))
        if grid.is_empty(ahead) { return chosen }
        need_count = index.need_count(ahead)
      }
    }
  }

  chosen
}

// Returns the seats of the tiles that any of these vehicles need, with a word for each block.
fn seats_needed_by(vehicles: [u64], line: Line, latest: [Picture?]) -> List<u64> {
  var seats = List.filled(line.blocks.size, u64(0))
  for at, word in vehicles {
    grid.each_member(word, at, vehicle => {
      picture = latest[vehicle] else panic("a vehicle with a need has replied")
      picture.each_need(tile => line.mark_seat(edit seats, tile))
    })
  }

  seats
}

// Returns the position of the next block that has candidates, and their lanes.
simd fn Search.next_candidates(self, line: Line, blocks: [u32], from: Size) -> (Size, u64)? {
  claim if result is some((at, _)) { from <= at < blocks.size }
  claim if @rules_out_nothing(line) {
    if result is some((at, lanes)) {
      lanes != 0 and line.blocks.get(blocks[at])?.taken == lanes
    } else {
      every at in from..blocks.size { not line.has_tiles_in(blocks[at]) }
    }
  }

  for at in from..blocks.size {
    lanes = @candidates(line, blocks[at], u64.max_value())
    if lanes != 0 { return (at, lanes) }
  }

  none
}

inline fn Search.new(index: Index, waits: Waits, vehicle_count: Count, limits: Limits) -> Search {
  proved require index.is_sound()
  claim result.is_valid(index) and result.is_fresh(index)
  claim identical(result.limits, limits)

  proof needers_are_needy(index)
  var clique = Clique {}
  room = min(vehicle_count, 128)
  clique.repairs.reserve(room)
  clique.tiles.reserve(min(room, limits.max_tiles))
  clique.fully_served.reserve(min(room, limits.max_tiles))
  Search {
    clique,
    listeners: index.needy,
    has_local_listeners: not grid.is_subset(index.needy, index.citywide),
    overdue: waits.overdue_among(index.needy, index.line.size),
    receivers: List.filled(index.needy.size, u64(0)),
    roster: Roster.new(vehicle_count),
    limits,
  }
}

// Returns those of a block's `lanes` that can't be ruled out in bulk.
inline fn Search.candidates(self, line: Line, block: u32, lanes: u64) -> u64 {
  claim if @rules_out_nothing(line) {
    block < line.blocks.size and result == lanes & line.blocks[block].taken
  }

  seats = line.blocks[block]
  proof block_shows_its_tiles(line, block)
  var left = lanes & if @has_local_listeners { seats.taken } else { seats.citywide }
  if (left == 0) | (seats.regions & @regions == 0) { return 0 }
  shortlist = @shortlist else return line.samples.clear_of(@roster, block, left)

  left &= shortlist.in_range(line.tiles[block])
  if left != 0 { left = line.samples.clear_of(@roster, block, left) }
  if left == 0 { 0 } else { shortlist.filter(line.tiles[block], left) }
}

simd fn Search.add_those_that_fit(edit self, index: Index, latest: [Picture?], tiles: [u32]) {
  proved require index.is_sound() and index.was_told(latest) and @is_valid(index)
  claim @is_valid(index) and @clique.tiles.size <= old @clique.tiles.size + tiles.size
  claim if (old self).is_led(index, tiles) { @is_led(index, []) }
  claim if tiles.is_empty() { identical(self, old self) }
  claim identical(@limits, old @limits)

  proof needers_are_needy(index)
  for done, tile in tiles {
    invariant @is_valid(index) and @clique.tiles.size <= old @clique.tiles.size + done
    invariant if (old self).is_led(index, tiles) { @is_led(index, tiles[done..]) }

    if @fits(index, tile) { @add(index, latest, tile) }
  }
}

// Whether every receiver holds the tile, some listener needs it, and it isn't too long.
inline fn Search.fits(self, index: Index, tile: Tile) -> Bool {
  claim result == @has_room_for(index, tile)

  if @shortlist is some(shortlist) and not shortlist.has(tile) { return false }
  needers = index.needers.row(tile)
  not grid.overlap(needers, @receivers)
    and grid.overlap(needers, @listeners)
    and not @is_too_long(tile)
}

inline fn Search.is_too_long(self, tile: Tile) -> Bool {
  @limits.bytes is some(limit) and @would_exceed(limit, limit.map[tile].size)
}

// How many more ingredients the plan may have.
inline fn Search.tiles_left(self) -> Int { @limits.max_tiles - @clique.tiles.size }

// Whether the limits leave no room for another tile, even an empty one.
inline fn Search.is_full(self) -> Bool {
  @tiles_left() == 0 or @limits.bytes is some(limit) and @would_exceed(limit, 0)
}

// Whether mixing in a tile of this size would take the packet over the limit. The first tile is
// taken whatever its size, or one that's too long for any packet would never be sent.
inline fn Search.would_exceed(self, limit: ByteLimit, tile_size: Size) -> Bool {
  count = @clique.tiles.size
  count > 0 and not limit.fits(count + 1, max(@mix_size, tile_size))
}

inline fn Search.add(edit self, index: Index, latest: [Picture?], tile: Tile) {
  proved require index.is_sound() and index.was_told(latest)
  proved require @is_valid(index) and @has_room_for(index, tile)
  claim @is_valid(index) and @clique.tiles == old @clique.tiles + [tile]
  claim identical(@limits, old @limits)

  proof receivers_hold(self, index, tile)
  index.line.prefetch(tile)
  if @clique.contenders.is_empty() and @is_less_urgent(index.line, tile) {
    @clique.contenders = @listeners
  }

  needers = index.needers.row(tile)
  first = @clique.repairs.size
  @clique.add(tile, needers, @listeners)
  @add_receivers(index, latest, first)
  @keep_holders(index, tile)
  if @limits.bytes is some(limit) { @mix_size = max(@mix_size, limit.map[tile].size) }
}

// Whether a tile is less urgent than the one that leads the plan.
inline fn Search.is_less_urgent(self, line: Line, tile: Tile) -> Bool {
  @clique.tiles.first() is some(first) and line.urgency(tile) < line.urgency(first)
}

// Adds a tile, for each of its needers that's a listener.
inline fn Clique.add(edit self, tile: Tile, needers: [u64], listeners: [u64]) {
  claim @tiles == old @tiles + [tile]
  claim every served in @fully_served { served == tile or (old @fully_served).has(served) }
  claim lists_shared(@repairs, old @repairs, tile, needers, listeners, end: 64 * needers.size)

  @tiles.push(tile)
  if grid.is_subset(needers, listeners) { @fully_served.push(tile) }
  list_shared(edit @repairs, tile, needers, listeners)
}

// Adds a repair for each vehicle that's in both rows, in order.
inline fn list_shared(edit repairs: List<Repair>, tile: Tile, a: [u64], b: [u64]) {
  claim lists_shared(repairs, old repairs, tile, a, b, end: 64 * a.size)

  var start: Size = 0
  while start < a.size {
    invariant lists_shared(repairs, old repairs, tile, a, b, end: 64 * start)

    var words = grid.shared_words(a, b, start)
    while words != 0 {
      spec next = min(masks.first_set_bit(words), grid.stride)

      invariant lists_shared(repairs, old repairs, tile, a, b, end: 64 * (start + next))
      invariant every k in 0..64 {
        has_bit(words, k)
          == (next <= k < grid.stride and start + k < a.size and a[start + k] & b[start + k] != 0)
      }

      at = start + masks.first_set_bit(words)
      words = masks.clear_first_set_bit(words)
      grid.each_member(a[at] & b[at], at, vehicle => {
        invariant lists_shared(repairs, old repairs, tile, a, b, end: vehicle)

        repairs.push(Repair { vehicle, tile })
      })
    }

    start += grid.stride
  }
}

// Notes the vehicles of the repairs from `first` on.
inline fn Search.add_receivers(edit self, index: Index, latest: [Picture?], first: Size) {
  spec repairs = old @clique.repairs

  proved require index.was_told(latest) and first <= repairs.size
  proved require every repair in repairs[..first] { @answers_for(index, repair.vehicle) }
  proved require every repair in repairs[first..] {
    @has_local_listeners or is_in(index.citywide, repair.vehicle)
  }

  claim every repair in repairs { @answers_for(index, repair.vehicle) }
  claim identical(self, Search {
    ..old self,
    receivers: @receivers,
    roster: @roster,
    shortlist: @shortlist,
  })

  for n in first..@clique.repairs.size {
    // The shortlist only shrinks, so the earlier receivers still hold all of it.
    invariant every repair in repairs[..n] { @answers_for(index, repair.vehicle) }

    vehicle = @clique.repairs[n].vehicle
    grid.add(edit @receivers, vehicle)
    @roster.add(vehicle)
    if @has_local_listeners and not grid.has(index.citywide, vehicle) {
      picture = latest[vehicle] else panic("a vehicle with a need has replied")
      prove every tile: Tile { picture.held.has(tile) == index.holds(vehicle, tile) }
      if edit @shortlist is some(shortlist) {
        shortlist.keep_only(picture.held)
      } else {
        @shortlist = Shortlist.of(picture.held)
      }
    }
  }
}

// Keeps only the listeners that hold a new ingredient.
inline fn Search.keep_holders(edit self, index: Index, tile: Tile) {
  proved require index.is_sound() and tile < index.tile_count and @knows_its_listeners(index)
  claim @knows_its_listeners(index)
  claim every vehicle: Size {
    if is_in(@listeners, vehicle) {
      is_in(old @listeners, vehicle) and index.holds(vehicle, tile)
    }
  }

  claim identical(self, Search {
    ..old self,
    listeners: @listeners,
    has_local_listeners: @has_local_listeners,
    regions: @regions,
  })

  proof index_says_of(index, tile)
  grid.remove_all(edit @listeners, index.needers.row(tile))
  if @has_local_listeners {
    index.blanks.keep_holders(edit @listeners, tile)
    @has_local_listeners = not grid.is_subset(@listeners, index.citywide)
    if @shortlist is some(shortlist) {
      @regions =
        shortlist.bounds().map(((first, last)) => index.line.regions_between(first, last)) else 0
    }
  }
}

// Whether the search can stop, since no later tile could be added.
inline fn Search.is_finished(self) -> Bool {
  grid.is_empty(@listeners) or @regions == 0 or @is_full()
}
