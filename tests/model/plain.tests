// A plain planner, written from the rules in README.md and NOTES.md. It has no bitmaps, and checks
// needs pair by pair. It mustn't call the real planner's code, or a mistake would be in both.
import bitset { BitSet }
import tilecast { Ack, Count, Plan, Receipt, Repair, Tile, Vehicle }

// What a vehicle says, in plain sets.
pub data Reply { sequence: u64, held: Set<Int>, wanted: Set<Int> }

pub fn Reply.ack(self, vehicle: Vehicle) -> Ack {
  Ack {
    vehicle,
    sequence: @sequence,
    held: BitSet.of(@held.map(tile => Size(tile))),
    wanted: BitSet.of(@wanted.map(tile => Size(tile))),
  }
}

// The tiles that a vehicle's applied parts have covered, each with the number of the last to do so.
// A whole reply covers them all.
pub data Coverage { whole: u64? = none, parts: Map<Int, u64> = Map() }

pub fn Coverage.number_of(self, tile: Int) -> u64? { @parts.get(tile) else @whole }

// How many plans a vehicle has gone without a repair, and how many of those passed it over.
pub data Wait { plans: Int = 0, passes: Int = 0 }

pub data Limits { max_tiles: Int, max_bytes: Int? }

pub data Model {
  vehicle_count: Count,
  // What each vehicle has said, with its later parts patched in.
  replies: Map<Int, Reply> = Map(),
  // Each vehicle's newest number, which outlasts `forget`.
  sequences: Map<Int, u64> = Map(),
  // A vehicle that's forgotten has none.
  coverage: Map<Int, Coverage> = Map(),
  urgencies: List<Int>,
  // The needed tiles, with the longest wait first.
  queue: List<Tile> = [],
  waits: List<Wait>,
  // Only a trial with limits in bytes has a map.
  map: List<List<u8>> = [],
}

pub fn Model.new(vehicle_count: Count, tile_count: Count) -> Model {
  Model {
    vehicle_count,
    urgencies: List.filled(tile_count, 0),
    waits: List.filled(vehicle_count, Wait {}),
  }
}

pub fn Model.holds(self, vehicle: Int, tile: Int) -> Bool {
  @replies.get(vehicle) is some(reply) and reply.held.has(tile)
}

pub fn Model.needs(self, vehicle: Int, tile: Int) -> Bool {
  @replies.get(vehicle) is some(reply) and reply.wanted.has(tile) and not reply.held.has(tile)
}

pub fn Model.needs_for(self, tile: Tile) -> List<Repair> {
  @replies.keys()
    .sorted()
    .filter(vehicle => @needs(vehicle, tile))
    .map(vehicle => Repair { vehicle, tile })
}

pub fn Model.acknowledge(edit self, vehicle: Vehicle, take reply: Reply) -> Receipt {
  if @sequences.get(vehicle) is some(last) and reply.sequence <= last { return :stale }
  @sequences[vehicle] = reply.sequence
  @coverage[vehicle] = Coverage { whole: reply.sequence }
  @replies[vehicle] = reply
  @update_queue()
  :applied
}

// Takes just what a reply says of these tiles.
pub fn Model.acknowledge_part(
  edit self,
  vehicle: Vehicle,
  reply: Reply,
  tiles: Set<Int>,
) -> Receipt {
  if @is_stale_part(vehicle, reply.sequence, tiles) { return :stale }
  @sequences[vehicle] = reply.sequence
  for tile in tiles {
    @coverage.get_or_insert(vehicle, Coverage {}).parts[tile] = reply.sequence
  }

  edit known = @replies.get_or_insert(vehicle, Reply { sequence: 0, held: Set(), wanted: Set() })
  known.held = known.held.difference(tiles).union(reply.held.intersection(tiles))
  known.wanted = known.wanted.difference(tiles).union(reply.wanted.intersection(tiles))
  @update_queue()
  :applied
}

fn Model.is_stale_part(self, vehicle: Vehicle, sequence: u64, tiles: Set<Int>) -> Bool {
  newest = @sequences.get(vehicle) else return false
  coverage = @coverage.get(vehicle) else return sequence <= newest
  sequence < newest or tiles.any(tile => coverage.number_of(tile) == sequence)
}

pub fn Model.forget(edit self, vehicle: Vehicle) {
  _ = @coverage.swap_remove(vehicle)
  _ = @replies.swap_remove(vehicle)
  @update_queue()
}

pub fn Model.restart_numbers(edit self, vehicle: Vehicle) {
  _ = @sequences.swap_remove(vehicle)
  @forget(vehicle)
}

fn Model.update_queue(edit self) {
  is_needed =
    List.filled_by(@urgencies.size, tile => @replies.any((vehicle, _) => @needs(vehicle, tile)))
  @queue.retain(tile => is_needed[tile])
  queued = Set.of(@queue)
  for tile in 0..@urgencies.size {
    if is_needed[tile] and not queued.has(tile) { @queue.push(tile) }
  }
}

pub fn Model.next_plan(edit self, limits: Limits) -> Plan? {
  if @queue.is_empty() { return none }

  var plan = Plan { tiles: [], repairs: [] }
  for level in @queue.sorted_by(tile => -@urgencies[tile]).chunks_by(tile => @urgencies[tile]) {
    var order = copy level
    if not plan.tiles.is_empty() and @overdue_tile(plan, limits, level) is some(tile) {
      order.insert(0, tile)
    }

    for tile in order {
      served = @needs_that_fit(plan, limits, tile)
      if not served.is_empty() { plan.tiles.push(tile) }
      plan.repairs.extend(served)
    }
  }

  for tile in plan.tiles {
    if @needs_for(tile).all(need => plan.repairs.has(need)) {
      @queue.retain(other => other != tile)
      @queue.push(tile)
    }
  }

  plan.is_over_limit = limits.max_bytes is some(max_bytes) and plan.encode(@map).size > max_bytes
  @update_waits(plan)
  plan
}

fn Model.fit_together(self, a: Repair, b: Repair) -> Bool {
  a.tile == b.tile or @holds(a.vehicle, b.tile) and @holds(b.vehicle, a.tile)
}

// Whether one more tile may join these. A tile may always go alone.
fn Model.allows(self, limits: Limits, tiles: [Tile], added: Tile) -> Bool {
  if tiles.is_empty() { return true }
  if tiles.size >= limits.max_tiles { return false }
  max_bytes = limits.max_bytes else return true
  mixed = tiles + [added]
  mixed.all(tile => 13 + 12 * mixed.size + @map[tile].size <= max_bytes)
}

// Whether a need would fit beside just a plan's more urgent repairs.
pub fn Model.has_room(self, plan: Plan, limits: Limits, need: Repair) -> Bool {
  urgency = @urgencies[need.tile]
  @allows(limits, plan.tiles.filter(tile => @urgencies[tile] > urgency), need.tile)
    and plan.repairs.all(other => @urgencies[other.tile] <= urgency or @fit_together(need, other))
}

// Returns the needs for a new tile that fit beside all of a plan's repairs.
fn Model.needs_that_fit(self, plan: Plan, limits: Limits, tile: Tile) -> List<Repair> {
  if plan.tiles.has(tile) or not @allows(limits, plan.tiles, tile) { return [] }
  @needs_for(tile).filter(need => plan.repairs.all(other => @fit_together(need, other)))
}

fn Model.overdue_tile(self, plan: Plan, limits: Limits, tiles: [Tile]) -> Tile? {
  needs = tiles.flat_map(tile => @needs_that_fit(plan, limits, tile))
  overdue = needs.filter(need => @waits[need.vehicle].passes >= @vehicle_count + @queue.size)
  overdue.sorted_by(need => -@waits[need.vehicle].plans).first()?.tile
}

fn Model.update_waits(edit self, plan: Plan) {
  most_urgent = plan.tiles.filter(tile => @urgencies[tile] == @urgencies[plan.tiles[0]])
  for vehicle in @replies.keys() {
    if most_urgent != plan.tiles
        and most_urgent.all(tile => @holds(vehicle, tile))
        and @queue.any(tile => @needs(vehicle, tile)) {
      @waits[vehicle].passes += 1
    }
  }

  for edit wait in @waits { wait.plans += 1 }
  for repair in plan.repairs { @waits[repair.vehicle] = Wait {} }
}
