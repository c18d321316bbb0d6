// Compares every plan with that of a plain planner, for fleets and maps that are both large. The
// one in tests/model/plain.tests checks needs pair by pair, which is too slow for these sizes.
// test/compare.sh builds and runs it. An argument says how many seeds to try.
import bitset { BitSet }
import random { Rng }
import tilecast { Ack, ByteLimit, Count, Plan, Planner, Repair, Tile, Vehicle }

// Each turn has `unanswered_count` plans that nobody answers, so that vehicles become overdue.
data Scene {
  vehicle_count: Count,
  tile_count: Count,
  turn_count: Int,
  unanswered_count: Int = 0,
  limits_bytes: Bool = false,
}

const scenes = [
  Scene { vehicle_count: 1100, tile_count: 70_000, turn_count: 60 },
  Scene { vehicle_count: 2100, tile_count: 8193, turn_count: 200 },
  Scene { vehicle_count: 130, tile_count: 4097, turn_count: 1000 },
  Scene { vehicle_count: 130, tile_count: 400, turn_count: 4, unanswered_count: 600 },
  Scene { vehicle_count: 20, tile_count: 4200, turn_count: 4, unanswered_count: 600 },
  Scene { vehicle_count: 1100, tile_count: 70_000, turn_count: 20, limits_bytes: true },
  Scene {
    vehicle_count: 130,
    tile_count: 400,
    turn_count: 4,
    unanswered_count: 600,
    limits_bytes: true,
  },
]

// How many plans a vehicle has gone without a repair, and how many of those passed it over.
data Wait { plans: Int = 0, passes: Int = 0 }

type PlainPlanner {
  replies: List<Ack>,
  waits: List<Wait>,
  // These three are indexed by tile. A lower ticket has waited longer.
  needers: List<BitSet>,
  urgencies: List<u8>,
  tickets: List<Int>,
  next_ticket: Int = 0,
}

fn PlainPlanner.new(scene: Scene) -> PlainPlanner {
  PlainPlanner {
    replies: List.filled_by(scene.vehicle_count, vehicle => blank_reply(vehicle)),
    waits: List.filled(scene.vehicle_count, Wait {}),
    needers: List.filled(scene.tile_count, BitSet.new()),
    urgencies: List.filled(scene.tile_count, u8(0)),
    tickets: List.filled(scene.tile_count, 0),
  }
}

fn blank_reply(vehicle: Vehicle) -> Ack {
  Ack { vehicle, sequence: 0, held: BitSet.new(), wanted: BitSet.new() }
}

fn needs_in(ack: Ack) -> BitSet {
  var needs = copy ack.wanted
  needs.remove_all(ack.held)
  needs
}

fn PlainPlanner.restart_wait(edit self, tile: Tile) {
  @tickets[tile] = @next_ticket
  @next_ticket += 1
}

fn PlainPlanner.acknowledge(edit self, ack: Ack) {
  var changed = needs_in(ack)
  changed.toggle_all(needs_in(@replies[ack.vehicle]))
  for tile in changed.iter() {
    if @needers[tile].is_empty() { @restart_wait(tile) }
    if not @needers[tile].remove(ack.vehicle) { @needers[tile].add(ack.vehicle) }
  }

  @replies[ack.vehicle] = ack
}

fn PlainPlanner.holds(self, vehicle: Vehicle, tile: Tile) -> Bool {
  @replies[vehicle].held.has(tile)
}

// Whether mixing a tile into a plan would take its packet over the limit.
fn is_too_long(plan: Plan, byte_limit: ByteLimit?, added: Tile) -> Bool {
  limit = byte_limit else return false
  room = limit.max_bytes - 13 - 12 * (plan.tiles.size + 1)
  plan.tiles.any(tile => max(limit.map[tile].size, limit.map[added].size) > room)
}

// Returns the vehicles that a tile would serve if it were added to a plan.
fn PlainPlanner.served_by(self, plan: Plan, byte_limit: ByteLimit?, tile: Tile) -> List<Size> {
  if not plan.repairs.all(repair => @holds(repair.vehicle, tile)) { return [] }
  if is_too_long(plan, byte_limit, tile) { return [] }
  @needers[tile].iter().filter(vehicle => plan.tiles.all(other => @holds(vehicle, other)))
}

fn PlainPlanner.overdue_tile(
  self,
  plan: Plan,
  byte_limit: ByteLimit?,
  level: [Tile],
  line_size: Size,
) -> Tile? {
  limit = @waits.size + line_size
  if plan.tiles.is_empty() or @waits.all(wait => wait.passes < limit) { return none }

  var chosen: Tile? = none, longest = 0
  for tile in level {
    for vehicle in @served_by(plan, byte_limit, tile) {
      wait = @waits[vehicle]
      if wait.passes >= limit and wait.plans > longest { (chosen, longest) = (tile, wait.plans) }
    }
  }

  chosen
}

fn PlainPlanner.update_waits(edit self, plan: Plan) {
  most_urgent = plan.tiles.filter(tile => @urgencies[tile] == @urgencies[plan.tiles[0]])
  for vehicle, reply in @replies {
    @waits[vehicle].plans += 1
    if most_urgent != plan.tiles
        and most_urgent.all(tile => reply.held.has(tile))
        and not reply.held.has_all(reply.wanted) {
      @waits[vehicle].passes += 1
    }
  }

  for repair in plan.repairs { @waits[repair.vehicle] = Wait {} }
}

fn PlainPlanner.next_plan(edit self, max_tiles: Int, byte_limit: ByteLimit?) -> Plan? {
  var line = List.filled_by(@needers.size, tile => Tile(tile))
  line.retain(tile => not @needers[tile].is_empty())
  line.sort_by(tile => (-Int(@urgencies[tile]), @tickets[tile]))
  if line.is_empty() { return none }

  var plan = Plan { tiles: [], repairs: [] }
  for level in line.chunks_by(tile => @urgencies[tile]) {
    var order = copy level
    if @overdue_tile(plan, byte_limit, level, line.size) is some(tile) { order.insert(0, tile) }
    for tile in order {
      if plan.tiles.size == max_tiles { break }
      served = @served_by(plan, byte_limit, tile)
      if served.is_empty() { continue }

      plan.tiles.push(tile)
      for vehicle in served { plan.repairs.push(Repair { vehicle, tile }) }
      if served.size == @needers[tile].count() { @restart_wait(tile) }
    }
  }

  plan.is_over_limit = byte_limit is some(limit) and plan.encode(limit.map).size > limit.max_bytes
  @update_waits(plan)
  plan
}

// Returns a stretch of the map, which often starts or ends at the edge of a word or a chunk.
fn random_stretch(edit rng: Rng, tile_count: Count, longest: Int) -> (Size, Size) {
  step = [1, 64, 4096][rng.below(3)]
  start = rng.below(tile_count) / step * step
  (start, min(start + (1 + rng.below(longest)).round_up([1, 64][rng.below(2)]), tile_count))
}

// How a fleet's vehicles differ: how many want the whole map, and the most that one may lack.
data Habits { citywide_share: F64, most_missing: F64 }

// A vehicle wants the whole map or a district, which may have holes. It lacks single tiles and one
// run of them, and may hold tiles that it doesn't want.
fn random_reply(edit rng: Rng, vehicle: Vehicle, tile_count: Count, habits: Habits) -> Ack {
  is_citywide = rng.chance(habits.citywide_share)
  (start, end) = if is_citywide {
    (0, tile_count)
  } else {
    random_stretch(edit rng, tile_count, tile_count)
  }

  var ack = blank_reply(vehicle)
  _ = ack.wanted.add_range(start, end)
  if not is_citywide and rng.chance(0.3) {
    for _ in 0..(end - start) / 20 { ack.wanted.remove(rng.between(start, end - 1)) }
  }

  ack.held = if rng.chance(0.1) { BitSet.new().complement(tile_count) } else { ack.wanted }
  gap_count = (F64(end - start) * habits.most_missing * rng.float()).to_int_clamped(1, tile_count)
  for _ in 0..gap_count { ack.held.remove(rng.between(start, end - 1)) }
  if rng.chance(0.2) {
    (first, last) = random_stretch(edit rng, tile_count, 130)
    for tile in first..last { ack.held.remove(tile) }
  }

  ack
}

type Trial { seed: Int, planner: Planner, plain: PlainPlanner, plan_count: Int = 0 }

fn Trial.reply(edit self, take ack: Ack) {
  ack.sequence = @plain.replies[ack.vehicle].sequence + 1
  @planner.acknowledge(ack)
  @plain.acknowledge(ack)
}

fn Trial.plan(edit self, max_tiles: Int, byte_limit: ByteLimit?) -> Plan? {
  planned = @planner.next_plan(max_tiles, byte_limit)
  if planned != @plain.next_plan(max_tiles, byte_limit) {
    Log.line("{@planner.tile_count} tiles, seed {@seed}, after {@plan_count} plans")
    panic("the two plans differ")
  }

  if planned is not none { @plan_count += 1 }
  planned
}

// Incidents come and go, and vehicles move or are forgotten. Most of a plan's repairs are then
// acknowledged. Returns how many plans there were.
fn compare(scene: Scene, seed: Int) -> Int {
  Scene { vehicle_count, tile_count, turn_count, .. } = scene
  habits = Habits {
    citywide_share: [0.7, 0.0, 1.0, 0.1][seed % 4],
    most_missing: [0.002, 0.02, 0.2][seed % 3],
  }

  var rng = random.new(seed)
  var trial = Trial {
    seed,
    planner: Planner.new(vehicle_count, tile_count),
    plain: PlainPlanner.new(scene),
  }

  for vehicle in 0..vehicle_count {
    trial.reply(random_reply(edit rng, vehicle, tile_count, habits))
  }

  var sizes = random.stream(seed, 1)
  map = List.filled_by(tile_count, _ => List.filled(sizes.below(300), u8(0)))
  for _ in 0..turn_count {
    (start, end) = random_stretch(edit rng, tile_count, [3, 200, 3000][rng.below(3)])
    urgency = [u8(0), 0, 1, 2, 255][rng.below(5)]
    for tile in start..end by 1 + rng.below(3) {
      trial.planner.set_urgency(tile, urgency)
      trial.plain.urgencies[tile] = urgency
    }

    vehicle = rng.below(vehicle_count)
    if rng.chance(0.1) {
      trial.planner.forget(vehicle)
      sequence = trial.plain.replies[vehicle].sequence
      trial.plain.acknowledge(Ack { ..blank_reply(vehicle), sequence })
    } else if rng.chance(0.3) {
      trial.reply(random_reply(edit rng, vehicle, tile_count, habits))
    }

    max_tiles = [1 + rng.below(20), Int.max_value()][rng.below(2)]
    byte_limit: ByteLimit? = if scene.limits_bytes {
      ByteLimit { max_bytes: 64 + sizes.below(600), map }
    } else {
      none
    }

    for _ in 0..scene.unanswered_count { _ = trial.plan(max_tiles, byte_limit) }

    plan = trial.plan(max_tiles, byte_limit) else continue
    for repair in plan.repairs {
      if rng.chance(0.1) { continue }
      var ack = copy trial.plain.replies[repair.vehicle]
      ack.held.add(repair.tile)
      trial.reply(ack)
    }
  }

  trial.plan_count
}

fn main() {
  seed_count = Env.args().first()?.to_int() else 12
  for scene in scenes {
    var plan_count = 0
    for seed in 0..seed_count { plan_count += compare(scene, seed) }
    limits = if scene.limits_bytes { ", limits in bytes" } else { "" }
    Console.print(
      "{scene.vehicle_count} vehicles, {scene.tile_count} tiles{limits}: {plan_count} plans agree"
    )
  }
}
