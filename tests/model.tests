// Runs the planner beside a plain version that has no bitmaps, and checks each plan against the
// rules in NOTES.md as well, so that a mistake the two share is still caught.
import bitset { BitSet }
import random
import tilecast { Ack, ByteLimit, Count, Plan, Planner, Repair, Tile, Vehicle }
import ../radio/part_layout
import ../radio/runs

data Picture { sequence: u64, held: Set<Int>, wanted: Set<Int> }

fn Picture.ack(self, vehicle: Vehicle) -> Ack {
  Ack {
    vehicle,
    sequence: @sequence,
    held: BitSet.of(@held.map(tile => Size(tile))),
    wanted: BitSet.of(@wanted.map(tile => Size(tile))),
  }
}

// The tiles that a vehicle's applied parts have covered, each with the number of the last to do so.
// A whole reply covers them all.
data Coverage { whole: u64? = none, parts: Map<Int, u64> = Map() }

fn Coverage.number_of(self, tile: Int) -> u64? { @parts.get(tile) else @whole }

// How many plans a vehicle has gone without a repair, and how many of those passed it over.
data Wait { plans: Int = 0, passes: Int = 0 }

data Limits { max_tiles: Int, max_bytes: Int? }

type Model {
  vehicle_count: Count,
  pictures: Map<Int, Picture> = Map(),
  // Each vehicle's newest number, which outlasts its picture.
  sequences: Map<Int, u64> = Map(),
  // A vehicle that's forgotten has none.
  coverage: Map<Int, Coverage> = Map(),
  urgencies: List<Int>,
  // The needed tiles, with the longest wait first.
  queue: List<Tile> = [],
  waits: List<Wait>,
  // Only a trial with limits in bytes has a map.
  map: List<List<u8>> = [],
}

fn Model.holds(self, vehicle: Int, tile: Int) -> Bool {
  @pictures.get(vehicle) is some(picture) and picture.held.has(tile)
}

fn Model.needs(self, vehicle: Int, tile: Int) -> Bool {
  @pictures.get(vehicle) is some(picture)
    and picture.wanted.has(tile)
    and not picture.held.has(tile)
}

fn Model.needs_for(self, tile: Tile) -> List<Repair> {
  @pictures.keys()
    .sorted()
    .filter(vehicle => @needs(vehicle, tile))
    .map(vehicle => Repair { vehicle, tile })
}

fn Model.update_queue(edit self) {
  is_needed =
    List.filled_by(@urgencies.size, tile => @pictures.any((vehicle, _) => @needs(vehicle, tile)))
  @queue.retain(tile => is_needed[tile])
  queued = Set.of(@queue)
  for tile in 0..@urgencies.size {
    if is_needed[tile] and not queued.has(tile) { @queue.push(tile) }
  }
}

fn Model.fit_together(self, a: Repair, b: Repair) -> Bool {
  a.tile == b.tile or @holds(a.vehicle, b.tile) and @holds(b.vehicle, a.tile)
}

// Whether one more tile may join these. A tile may always go alone.
fn Model.allows(self, limits: Limits, tiles: [Tile], added: Tile) -> Bool {
  if tiles.is_empty() { return true }
  if tiles.size >= limits.max_tiles { return false }
  max_bytes = limits.max_bytes else return true
  mixed = tiles + [added]
  mixed.all(tile => 13 + 12 * mixed.size + @map[tile].size <= max_bytes)
}

// Whether a need would fit beside just a plan's more urgent repairs.
fn Model.has_room(self, plan: Plan, limits: Limits, need: Repair) -> Bool {
  urgency = @urgencies[need.tile]
  @allows(limits, plan.tiles.filter(tile => @urgencies[tile] > urgency), need.tile)
    and plan.repairs.all(other => @urgencies[other.tile] <= urgency or @fit_together(need, other))
}

// Returns the needs for a new tile that fit beside all of a plan's repairs.
fn Model.needs_that_fit(self, plan: Plan, limits: Limits, tile: Tile) -> List<Repair> {
  if plan.tiles.has(tile) or not @allows(limits, plan.tiles, tile) { return [] }
  @needs_for(tile).filter(need => plan.repairs.all(other => @fit_together(need, other)))
}

fn Model.overdue_tile(self, plan: Plan, limits: Limits, tiles: [Tile]) -> Tile? {
  needs = tiles.flat_map(tile => @needs_that_fit(plan, limits, tile))
  overdue = needs.filter(need => @waits[need.vehicle].passes >= @vehicle_count + @queue.size)
  overdue.sorted_by(need => -@waits[need.vehicle].plans).first()?.tile
}

fn Model.update_waits(edit self, plan: Plan) {
  most_urgent = plan.tiles.filter(tile => @urgencies[tile] == @urgencies[plan.tiles[0]])
  for vehicle in @pictures.keys() {
    if most_urgent != plan.tiles
        and most_urgent.all(tile => @holds(vehicle, tile))
        and @queue.any(tile => @needs(vehicle, tile)) {
      @waits[vehicle].passes += 1
    }
  }

  for edit wait in @waits { wait.plans += 1 }
  for repair in plan.repairs { @waits[repair.vehicle] = Wait {} }
}

fn Model.next_plan(edit self, limits: Limits) -> Plan? {
  if @queue.is_empty() { return none }

  var plan = Plan { tiles: [], repairs: [] }
  for level in @queue.sorted_by(tile => -@urgencies[tile]).chunks_by(tile => @urgencies[tile]) {
    var order = copy level
    if not plan.tiles.is_empty() and @overdue_tile(plan, limits, level) is some(tile) {
      order.insert(0, tile)
    }

    for tile in order {
      served = @needs_that_fit(plan, limits, tile)
      if not served.is_empty() { plan.tiles.push(tile) }
      plan.repairs.extend(served)
    }
  }

  for tile in plan.tiles {
    if @needs_for(tile).all(need => plan.repairs.has(need)) {
      @queue.retain(other => other != tile)
      @queue.push(tile)
    }
  }

  plan.is_over_limit = limits.max_bytes is some(max_bytes) and plan.encode(@map).size > max_bytes
  @update_waits(plan)
  plan
}

type Trial {
  planner: Planner,
  model: Model,
  // How many packets have passed over each need while no other need was more urgent.
  snubs: Map<Repair, Int> = Map(),
  // How many packets have had room for each need since its vehicle was last served.
  missed_chances: Map<Repair, Int> = Map(),
  // The most tiles that have been needed at once.
  longest_queue: Size = 0,
  // The plans take these limits in turn.
  byte_limits: List<Int?> = [none],
  plan_count: Size = 0,
}

fn Trial.new(vehicle_count: Count, tile_count: Count) -> Trial {
  Trial {
    planner: Planner.new(vehicle_count, tile_count),
    model: Model {
      vehicle_count,
      urgencies: List.filled(tile_count, 0),
      waits: List.filled(vehicle_count, Wait {}),
    },
  }
}

fn Trial.reply(edit self, vehicle: Vehicle, take picture: Picture) {
  is_stale = @model.sequences.get(vehicle) is some(last) and picture.sequence <= last
  receipt = @planner.acknowledge(picture.ack(vehicle))
  expect (receipt is :stale) == is_stale
  if not is_stale {
    @model.sequences[vehicle] = picture.sequence
    @model.coverage[vehicle] = Coverage { whole: picture.sequence }
    @model.pictures[vehicle] = picture
  }

  @after_news()
}

fn Model.is_stale_part(self, vehicle: Vehicle, sequence: u64, tiles: Set<Int>) -> Bool {
  newest = @sequences.get(vehicle) else return false
  coverage = @coverage.get(vehicle) else return sequence <= newest
  sequence < newest or tiles.any(tile => coverage.number_of(tile) == sequence)
}

// Sends just the part of a reply that covers `start..end`.
fn Trial.reply_in_part(edit self, vehicle: Vehicle, picture: Picture, start: Tile, end: Count) {
  (ack, tiles) = (picture.ack(vehicle), stretch(start, end))
  (list, _) = runs.find(ack.held.key(), ack.wanted.key(), start, end, Int.max_value())
  receipt = @planner.receive(part_layout.encode(ack, start, end, list))

  is_stale = @model.is_stale_part(vehicle, picture.sequence, tiles)
  expect (receipt is :stale) == is_stale
  if not is_stale {
    @model.sequences[vehicle] = picture.sequence
    for tile in tiles {
      @model.coverage.get_or_insert(vehicle, Coverage {}).parts[tile] = picture.sequence
    }

    edit known =
      @model.pictures.get_or_insert(vehicle, Picture { sequence: 0, held: Set(), wanted: Set() })
    known.held = known.held.difference(tiles).union(picture.held.intersection(tiles))
    known.wanted = known.wanted.difference(tiles).union(picture.wanted.intersection(tiles))
  }

  @after_news()
}

fn Trial.forget(edit self, vehicle: Vehicle) {
  @planner.forget(vehicle)
  _ = @model.coverage.swap_remove(vehicle)
  _ = @model.pictures.swap_remove(vehicle)
  @after_news()
}

fn Trial.restart_numbers(edit self, vehicle: Vehicle) {
  @planner.restart_numbers(vehicle)
  _ = @model.coverage.swap_remove(vehicle)
  _ = @model.sequences.swap_remove(vehicle)
  _ = @model.pictures.swap_remove(vehicle)
  @after_news()
}

fn Trial.after_news(edit self) {
  @model.update_queue()
  @snubs.retain((need, _) => @model.needs(need.vehicle, need.tile))
  @missed_chances.retain((need, _) => @model.needs(need.vehicle, need.tile))
}

fn Trial.set_urgency(edit self, tile: Tile, urgency: u8) {
  @planner.set_urgency(tile, urgency)
  @model.urgencies[tile] = urgency
}

fn Trial.plan(edit self, max_tiles: Int = Int.max_value()) -> ignorable Plan? {
  limits = Limits { max_tiles, max_bytes: @byte_limits[@plan_count % @byte_limits.size] }
  @plan_count += 1
  planned = if limits.max_bytes is some(max_bytes) {
    @planner.next_plan(max_tiles, ByteLimit { max_bytes, map: @model.map })
  } else {
    @planner.next_plan(max_tiles)
  }

  expect planned == @model.next_plan(limits)

  tile_count = @model.urgencies.size
  needs = List.filled_by(tile_count, tile => @model.needs_for(tile)).flat_map(needs => needs)
  expect (planned is none) == needs.is_empty()
  plan = try planned
  if limits.max_bytes is some(max_bytes) and plan.tiles.size > 1 {
    expect plan.encode(@model.map).size <= max_bytes
  }

  // The repairs are exactly the needs that can be met by cancelling all the other ingredients.
  expect Set.of(plan.tiles).size == plan.tiles.size
  expect plan.tiles.all(tile => plan.repairs.any(repair => repair.tile == tile))
  expect Set.of(plan.repairs.map(repair => repair.vehicle)).size == plan.repairs.size
  expect Set.of(plan.repairs) == Set.of(needs.filter(need => {
    plan.tiles.filter(tile => not @model.holds(need.vehicle, tile)) == [need.tile]
  }))

  highest = needs.map(need => @model.urgencies[need.tile]).max()
  expect plan.repairs.any(repair => @model.urgencies[repair.tile] == highest)

  for need in needs {
    if plan.repairs.has(need) {
      @snubs[need] = 0
    } else if @model.urgencies[need.tile] == highest {
      @snubs.increment(need)
      expect @snubs.get(need) is some(count) and count < tile_count
    }
  }

  @longest_queue = max(@longest_queue, @model.queue.size)
  for need in needs {
    if plan.repairs.any(repair => repair.vehicle == need.vehicle) {
      @missed_chances[need] = 0
    } else if @model.has_room(plan, limits, need) {
      @missed_chances.increment(need)
      expect @missed_chances.get(need) is some(count)
        and count < 2 * (@model.vehicle_count + @longest_queue)
    }
  }

  plan
}

fn Trial.compare_knowledge(self) {
  for vehicle in 0..@model.vehicle_count {
    var unheard_count = 0, unconfirmed_count = 0
    for tile in 0..@model.urgencies.size {
      number = @model.coverage.get(vehicle)?.number_of(tile)
      unheard_count += Int(number is none)
      unconfirmed_count += Int(number is none or number != @model.sequences.get(vehicle))
      expect @planner.is_delivered(vehicle, tile) == @model.holds(vehicle, tile)
      expect @planner.is_needed(vehicle, tile) == @model.needs(vehicle, tile)
    }

    expect @planner.unheard_count(vehicle) == unheard_count
    expect @planner.unconfirmed_count(vehicle) == unconfirmed_count
  }
}

fn random_tiles(edit rng: random.Rng, tile_count: Count, share: F64) -> Set<Int> {
  var tiles = Set<Int>()
  for tile in 0..tile_count {
    if rng.chance(share) { tiles.add(tile) }
  }

  tiles
}

// Most replies are newer than the last, and some are late or repeated.
fn Trial.run(edit self, seed: u32, step_count: Int) {
  tile_count = @model.urgencies.size
  var rng = random.new(seed)
  held_share = [0.3, 0.7, 0.9, 0.98][rng.below(4)]
  wanted_share = [0.1, 0.5, 1.0][rng.below(3)]
  for step in 0..step_count {
    vehicle = rng.below(@model.vehicle_count)
    match rng.below(13) {
      0 => if rng.chance(0.5) { @forget(vehicle) } else { @restart_numbers(vehicle) }
      1..=2 => @set_urgency(rng.below(tile_count), [u8(0), 1, 255][rng.below(3)])
      3..=5 => _ = @plan()
      6 => _ = @plan(max_tiles: 1 + rng.below(3))
      else => {
        held = random_tiles(edit rng, tile_count, held_share)
        wanted = random_tiles(edit rng, tile_count, wanted_share)
        @reply(vehicle, Picture { sequence: u64(step + rng.below(12)), held, wanted })
      }
    }
  }

  @compare_knowledge()
}

test "a small, busy fleet keeps the rules and agrees with the plain version" (seed: u32) {
  var trial = Trial.new(1 + Int(seed % 5), 1 + Int(seed % 7))
  trial.run(seed, 150)
}

// Several parts share each number, and they may overlap, disagree or be late.
fn Trial.run_in_parts(edit self, seed: u32, step_count: Int) {
  tile_count = @model.urgencies.size
  var rng = random.new(seed)
  for step in 0..step_count {
    vehicle = rng.below(@model.vehicle_count)
    picture = Picture {
      sequence: u64(step / 16 + rng.below(2)),
      held: random_tiles(edit rng, tile_count, [0.0, 0.7, 0.98, 1.0][rng.below(4)]),
      wanted: random_tiles(edit rng, tile_count, [0.5, 1.0][rng.below(2)]),
    }

    match rng.below(16) {
      0 => if rng.chance(0.5) { @forget(vehicle) } else { @restart_numbers(vehicle) }
      1 => @set_urgency(rng.below(tile_count), u8(rng.below(3)))
      2..=4 => _ = @plan()
      5 => @reply(vehicle, picture)
      else => {
        start = rng.below(tile_count)
        @reply_in_part(vehicle, picture, start, start + 1 + rng.below(tile_count - start))
      }
    }

    if step % 8 == 7 { @compare_knowledge() }
  }
}

test "so does a fleet that replies in parts" (seed: u32) {
  set_time_limit(120s)
  var trial = Trial.new(1 + Int(seed % 4), [1, 5, 9, 70, 130][seed % 5])
  trial.run_in_parts(seed, 64)
}

// Each vehicle wants a tile or two, and seldom replies again, so needs last through many plans.
fn Trial.run_quietly(edit self, seed: u32, fleet_size: Int, plan_count: Int) {
  tile_count = @model.urgencies.size
  var rng = random.new(seed)
  fleet = rng.sample(List.filled_by(@model.vehicle_count, n => Vehicle(n)), fleet_size)
  (news_share, incident_share) = ([0.0, 0.01][rng.below(2)], [0.0, 0.0, 0.3][rng.below(3)])
  limits = List.filled_by(1 + rng.below(3), _ => [1, 2, 3, Int.max_value()][rng.below(4)])
  for tile in 0..tile_count { @set_urgency(tile, [u8(0), 0, 1, 255][rng.below(4)]) }
  for step in 0..plan_count {
    for vehicle in fleet {
      if step > 0 and not rng.chance(news_share) { continue }
      if rng.chance(0.3) { @forget(vehicle) }
      held = random_tiles(edit rng, tile_count, 0.65)
      wanted = random_tiles(edit rng, tile_count, 4.0 / F64(tile_count))
      @reply(vehicle, Picture { sequence: u64(step), held, wanted })
    }

    if rng.chance(incident_share) { @set_urgency(rng.below(tile_count), u8(rng.below(3))) }
    @plan(limits[step % limits.size])
  }
}

test "so does a small fleet that seldom answers" (seed: u32) {
  set_time_limit(120s)
  fleet_size = 4 + Int(seed % 7)
  var trial = Trial.new(fleet_size, 4 + Int(seed % 5))
  trial.run_quietly(seed, fleet_size, plan_count: 150)
}

test "so do a few such vehicles that are scattered over a larger fleet" (seed: u32) {
  set_time_limit(120s)
  var trial = Trial.new(130, 8)
  trial.run_quietly(seed, fleet_size: 12, plan_count: 300)
}

test "so does a fleet or a map that ends at the edge of a word, or just past it" {
  set_time_limit(120s)
  (vehicle_count, tile_count) =
    each((64, 9), (65, 9), (130, 20), (9, 64), (9, 65), (12, 200), (70, 70), (1100, 12))
  var trial = Trial.new(vehicle_count, tile_count)
  trial.run(each(1, 2, 3), 200)
}

// A vehicle wants the whole map or a stretch of it, and may hold tiles outside that too.
fn first_picture(edit rng: random.Rng, tile_count: Count) -> Picture {
  (start, end) = if rng.chance(0.6) {
    (0, tile_count)
  } else {
    (rng.below(tile_count / 2), tile_count - rng.below(tile_count / 2))
  }

  var held = random_tiles(edit rng, tile_count, [0.7, 0.95, 0.99][rng.below(3)])
  if rng.chance(0.7) { held.retain(tile => start <= tile < end) }
  Picture { sequence: 0, held, wanted: Set.of(List.filled_by(end - start, n => start + n)) }
}

test "so does a fleet of citywide and local vehicles, whose replies change a little at a time" {
  set_time_limit(120s)
  (vehicle_count, tile_count) = each((20, 300), (300, 130), (1100, 70))
  var rng = random.new(each(1, 2, 3)), trial = Trial.new(vehicle_count, tile_count)
  fleet = List.filled_by(12, _ => Vehicle(rng.below(vehicle_count)))
  for step in 0..80 {
    vehicle = fleet[rng.below(fleet.size)]
    var picture = trial.model.pictures.get(vehicle) else first_picture(edit rng, tile_count)
    picture.sequence += 1
    for _ in 0..20 { picture.held.add(rng.below(tile_count)) }
    if rng.chance(0.2) {
      dropped = rng.below(tile_count)
      _ = picture.held.swap_remove(dropped)
      if rng.chance(0.5) { _ = picture.wanted.swap_remove(dropped) }
    }

    trial.reply(vehicle, picture)
    trial.set_urgency(rng.below(tile_count), u8(rng.below(3)))
    if step % 2 == 1 { trial.plan(max_tiles: [4, Int.max_value()][rng.below(2)]) }
  }

  trial.compare_knowledge()
}

// The tuned code works on this many tiles at a time.
const chunk_size = 4096

fn stretch(start: Int, end: Int) -> Set<Int> { Set.of(List.filled_by(end - start, n => start + n)) }

// Returns a tile that's at the edge of a chunk or beside one, or now and then anywhere.
fn telling_tile(edit rng: random.Rng, tile_count: Count) -> Tile {
  if rng.chance(0.3) { return rng.below(tile_count) }
  edge = chunk_size * rng.below(tile_count / chunk_size + 2)
  (edge + [-65, -64, -2, -1, 0, 1, 63, 64][rng.below(8)]).clamp(0, tile_count - 1)
}

// A vehicle wants the whole map or a district. It has a few gaps, an outage, and perhaps a hole in
// each word of a long stretch. So its chunks are full, empty, sparse or dense.
fn large_picture(edit rng: random.Rng, tile_count: Count, is_citywide: Bool) -> Picture {
  (a, b) = (telling_tile(edit rng, tile_count), telling_tile(edit rng, tile_count))
  (start, end) = if is_citywide { (0, tile_count) } else { (min(a, b), max(a, b) + 1) }
  var wanted = stretch(start, end), held = copy wanted
  for _ in 0..12 { _ = held.swap_remove(telling_tile(edit rng, tile_count)) }

  outage = telling_tile(edit rng, tile_count)
  for tile in outage..outage + rng.below(130) { _ = held.swap_remove(tile) }
  if rng.chance(0.4) {
    for word in start / 64..min(end / 64 + 1, start / 64 + 140) {
      hole = 64 * word + rng.below(64)
      _ = held.swap_remove(hole)
      if not is_citywide and rng.chance(0.7) { _ = wanted.swap_remove(hole) }
    }
  }

  Picture { sequence: 0, held, wanted }
}

// One repair of each plan is acknowledged. Vehicles move, incidents come and go, and the plans have
// several limits.
fn Trial.mend_large_map(edit self, seed: u32, fleet_size: Int, turn_count: Int) {
  tile_count = @model.urgencies.size
  var rng = random.new(seed)
  citywide_share = [0.0, 0.3, 0.7][seed % 3]
  fleet = List.filled_by(fleet_size, _ => Vehicle(rng.below(@model.vehicle_count)))
  for turn in 0..turn_count {
    if turn % 8 == 7 { @restart_numbers(fleet[rng.below(fleet.size)]) }
    for vehicle in fleet {
      if not @model.pictures.has(vehicle) {
        is_citywide = rng.chance(citywide_share)
        @reply(vehicle, large_picture(edit rng, tile_count, is_citywide))
      }
    }

    incident = telling_tile(edit rng, tile_count)
    urgency = u8(rng.below(3))
    for tile in incident..min(incident + 70, tile_count) { @set_urgency(tile, urgency) }
    for _ in 0..2 {
      plan = @plan(max_tiles: [2, Int.max_value(), Int.max_value()][rng.below(3)]) else continue
      repair = plan.repairs[rng.below(plan.repairs.size)]
      var picture = @model.pictures.get(repair.vehicle) else panic("a needer has replied")
      picture.sequence += 1
      picture.held.add(repair.tile)
      @reply(repair.vehicle, picture)
    }
  }

  @compare_knowledge()
}

test "so does a map that ends at the edge of a chunk, or has several" {
  set_time_limit(120s)
  (vehicle_count, tile_count) = each((8, 4096), (8, 4097), (200, 8192), (130, 13_000))
  var trial = Trial.new(vehicle_count, tile_count)
  trial.mend_large_map(seed: each(0, 1, 2), fleet_size: 8, turn_count: 16)
}

test "so does a map that's larger than the city's" {
  set_time_limit(120s)
  var trial = Trial.new(6, 70_000)
  trial.mend_large_map(seed: each(3, 4), fleet_size: 6, turn_count: 6)
}

test "so do parts that start and end at the edges of chunks" {
  set_time_limit(120s)
  tile_count = 9000
  var rng = random.new(each(1, 2, 3)), trial = Trial.new(3, tile_count)
  for step in 0..24 {
    (a, b) = (telling_tile(edit rng, tile_count), telling_tile(edit rng, tile_count))
    is_citywide = rng.chance(0.6)
    picture = Picture {
      ..large_picture(edit rng, tile_count, is_citywide),
      sequence: u64(step / 4),
    }

    trial.reply_in_part(rng.below(3), picture, min(a, b), max(a, b) + 1)
    if step % 3 == 2 { trial.plan() }
  }

  trial.compare_knowledge()
}

// Packets often end at the limit or a byte past it, and some tiles may be too long even alone.
fn Trial.limit_bytes(edit self, seed: u32) {
  var rng = random.stream(seed, 1)
  @model.map = @model.urgencies.map(_ => rng.bytes(12 * rng.below(6) + rng.below(2)))
  @byte_limits = List.filled_by(1 + rng.below(3), _ => 73 + 12 * rng.below(6))
  if rng.chance(0.3) { @byte_limits.push([64, Int.max_value()][rng.below(2)]) }
  if rng.chance(0.3) { @byte_limits.push(none) }
}

test "so does a busy fleet whose plans have limits in bytes" (seed: u32) {
  set_time_limit(120s)
  var trial = Trial.new(1 + Int(seed % 8), 1 + Int(seed % 11))
  trial.limit_bytes(seed)
  trial.run(seed, 100)
}

test "so does one that has such limits, and seldom answers" (seed: u32) {
  set_time_limit(120s)
  fleet_size = 4 + Int(seed % 7)
  var trial = Trial.new(fleet_size, 4 + Int(seed % 5))
  trial.limit_bytes(seed)
  trial.run_quietly(seed, fleet_size, plan_count: 150)
}

test "a reply's parts, in order, lead to the same plans as the whole reply" (seed: u32) {
  set_time_limit(120s)
  var rng = random.new(seed), whole = Planner.new(4, 300), in_parts = Planner.new(4, 300)
  for step in 0..12 {
    ack = Picture { ..first_picture(edit rng, 300), sequence: u64(step) }.ack(rng.below(4))
    whole.acknowledge(ack)
    for part in ack.encode_parts(300, limit: 64 + rng.below(9)) { in_parts.receive(part.bytes) }

    (tile, urgency) = (rng.below(300), u8(rng.below(2)))
    whole.set_urgency(tile, urgency)
    in_parts.set_urgency(tile, urgency)
    for _ in 0..5 { expect in_parts.next_plan() == whole.next_plan() }
  }
}

test "every fleet of three with a map of three" {
  set_time_limit(120s)
  urgent = each(0..4)
  for world in 0..1 << 9 {
    var trial = Trial.new(3, 3)
    if urgent < 3 { trial.set_urgency(urgent, 1) }
    for vehicle in 0..3 {
      held = Set.of([0, 1, 2].filter(tile => (world >> (3 * vehicle + tile)) & 1 == 1))
      trial.reply(vehicle, Picture { sequence: 0, held, wanted: Set.of([0, 1, 2]) })
    }

    for _ in 0..4 { trial.plan() }
    trial.compare_knowledge()
  }
}
