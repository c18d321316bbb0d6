// The ways in which a seed drives a trial, and the replies that they make up.
import random
import tilecast { Count, Tile, Vehicle }
import ./plain { Reply }
import ./trial { Trial, stretch }

// Most replies are newer than the last, and some are late or repeated.
pub fn run_busily(edit trial: Trial, seed: u32, step_count: Int) {
  tile_count = trial.model.urgencies.size
  var rng = random.new(seed)
  held_share = [0.3, 0.7, 0.9, 0.98][rng.below(4)]
  wanted_share = [0.1, 0.5, 1.0][rng.below(3)]
  for step in 0..step_count {
    vehicle = rng.below(trial.model.vehicle_count)
    match rng.below(13) {
      0 => if rng.chance(0.5) { trial.forget(vehicle) } else { trial.restart_numbers(vehicle) }
      1..=2 => trial.set_urgency(rng.below(tile_count), [u8(0), 1, 255][rng.below(3)])
      3..=5 => _ = trial.plan()
      6 => _ = trial.plan(max_tiles: 1 + rng.below(3))
      else => {
        held = random_tiles(edit rng, tile_count, held_share)
        wanted = random_tiles(edit rng, tile_count, wanted_share)
        trial.reply(vehicle, Reply { sequence: u64(step + rng.below(12)), held, wanted })
      }
    }
  }

  trial.compare_knowledge()
}

// Several parts share each number, and they may overlap, disagree or be late.
pub fn run_in_parts(edit trial: Trial, seed: u32, step_count: Int) {
  tile_count = trial.model.urgencies.size
  var rng = random.new(seed)
  for step in 0..step_count {
    vehicle = rng.below(trial.model.vehicle_count)
    reply = Reply {
      sequence: u64(step / 16 + rng.below(2)),
      held: random_tiles(edit rng, tile_count, [0.0, 0.7, 0.98, 1.0][rng.below(4)]),
      wanted: random_tiles(edit rng, tile_count, [0.5, 1.0][rng.below(2)]),
    }

    match rng.below(16) {
      0 => if rng.chance(0.5) { trial.forget(vehicle) } else { trial.restart_numbers(vehicle) }
      1 => trial.set_urgency(rng.below(tile_count), u8(rng.below(3)))
      2..=4 => _ = trial.plan()
      5 => trial.reply(vehicle, reply)
      else => {
        start = rng.below(tile_count)
        trial.reply_in_part(vehicle, reply, start, start + 1 + rng.below(tile_count - start))
      }
    }

    if step % 8 == 7 { trial.compare_knowledge() }
  }
}

// Each vehicle wants a tile or two, and seldom replies again, so needs last through many plans.
pub fn run_quietly(edit trial: Trial, seed: u32, fleet_size: Int, plan_count: Int) {
  tile_count = trial.model.urgencies.size
  var rng = random.new(seed)
  fleet = rng.sample(List.filled_by(trial.model.vehicle_count, n => Vehicle(n)), fleet_size)
  (news_share, incident_share) = ([0.0, 0.01][rng.below(2)], [0.0, 0.0, 0.3][rng.below(3)])
  limits = List.filled_by(1 + rng.below(3), _ => [1, 2, 3, Int.max_value()][rng.below(4)])
  for tile in 0..tile_count { trial.set_urgency(tile, [u8(0), 0, 1, 255][rng.below(4)]) }
  for step in 0..plan_count {
    for vehicle in fleet {
      if step > 0 and not rng.chance(news_share) { continue }
      if rng.chance(0.3) { trial.forget(vehicle) }
      held = random_tiles(edit rng, tile_count, 0.65)
      wanted = random_tiles(edit rng, tile_count, 4.0 / F64(tile_count))
      trial.reply(vehicle, Reply { sequence: u64(step), held, wanted })
    }

    if rng.chance(incident_share) { trial.set_urgency(rng.below(tile_count), u8(rng.below(3))) }
    trial.plan(limits[step % limits.size])
  }
}

// Twelve of the vehicles reply, each time with a few more tiles, and now and then one less.
pub fn run_gradually(edit trial: Trial, seed: u32) {
  (vehicle_count, tile_count) = (trial.model.vehicle_count, trial.model.urgencies.size)
  var rng = random.new(seed)
  fleet = List.filled_by(12, _ => Vehicle(rng.below(vehicle_count)))
  for step in 0..80 {
    vehicle = fleet[rng.below(fleet.size)]
    var reply = trial.model.replies.get(vehicle) else first_reply(edit rng, tile_count)
    reply.sequence += 1
    for _ in 0..20 { reply.held.add(rng.below(tile_count)) }
    if rng.chance(0.2) {
      dropped = rng.below(tile_count)
      _ = reply.held.swap_remove(dropped)
      if rng.chance(0.5) { _ = reply.wanted.swap_remove(dropped) }
    }

    trial.reply(vehicle, reply)
    trial.set_urgency(rng.below(tile_count), u8(rng.below(3)))
    if step % 2 == 1 { trial.plan(max_tiles: [4, Int.max_value()][rng.below(2)]) }
  }

  trial.compare_knowledge()
}

// One repair of each plan is acknowledged. Vehicles move, incidents come and go, and the plans have
// several limits.
pub fn mend_large_map(edit trial: Trial, seed: u32, fleet_size: Int, turn_count: Int) {
  tile_count = trial.model.urgencies.size
  var rng = random.new(seed)
  citywide_share = [0.0, 0.3, 0.7][seed % 3]
  fleet = List.filled_by(fleet_size, _ => Vehicle(rng.below(trial.model.vehicle_count)))
  for turn in 0..turn_count {
    if turn % 8 == 7 { trial.restart_numbers(fleet[rng.below(fleet.size)]) }
    for vehicle in fleet {
      if not trial.model.replies.has(vehicle) {
        is_citywide = rng.chance(citywide_share)
        trial.reply(vehicle, large_reply(edit rng, tile_count, is_citywide))
      }
    }

    incident = telling_tile(edit rng, tile_count)
    urgency = u8(rng.below(3))
    for tile in incident..min(incident + 70, tile_count) { trial.set_urgency(tile, urgency) }
    for _ in 0..2 {
      plan =
        trial.plan(max_tiles: [2, Int.max_value(), Int.max_value()][rng.below(3)]) else continue
      repair = plan.repairs[rng.below(plan.repairs.size)]
      var reply = trial.model.replies.get(repair.vehicle) else panic("a needer has replied")
      reply.sequence += 1
      reply.held.add(repair.tile)
      trial.reply(repair.vehicle, reply)
    }
  }

  trial.compare_knowledge()
}

// Each part starts and ends at a telling tile, and four in a row share a number.
pub fn run_in_large_parts(edit trial: Trial, seed: u32) {
  tile_count = trial.model.urgencies.size
  var rng = random.new(seed)
  for step in 0..24 {
    (a, b) = (telling_tile(edit rng, tile_count), telling_tile(edit rng, tile_count))
    is_citywide = rng.chance(0.6)
    reply = Reply { ..large_reply(edit rng, tile_count, is_citywide), sequence: u64(step / 4) }

    trial.reply_in_part(rng.below(trial.model.vehicle_count), reply, min(a, b), max(a, b) + 1)
    if step % 3 == 2 { trial.plan() }
  }

  trial.compare_knowledge()
}

// Packets often end at the limit or a byte past it, and some tiles may be too long even alone.
pub fn limit_bytes(edit trial: Trial, seed: u32) {
  var rng = random.stream(seed, 1)
  trial.model.map = trial.model.urgencies.map(_ => rng.bytes(12 * rng.below(6) + rng.below(2)))
  trial.byte_limits = List.filled_by(1 + rng.below(3), _ => 73 + 12 * rng.below(6))
  if rng.chance(0.3) { trial.byte_limits.push([64, Int.max_value()][rng.below(2)]) }
  if rng.chance(0.3) { trial.byte_limits.push(none) }
}

fn random_tiles(edit rng: random.Rng, tile_count: Count, share: F64) -> Set<Int> {
  var tiles = Set<Int>()
  for tile in 0..tile_count {
    if rng.chance(share) { tiles.add(tile) }
  }

  tiles
}

// A vehicle wants the whole map or a stretch of it, and may hold tiles outside that too.
pub fn first_reply(edit rng: random.Rng, tile_count: Count) -> Reply {
  (start, end) = if rng.chance(0.6) {
    (0, tile_count)
  } else {
    (rng.below(tile_count / 2), tile_count - rng.below(tile_count / 2))
  }

  var held = random_tiles(edit rng, tile_count, [0.7, 0.95, 0.99][rng.below(3)])
  if rng.chance(0.7) { held.retain(tile => start <= tile < end) }
  Reply { sequence: 0, held, wanted: Set.of(List.filled_by(end - start, n => start + n)) }
}

// The tuned code works on this many tiles at a time.
const chunk_size = 4096

// Returns a tile that's at the edge of a chunk or beside one, or now and then anywhere.
fn telling_tile(edit rng: random.Rng, tile_count: Count) -> Tile {
  if rng.chance(0.3) { return rng.below(tile_count) }
  edge = chunk_size * rng.below(tile_count / chunk_size + 2)
  (edge + [-65, -64, -2, -1, 0, 1, 63, 64][rng.below(8)]).clamp(0, tile_count - 1)
}

// A vehicle wants the whole map or a district. It has a few gaps, an outage, and perhaps a hole in
// each word of a long stretch. So its chunks are full, empty, sparse or dense.
fn large_reply(edit rng: random.Rng, tile_count: Count, is_citywide: Bool) -> Reply {
  (a, b) = (telling_tile(edit rng, tile_count), telling_tile(edit rng, tile_count))
  (start, end) = if is_citywide { (0, tile_count) } else { (min(a, b), max(a, b) + 1) }
  var wanted = stretch(start, end), held = copy wanted
  for _ in 0..12 { _ = held.swap_remove(telling_tile(edit rng, tile_count)) }

  outage = telling_tile(edit rng, tile_count)
  for tile in outage..outage + rng.below(130) { _ = held.swap_remove(tile) }
  if rng.chance(0.4) {
    for word in start / 64..min(end / 64 + 1, start / 64 + 140) {
      hole = 64 * word + rng.below(64)
      _ = held.swap_remove(hole)
      if not is_citywide and rng.chance(0.7) { _ = wanted.swap_remove(hole) }
    }
  }

  Reply { sequence: 0, held, wanted }
}
