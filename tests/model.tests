// Runs the planner beside the plain one in model/plain.tests. The two have to agree, and each plan
// has to keep the rules that model/trial.tests checks.
import random
import tilecast { Planner }
import ./model/generators {
  first_reply, limit_bytes, mend_large_map, run_busily, run_gradually, run_in_large_parts,
  run_in_parts, run_quietly,
}
import ./model/plain { Reply }
import ./model/trial { Trial }

test "the planners agree on a small, busy fleet" (seed: u32) {
  var trial = Trial.new(1 + Int(seed % 5), 1 + Int(seed % 7))
  run_busily(edit trial, seed, 150)
}

test "the planners agree on a fleet that replies in parts" (seed: u32) {
  set_time_limit(120s)
  var trial = Trial.new(1 + Int(seed % 4), [1, 5, 9, 70, 130][seed % 5])
  run_in_parts(edit trial, seed, 64)
}

test "the planners agree on a small fleet that seldom answers" (seed: u32) {
  set_time_limit(120s)
  fleet_size = 4 + Int(seed % 7)
  var trial = Trial.new(fleet_size, 4 + Int(seed % 5))
  run_quietly(edit trial, seed, fleet_size, plan_count: 150)
}

test "the planners agree on a few vehicles that seldom answer, scattered over a larger fleet" (
  seed: u32,
) {
  set_time_limit(120s)
  var trial = Trial.new(130, 8)
  run_quietly(edit trial, seed, fleet_size: 12, plan_count: 300)
}

test "the planners agree on a fleet or a map that ends at the edge of a word, or just past it" {
  set_time_limit(120s)
  (vehicle_count, tile_count) =
    each((64, 9), (65, 9), (130, 20), (9, 64), (9, 65), (12, 200), (70, 70), (1100, 12))
  var trial = Trial.new(vehicle_count, tile_count)
  run_busily(edit trial, each(1, 2, 3), 200)
}

test "the planners agree on citywide and local vehicles whose replies change a little at a time" {
  set_time_limit(120s)
  (vehicle_count, tile_count) = each((20, 300), (300, 130), (1100, 70))
  var trial = Trial.new(vehicle_count, tile_count)
  run_gradually(edit trial, seed: each(1, 2, 3))
}

test "the planners agree on a map that ends at the edge of a chunk, or has several" {
  set_time_limit(120s)
  (vehicle_count, tile_count) = each((8, 4096), (8, 4097), (200, 8192), (130, 13_000))
  var trial = Trial.new(vehicle_count, tile_count)
  mend_large_map(edit trial, seed: each(0, 1, 2), fleet_size: 8, turn_count: 16)
}

test "the planners agree on a map that's larger than the city's" {
  set_time_limit(120s)
  var trial = Trial.new(6, 70_000)
  mend_large_map(edit trial, seed: each(3, 4), fleet_size: 6, turn_count: 6)
}

test "the planners agree on parts that start and end at the edges of chunks" {
  set_time_limit(120s)
  var trial = Trial.new(3, 9000)
  run_in_large_parts(edit trial, seed: each(1, 2, 3))
}

test "the planners agree on a busy fleet whose plans have limits in bytes" (seed: u32) {
  set_time_limit(120s)
  var trial = Trial.new(1 + Int(seed % 8), 1 + Int(seed % 11))
  limit_bytes(edit trial, seed)
  run_busily(edit trial, seed, 100)
}

test "the planners agree on a fleet that seldom answers, with limits in bytes" (seed: u32) {
  set_time_limit(120s)
  fleet_size = 4 + Int(seed % 7)
  var trial = Trial.new(fleet_size, 4 + Int(seed % 5))
  limit_bytes(edit trial, seed)
  run_quietly(edit trial, seed, fleet_size, plan_count: 150)
}

test "a reply's parts, in order, lead to the same plans as the whole reply" (seed: u32) {
  set_time_limit(120s)
  var rng = random.new(seed), whole = Planner.new(4, 300), in_parts = Planner.new(4, 300)
  for step in 0..12 {
    ack = Reply { ..first_reply(edit rng, 300), sequence: u64(step) }.ack(rng.below(4))
    whole.acknowledge(ack)
    for part in ack.encode_parts(300, limit: 64 + rng.below(9)) { in_parts.receive(part.bytes) }

    (tile, urgency) = (rng.below(300), u8(rng.below(2)))
    whole.set_urgency(tile, urgency)
    in_parts.set_urgency(tile, urgency)
    for _ in 0..5 { expect in_parts.next_plan() == whole.next_plan() }
  }
}

test "the planners agree on every fleet of three with a map of three" {
  set_time_limit(120s)
  urgent = each(0..4)
  for world in 0..1 << 9 {
    var trial = Trial.new(3, 3)
    if urgent < 3 { trial.set_urgency(urgent, 1) }
    for vehicle in 0..3 {
      held = Set.of([0, 1, 2].filter(tile => (world >> (3 * vehicle + tile)) & 1 == 1))
      trial.reply(vehicle, Reply { sequence: 0, held, wanted: Set.of([0, 1, 2]) })
    }

    for _ in 0..4 { trial.plan() }
    trial.compare_knowledge()
  }
}
