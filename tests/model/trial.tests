// Makes each call on both the planner and the plain one, and expects the same answer. It checks
// each plan against the rules in NOTES.md as well, so that a mistake the two share is still caught.
import tilecast { ByteLimit, Count, Plan, Planner, Repair, Tile, Vehicle }
import ../../radio/part_layout
import ../../radio/runs
import ./plain { Limits, Model, Reply }

pub data Trial {
  planner: Planner,
  model: Model,
  // How many packets have passed over each need while no other need was more urgent.
  snubs: Map<Repair, Int> = Map(),
  // How many packets have had room for each need since its vehicle was last served.
  missed_chances: Map<Repair, Int> = Map(),
  // The most tiles that have been needed at once.
  longest_queue: Size = 0,
  // The plans take these limits in turn.
  byte_limits: List<Int?> = [none],
  plan_count: Size = 0,
}

pub fn Trial.new(vehicle_count: Count, tile_count: Count) -> Trial {
  Trial {
    planner: Planner.new(vehicle_count, tile_count),
    model: Model.new(vehicle_count, tile_count),
  }
}

pub fn Trial.reply(edit self, vehicle: Vehicle, take reply: Reply) {
  receipt = @planner.acknowledge(reply.ack(vehicle))
  expect receipt == @model.acknowledge(vehicle, reply)
  @drop_ended_needs()
}

// Sends just the part of a reply that covers `start..end`.
pub fn Trial.reply_in_part(edit self, vehicle: Vehicle, reply: Reply, start: Tile, end: Count) {
  ack = reply.ack(vehicle)
  (list, _) = runs.find(ack.held.key(), ack.wanted.key(), start, end, Int.max_value())
  receipt = @planner.receive(part_layout.encode(ack, start, end, list))
  expect receipt == @model.acknowledge_part(vehicle, reply, stretch(start, end))
  @drop_ended_needs()
}

pub fn Trial.forget(edit self, vehicle: Vehicle) {
  @planner.forget(vehicle)
  @model.forget(vehicle)
  @drop_ended_needs()
}

pub fn Trial.restart_numbers(edit self, vehicle: Vehicle) {
  @planner.restart_numbers(vehicle)
  @model.restart_numbers(vehicle)
  @drop_ended_needs()
}

fn Trial.drop_ended_needs(edit self) {
  @snubs.retain((need, _) => @model.needs(need.vehicle, need.tile))
  @missed_chances.retain((need, _) => @model.needs(need.vehicle, need.tile))
}

pub fn Trial.set_urgency(edit self, tile: Tile, urgency: u8) {
  @planner.set_urgency(tile, urgency)
  @model.urgencies[tile] = urgency
}

pub fn Trial.plan(edit self, max_tiles: Int = Int.max_value()) -> ignorable Plan? {
  limits = Limits { max_tiles, max_bytes: @byte_limits[@plan_count % @byte_limits.size] }
  @plan_count += 1
  planned = if limits.max_bytes is some(max_bytes) {
    @planner.next_plan(max_tiles, ByteLimit { max_bytes, map: @model.map })
  } else {
    @planner.next_plan(max_tiles)
  }

  expect planned == @model.next_plan(limits)

  tile_count = @model.urgencies.size
  needs = List.filled_by(tile_count, tile => @model.needs_for(tile)).flat_map(needs => needs)
  expect (planned is none) == needs.is_empty()
  plan = try planned
  if limits.max_bytes is some(max_bytes) and plan.tiles.size > 1 {
    expect plan.encode(@model.map).size <= max_bytes
  }

  // The repairs are exactly the needs that can be met by cancelling all the other ingredients.
  expect Set.of(plan.tiles).size == plan.tiles.size
  expect plan.tiles.all(tile => plan.repairs.any(repair => repair.tile == tile))
  expect Set.of(plan.repairs.map(repair => repair.vehicle)).size == plan.repairs.size
  expect Set.of(plan.repairs) == Set.of(needs.filter(need => {
    plan.tiles.filter(tile => not @model.holds(need.vehicle, tile)) == [need.tile]
  }))

  highest = needs.map(need => @model.urgencies[need.tile]).max()
  expect plan.repairs.any(repair => @model.urgencies[repair.tile] == highest)

  for need in needs {
    if plan.repairs.has(need) {
      @snubs[need] = 0
    } else if @model.urgencies[need.tile] == highest {
      @snubs.increment(need)
      expect @snubs.get(need) is some(count) and count < tile_count
    }
  }

  @longest_queue = max(@longest_queue, @model.queue.size)
  for need in needs {
    if plan.repairs.any(repair => repair.vehicle == need.vehicle) {
      @missed_chances[need] = 0
    } else if @model.has_room(plan, limits, need) {
      @missed_chances.increment(need)
      expect @missed_chances.get(need) is some(count)
        and count < 2 * (@model.vehicle_count + @longest_queue)
    }
  }

  plan
}

pub fn Trial.compare_knowledge(self) {
  for vehicle in 0..@model.vehicle_count {
    var unheard_count = 0, unconfirmed_count = 0
    for tile in 0..@model.urgencies.size {
      number = @model.coverage.get(vehicle)?.number_of(tile)
      unheard_count += Int(number is none)
      unconfirmed_count += Int(number is none or number != @model.sequences.get(vehicle))
      expect @planner.is_delivered(vehicle, tile) == @model.holds(vehicle, tile)
      expect @planner.is_needed(vehicle, tile) == @model.needs(vehicle, tile)
    }

    expect @planner.unheard_count(vehicle) == unheard_count
    expect @planner.unconfirmed_count(vehicle) == unconfirmed_count
  }
}

pub fn stretch(start: Int, end: Int) -> Set<Int> {
  Set.of(List.filled_by(end - start, n => start + n))
}
