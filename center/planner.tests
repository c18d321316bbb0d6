import bitset { BitSet }

fn reply(vehicle: Vehicle, held: [Size], wanted: [Size], sequence: u64 = 0) -> Ack {
  Ack { vehicle, sequence, held: BitSet.of(held), wanted: BitSet.of(wanted) }
}

test "a vehicle needs what it wants and doesn't hold" {
  var planner = Planner.new(2, 3)
  expect planner.acknowledge(reply(0, held: [0], wanted: [0, 1])) == :applied
  expect [0, 1, 2].map(tile => planner.is_delivered(0, Tile(tile))) == [true, false, false]
  expect [0, 1, 2].map(tile => planner.is_needed(0, Tile(tile))) == [false, true, false]
  expect not planner.is_needed(1, 1) and not planner.is_delivered(1, 0)
}

test "a newer reply can take a tile back, and a late or repeated one can't" {
  var planner = Planner.new(1, 1)
  planner.acknowledge(reply(0, held: [0], wanted: [0], sequence: 5))
  expect planner.acknowledge(reply(0, held: [], wanted: [0], sequence: each(4, 5))) == :stale
  expect planner.is_delivered(0, 0)
  expect planner.acknowledge(reply(0, held: [], wanted: [0], sequence: 6)) == :applied
  expect planner.is_needed(0, 0) and not planner.is_delivered(0, 0)
}

test "a reply from another fleet or another map is refused" {
  var planner = Planner.new(2, 3)
  expect planner.acknowledge(reply(2, held: [], wanted: [])) fails :unknown_vehicle(2)
  expect planner.acknowledge(reply(1, held: [0, 3], wanted: [])) fails :unknown_tile(3)
  expect planner.acknowledge(reply(1, held: [0], wanted: [70])) fails :unknown_tile(70)
  expect planner.last_sequence(1) is none
}

test "a vehicle that was forgotten can start its numbers again" {
  var planner = Planner.new(1, 2)
  planner.acknowledge(reply(0, held: [0], wanted: [1], sequence: 9))
  planner.forget(0)
  expect not planner.is_delivered(0, 0) and not planner.is_needed(0, 1)
  expect planner.acknowledge(reply(0, held: [], wanted: [1], sequence: 0)) == :applied
}
