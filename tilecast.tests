import ./tests/town { Town }

test "each refusal says what was wrong" {
  expect "{AckError.other_edition(4)}" == "the reply is for edition 4 of the map"
  expect "{AckError.unknown_vehicle(9)}" == "the fleet has no vehicle 9"
  expect "{AckError.unknown_tile(70)}" == "the map has no tile 70"
  expect "{PacketError.other_edition(4)}" == "the packet is for edition 4 of the map"
  expect "{PacketError.unknown_tile(70)}" == "the map has no tile 70"
  expect "{PacketError.wrong_copy(3)}" == "this vehicle's copy of tile 3 differs from the center's"
  expect "{PacketError.unreadable(:damaged)}" == "the message is damaged"
  expect "{FrameError.other_kind}" == "the message is of another kind"
}

test "one packet mends a large fleet whose vehicles each lack a different tile" {
  set_time_limit(120s)
  var town = Town.new(List.filled_by(200, tile => "tile {tile}".into_bytes()))
  plan = town.planner.next_plan() else panic("there are needs")
  message = plan.encode(town.map)
  for edit receiver in town.fleet {
    tile = receiver.vehicle
    expect receiver.receive(message) == :recovered(tile)
      and receiver.get(tile) == town.map[tile][..]
    expect not town.planner.is_delivered(receiver.vehicle, tile)
    town.planner.acknowledge(receiver.next_ack())
    expect town.planner.is_delivered(receiver.vehicle, tile)
  }

  expect town.planner.next_plan() is none
}

test "a vehicle that discards a wrong copy of a tile that it doesn't want is mended without it" {
  map = ["harbor", "old town"].map(name => copy name.bytes)
  var planner = Planner.new(2, 2)
  var fleet = List.filled_by(2, vehicle => Receiver.new(vehicle, 2, first_sequence: 0))
  fleet[0].set_wanted(0, false)
  fleet[0].store(0, "harbot".bytes)
  fleet[1].store(1, map[1])
  for edit receiver in fleet { planner.acknowledge(receiver.next_ack()) }

  mixed = planner.next_plan() else panic("both tiles are needed")
  expect mixed.tiles == [1, 0]
  expect fleet[0].receive(mixed.encode(map)) fails :wrong_copy(0)
  fleet[0].discard(0)
  expect fleet[0].receive(mixed.encode(map)) == :too_many_missing

  planner.acknowledge(fleet[0].next_ack())
  alone = planner.next_plan() else panic("both tiles are still needed")
  expect alone.tiles == [1] and alone.repairs == [Repair { vehicle: 0, tile: 1 }]
  expect fleet[0].receive(alone.encode(map)) == :recovered(1)
  expect fleet[0].is_complete() and not fleet[0].holds(0)
}
