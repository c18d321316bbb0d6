test "each refusal says what was wrong" {
  expect "{AckError.other_edition(4)}" == "the reply is for edition 4 of the map"
  expect "{AckError.unknown_vehicle(9)}" == "the fleet has no vehicle 9"
  expect "{AckError.unknown_tile(70)}" == "the map has no tile 70"
  expect "{PacketError.other_edition(4)}" == "the packet is for edition 4 of the map"
  expect "{PacketError.unknown_tile(70)}" == "the map has no tile 70"
  expect "{PacketError.wrong_copy(3)}" == "this vehicle's copy of tile 3 differs from the center's"
  expect "{PacketError.unreadable(:damaged)}" == "the message is damaged"
  expect "{FrameError.other_kind}" == "the message is of another kind"
}

test "one packet mends a large fleet whose vehicles each lack a different tile" {
  set_time_limit(120s)
  size = 200
  map = List.filled_by(size, tile => "tile {tile}".into_bytes())
  var planner = Planner.new(size, size)
  var fleet = List.filled_by(size, vehicle => Receiver.new(vehicle, size, first_sequence: 0))
  for edit receiver in fleet {
    for tile, bytes in map { receiver.store(tile, bytes) }
    receiver.discard(receiver.vehicle)
    planner.acknowledge(receiver.next_ack())
  }

  plan = planner.next_plan() else panic("there are needs")
  message = plan.encode(map)
  for edit receiver in fleet {
    tile = receiver.vehicle
    expect receiver.receive(message) == :recovered(tile) and receiver.get(tile) == map[tile][..]
    expect not planner.is_delivered(receiver.vehicle, tile)
    planner.acknowledge(receiver.next_ack())
    expect planner.is_delivered(receiver.vehicle, tile)
  }

  expect planner.next_plan() is none
}
