// The center and its vehicles together, over a radio that loses, repeats, reorders and damages
// messages in both directions.
import random
import tilecast { Ack, FrameError, Planner, Receiver, Tile, Vehicle }

data Message { bytes: List<u8>, is_damaged: Bool }

// The messages that are on their way to one listener.
type Link { in_flight: List<Message> = [] }

fn Link.send(edit self, bytes: [u8], edit rng: random.Rng) {
  for _ in 0..[0, 1, 1, 2][rng.below(4)] {
    var message = Message { bytes, is_damaged: rng.chance(0.1) }
    if message.is_damaged {
      message.bytes[rng.below(bytes.size)] ^= u8(1 + rng.below(255))
    }

    @in_flight.push(message)
  }
}

// The more messages there are on their way, the likelier it is that one arrives.
fn Link.arrival(edit self, edit rng: random.Rng) -> Message? {
  at = rng.below(@in_flight.size + 2)
  if at < @in_flight.size { @in_flight.swap_remove(at) } else { none }
}

type City {
  rng: random.Rng,
  map: List<List<u8>>,
  planner: Planner,
  fleet: List<Receiver>,
  downlinks: List<Link>,
  uplink: Link = Link {},
  // The newest reply from each vehicle that has reached the center.
  heard: Map<Vehicle, Ack> = Map(),
  // The tiles that a vehicle started with a wrong copy of, and hasn't discarded.
  wrong_copies: Set<(Vehicle, Tile)> = Set(),
}

fn City.new(seed: u32) -> City {
  var rng = random.new(seed)
  map = List.filled_by(1 + rng.below(70), _ => rng.bytes(rng.below(40)))
  vehicle_count = 1 + rng.below(6)
  var city = City {
    rng,
    map,
    planner: Planner.new(vehicle_count, map.size),
    fleet: List.filled_by(
      vehicle_count,
      vehicle => Receiver.new(vehicle, map.size, first_sequence: 0),
    ),
    downlinks: List.filled(vehicle_count, Link {}),
  }

  for tile, bytes in map {
    city.planner.set_urgency(tile, u8(city.rng.below(3)))
    for edit receiver in city.fleet {
      if city.rng.chance(0.1) { receiver.set_wanted(tile, false) }
      if city.rng.chance(0.7) {
        receiver.store(tile, bytes)
      } else if city.rng.chance(0.1) {
        receiver.store(tile, concat(["old", bytes]))
        city.wrong_copies.add((receiver.vehicle, tile))
      }
    }
  }

  city
}

fn City.broadcast(edit self) {
  plan = @planner.next_plan() else return
  for repair in plan.repairs {
    expect @heard.get(repair.vehicle) is some(ack)
      and plan.tiles.filter(tile => not ack.held.has(tile)) == [repair.tile]
  }

  message = plan.encode(@map)
  for edit link in @downlinks { link.send(message, edit @rng) }
}

fn City.hear_packet(edit self, vehicle: Vehicle, message: Message) {
  edit receiver = @fleet[vehicle]
  update = receiver.receive(message.bytes) catch error {
    if error is :wrong_copy(tile) {
      expect @wrong_copies.swap_remove((vehicle, tile))
      receiver.discard(tile)
    } else {
      expect message.is_damaged and error == :unreadable(:damaged)
    }

    return
  }

  expect not message.is_damaged
  if update is :recovered(tile) { expect receiver.get(tile) == @map[tile][..] }
}

fn City.hear_reply(edit self, message: Message) {
  if message.is_damaged {
    expect Ack.decode(message.bytes) fails :damaged
    return
  }

  ack = Ack.decode(message.bytes)
  @planner.acknowledge(ack)
  if not (@heard.get(ack.vehicle) is some(newest) and newest.sequence >= ack.sequence) {
    @heard[ack.vehicle] = ack
  }
}

fn City.take_turn(edit self) {
  @broadcast()
  for vehicle in 0..@fleet.size {
    while @downlinks[vehicle].arrival(edit @rng) is some(message) { @hear_packet(vehicle, message) }
    @uplink.send(@fleet[vehicle].next_ack().encode(), edit @rng)
  }

  while @uplink.arrival(edit @rng) is some(message) { @hear_reply(message) }
  for vehicle in 0..@fleet.size {
    for tile in 0..@map.size {
      expect @planner.is_delivered(vehicle, tile)
        == (@heard.get(vehicle) is some(ack) and ack.held.has(tile))
    }
  }
}

fn City.is_mended(self) -> Bool {
  @heard.size == @fleet.size
    and @fleet.all(receiver => receiver.is_complete())
    and @heard.all((_, ack) => ack.held.has_all(ack.wanted))
}

test "every map is mended, even after a vehicle restarts with nothing" (seed: u32) {
  set_time_limit(120s)
  var city = City.new(seed), turns = 0
  for _ in 0..20 { city.take_turn() }
  city.fleet[0] = Receiver.new(0, city.map.size, first_sequence: 1_000_000)
  city.wrong_copies.retain(((vehicle, _)) => vehicle != 0)

  while not city.is_mended() {
    city.take_turn()
    turns += 1
    expect turns < 2000
  }

  expect city.planner.next_plan() is none
}

// Each reply is whole or in parts, with its own limit, and each part takes its own chances.
// Vehicles only gain tiles here, so a late part that overrode newer news would take a delivered
// tile back.
test "every map is mended when parts are lost, repeated, reordered and damaged too" (seed: u32) {
  set_time_limit(120s)
  var rng = random.new(seed), uplink = Link {}, turns = 0
  map = List.filled_by(65 + rng.below(100), _ => rng.bytes(3))
  var planner = Planner.new(3, map.size), delivered = Set<(Vehicle, Tile)>()
  var fleet = List.filled_by(3, vehicle => Receiver.new(vehicle, map.size, first_sequence: 0))
  for edit receiver in fleet {
    for tile, bytes in map {
      if rng.chance(0.9) { receiver.store(tile, bytes) }
    }
  }

  while delivered.size < 3 * map.size {
    packet = planner.next_plan()?.encode(map)
    for edit receiver in fleet {
      if packet is some(message) and rng.chance(0.8) { receiver.receive(message) }
      if rng.chance(0.1) {
        uplink.send(receiver.next_ack().encode(), edit rng)
      } else {
        for part in receiver.next_parts(64 + rng.below(3)) { uplink.send(part.bytes, edit rng) }
      }
    }

    while uplink.arrival(edit rng) is some(message) {
      if message.is_damaged {
        expect planner.receive(message.bytes) fails FrameError(:damaged)
      } else {
        planner.receive(message.bytes)
      }
    }

    for receiver in fleet {
      for tile in 0..map.size {
        if planner.is_delivered(receiver.vehicle, tile) {
          expect receiver.get(tile) == map[tile][..]
          delivered.add((receiver.vehicle, tile))
        } else {
          expect not delivered.has((receiver.vehicle, tile))
        }
      }
    }

    turns += 1
    expect turns < 2000
  }

  expect planner.next_plan() is none
  for vehicle in 0..3 { expect planner.unheard_count(vehicle) == 0 }
}
