// A center mends the maps of twelve vehicles over a radio that loses a fifth of its messages in
// each direction. It does that twice, to compare mixed packets with sending one tile at a time.
import random
import tilecast { Ack, Plan, Planner, Receiver, Tile }

const vehicle_count = 12
const tile_count = 100
const loss = 0.2

// The tiles around a fire, which everyone should get first.
const urgent_tiles: List<Tile> = [44, 45, 54, 55]

// Each vehicle got most of the tiles when the whole map was first broadcast.
fn new_fleet(map: [List<u8>], edit rng: random.Rng) -> List<Receiver> {
  List.filled_by(vehicle_count, vehicle => {
    // The time is above any number that the vehicle sent before it restarted.
    var receiver = Receiver.new(vehicle, tile_count, first_sequence: u64(Clock.now().micros()))
    for tile, bytes in map {
      if not rng.chance(loss) { receiver.store(tile, bytes) }
    }

    receiver
  })
}

// What a vehicle does with a broadcast. It returns its reply.
fn on_broadcast(edit receiver: Receiver, message: [u8]) -> List<u8> {
  _ = receiver.receive(message) catch error {
    Log.line("vehicle {receiver.vehicle} refused a packet: {error}")
    if error is :wrong_copy(tile) { receiver.discard(tile) }
  }

  receiver.next_ack().encode()
}

// What the center does with a reply.
fn on_reply(edit planner: Planner, message: [u8]) {
  _ = planner.acknowledge(Ack.decode(message)) catch error {
    Log.line("the center refused a reply: {error}")
  }
}

// Each vehicle that hears a packet replies to it.
fn broadcast(message: [u8], edit fleet: [Receiver], edit planner: Planner, edit rng: random.Rng) {
  for edit receiver in fleet {
    if rng.chance(loss) { continue }
    reply = on_broadcast(edit receiver, message)
    if not rng.chance(loss) { on_reply(edit planner, reply) }
  }
}

// Returns every plan that was broadcast.
fn mend(map: [List<u8>], max_tiles: Int) -> List<Plan> {
  var rng = random.new(112)
  var fleet = new_fleet(map, edit rng)
  var planner = Planner.new(vehicle_count, tile_count)
  for tile in urgent_tiles { planner.set_urgency(tile, 1) }

  var plans = List<Plan>()
  loop {
    if planner.next_plan(max_tiles) is some(plan) {
      broadcast(plan.encode(map), edit fleet, edit planner, edit rng)
      plans.push(plan)
    } else if fleet.all(receiver => planner.unconfirmed_count(receiver.vehicle) == 0) {
      break
    } else {
      // Having no plan isn't enough to stop, since the center can't plan for gaps that it hasn't
      // heard of. At first, that's all of them.
      for edit receiver in fleet { on_reply(edit planner, receiver.next_ack().encode()) }
    }
  }

  for receiver in fleet {
    for tile, bytes in map {
      if receiver.get(tile) != bytes[..] { panic("vehicle {receiver.vehicle} lacks tile {tile}") }
    }
  }

  plans
}

fn describe(plan: Plan) -> Text {
  names = plan.tiles.map(tile => if urgent_tiles.has(tile) { "{tile}!" } else { "{tile}" })
  "{names.join(" ^ ").pad_end(32)} for {plan.repairs.size.with_noun("vehicle", "vehicles")}"
}

fn main() {
  map = List.filled_by(tile_count, tile => "Streets and hydrants of block {tile}".into_bytes())
  mixed = mend(map, max_tiles: 16)
  plain = mend(map, max_tiles: 1)

  Console.print("The first packets (! marks an urgent tile):")
  for plan in mixed.first_items(8) { Console.print("  {describe(plan)}") }
  Console.print("Every map was whole after {mixed.size} packets.")
  Console.print("One tile at a time, it took {plain.size}.")
}
