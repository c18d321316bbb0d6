// Mends a city's fleet from the first replies to the last gap, with no limit on a packet's
// ingredients and then with a limit of 16, for each way of replying. It prints a digest of all that
// was broadcast, by which two builds can be compared, and logs the times. An argument says how many
// rounds to run, and with `bytes` after it, the limits are in bytes instead.
import bitset { BitSet }
import random { Rng }
import tilecast { Ack, ByteLimit, Count, Plan, Planner, Receiver, Tile, Vehicle }

data Scene { vehicle_count: Count, receiver_count: Count, district_size: Count }

const large_city = Scene { vehicle_count: 1000, receiver_count: 16, district_size: 4096 }
const district_count = 16
const loss = 0.1
const packets_per_reply = 200
const packets_per_incident = 100
const incident_size = 32
const frame_size = 1500

// A reply's parts are either all lost together, just as the whole reply would be, or each by
// itself.
table Replies | title: Str {
  whole       | "whole replies"
  parts       | "parts"
  lone_parts  | "parts lost singly"
}

data Limits { max_tiles: Int = Int.max_value(), max_bytes: Int? = none }

fn Scene.tile_count(self) -> Count { district_count * @district_size }

data Run { start: Int, end: Int }

fn Run.size(self) -> Int { @end - @start }

fn Run.random_part(self, size: Int, edit rng: Rng) -> Run {
  start = @start + rng.below(@size())
  Run { start, end: min(start + size, @end) }
}

// A vehicle lacks from 0.1% to 10% of what it wants. Half of its gaps are single tiles, and half
// are runs that were lost to its whole district, of which it missed about every other one.
fn first_picture(scene: Scene, vehicle: Vehicle, edit rng: Rng) -> Ack {
  district = rng.below(district_count)
  is_local = vehicle % 4 == 3
  area = if is_local {
    Run { start: district * scene.district_size, end: (district + 1) * scene.district_size }
  } else {
    Run { start: 0, end: scene.tile_count() }
  }

  var wanted = BitSet.new()
  _ = wanted.add_range(area.start, area.end)
  var held = copy wanted, outages = random.stream(district, Int(is_local)), gaps = 0
  goal = (F64(area.size()) * 0.001 * F64(100).pow(rng.float())).to_int_clamped(1, area.size())
  while gaps < goal {
    is_outage = gaps < goal / 2
    run = if is_outage {
      area.random_part(4 + outages.below(60), edit outages)
    } else {
      area.random_part(1, edit rng)
    }

    if is_outage and rng.chance(0.5) { continue }
    for tile in run.start..min(run.end, run.start + goal - gaps) { gaps += Int(held.remove(tile)) }
  }

  Ack { vehicle, sequence: 0, held, wanted }
}

fn receiver_of(picture: Ack, map: [List<u8>]) -> Receiver {
  var receiver = Receiver.new(picture.vehicle, map.size, first_sequence: 0)
  for tile, bytes in map {
    if picture.held.has(tile) { receiver.store(tile, bytes) }
    if not picture.wanted.has(tile) { receiver.set_wanted(tile, false) }
  }

  receiver
}

// The first few vehicles are real receivers. The rest are only pictures, which gain the tiles that
// plans mean for them.
type City {
  rng: Rng,
  replies: Replies,
  planner: Planner,
  pictures: List<Ack>,
  receivers: List<Receiver>,
  incidents: Deque<Run> = Deque(),
  packet_count: Int = 0,
  repair_count: Int = 0,
  reply_bytes: Int = 0,
  longest_packet: Size = 0,
  digest: u64 = 0,
}

fn City.new(scene: Scene, map: [List<u8>], seed: Int, replies: Replies) -> City {
  var rng = random.new(seed)
  pictures = List.filled_by(scene.vehicle_count, vehicle => first_picture(scene, vehicle, edit rng))
  receivers = pictures[..scene.receiver_count].map(picture => receiver_of(picture, map))
  City { rng, replies, planner: Planner.new(scene.vehicle_count, map.size), pictures, receivers }
}

// About one tile in fifty is part of an incident. The oldest incident ends as a new one starts.
fn City.change_incidents(edit self) {
  if @incidents.pop_front() is some(ended) {
    for tile in ended.start..ended.end { @planner.set_urgency(tile, 0) }
  }

  while 50 * incident_size * @incidents.size < @planner.tile_count {
    incident = Run { start: 0, end: @planner.tile_count }.random_part(incident_size, edit @rng)
    urgency = u8(1 + @rng.below(3))
    for tile in incident.start..incident.end { @planner.set_urgency(tile, urgency) }
    @incidents.push_back(incident)
  }
}

fn City.reply(edit self, vehicle: Vehicle) {
  if @replies is :whole { @reply_whole(vehicle) } else { @reply_in_parts(vehicle) }
}

fn City.reply_whole(edit self, vehicle: Vehicle) {
  message = if vehicle < @receivers.size {
    @receivers[vehicle].next_ack().encode()
  } else {
    @pictures[vehicle].sequence += 1
    @pictures[vehicle].encode()
  }

  @reply_bytes += message.size
  if not @rng.chance(loss) { @planner.acknowledge(Ack.decode(message)) }
}

fn City.reply_in_parts(edit self, vehicle: Vehicle) {
  reply = if vehicle < @receivers.size {
    @receivers[vehicle].next_parts(frame_size)
  } else {
    @pictures[vehicle].sequence += 1
    @pictures[vehicle].encode_parts(@planner.tile_count, frame_size)
  }

  var is_lost = false
  for n, part in reply {
    if n == 0 or @replies is :lone_parts { is_lost = @rng.chance(loss) }
    @reply_bytes += part.bytes.size
    if not is_lost { @planner.receive(part.bytes) }
  }
}

fn City.broadcast(edit self, plan: Plan, map: [List<u8>]) {
  if plan.is_over_limit { panic("a plan is over its limit") }
  message = plan.encode(map)
  for edit receiver in @receivers {
    if not @rng.chance(loss) { receiver.receive(message) }
  }

  for repair in plan.repairs {
    if not @rng.chance(loss) { @pictures[repair.vehicle].held.add(repair.tile) }
    @digest = 31 *% @digest +% u64(repair.vehicle)
  }

  @digest = 31 *% @digest +% u64(message.load_le32(message.size - 4))
  @packet_count += 1
  @longest_packet = max(@longest_packet, message.size)
  @repair_count += plan.repairs.size
}

fn City.has_heard_everyone(self) -> Bool {
  @pictures.all(picture => @planner.unconfirmed_count(picture.vehicle) == 0)
}

fn City.mend(edit self, map: [List<u8>], limits: Limits) {
  for vehicle in 0..@pictures.size { @reply(vehicle) }

  byte_limit = limits.max_bytes.map(max_bytes => ByteLimit { max_bytes, map })
  var turn = 0, reply_count = 0
  loop {
    if turn % packets_per_incident == 0 { @change_incidents() }
    if @planner.next_plan(limits.max_tiles, byte_limit) is some(plan) {
      @broadcast(plan, map)
    } else if @has_heard_everyone() {
      break
    }

    turn += 1
    while packets_per_reply * reply_count < turn * @pictures.size {
      @reply(@rng.below(@pictures.size))
      reply_count += 1
    }
  }

  if not @receivers.all(receiver => receiver.is_complete()) { panic("a receiver still has a gap") }
  if not @pictures[@receivers.size..].all(picture => picture.held.has_all(picture.wanted)) {
    panic("a vehicle still has a gap")
  }
}

fn new_map(scene: Scene) -> List<List<u8>> {
  var rng = random.new(0)
  List.filled_by(scene.tile_count(), _ => rng.bytes(200 + rng.below(1201)))
}

fn run(map: [List<u8>], seed: Int, replies: Replies, name: Str, limits: Limits) {
  start = Clock.monotonic()
  var city = City.new(large_city, map, seed, replies)
  ready = Clock.monotonic()
  city.mend(map, limits)
  mend_time = Clock.monotonic() - ready

  Log.line("set up in {(ready - start).ms()} ms, mended in {mend_time.ms()} ms")
  Console.print("{replies.title}, {name}: {city.reply_bytes} bytes of replies")
  Console.print("  {city.packet_count} packets, {city.repair_count} repairs, {city.digest.hex(16)}")
  if limits.max_bytes is not none {
    Console.print("  the longest has {city.longest_packet} bytes")
  }
}

fn run_with_ingredient_limits(map: [List<u8>], seed: Int) {
  for (name, max_tiles) in [("no limit", Int.max_value()), ("limit 16", 16)] {
    for replies in Replies.all { run(map, seed, replies, name, Limits { max_tiles }) }
  }
}

fn run_with_byte_limits(map: [List<u8>], seed: Int) {
  for replies in Replies.all {
    run(map, seed, replies, "{frame_size} bytes", Limits { max_bytes: frame_size })
  }

  // No packet comes near this limit, so it should change nothing.
  run(map, seed, :whole, "1000000 bytes", Limits { max_bytes: 1_000_000 })
}

fn main() {
  args = Env.args()
  round_count = args.first()?.to_int() else 1
  map = new_map(large_city)
  for round in 0..round_count {
    if args is [_, "bytes"] {
      run_with_byte_limits(map, round)
    } else {
      run_with_ingredient_limits(map, round)
    }
  }
}
