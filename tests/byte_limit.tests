// Plans that keep to a limit in bytes.
import sim
import tasks
import tilecast { ByteLimit, Edition, Plan, Planner, Repair, Tile, Vehicle }
import ./messages { reply }
import ./town { Town }

fn town_of(tile_sizes: [Size], edition: Edition = 0) -> Town {
  Town.new(List.filled_by(tile_sizes.size, n => List.filled(tile_sizes[n], u8(1 + n))), edition)
}

fn Town.plan(edit self, max_bytes: Int, max_tiles: Int = Int.max_value()) -> Plan {
  @planner.next_plan(max_tiles, ByteLimit { max_bytes, map: @map }) else panic("a tile is needed")
}

// Returns the next plan's tiles, and how many bytes its packet has.
fn Town.packet(edit self, max_bytes: Int, max_tiles: Int = Int.max_value()) -> (List<Tile>, Int) {
  plan = @plan(max_bytes, max_tiles)
  (plan.tiles, plan.encode(@map).size)
}

fn Town.acknowledge(edit self, vehicle: Vehicle) {
  @fleet[vehicle].store(vehicle, @map[vehicle])
  @planner.acknowledge(@fleet[vehicle].next_ack())
}

const one_long_tile: List<Size> = [100, 100, 1460, 100]

test "a packet may be exactly as long as the limit, and no longer" {
  var town = town_of([100, 100, 100, 100])
  expect town.packet(161) == ([0, 1, 2, 3], 161)
  expect town.packet(160) == ([0, 1, 2], 149)
  expect town.packet(160) == ([3, 0, 1], 149)
}

test "a tile that's too long is passed over, and keeps its place in line" {
  var town = town_of(one_long_tile)
  first = town.plan(1500)
  expect first.tiles == [0, 1, 3] and first.encode(town.map).size == 149
  expect first.repairs.map(repair => repair.vehicle) == [0, 1, 3]

  second = town.plan(1500)
  message = second.encode(town.map)
  expect second.tiles == [2, 0] and message.size == 1497
  for tile in second.tiles {
    expect town.fleet[tile].receive(message) == :recovered(tile)
    expect town.fleet[tile].get(tile) == town.map[tile][..]
  }

  expect town.plan(1500).tiles == [1, 3, 0]
}

test "both limits apply, and they may differ from one plan to the next" {
  var town = town_of(one_long_tile)
  expect town.plan(1500, max_tiles: 2).tiles == [0, 1]
  expect town.packet(1509, max_tiles: 3) == ([2, 3, 0], 1509)

  plan = town.planner.next_plan() else panic("a tile is needed")
  expect plan.tiles == [1, 2, 3, 0] and plan.encode(town.map).size == 1521
}

test "an overdue vehicle's tile waits until the more urgent ones leave it enough bytes" {
  var town = town_of(one_long_tile)
  for tile in 0..2 { town.planner.set_urgency(tile, 9) }
  for _ in 0..100 { expect town.plan(1500).tiles == [0, 1, 3] }

  town.acknowledge(1)
  expect town.plan(1500).tiles == [0, 2]
  expect town.plan(1500).tiles == [0, 3]
  expect town.plan(1500).tiles == [0, 2]
}

test "an overdue vehicle whose tile is too long doesn't hold up another that's overdue" {
  map = one_long_tile.map(size => List.filled(size, u8(0)))
  var planner = Planner.new(5, 4)
  planner.set_urgency(0, 1)
  planner.acknowledge(reply(0, held: [1, 2, 3], wanted: [0]))
  planner.acknowledge(reply(1, held: [0], wanted: [1]))
  planner.acknowledge(reply(2, held: [], wanted: [1]))
  planner.acknowledge(reply(3, held: [0], wanted: [2]))
  planner.acknowledge(reply(4, held: [0], wanted: [3]))

  // Nobody answers. Tile 1 is only ever partly served, so it keeps its place ahead of tile 3, and
  // tile 2 is a byte too long to go beside tile 0.
  var wait = 0
  for _ in 0..200 {
    tiles = planner.next_plan(byte_limit: ByteLimit { max_bytes: 1496, map })?.tiles
    expect tiles == [0, 1] or tiles == [0, 3]
    wait = if tiles == [0, 3] { 0 } else { wait + 1 }
    expect wait < 2 * (5 + 4)
  }
}

fn panics(planner: Planner, max_bytes: Int, tile_count: Size) -> Bool {
  map = List.filled(tile_count, List.filled(100, u8(0)))
  tasks.isolated(() => {
    var spare = copy planner
    _ = spare.next_plan(byte_limit: ByteLimit { max_bytes, map })
    false
  }) catch _ {
    true
  }
}

test "a limit below 64 panics, and so does another map, whether or not anything is needed" {
  sim.allow_panics(2)
  var town = town_of(one_long_tile)
  if each(true, false) {
    for vehicle in 0..4 { town.acknowledge(vehicle) }
  }

  expect not panics(town.planner, max_bytes: 64, tile_count: 4)
  expect panics(town.planner, max_bytes: 63, tile_count: 4)
  expect panics(town.planner, max_bytes: 1500, tile_count: each(3, 5))
}

test "there's no plan once every tile is acknowledged" {
  var town = town_of(one_long_tile)
  for vehicle in 0..4 { town.acknowledge(vehicle) }
  expect town.planner.next_plan(byte_limit: ByteLimit { max_bytes: 1500, map: town.map }) is none
}

test "empty tiles still take room in the header" {
  var town = town_of([0, 0, 0, 0, 0])
  expect town.packet(64) == ([0, 1, 2, 3], 61)
  expect town.packet(64) == ([4, 0, 1, 2], 61)
}

test "a tile that's too long even alone goes out in its turn, and is never mixed" {
  var town = town_of([100, 1476, 0, 1475])
  for _ in 0..3 {
    expect town.packet(1500) == ([0, 2], 137)
    expect town.packet(1500) == ([1], 1501)
    expect town.packet(1500) == ([3], 1500)
  }
}

test "if a tile that's too long even alone is the most urgent, no shorter one goes in its place" {
  var town = town_of([100, 1476, 100])
  town.planner.set_urgency(1, 9)
  for _ in 0..20 {
    expect town.plan(1500).repairs == [Repair { vehicle: 1, tile: 1 }]
  }

  town.acknowledge(1)
  expect town.plan(1500).tiles == [0, 2]
}

test "a less urgent tile that's too long even alone isn't mixed in, however overdue its vehicle is" {
  var town = town_of([100, 1476, 100])
  town.planner.set_urgency(0, 9)
  for _ in 0..20 { expect town.plan(1500).tiles == [0, 2] }

  town.acknowledge(0)
  expect town.plan(1500).tiles == [1]
}

// Tile 2 is urgent, and its packet has 25 bytes more than it does.
fn town_with_urgent_tile(size: Size) -> Town {
  var town = town_of([100, 100, size, 100])
  town.planner.set_urgency(2, 1)
  town
}

// Returns the next plan's tiles, how many bytes its packet has, and whether it says that it's over.
fn Town.verdict(edit self, max_bytes: Int) -> (List<Tile>, Int, Bool) {
  plan = @plan(max_bytes)
  (plan.tiles, plan.encode(@map).size, plan.is_over_limit)
}

test "each plan for a tile that's too long says so, and a lower urgency lets the others go" {
  var town = town_with_urgent_tile(1476)
  for _ in 0..3 { expect town.verdict(1500) == ([2], 1501, true) }

  town.planner.set_urgency(2, 0)
  expect town.verdict(1500) == ([0, 1, 3], 149, false)
  expect town.verdict(1500) == ([2], 1501, true)
}

test "a plan that just fits isn't over, nor is one that has no limit" {
  var within = town_with_urgent_tile(1475), unlimited = town_with_urgent_tile(1476)
  expect within.verdict(1500) == ([2], 1500, false)
  expect unlimited.planner.next_plan() is some(plan)
    and plan.tiles == [2, 0, 1, 3]
    and not plan.is_over_limit
}

test "a plan has its edition, and says whether it's over, whichever limit ends it" {
  var town = town_of([39, 40], edition: 7)
  plans = [(1, 64), (1, 64), (2, 77), (2, 76)].map(
    ((max_tiles, max_bytes)) => town.plan(max_bytes, max_tiles)
  )
  expect plans.map(plan => plan.tiles) == [[0], [1], [0, 1], [0]]
  expect plans.map(plan => Int(plan.encode(town.map).size)) == [64, 65, 77, 64]
  expect plans.map(plan => plan.is_over_limit) == [false, true, false, false]
  expect plans.all(plan => plan.edition == 7)
}
