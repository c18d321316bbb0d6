import bitset { BitSet }
import sim
import tasks
import ../tests/messages { reply }
import ./plan { Repair }

test "a vehicle needs what it wants and doesn't hold" {
  var planner = Planner.new(2, 3)
  expect planner.acknowledge(reply(0, held: [0], wanted: [0, 1])) == :applied
  expect [0, 1, 2].map(tile => planner.is_delivered(0, Tile(tile))) == [true, false, false]
  expect [0, 1, 2].map(tile => planner.is_needed(0, Tile(tile))) == [false, true, false]
  expect not planner.is_needed(1, 1) and not planner.is_delivered(1, 0)
}

test "a newer reply can take a tile back, and a late or repeated one can't" {
  var planner = Planner.new(1, 1)
  planner.acknowledge(reply(0, held: [0], wanted: [0], sequence: 5))
  expect planner.acknowledge(reply(0, held: [], wanted: [0], sequence: each(4, 5))) == :stale
  expect planner.is_delivered(0, 0)
  expect planner.acknowledge(reply(0, held: [], wanted: [0], sequence: 6)) == :applied
  expect planner.is_needed(0, 0) and not planner.is_delivered(0, 0)
}

test "a reply from another fleet or another map is refused" {
  var planner = Planner.new(2, 3)
  expect planner.acknowledge(reply(2, held: [], wanted: [])) fails :unknown_vehicle(2)
  expect planner.acknowledge(reply(1, held: [0, 3], wanted: [])) fails :unknown_tile(3)
  expect planner.acknowledge(reply(1, held: [0], wanted: [70])) fails :unknown_tile(70)
  expect planner.last_sequence(1) is none
}

test "nothing is known of a vehicle outside the fleet, or of a tile outside the map" {
  var planner = Planner.new(2, 10)
  expect planner.unheard_count(2) == 10 and planner.unconfirmed_count(2) == 10
  expect not planner.is_delivered(2, 0) and not planner.is_needed(2, 0)

  all_ten = List.filled_by(10, tile => Size(tile))
  planner.acknowledge(reply(0, held: all_ten, wanted: all_ten))
  expect not planner.is_delivered(0, 10) and not planner.is_needed(0, 10)
}

type Misuse = forget | restart_numbers | set_urgency | next_plan

test "changing such a vehicle or tile panics, and so does a plan of no ingredients" {
  sim.allow_panics(1)
  misuse = each(Misuse.all)
  expect tasks.isolated(() => {
    var planner = Planner.new(2, 10)
    match misuse {
      :forget => planner.forget(2)
      :restart_numbers => planner.restart_numbers(2)
      :set_urgency => planner.set_urgency(10, 1)
      :next_plan => _ = planner.next_plan(max_tiles: 0)
    }
  }) fails
}

test "only a higher number brings a forgotten vehicle back" {
  var planner = Planner.new(2, 1)
  planner.acknowledge(reply(0, held: [0], wanted: [0], sequence: 5))
  planner.acknowledge(reply(0, held: [], wanted: [0], sequence: 6))
  for _ in 0..2 { planner.forget(0) }
  expect planner.acknowledge(reply(0, held: [0], wanted: [0], sequence: 5)) == :stale
  expect planner.acknowledge(reply(0, held: [], wanted: [0], sequence: 6)) == :stale
  expect not planner.is_delivered(0, 0) and not planner.is_needed(0, 0)
  expect planner.next_plan() is none

  expect planner.acknowledge(reply(0, held: [], wanted: [0], sequence: 7)) == :applied
  expect next_tiles(edit planner) == [0]

  planner.forget(1)
  expect planner.acknowledge(reply(1, held: [], wanted: [0], sequence: 0)) == :applied
}

test "a vehicle's numbers can start again, whether or not it was forgotten" {
  var planner = Planner.new(1, 2)
  planner.acknowledge(reply(0, held: [0], wanted: [1], sequence: each(9, u64.max_value())))
  if each(true, false) { planner.forget(0) }
  planner.restart_numbers(0)
  expect not planner.is_delivered(0, 0) and not planner.is_needed(0, 1)
  expect planner.acknowledge(reply(0, held: [], wanted: [1], sequence: 0)) == :applied
}

fn next_tiles(edit planner: Planner) -> List<Tile> { planner.next_plan()?.tiles else [] }

test "three different gaps are mended by one packet" {
  var planner = Planner.new(3, 3)
  planner.acknowledge(reply(0, held: [1, 2], wanted: [0]))
  planner.acknowledge(reply(1, held: [0, 2], wanted: [1]))
  planner.acknowledge(reply(2, held: [0, 1], wanted: [2]))
  expect planner.next_plan()
    == Plan { tiles: [0, 1, 2], repairs: List.filled_by(3, n => Repair { vehicle: n, tile: n }) }
}

test "a packet can be held to a number of ingredients" {
  var planner = Planner.new(3, 3)
  planner.acknowledge(reply(0, held: [1, 2], wanted: [0]))
  planner.acknowledge(reply(1, held: [0, 2], wanted: [1]))
  planner.acknowledge(reply(2, held: [0, 1], wanted: [2]))
  expect planner.next_plan(max_tiles: 2)?.tiles == [0, 1]
  expect planner.next_plan(max_tiles: 1)?.tiles == [2]
}

test "two needs aren't mixed unless each vehicle holds the other's tile" {
  var planner = Planner.new(2, 2)
  holder = each(0, 1)
  planner.acknowledge(reply(0, held: if holder == 0 { [1] } else { [] }, wanted: [0]))
  planner.acknowledge(reply(1, held: if holder == 1 { [0] } else { [] }, wanted: [1]))
  expect next_tiles(edit planner) == [0]
  expect next_tiles(edit planner) == [1]
}

test "an urgent tile goes out alone, even if three others could share a packet" {
  var planner = Planner.new(4, 4)
  planner.acknowledge(reply(0, held: [1, 2], wanted: [0]))
  planner.acknowledge(reply(1, held: [0, 2], wanted: [1]))
  planner.acknowledge(reply(2, held: [0, 1], wanted: [2]))
  planner.acknowledge(reply(3, held: [], wanted: [3]))
  planner.set_urgency(3, 1)
  expect planner.urgency(3) == 1
  for _ in 0..3 { expect next_tiles(edit planner) == [3] }
  planner.forget(3)
  expect next_tiles(edit planner) == [0, 1, 2]
}

test "a need comes round again until it's acknowledged" {
  var planner = Planner.new(1, 2)
  planner.acknowledge(reply(0, held: [], wanted: [0, 1]))
  for tile in [0, 1, 0] { expect next_tiles(edit planner) == [Tile(tile)] }
  expect not planner.is_delivered(0, 0) and not planner.is_delivered(0, 1)
  planner.acknowledge(reply(0, held: [1], wanted: [0, 1], sequence: 1))
  expect next_tiles(edit planner) == [0]
  planner.acknowledge(reply(0, held: [0, 1], wanted: [0, 1], sequence: 2))
  expect planner.next_plan() is none
}

test "a tile keeps its place when one of its needers is left out" {
  var planner = Planner.new(3, 2)
  planner.acknowledge(reply(0, held: [1], wanted: [0]))
  planner.acknowledge(reply(1, held: [0], wanted: [1]))
  planner.acknowledge(reply(2, held: [], wanted: [1]))
  expect next_tiles(edit planner) == [0, 1]
  expect planner.next_plan()?.repairs.has(Repair { vehicle: 2, tile: 1 }) == true
}

fn next_plans(edit planner: Planner, count: Size) -> List<Plan> {
  List.filled_by(count, _ => planner.next_plan() else panic("a tile is needed"))
}

fn serves(plan: Plan, vehicle: Vehicle) -> Bool {
  plan.repairs.any(repair => repair.vehicle == vehicle)
}

// Whether any `count` of the plans in a row serve the vehicle at least once.
fn is_served_within(count: Size, plans: [Plan], vehicle: Vehicle) -> Bool {
  plans.size >= count
    and plans.split_where(plan => serves(plan, vehicle)).all(run => run.size < count)
}

test "beside an urgent need, a tile that's only partly served doesn't starve its equals" {
  var planner = Planner.new(4, each(3, 65_536))
  planner.set_urgency(0, 1)
  planner.acknowledge(reply(0, held: [1, 2], wanted: [0]))
  planner.acknowledge(reply(1, held: [0], wanted: [1]))
  planner.acknowledge(reply(2, held: [], wanted: [1]))
  planner.acknowledge(reply(3, held: [0, 1], wanted: [2]))

  // Nobody answers. Tile 1 or tile 2 fits beside tile 0, but they don't both.
  plans = next_plans(edit planner, 1000)
  expect plans.all(plan => serves(plan, 0) and not serves(plan, 2))
  expect is_served_within(14, plans, vehicle: 1)
  expect is_served_within(14, plans, vehicle: 3)
}

test "a partly served tile doesn't starve its equals when only every other packet has room" {
  var planner = Planner.new(5, 4)
  for tile in 0..2 { planner.set_urgency(tile, 1) }
  planner.acknowledge(reply(0, held: [2, 3], wanted: [0]))
  planner.acknowledge(reply(1, held: [2, 3], wanted: [1]))
  planner.acknowledge(reply(2, held: [0], wanted: [2]))
  planner.acknowledge(reply(3, held: [1], wanted: [2]))
  planner.acknowledge(reply(4, held: [1], wanted: [3]))

  plans = next_plans(edit planner, 1000)
  expect plans.all(plan => if plan.tiles.has(0) { serves(plan, 2) } else { plan.tiles.has(1) })
  with_room = plans.filter(plan => plan.tiles.has(1))
  expect is_served_within(18, with_room, vehicle: 3)
  expect is_served_within(18, with_room, vehicle: 4)
}

test "while a vehicle lacks the whole map, the others wait their turn and share no packet" {
  var planner = Planner.new(3, 5)
  planner.acknowledge(reply(0, held: [], wanted: [0, 1, 2, 3, 4]))
  planner.acknowledge(reply(1, held: [0, 1, 2, 4], wanted: [3]))
  planner.acknowledge(reply(2, held: [0, 1, 2, 3], wanted: [4]))
  for tile in 0..5 { expect next_tiles(edit planner) == [Tile(tile)] }
  planner.forget(0)
  expect next_tiles(edit planner) == [3, 4]
}

test "an empty fleet or an empty map needs no packet" {
  var planner = Planner.new(each(0, 1), each(0, 1))
  expect planner.next_plan() is none
}

// A bitmap from the radio may be longer than the map, as long as the extra words are zero.
test "zeros after the end of a bitmap are ignored" {
  var planner = Planner.new(1, 3)
  planner.acknowledge(Ack {
    vehicle: 0,
    sequence: 0,
    held: BitSet.of_words([0b001, 0, 0]),
    wanted: BitSet.of_words([0b011, 0, 0]),
  })

  expect next_tiles(edit planner) == [1]
}
