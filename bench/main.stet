// Times the package while it mends whole fleets, and checks that every gap was mended. A tenth of
// the packets are lost to each vehicle, and each vehicle that gains a tile replies at once.
import bitset { BitSet }
import random
import tilecast { Ack, Count, Plan, Planner, Receiver, Tile }

// Each vehicle lacks `missing` of the tiles. One tile in fifty is urgent.
data Scene { vehicle_count: Count, tile_count: Count, missing: F64 }

const scenes = [
  Scene { vehicle_count: 64, tile_count: 4096, missing: 0.1 },
  Scene { vehicle_count: 256, tile_count: 16_384, missing: 0.1 },
  Scene { vehicle_count: 1024, tile_count: 65_536, missing: 0.05 },
  // Vehicles that hold almost nothing can share little but the same tile.
  Scene { vehicle_count: 64, tile_count: 16_384, missing: 0.95 },
  // Few gaps make for the largest cliques, and so for the longest searches.
  Scene { vehicle_count: 1024, tile_count: 65_536, missing: 0.001 },
]

type Stopwatch { laps: List<Duration> = [] }

fn Stopwatch.time<T: Owned, E>(edit self, work: fn() -> T fails E) -> T fails E {
  start = Clock.monotonic()
  answer = work()
  @laps.push(Clock.monotonic() - start)
  answer
}

fn Stopwatch.summary(self) -> Text {
  laps = @laps.sorted().map(lap => "{lap.micros()} us")
  "median {laps[laps.size / 2]}, 99% within {laps[laps.size * 99 / 100]}, longest {laps[laps.size - 1]}"
}

fn first_acks(scene: Scene, edit rng: random.Rng) -> List<Ack> {
  everything = BitSet.new().complement(scene.tile_count)
  List.filled_by(scene.vehicle_count, vehicle => {
    var held = copy everything
    for tile in 0..scene.tile_count {
      if rng.chance(scene.missing) { held.remove(tile) }
    }

    Ack { vehicle, sequence: 0, held, wanted: everything }
  })
}

fn time_planning(scene: Scene) {
  var rng = random.new(1), planner = Planner.new(scene.vehicle_count, scene.tile_count)
  var acks = first_acks(scene, edit rng)
  var joins = Stopwatch {}, plans = Stopwatch {}, replies = Stopwatch {}
  gaps = acks.sum(ack => scene.tile_count - ack.held.count())
  for _ in 0..scene.tile_count / 50 { planner.set_urgency(rng.below(scene.tile_count), 1) }
  for ack in acks { _ = joins.time(() => planner.acknowledge(ack)) }

  var mended = 0, packets = 0
  while plans.time(() => planner.next_plan()) is some(plan) {
    packets += 1
    for repair in plan.repairs {
      edit ack = acks[repair.vehicle]
      if plan.tiles.any(tile => ack.held.has(tile) == (tile == repair.tile)) {
        panic("vehicle {repair.vehicle} can't use packet {packets}")
      }

      if rng.chance(0.1) { continue }
      ack.held.add(repair.tile)
      ack.sequence += 1
      _ = replies.time(() => planner.acknowledge(ack))
      mended += 1
    }
  }

  if mended != gaps { panic("{mended} of {gaps} gaps were mended") }
  Console.print(
    "{scene.vehicle_count} vehicles, {scene.tile_count} tiles: {gaps} gaps in {packets} packets"
  )
  Console.print("  a first reply: {joins.summary()}")
  Console.print("  a later reply: {replies.summary()}")
  Console.print("  a plan:        {plans.summary()}")
}

fn time_coding() {
  var rng = random.new(1), encodes = Stopwatch {}, receives = Stopwatch {}
  map = List.filled_by(4096, _ => rng.bytes(1024))
  var receiver = Receiver.new(0, map.size, first_sequence: 0)
  for tile, bytes in map { receiver.store(tile, bytes) }
  for first in 0..map.size by 8 {
    plan = Plan { tiles: List.filled_by(8, n => Tile(first + n)), repairs: [] }
    receiver.discard(first)
    message = encodes.time(() => plan.encode(map))
    _ = receives.time(() => receiver.receive(message))
    if receiver.get(first) != map[first][..] { panic("tile {first} wasn't recovered") }
  }

  Console.print("8 tiles of 1 KiB in each packet")
  Console.print("  encoding:      {encodes.summary()}")
  Console.print("  receiving:     {receives.summary()}")
}

fn main() {
  for scene in scenes { time_planning(scene) }
  time_coding()
}
