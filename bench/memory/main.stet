// Gives a planner one reply from each vehicle, so that slow/memory.sh can measure its memory. Each
// vehicle wants the whole map, and lacks tiles at random. It prints how many tiles are needed.
import bitset { BitSet }
import random
import tilecast { Ack, Planner }

fn main() {
  [vehicles, tiles, share] = Env.args() else panic("give the vehicles, tiles and share missing")
  vehicle_count = vehicles.to_int() else panic("the number of vehicles isn't a number")
  tile_count = tiles.to_int() else panic("the number of tiles isn't a number")
  missing = share.to_float() else panic("the share that's missing isn't a number")

  wanted = BitSet.new().complement(tile_count)
  var rng = random.new(0), planner = Planner.new(vehicle_count, tile_count), needed = BitSet.new()
  for vehicle in 0..vehicle_count {
    var held = copy wanted
    for tile in 0..tile_count {
      if rng.chance(missing) {
        held.remove(tile)
        needed.add(tile)
      }
    }

    planner.acknowledge(Ack { vehicle, sequence: 0, held, wanted: copy wanted })
  }

  _ = planner.next_plan()
  Console.print("{needed.count()}")
}
