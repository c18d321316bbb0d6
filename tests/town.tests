// A fleet for tests, with as many vehicles as the map has tiles. Vehicle n lacks only tile n.
import tilecast { Edition, Planner, Receiver }

pub data Town { map: List<List<u8>>, planner: Planner, fleet: List<Receiver> }

// Each vehicle has replied once, in order.
pub fn Town.new(take map: List<List<u8>>, edition: Edition = 0) -> Town {
  count = map.size
  var planner = Planner.new(count, count, edition)
  var fleet = List.filled_by(count, vehicle => Receiver.new(vehicle, count, 0, edition))
  for edit receiver in fleet {
    for tile, bytes in map { receiver.store(tile, bytes) }
    receiver.discard(receiver.vehicle)
    planner.acknowledge(receiver.next_ack())
  }

  Town { map, planner, fleet }
}
