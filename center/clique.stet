// The greedy search for a group of needs that one packet can satisfy.
//
// Two needs fit together if they're for the same tile, or if each vehicle holds the other's tile. A
// packet is a clique in that graph, which is never built. The search keeps two sets instead:
//
//   the shortlist    the waiting tiles that every receiver so far holds
//   the listeners    the vehicles that hold every ingredient so far
//
// A need fits the whole clique exactly when its tile is in the first and its vehicle in the second.
import ../radio/ack { Ack }
import ../radio/ids { Tile, Vehicle }
import ../radio/packet
import ./grid
import ./index { Bitmaps, Index }

// A gap that a packet mends, if it arrives.
pub data Repair { vehicle: Vehicle, tile: Tile }

// What to broadcast next. The first of the tiles is the one that was first in line.
pub data Plan { tiles: List<Tile>, repairs: List<Repair> }

// Returns the bytes to broadcast. `map` has the bytes of every tile, each under 4 GiB.
pub fn Plan.encode(self, map: [List<u8>]) -> List<u8> {
  packet.encode(@tiles, map)  // allow(slow-guard): it's one test for each ingredient
}

// Takes the tiles in the order of the line, adding each that fits with all the needers that fit.
// The plan is empty if nothing is needed.
pub fn grow(index: Index, latest: [Ack?], max_tiles: Int) -> Plan {
  var plan = Plan { tiles: [], repairs: [] }
  var shortlist = index.line.shortlist()
  var listeners = List.filled(latest.size.ceil_div(64), u64.max_value())

  // Each ingredient has a receiver of its own, so there can't be more of them than vehicles.
  for _ in 0..min(max_tiles, latest.size) {
    tile =
      shortlist.first_where(next => grid.overlap(index.needers.row(next), listeners)) else break
    plan.tiles.push(tile)
    needers = index.needers.row(tile)
    holders = index.holders.row(tile)
    for at in 0..listeners.size {
      // A receiver doesn't hold this tile, so this also takes the tile off the shortlist.
      grid.each_member(needers[at] & listeners[at], at, vehicle => {
        plan.repairs.push(Repair { vehicle, tile })
        shortlist.keep_only(Bitmaps.of_latest(latest[vehicle]).held)
      })

      listeners[at] &= holders[at]
    }

    if grid.is_empty(listeners) { break }
  }

  plan
}

// Sends a tile to the back of the line if the plan serves all its needers. Otherwise it keeps its
// place, or the needers that were left out could be left out every time.
pub fn restart_waits(edit index: Index, plan: Plan) {
  for repairs in plan.repairs.chunks_by(repair => repair.tile) {
    tile = repairs[0].tile
    if repairs.size == grid.count(index.needers.row(tile)) { index.line.put_last(tile) }
  }
}
