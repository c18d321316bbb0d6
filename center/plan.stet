// What a caller gets from the planner, and the limit in bytes that it may ask for.
import ../radio/ids { Edition, Tile, Vehicle }
import ../radio/packet

// A gap that a packet mends, if it arrives.
pub data Repair { vehicle: Vehicle, tile: Tile }

// What to broadcast next. The first of the tiles is the one that was first in line.
pub data Plan {
  edition: Edition = 0,
  tiles: List<Tile>,
  repairs: List<Repair>,
  // Whether its packet is longer than the limit in bytes that it was planned with, if it had one.
  is_over_limit: Bool = false,
}

// Returns the bytes to broadcast. `map` has the bytes of every tile, each under 4 GiB.
pub fn Plan.encode(self, map: [List<u8>]) -> List<u8> {
  claim packet.decode(result).edition == @edition and packet.decode(result).carries(@tiles, map)

  packet.encode(@edition, @tiles, map)  // allow(slow-guard): it's one test for each ingredient
}

// The most bytes that a plan's packet may have, when it's encoded with this map.
pub data ByteLimit { max_bytes: Int, map: [List<u8>] }

// The least that `max_bytes` may be.
pub const min_byte_limit = 64

// Whether a packet keeps to the limit, if its longest ingredient has `mix_size` bytes.
internal inline fn ByteLimit.fits(self, ingredient_count: Size, mix_size: Size) -> Bool {
  packet.size_for(ingredient_count, mix_size) <= @max_bytes
}

// Whether these tiles aren't a mix, or their packet keeps to the limit whichever is the longest.
pub spec fn ByteLimit.allows(self, tiles: [Tile]) -> Bool {
  tiles.size <= 1 or every tile in tiles {
    @map.get(tile) is some(bytes) and 13 + 12 * tiles.size + bytes.size <= @max_bytes
  }
}

// Whether the packet that mixes these tiles is longer than the limit.
pub spec fn ByteLimit.is_exceeded_by(self, tiles: [Tile]) -> Bool {
  any tile in tiles {
    @map.get(tile) is some(bytes) and 13 + 12 * tiles.size + bytes.size > @max_bytes
  }
}
