// Laws about several calls. This file is only here for its proofs, and can't be imported by users.
import ./radio/ids { Tile }
import ./radio/xor { byte_of, mixed_byte }

// Whether a vehicle's map has the center's bytes for every ingredient but one, and none for that.
pub spec fn lacks_only(missing: Tile, tiles: [Tile], map: [List<u8>], own_map: [List<u8>]) -> Bool {
  own_map.size == map.size and every tile in tiles {
    tile < map.size and own_map[tile] == if tile == missing { [] } else { map[tile] }
  }
}

// Cancelling the other ingredients of a mix leaves exactly the missing tile.
pub fn mix_then_cancel(
  tiles: [Tile],
  map: [List<u8>],
  mix_size: Size,
  missing: Tile,
  own_map: [List<u8>],
) -> List<u8> {
  proved require tiles.count(tile => tile == missing) == 1
    and lacks_only(missing, tiles, map, own_map)
  proved require missing < map.size and map[missing].size <= mix_size
  claim result == map[missing]

  var mix = List.filled(mix_size, u8(0))
  xor.add_tiles(edit mix, tiles, map)

  var recovered = copy mix[..map[missing].size]
  xor.add_tiles(edit recovered, tiles, own_map)
  prove every at in 0..recovered.size { recovered[at] == map[missing][at] } by {
    others_cancel(missing, tiles, map, own_map, at)
  }

  recovered
}

proof fn others_cancel(
  missing: Tile,
  tiles: [Tile],
  map: [List<u8>],
  own_map: [List<u8>],
  at: Int,
) {
  require lacks_only(missing, tiles, map, own_map), tiles.count(tile => tile == missing) <= 1
  claim mixed_byte(tiles, map, at) ^ mixed_byte(tiles, own_map, at)
    == if tiles.count(tile => tile == missing) == 1 { byte_of(missing, map, at) } else { 0 }

  if tiles.last() is some(last) {
    rest = tiles[..tiles.size - 1]
    others_cancel(missing, rest, map, own_map, at)
    regroup(
      mixed_byte(rest, map, at),
      byte_of(last, map, at),
      mixed_byte(rest, own_map, at),
      byte_of(last, own_map, at),
    )
    prove tiles.count(tile => tile == missing)
      == rest.count(tile => tile == missing) + Int(last == missing)
    prove byte_of(last, own_map, at) == if last == missing { 0 } else { byte_of(last, map, at) }
  }
}

proof fn regroup(a: u8, b: u8, c: u8, d: u8) {
  claim (a ^ b) ^ (c ^ d) == (a ^ c) ^ (b ^ d) by bits
}
