// Mixing tiles by XOR, and cancelling them again. A shorter tile counts as padded with zeros.
import ./ids { Tile }

// XORs each of the tiles into `sum`, as far as `sum` reaches. `map` has the bytes of every tile.
//
// The center starts from zeros, and gets the mix. A vehicle starts from the mix, with its own map
// in which the missing tile is empty, and gets that tile.
pub simd fn add_tiles(edit sum: [u8], tiles: [Tile], map: [List<u8>]) {
  require every tile in tiles { tile < map.size }
  claim every at in 0..sum.size { sum[at] == (old sum)[at] ^ mixed_byte(tiles, map, at) }

  for tile in tiles { map[tile].prefetch(0) }
  for done, tile in tiles {
    invariant every at in 0..sum.size {
      sum[at] == (old sum)[at] ^ mixed_byte(tiles[..done], map, at)
    }

    if tiles.get(done + 4) is some(coming) { prefetch(map[coming].first_items(sum.size)) }
    add_bytes(edit sum, map[tile])
  }
}

// A tile is seldom in the cache, so it's asked for a few turns before it's needed.
pub inline fn prefetch(bytes: [u8]) {
  for at in 0..bytes.size by 64 { bytes.prefetch(at + 63) }
}

pub simd fn add_bytes(edit sum: [u8], bytes: [u8]) {
  claim every at in 0..sum.size { sum[at] == (old sum)[at] ^ (bytes.get(at) else 0) }

  for at in 0..min(sum.size, bytes.size) { sum[at] ^= bytes[at] }
}

pub spec fn byte_of(tile: Tile, map: [List<u8>], at: Int) -> u8 {
  if tile < map.size { map[tile].get(at) else 0 } else { 0 }
}

pub spec fn mixed_byte(tiles: [Tile], map: [List<u8>], at: Int) -> u8 {
  last = tiles.last() else return 0
  mixed_byte(tiles[..tiles.size - 1], map, at) ^ byte_of(last, map, at)
}
