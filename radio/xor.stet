// Mixing tiles by XOR, and cancelling them again. A shorter tile counts as padded with zeros.

// XORs the bytes of each of the tiles into `sum`, as far as `sum` reaches. It calls `while_cached`
// with each one's position, for any other work that reads the tile.
//
// The center starts from zeros, and gets the mix. A vehicle starts from the mix, with its own tiles
// of which the missing one is empty, and gets that tile.
pub simd fn add_tiles(edit sum: [u8], tiles: [[u8]], while_cached: fn(Int)) {
  claim every at in 0..sum.size { sum[at] == (old sum)[at] ^ mixed_byte(tiles, at) }

  // A tile is seldom in the cache, so it's asked for a few turns before it's needed.
  for bytes in tiles { bytes.prefetch(0) }
  for done, bytes in tiles {
    invariant every at in 0..sum.size { sum[at] == (old sum)[at] ^ mixed_byte(tiles[..done], at) }

    if tiles.get(done + 3) is some(coming) { prefetch(coming.first_items(sum.size)) }
    while_cached(done)
    add_bytes(edit sum, bytes)
  }
}

inline fn prefetch(bytes: [u8]) {
  for at in 0..bytes.size by 64 { bytes.prefetch(at + 63) }
}

simd fn add_bytes(edit sum: [u8], bytes: [u8]) {
  claim every at in 0..sum.size { sum[at] == (old sum)[at] ^ byte_of(bytes, at) }

  for at in 0..min(sum.size, bytes.size) { sum[at] ^= bytes[at] }
}

pub spec fn byte_of(bytes: [u8], at: Int) -> u8 { bytes.get(at) else 0 }

pub spec fn mixed_byte(tiles: [[u8]], at: Int) -> u8 {
  last = tiles.last() else return 0
  mixed_byte(tiles[..tiles.size - 1], at) ^ byte_of(last, at)
}
