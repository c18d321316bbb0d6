// Laws about several calls. This file is only here for its proofs, and can't be imported by users.
import ./radio/xor { byte_of, mixed_byte }

// Whether a vehicle has the center's bytes for every ingredient but one, and none for that.
pub spec fn lacks_only(missing: Size, tiles: [[u8]], own_tiles: [[u8]]) -> Bool {
  own_tiles.size == tiles.size and every n in 0..tiles.size {
    own_tiles[n] == if n == missing { [] } else { tiles[n] }
  }
}

// Cancelling the other ingredients of a mix leaves exactly the missing tile.
pub fn mix_then_cancel(
  tiles: [[u8]],
  mix_size: Size,
  missing: Size,
  own_tiles: [[u8]],
) -> List<u8> {
  proved require lacks_only(missing, tiles, own_tiles)
  proved require missing < tiles.size and tiles[missing].size <= mix_size
  claim result == tiles[missing]

  var mix = List.filled(mix_size, u8(0))
  xor.add_tiles(edit mix, tiles, _ => {})

  var recovered = copy mix[..tiles[missing].size]
  xor.add_tiles(edit recovered, own_tiles, _ => {})
  prove every at in 0..recovered.size { recovered[at] == tiles[missing][at] } by {
    others_cancel(missing, tiles, own_tiles, at)
  }

  recovered
}

proof fn others_cancel(missing: Size, tiles: [[u8]], own_tiles: [[u8]], at: Int) {
  require lacks_only(missing, tiles, own_tiles)
  claim mixed_byte(tiles, at) ^ mixed_byte(own_tiles, at)
    == if missing < tiles.size { byte_of(tiles[missing], at) } else { 0 }

  if not tiles.is_empty() {
    last = tiles.size - 1
    others_cancel(missing, tiles[..last], own_tiles[..last], at)
    regroup(
      mixed_byte(tiles[..last], at),
      byte_of(tiles[last], at),
      mixed_byte(own_tiles[..last], at),
      byte_of(own_tiles[last], at),
    )
    prove byte_of(own_tiles[last], at) == if last == missing { 0 } else { byte_of(tiles[last], at) }
  }
}

proof fn regroup(a: u8, b: u8, c: u8, d: u8) {
  claim (a ^ b) ^ (c ^ d) == (a ^ c) ^ (b ^ d) by bits
}
