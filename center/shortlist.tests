import bitset { BitSet }
import random

test "a shortlist has just the tiles that are in all of its sets" (seed: u32) {
  tile_count = 320
  var rng = random.new(seed)
  sets = List.filled_by(1 + rng.below(3), _ => {
    var set = BitSet.new()
    for tile in rng.below(200)..tile_count - rng.below(200) {
      if rng.chance(0.8) { set.add(tile) }
    }

    set
  })

  var shortlist = Shortlist.of(PackedSet.of(sets[0].key())), expected = copy sets[0]
  for set in sets[1..] {
    shortlist.keep_only(PackedSet.of(set.key()))
    expected.retain_all(set)
  }

  expect (shortlist.bounds() is none) == expected.is_empty()
  for tile in 0..tile_count {
    expect shortlist.has(tile) == expected.has(tile)
    if expected.has(tile) {
      expect shortlist.in_range([u32(tile); 64]) == u64.max_value()
    }
  }

  var tiles = [u32(0); 64]
  for edit tile in tiles { tile = u32(rng.below(tile_count)) }
  for lanes in [rng.next(), rng.next() & rng.next() & rng.next() & rng.next()] {
    expect shortlist.filter(tiles, lanes) == lanes & masks.bitmask_x64(k => expected.has(tiles[k]))
  }
}
