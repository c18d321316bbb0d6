import random

test "a shelf agrees with a list for each tile, and wastes little room" (seed: u32) {
  var rng = random.new(seed)
  tile_count = 1 + rng.below(100)
  noise = rng.bytes(6000)
  var shelf = Shelf.new(tile_count), plain = List.filled(tile_count, List<u8>())
  for _ in 0..rng.below(500) {
    tile: Tile = rng.below(tile_count)
    if rng.chance(0.2) {
      plain[tile] = []
      shelf.clear(tile)
    } else {
      size = [0, 1, rng.below(4000), max_packed_size, max_packed_size + 1][rng.below(5)]
      plain[tile] = noise[rng.below(1000)..][..size]
      shelf.put(tile, plain[tile])
    }

    expect page_size * (shelf.pages.size - 3) <= 2 * plain.sum(bytes => bytes.size)
  }

  for tile, bytes in plain { expect shelf.get(tile) == bytes }
}

test "a tile may end at the last byte of a page, or be a byte too long for it" {
  var shelf = Shelf.new(17)
  sizes = List.filled(15, 4096) + [each(4095, 4096), 1]
  for tile, size in sizes { shelf.put(tile, List.filled(size, u8(tile))) }
  for tile, size in sizes { expect shelf.get(tile) == List.filled(size, u8(tile)) }
  expect shelf.pages.size == 2
}
