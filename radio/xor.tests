test "tiles of different sizes are mixed, and any one comes back" {
  map: List<List<u8>> = [[0b001], [0b010, 7, 9], [], [0b100, 1]]
  var mix = List.filled(3, u8(0))
  add_tiles(edit mix, [3, 0, 2, 1].map(n => map[n][..]), _ => {})
  expect mix == [0b111, 6, 9]

  missing = each(0..4)
  var own_map = copy map, tile = copy mix[..map[missing].size]
  own_map[missing] = []
  add_tiles(edit tile, [3, 0, 2, 1].map(n => own_map[n][..]), _ => {})
  expect tile == map[missing]
}
