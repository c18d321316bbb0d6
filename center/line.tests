import random

fn in_order(line: Line) -> List<Tile> {
  var order = List<Tile>()
  for level in reverse line.levels {
    for block in level.blocks {
      grid.each_member(line.blocks[block].taken, 0, lane => order.push(line.tiles[block][lane]))
    }
  }

  order
}

test "urgency comes first, and then the longest wait" {
  var line = Line.new(1, 200)
  expect in_order(line) == []
  for tile in [199, 3, 64, 63] { line.add(Tile(tile)) }
  expect in_order(line) == [199, 3, 64, 63]
  line.set_urgency(63, 255)
  line.set_urgency(64, 255)
  expect in_order(line) == [64, 63, 199, 3]
  line.put_last(64)
  line.remove(199)
  expect in_order(line) == [63, 64, 3]
}

test "the order still holds for tickets near the largest Int" {
  var line = Line { ..Line.new(1, 3), next_ticket: Int.max_value() - 4 }
  line.set_urgency(2, 1)
  for tile in 0..3 { line.add(tile) }
  expect in_order(line) == [2, 0, 1]
}

test "a line agrees with a list that's sorted by urgency" (seed: u32) {
  tile_count = 200
  var rng = random.new(seed), line = Line.new(1, tile_count)
  var arrivals = List<Tile>(), urgencies = List.filled(tile_count, 0)
  for _ in 0..rng.below(400) {
    tile: Tile = rng.below(tile_count)
    match rng.below(4) {
      0 => {
        urgencies[tile] = [0, 1, 255][rng.below(3)]
        line.set_urgency(tile, u8(urgencies[tile]))
      }
      1 => {
        arrivals.retain(other => other != tile)
        if line.has(tile) { line.remove(tile) }
      }
      else => {
        arrivals.retain(other => other != tile)
        arrivals.push(tile)
        if line.has(tile) { line.put_last(tile) } else { line.add(tile) }
      }
    }
  }

  expected = arrivals.sorted_by(tile => -urgencies[tile])
  expect in_order(line) == expected
}

test "tiles go back to their old places when an incident ends, though the blocks are full" (
  seed: u32,
) {
  tile_count = 400
  var rng = random.new(seed), line = Line.new(1, tile_count)
  everything = List.filled_by(tile_count, tile => Tile(tile))
  incident = rng.sample(everything, rng.below(tile_count))
  for tile in incident { line.set_urgency(tile, 1) }
  for tile in everything { line.add(tile) }
  for tile in incident { line.set_urgency(tile, 0) }
  expect in_order(line) == everything
}

test "a line that keeps turning over doesn't keep growing" {
  var rng = random.new(1), line = Line.new(1, 640)
  for tile in 0..640 { line.add(tile) }
  for _ in 0..20_000 {
    line.put_last(rng.below(640))
    line.set_urgency(rng.below(640), u8(rng.below(2)))
  }

  expect line.blocks.size <= 25
}
