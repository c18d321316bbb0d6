import random
import ../tests/bitmaps { random_bitmap }

fn plain_status(held: [u64], wanted: [u64], tile: Size) -> Status {
  Status {
    is_held: ((held.get(tile / 64) else 0) >> (tile % 64)) & 1 == 1,
    is_wanted: ((wanted.get(tile / 64) else 0) >> (tile % 64)) & 1 == 1,
  }
}

fn plain_runs(held: [u64], wanted: [u64], start: Tile, end: Count) -> List<Run> {
  var runs = List<Run>()
  for tile in start..end {
    status = plain_status(held, wanted, tile)
    if runs.last()?.status != status { runs.push(Run { start: tile, status }) }
  }

  runs
}

test "runs are found as a search tile by tile finds them, and draw the same tiles" (seed: u32) {
  var rng = random.new(seed)
  (held, wanted) = (random_bitmap(edit rng), random_bitmap(edit rng))
  start = rng.below(64 * held.size + 70)
  end = start + 1 + rng.below([3, 130, 3000][rng.below(3)])
  max_count = [1, 5, Int.max_value()][rng.below(3)]

  plain = plain_runs(held, wanted, start, end)
  (runs, stop) = find(held, wanted, start, end, max_count)
  expect runs == plain.first_items(min(max_count, plain.size))
  expect stop == (plain.get(max_count)?.start else end)

  drawn = draw(runs, stop, first: rng.below(start / 64 + 1))
  for tile in start..stop {
    expect plain_status(drawn.held, drawn.wanted, tile - 64 * drawn.first)
      == plain_status(held, wanted, tile)
  }
}
