import bitset { BitSet }
import random
import sim
import tasks
import ../tests/bitmaps { random_bitmap }

// A part's allowance, counted tile by tile.
fn allowance(ack: Ack, tile_count: Count, start: Int, end: Int) -> Int {
  var run_count = 0
  for tile in start..end {
    is_alike = ack.held.has(tile) == ack.held.has(tile - 1)
      and ack.wanted.has(tile) == ack.wanted.has(tile - 1)
    if tile == start or not is_alike { run_count += 1 }
  }

  48 + min(run_count * if tile_count > 65_536 { 5 } else { 3 }, (end - start).ceil_div(4))
}

fn check_parts(ack: Ack, tile_count: Count, limit: Int) {
  var covered = 0
  parts = split(ack, tile_count, limit)
  for Part { start, end, bytes } in parts {
    expect start == covered and (start < end or tile_count == 0 and parts.size == 1)
    expect bytes.size <= min(limit, allowance(ack, tile_count, start, end))
    expect end == tile_count or allowance(ack, tile_count, start, end + 1) > limit
    covered = end

    decoded = part_layout.decode(bytes)
    expect decoded.edition == ack.edition and decoded.vehicle == ack.vehicle
    expect decoded.sequence == ack.sequence and decoded.start == start and decoded.end == end
    drawn = decoded.draw(first: start / 64)
    (held, wanted) = (BitSet.of_words(drawn.held), BitSet.of_words(drawn.wanted))
    for tile in start..end {
      expect held.has(tile - 64 * drawn.first) == ack.held.has(tile)
      expect wanted.has(tile - 64 * drawn.first) == ack.wanted.has(tile)
    }
  }

  expect not parts.is_empty() and covered == tile_count
}

fn reply(tile_count: Count, take held: BitSet, take wanted: BitSet) -> Ack {
  map = BitSet.new().complement(tile_count)
  held.retain_all(map)
  wanted.retain_all(map)
  Ack { edition: 3, vehicle: 4, sequence: 5, held, wanted }
}

test "parts keep to their allowance and the limit, stop only where they must, and say it all" (
  seed: u32,
) {
  set_time_limit(120s)
  var rng = random.new(seed)
  tile_count = rng.below([3, 300, 9000][rng.below(3)])
  (held, wanted) = (random_bitmap(edit rng), random_bitmap(edit rng))
  limit = [64, 64 + rng.below(40), 1500, Int.max_value()][rng.below(4)]
  check_parts(reply(tile_count, BitSet.of_words(held), BitSet.of_words(wanted)), tile_count, limit)
}

test "parts are cut rightly where a run's allowance changes from 3 bytes to 5" {
  set_time_limit(120s)
  tile_count: Count = each(65_536, 65_537, 140_000)
  var rng = random.new(1)
  gaps = List.filled_by(each(0, 2, 150), _ => Size(rng.below(tile_count))) + [65_535, 65_536]
  ack = reply(tile_count, BitSet.of(gaps).complement(tile_count), BitSet.new().complement(65_537))
  check_parts(ack, tile_count, limit: each(64, 1500))
}

test "a reply that names a tile past the map's end isn't cut short silently" {
  ack = Ack { vehicle: 0, sequence: 0, held: BitSet.new(), wanted: BitSet.of([10]) }
  expect split(ack, 11, 64).size == 1
  sim.allow_panics(1)
  expect tasks.isolated(() => split(ack, 10, 64)) fails
}
