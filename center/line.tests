import bitset { BitSet }
import random

// Takes the useful tiles of `allowed` off a shortlist, one at a time.
fn drain(line: Line, allowed: BitSet, is_useful: fn(Tile) -> Bool) -> List<Tile> {
  var shortlist = line.shortlist(), left = copy allowed, order = List<Tile>()
  shortlist.keep_only(left.key())
  while shortlist.first_where(is_useful) is some(tile) {
    order.push(tile)
    left.remove(tile)
    shortlist.keep_only(left.key())
  }

  order
}

fn in_order(line: Line) -> List<Tile> {
  drain(line, BitSet.new().complement(line.urgencies.size), _ => true)
}

test "urgency comes first, and then the longest wait" {
  var line = Line.new(200)
  expect in_order(line) == []
  for tile in [199, 3, 64, 63] { line.put_last(Tile(tile)) }
  expect in_order(line) == [199, 3, 64, 63]
  line.set_urgency(63, 255)
  line.set_urgency(64, 255)
  expect in_order(line) == [64, 63, 199, 3]
  line.put_last(64)
  line.remove(199)
  expect in_order(line) == [63, 64, 3]
}

test "the last ticket doesn't spill into the urgency" {
  var line = Line { ..Line.new(3), next_ticket: (1 << ticket_bits) - 4 }
  line.set_urgency(2, 1)
  for tile in 0..3 { line.put_last(tile) }
  expect in_order(line) == [2, 0, 1]
}

test "a line agrees with a list that's sorted by urgency" (seed: u32) {
  tile_count = 200
  var rng = random.new(seed), line = Line.new(tile_count)
  var arrivals = List<Tile>(), urgencies = List.filled(tile_count, 0)
  for _ in 0..rng.below(400) {
    tile: Tile = rng.below(tile_count)
    match rng.below(4) {
      0 => {
        urgencies[tile] = [0, 1, 255][rng.below(3)]
        line.set_urgency(tile, u8(urgencies[tile]))
      }
      1 => {
        arrivals.retain(other => other != tile)
        line.remove(tile)
      }
      else => {
        arrivals.retain(other => other != tile)
        arrivals.push(tile)
        line.put_last(tile)
      }
    }
  }

  expected = arrivals.sorted_by(tile => -urgencies[tile])
  expect in_order(line) == expected

  var allowed = BitSet.new()
  for _ in 0..rng.below(tile_count) { allowed.add(rng.below(tile_count)) }
  expect drain(line, allowed, tile => tile % 3 != 0)
    == expected.filter(tile => allowed.has(tile) and tile % 3 != 0)
}
