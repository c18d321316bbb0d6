// A vehicle's two bitmaps as runs, which are stretches of tiles that are alike in being held and in
// being wanted. A vehicle with few gaps has few runs, however large its map.
import masks
import ./ids { Count, Tile }

// What a vehicle says of one tile.
pub data Status { is_held: Bool, is_wanted: Bool }

// A run lasts until the next one starts.
pub data Run { start: Tile, status: Status }

// A vehicle's bitmaps from the word `first` on. They may leave off the zeros at their ends.
pub data Bitmaps { first: Size, held: List<u64>, wanted: List<u64> }

// Returns the first runs of the tiles in `start..end`, at most `max_count` of them, and where the
// last of those ends.
pub simd fn find(
  held: [u64],
  wanted: [u64],
  start: Tile,
  end: Count,
  max_count: Int,
) -> (List<Run>, Count) {
  spec runs = result.0
  spec stop = result.1

  require start < end and max_count >= 1
  claim start < stop <= end and runs.size <= max_count and divide(runs, start, stop)
  claim every tile in start..stop { status_in(runs, tile) == status_of(held, wanted, tile) }

  var found = List<Run>()
  found.reserve(min(max_count, 512))
  for at in start / 64..end.ceil_div(64) {
    var unseen = edges(held, at) | edges(wanted, at)
    if at == start / 64 {
      unseen = (unseen | u64(1) << (start % 64)) & ~lanes_below(start % 64)
    }

    while unseen != 0 {
      lane = masks.first_set_bit(unseen)
      tile = 64 * at + lane
      if tile >= end { return (found, end) }
      if found.size == max_count { return (found, tile) }
      found.push(Run {
        start: tile,
        status: Status { is_held: bit(held, at, lane), is_wanted: bit(wanted, at, lane) },
      })

      unseen = masks.clear_first_set_bit(unseen)
    }
  }

  (found, end)
}

// Returns a bit for each of a word's tiles that differs from the tile before.
inline fn edges(bitmap: [u64], at: Size) -> u64 {
  word = bitmap.get(at) else 0
  word ^ (word <<% 1 | (bitmap.get(at - 1) else 0) >> 63)
}

inline fn bit(bitmap: [u64], at: Size, lane: masks.Lane64) -> Bool {
  ((bitmap.get(at) else 0) >> lane) & 1 == 1
}

pub inline fn lanes_below(lane: masks.Lane64) -> u64 { (u64(1) << lane) - 1 }

// Returns the bitmaps of runs that stop at `end`. What they say of other tiles means nothing.
pub simd fn draw(runs: [Run], end: Count, first: Size) -> Bitmaps {
  spec start = runs[0].start

  require not runs.is_empty() and 64 * first <= runs[0].start
  proved require divide(runs, start, end)
  claim result.first == first
  claim every tile in start..end { result.status(tile) == status_in(runs, tile) }

  size = end.ceil_div(64) - first
  var held = List.filled(size, u64(0)), wanted = List.filled(size, u64(0))
  for n, run in runs {
    stop = if n + 1 < runs.size { runs[n + 1].start } else { end }
    paint(edit held, run.start - 64 * first, stop - 64 * first, run.status.is_held)
    paint(edit wanted, run.start - 64 * first, stop - 64 * first, run.status.is_wanted)
  }

  Bitmaps { first, held, wanted }
}

// Gives the bits in `start..end` this value, and the rest of the last word too.
inline fn paint(edit bitmap: [u64], start: Size, end: Size, is_set: Bool) {
  ink = if is_set { u64.max_value() } else { 0 }
  kept = lanes_below(start % 64)
  bitmap[start / 64] = bitmap[start / 64] & kept | ink & ~kept
  for at in start / 64 + 1..end.ceil_div(64) { bitmap[at] = ink }
}

pub spec fn is_in(bitmap: [u64], tile: Int) -> Bool {
  tile >= 0 and has_bit(bitmap.get(tile / 64) else 0, tile % 64)
}

pub spec fn status_of(held: [u64], wanted: [u64], tile: Int) -> Status {
  Status { is_held: is_in(held, tile), is_wanted: is_in(wanted, tile) }
}

pub spec fn Bitmaps.status(self, tile: Int) -> Status {
  status_of(@held, @wanted, tile - 64 * @first)
}

// The status of the last run that starts at or before a tile.
pub spec fn status_in(runs: [Run], tile: Int) -> Status {
  last = runs.last() else return Status { is_held: false, is_wanted: false }
  if last.start <= tile { last.status } else { status_in(runs[..runs.size - 1], tile) }
}

// Whether these runs are in order, and divide the tiles in `start..end` between them.
pub spec fn divide(runs: [Run], start: Int, end: Int) -> Bool {
  runs.size > 0
    and runs[0].start == start
    and every run in runs { start <= run.start < end }
    and every j in 0..runs.size, i in 0..j { runs[i].start < runs[j].start }
}
