// A vehicle's two bitmaps as runs, which are stretches of tiles that are alike in being held and in
// being wanted. A vehicle with few gaps has few runs, however large its map.
import masks
import ./ids { Count, Tile }
import ./lanes { is_rest, lanes_before, lanes_below }

part proofs/runs

// What a vehicle says of one tile.
pub data Status { is_held: Bool, is_wanted: Bool }

// A run lasts until the next one starts.
pub data Run { start: Tile, status: Status }

// A vehicle's bitmaps from the word `first` on. They may leave off the zeros at their ends.
pub data Bitmaps { first: Size, held: List<u64>, wanted: List<u64> }

// Returns the first runs of the tiles in `start..end`, at most `max_count` of them, and where the
// last of those ends.
pub simd fn find(
  held: [u64],
  wanted: [u64],
  start: Tile,
  end: Count,
  max_count: Int,
) -> (List<Run>, Count) {
  spec runs = result.0
  spec stop = result.1

  require start < end and max_count >= 1
  claim start < stop <= end and runs.size <= max_count and divide(runs, start, stop)
  claim every tile in start..stop { status_in(runs, tile) == status_of(held, wanted, tile) }

  var found = List<Run>()
  found.reserve(min(max_count, 512))
  found.push(run_from(held, wanted, start))
  for chunk in start / 4096..end.ceil_div(4096) {
    invariant found.size <= max_count and has_found(found, held, wanted, start, end, 4096 * chunk)

    var busy =
      (busy_words(held, chunk) | busy_words(wanted, chunk)) & ~lanes_before(start / 64, chunk)
    spec all_busy = busy
    prove every tile in start + 1..4096 * chunk + 4096 {
      if tile >= 4096 * chunk and starts_run(held, wanted, tile) {
        has_bit(all_busy, tile / 64 - 64 * chunk)
      }
    }

    while busy != 0 {
      spec next = 64 * (64 * chunk + masks.first_set_bit(busy))

      invariant is_rest(busy, all_busy) and found.size <= max_count
      invariant has_found(found, held, wanted, start, end, next)

      at = 64 * chunk + masks.first_set_bit(busy)
      var unseen = (edges(held, at) | edges(wanted, at)) & ~lanes_before(start + 1, at)
      spec all_edges = unseen
      prove every tile in 64 * at..64 * at + 64 {
        has_bit(all_edges, tile - 64 * at) == (tile > start and starts_run(held, wanted, tile))
      }

      while unseen != 0 {
        invariant is_rest(unseen, all_edges) and found.size <= max_count
        invariant has_found(found, held, wanted, start, end, 64 * at + masks.first_set_bit(unseen))

        tile = 64 * at + masks.first_set_bit(unseen)
        proof last_run_reaches(found, held, wanted, start, end, tile)
        if tile >= end { return (found, end) }
        if found.size == max_count { return (found, tile) }
        proof one_more_run(found, held, wanted, start, end, run_from(held, wanted, tile))
        found.push(run_from(held, wanted, tile))
        unseen = masks.clear_first_set_bit(unseen)
        prove is_rest(unseen, all_edges)
        prove every later in tile + 1..64 * at + masks.first_set_bit(unseen) {
          not has_bit(all_edges, later - 64 * at)
        }

        prove every later in tile + 1..64 * at + masks.first_set_bit(unseen) {
          not starts_run(held, wanted, later)
        }
      }

      busy = masks.clear_first_set_bit(busy)
    }
  }

  proof last_run_reaches(found, held, wanted, start, end, 4096 * end.ceil_div(4096))
  (found, end)
}

inline fn run_from(held: [u64], wanted: [u64], start: Tile) -> Run {
  claim result.start == start and result.status == status_of(held, wanted, start)

  Run { start, status: Status { is_held: has(held, start), is_wanted: has(wanted, start) } }
}

inline fn has(bitmap: [u64], tile: Tile) -> Bool {
  ((bitmap.get(tile / 64) else 0) >> (tile % 64)) & 1 == 1
}

// Returns a bit for each of a word's tiles that differs from the tile before.
inline fn edges(bitmap: [u64], at: Size) -> u64 {
  claim every lane in 0..64 { has_bit(result, lane) == is_edge(bitmap, 64 * at + lane) }

  edges_of(bitmap.get(at) else 0, previous: bitmap.get(at - 1) else 0)
}

inline fn edges_of(word: u64, previous: u64) -> u64 {
  claim every lane in 0..64 {
    has_bit(result, lane)
      == (has_bit(word, lane)
        != if lane == 0 { has_bit(previous, 63) } else { has_bit(word, lane - 1) })
  }

  word ^ (word <<% 1 | previous >> 63)
}

// Returns a bit for each of a chunk's 64 words that may have an edge. Most have none, and this
// rules them out side by side.
inline fn busy_words(bitmap: [u64], chunk: Size) -> u64 {
  claim every tile in 4096 * chunk..4096 * chunk + 4096 {
    if is_edge(bitmap, tile) { has_bit(result, tile / 64 - 64 * chunk) }
  }

  if 64 * chunk > bitmap.size { return 0 }
  if chunk == 0 or 64 * chunk + 64 > bitmap.size { return lanes_before(bitmap.size + 1, chunk) }

  for at in 0..64 by 8 { bitmap.prefetch(64 * (chunk + 2) + at) }
  words = bitmap[64 * chunk - 1..][..65]
  masks.bitmask_x64(k => edges_of(words[k + 1], previous: words[k]) != 0)
}

// Returns the bitmaps of runs that stop at `end`. What they say of other tiles means nothing.
pub simd fn draw(runs: [Run], end: Count, first: Size) -> Bitmaps {
  spec start = runs[0].start

  require not runs.is_empty() and 64 * first <= runs[0].start
  proved require divide(runs, start, end)
  claim result.first == first
  claim every tile in start..end { result.status(tile) == status_in(runs, tile) }

  // Most tiles are held and wanted, so it's quicker to rub out the rest.
  var held = List.filled(end.ceil_div(64) - first, u64.max_value()), wanted = copy held
  for n, run in runs {
    invariant every tile in start..end {
      status_of(held, wanted, tile - 64 * first)
        == if tile < (runs.get(n)?.start else end) {
          status_in(runs, tile)
        } else {
          Status { is_held: true, is_wanted: true }
        }
    }

    stop = if n + 1 < runs.size { runs[n + 1].start } else { end }
    proof run_has_its_tiles(runs, n, stop)
    if not run.status.is_held { clear(edit held, run.start - 64 * first, stop - 64 * first) }
    if not run.status.is_wanted {
      clear(edit wanted, run.start - 64 * first, stop - 64 * first)
    }
  }

  Bitmaps { first, held, wanted }
}

inline fn clear(edit bitmap: [u64], start: Size, end: Size) {
  proved require start < end
  claim every tile: Size {
    is_in(bitmap, tile) == (is_in(old bitmap, tile) and not (start <= tile < end))
  }

  (first, last) = (start / 64, (end - 1) / 64)
  (before, after) = (lanes_below(start % 64), ~lanes_below((end - 1) % 64) <<% 1)
  if first == last {
    bitmap[first] &= before | after
  } else {
    bitmap[first] &= before
    bitmap[first + 1..last].fill(0)
    bitmap[last] &= after
  }
}

pub spec fn is_in(bitmap: [u64], tile: Int) -> Bool {
  tile >= 0 and has_bit(bitmap.get(tile / 64) else 0, tile % 64)
}

pub spec fn status_of(held: [u64], wanted: [u64], tile: Int) -> Status {
  Status { is_held: is_in(held, tile), is_wanted: is_in(wanted, tile) }
}

pub spec fn Bitmaps.status(self, tile: Int) -> Status {
  status_of(@held, @wanted, tile - 64 * @first)
}

// The status of the last run that starts at or before a tile.
pub spec fn status_in(runs: [Run], tile: Int) -> Status {
  last = runs.last() else return Status { is_held: false, is_wanted: false }
  if last.start <= tile { last.status } else { status_in(runs[..runs.size - 1], tile) }
}

// Whether these runs are in order, and divide the tiles in `start..end` between them.
pub spec fn divide(runs: [Run], start: Int, end: Int) -> Bool {
  runs.size > 0
    and runs[0].start == start
    and every run in runs { start <= run.start < end }
    and every j in 0..runs.size, i in 0..j { runs[i].start < runs[j].start }
}
