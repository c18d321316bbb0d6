// Why the runs that are found say what the bitmaps do.
part of runs

spec fn is_edge(bitmap: [u64], tile: Int) -> Bool { is_in(bitmap, tile) != is_in(bitmap, tile - 1) }

spec fn starts_run(held: [u64], wanted: [u64], tile: Int) -> Bool {
  is_edge(held, tile) or is_edge(wanted, tile)
}

// Whether these are the runs of `start..end`, as far as a search that has come to `next` can tell.
spec fn has_found(
  runs: [Run],
  held: [u64],
  wanted: [u64],
  start: Int,
  end: Int,
  next: Int,
) -> Bool {
  last = runs.last() else return false
  divide(runs, start, end)
    and (last.start == start or last.start < next)
    and last.status == status_of(held, wanted, last.start)
    and every tile in start..last.start { status_in(runs, tile) == status_of(held, wanted, tile) }
    and every tile in last.start + 1..next { not starts_run(held, wanted, tile) }
}

proof fn last_run_reaches(
  runs: [Run],
  held: [u64],
  wanted: [u64],
  start: Int,
  end: Int,
  next: Int,
) {
  require has_found(runs, held, wanted, start, end, next), start < next
  claim divide(runs, start, next)
  claim every tile in start..next { status_in(runs, tile) == status_of(held, wanted, tile) }

  alike_between_edges(held, wanted, runs[runs.size - 1].start, next)
}

proof fn one_more_run(runs: [Run], held: [u64], wanted: [u64], start: Int, end: Int, run: Run) {
  require has_found(runs, held, wanted, start, end, run.start), start < run.start < end
  require run.status == status_of(held, wanted, run.start)
  claim has_found(runs + [run], held, wanted, start, end, run.start + 1)

  last_run_reaches(runs, held, wanted, start, end, run.start)
}

proof fn alike_between_edges(held: [u64], wanted: [u64], start: Int, end: Int) {
  require start < end, every tile in start + 1..end { not starts_run(held, wanted, tile) }
  decreases end - start
  claim every tile in start..end {
    status_of(held, wanted, tile) == status_of(held, wanted, start)
  }

  if start < end - 1 {
    alike_between_edges(held, wanted, start, end - 1)
    prove not starts_run(held, wanted, end - 1)
  }
}

proof fn run_has_its_tiles(runs: [Run], n: Int, end: Int) {
  require 0 <= n < runs.size, every later in n + 1..runs.size { end <= runs[later].start }
  decreases runs.size
  claim every tile in runs[n].start..end { status_in(runs, tile) == runs[n].status }

  if n < runs.size - 1 { run_has_its_tiles(runs[..runs.size - 1], n, end) }
}
