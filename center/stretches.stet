// A set of tiles, kept as stretches of consecutive ones. It starts as a whole map and loses a
// reply's parts one by one, so it has about one stretch for each part that's lost or late.
import ../radio/ids { Count, Tile }

data Stretch { start: Count, end: Count }

// The stretches are in order, and no two touch.
pub type Stretches { list: List<Stretch> = [] }
  claim every stretch in @list { stretch.start < stretch.end }
  claim every j in 0..@list.size, i in 0..j { @list[i].end < @list[j].start }

pub fn Stretches.new() -> Stretches {
  claim every tile: Tile { not result.has(tile) }

  Stretches {}
}

pub fn Stretches.of_map(tile_count: Count) -> Stretches {
  claim every tile: Tile { result.has(tile) == (tile < tile_count) }

  Stretches { list: if tile_count == 0 { [] } else { [Stretch { start: 0, end: tile_count }] } }
}

pub fn Stretches.count(self) -> Int {
  claim (result == 0) == every tile: Tile { not @has(tile) }

  @list.sum(stretch => stretch.end - stretch.start)
}

pub fn Stretches.has_all(self, start: Tile, end: Count) -> Bool {
  require start < end
  claim result == every tile in start..end { @has(tile) }

  at = @list.partition_point(stretch => stretch.end <= start)
  @list.get(at) is some(stretch) and stretch.start <= start and end <= stretch.end
}

pub fn Stretches.remove(edit self, start: Tile, end: Count) {
  claim every tile: Tile {
    @has(tile) == ((old self).has(tile) and not (start <= tile < end))
  }

  first = @list.partition_point(stretch => stretch.end <= start)
  after = @list.partition_point(stretch => stretch.start < end)
  if start >= end or first >= after { return }

  (left, right) = (@list[first].start, @list[after - 1].end)
  spec before = @list
  @list.remove_range(first, after)
  if end < right { @list.insert(first, Stretch { start: end, end: right }) }
  if left < start { @list.insert(first, Stretch { start: left, end: start }) }

  // The stretches before and after the cut are kept, with what's left of the cut ones between them.
  spec added = Int(end < right) + Int(left < start)
  prove every n in 0..first { @list[n] == before[n] }
  prove every n in after..before.size { @list[n - after + first + added] == before[n] }
  prove if end < right {
    @list[first + added - 1] == Stretch { start: end, end: right }
  }

  prove if left < start { @list[first] == Stretch { start: left, end: start } }
}

pub spec fn Stretches.has(self, tile: Int) -> Bool {
  any stretch in @list { stretch.start <= tile < stretch.end }
}
