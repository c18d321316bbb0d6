// The bytes of a vehicle's tiles, packed end to end in pages. A list for each tile would take about
// a sixth more memory, and would be slower to fill, to read and to free.
import ../radio/ids { Count, Tile }

const page_size = 65_535

// A larger tile keeps the list that it came in, so little is ever left over at the end of a page.
const max_packed_size = 4096

// Every page but the last has at least this many bytes.
const min_page_size = page_size - max_packed_size + 1

data Spot { page: u32 = 0, start: u16 = 0, end: u16 = 0 }

inline fn Spot.is_empty(self) -> Bool { @start == @end }

pub type Shelf {
  // By tile. A spot is empty unless its tile's bytes are in a page.
  spots: List<Spot>,
  pages: List<List<u8>> = [],
  large_tiles: Map<Tile, List<u8>> = Map(),
  // The bytes in the pages that belonged to tiles which have since been dropped.
  wasted_size: Int = 0,
}
  claim @spots.size < 1 << 32
  claim every spot in @spots { spot.is_within(@pages) }
  // Little room is wasted, which is also why a page's number fits in a Spot.
  claim least_size(@pages) <= packed_size(@spots) + @wasted_size
  claim 0 <= @wasted_size <= page_size * (1 + @pages.size / 4) + @spots.size

// Returns a shelf on which every tile is empty.
pub fn Shelf.new(tile_count: Count) -> Shelf {
  claim result.tile_count() == tile_count
  claim every tile in 0..tile_count { result.bytes_of(tile) == [] }

  Shelf { spots: List.filled(tile_count, Spot {}) }
}

pub fn Shelf.tile_count(self) -> Size { @spots.size }

pub fn Shelf.get(self, tile: Tile) -> [u8] {
  require tile < @tile_count()
  claim never panics
  claim result == @bytes_of(tile)

  spot = @spots[tile]
  if not spot.is_empty() { return @pages[spot.page][spot.start..spot.end] }
  if @large_tiles.get(tile) is some(bytes) { bytes } else { [] }
}

pub fn Shelf.put(edit self, tile: Tile, take bytes: List<u8>) {
  require tile < @tile_count()
  claim never panics
  claim @tile_count() == (old self).tile_count()
  claim @bytes_of(tile) == bytes
  claim every other in 0..@tile_count() {
    other == tile or @bytes_of(other) == (old self).bytes_of(other)
  }

  @clear(tile)
  if bytes.size > max_packed_size {
    @large_tiles[tile] = bytes
  } else if not bytes.is_empty() {
    // This limits the pages too, since little of them is wasted.
    prove packed_size(@spots) <= max_packed_size * @spots.size
    @spots[tile] = pack(edit @pages, bytes)
  }
}

pub fn Shelf.clear(edit self, tile: Tile) {
  require tile < @tile_count()
  claim never panics
  claim @tile_count() == (old self).tile_count()
  claim @bytes_of(tile) == [] and @has_nothing_for(tile)
  claim every other in 0..@tile_count() {
    other == tile or @bytes_of(other) == (old self).bytes_of(other)
  }

  if not @large_tiles.is_empty() { _ = @large_tiles.swap_remove(tile) }
  spot = replace(edit @spots[tile], Spot {})
  @wasted_size += spot.end - spot.start

  // Repacking visits every spot and every page, so it waits until it would free as much.
  if @wasted_size > page_size * (1 + @pages.size / 4) + @spots.size {
    @pages = repack(edit @spots, @pages.take())
    @wasted_size = 0
  }
}

// Moves the tiles to new pages. It frees each old one as it's emptied, so they're never held twice.
fn repack(edit spots: [Spot], take old_pages: List<List<u8>>) -> List<List<u8>> {
  proved require spots.size < 1 << 32 and every spot in spots { spot.is_within(old_pages) }
  claim never panics
  claim every tile in 0..spots.size { is_moved((old spots)[tile], old_pages, spots[tile], result) }
  claim least_size(result) <= packed_size(spots)

  spec before = spots
  spec source = old_pages
  tiles_by_page = list_by_page(spots, old_pages.size)
  var pages = List<List<u8>>()

  // The new spots of the tiles that have moved so far. The others are empty here.
  spec var moved = spots.map(_ => Spot {})
  for number, page in take old_pages {
    invariant moved.size == spots.size and least_size(pages) <= packed_size(moved)
    invariant every tile in 0..spots.size {
      if not before[tile].is_empty() and before[tile].page < number {
        moved[tile] == spots[tile] and is_moved(before[tile], source, spots[tile], pages)
      } else {
        moved[tile] == Spot {} and spots[tile] == before[tile]
      }
    }

    spec listed = tiles_by_page[number]
    for done, tile in tiles_by_page[number] {
      invariant moved.size == spots.size and least_size(pages) <= packed_size(moved)
      invariant every other in 0..spots.size {
        if not before[other].is_empty()
            and (before[other].page < number
              or before[other].page == number and (done == listed.size or other < listed[done])) {
          moved[other] == spots[other] and is_moved(before[other], source, spots[other], pages)
        } else {
          moved[other] == Spot {} and spots[other] == before[other]
        }
      }

      prove packed_size(moved) <= max_packed_size * spots.size
      spots[tile] = pack(edit pages, page[spots[tile].start..spots[tile].end])
      spec moved = moved.with_item_at(tile, spots[tile])
    }
  }

  prove every tile in 0..spots.size { moved[tile].size() == spots[tile].size() }
  prove packed_size(moved) == packed_size(spots)
  pages
}

// Returns the tiles that are in each page, in order.
fn list_by_page(spots: [Spot], page_count: Size) -> List<List<Tile>> {
  proved require spots.size < 1 << 32
  proved require every spot in spots { spot.is_empty() or spot.page < page_count }
  claim never panics
  claim result.size == page_count
  claim every page in 0..page_count { lists_page(result[page], spots, spots.size, page) }

  var lists = List.filled(page_count, List<Tile>())
  for tile, spot in spots {
    if not spot.is_empty() { lists[spot.page].push(tile) }
  }

  lists
}

// Copies a tile to the end of the last page, or to a new one if there's no room.
fn pack(edit pages: List<List<u8>>, bytes: [u8]) -> Spot {
  require bytes.size <= max_packed_size
  proved require pages.size < 1 << 31
  claim never panics
  claim result.size() == bytes.size and result.is_within(pages) and result.bytes_in(pages) == bytes
  claim pages.size >= old pages.size and least_size(pages) <= least_size(old pages) + bytes.size
  claim every spot: Spot {
    if spot.is_within(old pages) {
      spot.is_within(pages) and spot.bytes_in(pages) == spot.bytes_in(old pages)
    }
  }

  // The first page grows as it's needed, so that a small map stays small.
  if pages.is_empty() { pages.push([]) }
  if pages[pages.size - 1].size + bytes.size > page_size {
    var fresh = List<u8>()
    fresh.reserve_exact(page_size)
    pages.push(fresh)
  }

  number = pages.size - 1
  start = pages[number].size
  pages[number].extend(bytes)
  Spot { page: u32(number), start: u16(start), end: u16(start + bytes.size) }
}

// What the shelf has for a tile.
pub spec fn Shelf.bytes_of(self, tile: Int) -> [u8] {
  spot = @spots.get(tile) else return []
  if not spot.is_empty() { return spot.bytes_in(@pages) }
  if @large_tiles.get(tile) is some(bytes) { bytes } else { [] }
}

pub spec fn Shelf.has_nothing_for(self, tile: Int) -> Bool {
  @spots.get(tile) is some(spot) and spot.is_empty() and not @large_tiles.has(tile)
}

spec fn Spot.size(self) -> Int { Int(@end) - @start }

spec fn Spot.is_within(self, pages: [List<u8>]) -> Bool {
  @is_empty() or 0 < @size() <= max_packed_size and @page < pages.size and @end <= pages[@page].size
}

spec fn Spot.bytes_in(self, pages: [List<u8>]) -> [u8] {
  if not @is_empty() and @is_within(pages) { pages[@page][@start..@end] } else { [] }
}

spec fn packed_size(spots: [Spot]) -> Int { spots.sum(spot => spot.size()) }

// The fewest bytes that it could have taken to fill these pages.
spec fn least_size(pages: [List<u8>]) -> Int {
  if pages.is_empty() {
    0
  } else {
    min_page_size * (pages.size - 1) + pages[pages.size - 1].size
  }
}

spec fn is_moved(from: Spot, source: [List<u8>], to: Spot, pages: [List<u8>]) -> Bool {
  to.size() == from.size() and to.is_within(pages) and to.bytes_in(pages) == from.bytes_in(source)
}

// Whether these are just the tiles before `end` that are in a page, in order.
spec fn lists_page(tiles: [Tile], spots: [Spot], end: Int, page: Int) -> Bool {
  require end <= spots.size

  every tile in tiles {
    tile < end and not spots[tile].is_empty() and spots[tile].page == page
  }
    and every tile in 0..end {
      if not spots[tile].is_empty() and spots[tile].page == page { tiles.has(tile) }
    }
    and every j in 0..tiles.size, i in 0..j { tiles[i] < tiles[j] }
}
