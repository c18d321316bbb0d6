// The bytes of a vehicle's tiles, packed end to end in pages. A list for each tile would take about
// a sixth more memory, and would be slower to fill, to read and to free.
import ../radio/ids { Count, Tile }

const page_size = 65_535

// A larger tile keeps the list that it came in, so little is ever left over at the end of a page.
const max_packed_size = 4096

data Spot { page: u32 = 0, start: u16 = 0, end: u16 = 0 }

inline fn Spot.is_empty(self) -> Bool { @start == @end }

pub type Shelf {
  // By tile. A spot is empty unless its tile's bytes are in a page.
  spots: List<Spot>,
  pages: List<List<u8>> = [],
  large_tiles: Map<Tile, List<u8>> = Map(),
  // The bytes in the pages that belonged to tiles which have since been dropped.
  wasted_size: Int = 0,
}

// Returns a shelf on which every tile is empty.
pub fn Shelf.new(tile_count: Count) -> Shelf { Shelf { spots: List.filled(tile_count, Spot {}) } }

pub fn Shelf.tile_count(self) -> Size { @spots.size }

pub fn Shelf.get(self, tile: Tile) -> [u8] {
  spot = @spots[tile]
  if not spot.is_empty() { return @pages[spot.page][spot.start..spot.end] }
  if @large_tiles.get(tile) is some(bytes) { bytes } else { [] }
}

pub fn Shelf.put(edit self, tile: Tile, take bytes: List<u8>) {
  @clear(tile)
  if bytes.size > max_packed_size {
    @large_tiles[tile] = bytes
  } else if not bytes.is_empty() {
    @spots[tile] = pack(edit @pages, bytes)
  }
}

pub fn Shelf.clear(edit self, tile: Tile) {
  if not @large_tiles.is_empty() { _ = @large_tiles.swap_remove(tile) }
  spot = replace(edit @spots[tile], Spot {})
  @wasted_size += spot.end - spot.start

  // Repacking visits every spot and every page, so it waits until it would free as much.
  if @wasted_size > page_size * (1 + @pages.size / 4) + @spots.size { @repack() }
}

// Frees each page as it's emptied, so the tiles are never held twice.
fn Shelf.repack(edit self) {
  var tiles_by_page = List.filled(@pages.size, List<Tile>())
  for tile, spot in @spots {
    if not spot.is_empty() { tiles_by_page[spot.page].push(tile) }
  }

  old_pages = @pages.take()
  for number, page in take old_pages {
    for tile in tiles_by_page[number] {
      @spots[tile] = pack(edit @pages, page[@spots[tile].start..@spots[tile].end])
    }
  }

  @wasted_size = 0
}

// Copies a tile to the end of the last page, or to a new one if there's no room.
fn pack(edit pages: List<List<u8>>, bytes: [u8]) -> Spot {
  require bytes.size <= max_packed_size

  // The first page grows as it's needed, so that a small map stays small.
  if pages.is_empty() { pages.push([]) }
  if pages[pages.size - 1].size + bytes.size > page_size {
    var fresh = List<u8>()
    fresh.reserve_exact(page_size)
    pages.push(fresh)
  }

  number = pages.size - 1
  start = pages[number].size
  pages[number].extend(bytes)
  Spot { page: u32(number), start: u16(start), end: u16(start + bytes.size) }
}
