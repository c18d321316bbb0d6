// Cuts a reply into parts that each keep to a limit in bytes. NOTES.md says where the cuts go.
import ./ack { Ack, words_of }
import ./ids { Count, Tile }
import ./report
import ./runs

// A message that's ready to send, and covers the tiles from `start` up to but not including `end`.
pub data Part { start: Tile, end: Count, bytes: List<u8> }

pub const min_limit = 64

// How much of a part's allowance doesn't depend on its tiles.
const base_allowance = 48

pub fn split(ack: Ack, tile_count: Count, limit: Int) -> List<Part> {
  require limit >= min_limit
  require ack.held.first_from(tile_count) is none and ack.wanted.first_from(tile_count) is none

  if tile_count == 0 {
    return [Part { start: 0, end: 0, bytes: report.encode(ack, 0, 0, none) }]
  }

  var parts = List<Part>(), start: Count = 0
  while start < tile_count {
    next = longest_part(ack, start, tile_count, room: limit - base_allowance)
    start = next.end
    parts.push(next)
  }

  parts
}

// An allowance is the smaller of two that only grow with the part, so the part can go as far as
// either of them lets it.
fn longest_part(ack: Ack, start: Tile, tile_count: Count, room: Int) -> Part {
  require start < tile_count and room >= min_limit - base_allowance

  max_runs = if tile_count > 65_536 { room / 5 } else { room / 3 }
  (list, end) = runs.find(words_of(ack.held), words_of(ack.wanted), start, tile_count, max_runs)
  dense_end = if room > (tile_count - start) / 4 { tile_count } else { start + 4 * room }
  if dense_end > end {
    Part { start, end: dense_end, bytes: report.encode(ack, start, dense_end, none) }
  } else {
    Part { start, end, bytes: report.encode(ack, start, end, list) }
  }
}
