// Cuts a reply into parts that each keep to a limit in bytes. NOTES.md says where the cuts go.
import ./ack { Ack, words_of }
import ./ids { Count, Tile }
import ./part_layout
import ./runs

// A message that's ready to send, and covers the tiles from `start` up to but not including `end`.
pub data Part { start: Tile, end: Count, bytes: List<u8> }

pub const min_limit = 64

// How much of a part's allowance doesn't depend on its tiles.
const base_allowance = 48

pub fn split(ack: Ack, tile_count: Count, limit: Int) -> List<Part> {
  require limit >= min_limit
  require ack.held.first_from(tile_count) is none and ack.wanted.first_from(tile_count) is none
  claim are_parts_of(result, ack, tile_count, limit)

  if tile_count == 0 {
    return [Part { start: 0, end: 0, bytes: part_layout.encode(ack, 0, 0, none) }]
  }

  var parts = List<Part>(), start: Count = 0
  while start < tile_count {
    invariant cover(parts, start)
      and parts.is_empty() == (start == 0)
      and every part in parts { part.is_part_of(ack, limit) }
    decreases tile_count - start

    next = longest_part(ack, start, tile_count, room: limit - base_allowance)
    start = next.end
    parts.push(next)
  }

  parts
}

// An allowance is the smaller of two that only grow with the part, so the part can go as far as
// either of them lets it.
fn longest_part(ack: Ack, start: Tile, tile_count: Count, room: Int) -> Part {
  require start < tile_count and room >= min_limit - base_allowance
  claim result.start == start and start < result.end <= tile_count
  claim result.is_part_of(ack, base_allowance + room)

  max_runs = if tile_count > 65_536 { room / 5 } else { room / 3 }
  (list, end) = runs.find(words_of(ack.held), words_of(ack.wanted), start, tile_count, max_runs)
  dense_end = if room > (tile_count - start) / 4 { tile_count } else { start + 4 * room }
  if dense_end > end {
    Part { start, end: dense_end, bytes: part_layout.encode(ack, start, dense_end, none) }
  } else {
    Part { start, end, bytes: part_layout.encode(ack, start, end, list) }
  }
}

// Whether these keep to a limit, cover a map exactly once, and say of it just what a reply does.
pub spec fn are_parts_of(parts: [Part], ack: Ack, tile_count: Int, limit: Int) -> Bool {
  parts.size > 0
    and cover(parts, tile_count)
    and every part in parts { part.is_part_of(ack, limit) }
}

pub spec fn Part.is_part_of(self, ack: Ack, limit: Int) -> Bool {
  @bytes.size <= limit
    and part_layout.decode(@bytes) returns decoded
    and decoded.is_part_of(ack, @start, @end)
}

// Whether each part starts where the one before ends, from tile 0 up to `end`.
pub spec fn cover(parts: [Part], end: Int) -> Bool {
  (parts.last()?.end else 0) == end and every n, part in parts {
    part.start == (parts.get(n - 1)?.end else 0)
      and (part.start < part.end <= end or parts.size == 1 and part.end == 0)
  }
}
