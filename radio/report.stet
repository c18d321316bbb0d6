// One part of a reply, which reports on a stretch of consecutive tiles. Inside its frame it has:
//
//   4 bytes    the map's edition
//   4 bytes    the vehicle's number
//   8 bytes    the sequence number, which all of a reply's parts share
//   4 bytes    the first tile that it covers
//   4 bytes    the tile after the last. Only an empty map's part covers none, and it has 0 for both.
//   1 byte     0 if the rest is runs, or 1 if it's groups
//
// Runs are in order, and each lasts until the next starts. The first starts at the part's first
// tile.
//
//   2 bytes    how far into the part it starts, or 4 bytes if the part has over 65,536 tiles
//   1 byte     1 if its tiles are held, plus 2 if they're wanted
//
// Group k has the map's 32 tiles from 32k on, with bit n for tile 32k + n. A part has each group
// from its first tile's to its last's, in order. Their bits for tiles outside the part are ignored.
//
//   4 bytes    the tiles that are held
//   4 bytes    the tiles that are wanted
import ./ack { Ack, words_of }
import ./frame { FrameError }
import ./ids { Count, Edition, Tile, Vehicle }
import ./runs { Bitmaps, Run, Status, divide, status_in }

const header_size = 25
const runs_form: u8 = 0
const groups_form: u8 = 1

// A part as the center reads it, which covers the tiles in `start..end`. It takes no more memory
// than its bytes do, times a little, however many tiles it claims.
pub type Report {
  pub readonly edition: Edition,
  pub readonly vehicle: Vehicle,
  pub readonly sequence: u64,
  pub readonly start: Tile,
  pub readonly end: Count,
  content: Content,
}
  claim @start < @end or @start == 0 and @end == 0
  claim if @content is :runs(list) { divide(list, @start, @end) }

type Content = runs(List<Run>) | groups([u8])

// Returns the part of a reply that covers `start..end`, in the shorter form. `all_runs` has those
// tiles' runs, or is none if there are too many to be worth finding.
pub fn encode(ack: Ack, start: Tile, end: Count, all_runs: [Run]?) -> List<u8> {
  require start < end or start == 0 and end == 0

  is_wide = has_wide_runs(start, end)
  if all_runs is some(list) and runs_size(list.size, is_wide) <= groups_size(start, end) {
    return frame.seal(:report, header_size + runs_size(list.size, is_wide), (edit message) => {
      write_header(edit message, ack, start, end, runs_form)
      write_runs(edit message, list, start, is_wide)
    })
  }

  frame.seal(:report, header_size + groups_size(start, end), (edit message) => {
    write_header(edit message, ack, start, end, groups_form)
    for group in start / 32..end.ceil_div(32) {
      message.put_le32(group_of(words_of(ack.held), group))
      message.put_le32(group_of(words_of(ack.wanted), group))
    }
  })
}

pub fn decode(message: [u8]) -> Report fails FrameError {
  claim never panics
  claim frame.is_sealed(:report, message) or fails

  body = frame.open(:report, message)
  if body.size < header_size { fail :damaged }
  (start, end) = (Int(body.load_le32(16)), Int(body.load_le32(20)))
  if start >= end and start > 0 { fail :damaged }

  rest = body[header_size..]
  content: Content = if body[24] == runs_form {
    :runs(read_runs(rest, start, end))
  } else if body[24] == groups_form and rest.size == groups_size(start, end) {
    :groups(rest)
  } else {
    fail :damaged
  }

  Report {
    edition: Int(body.load_le32(0)),
    vehicle: Int(body.load_le32(4)),
    sequence: body.load_le64(8),
    start,
    end,
    content,
  }
}

// Returns its bitmaps from the word `first` on. They're as long as the stretch that it claims, so
// check that against the map first. What they say of tiles outside it means nothing.
pub fn Report.draw(self, first: Size) -> Bitmaps {
  require 64 * first <= @start
  claim result.first == first
  claim every tile in @start..@end { result.status(tile) == @status(tile) }

  match @content {
    :runs(list) => runs.draw(list, @end, first)
    :groups(bytes) => {
      size = @end.ceil_div(64) - first
      origin = 16 * first - 8 * (@start / 32)
      Bitmaps {
        first,
        held: List.filled_by(size, at => read_word(bytes, origin + 16 * at)),
        wanted: List.filled_by(size, at => read_word(bytes, origin + 16 * at + 4)),
      }
    }
  }
}

inline fn has_wide_runs(start: Tile, end: Count) -> Bool { end - start > 1 << 16 }

inline fn runs_size(count: Size, is_wide: Bool) -> Int {
  if is_wide { 5 * count } else { 3 * count }
}

inline fn groups_size(start: Tile, end: Count) -> Int { 8 * (end.ceil_div(32) - start / 32) }

inline fn write_header(edit message: List<u8>, ack: Ack, start: Tile, end: Count, form: u8) {
  message.put_le32(u32(ack.edition))
  message.put_le32(u32(ack.vehicle))
  message.put_le64(ack.sequence)
  message.put_le32(u32(start))
  message.put_le32(u32(end))
  message.push(form)
}

fn write_runs(edit message: List<u8>, list: [Run], start: Tile, is_wide: Bool) {
  first = message.size
  message.grow_by(runs_size(list.size, is_wide), 0)
  for n, run in list {
    code = u8(Int(run.status.is_held) + 2 * Int(run.status.is_wanted))
    if is_wide {
      message.store_le32(first + 5 * n, u32(run.start - start))
      message[first + 5 * n + 4] = code
    } else {
      message.store_le16(first + 3 * n, u16(run.start - start))
      message[first + 3 * n + 2] = code
    }
  }
}

fn read_runs(bytes: [u8], start: Tile, end: Count) -> List<Run> fails FrameError {
  claim if succeeds { divide(result, start, end) }

  is_wide = has_wide_runs(start, end)
  count = if is_wide { bytes.size / 5 } else { bytes.size / 3 }
  if count == 0 or bytes.size != runs_size(count, is_wide) { fail :damaged }

  var list = List<Run>(), previous = start - 1
  list.reserve_exact(count)
  for n in 0..count {
    (offset, code) = if is_wide {
      (Int(bytes.load_le32(5 * n)), bytes[5 * n + 4])
    } else {
      (Int(bytes.load_le16(3 * n)), bytes[3 * n + 2])
    }

    if code > 3 or not (previous < start + offset < end) { fail :damaged }
    previous = start + offset
    list.push(Run {
      start: previous,
      status: Status { is_held: code % 2 == 1, is_wanted: code >= 2 },
    })
  }

  if list[0].start != start { fail :damaged }
  list
}

inline fn group_of(bitmap: [u64], group: Size) -> u32 {
  word = bitmap.get(group / 2) else 0
  u32.wrap(if group % 2 == 0 { word } else { word >> 32 })
}

// Joins one bitmap's bits from two groups in a row, either of which may be outside the part.
inline fn read_word(groups: [u8], at: Int) -> u64 {
  u64(groups.le32(at) else 0) | u64(groups.le32(at + 8) else 0) << 32
}

// What it says of one of its tiles.
pub spec fn Report.status(self, tile: Int) -> Status {
  match @content {
    :runs(list) => status_in(list, tile)
    :groups(bytes) => {
      at = 8 * (tile / 32 - @start / 32)
      Status {
        is_held: has_bit(u64(bytes.le32(at) else 0), tile % 32),
        is_wanted: has_bit(u64(bytes.le32(at + 4) else 0), tile % 32),
      }
    }
  }
}
