// One part of a reply, which covers a stretch of consecutive tiles. Inside its frame it has:
//
//   4 bytes    the map's edition
//   4 bytes    the vehicle's number
//   8 bytes    the sequence number, which all of a reply's parts share
//   4 bytes    the first tile that it covers
//   4 bytes    the tile after the last. Only an empty map's part covers none, and it has 0 for both.
//   1 byte     0 if the rest is runs, or 1 if it's groups
//
// Runs are in order, and each lasts until the next starts. The first starts at the part's first
// tile.
//
//   2 bytes    how far into the part it starts, or 4 bytes if the part has over 65,536 tiles
//   1 byte     1 if its tiles are held, plus 2 if they're wanted
//
// Group k has the map's 32 tiles from 32k on, with bit n for tile 32k + n. A part has each group
// from its first tile's to its last's, in order. Their bits for tiles outside the part are ignored.
//
//   4 bytes    the tiles that are held
//   4 bytes    the tiles that are wanted
import ./ack { Ack, status_by, words_of }
import ./frame { FrameError }
import ./ids { Count, Edition, Tile, Vehicle }
import ./runs { Bitmaps, Run, Status, divide, status_in }

part proofs/part_layout

const header_size = 25
const empty_size = frame.overhead + header_size
const runs_form: u8 = 0
const groups_form: u8 = 1

// A part as the center reads it, which covers the tiles in `start..end`. It takes no more memory
// than its bytes do, times a little, however many tiles it claims.
pub type DecodedPart {
  pub readonly edition: Edition,
  pub readonly vehicle: Vehicle,
  pub readonly sequence: u64,
  pub readonly start: Tile,
  pub readonly end: Count,
  content: Content,
}
  claim @start < @end or @start == 0 and @end == 0
  claim if @content is :runs(list) { divide(list, @start, @end) }

type Content = runs(List<Run>) | groups([u8])

// Returns the part of a reply that covers `start..end`, in the shorter form. `all_runs` has those
// tiles' runs, or is none if there are too many to be worth finding.
pub fn encode(ack: Ack, start: Tile, end: Count, all_runs: [Run]?) -> List<u8> {
  require start < end or start == 0 and end == 0
  proved require if all_runs is some(list) {
    divide(list, start, end)
      and every tile in start..end { status_in(list, tile) == status_by(ack, tile) }
  }

  claim decode(result).is_part_of(ack, start, end)
  claim result.size <= empty_size + groups_size(start, end)
  claim if all_runs is some(list) {
    result.size <= empty_size + runs_size(list.size, has_wide_runs(start, end))
  }

  if all_runs is some(list)
      and runs_size(list.size, has_wide_runs(start, end)) <= groups_size(start, end) {
    rest = write_runs(list, start, end)
    message = seal(ack, start, end, runs_form, rest)
    proof runs_read_back(message, ack, start, end, list)
    message
  } else {
    rest = write_groups(words_of(ack.held), words_of(ack.wanted), start, end)
    seal(ack, start, end, groups_form, rest)
  }
}

pub fn decode(message: [u8]) -> DecodedPart fails FrameError {
  claim never panics
  claim frame.is_sealed(:part, message) or fails
  claim succeeds == is_part(message)
  claim if succeeds { result.is_read_from(message) }

  body = frame.open(:part, message)
  if body.size < header_size { fail :damaged }
  (start, end) = (Int(body.load_le32(16)), Int(body.load_le32(20)))
  if start >= end and start > 0 { fail :damaged }

  rest = body[header_size..]
  content: Content = if body[24] == runs_form {
    :runs(read_runs(rest, start, end))
  } else if body[24] == groups_form and rest.size == groups_size(start, end) {
    :groups(rest)
  } else {
    fail :damaged
  }

  DecodedPart {
    edition: Int(body.load_le32(0)),
    vehicle: Int(body.load_le32(4)),
    sequence: body.load_le64(8),
    start,
    end,
    content,
  }
}

// Returns its bitmaps from the word `first` on. They're as long as the stretch that it claims, so
// check that against the map first. What they say of tiles outside it means nothing.
pub fn DecodedPart.draw(self, first: Size) -> Bitmaps {
  require 64 * first <= @start
  claim result.first == first
  claim every tile in @start..@end { result.status(tile) == @status(tile) }

  match @content {
    :runs(list) => runs.draw(list, @end, first)
    :groups(bytes) => {
      size = @end.ceil_div(64) - first
      origin = 16 * first - 8 * (@start / 32)
      Bitmaps {
        first,
        held: List.filled_by(size, at => read_word(bytes, origin + 16 * at)),
        wanted: List.filled_by(size, at => read_word(bytes, origin + 16 * at + 4)),
      }
    }
  }
}

inline fn has_wide_runs(start: Tile, end: Count) -> Bool { end - start > 1 << 16 }

inline fn runs_size(count: Size, is_wide: Bool) -> Int {
  if is_wide { 5 * count } else { 3 * count }
}

inline fn groups_size(start: Tile, end: Count) -> Int { 8 * (end.ceil_div(32) - start / 32) }

fn seal(ack: Ack, start: Tile, end: Count, form: u8, rest: [u8]) -> List<u8> {
  claim has_header(result, ack, start, end, form) and rest_of(result) == rest
  claim result.size == empty_size + rest.size

  frame.seal(:part, header_size + rest.size, (edit message) => {
    message.put_le32(u32(ack.edition))
    message.put_le32(u32(ack.vehicle))
    message.put_le64(ack.sequence)
    message.put_le32(u32(start))
    message.put_le32(u32(end))
    message.push(form)
    message.extend(rest)
  })
}

fn write_runs(list: [Run], start: Tile, end: Count) -> List<u8> {
  proved require divide(list, start, end)
  claim result.size == runs_size(list.size, has_wide_runs(start, end))
  claim lists(result, list, start, has_wide_runs(start, end), list.size)

  is_wide = has_wide_runs(start, end)
  var bytes = List.filled(runs_size(list.size, is_wide), u8(0))
  for n, run in list {
    if is_wide {
      bytes.store_le32(5 * n, u32(run.start - start))
      bytes[5 * n + 4] = code_of(run.status)
    } else {
      bytes.store_le16(3 * n, u16(run.start - start))
      bytes[3 * n + 2] = code_of(run.status)
    }
  }

  bytes
}

fn read_runs(bytes: [u8], start: Tile, end: Count) -> List<Run> fails FrameError {
  claim succeeds == are_runs(bytes, start, end)
  claim if succeeds {
    divide(result, start, end)
      and bytes.size == runs_size(result.size, has_wide_runs(start, end))
      and lists(bytes, result, start, has_wide_runs(start, end), result.size)
  }

  is_wide = has_wide_runs(start, end)
  count = if is_wide { bytes.size / 5 } else { bytes.size / 3 }
  if count == 0 or bytes.size != runs_size(count, is_wide) { fail :damaged }

  var list = List<Run>(), previous = -1
  list.reserve_exact(count)
  for n in 0..count {
    invariant list.size == n and lists(bytes, list, start, is_wide, n)
    invariant previous == if n == 0 { -1 } else { offset_at(bytes, n - 1, is_wide) }
    invariant every run in list { start <= run.start <= start + previous and run.start < end }
    invariant every j in 0..n, i in 0..j { list[i].start < list[j].start }

    (offset, code) = if is_wide {
      (Int(bytes.load_le32(5 * n)), bytes[5 * n + 4])
    } else {
      (Int(bytes.load_le16(3 * n)), bytes[3 * n + 2])
    }

    if code > 3 or not (previous < offset < end - start) { fail :damaged }
    status = Status { is_held: code % 2 == 1, is_wanted: code >= 2 }
    list.push(Run { start: start + offset, status })
    previous = offset
  }

  if list[0].start != start { fail :damaged }
  list
}

inline fn code_of(status: Status) -> u8 { u8(Int(status.is_held) + 2 * Int(status.is_wanted)) }

fn write_groups(held: [u64], wanted: [u64], start: Tile, end: Count) -> List<u8> {
  proved require start <= end
  claim result.size == groups_size(start, end)
  claim every tile in start..end {
    status_in_groups(result, start, tile) == runs.status_of(held, wanted, tile)
  }

  first = start / 32
  var bytes = List.filled(groups_size(start, end), u8(0))
  for n in 0..end.ceil_div(32) - first {
    invariant every k in 0..n {
      bytes.load_le32(8 * k) == group_of(held, first + k)
        and bytes.load_le32(8 * k + 4) == group_of(wanted, first + k)
    }

    bytes.store_le32(8 * n, group_of(held, first + n))
    bytes.store_le32(8 * n + 4, group_of(wanted, first + n))
  }

  bytes
}

inline fn group_of(bitmap: [u64], group: Size) -> u32 {
  claim every k in 0..32 {
    has_bit(u64(result), k) == runs.is_in(bitmap, 32 * group + k)
  }

  word = bitmap.get(group / 2) else 0
  u32.wrap(if group % 2 == 0 { word } else { word >> 32 })
}

// Joins one bitmap's bits from two groups in a row, either of which may be outside the part.
inline fn read_word(groups: [u8], at: Int) -> u64 {
  claim every k in 0..64 {
    has_bit(result, k) == has_bit(u64(groups.le32(at + 8 * (k / 32)) else 0), k % 32)
  }

  u64(groups.le32(at) else 0) | u64(groups.le32(at + 8) else 0) << 32
}

// What it says of one of its tiles.
pub spec fn DecodedPart.status(self, tile: Int) -> Status {
  match @content {
    :runs(list) => status_in(list, tile)
    :groups(bytes) => status_in_groups(bytes, @start, tile)
  }
}

// Whether it covers just these tiles, and says of them just what a reply does.
pub spec fn DecodedPart.is_part_of(self, ack: Ack, start: Int, end: Int) -> Bool {
  @edition == ack.edition
    and @vehicle == ack.vehicle
    and @sequence == ack.sequence
    and @start == start
    and @end == end
    and every tile in start..end { @status(tile) == status_by(ack, tile) }
}

spec fn status_in_groups(bytes: [u8], start: Int, tile: Int) -> Status {
  at = 8 * (tile / 32 - start / 32)
  Status {
    is_held: has_bit(u64(bytes.le32(at) else 0), tile % 32),
    is_wanted: has_bit(u64(bytes.le32(at + 4) else 0), tile % 32),
  }
}
