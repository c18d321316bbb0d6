// Why a part reads back as it was written.
part of part_layout

// What comes between a message's header and its checksum.
spec fn rest_of(message: [u8]) -> [u8] {
  if message.size < empty_size { [] } else { message[1 + header_size..message.size - 4] }
}

spec fn has_header(message: [u8], ack: Ack, start: Int, end: Int, form: u8) -> Bool {
  message.size >= empty_size
    and frame.is_sealed(:part, message)
    and message.load_le32(1) == ack.edition
    and message.load_le32(5) == ack.vehicle
    and message.load_le64(9) == ack.sequence
    and message.load_le32(17) == start
    and message.load_le32(21) == end
    and message[25] == form
}

spec fn is_part(message: [u8]) -> Bool {
  if message.size < empty_size { return false }
  (start, end) = (Int(message.load_le32(17)), Int(message.load_le32(21)))
  frame.is_sealed(:part, message)
    and (start < end or start == 0)
    and if message[25] == runs_form {
      are_runs(rest_of(message), start, end)
    } else {
      message[25] == groups_form and rest_of(message).size == groups_size(start, end)
    }
}

spec fn DecodedPart.is_read_from(self, message: [u8]) -> Bool {
  is_wide = has_wide_runs(@start, @end)
  message.size >= empty_size
    and @edition == message.load_le32(1)
    and @vehicle == message.load_le32(5)
    and @sequence == message.load_le64(9)
    and @start == message.load_le32(17)
    and @end == message.load_le32(21)
    and match @content {
      :runs(list) => message[25] == runs_form
        and list.size == run_count(rest_of(message), is_wide)
        and lists(rest_of(message), list, @start, is_wide, list.size)
      :groups(bytes) => message[25] == groups_form and bytes == rest_of(message)
    }
}

spec fn run_count(bytes: [u8], is_wide: Bool) -> Int {
  if is_wide { bytes.size / 5 } else { bytes.size / 3 }
}

spec fn offset_at(bytes: [u8], n: Int, is_wide: Bool) -> Int {
  if not (0 <= n < run_count(bytes, is_wide)) { return -1 }
  if is_wide { Int(bytes.load_le32(5 * n)) } else { Int(bytes.load_le16(3 * n)) }
}

spec fn code_at(bytes: [u8], n: Int, is_wide: Bool) -> u8 {
  bytes.get(if is_wide { 5 * n + 4 } else { 3 * n + 2 }) else 0
}

spec fn is_run_at(bytes: [u8], n: Int, start: Tile, end: Count) -> Bool {
  is_wide = has_wide_runs(start, end)
  code_at(bytes, n, is_wide) <= 3
    and offset_at(bytes, n - 1, is_wide) < offset_at(bytes, n, is_wide) < end - start
}

spec fn are_runs(bytes: [u8], start: Tile, end: Count) -> Bool {
  is_wide = has_wide_runs(start, end)
  (if is_wide { bytes.size % 5 } else { bytes.size % 3 }) == 0
    and offset_at(bytes, 0, is_wide) == 0
    and every n in 0..run_count(bytes, is_wide) { is_run_at(bytes, n, start, end) }
}

// Whether the first `count` of these runs are in the bytes.
spec fn lists(bytes: [u8], list: [Run], start: Int, is_wide: Bool, count: Int) -> Bool {
  count <= list.size and every n in 0..count {
    offset_at(bytes, n, is_wide) == list[n].start - start
      and code_at(bytes, n, is_wide) == code_of(list[n].status)
  }
}

proof fn runs_read_back(message: [u8], ack: Ack, start: Tile, end: Count, list: [Run]) {
  spec is_wide = has_wide_runs(start, end)

  require has_header(message, ack, start, end, runs_form), divide(list, start, end)
  require rest_of(message).size == if is_wide { 5 * list.size } else { 3 * list.size }
  require lists(rest_of(message), list, start, is_wide, list.size), message.size <= 1 << 48
  require every tile in start..end { status_in(list, tile) == status_by(ack, tile) }

  claim decode(message).is_part_of(ack, start, end)

  prove every n in 0..list.size { is_run_at(rest_of(message), n, start, end) }
}
