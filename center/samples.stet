// A few of each waiting tile's needers: the lowest and the highest in each group of 128 vehicles.
//
// A tile can't join a packet if one of the packet's receivers needs it too. A sample is one byte,
// so two byte shuffles look up a whole block's samples among the receivers. A tile that gets past
// them may still clash, and has to be checked in full.
import masks
import ../radio/ids { Count, Vehicle }
import ./grid
import ./line { Seat }

pub const group_size = 128

// A sample is 0 for nobody, or 128 plus a vehicle's number within its group. Its low half picks a
// byte of a Roster's group, and its high half picks one of these bits.
const bits: [u8; 16] = [0, 0, 0, 0, 0, 0, 0, 0, 1, 2, 4, 8, 16, 32, 64, 128]

// A set of vehicles, laid out for looking samples up.
pub type Roster { groups: List<[u8; 16]> }

pub fn Roster.new(vehicle_count: Count) -> Roster {
  claim result.is_empty()

  Roster { groups: List.filled(vehicle_count.ceil_div(group_size), [u8(0); 16]) }
}

pub inline fn Roster.add(edit self, vehicle: Vehicle) {
  @groups[vehicle / group_size][vehicle % 16] |= u8(1) << (vehicle / 16 % 8)
}

// For each block of the line, each list has a row of 64 samples for each group.
pub type Samples {
  pub readonly group_count: Count,
  lowest: List<[u8; 64]> = [],
  highest: List<[u8; 64]> = [],
}

pub fn Samples.new(vehicle_count: Count) -> Samples {
  claim vehicle_count <= group_size * result.group_count
  claim every seat: Seat, vehicle: Size { not result.names(seat, vehicle) }

  Samples { group_count: vehicle_count.ceil_div(group_size) }
}

pub fn Samples.add_block(edit self) {
  claim every seat: Seat, vehicle: Size { @names(seat, vehicle) == (old self).names(seat, vehicle) }

  @lowest.grow_by(@group_count, [0; 64])
  @highest.grow_by(@group_count, [0; 64])
}

pub fn Samples.clear(edit self, seat: Seat) {
  claim every other: Seat, vehicle: Size {
    @names(other, vehicle) == (other != seat and (old self).names(other, vehicle))
  }

  clear_column(edit @lowest, @group_count, seat)
  clear_column(edit @highest, @group_count, seat)
}

inline fn clear_column(edit rows: [[u8; 64]], group_count: Count, seat: Seat) {
  claim every other: Seat, group: Size {
    sample(rows, group_count, other, group)
      == if other == seat { 0 } else { sample(old rows, group_count, other, group) }
  }

  for edit row in rows.chunk(seat.block, group_count) { row[seat.lane] = 0 }
}

pub inline fn Samples.move(edit self, from: Seat, to: Seat) {
  claim every seat: Seat, vehicle: Size {
    @names(seat, vehicle) == (old self).names(if seat == to { from } else { seat }, vehicle)
  }

  move_column(edit @lowest, @group_count, from, to)
  move_column(edit @highest, @group_count, from, to)
}

inline fn move_column(edit rows: [[u8; 64]], group_count: Count, from: Seat, to: Seat) {
  claim every seat: Seat, group: Size {
    sample(rows, group_count, seat, group)
      == sample(old rows, group_count, if seat == to { from } else { seat }, group)
  }

  (source, target) = (Int(from.block) * group_count, Int(to.block) * group_count)
  for group in 0..group_count {
    rows[target + group][to.lane] = rows[source + group][from.lane]
  }
}

// Draws the samples of one vehicle's group again.
pub inline fn Samples.redraw(edit self, seat: Seat, needers: [u64], vehicle: Vehicle) {
  proved require vehicle < group_size * @group_count
  claim every other: Seat, named: Size {
    if other == seat and named / group_size == vehicle / group_size {
      grid.is_in(needers, named) or not @names(other, named)
    } else {
      @names(other, named) == (old self).names(other, named)
    }
  }

  group = vehicle / group_size
  (low, high) = (needers[2 * group], needers.get(2 * group + 1) else 0)
  lowest = low.trailing_zeros() + Int(low == 0) * high.trailing_zeros()
  highest = 127 - high.leading_zeros() - Int(high == 0) * low.leading_zeros()
  has_any = Int(low | high != 0)
  row = Int(seat.block) * @group_count + group
  @lowest[row][seat.lane] = u8(has_any * (group_size + lowest))
  @highest[row][seat.lane] = u8(has_any * (group_size + highest))
}

// Returns those of a block's `lanes` whose samples name nobody on the roster.
pub inline fn Samples.clear_of(self, roster: Roster, block: u32, lanes: u64) -> u64 {
  claim result & ~lanes == 0
  claim if roster.is_empty() { result == lanes }

  left = lanes & ~naming(@lowest.chunk(block, @group_count), roster.groups)
  if left == 0 {
    0
  } else {
    left & ~naming(@highest.chunk(block, @group_count), roster.groups)
  }
}

inline fn naming(rows: [[u8; 64]], groups: [[u8; 16]]) -> u64 {
  require rows.size == groups.size
  claim if every members in groups { members == [u8(0); 16] } { result == 0 }

  var found = [u8(0); 64]
  for at in 0..rows.size {
    (row, members) = (rows[at], groups[at])
    for k in 0..64 {
      found[k] |= members[Int(row[k] & 15)] & bits[Int(row[k] >> 4)]
    }
  }

  masks.bitmask_x64(k => found[k] != 0)
}

pub spec fn Roster.is_empty(self) -> Bool {
  every members in @groups { members == [u8(0); 16] }
}

// Whether one of a seat's samples is this vehicle.
pub spec fn Samples.names(self, seat: Seat, vehicle: Size) -> Bool {
  (group, name) = (vehicle / group_size, group_size + vehicle % group_size)
  sample(@lowest, @group_count, seat, group) == name
    or sample(@highest, @group_count, seat, group) == name
}

spec fn sample(rows: [[u8; 64]], group_count: Int, seat: Seat, group: Int) -> Int {
  if group >= group_count { return 0 }
  if rows.get(Int(seat.block) * group_count + group) is some(row) { row[seat.lane] } else { 0 }
}
