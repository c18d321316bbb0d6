// How long each vehicle has gone without a repair.
//
// The line alone is fair to the most urgent needs. But beside a more urgent repair, a tile may fit
// for only some of its needers, and so keep its place and take the same room in every packet. These
// waits say which vehicles are then owed that room. NOTES.md has the order, and why it's fair.
import masks
import ../radio/ids { Count }
import ./grid
import ./plan { Repair }

// Each row is for 64 vehicles, to match a word of a set of them.
pub type Waits {
  vehicle_count: Count,
  plan_count: Int = 0,
  // The number of the last plan that served each vehicle, or 0 if none has.
  last_served: List<[Int; 64]>,
  // How many plans have passed each vehicle over since then. These say who's overdue, but not who
  // goes first, since a vehicle that seldom has a chance would always be overtaken.
  passes: List<[Int; 64]>,
}

pub fn Waits.new(vehicle_count: Count) -> Waits {
  zeros = List.filled(vehicle_count.ceil_div(64), [0; 64])
  Waits { vehicle_count, last_served: zeros, passes: zeros }
}

// A plan passes over each of its contenders that it doesn't serve.
pub simd fn Waits.note_plan(edit self, contenders: [u64], repairs: [Repair]) {
  @plan_count += 1
  for at, word in contenders {
    edit row = @passes[at]
    for lane in 0..64 { row[lane] += Int((word >> lane) & 1) }
  }

  for repair in repairs {
    (at, lane) = (repair.vehicle / 64, repair.vehicle % 64)
    @last_served[at][lane] = @plan_count
    @passes[at][lane] = 0
  }
}

// A vehicle is overdue once it has a pass for each vehicle of the fleet and each tile in line.
pub inline fn Waits.overdue_among(self, vehicles: [u64], line_size: Int) -> List<u64> {
  limit = @vehicle_count + line_size
  List.filled_by(
    @passes.size,
    at => vehicles[at] & masks.bitmask_x64(lane => @passes[at][lane] >= limit),
  )
}

// Keeps only the vehicles that were last served before each of them that's among `others`.
pub inline fn Waits.keep_ahead_of(self, edit vehicles: [u64], others: [u64]) {
  var earliest = Int.max_value()
  for at, row in @last_served {
    grid.each_member(vehicles[at] & others[at], 0, lane => { earliest = min(earliest, row[lane]) })
  }

  for at, row in @last_served {
    if vehicles[at] != 0 {
      vehicles[at] &= masks.bitmask_x64(lane => row[lane] < earliest)
    }
  }
}
