// What a vehicle tells the center.
import bitset { BitSet }
import ./ids { Vehicle }

// A whole picture of one vehicle, and not a list of changes, so a lost reply is made good by the
// next. The vehicle needs each tile that's wanted and isn't held.
pub data Ack {
  vehicle: Vehicle,
  // A vehicle's later replies have higher numbers.
  sequence: u64,
  held: BitSet,
  wanted: BitSet,
}
