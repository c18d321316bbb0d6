// The 64 bits of a word, which are called its lanes.
import masks

// Returns a bit for each of the 64 numbers from 64 * `at` on that comes before `end`.
pub inline fn lanes_before(end: Size, at: Size) -> u64 {
  claim every lane in 0..64 { has_bit(result, lane) == (64 * at + lane < end) }

  if at < end / 64 { u64.max_value() } else if at == end / 64 { lanes_below(end % 64) } else { 0 }
}

pub inline fn lanes_below(lane: masks.Lane64) -> u64 {
  claim every k in 0..64 { has_bit(result, k) == (k < lane) }

  (u64(1) << lane) - 1
}

// Whether `unseen` is a word without some of its lowest bits.
pub spec fn is_rest(unseen: u64, word: u64) -> Bool {
  every k in 0..64 {
    has_bit(unseen, k) == (has_bit(word, k) and k >= masks.first_set_bit(unseen))
  }
}
