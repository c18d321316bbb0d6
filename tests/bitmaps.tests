// Bitmaps for tests, with the long stretches of ones and of zeros that real replies have.
import random { Rng }

pub fn random_word(edit rng: Rng) -> u64 {
  bit = u64(1) << rng.below(64)
  [0, u64.max_value(), bit, ~bit, rng.next()][rng.below(5)]
}

pub fn random_bitmap(edit rng: Rng) -> List<u64> {
  var bitmap = List<u64>()
  for _ in 0..rng.below(5) {
    usual = [0, u64.max_value()][rng.below(2)]
    odd_share = [0.0, 0.02, 1.0][rng.below(3)]
    for _ in 0..[64, 128, rng.below(100)][rng.below(3)] {
      bitmap.push(if rng.chance(odd_share) { random_word(edit rng) } else { usual })
    }
  }

  bitmap
}
