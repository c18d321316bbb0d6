import bitset { BitSet }
import random
import ../radio/ack { Ack }

// The sets stop at different tiles, so that their words are of different lengths.
fn random_set(edit rng: random.Rng, tile_count: Count) -> BitSet {
  var set = BitSet.new()
  for tile in 0..rng.below(tile_count + 1) {
    if rng.chance(0.5) { set.add(tile) }
  }

  set
}

test "the index always says what the newest replies say" (seed: u32) {
  tile_count = 130
  vehicles: List<Vehicle> = [0, 63, 64, 129]
  var rng = random.new(seed), index = Index.new(130, tile_count)
  var latest = vehicles.map(vehicle => {
    Ack { vehicle, sequence: 0, held: BitSet.new(), wanted: BitSet.new() }
  })

  var pictures = List.filled(130, Picture.blank(tile_count))
  for _ in 0..rng.below(12) {
    edit ack = latest[rng.below(latest.size)]
    held = random_set(edit rng, tile_count)
    newer = Ack { ..ack, held, wanted: random_set(edit rng, tile_count) }
    changes = pictures[ack.vehicle].redraw(newer.held.key(), newer.wanted.key())
    index.revise(ack.vehicle, pictures[ack.vehicle], changes)
    ack = newer
  }

  for tile in 0..tile_count {
    holders = latest.filter(ack => ack.held.has(tile)).map(ack => ack.vehicle)
    needers =
      latest.filter(ack => ack.wanted.has(tile) and not ack.held.has(tile)).map(ack => ack.vehicle)
    var others = index.needers.row(tile).map(word => ~word)
    index.blanks.keep_holders(edit others, tile)
    expect BitSet.of_words(others).list() == holders.map(v => Size(v))
    expect BitSet.of_words(copy index.needers.row(tile)).list() == needers.map(v => Size(v))
    expect index.line.has(tile) == not needers.is_empty()
  }
}
