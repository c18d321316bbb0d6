// The vehicles' replies turned sideways: who holds each tile, who needs it, and its place in line.
import masks
import ../radio/ids { Count, Tile, Vehicle }
import ../radio/lanes { is_rest }
import ./blanks { Blanks }
import ./grid { Grid, is_in }
import ./line { Line, Urgency }
import ./picture { Change, Picture, Word }
import ./tally { Tally, cover_map, fit_map, is_held, is_needed, lead_to }

part proofs/index

// A tile is in the line exactly when it has a needer.
pub data Index {
  tile_count: Count,
  needers: Grid,
  blanks: Blanks,
  line: Line,
  tallies: List<Tally>,
  // The vehicles that need some tile.
  needy: List<u64>,
  // The vehicles that hold or want every tile. The others are called local.
  citywide: List<u64>,
  // The words of each vehicle's newest reply, which all of the above follow.
  told: ProofOnly<List<List<Word>>>,
}

pub fn Index.new(vehicle_count: Count, tile_count: Count) -> Index {
  claim result.is_sound() and result.tile_count == tile_count and result.told.size == vehicle_count
  claim every words in result.told {
    every word in words { word == Word { held: 0, wanted: 0 } }
  }

  claim every tile: Size { result.line.urgency_of(tile) == 0 }

  spec nothing = range_list(0, tile_count.ceil_div(64)).map(_ => Word { held: 0, wanted: 0 })
  Index {
    tile_count,
    needers: Grid.new(vehicle_count, tile_count),
    blanks: Blanks.new(vehicle_count, tile_count),
    line: Line.new(vehicle_count, tile_count),
    tallies: List.filled(vehicle_count, Tally {}),
    needy: List.filled(vehicle_count.ceil_div(64), u64(0)),
    citywide: List.filled(vehicle_count.ceil_div(64), u64(0)),
    told: proof_only(range_list(0, vehicle_count).map(_ => nothing)),
  }
}

// Follows the changes that have been made to a vehicle's picture, touching only the tiles that
// differ.
pub simd fn Index.revise(edit self, vehicle: Vehicle, picture: Picture, changes: [Change]) {
  spec words = picture.words(old @tile_count)

  proved require @is_sound() and vehicle < @told.size
  proved require fit_map(words, @tile_count) and lead_to(changes, @told[vehicle], words)
  claim @is_sound() and @told == (old @told).with_item_at(vehicle, words)
  claim @tile_count == old @tile_count and @line.keeps_urgencies(old @line)

  @update_tally(vehicle, changes)
  proof tally.gains_add_up(changes, @told[vehicle], words)
  proof tally.count_shows_needs(words, @tile_count)
  proof tally.count_shows_cover(words, @tile_count)

  Tally { held, needed } = @tallies[vehicle]
  had_needs = grid.has(@needy, vehicle)
  has_moved = grid.has(@citywide, vehicle) != (held + needed == @tile_count)
  if had_needs != (needed > 0) { grid.toggle(edit @needy, vehicle) }
  if has_moved { grid.toggle(edit @citywide, vehicle) }

  // Only the marks of this vehicle's needs can be wrong now, and the steps below mend those.
  prove every tile: Size {
    @has_marked(tile) or has_moved and had_needs and @needers.has(tile, vehicle)
  }

  @follow_all(vehicle, changes, proof_only(words))
  prove @has_needs_of(vehicle, words) by { needs_by_tile(self, vehicle, words) }
  if has_moved and had_needs { @mark_needs(picture) }
  @told = proof_only(@told.with_item_at(vehicle, words))
  prove every tile: Size { @has_marked(tile) }
  prove every other: Size, tile: Size {
    other == vehicle or @needers.has(tile, other) == (old @needers).has(tile, other)
  }

  prove @agrees_on(vehicle)
  prove every other in 0..@told.size { other == vehicle or @agrees_on(other) }
}

pub inline fn Index.set_urgency(edit self, tile: Tile, urgency: Urgency) {
  proved require @is_sound()
  claim @is_sound() and identical(self, Index { ..old self, line: @line })
  claim every other: Size {
    @line.urgency_of(other) == if other == tile { urgency } else { (old @line).urgency_of(other) }
  }

  @line.set_urgency(tile, urgency)
}

// Sends waiting tiles to the back of the line, one after another.
pub inline fn Index.put_last(edit self, tiles: [Tile]) {
  proved require @is_sound() and every tile in tiles { @line.waits(tile) }
  claim @is_sound() and identical(self, Index { ..old self, line: @line })
  claim @line.keeps_urgencies(old @line)

  for tile in tiles { @line.put_last(tile) }

  proof only_order_changed(self, old self)
}

// Returns how many needs these vehicles have between them.
pub fn Index.need_count(self, vehicles: [u64]) -> Int {
  var count = 0
  for at, word in vehicles {
    grid.each_member(word, at, vehicle => { count += @tallies[vehicle].needed })
  }

  count
}

inline fn Index.update_tally(edit self, vehicle: Vehicle, changes: [Change]) {
  spec before = (old @tallies)[vehicle]

  proved require vehicle < @tallies.size
  claim identical(self, Index {
    ..old self,
    tallies: (old @tallies).with_item_at(vehicle, @tallies[vehicle]),
  })

  claim @tallies[vehicle].held == before.held + changes.sum(change => tally.held_gain(change))
  claim @tallies[vehicle].needed == before.needed + changes.sum(change => tally.needed_gain(change))

  edit counts = @tallies[vehicle]
  for change in changes {
    counts.follow(change)
    first = 64 * change.at + (change.before.needed() ^ change.after.needed()).trailing_zeros()
    @needers.prefetch(first)
    @line.prefetch(first)
  }
}

inline fn Index.follow_all(
  edit self,
  vehicle: Vehicle,
  changes: [Change],
  words: ProofOnly<List<Word>>,
) {
  proved require @is_lined_up() and vehicle < @told.size and lead_to(changes, @told[vehicle], words)
  proved require @has_words(vehicle, @told[vehicle])
  claim @is_revision(old self, vehicle) and @has_words(vehicle, words)
  claim every other in 0..@told.size {
    if other != vehicle and (old self).has_words(other, @told[other]) {
      @has_words(other, @told[other])
    }
  }

  for done, change in changes {
    invariant every at in 0..words.size {
      @has_word(
        vehicle,
        at,
        if done == changes.size or at < changes[done].at { words[at] } else { @told[vehicle][at] },
      )
    }

    @follow(vehicle, change)
  }
}

inline fn Index.follow(edit self, vehicle: Vehicle, change: Change) {
  proved require @is_lined_up()
    and vehicle < @told.size
    and @has_word(vehicle, change.at, change.before)
  claim @is_revision(old self, vehicle) and @has_word(vehicle, change.at, change.after)
  claim every other: Size, at: Size, word: Word {
    if (other != vehicle or at != change.at) and (old self).has_word(other, at, word) {
      @has_word(other, at, word)
    }
  }

  Change { at, before, after } = change
  @blanks.revise(vehicle, change)
  @add_needs(vehicle, at, after.needed() & ~before.needed())
  @remove_needs(vehicle, at, before.needed() & ~after.needed())
}

inline fn Index.add_needs(edit self, vehicle: Vehicle, at: Size, lanes: u64) {
  proved require @is_lined_up() and vehicle < @told.size
  proved require every lane in 0..64 {
    not (has_bit(lanes, lane) and @needers.has(64 * at + lane, vehicle))
  }

  claim @has_toggled(old self, vehicle, at, lanes, end: 64 * at + 64)

  var unseen = lanes
  while unseen != 0 {
    invariant is_rest(unseen, lanes)
    invariant @has_toggled(old self, vehicle, at, lanes, end: 64 * at + masks.first_set_bit(unseen))

    @add_need(vehicle, 64 * at + grid.take_first(edit unseen))
  }
}

inline fn Index.remove_needs(edit self, vehicle: Vehicle, at: Size, lanes: u64) {
  proved require @is_lined_up() and vehicle < @told.size
  proved require every lane in 0..64 {
    not has_bit(lanes, lane) or @needers.has(64 * at + lane, vehicle)
  }

  claim @has_toggled(old self, vehicle, at, lanes, end: 64 * at + 64)

  var unseen = lanes
  while unseen != 0 {
    invariant is_rest(unseen, lanes)
    invariant @has_toggled(old self, vehicle, at, lanes, end: 64 * at + masks.first_set_bit(unseen))

    @remove_need(vehicle, 64 * at + grid.take_first(edit unseen))
  }
}

inline fn Index.add_need(edit self, vehicle: Vehicle, tile: Tile) {
  proved require @is_lined_up() and vehicle < @told.size and not @needers.has(tile, vehicle)
  claim @is_revision(old self, vehicle) and identical(@blanks, old @blanks)
  claim every other: Size {
    @needers.has(other, vehicle) == (other == tile or (old @needers).has(other, vehicle))
  }

  @needers.toggle(tile, vehicle)
  if not @line.has(tile) { @line.add(tile) }
  @line.note_needers(tile, @needers.row(tile), vehicle)
  if grid.has(@citywide, vehicle) { @line.set_citywide(tile, true) }
  prove @needers.has(tile, vehicle) and @has_listed(tile)
  proof others_are_kept(self, old self, tile)
}

inline fn Index.remove_need(edit self, vehicle: Vehicle, tile: Tile) {
  proved require @is_lined_up() and vehicle < @told.size and @needers.has(tile, vehicle)
  claim @is_revision(old self, vehicle) and identical(@blanks, old @blanks)
  claim every other: Size {
    @needers.has(other, vehicle) == (other != tile and (old @needers).has(other, vehicle))
  }

  @needers.toggle(tile, vehicle)
  if grid.is_empty(@needers.row(tile)) {
    @line.remove(tile)
  } else {
    @line.note_needers(tile, @needers.row(tile), vehicle)
    @mark_if_citywide(tile)
  }

  prove @has_listed(tile) and @has_marked(tile)
  proof others_are_kept(self, old self, tile)
}

// Marks each tile that a vehicle needs afresh, after it has become citywide or local.
inline fn Index.mark_needs(edit self, picture: Picture) {
  spec words = picture.words(old @tile_count)

  proved require @is_lined_up()
    and every tile: Size { @line.waits(tile) or not is_needed(words, tile) }
  claim @has_marked_up_to(old self, words, end: 64 * words.size)

  for at in 0..@tile_count.ceil_div(64) {
    invariant @has_marked_up_to(old self, words, end: 64 * at)

    var unseen = picture.word(at).needed()
    while unseen != 0 {
      invariant is_rest(unseen, words[at].needed())
      invariant @has_marked_up_to(old self, words, end: 64 * at + masks.first_set_bit(unseen))

      @mark_if_citywide(64 * at + grid.take_first(edit unseen))
    }
  }
}

inline fn Index.mark_if_citywide(edit self, tile: Tile) {
  proved require @line.waits(tile)
  claim every other: Size {
    @has_marked(other) == (other == tile or (old self).has_marked(other))
      and @has_listed(other) == (old self).has_listed(other)
  }

  claim @line.keeps_notes_but(old @line, tile)

  @line.set_citywide(tile, grid.overlap(@needers.row(tile), @citywide))
}
