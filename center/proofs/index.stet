// What it means for the index to be right.
part of index

// Whether it has been told just these replies.
pub spec fn Index.was_told(self, latest: [Picture?]) -> Bool {
  @told.size == latest.size and every vehicle, reply in latest {
    if reply is some(picture) {
      picture.has_words(@told[vehicle])
    } else {
      every word in @told[vehicle] { word == Word { held: 0, wanted: 0 } }
    }
  }
}

// Whether all its tables say just what it has been told.
pub spec fn Index.is_sound(self) -> Bool {
  @is_lined_up()
    and every tile: Size { @has_marked(tile) }
    and every vehicle in 0..@told.size { @agrees_on(vehicle) }
    and every vehicle: Size { vehicle < @told.size or not is_in(@needy, vehicle) }
}

// Whether the tables have the right sizes, and the line has just the tiles that are needed.
pub spec fn Index.is_lined_up(self) -> Bool {
  @needers.has_shape(@told.size, @tile_count)
    and @line.has_shape(@told.size, @tile_count)
    and @blanks.vehicle_count == @told.size
    and @blanks.tile_count == @tile_count
    and @tallies.size == @told.size
    and @line.is_ranked()
    and every tile: Size { @has_listed(tile) }
    and every tile: Size, vehicle: Size { vehicle < @told.size or not @needers.has(tile, vehicle) }
}

// Whether a tile is in the line just if it has a needer, and its samples name only needers.
pub spec fn Index.has_listed(self, tile: Size) -> Bool {
  @line.waits(tile) == any vehicle: Size { @needers.has(tile, vehicle) } and every vehicle: Size {
    @needers.has(tile, vehicle) or not @line.names(tile, vehicle)
  }
}

// Whether a tile is marked just if a citywide vehicle needs it.
pub spec fn Index.has_marked(self, tile: Size) -> Bool {
  @line.is_citywide(tile)
    == any vehicle: Size { @needers.has(tile, vehicle) and is_in(@citywide, vehicle) }
}

pub spec fn Index.agrees_on(self, vehicle: Size) -> Bool {
  words = @told.get(vehicle) else return false
  fit_map(words, @tile_count)
    and @has_words(vehicle, words)
    and @has_needs_of(vehicle, words)
    and @tallies.get(vehicle) is some(counts)
    and counts.held == tally.held_count(words)
    and counts.needed == tally.needed_count(words)
    and is_in(@needy, vehicle) == any tile in 0..@tile_count { is_needed(words, tile) }
    and (cover_map(words, @tile_count) or not is_in(@citywide, vehicle))
}

pub spec fn Index.has_needs_of(self, vehicle: Size, words: [Word]) -> Bool {
  every tile: Size { @needers.has(tile, vehicle) == is_needed(words, tile) }
}

pub spec fn Index.has_words(self, vehicle: Size, words: [Word]) -> Bool {
  every at in 0..words.size { @has_word(vehicle, at, words[at]) }
}

pub spec fn Index.has_word(self, vehicle: Size, at: Int, word: Word) -> Bool {
  0 <= at < 1 << 32 and @blanks.follows(vehicle, at, word) and every lane in 0..64 {
    @needers.has(64 * at + lane, vehicle) == has_bit(word.needed(), lane)
  }
}

// Whether only one vehicle's needs and blanks have changed, and the line has followed them. A mark
// that was wrong may still be, unless the vehicle has stopped needing that tile.
pub spec fn Index.is_revision(self, before: Index, vehicle: Size) -> Bool {
  identical(self, Index { ..before, needers: @needers, blanks: @blanks, line: @line })
    and @is_lined_up()
    and @line.keeps_urgencies(before.line)
    and every tile: Size, other: Size {
      other == vehicle or @needers.has(tile, other) == before.needers.has(tile, other)
    }
    and every tile: Size {
      if before.has_marked(tile)
          or before.needers.has(tile, vehicle) and not @needers.has(tile, vehicle) {
        @has_marked(tile)
      }
    }
}

// Whether the vehicle's needs have changed at just those of a word's lanes that are before `end`.
spec fn Index.has_toggled(
  self,
  before: Index,
  vehicle: Size,
  at: Int,
  lanes: u64,
  end: Int,
) -> Bool {
  @is_revision(before, vehicle) and identical(@blanks, before.blanks) and every tile: Size {
    @needers.has(tile, vehicle)
      == (before.needers.has(tile, vehicle) != (tile < end and has_bit(lanes, tile - 64 * at)))
  }
}

// Whether only marks have changed, and those of a reply's needs before `end` are now right.
spec fn Index.has_marked_up_to(self, before: Index, words: [Word], end: Int) -> Bool {
  identical(self, Index { ..before, line: @line })
    and @is_lined_up()
    and @line.keeps_urgencies(before.line)
    and every tile: Size { @line.waits(tile) == before.line.waits(tile) }
    and every tile: Size {
      if before.has_marked(tile) or tile < end and is_needed(words, tile) { @has_marked(tile) }
    }
}

// What's true of a tile stays so while only another one's needers and notes change.
pub proof fn others_are_kept(index: Index, before: Index, changed: Int) {
  require index.line.keeps_notes_but(before.line, changed), index.citywide == before.citywide
  require every tile: Size, vehicle: Size {
    tile == changed or index.needers.has(tile, vehicle) == before.needers.has(tile, vehicle)
  }

  claim every tile: Size {
    tile == changed or index.has_listed(tile) == before.has_listed(tile)
  }

  claim every tile: Size {
    tile == changed or index.has_marked(tile) == before.has_marked(tile)
  }
}

proof fn needs_by_tile(index: Index, vehicle: Size, words: [Word]) {
  require index.is_lined_up(), fit_map(words, index.tile_count), index.has_words(vehicle, words)
  claim index.has_needs_of(vehicle, words)
}

proof fn only_order_changed(index: Index, before: Index) {
  require before.is_sound(), identical(index, Index { ..before, line: index.line })
  require index.line.keeps_notes(before.line), index.line.is_ranked()
  require index.line.has_shape(index.told.size, index.tile_count)
  claim index.is_sound()
}

pub spec fn Index.holds(self, vehicle: Size, tile: Size) -> Bool {
  @told.get(vehicle) is some(words) and is_held(words, tile)
}

// What a search may conclude about one tile.
pub proof fn index_says_of(index: Index, tile: Tile) {
  require index.is_sound()
  claim every vehicle: Size {
    if index.needers.has(tile, vehicle) {
      vehicle < index.told.size
        and tile < index.tile_count
        and index.line.waits(tile)
        and not index.holds(vehicle, tile)
    }
  }

  claim every vehicle: Size {
    if vehicle < index.told.size and tile < index.tile_count {
      spec word = index.told[vehicle].get(tile / 64) else Word { held: 0, wanted: 0 }
      index.blanks.follows(vehicle, tile / 64, word)
        and index.needers.has(tile, vehicle) == has_bit(word.needed(), tile % 64)
        and index.holds(vehicle, tile) == has_bit(word.held, tile % 64)
        and if is_in(index.citywide, vehicle) {
          index.needers.has(tile, vehicle) or index.holds(vehicle, tile)
        }
    }
  }
}

// So each waiting tile has a needy vehicle to serve, and is marked if they're all citywide.
pub proof fn needers_are_needy(index: Index) {
  require index.is_sound()
  claim every tile: Size {
    if index.line.waits(tile) {
      any vehicle: Size {
        index.needers.has(tile, vehicle) and is_in(index.needy, vehicle)
      }
    }
  }

  claim if every vehicle: Size {
    is_in(index.citywide, vehicle) or not is_in(index.needy, vehicle)
  } {
    every tile: Size { index.line.is_citywide(tile) or not index.line.waits(tile) }
  }
}
