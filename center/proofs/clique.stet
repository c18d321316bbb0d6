// Why a search only finds cliques that keep to the limit, and why the first tile in line always
// leads one.
part of clique

// Whether each repair's vehicle needs its tile and holds all the others, and each tile is listed
// once and mends some gap.
pub spec fn Clique.is_valid(self, index: Index) -> Bool {
  every repair in @plan.repairs {
    index.needers.has(repair.tile, repair.vehicle)
      and @plan.tiles.has(repair.tile)
      and every tile in @plan.tiles { tile == repair.tile or index.holds(repair.vehicle, tile) }
  }
    and every j in 0..@plan.tiles.size, i in 0..j { @plan.tiles[i] != @plan.tiles[j] }
    and every tile in @plan.tiles {
      any repair in @plan.repairs { repair.tile == tile }
    }
    and every tile in @fully_served { index.line.waits(tile) }
}

// Whether these tiles aren't a mix, or their packet keeps to the limit whichever is the longest.
pub spec fn ByteLimit.allows(self, tiles: [Tile]) -> Bool {
  tiles.size <= 1 or every tile in tiles {
    @map.get(tile) is some(bytes) and 13 + 12 * tiles.size + bytes.size <= @max_bytes
  }
}

// Whether the packet that mixes these tiles is longer than the limit.
pub spec fn ByteLimit.is_exceeded_by(self, tiles: [Tile]) -> Bool {
  any tile in tiles {
    @map.get(tile) is some(bytes) and 13 + 12 * tiles.size + bytes.size > @max_bytes
  }
}

spec fn Search.is_valid(self, index: Index) -> Bool {
  @clique.is_valid(index)
    and @keeps_to_its_limit()
    and every repair in @clique.plan.repairs { @answers_for(index, repair.vehicle) }
    and @knows_its_listeners(index)
    and every vehicle: Size {
      if is_in(@listeners, vehicle) {
        every tile in @clique.plan.tiles { index.holds(vehicle, tile) }
      }
    }
}

spec fn Search.keeps_to_its_limit(self) -> Bool {
  limit = @byte_limit else return true
  limit.allows(@clique.plan.tiles) and every tile in @clique.plan.tiles {
    limit.map.get(tile) is some(bytes) and bytes.size <= @mix_size
  }
}

// Whether a vehicle is a receiver, and is citywide or holds all of the shortlist.
spec fn Search.answers_for(self, index: Index, vehicle: Size) -> Bool {
  is_in(@receivers, vehicle)
    and (is_in(index.citywide, vehicle)
      or @shortlist is some(shortlist)
        and every tile: Tile { index.holds(vehicle, tile) or not shortlist.has(tile) })
}

spec fn Search.knows_its_listeners(self, index: Index) -> Bool {
  every vehicle: Size {
    if is_in(@listeners, vehicle) {
      vehicle < index.told.size and (@has_local_listeners or is_in(index.citywide, vehicle))
    }
  }
}

spec fn Search.has_room_for(self, index: Index, tile: Tile) -> Bool {
  (if @shortlist is some(shortlist) { shortlist.has(tile) } else { true })
    and every vehicle: Size {
      not (index.needers.has(tile, vehicle) and is_in(@receivers, vehicle))
    }
    and any vehicle: Size {
      index.needers.has(tile, vehicle) and is_in(@listeners, vehicle)
    }
    and not @is_too_long(tile)
}

// Whether nothing has been added yet.
spec fn Search.is_fresh(self, index: Index) -> Bool {
  @clique.plan.tiles.is_empty()
    and @listeners == index.needy
    and every vehicle: Size { not is_in(@receivers, vehicle) }
    and @rules_out_nothing(index.line)
}

spec fn Search.rules_out_nothing(self, line: Line) -> Bool {
  @roster.is_empty()
    and @shortlist is none
    and @regions == u64.max_value()
    and (@has_local_listeners
      or every tile: Size { line.is_citywide(tile) or not line.waits(tile) })
}

// Whether a most urgent tile leads the plan, or is the next to be tried while the plan is empty.
spec fn Search.is_led(self, index: Index, batch: [u32]) -> Bool {
  if @clique.plan.tiles.first() is some(first) { return is_most_urgent(index.line, first) }
  @is_fresh(index) and batch.first() is some(first) and is_most_urgent(index.line, first)
}

spec fn is_most_urgent(line: Line, tile: Size) -> Bool {
  line.waits(tile) and are_below(line, Int(line.urgency_of(tile)) + 1)
}

spec fn are_below(line: Line, urgency: Int) -> Bool {
  every tile: Size { line.urgency_of(tile) < urgency or not line.waits(tile) }
}

// Whether the repairs that have been added are for just the vehicles before `end` in both rows.
spec fn lists_shared(
  repairs: [Repair],
  before: [Repair],
  tile: Tile,
  a: [u64],
  b: [u64],
  end: Int,
) -> Bool {
  before.is_prefix_of(repairs)
    and every n in before.size..repairs.size {
      repairs[n].tile == tile and is_in(a, repairs[n].vehicle) and is_in(b, repairs[n].vehicle)
    }
    and every vehicle in 0..end {
      if is_in(a, vehicle) and is_in(b, vehicle) {
        any n in before.size..repairs.size { repairs[n].vehicle == vehicle }
      }
    }
}

// Every receiver holds a tile that there's room for.
proof fn receivers_hold(search: Search, index: Index, tile: Tile) {
  require index.is_sound(), search.is_valid(index), search.has_room_for(index, tile)
  claim tile < index.tile_count
    and index.line.waits(tile)
    and not search.clique.plan.tiles.has(tile)
  claim every repair in search.clique.plan.repairs { index.holds(repair.vehicle, tile) }

  index_says_of(index, tile)
}
