// Why a search only finds cliques that keep to the limit, and why the first tile in line always
// leads one.
part of clique

// Whether each repair's vehicle needs its tile and holds all the others, and each tile is listed
// once and mends some gap.
pub spec fn Clique.is_valid(self, index: Index) -> Bool {
  every repair in @repairs {
    index.needers.has(repair.tile, repair.vehicle)
      and @tiles.has(repair.tile)
      and every tile in @tiles { tile == repair.tile or index.holds(repair.vehicle, tile) }
  }
    and every j in 0..@tiles.size, i in 0..j { @tiles[i] != @tiles[j] }
    and every tile in @tiles {
      any repair in @repairs { repair.tile == tile }
    }
    and every tile in @fully_served { index.line.waits(tile) }
}

spec fn Search.is_valid(self, index: Index) -> Bool {
  @clique.is_valid(index)
    and @keeps_to_its_bytes()
    and every repair in @clique.repairs { @answers_for(index, repair.vehicle) }
    and @knows_its_listeners(index)
    and every vehicle: Size {
      if is_in(@listeners, vehicle) {
        every tile in @clique.tiles { index.holds(vehicle, tile) }
      }
    }
}

spec fn Search.keeps_to_its_bytes(self) -> Bool {
  limit = @limits.bytes else return true
  limit.allows(@clique.tiles) and every tile in @clique.tiles {
    limit.map.get(tile) is some(bytes) and bytes.size <= @mix_size
  }
}

// Whether a vehicle is a receiver, and is citywide or holds all of the shortlist.
spec fn Search.answers_for(self, index: Index, vehicle: Size) -> Bool {
  is_in(@receivers, vehicle)
    and (is_in(index.citywide, vehicle)
      or @shortlist is some(shortlist)
        and every tile: Tile { index.holds(vehicle, tile) or not shortlist.has(tile) })
}

spec fn Search.knows_its_listeners(self, index: Index) -> Bool {
  every vehicle: Size {
    if is_in(@listeners, vehicle) {
      vehicle < index.told.size and (@has_local_listeners or is_in(index.citywide, vehicle))
    }
  }
}

spec fn Search.has_room_for(self, index: Index, tile: Tile) -> Bool {
  (if @shortlist is some(shortlist) { shortlist.has(tile) } else { true })
    and every vehicle: Size {
      not (index.needers.has(tile, vehicle) and is_in(@receivers, vehicle))
    }
    and any vehicle: Size {
      index.needers.has(tile, vehicle) and is_in(@listeners, vehicle)
    }
    and not @is_too_long(tile)
}

// Whether nothing has been added yet.
spec fn Search.is_fresh(self, index: Index) -> Bool {
  @clique.tiles.is_empty()
    and @listeners == index.needy
    and every vehicle: Size { not is_in(@receivers, vehicle) }
    and @rules_out_nothing(index.line)
}

spec fn Search.rules_out_nothing(self, line: Line) -> Bool {
  @roster.is_empty()
    and @shortlist is none
    and @regions == u64.max_value()
    and (@has_local_listeners
      or every tile: Size { line.is_citywide(tile) or not line.waits(tile) })
}

// Whether a most urgent tile leads the plan, or is the next to be tried while the plan is empty.
spec fn Search.is_led(self, index: Index, batch: [u32]) -> Bool {
  if @clique.tiles.first() is some(first) { return is_most_urgent(index.line, first) }
  @is_fresh(index) and batch.first() is some(first) and is_most_urgent(index.line, first)
}

spec fn is_most_urgent(line: Line, tile: Size) -> Bool {
  line.waits(tile) and are_below(line, Int(line.urgency_of(tile)) + 1)
}

spec fn are_below(line: Line, urgency: Int) -> Bool {
  every tile: Size { line.urgency_of(tile) < urgency or not line.waits(tile) }
}

// Whether the repairs that have been added are for just the vehicles before `end` in both rows.
spec fn lists_shared(
  repairs: [Repair],
  before: [Repair],
  tile: Tile,
  a: [u64],
  b: [u64],
  end: Int,
) -> Bool {
  before.is_prefix_of(repairs)
    and every n in before.size..repairs.size {
      repairs[n].tile == tile and is_in(a, repairs[n].vehicle) and is_in(b, repairs[n].vehicle)
    }
    and every vehicle in 0..end {
      if is_in(a, vehicle) and is_in(b, vehicle) {
        any n in before.size..repairs.size { repairs[n].vehicle == vehicle }
      }
    }
}

// Every receiver holds a tile that there's room for.
proof fn receivers_hold(search: Search, index: Index, tile: Tile) {
  require index.is_sound(), search.is_valid(index), search.has_room_for(index, tile)
  claim tile < index.tile_count and index.line.waits(tile) and not search.clique.tiles.has(tile)
  claim every repair in search.clique.repairs { index.holds(repair.vehicle, tile) }

  index_says_of(index, tile)
}
