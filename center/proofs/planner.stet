// The terms in which the planner's claims say what it knows, and what a message does to that.
part of planner

pub spec fn Planner.is_unheard(self, vehicle: Vehicle, tile: Tile) -> Bool {
  if @latest.get(vehicle) is some(some(picture)) {
    picture.unheard.has(tile)
  } else {
    tile < @tile_count
  }
}

// Whether a part with the vehicle's newest number may still cover the tile.
pub spec fn Planner.awaits(self, vehicle: Vehicle, tile: Tile) -> Bool {
  @latest.get(vehicle) is some(some(picture))
    and not picture.is_forgotten
    and picture.unconfirmed.has(tile)
}

pub spec fn Planner.is_unconfirmed(self, vehicle: Vehicle, tile: Tile) -> Bool {
  @is_unheard(vehicle, tile) or @awaits(vehicle, tile)
}

pub spec fn accepts_reply(planner: Planner, ack: Ack) -> Bool {
  ack.edition == planner.edition and ack.vehicle < planner.vehicle_count and every tile: Size {
    if ack.held.has(tile) or ack.wanted.has(tile) { tile < planner.tile_count }
  }
}

pub spec fn accepts_part(planner: Planner, part: DecodedPart) -> Bool {
  part.edition == planner.edition
    and part.vehicle < planner.vehicle_count
    and part.end <= planner.tile_count
}

pub spec fn is_stale_reply(planner: Planner, ack: Ack) -> Bool {
  planner.last_sequence(ack.vehicle) is some(last) and ack.sequence <= last
}

pub spec fn is_stale_part(planner: Planner, part: DecodedPart) -> Bool {
  last = planner.last_sequence(part.vehicle) else return false
  part.sequence < last
    or part.sequence == last
      and (part.start == part.end
        or any tile in part.start..part.end { not planner.awaits(part.vehicle, tile) })
}

// Whether it has heard this of a tile, and awaits no more of it under the vehicle's newest number.
pub spec fn has_heard(planner: Planner, vehicle: Vehicle, tile: Tile, status: Status) -> Bool {
  planner.is_delivered(vehicle, tile) == status.is_held
    and planner.is_needed(vehicle, tile) == (status.is_wanted and not status.is_held)
    and not planner.is_unheard(vehicle, tile)
    and not planner.awaits(vehicle, tile)
}

pub spec fn has_applied_reply(after: Planner, before: Planner, ack: Ack) -> Bool {
  after.last_sequence(ack.vehicle) == ack.sequence
    and every tile: Tile { has_heard(after, ack.vehicle, tile, status_by(ack, tile)) }
    and every other: Vehicle { other == ack.vehicle or knows_the_same(after, before, other) }
}

// Whether just a part's own tiles have changed, to just what it says of them. If its number is new,
// all the map's other tiles are awaited under it.
pub spec fn has_applied_part(after: Planner, before: Planner, part: DecodedPart) -> Bool {
  is_newer = before.last_sequence(part.vehicle) != part.sequence
  after.last_sequence(part.vehicle) == part.sequence
    and every tile: Tile {
      if part.start <= tile < part.end {
        has_heard(after, part.vehicle, tile, part.status(tile))
      } else {
        knows_the_same_of(after, before, part.vehicle, tile)
          and after.awaits(part.vehicle, tile)
            == if is_newer { tile < after.tile_count } else { before.awaits(part.vehicle, tile) }
      }
    }
    and every other: Vehicle {
      other == part.vehicle or knows_the_same(after, before, other)
    }
}

pub spec fn knows_the_same(a: Planner, b: Planner, vehicle: Vehicle) -> Bool {
  a.last_sequence(vehicle) == b.last_sequence(vehicle) and every tile: Tile {
    knows_the_same_of(a, b, vehicle, tile) and a.awaits(vehicle, tile) == b.awaits(vehicle, tile)
  }
}

pub spec fn knows_the_same_of(a: Planner, b: Planner, vehicle: Vehicle, tile: Tile) -> Bool {
  a.is_delivered(vehicle, tile) == b.is_delivered(vehicle, tile)
    and a.is_needed(vehicle, tile) == b.is_needed(vehicle, tile)
    and a.is_unheard(vehicle, tile) == b.is_unheard(vehicle, tile)
}

// Whether a vehicle's newest number has risen, or else it's the same, and a tile has only come to
// count as delivered or needed if it was awaited under that number and never will be again.
spec fn only_moves_on(after: Planner, before: Planner, vehicle: Vehicle) -> Bool {
  last = before.last_sequence(vehicle) else return true
  newest = after.last_sequence(vehicle) else return false
  newest > last
    or newest == last and every tile: Tile {
      if before.awaits(vehicle, tile) != after.awaits(vehicle, tile) {
        before.awaits(vehicle, tile)
      } else {
        (before.is_delivered(vehicle, tile) or not after.is_delivered(vehicle, tile))
          and (before.is_needed(vehicle, tile) or not after.is_needed(vehicle, tile))
      }
    }
}

// The index has just the needers and holders that the replies give, and lines up just their needs.
proof fn index_agrees_with_replies(planner: Planner) {
  claim every vehicle: Vehicle, tile: Tile {
    planner.index.needers.has(tile, vehicle) == planner.is_needed(vehicle, tile)
      and planner.index.holds(vehicle, tile) == planner.is_delivered(vehicle, tile)
      and if planner.is_needed(vehicle, tile) {
        tile < planner.tile_count and planner.index.line.waits(tile)
      }
  } by {
    index.index_says_of(planner.index, tile)
  }
}

// No tile past the map's end is delivered or needed.
pub proof fn knows_only_its_map(planner: Planner, vehicle: Vehicle) {
  claim every tile: Tile {
    tile < planner.tile_count
      or not planner.is_delivered(vehicle, tile) and not planner.is_needed(vehicle, tile)
  }

  index_agrees_with_replies(planner)
}
