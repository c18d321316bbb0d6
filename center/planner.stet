// The center's side: what each vehicle is known to hold and need, and what to broadcast next.
import ../radio/ack { Ack, status_by }
import ../radio/frame { FrameError }
import ../radio/ids { Count, Edition, Tile, Vehicle }
import ../radio/part_layout { DecodedPart }
import ../radio/runs { Status }
import ./clique { Clique, Limits }
import ./index { Index }
import ./line { Urgency }
import ./picture { Picture, Word, status_is_by_sets }
import ./plan { ByteLimit, Plan, min_byte_limit }
import ./tally
import ./waits { Waits }

part proofs/planner

pub type Planner {
  pub readonly vehicle_count: Count,
  pub readonly tile_count: Count,
  pub readonly edition: Edition,
  // Each vehicle's newest news, if it has replied since its numbers last started.
  latest: List<Picture?>,
  // Worked out from `latest`, and revised whenever that changes.
  index: Index,
  waits: Waits,
} where latest.size == vehicle_count
  claim @index.is_sound() and @index.tile_count == @tile_count
  claim @index.was_told(@latest)
  claim every vehicle: Vehicle, tile: Tile {
    if @is_unheard(vehicle, tile) {
      tile < @tile_count and not @is_delivered(vehicle, tile) and not @is_needed(vehicle, tile)
    }
  }
  claim every vehicle: Vehicle, tile: Tile {
    if @latest.get(vehicle) is some(some(picture)) {
      picture.unconfirmed.has(tile) == @is_unconfirmed(vehicle, tile)
    }
  }
  tested claim @index.line.is_in_order()
  claim every pub method {
    @vehicle_count == old @vehicle_count
      and @tile_count == old @tile_count
      and @edition == old @edition
  }
  claim every pub method except [set_urgency] {
    every tile in 0..@tile_count { @urgency(tile) == (old self).urgency(tile) }
  }
  // A late or repeated reply or part never overrides newer news, whatever calls come between them.
  claim every pub method except [restart_numbers] {
    every vehicle: Vehicle { only_moves_on(self, old self, vehicle) }
  }

// A reply or a part that's stale is no newer than what the planner already has. That's routine on a
// radio that delays and repeats messages, so it isn't a failure.
pub type Receipt = applied | stale

pub type AckError = other_edition(Edition) | unknown_vehicle(Vehicle) | unknown_tile(Size)

AckError is Shown {
  fn text(self) -> Text {
    match self {
      :other_edition(edition) => "the reply is for edition {edition} of the map"
      :unknown_vehicle(vehicle) => "the fleet has no vehicle {vehicle}"
      :unknown_tile(tile) => "the map has no tile {tile}"
    }
  }
}

// Returns a planner that has heard from nobody. It refuses the replies of any other edition.
pub fn Planner.new(vehicle_count: Count, tile_count: Count, edition: Edition = 0) -> Planner {
  claim result.vehicle_count == vehicle_count and result.tile_count == tile_count
  claim result.edition == edition
  claim every vehicle: Vehicle { result.last_sequence(vehicle) is none }
  claim every vehicle: Vehicle, tile: Tile { not result.is_delivered(vehicle, tile) }
  claim every vehicle: Vehicle, tile: Tile { not result.is_needed(vehicle, tile) }
  claim every vehicle: Vehicle, tile: Tile {
    result.is_unheard(vehicle, tile) == (tile < tile_count)
  }

  claim every tile in 0..tile_count { result.urgency(tile) == 0 }

  Planner {
    vehicle_count,
    tile_count,
    edition,
    latest: List.filled(vehicle_count, none),
    index: Index.new(vehicle_count, tile_count),
    waits: Waits.new(vehicle_count),
  }
}

// Whether the vehicle's newest news of the tile says that it holds it.
pub fn Planner.is_delivered(self, vehicle: Vehicle, tile: Tile) -> Bool {
  vehicle < @vehicle_count and @latest[vehicle] is some(picture) and picture.held.has(tile)
}

// Whether the vehicle's newest news of the tile says that it wants it and doesn't hold it.
pub fn Planner.is_needed(self, vehicle: Vehicle, tile: Tile) -> Bool {
  vehicle < @vehicle_count
    and @latest[vehicle] is some(picture)
    and picture.wanted.has(tile)
    and not picture.held.has(tile)
}

// How many tiles no applied reply or part has covered, since the vehicle was last forgotten or its
// numbers restarted. They're neither delivered nor needed, so its map may have gaps there.
pub fn Planner.unheard_count(self, vehicle: Vehicle) -> Int {
  claim (result == 0) == every tile: Tile { not @is_unheard(vehicle, tile) }

  prove @tile_count == 0 or @latest.get(vehicle) is some(some(_)) or @is_unheard(vehicle, 0)
  if vehicle < @vehicle_count and @latest[vehicle] is some(picture) {
    picture.unheard.count()
  } else {
    @tile_count
  }
}

// How many tiles the center has no news of under the vehicle's newest number. Any older news of
// them may be out of date, so don't stop until this is 0. It can't show a reply that was lost
// whole.
pub fn Planner.unconfirmed_count(self, vehicle: Vehicle) -> Int {
  claim (result == 0) == every tile: Tile { not @is_unconfirmed(vehicle, tile) }

  prove @tile_count == 0 or @latest.get(vehicle) is some(some(_)) or @is_unheard(vehicle, 0)
  if vehicle < @vehicle_count and @latest[vehicle] is some(picture) {
    picture.unconfirmed.count()
  } else {
    @tile_count
  }
}

// The sequence number of the vehicle's newest reply or part, if it has made one since its numbers
// last started. A vehicle that's forgotten still has it.
pub fn Planner.last_sequence(self, vehicle: Vehicle) -> u64? {
  if vehicle < @vehicle_count { @latest[vehicle]?.sequence } else { none }
}

// Replaces what's known of a vehicle with its reply, unless that's stale.
pub fn Planner.acknowledge(edit self, ack: Ack) -> ignorable Receipt fails AckError {
  claim succeeds == accepts_reply(old self, ack)
  claim if ack.edition != @edition { fails :other_edition(named) and named == ack.edition }
  claim if succeeds { (result is :stale) == is_stale_reply(old self, ack) }
  claim if fails or result is :stale {
    identical(self, old self)
  } else {
    has_applied_reply(self, old self, ack)
  }

  if ack.edition != @edition { fail :other_edition(ack.edition) }
  if ack.vehicle >= @vehicle_count { fail :unknown_vehicle(ack.vehicle) }
  if ack.held.first_from(@tile_count) is some(tile) { fail :unknown_tile(tile) }
  if ack.wanted.first_from(@tile_count) is some(tile) { fail :unknown_tile(tile) }
  if @last_sequence(ack.vehicle) is some(last) and ack.sequence <= last { return :stale }

  @revise(ack.vehicle, :reply(ack))
  :applied
}

// Takes a message from the radio, which may be a whole reply or one part of one. A part replaces
// what's known of its own tiles, unless it's stale, and leaves the rest.
pub fn Planner.receive(edit self, message: [u8]) -> ignorable Receipt fails FrameError | AckError {
  spec before = old self

  claim if fails or result is :stale { identical(self, before) }
  claim if part_layout.decode(message) fails and Ack.decode(message) fails { fails FrameError(_) }

  claim if part_layout.decode(message) returns part {
    succeeds == accepts_part(before, part)
      and if succeeds {
        (result is :stale) == is_stale_part(before, part)
          and (result is :stale or has_applied_part(self, before, part))
      }
  }

  claim if Ack.decode(message) returns ack {
    succeeds == accepts_reply(before, ack)
      and if succeeds {
        (result is :stale) == is_stale_reply(before, ack)
          and (result is :stale or has_applied_reply(self, before, ack))
      }
  }

  if frame.looks_like(:part, message) {
    @acknowledge_part(part_layout.decode(message))
  } else {
    @acknowledge(Ack.decode(message))
  }
}

fn Planner.acknowledge_part(edit self, part: DecodedPart) -> Receipt fails AckError {
  claim succeeds == accepts_part(old self, part)
  claim if succeeds { (result is :stale) == is_stale_part(old self, part) }
  claim if fails or result is :stale {
    identical(self, old self)
  } else {
    has_applied_part(self, old self, part)
  }

  claim @vehicle_count == old @vehicle_count
    and @tile_count == old @tile_count
    and @edition == old @edition
  claim every tile in 0..@tile_count { @urgency(tile) == (old self).urgency(tile) }

  if part.edition != @edition { fail :other_edition(part.edition) }
  if part.vehicle >= @vehicle_count { fail :unknown_vehicle(part.vehicle) }
  if part.end > @tile_count { fail :unknown_tile(max(part.start, @tile_count)) }
  if @latest[part.vehicle] is some(known) and known.finds_stale(part) { return :stale }

  @revise(part.vehicle, :part(part))
  :applied
}

// Drops the tiles and needs of a vehicle, such as one that has gone off duty or out of range. It
// rejoins with a reply or a part that's numbered above its newest.
pub fn Planner.forget(edit self, vehicle: Vehicle) {
  require vehicle < @vehicle_count
  claim @last_sequence(vehicle) == (old self).last_sequence(vehicle)
  claim every tile: Tile {
    not @is_delivered(vehicle, tile) and not @is_needed(vehicle, tile)
  }

  claim every tile in 0..@tile_count { @is_unheard(vehicle, tile) and not @awaits(vehicle, tile) }
  claim every other: Vehicle { other == vehicle or knows_the_same(self, old self, other) }

  sequence = @last_sequence(vehicle) else return
  @restart_numbers(vehicle)
  @latest[vehicle] = Picture { ..Picture.blank(@tile_count), sequence, is_forgotten: true }
}

// Drops all that's known of a vehicle whose sequence numbers have started again. It rejoins with
// the next reply to arrive, whatever its number, so a late one can't be told from a new one.
pub fn Planner.restart_numbers(edit self, vehicle: Vehicle) {
  require vehicle < @vehicle_count
  claim @last_sequence(vehicle) is none
  claim every tile: Tile {
    not @is_delivered(vehicle, tile) and not @is_needed(vehicle, tile)
  }

  claim every tile in 0..@tile_count { @is_unheard(vehicle, tile) }
  claim every other: Vehicle { other == vehicle or knows_the_same(self, old self, other) }

  if @latest[vehicle] is not none { @revise(vehicle, :restart) }
}

// What can change the tiles that a vehicle is known to hold and want.
type Event = reply(read Ack) | part(read DecodedPart) | restart

// Changes a vehicle's picture, or a blank one if it has none, and has the index follow. A restart
// leaves it with none.
inline fn Planner.revise(edit self, vehicle: Vehicle, event: Event) {
  proved require vehicle < @vehicle_count
  proved require if event is :reply(ack) { accepts_reply(self, ack) }
  proved require if event is :part(part) { accepts_part(self, part) }

  var picture = @latest[vehicle].take() else Picture.blank(@tile_count)
  spec before = picture

  // The index has this picture's words, so the picture names only tiles of the map.
  prove @index.agrees_on(vehicle)
  proof tally.words_keep_within(picture, @index.told[vehicle], @tile_count)
  changes = match event {
    :reply(ack) => picture.apply_reply(ack)
    :part(part) => picture.apply_part(part, @tile_count)
    :restart => picture.redraw(held: [], wanted: [])
  }

  proof status_is_by_sets(before)
  proof status_is_by_sets(picture)
  proof tally.changes_lead_on(changes, before, picture, @index.told[vehicle], @tile_count)
  @index.revise(vehicle, picture, changes)
  prove if event is :restart {
    every word in @index.told[vehicle] { word == Word { held: 0, wanted: 0 } }
  }

  prove picture.has_words(@index.told[vehicle])
  if event is not :restart { @latest[vehicle] = picture }
}

pub fn Planner.urgency(self, tile: Tile) -> Urgency {
  require tile < @tile_count
  claim never panics
  claim result == @index.line.urgency_of(tile)

  @index.line.urgency(tile)
}

// Says how urgent every need for a tile is, now and later. Each tile starts at 0, the least urgent.
pub fn Planner.set_urgency(edit self, tile: Tile, urgency: Urgency) {
  require tile < @tile_count
  claim every other in 0..@tile_count {
    @urgency(other) == if other == tile { urgency } else { (old self).urgency(other) }
  }

  claim every vehicle: Vehicle { knows_the_same(self, old self, vehicle) }

  @index.set_urgency(tile, urgency)
}

// Chooses the next packet, or returns none if no vehicle needs anything. It assumes that the packet
// will be sent, so the next call moves on to other tiles that are as urgent. It doesn't assume that
// the packet will arrive, so a need comes round again until it's acknowledged.
//
// If frames have a size limit, pass a `byte_limit` of 64 or more, with the map that you encode
// with. A tile that's too long for it even alone still goes out in its turn, by itself and over the
// limit. That plan's `is_over_limit` is true.
pub fn Planner.next_plan(
  edit self,
  max_tiles: Int = Int.max_value(),
  byte_limit: ByteLimit? = none,
) -> Plan? {
  require max_tiles >= 1
  require if byte_limit is some(limit) {
    limit.max_bytes >= min_byte_limit and limit.map.size == @tile_count
  }

  claim every vehicle: Vehicle { knows_the_same(self, old self, vehicle) }
  claim if result is some(plan) { plan.edition == @edition }

  // Each intended receiver holds every ingredient but the one that it needs.
  claim if result is some(plan) {
    every repair in plan.repairs {
      @is_needed(repair.vehicle, repair.tile)
        and plan.tiles.count(tile => tile == repair.tile) == 1
        and every tile in plan.tiles { tile == repair.tile or @is_delivered(repair.vehicle, tile) }
    }
  }

  // If anything is needed, there's a plan, and it serves a need that's at least as urgent.
  claim every vehicle in 0..@vehicle_count, tile in 0..@tile_count {
    if @is_needed(vehicle, tile) {
      result is some(plan)
        and any repair in plan.repairs { @urgency(repair.tile) >= @urgency(tile) }
    }
  }

  // It keeps to `max_tiles`, and has no ingredient that nobody needs.
  claim if result is some(plan) {
    1 <= plan.tiles.size <= max_tiles and every tile in plan.tiles {
      any repair in plan.repairs { repair.tile == tile }
    }
  }

  // Mixing tiles never takes its packet over the limit in bytes.
  claim if result is some(plan) and byte_limit is some(limit) { limit.allows(plan.tiles) }

  // It says whether its packet is over that limit.
  claim if result is some(plan) {
    plan.is_over_limit == (byte_limit is some(limit) and limit.is_exceeded_by(plan.tiles))
  }

  Clique { tiles, repairs, fully_served, contenders } =
    clique.grow(@index, @latest, @waits, Limits { max_tiles, bytes: byte_limit })
  proof index_agrees_with_replies(self)

  // The other tiles keep their places, or the needers that were left out could be every time.
  @index.put_last(fully_served)
  if tiles.is_empty() { return none }

  prove any repair in repairs { repair.tile == tiles[0] }
  @waits.note_plan(contenders, repairs)

  // Only a tile that goes alone can be over the limit.
  is_over_limit = byte_limit is some(limit) and not limit.fits(1, limit.map[tiles[0]].size)
  Plan { edition: @edition, tiles, repairs, is_over_limit }
}
