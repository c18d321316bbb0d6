// Laws about several calls: first those about replies, then packets, and then editions. This file
// is only here for its proofs, and can't be imported by users.
import ./center/plan { ByteLimit, Plan }
import ./center/planner {
  Planner, Receipt, has_heard, knows_only_its_map, knows_the_same, knows_the_same_of,
}
import ./radio/ack { Ack, status_by }
import ./radio/ids { Count, Edition, Tile, Vehicle }
import ./radio/packet { Packet, contents_of }
import ./radio/parts { Part }
import ./radio/part_layout { DecodedPart }
import ./radio/runs { Status }
import ./radio/xor { byte_of, mixed_byte }
import ./vehicle/receiver { Receiver, Update, can_use, copies_for, left_of }

// Laws about replies, from a vehicle to the center.

// The center never refuses a reply from its own fleet and edition. Unless that's stale, what then
// counts as delivered is just what the vehicle holds, and no tile is unconfirmed.
pub fn reply_then_acknowledge(edit receiver: Receiver, edit planner: Planner) -> Receipt {
  proved require receiver.vehicle < planner.vehicle_count
  proved require receiver.tile_count == planner.tile_count and receiver.edition == planner.edition
  claim succeeds and (result is :stale or is_up_to_date(planner, receiver))
  claim if succeeds and result is :applied { planner.unconfirmed_count(receiver.vehicle) == 0 }

  message = receiver.next_ack().encode()
  planner.acknowledge(Ack.decode(message))
}

// Whichever part of a vehicle's reply arrives, and whatever the center has had before, it isn't
// refused. Unless it's stale, it changes what the center knows of just its own tiles, to just what
// the vehicle said of them.
pub fn one_part_then_receive(
  edit receiver: Receiver,
  limit: Int,
  pick: Size,
  edit planner: Planner,
) -> (Part, Receipt) {
  spec before = old planner
  spec vehicle = (old receiver).vehicle

  proved require limit >= 64 and receiver.vehicle < planner.vehicle_count
  proved require receiver.tile_count == planner.tile_count and receiver.edition == planner.edition
  claim succeeds and result.0.bytes.size <= limit
  claim if succeeds {
    every tile: Tile {
      if result.1 is :applied and result.0.start <= tile < result.0.end {
        planner.is_delivered(vehicle, tile) == receiver.holds(tile)
          and planner.is_needed(vehicle, tile) == receiver.needs(tile)
          and not planner.is_unheard(vehicle, tile)
      } else {
        knows_the_same_of(planner, before, vehicle, tile)
      }
    }
  }

  claim every other: Vehicle { other == vehicle or knows_the_same(planner, before, other) }

  reply = receiver.next_parts(limit)
  part = reply[pick % reply.size]
  receipt = planner.receive(part.bytes)
  (part, receipt)
}

// Once all of a new reply's parts have arrived in order, the center knows just what the whole reply
// would have told it, and no tile is unheard or unconfirmed.
pub fn all_parts_then_receive(edit receiver: Receiver, limit: Int, edit planner: Planner) {
  spec whole = (old receiver).whole_reply()

  proved require limit >= 64 and receiver.vehicle < planner.vehicle_count
  proved require receiver.tile_count == planner.tile_count and receiver.edition == planner.edition
  proved require if planner.last_sequence(receiver.vehicle) is some(last) {
    last < receiver.whole_reply().sequence
  }

  claim succeeds
    and is_up_to_date(planner, receiver)
    and every tile: Tile { not planner.is_unheard(receiver.vehicle, tile) }
  claim planner.unconfirmed_count(receiver.vehicle) == 0

  reply = receiver.next_parts(limit)
  for n, part in reply {
    spec covered = reply.get(n - 1)?.end else 0

    invariant if n == 0 {
      planner.last_sequence(whole.vehicle) == (old planner).last_sequence(whole.vehicle)
    } else {
      planner.last_sequence(whole.vehicle) == whole.sequence
    }

    invariant every tile in 0..covered {
      has_heard(planner, whole.vehicle, tile, status_by(whole, tile))
    }

    invariant n == 0 or every tile: Tile {
      planner.awaits(whole.vehicle, tile) == (covered <= tile < planner.tile_count)
    }

    planner.receive(part.bytes)
  }

  proof knows_only_its_map(planner, whole.vehicle)
}

// Whatever calls a planner has had, if a vehicle's `unconfirmed_count` is 0, then what it believes
// of any tile was said by one of the replies or parts, under that vehicle's newest number.
pub fn any_calls_then_count(
  vehicle_count: Count,
  tile_count: Count,
  edition: Edition,
  calls: [Call],
  vehicle: Vehicle,
  tile: Tile,
) -> Planner {
  proved require tile < tile_count
  claim if result.unconfirmed_count(vehicle) == 0 {
    any call in calls { call.says(belief_of(result, vehicle, tile)) }
  }

  var planner = Planner.new(vehicle_count, tile_count, edition)
  for done, call in calls {
    invariant planner.is_unconfirmed(vehicle, tile)
      or any earlier in calls[..done] { earlier.says(belief_of(planner, vehicle, tile)) }

    match call {
      :acknowledge(reply) => _ = planner.acknowledge(reply) catch _ {}
      :receive(message) => _ = planner.receive(message) catch _ {}
      :forget(named) => planner.forget(named)
      :restart_numbers(named) => planner.restart_numbers(named)
      :set_urgency(named, urgency) => planner.set_urgency(named, urgency)
      :next_plan => _ = planner.next_plan()
    }
  }

  planner
}

// Laws about packets, from the center to a vehicle.

// The bytes that go on the air are never over the limit, unless they carry just one tile, which is
// needed and couldn't be sent in fewer. The plan says just when that's so. No limit leaves the
// center silent while a tile is needed.
pub fn plan_then_encode(
  edit planner: Planner,
  max_tiles: Int,
  max_bytes: Int,
  map: [List<u8>],
) -> (Plan, List<u8>)? {
  proved require max_tiles >= 1 and max_bytes >= 64 and planner.tile_count == map.size
  claim if result is some((plan, message)) { plan.is_over_limit == (message.size > max_bytes) }
  claim if result is some((plan, message)) and message.size > max_bytes {
    plan.tiles is [tile]
      and message.size == 25 + map[tile].size
      and any repair in plan.repairs { planner.is_needed(repair.vehicle, tile) }
  }

  claim every vehicle in 0..planner.vehicle_count, tile in 0..planner.tile_count {
    if planner.is_needed(vehicle, tile) { result is not none }
  }

  plan = try planner.next_plan(max_tiles, ByteLimit { max_bytes, map })
  message = plan.encode(map)
  (plan, message)
}

// A plan's packet is never refused by a vehicle of its edition whose copies are right. It mends the
// gap of any that needs only one ingredient, and the tile that comes out is the center's, byte for
// byte.
pub fn encode_then_receive(plan: Plan, map: [List<u8>], edit receiver: Receiver) -> Update {
  spec before = old receiver

  proved require plan.edition == before.edition and has_true_copies(before, plan.tiles, map)
  claim succeeds
  claim every n, tile in plan.tiles {
    if needs_only(before, plan.tiles, n) { succeeds and result == :recovered(tile) }
  }

  claim if succeeds and result is :recovered(tile) {
    tile < map.size and receiver.get(tile) is some(bytes) and bytes == map[tile]
  }

  message = plan.encode(map)
  spec packet = packet.decode(message)
  prove every n in 0..plan.tiles.size {
    if can_use(before, packet, n) {
      left_of(before, packet, packet.ingredient(n).size) == map[plan.tiles[n]]
    }
  } by {
    missing_tile_is_left(before, packet, plan.tiles, map, n)
  }

  receiver.receive(message)
}

// Whatever bytes a vehicle has stored, it only takes a tile from a plan's packet if it then has
// every ingredient, each with the size and the fingerprint of the center's.
pub fn encode_for_any_copies(plan: Plan, map: [List<u8>], edit receiver: Receiver) -> Update {
  claim if succeeds and result is :recovered(_) {
    every tile in plan.tiles {
      receiver.get(tile) is some(bytes)
        and map.get(tile) is some(original)
        and bytes.size == original.size
        and packet.fingerprint(bytes) == packet.fingerprint(original)
    }
  }

  receiver.receive(plan.encode(map))
}

// If the center is up to date and the vehicle's copies are right, then each repair that a plan
// promises it does happen when the packet arrives.
pub fn plan_then_receive(
  edit planner: Planner,
  max_tiles: Int,
  byte_limit: ByteLimit?,
  map: [List<u8>],
  edit receiver: Receiver,
) -> Plan? {
  proved require max_tiles >= 1 and is_up_to_date(planner, receiver)
  proved require if byte_limit is some(limit) { limit.max_bytes >= 64 and limit.map == map }
  proved require receiver.edition == planner.edition
  proved require planner.tile_count == map.size and receiver.tile_count == map.size
  proved require every tile in 0..map.size {
    if receiver.get(tile) is some(bytes) { bytes == map[tile] }
  }

  claim succeeds
    and if result is some(plan) {
      every repair in plan.repairs {
        if repair.vehicle == receiver.vehicle {
          receiver.get(repair.tile) is some(bytes) and map.get(repair.tile) == bytes
        }
      }
    }

  plan = try planner.next_plan(max_tiles, byte_limit)
  prove every repair in plan.repairs {
    if repair.vehicle == receiver.vehicle {
      plan.tiles.find(repair.tile) is some(n) and needs_only(receiver, plan.tiles, n)
    }
  }

  _ = encode_then_receive(plan, map, edit receiver)
  plan
}

// Laws about editions.

// No reply from a vehicle of another edition changes what the center knows.
pub fn reply_to_other_edition(edit receiver: Receiver, edit planner: Planner) {
  proved require receiver.edition != planner.edition
  claim fails and identical(planner, old planner)

  message = receiver.next_ack().encode()
  planner.acknowledge(Ack.decode(message))
}

// No part from a vehicle of another edition changes what the center knows.
pub fn part_to_other_edition(
  edit receiver: Receiver,
  limit: Int,
  pick: Size,
  edit planner: Planner,
) {
  proved require limit >= 64 and receiver.edition != planner.edition
  claim fails and identical(planner, old planner)

  reply = receiver.next_parts(limit)
  planner.receive(reply[pick % reply.size].bytes)
}

// No packet from a planner of another edition changes a vehicle, whatever that edition's map says.
pub fn plan_for_other_edition(
  edit planner: Planner,
  max_tiles: Int,
  byte_limit: ByteLimit?,
  map: [List<u8>],
  edit receiver: Receiver,
) {
  proved require max_tiles >= 1 and receiver.edition != planner.edition
  claim identical(receiver, old receiver)

  plan = planner.next_plan(max_tiles, byte_limit) else return
  receiver.receive(plan.encode(map))
}

// The terms that the laws use.

// Whether the center knows just what a vehicle holds and needs.
pub spec fn is_up_to_date(planner: Planner, receiver: Receiver) -> Bool {
  every tile: Tile {
    planner.is_delivered(receiver.vehicle, tile) == receiver.holds(tile)
      and planner.is_needed(receiver.vehicle, tile) == receiver.needs(tile)
  }
}

// Whether each of these tiles is on the vehicle's map, and has the center's bytes if it's held.
pub spec fn has_true_copies(receiver: Receiver, tiles: [Tile], map: [List<u8>]) -> Bool {
  map.size == receiver.tile_count and every tile in tiles {
    tile < map.size and if receiver.get(tile) is some(bytes) { bytes == map[tile] }
  }
}

// Whether a vehicle needs the tile at `missing`, and holds all the others.
pub spec fn needs_only(receiver: Receiver, tiles: [Tile], missing: Int) -> Bool {
  0 <= missing < tiles.size
    and receiver.needs(tiles[missing])
    and every n, tile in tiles { n == missing or receiver.holds(tile) }
}

// The calls that change a planner.
pub type Call =
  | acknowledge(Ack)
  | receive(List<u8>)
  | forget(Vehicle)
  | restart_numbers(Vehicle)
  | set_urgency(Tile, u8)
  | next_plan

// What the center believes of one tile of a vehicle, and that vehicle's newest number.
pub data Belief {
  vehicle: Vehicle,
  sequence: u64?,
  tile: Tile,
  is_delivered: Bool,
  is_needed: Bool,
}

pub spec fn belief_of(planner: Planner, vehicle: Vehicle, tile: Tile) -> Belief {
  Belief {
    vehicle,
    sequence: planner.last_sequence(vehicle),
    tile,
    is_delivered: planner.is_delivered(vehicle, tile),
    is_needed: planner.is_needed(vehicle, tile),
  }
}

// Whether a call brings a reply or a part with that vehicle and number, which says just that.
pub spec fn Call.says(self, belief: Belief) -> Bool {
  match self {
    :acknowledge(reply) => belief.is_in_reply(reply)
    :receive(message) => (Ack.decode(message) returns reply and belief.is_in_reply(reply))
      or (part_layout.decode(message) returns part and belief.is_in_part(part))
    else => false
  }
}

spec fn Belief.is_in_reply(self, reply: Ack) -> Bool {
  @is_given_by(reply.vehicle, reply.sequence, status_by(reply, @tile))
}

spec fn Belief.is_in_part(self, part: DecodedPart) -> Bool {
  part.start <= @tile < part.end and @is_given_by(part.vehicle, part.sequence, part.status(@tile))
}

spec fn Belief.is_given_by(self, vehicle: Vehicle, sequence: u64, status: Status) -> Bool {
  @vehicle == vehicle
    and @sequence == sequence
    and @is_delivered == status.is_held
    and @is_needed == (status.is_wanted and not status.is_held)
}

// Why the tile that's left is the center's.

proof fn missing_tile_is_left(
  receiver: Receiver,
  packet: Packet,
  tiles: [Tile],
  map: [List<u8>],
  missing: Size,
) {
  require has_true_copies(receiver, tiles, map), packet.carries(tiles, map)
  require can_use(receiver, packet, missing)
  claim left_of(receiver, packet, packet.ingredient(missing).size) == map[tiles[missing]]

  contents = contents_of(tiles, map)
  copies = copies_for(receiver, packet)
  prove lacks_only(missing, contents, copies)
  prove every at in 0..contents[missing].size {
    mixed_byte(contents, at) ^ mixed_byte(copies, at) == contents[missing][at]
  } by {
    others_cancel(missing, contents, copies, at)
  }
}

// Whether a vehicle has the center's bytes for every ingredient but one, and none for that.
spec fn lacks_only(missing: Size, tiles: [[u8]], own_tiles: [[u8]]) -> Bool {
  own_tiles.size == tiles.size and every n in 0..tiles.size {
    own_tiles[n] == if n == missing { [] } else { tiles[n] }
  }
}

proof fn others_cancel(missing: Size, tiles: [[u8]], own_tiles: [[u8]], at: Int) {
  require lacks_only(missing, tiles, own_tiles)
  claim mixed_byte(tiles, at) ^ mixed_byte(own_tiles, at)
    == if missing < tiles.size { byte_of(tiles[missing], at) } else { 0 }

  if not tiles.is_empty() {
    last = tiles.size - 1
    others_cancel(missing, tiles[..last], own_tiles[..last], at)
    regroup(
      mixed_byte(tiles[..last], at),
      byte_of(tiles[last], at),
      mixed_byte(own_tiles[..last], at),
      byte_of(own_tiles[last], at),
    )
    prove byte_of(own_tiles[last], at) == if last == missing { 0 } else { byte_of(tiles[last], at) }
  }
}

proof fn regroup(a: u8, b: u8, c: u8, d: u8) {
  claim (a ^ b) ^ (c ^ d) == (a ^ c) ^ (b ^ d) by bits
}
