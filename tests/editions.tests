// Messages from one edition of the map that reach a planner or a receiver of another.
import codec
import tilecast { Ack, Edition, FrameError, Planner, Receiver, Tile, Vehicle }

// Returns the packet that mends an empty vehicle, on a map of one tile.
fn packet_of(edition: Edition, tile: Str) -> List<u8> {
  var planner = Planner.new(1, 1, edition)
  var receiver = Receiver.new(0, 1, first_sequence: 0, edition: edition)
  planner.acknowledge(receiver.next_ack())
  plan = planner.next_plan() else panic("the tile is needed")
  plan.encode([copy tile.bytes])
}

// Returns the reply of a vehicle that holds one tile, as it comes off the radio.
fn reply_of(edition: Edition, vehicle: Vehicle, sequence: u64, held: Tile) -> Ack {
  var receiver = Receiver.new(vehicle, held + 1, sequence, edition)
  receiver.store(held, "bridge open".bytes)
  Ack.decode(receiver.next_ack().encode())
}

test "a vehicle doesn't take another edition's tile for its own" {
  var receiver = Receiver.new(0, 1, first_sequence: 0, edition: 2)
  other: Edition = each(1, 4_294_967_295)
  var late = packet_of(other, "bridge open")
  expect receiver.receive(late) fails :other_edition(named) and named == other
  expect not receiver.holds(0)

  expect receiver.receive(packet_of(2, "bridge shut")) == :recovered(0)
  expect receiver.receive(late) fails :other_edition(named) and named == other
  expect receiver.get(0) == "bridge shut".bytes

  late[late.size - 1] ^= 1
  expect receiver.receive(late) fails :unreadable(:damaged)
}

test "the center doesn't believe another edition's reply" {
  var planner = Planner.new(1, 1, edition: 2)
  var receiver = Receiver.new(0, 1, first_sequence: 0, edition: 2)
  expect planner.acknowledge(reply_of(1, vehicle: 0, sequence: 50, held: 0)) fails :other_edition(1)
  expect not planner.is_delivered(0, 0)
  expect planner.acknowledge(reply_of(1, vehicle: 7, sequence: 0, held: 9)) fails :other_edition(1)

  expect planner.acknowledge(Ack.decode(receiver.next_ack().encode())) == :applied
  expect planner.next_plan()?.tiles == [0]
  expect planner.acknowledge(reply_of(1, vehicle: 0, sequence: 0, held: 0)) fails :other_edition(1)
}

fn hear(edit planner: Planner, reply: [u8]) { planner.acknowledge(Ack.decode(reply)) }

fn from_hex(digits: Str) -> List<u8> { codec.from_hex(digits) else panic("that isn't hex") }

test "messages in the layouts that had no edition are refused" {
  // Tile 0, which says "bridge open", and vehicle 0's reply 1, which holds it.
  packet = from_hex("5001000000000000000b00000078315d03627269646765206f70656ea45860f5")
  reply = from_hex("41000000000100000000000000010000000100000000000000010000000000000070eae523")

  var planner = Planner.new(1, 1), receiver = Receiver.new(0, 1, first_sequence: 0)
  expect receiver.receive(packet) fails :unreadable(:other_kind)
  expect not receiver.holds(0)
  expect hear(edit planner, reply) fails FrameError(:other_kind)
  expect planner.last_sequence(0) is none and not planner.is_delivered(0, 0)
}
