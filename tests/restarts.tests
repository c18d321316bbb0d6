// A vehicle that restarts, and comes back with nothing.
import tilecast { Planner, Receiver }

// Returns a planner that has had a vehicle's replies 0 to 999, which each said that its map was
// whole.
fn after_many_replies() -> Planner {
  var planner = Planner.new(1, 2), receiver = Receiver.new(0, 2, first_sequence: 0)
  for tile in 0..2 { receiver.store(tile, "streets".bytes) }
  for _ in 0..1000 { expect planner.acknowledge(receiver.next_ack()) == :applied }
  planner
}

test "a vehicle that restarts above its last number is heard at once" {
  var planner = after_many_replies(), receiver = Receiver.new(0, 2, first_sequence: 1000)
  expect planner.acknowledge(receiver.next_ack()) == :applied
  expect planner.next_plan()?.tiles == [0]
}

test "a vehicle that restarts at its last number is stale until it has passed it" {
  var planner = after_many_replies(), receiver = Receiver.new(0, 2, first_sequence: 999)
  expect planner.acknowledge(receiver.next_ack()) == :stale
  expect planner.next_plan() is none
  expect planner.acknowledge(receiver.next_ack()) == :applied
  expect planner.next_plan()?.tiles == [0]
}
