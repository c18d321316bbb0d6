// The largest replies in the smallest parts, to show that a part costs what its own tiles do, and
// not what the map does. It prints what the center then knows, and logs the times.
import bitset { BitSet }
import random
import tilecast { Ack, AckError, Count, Planner }

type Order = forward | backward | shuffled

// The vehicle lacks one tile in every 16, so it has no long runs.
fn many_parts(tile_count: Count, order: Order) {
  wanted = BitSet.new().complement(tile_count)
  var held = copy wanted, rng = random.new(0), planner = Planner.new(1, tile_count)
  for tile in 0..tile_count by 16 { held.remove(tile) }

  start = Clock.monotonic()
  var reply = Ack { vehicle: 0, sequence: 0, held, wanted }.encode_parts(tile_count, 64)
  cut = Clock.monotonic()
  match order {
    :forward => {}
    :backward => reply.reverse()
    :shuffled => rng.shuffle(edit reply)
  }

  for part in reply { planner.receive(part.bytes) }
  Log.line("cut in {(cut - start).ms()} ms, applied in {(Clock.monotonic() - cut).ms()} ms")

  var needed_count = 0
  for tile in 0..tile_count { needed_count += Int(planner.is_needed(0, tile)) }
  Console.print(
    "{order.name}: {reply.size} parts, {needed_count} needed, {planner.unheard_count(0)} unheard"
  )
}

// A vehicle with the largest map that there can be wants only its first tile.
fn longest_part() {
  var planner = Planner.new(1, 100)
  ack = Ack { vehicle: 0, sequence: 0, held: BitSet.new(), wanted: BitSet.of([0]) }
  for part in ack.encode_parts(4_294_967_295, 64) {
    Console.print("{part.bytes.size} bytes cover tiles {part.start} to {part.end - 1}")

    // This would take hours if a refusal took time to match the tiles.
    for _ in 0..100_000 {
      _ = planner.receive(part.bytes) catch AckError(:unknown_tile(100)) { continue }
      panic("a part that reaches past the map wasn't refused")
    }
  }
}

fn main() {
  [size] = Env.args() else panic("give the number of tiles")
  tile_count = size.to_int() else panic("the number of tiles isn't a number")
  for order in Order.all { many_parts(tile_count, order) }
  longest_part()
}
