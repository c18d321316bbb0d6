# tilecast
A center sends map tiles to a fleet, and each vehicle misses different ones. If the ambulance lacks tile A
and the fire engine lacks tile B, and each holds the other's, then the one packet A XOR B mends both. This
package finds such groups from the vehicles' replies, makes the packets, and recovers the tiles at the
other end. It uses no radio, clock or disk, so you carry the bytes.

## Mending a fleet
Add the package with `stet add DIR city/tilecast`, where DIR is this folder. The center has a `Planner`, and
each vehicle has a `Receiver`.

```stet
import city/tilecast { Planner, Receiver }

fn main() {
  map = ["harbor", "old town"].map(name => copy name.bytes)
  var planner = Planner.new(vehicle_count: 2, tile_count: 2)
  planner.set_urgency(1, 9)

  // A vehicle numbers its replies from here, so this has to grow across restarts.
  first_sequence = u64(Clock.now().micros())

  // Each vehicle holds the tile that the other lacks.
  var fleet = List.filled_by(2, vehicle => Receiver.new(vehicle, tile_count: 2, first_sequence))
  for edit receiver in fleet { receiver.store(receiver.vehicle, map[receiver.vehicle]) }

  loop {
    for edit receiver in fleet { planner.receive(receiver.next_ack().encode()) }

    if planner.next_plan() is some(plan) {
      packet = plan.encode(map)
      Console.print("broadcasting the XOR of tiles {plan.tiles}")
      for edit receiver in fleet {
        if receiver.receive(packet) is :recovered(tile) {
          Console.print("vehicle {receiver.vehicle} recovered tile {tile}")
        }
      }
    } else if fleet.all(receiver => planner.unconfirmed_count(receiver.vehicle) == 0) {
      break
    }
  }
}
```
```text
broadcasting the XOR of tiles [1, 0]
vehicle 0 recovered tile 1
vehicle 1 recovered tile 0
```

On a real radio, both `receive` calls will sometimes fail, so catch that and carry on. demo/main.stet does,
and is the place to start from. Its twelve vehicles lose a fifth of their messages, and are mended by 39
packets, where one tile at a time takes 140. Run it with `stet run demo/main.stet`.

Needed tiles wait in a line, by urgency and then by how long they've waited. A plan starts with the first,
and adds each later tile that fits. That's greedy, so it may not find the fewest packets. NOTES.md has the
exact order, and the other small rules.

## The calls
| At the center | What it does |
|-|-|
| `Planner.new(vehicle_count, tile_count, edition)` | It starts out having heard from nobody, so nothing is needed. |
| `planner.receive(message)` | It takes the bytes of a whole reply or a part, and replaces what's known of the tiles that it covers. It returns `:applied`, or `:stale` for a late or repeated one. |
| `planner.acknowledge(ack)` | It does the same with a whole reply, such as one from `Ack.decode(message)`. |
| `planner.next_plan(max_tiles, byte_limit)` | It returns the `tiles` to mix and the `repairs` that they'd make, or none if nothing is needed. Each limit is optional. |
| `plan.encode(map)` | It returns the packet, which has 13 bytes, 12 for each ingredient, and as many as its longest tile. |
| `planner.set_urgency(tile, n)`, `urgency(tile)` | They set and read a tile's urgency, from 0, where tiles start, to 255, the most urgent. |
| `planner.is_delivered(vehicle, tile)`, `is_needed` | They give the vehicle's newest news of that tile. |
| `planner.last_sequence(vehicle)` | It returns the vehicle's newest number, or none if it hasn't replied since its numbers started. |
| `planner.unconfirmed_count(vehicle)` | It counts the tiles that the center has no news of under that number. |
| `planner.unheard_count(vehicle)` | It counts the tiles that the center has no news of at all. |
| `planner.forget(vehicle)` | It drops all news of a vehicle's tiles, and keeps its newest number. A higher number brings it back. |
| `planner.restart_numbers(vehicle)` | It drops the number too, for a vehicle whose numbers have started again. |

| In a vehicle | What it does |
|-|-|
| `Receiver.new(vehicle, tile_count, first_sequence, edition)` | It starts with no tiles, and wants them all. Its replies are numbered from `first_sequence`. |
| `receiver.receive(packet)` | It returns `:recovered(tile)`, `:nothing_needed` or `:too_many_missing`. If it fails with `:wrong_copy(tile)`, discard that tile. |
| `receiver.next_ack()` | It returns the next reply, whose `encode()` takes 25 bytes and up to 16 for every 64 tiles of the map. |
| `receiver.next_parts(limit)` | It returns the next reply as `Part`s. For an `Ack` that you've built, call `ack.encode_parts(tile_count, limit)`. |
| `get`, `holds`, `store`, `discard`, `set_wanted`, `is_complete` | They read and change the vehicle's own tiles. |

## What to watch for
**Stop only when there's no plan and each vehicle's `unconfirmed_count` is 0,** leaving out any that you've
forgotten. Until then a map may have gaps, since the center has no news of a lost part's tiles, or only older
news. Don't stop by `unheard_count`, which older news brings to 0.

**A reply that's lost whole can't be noticed,** nor can one whose parts are all lost. So have vehicles reply
now and then even if nothing has changed, and start planning again whenever a reply is applied.

**A vehicle's `first_sequence` has to be above any number that it sent before it restarted.** Otherwise its
replies are `:stale` until their numbers pass the old ones, and the center believes its last reply from before,
even if it came back empty. The time in microseconds will do, if the clock never goes back. If it may, save a
count of the vehicle's starts before it replies, and pass that times 2^32. Passing 0 is only safe if the center
starts afresh whenever the vehicle does. `restart_numbers` is riskier, since a late reply from before the
restart would then be applied, and make the new ones `:stale`.

**Call `forget` when a vehicle falls silent,** or its needs will hold up the others for good. If it can send but
can't hear, hold back its replies too.

**A vehicle that lacks most of the map holds up the whole fleet,** since nothing can be mixed for one that holds
nothing. About 100 packets mend 1,024 vehicles that each lack 0.1% of 65,536 tiles. If one is empty, the rest wait
for 73,000, or about 400,000 if it never answers. So load its map with `store` before it first replies, or `forget`
it and hold back its replies until the others are mended. Or have it ask for a few tiles at a time with
`set_wanted`. If it wants 100, the rest wait for about 200 packets.

**Check what you pass to `store`.** A vehicle only checks its copy of a tile when a packet includes it beside the
one ingredient that the vehicle lacks and wants. So it can be complete with a wrong tile.

**Give each edition of the map its own number,** with a new planner and new receivers, as in
`Planner.new(2, 2, edition: 7)`. It's 0 if you give none, so set it in an `Ack` or a `Plan` that you build by hand.
Another edition's messages are refused with `:other_edition`, but two maps with one number can't be told apart,
and a vehicle would take one's tile for the other's.

**Sign your messages if someone might forge them.** Each message's checksum and each ingredient's fingerprint are
checked on every call, and are all that stops damage or a wrong copy from yielding a wrong tile. Both have 32 bits,
and only catch accidents.

## Replies in parts
A whole reply takes up to two bits for each tile of the map, however few gaps it reports. `next_parts` returns
it in parts that each fit a limit in bytes. Each covers the tiles from `start` up to but not including `end`,
and is of use alone, so a lost one loses only its own stretch.

```stet
import city/tilecast { Planner, Receiver }

fn main() {
  var planner = Planner.new(vehicle_count: 1, tile_count: 65_536)
  first_sequence = u64(Clock.now().micros())
  var receiver = Receiver.new(vehicle: 0, tile_count: 65_536, first_sequence)
  for tile in 0..65_536 {
    if tile % 200 != 7 { receiver.store(tile, "streets".bytes) }
  }

  for part in receiver.next_parts(limit: 1500) {
    Console.print("{part.bytes.size} bytes cover tiles {part.start} to {part.end - 1}")

    // The center takes parts and whole replies alike, in any order.
    _ = planner.receive(part.bytes) catch error { Log.line("refused a reply: {error}") }
    Console.print("{planner.unconfirmed_count(0)} tiles are still unconfirmed")
  }
}
```
```text
1482 bytes cover tiles 0 to 48207
17328 tiles are still unconfirmed
549 bytes cover tiles 48208 to 65535
0 tiles are still unconfirmed
```

A part takes 30 bytes, and then 3 for each run of tiles that are alike, or 5 if it covers over 65,536 tiles. It
takes two bits a tile instead where that's shorter, or where that lets it cover more tiles, even if their runs
would be shorter. NOTES.md says where a reply is cut, and radio/part_layout.stet has the layout.

## Packets that fit a frame
Give `next_plan` a limit in bytes for the whole packet, with the map that you encode with. A tile that would take
the packet over keeps its place in line, and shorter ones go instead. The limit may differ from one plan to the
next, and if you give `max_tiles` too, both apply.

**A tile that's too long even by itself still goes out, alone and over the limit,** when it's first in line. So for
frames of 1,500 bytes, keep your tiles to 1,475. Such a plan has `is_over_limit` set. If your radio drops it and the
tile is more urgent than the rest, every plan will be that tile, and nobody is mended until you lower its urgency.

```stet
import city/tilecast { ByteLimit, Planner, Receiver }

fn main() {
  map = [100, 100, 1476, 100].map(size => List.filled(size, u8(7)))
  var planner = Planner.new(vehicle_count: 4, tile_count: 4)
  planner.set_urgency(2, 1)

  // Vehicle n lacks only tile n.
  for vehicle in 0..4 {
    var receiver = Receiver.new(vehicle, tile_count: 4, first_sequence: u64(Clock.now().micros()))
    for tile, bytes in map {
      if tile != vehicle { receiver.store(tile, bytes) }
    }

    planner.acknowledge(receiver.next_ack())
  }

  for _ in 0..3 {
    plan = planner.next_plan(byte_limit: ByteLimit { max_bytes: 1500, map }) else break
    if plan.is_over_limit {
      Console.print("tile {plan.tiles[0]} is too long to send")
      planner.set_urgency(plan.tiles[0], 0)
    } else {
      Console.print("tiles {plan.tiles} take {plan.encode(map).size} bytes")
    }
  }
}
```
```text
tile 2 is too long to send
tiles [0, 1, 3] take 149 bytes
tile 2 is too long to send
```

The tile is still needed, so there's a plan for it until it reaches its vehicles some other way, or they stop
wanting it.

## Limits
There can be up to 2^32 - 1 tiles and vehicles, and editions go up to that number too. A tile may be empty, and has
to be under 4 GiB. A number that's out of range is refused if it comes in a message, but your own call panics if:
- It passes one to `set_urgency`, `urgency`, `forget`, `restart_numbers`, `encode`, `store`, `discard` or
  `set_wanted`, or as an edition.
- It gives a limit below 64 bytes, for a packet or a part, or a `max_tiles` below 1.
- Its `ByteLimit` has a map with a different number of tiles than the planner's.
- It gives `encode_parts` a reply that names a tile past `tile_count`.
- It asks a vehicle for a reply once its number has reached 2^64 - 1.

### Memory
For a planner, divide the number of vehicles by 64 and round up. Call that W, and add these:

| For each | Bytes |
|-|-|
| Tile of the map | 8 + 8 × W |
| Tile that some vehicle needs, when the most are needed at once | 16 + W |
| Vehicle | 300, and 8 for each of its gaps, up to a bit for each tile of the map |

For 1,024 vehicles that each lack 5% of 65,536 tiles, that gives 19 MiB, and 20 were measured. slow/memory.sh checks
that it's within a factor of two, for fleets of 1 to a million that lack from 0.1% of the map to all of it. With almost
no gaps a planner may take much less. If vehicles want scattered tiles, add 8 × W for each tile, and two bits for each
pair of a vehicle and a tile. Parts add up to 32 bytes for each stretch that's still missing, and the map's own bytes
are extra. A receiver needs its tiles' bytes, and about 8 more for each tile of the map.

**Memory limits a map long before tile numbers run out.** The largest would need 64 GiB for even one vehicle. Each GiB
holds about 30 million tiles for 12 vehicles with many gaps, and 3.5 million for 1,024.

### Speed
bench/city/main.stet mends 1,000 vehicles' maps of 65,536 tiles, over a radio that loses a tenth of its messages. Each
packet is planned, encoded and given to sixteen receivers, and five replies are made and applied. These times are the
medians of three runs in a row, on one core of a shared Xeon, where times vary by a third. For scale, a 1 KiB packet
takes about 1,400 µs to send at 6 Mbit/s.

| A packet's limit | Packets | Whole replies | For each packet | Replies in parts | For each packet |
|-|-:|-:|-:|-:|-:|
| None | 39,062 | 2,860 MB | 94 µs | 215 MB | 128 µs |
| 16 ingredients | 103,771 | 7,570 MB | 31 µs | 795 MB | 84 µs |
| 1,500 bytes | 115,525 | 8,435 MB | 29 µs | 878 MB | 79 µs |

For 1,024 vehicles and 65,536 tiles, bench/main.stet shows that a plan alone takes about 70 µs. These take longer:
- With very few gaps, a packet has hundreds of ingredients and its plan takes about 200 µs, unless `max_tiles` cuts
  that short. If each vehicle wants its own scattered half of the map, a plan takes about 500 µs.
- A plan looks for room for each vehicle that has been passed over too often, which at this size is about 66,000 times.
  One whose gap never fits then adds about 10 µs to each plan, and 500 with 650 such gaps each add about 600 µs.
- If a packet has bytes to spare but every other tile is too long for it, the plan reads the size of each. That takes
  about 500 µs for 65,536 tiles, and several milliseconds for a million.
- Parts are slower to apply out of order. bench/parts/main.stet applies 65,536 of them in 0.1 s forward or backward,
  and in 0.7 s shuffled. Four times as many take 10 s shuffled.

## What's proved
These hold for every fleet, map and message. Unless a rule mentions panics, it's about calls that return. Which error
a refused message gets is only proved where a rule says so. If you run `stet prove` on a program that uses the planner,
it proves much of this again, which takes about a minute the first time.

**The center** (center/planner.stet)
- Each intended receiver needs its tile and, by its newest news, holds every other ingredient.
- There's a plan just when some vehicle needs a tile, and it serves one of the most urgent needs. It keeps to
  `max_tiles`, each of its ingredients serves somebody, and none is there twice.
- Encoded with the limit's map, a packet is only over its limit in bytes if it has just one tile. A plan's
  `is_over_limit` is true just when its packet is over.
- After a reply or a part is applied, the tiles that it covers are delivered and needed just as it says, and the others
  are left alone. None starts as delivered, `forget` and `restart_numbers` clear them, and nothing else changes them.
- A tile is unheard until an applied reply or part covers it, and again after those two calls. It's then neither
  delivered nor needed. `unheard_count` is 0 just when no tile is unheard.
- If `unconfirmed_count` is 0, all that the center believes of the vehicle was said under its newest number.
- A readable reply or part is refused just when it's of another edition, or names a vehicle or a tile that doesn't
  exist. A part names every tile that it covers. For another edition, `acknowledge`'s error says which.
- Otherwise it's applied if it's the vehicle's first or its number is above the newest, and it's stale if its number is
  below. With the same number, a whole reply is stale. So is a part, just if one of its tiles has already been covered
  under that number, the vehicle has since been forgotten, or it covers no tiles.
- A stale, refused or unreadable message changes nothing. An applied one's number becomes its vehicle's newest, and
  only `restart_numbers` lowers or drops that.
- `set_urgency` sets one tile's urgency, and no other call changes any.

**The messages** (radio/)
- A plan's packet has the planner's edition, lists just the plan's tiles with their sizes and fingerprints, and
  carries their XOR.
- A reply reads back as it was written. Its parts each keep to the limit, cover the map exactly once in order, and
  read back saying just what it does of their tiles.
- A message whose checksum or kind is wrong is refused, and no bytes can make a decoder panic.

**A vehicle** (vehicle/receiver.stet)
- No bytes can make `receive` panic. A packet either adds one wanted tile and leaves the others alone, or changes nothing.
- A readable packet of another edition is refused, with an error that gives that edition.
- One of its own edition recovers a tile just when the vehicle lacks only that ingredient and wants it, and both its
  copies of the others and what's left have the packet's sizes and fingerprints. If some of those copies don't,
  `:wrong_copy` names the first in the packet's order, and it never names any other.
- `store`, `discard` and `set_wanted` each do what they say to one tile, and leave the others alone.
- A reply, whole or in parts, says just which tiles the vehicle holds and wants, under a higher number than the last.

**Together** (proved.stet)
- If a planner's and a receiver's editions differ, no message from one changes the other.
- Whatever a vehicle has stored, it only takes a tile from a plan's packet if it then has every ingredient, each with
  the size and the fingerprint of the center's.

The rest are about a planner and a vehicle of its fleet, with the same edition and the same number of tiles.
- The center never refuses the vehicle's replies or parts. After a new reply, whole or as all its parts in order with
  nothing between, it knows just what the vehicle holds and needs, and `unconfirmed_count` is 0.
- If the vehicle's copies are right, it never refuses a plan's packet, and a tile that it recovers is the center's, byte
  for byte. If the center is up to date too, each repair that a plan lists for it does happen when the packet arrives.

## What's only tested
- A plan takes every tile that fits, in the order that NOTES.md gives, and lists every repair that it makes. No need
  waits longer than rule 5 there allows. For these, plans are compared with those of plain planners, for up to 2,100
  vehicles and 70,000 tiles (tests/model.tests and test/compare.sh). That the line is in order is a `tested claim`.
- `unheard_count` and `unconfirmed_count` are right when they aren't 0.
- The planner's calls always end, and don't panic on any message. A part that claims billions of tiles is refused at once.
- Wrong bytes get a different fingerprint, and messages have the layouts that radio/ describes.
- A reply is cut where NOTES.md says, and its parts lead to the same plans as it does.
- Every map is mended over a radio that loses, repeats, reorders and damages messages (tests/radio.tests).
- A program that leaves out a vehicle's first number doesn't build. Nothing can check that your own number grows.

`stet prove` checks the proofs. `stet test --scripts` runs the tests, this page's examples and the city, whose packets
it checks by a digest. The scripts in slow/ check the city's time and the rule for memory, and are run by hand.

## Updating an older program
- `Receiver.new` now needs `first_sequence`, before any `edition`.
- A pattern that lists all of a `Plan`'s fields needs `is_over_limit` too, or `..`.
- Only `planner.receive` reads parts, so update the center before the fleet sends any.
- Messages from versions that had no editions are refused, so from those, update the center and the fleet together.
