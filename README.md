# tilecast
One broadcast mends many gaps. A center sends map tiles to a fleet, and each vehicle misses
different ones. If the ambulance lacks tile A and the fire engine lacks tile B, and each holds the
other's, then the one packet A XOR B serves both. This package finds such groups from the vehicles'
acknowledgment bitmaps, makes the packets, and recovers the tiles at the other end. It uses no radio,
clock or disk: you carry the bytes.

Add it to a program with `stet add DIR city/tilecast`, where DIR is this folder.

```stet
import city/tilecast { Ack, Planner, Receiver }

fn main() {
  map = ["harbor", "old town"].map(name => copy name.bytes)
  var planner = Planner.new(vehicle_count: 2, tile_count: 2)
  planner.set_urgency(1, 9)

  // A vehicle numbers its replies from here, so this has to grow across restarts.
  first_sequence = u64(Clock.now().micros())

  // Each vehicle holds the tile that the other lacks.
  var fleet = List.filled_by(2, vehicle => Receiver.new(vehicle, tile_count: 2, first_sequence))
  for edit receiver in fleet {
    receiver.store(receiver.vehicle, map[receiver.vehicle])
    planner.acknowledge(receiver.next_ack())
  }

  while planner.next_plan() is some(plan) {
    packet = plan.encode(map)
    Console.print("broadcasting the XOR of tiles {plan.tiles}")
    for edit receiver in fleet {
      if receiver.receive(packet) is :recovered(tile) {
        Console.print("vehicle {receiver.vehicle} recovered tile {tile}")
      }

      reply = receiver.next_ack().encode()
      planner.acknowledge(Ack.decode(reply))
    }
  }
}
```
```text
broadcasting the XOR of tiles [1, 0]
vehicle 0 recovered tile 1
vehicle 1 recovered tile 0
```

On a real radio, `receive`, `Ack.decode` and `acknowledge` will sometimes fail, so catch that and
carry on. demo/main.stet does, and is the place to start from. Its twelve vehicles lose a fifth of
their messages, and are mended by 39 packets, where one tile at a time takes 140. Build it with
`stet build demo/main.stet -o tmp/demo`.

## When a vehicle restarts
**Its `first_sequence` has to be above any number that it sent before.** Otherwise the center can't tell its
replies from late ones. They're `:stale` until their numbers pass the old ones, and meanwhile the center
believes the last one from before, even if the vehicle came back empty. The time in microseconds will do, so
long as the clock never goes back. If it may, as when it starts from 1970 at each boot, save a count of the
vehicle's starts before it replies, and pass that times 2^32.

**An existing program that leaves the number out no longer builds.** Change `Receiver.new(vehicle, tile_count)`
to `Receiver.new(vehicle, tile_count, first_sequence)`, and put the number before any `edition`. Passing 0
builds, but is only safe if the center starts afresh whenever the vehicle does. No other call has to change.

## Short replies
A whole reply takes up to two bits for each tile of the map, however few gaps it reports. `next_parts`
returns the same reply in parts that cost what their gaps cost, and that each fit a limit in bytes. Each
part covers a stretch of tiles and is of use alone, so a lost one loses only its own stretch.

```stet
import city/tilecast { Planner, Receiver }

fn main() {
  var planner = Planner.new(vehicle_count: 1, tile_count: 65_536)
  first_sequence = u64(Clock.now().micros())
  var receiver = Receiver.new(vehicle: 0, tile_count: 65_536, first_sequence)
  for tile in 0..65_536 {
    if tile % 200 != 7 { receiver.store(tile, "streets".bytes) }
  }

  for part in receiver.next_parts(limit: 1500) {
    Console.print("{part.bytes.size} bytes cover tiles {part.start} to {part.end - 1}")

    // The center takes parts and whole replies alike, in any order.
    _ = planner.receive(part.bytes) catch error { Log.line("refused a reply: {error}") }
    Console.print("{planner.unconfirmed_count(0)} tiles are still unconfirmed")
  }
}
```
```text
1482 bytes cover tiles 0 to 48207
17328 tiles are still unconfirmed
549 bytes cover tiles 48208 to 65535
0 tiles are still unconfirmed
```

**Stop only when there's no plan and each vehicle's `unconfirmed_count` is 0,** leaving out any that you've
forgotten. Until then a map may have gaps, since the center has no news of a lost part's tiles, or only
older news. Don't stop by `unheard_count`, which older news brings to 0.

**A reply that's lost whole can't be noticed,** nor can one whose parts are all lost. The count stays as it
was, and the center believes the reply before. So have vehicles reply now and then, and start planning again
whenever a reply is applied.

Only `planner.receive` reads parts, so update the center before the fleet sends any.

A part takes 30 bytes, and then 3 for each run of tiles that are alike (5 if it covers over 65,536 tiles),
or two bits a tile where that's shorter. radio/part_layout.stet has the layout, and NOTES.md says where a
reply is cut and when a part is stale.

## Packets that fit a frame
Give `next_plan` a limit in bytes, with the map that you encode with. It counts the whole packet. A tile
that would take the packet over is passed over and keeps its place in line, and shorter ones go instead.

```stet
import city/tilecast { ByteLimit, Planner, Receiver }

fn main() {
  map = [100, 100, 1460, 100].map(size => List.filled(size, u8(7)))
  var planner = Planner.new(vehicle_count: 4, tile_count: 4)

  // Vehicle n lacks only tile n.
  for vehicle in 0..4 {
    var receiver = Receiver.new(vehicle, tile_count: 4, first_sequence: u64(Clock.now().micros()))
    for tile, bytes in map {
      if tile != vehicle { receiver.store(tile, bytes) }
    }

    planner.acknowledge(receiver.next_ack())
  }

  for _ in 0..2 {
    plan = planner.next_plan(byte_limit: ByteLimit { max_bytes: 1500, map }) else break
    Console.print("tiles {plan.tiles} take {plan.encode(map).size} bytes")
  }
}
```
```text
tiles [0, 1, 3] take 149 bytes
tiles [2, 0] take 1497 bytes
```

The limit is 64 or more, and may differ from one plan to the next. If you give `max_tiles` too, both apply.
At 1,500 bytes, the city's benchmark takes 115,525 packets and about 3.6 s. Seven ingredients, the most
that are safe with its longest tiles, take 342,168.

**A tile that's too long even by itself still goes out, alone and over the limit,** when it's first in
line. Otherwise it would never be sent. A lone tile's packet has 25 bytes more than the tile, so for
frames of 1,500 bytes, keep your tiles to 1,475.

Such a plan has `is_over_limit` set, so check that before you encode. If your radio drops the packet and the
tile is more urgent than the rest, every plan will be that tile, and nobody is mended. The way out is to
lower its urgency:

```stet
import city/tilecast { ByteLimit, Planner, Receiver }

fn main() {
  map = [100, 100, 1476, 100].map(size => List.filled(size, u8(7)))
  var planner = Planner.new(vehicle_count: 4, tile_count: 4)
  planner.set_urgency(2, 1)

  // Vehicle n lacks only tile n.
  for vehicle in 0..4 {
    var receiver = Receiver.new(vehicle, tile_count: 4, first_sequence: u64(Clock.now().micros()))
    for tile, bytes in map {
      if tile != vehicle { receiver.store(tile, bytes) }
    }

    planner.acknowledge(receiver.next_ack())
  }

  for _ in 0..3 {
    plan = planner.next_plan(byte_limit: ByteLimit { max_bytes: 1500, map }) else break
    if plan.is_over_limit {
      Console.print("tile {plan.tiles[0]} is too long to send")
      planner.set_urgency(plan.tiles[0], 0)
    } else {
      Console.print("tiles {plan.tiles} take {plan.encode(map).size} bytes")
    }
  }
}
```
```text
tile 2 is too long to send
tiles [0, 1, 3] take 149 bytes
tile 2 is too long to send
```

It then takes turns with the other tiles of urgency 0. It's still needed, so there'll be a plan for it until
it has reached its vehicles some other way, or they stop wanting it.

## The calls
| At the center | What it does |
|-|-|
| `Planner.new(vehicle_count, tile_count, edition)` | Starts out having heard from nobody. |
| `planner.acknowledge(ack)` | Replaces what's known of a vehicle, or returns `:stale` for a late or repeated reply. |
| `planner.receive(message)` | Takes the bytes of a whole reply or of a part, which replaces what's known of just its own tiles. It returns `:applied` or `:stale`, and fails as `Ack.decode` and `acknowledge` do. |
| `planner.unconfirmed_count(vehicle)` | How many tiles the center has no news of under the vehicle's newest number. That's all of them before its first reply, and after `forget` or `restart_numbers`. |
| `planner.unheard_count(vehicle)` | How many tiles no applied reply or part has covered, since the start or the last `forget` or `restart_numbers`. |
| `planner.set_urgency(tile, n)` | From 0, where tiles start, to 255, the most urgent. |
| `planner.next_plan(max_tiles, byte_limit)` | Returns the `tiles` to mix and the `repairs` that they'd make, or none if nothing is needed. Each limit is optional. |
| `plan.is_over_limit` | Whether its packet is longer than the limit in bytes that it was planned with. It's false if there was none. An older pattern that lists all of a `Plan`'s fields needs this one too, or `..`. |
| `plan.encode(map)` | Returns the packet: 13 bytes, 12 for each ingredient, and as many as the longest tile has. |
| `planner.is_delivered(vehicle, tile)`, `is_needed` | What the vehicle's newest news of that tile says. |
| `planner.forget(vehicle)` | Drops a vehicle's tiles and needs, and keeps its newest number. **Call it when one falls silent,** or its needs will hold up the others. Any reply or part with a higher number brings it back, so if it can send but can't hear, hold back its replies too. |
| `planner.restart_numbers(vehicle)` | Drops the number too, for a vehicle whose numbers have started again. **Afterwards a late reply can't be told from a new one.** One from before the restart would be applied, and make the new ones `:stale` until their numbers pass it. A higher `first_sequence` has no such risk. |

| In a vehicle | What it does |
|-|-|
| `Receiver.new(vehicle, tile_count, first_sequence, edition)` | Starts with no tiles, wanting all. Its replies are numbered from `first_sequence`, which has to grow across restarts. |
| `receiver.receive(packet)` | Returns `:recovered(tile)`, `:nothing_needed` or `:too_many_missing`. If it fails with `:wrong_copy(tile)`, discard that tile. |
| `receiver.next_ack()` | Returns the next reply. Encoded, it takes 25 bytes and up to 16 for every 64 tiles of the map. Reply now and then even if nothing has changed, in case the last one was lost. |
| `receiver.next_parts(limit)` | Returns the next reply as one or more `Part`s, numbered in the same series. Each has `bytes` to send, at most `limit` of them, and covers the tiles from `start` up to but not including `end`. The limit is 64 or more. For an `Ack` that you've built, call `ack.encode_parts(tile_count, limit)`. |
| `get`, `holds`, `store`, `discard`, `set_wanted`, `is_complete` | Read and change the vehicle's own tiles. |

**A stored tile is trusted until a packet includes it beside the one ingredient that the vehicle lacks and
wants.** The vehicle then checks each of its copies against the packet's sizes and fingerprints. If any
differs, it changes nothing, and fails with `:wrong_copy` for the first in the packet's order. No other packet
checks a copy, so a vehicle can be complete with a wrong tile. Check what you pass to `store`.

**Give each edition of the map its own number,** from 0 to 2^32 - 1, as in `Planner.new(2, 2, edition: 7)`
and `Receiver.new(0, 2, first_sequence, edition: 7)`. It's 0 if you give none. Their packets and replies
carry it, and `receive` and `acknowledge` refuse any other's with `:other_edition(edition)`, which gives the message's.
Two maps that are given one number can't be told apart, so a vehicle would take one's tile for the
other's. If you build an `Ack` or a `Plan` by hand, set its `edition` too. Messages from versions of this
package that had no editions are refused, so update the center and the fleet together.

Needed tiles wait in a line, by urgency and then by how long they've waited. A plan starts with the
first, for everyone who needs it, and then adds each later tile that fits. It rules tiles out 64 at a
time by samples of their needers, and checks the rest by intersecting bitmaps. That's greedy, so it
may not find the fewest packets. The room that's left beside more urgent tiles goes first to any vehicle
that has been passed over too often, so none waits for good behind its equals. NOTES.md has the exact order.

**A vehicle that lacks most of the map holds up the whole fleet.** Its tiles wait like any others, and
nothing can be mixed for a vehicle that holds nothing. 1,024 vehicles that each lack 0.1% of 65,536 tiles
are mended by about 100 packets. If one of them is empty, the rest wait for 73,000, or for about 400,000
if it never answers. To avoid that, do one of these:
- Load its map some other way, with `store`, before it first replies.
- Have it ask for a few tiles at a time, with `set_wanted`. If it wants 100, the rest wait for about 200
  packets.
- `forget` it, and hold back its replies until the others are mended.

## Speed
These times are from one core of a shared Xeon, where they vary by a third. For scale, a 1 KiB packet
takes about 1,400 µs to send at 6 Mbit/s.

bench/city/main.stet mends 1,000 vehicles' maps of 65,536 tiles over a lossy radio. Each packet is
planned, encoded and given to sixteen receivers, and five replies are encoded, decoded and acknowledged.

| A packet's limit | Replies | Packets | Replies' bytes | The whole run | For each packet |
|-|-|-:|-:|-:|-:|
| None | Whole | 39,062 | 2,860 MB | 3.1 s | 80 µs |
| None | In parts | 39,062 | 215 MB | 4.6 s | 119 µs |
| None | In parts, lost singly | 45,851 | 227 MB | 4.9 s | 106 µs |
| 16 ingredients | Whole | 103,771 | 7,570 MB | 3.1 s | 30 µs |
| 16 ingredients | In parts | 103,771 | 795 MB | 7.8 s | 75 µs |
| 16 ingredients | In parts, lost singly | 93,538 | 751 MB | 7.3 s | 78 µs |
| 1,500 bytes | Whole | 115,525 | 8,435 MB | 3.6 s | 31 µs |
| 1,500 bytes | In parts | 115,525 | 878 MB | 9.7 s | 84 µs |
| 1,500 bytes | In parts, lost singly | 129,828 | 993 MB | 12.1 s | 93 µs |

Parts have at most 1,500 bytes. One reply in ten is lost, with all its parts, or else one part in ten is
lost by itself. The first way gives the same packets as whole replies do. A reply in parts takes about
8 µs longer to make and apply, which counts for more where packets are small and there are more replies.
The rows for 1,500 bytes were timed on a slower day, when the first row took about 4 s.

bench/main.stet times the plans alone, for vehicles that all want the whole map.

| Vehicles | Tiles | Missing | Gaps | Packets | A plan: median | 99% within |
|-:|-:|-:|-:|-:|-:|-:|
| 64 | 4,096 | 10% | 26,334 | 598 | 2 µs | 6 µs |
| 256 | 16,384 | 10% | 419,782 | 4,777 | 16 µs | 40 µs |
| 1,024 | 65,536 | 5% | 3,355,389 | 15,586 | 70 µs | 140 µs |
| 1,024 | 65,536 | 0.1% | 67,608 | 109 | 160 µs | 300 µs |

The last row's packets have hundreds of ingredients each, and `max_tiles` cuts that work short. At the
largest size, a plan takes about 500 µs if each vehicle wants its own scattered half of the map. A
vehicle's first reply takes about 100 µs and each later one 2 µs, and changing a waiting tile's urgency
takes 0.4 µs. Encoding or receiving eight tiles of 1 KiB takes 1 to 2 µs.

A plan also looks for room for each overdue vehicle. While that whole map is needed, none is overdue until
about 66,000 plans have passed it over. One with a gap that never fits then adds about 10 µs to each plan,
and 500 with 650 such gaps each add about 600 µs.

With a limit in bytes, a plan stops once its packet is full. If it still has room, but every other tile is
too long for it, the plan reads the size of each. With 65,536 tiles in line, that takes about 500 µs.

A part's time goes by its own tiles and not by the map. bench/parts/main.stet applies a map of four million
tiles as 65,536 parts in 0.15 s, forward or backward. Scattered holes slow that down: shuffled, they take
0.8 s, and four times as many take 10 s.

## Memory
For a planner, divide the number of vehicles by 64 and round up. Call that W, and add these:

| For each | Bytes |
|-|-|
| Tile of the map | 8 + 8 × W |
| Tile that some vehicle needs, when the most are needed at once | 16 + W |
| Vehicle | 300, and 8 for each of its gaps, up to a bit for each tile of the map |

These are the peaks of a program whose vehicles want the whole map, lack tiles at random, and reply once:

| Vehicles | Tiles | Missing | Tiles needed | By the rule | Measured |
|-:|-:|-:|-:|-:|-:|
| 12 | 4,000,000 | 0.1% | 47,871 | 62 MiB | 61 MiB |
| 12 | 4,000,000 | 10% | 2,870,463 | 113 MiB | 107 MiB |
| 12 | 250,000,000 | 1% | 28,407,852 | 4.4 GiB | 4.0 GiB |
| 1,024 | 65,536 | 5% | 65,536 | 19 MiB | 20 MiB |
| 100,000 | 4,096 | 10% | 4,096 | 132 MiB | 144 MiB |

slow/memory.sh checks that the rule is within a factor of two, for fleets of 1 to a million that lack from
0.1% of the map to all of it. With almost no gaps a planner may take much less, since it hasn't yet touched
all of its memory. If vehicles want scattered tiles, add 8 × W for each tile, and two bits for each pair of a
vehicle and a tile. Parts add up to 32 bytes for each stretch that's still missing. The map's own bytes are extra.

**Memory limits a map long before tile numbers run out.** A map may have 2^32 - 1 tiles, but its planner would
need 64 GiB for even one vehicle. Each GiB holds about 30 million tiles for 12 vehicles with many gaps, and
3.5 million for 1,024.

A receiver needs its tiles' bytes, and about 8 more for each tile of the map.

## What's proved
These hold for every fleet, map and message, and are proved of the tuned code itself. Unless a rule
mentions panics, it's about calls that return: that the planner's calls never panic, and always end, is only
tested. Which error a refused message gets is only proved where a rule says so.

**The center** (center/planner.stet)
- Each intended receiver needs its tile and, by its newest news of each, holds every other ingredient.
- There's a plan just when some vehicle needs a tile, and it serves one of the most urgent needs.
- A plan keeps to `max_tiles`. Each of its ingredients serves somebody, and none is there twice.
- Mixing tiles never takes a packet over the limit in bytes. Encoded with the limit's map, a packet is only
  longer than that if it has just one tile, which is too long by itself. A plan's `is_over_limit` is true
  just when that happens, and never without a limit (proved.stet).
- After a whole reply is applied, the tiles that count as delivered to that vehicle, and as needed by it,
  are just those that the reply says. A part does that for its own tiles, and leaves all others alone.
  None starts as delivered, `forget` and `restart_numbers` clear them, and nothing else changes them.
- A tile is unheard until an applied reply or part covers it, and again after `forget` or `restart_numbers`.
  An unheard tile is neither delivered nor needed. `unheard_count` is 0 just when no tile is unheard. Its
  other values are only tested.
- Whatever calls and messages a planner has had, if a vehicle's `unconfirmed_count` is 0, then what it believes
  of each tile was said by one of those messages, under that vehicle's newest number (proved.stet). The count's
  other values are only tested.
- A readable reply or part is refused just when it's of another edition, or names a vehicle or a tile that
  doesn't exist. A part names every tile that it covers. For another edition, `acknowledge`'s error says which.
- Otherwise it's applied if it's the vehicle's first or its number is above the vehicle's newest, and it's
  stale if its number is below.
- With the same number as the newest, a whole reply is stale. A part is applied, unless one of its tiles has
  already been covered under that number, the vehicle has since been forgotten, or it covers no tiles.
- A stale, refused or unreadable message changes nothing. An applied one's number becomes its vehicle's
  newest, and no call but `restart_numbers` lowers or drops that number.
- `set_urgency` sets that tile's urgency and no other, and no other call changes one.
- The index that the search reads always agrees with the newest replies: who needs each tile, who
  holds it, and that each needed tile waits in line at its own urgency (center/proofs/index.stet).

**The messages** (radio/)
- A plan's packet has the planner's edition, lists just the plan's tiles, with their sizes and
  fingerprints, and carries their XOR.
- A reply reads back as it was written.
- A reply's parts each keep to the limit, and in order they cover the map exactly once. Each reads back
  with the reply's edition, vehicle and number, and says of each of its tiles just what the reply does.
- A message whose checksum or kind is wrong is refused, and no bytes can make `Ack.decode`, or the reader
  of parts, panic.

**A vehicle** (vehicle/receiver.stet)
- No bytes can make `receive` panic. A packet either adds one wanted tile and leaves the others' bytes
  as they were, or changes nothing.
- A readable packet of another edition is always refused, with an error that gives that edition.
- One of its own edition recovers a tile just when the vehicle lacks only that ingredient and wants it,
  and both its copies of the others and what's left after cancelling them pass a check of size and
  fingerprint. If a check fails, the packet is refused, and `:wrong_copy` names the first copy that failed, if
  any did. It never names one that passes. It's only tested that wrong bytes get a different fingerprint.
- `store`, `discard` and `set_wanted` each do what they say to one tile, and leave the others alone.
- A reply, whole or in parts, says just which tiles the vehicle holds and which it wants. It has a higher
  number than the one before.

**Together** (proved.stet, which makes the real calls)
- If a planner's and a receiver's editions differ, no message from one changes the other.
- Whatever a vehicle has stored, it only takes a tile from a plan's packet if it then has every ingredient, each
  with the size and the fingerprint of the center's.

The rest are about a planner and a vehicle of its fleet, with the same edition and the same number of tiles.
- If the vehicle's copies of the ingredients are right, it never refuses a plan's packet, and a tile that
  it recovers is the center's, byte for byte.
- The center never refuses the vehicle's whole reply. Unless that's stale, it then knows just what the
  vehicle holds and needs, and `unconfirmed_count` is 0.
- Nor does it refuse any of the vehicle's parts. Unless one is stale, it changes what the center knows
  of just its own tiles, to just what the vehicle said of them.
- Once a new reply's parts have all arrived in order, with nothing between, the center knows just what the
  vehicle holds and needs, no tile is unheard, and `unconfirmed_count` is 0.
- While the center is up to date in that way, and the vehicle's copies are right, each repair that a plan
  lists for the vehicle does happen when the packet arrives.

If you run `stet prove` on a program that uses the planner, it proves much of this again, which takes
about a minute the first time.

## What's only tested, or checked as it runs
The proofs show that a plan is usable, urgent and within its limits. They don't show that it mixes as many
tiles as it could, or that it's fair. These are tested:
- A plan takes every tile that fits within its limits, in the order that NOTES.md gives, and lists every
  repair that it makes. That the line's tickets are in order is the one `tested claim`.
- While no other need is more urgent, a need is passed over fewer times than the map has tiles.
- At any urgency, fewer than 2 × (vehicles + needed tiles) packets have room for a need before its vehicle
  is served. NOTES.md argues why, and the model tests count those packets for every need.

For those, each plan has to equal that of a plain version (tests/model.tests), on every way that three
vehicles can hold three tiles, on generated fleets, and on maps of up to 70,000 tiles with gaps and
districts at the edges of the code's 4,096-tile chunks. test/compare.sh does the same for a large fleet
on a large map, such as 1,100 vehicles and 70,000 tiles, and test/city.sh checks a digest of all that
the city's benchmark broadcasts. The small generated fleets and test/compare.sh have limits in bytes too.
test/city_bytes.sh checks the city's packets at 1,500 bytes, and that a limit of 1,000,000 changes none.

These are tested of parts:
- Each is no longer than its allowance, and stops short of the map's end only where one more tile would
  put that over the limit (radio/parts.tests).
- A reply's parts lead to the same plans as the whole reply, and parts that overlap, disagree or come late
  do what they do to the plain version (tests/model.tests).
- A part that's altered and sealed again doesn't make the planner panic, and one that claims billions of
  tiles is refused at once (tests/parts.tests, test/parts.sh).
- The city gets the same packets from parts, for 215 MB of replies (test/city.sh). slow/city_time.sh, which
  `stet test` doesn't run, checks that with no limit on ingredients it takes at most twice as long.

It's also tested that the messages have the layouts that radio/ describes, that a packet and a reply from
before editions are refused, and that every map is mended over a radio that loses, repeats, reorders and
damages them (tests/radio.tests). test/first_number.sh checks that a program which leaves out a vehicle's
first number doesn't build, and test/readme.sh runs this page's examples. Nothing can check that your own
number grows.

Each message's checksum is checked on every call, and so is each ingredient's fingerprint before a tile is
taken. That's all that stops a damaged packet or a wrong copy from yielding a wrong tile. Both have
32 bits, and catch accidents and not forgery, so sign your messages if someone might forge them.
A number that's out of range is refused if it comes in a message. If your own code passes one to
`set_urgency`, `urgency`, `forget`, `restart_numbers`, `encode`, `store`, `discard` or `set_wanted`, or
as an edition, the call panics. So does `next_plan` if `max_tiles` is below 1, `max_bytes` is below 64, or
the limit's map has a different number of tiles than the planner's. So does `next_ack` or `next_parts`
once its number reaches 2^64 - 1. `next_parts` and `encode_parts` panic if the limit is below 64, and
`encode_parts` does if the reply names a tile past `tile_count`.
