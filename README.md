# tilecast
One broadcast mends many gaps. A center sends map tiles to a fleet, and each vehicle misses
different ones. If the ambulance lacks tile A and the fire engine lacks tile B, and each holds the
other's, then the one packet A XOR B serves both. This package finds such groups from the vehicles'
acknowledgment bitmaps, makes the packets, and recovers the tiles at the other end. It uses no radio,
clock or disk: you carry the bytes.

Add it to a program with `stet add DIR city/tilecast`, where DIR is this folder.

```stet
import city/tilecast { Ack, Planner, Receiver }

fn main() {
  map = ["harbor", "old town"].map(name => copy name.bytes)
  var planner = Planner.new(vehicle_count: 2, tile_count: 2)
  planner.set_urgency(1, 9)

  // Each vehicle holds the tile that the other lacks.
  var fleet = [Receiver.new(vehicle: 0, tile_count: 2), Receiver.new(vehicle: 1, tile_count: 2)]
  for edit receiver in fleet {
    receiver.store(receiver.vehicle, map[receiver.vehicle])
    planner.acknowledge(receiver.next_ack())
  }

  while planner.next_plan() is some(plan) {
    packet = plan.encode(map)
    Console.print("broadcasting the XOR of tiles {plan.tiles}")
    for edit receiver in fleet {
      if receiver.receive(packet) is :recovered(tile) {
        Console.print("vehicle {receiver.vehicle} recovered tile {tile}")
      }

      reply = receiver.next_ack().encode()
      planner.acknowledge(Ack.decode(reply))
    }
  }
}
```
```text
broadcasting the XOR of tiles [1, 0]
vehicle 0 recovered tile 1
vehicle 1 recovered tile 0
```

On a real radio, `receive`, `Ack.decode` and `acknowledge` will sometimes fail, so catch that and
carry on. demo/main.stet does, and is the place to start from. Its twelve vehicles lose a fifth of
their messages, and are mended by 39 packets, where one tile at a time takes 140. Build it with
`stet build demo/main.stet -o tmp/demo`.

## The calls
| At the center | What it does |
|-|-|
| `planner.acknowledge(ack)` | Replaces what's known of a vehicle, or returns `:stale` for a late or repeated reply. |
| `planner.set_urgency(tile, n)` | From 0, where tiles start, to 255, the most urgent. |
| `planner.next_plan(max_tiles)` | Returns the `tiles` to mix and the `repairs` that they'd make, or none if nothing is needed. The limit is optional. |
| `plan.encode(map)` | Returns the packet: 9 bytes, 12 for each ingredient, and as many as the longest tile has. |
| `planner.is_delivered(vehicle, tile)`, `is_needed` | What the vehicle's newest reply says. |
| `planner.forget(vehicle)` | Drops a vehicle. **Call it when one falls silent,** or its urgent needs will lead every packet. |

| In a vehicle | What it does |
|-|-|
| `Receiver.new(vehicle, tile_count, first_sequence)` | Starts with no tiles, wanting all. After a restart, pass a `first_sequence` above any sent before, such as the time. |
| `receiver.receive(packet)` | Returns `:recovered(tile)`, `:nothing_needed` or `:too_many_missing`. If it fails with `:wrong_copy(tile)`, discard that tile. |
| `receiver.next_ack()` | Returns the next reply. Encoded, it takes 21 bytes and up to two bits for each tile of the map. Reply now and then even if nothing has changed, in case the last one was lost. |
| `get`, `holds`, `store`, `discard`, `set_wanted`, `is_complete` | Read and change the vehicle's own tiles. |

Needed tiles wait in a line, by urgency and then by how long they've waited. A plan starts with the
first, for everyone who needs it, and then adds each later tile that fits. It rules tiles out 64 at a
time by samples of their needers, and checks the rest by intersecting bitmaps. That's greedy, so it
may not find the fewest packets.

## Speed
These times are from one core of a shared Xeon, where they vary by a third. For scale, a 1 KiB packet
takes about 1,400 µs to send at 6 Mbit/s.

bench/city/main.stet mends 1,000 vehicles' maps of 65,536 tiles over a lossy radio. Each packet is
planned, encoded and given to sixteen receivers, and five replies are encoded, decoded and acknowledged.

| Ingredients | Packets | The whole run | For each packet |
|-|-:|-:|-:|
| No limit | 39,054 | 2.6 s | 67 µs |
| At most 16 | 103,421 | 2.4 s | 23 µs |

bench/main.stet times the plans alone, for vehicles that all want the whole map.

| Vehicles | Tiles | Missing | Gaps | Packets | A plan: median | 99% within |
|-:|-:|-:|-:|-:|-:|-:|
| 64 | 4,096 | 10% | 26,334 | 598 | 2 µs | 6 µs |
| 256 | 16,384 | 10% | 419,782 | 4,777 | 16 µs | 40 µs |
| 1,024 | 65,536 | 5% | 3,355,389 | 15,586 | 70 µs | 140 µs |
| 1,024 | 65,536 | 0.1% | 67,608 | 109 | 160 µs | 300 µs |

The last row's packets have hundreds of ingredients each, and `max_tiles` cuts that work short. At the
largest size, a plan takes about 500 µs if each vehicle wants its own scattered half of the map. A
vehicle's first reply takes about 100 µs and each later one 2 µs, and changing a waiting tile's urgency
takes 0.4 µs. Encoding or receiving eight tiles of 1 KiB takes about 1 µs.

A planner needs a little over one bit for each pair of a vehicle and a tile, and up to one more while
the vehicle has gaps all over its map. That's 10 to 19 MiB at that size, and about twice as much if wants
are scattered. A receiver needs its tiles' bytes, and about 8 more for each tile of the map.

## What's proved
- No tile starts as delivered. Planning, changing an urgency and other vehicles' replies never change
  what's delivered to a vehicle, and `forget` clears it.
- A stale or refused reply changes nothing, and any other becomes its vehicle's newest. That the tiles
  which then count as delivered and needed are just the ones that it says is only tested, and so is
  that the search's own tables follow it.
- A receiver's reply lists just the tiles of the map that it holds.
- XORing the other ingredients out of a mix leaves exactly the missing tile, whatever the tiles'
  sizes (proved.stet). That a packet carries the right mix and sizes is only tested.
- A packet either makes a receiver hold one more tile, or changes nothing. That the other tiles keep
  their bytes when one is added is only tested.
- No bytes can make `Ack.decode` panic, or `receive` outside the code that stores and fetches tiles
  (vehicle/shelf.stet). That code is only tested.

## What's only tested, or checked as it runs
The search isn't proved. These are tested on generated fleets and on every way that three vehicles can
hold three tiles, where each plan also has to equal that of a plain version (tests/model.tests):
- Each intended receiver is known to hold every ingredient but the one that it needs.
- Every packet serves one of the most urgent outstanding needs.
- While no other need is more urgent, a need is passed over fewer times than the map has tiles.

It's also tested that messages read back as they were written, and that every map is mended over a
radio that loses, repeats, reorders and damages them (tests/radio.tests). The packed forms in which
replies and tiles are kept are compared with plain lists, and test/city.sh checks a digest of all that
the city's benchmark broadcasts.

Each message's checksum, and each recovered tile's fingerprint, is checked on every call. Both have
32 bits, and catch accidents and not forgery, so sign your messages if someone might forge them.
A number that's out of range is refused if it comes in a message. If your own code passes one to
`set_urgency`, `urgency`, `forget`, `encode`, `store`, `discard` or `set_wanted`, the call panics.
