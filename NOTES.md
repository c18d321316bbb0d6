# Notes

## Open questions about the spec
- **Is a need still "outstanding" once it has been broadcast, and before its reply comes?** We say
  yes, since only an acknowledgment delivers. So while any need of the highest urgency is
  unacknowledged, every packet repeats one, and less urgent tiles go out only where they fit beside
  it. A vehicle that falls silent with an urgent need can therefore hold the others up, until the
  center calls `forget` on it. The package has no clock, and never gives up on a vehicle by itself.
- **Should waits be kept for each need, and not for each tile?** We keep them by tile, which takes
  far less memory, and is why rule 5 has a condition. Beside a more urgent need, a tile may fit for
  only some of its needers, and then it keeps its place. If one that it fits never answers, the tile
  takes that room in every packet, and an equally urgent one that would fit there waits until the
  urgent needs end or the vehicle is forgotten. Sending the tile to the back instead could starve
  the needers that were left out.
- **Should a vehicle that lacks most of the map go behind the others?** We say no, since its tiles
  wait like any others. But nothing can be mixed for a vehicle that holds nothing. 1,024 vehicles
  that each lack 0.1% of 65,536 tiles are mended by about 100 packets. If one of them is empty, the
  rest wait for 73,000, or for 460,000 if it never answers. The alternative is to take turns by
  vehicle. For now, the center can leave such a vehicle out until the others are mended.
- **Can a long wait outrank urgency?** We say no, since every packet has to serve a most urgent
  need. Waits only decide among tiles of equal urgency.
- **Does every vehicle need every tile?** We let each vehicle say which tiles it wants, and that's
  all of them unless it says otherwise. A vehicle that has never replied has no needs.

## Rules that must always hold
1. A packet that's meant for my vehicle is one that it can use: by its latest acknowledgment, it
   holds every ingredient but the one that it needs.
2. Every packet serves at least one of the most urgent outstanding needs, and there's always a
   packet while anybody needs a tile.
3. A tile counts as delivered to my vehicle only after my vehicle has acknowledged it.
4. A late or repeated reply never overrides a newer one, unless I've said that the vehicle's numbers
   started again (`restart_numbers`). `forget` keeps the newest number.
5. While no other need is more urgent, my vehicle's need is passed over fewer times than the map has
   tiles.
6. The tile that my vehicle recovers is the center's tile, byte for byte. A packet that's damaged,
   or that a wrong copy of another ingredient spoils, is refused and changes nothing.
7. A message of another edition never changes my vehicle's map, or what the center knows.

## Other rules
- Waits are kept for each tile, by the order of events. A tile's wait starts when its first vehicle
  needs it, and tiles that one reply brings up go in the order of their numbers.
- A tile's wait starts again when a plan serves every vehicle that needs it, even if that packet is
  then lost. So a vehicle that can't hear takes a turn for each of its gaps, every time round the
  line.
- Changing a tile's urgency doesn't restart its wait.
- A reply is a whole picture. If a newer one leaves out a tile, that tile is no longer delivered.
- A receiver doesn't keep a tile that it doesn't want, or a packet that it can't use yet.
- Tiles have no versions. A new edition of the map needs a new planner and new receivers.
- A message is refused first for damage, then for its kind, and then for its edition, higher or
  lower. That comes before any other answer, even `:stale` or `:nothing_needed`.
- A message in the layouts that had no edition is refused as `:other_kind`, even by edition 0.
- A tile may be empty, and has to be under 4 GiB. There can be up to 2^32 - 1 tiles and vehicles.
