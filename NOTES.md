# Notes

## Open questions about the spec
- **Is a need still "outstanding" once it has been broadcast, and before its reply comes?** We say
  yes, since only an acknowledgment delivers. So while any need of the highest urgency is
  unacknowledged, every packet repeats one, and less urgent tiles go out only where they fit beside
  it. A vehicle that falls silent with an urgent need can therefore hold the others up, until the
  center calls `forget` on it. The package has no clock, and never gives up on a vehicle by itself.
- **Can a long wait outrank urgency?** We say no, since every packet has to serve a most urgent
  need. Waits only decide among tiles of equal urgency.
- **Does every vehicle need every tile?** We let each vehicle say which tiles it wants, and that's
  all of them unless it says otherwise. A vehicle that has never replied has no needs.

## Rules that must always hold
1. A packet that's meant for my vehicle is one that it can use: by its latest acknowledgment, it
   holds every ingredient but the one that it needs.
2. Every packet serves at least one of the most urgent outstanding needs, and there's always a
   packet while anybody needs a tile.
3. A tile counts as delivered to my vehicle only after my vehicle has acknowledged it.
4. A late or repeated reply never overrides a newer one.
5. No vehicle is passed over for good in favor of needs that are no more urgent than its own.
6. The tile that my vehicle recovers is the center's tile, byte for byte. A packet that's damaged,
   or that a wrong copy of another ingredient spoils, is refused and changes nothing.

## Other rules
- Waits are kept for each tile, by the order of events. A tile's wait starts when its first vehicle
  needs it, and tiles that one reply brings up go in the order of their numbers.
- A tile's wait starts again when a plan serves every vehicle that needs it, even if that packet is
  then lost. So a vehicle that can't hear doesn't hold up others that are as urgent.
- Changing a tile's urgency doesn't restart its wait.
- A reply is a whole picture. If a newer one leaves out a tile, that tile is no longer delivered.
- Forgetting a vehicle forgets its sequence number too, so any reply brings it back, even a late one.
- A receiver doesn't keep a tile that it doesn't want, or a packet that it can't use yet.
- Tiles have no versions. A new edition of the map needs a new planner and new receivers.
- A tile may be empty, and has to be under 4 GiB. There can be up to 2^32 - 1 tiles and vehicles.
