# Notes

## Rules that must always hold
1. A packet that's meant for my vehicle is one that it can use: by the center's latest news of
   each tile, it holds every ingredient but the one that it needs.
2. Every packet serves at least one of the most urgent outstanding needs, and there's always a
   packet while anybody needs a tile. No wait outranks urgency.
3. A tile counts as delivered to my vehicle only after my vehicle has acknowledged it. A need that
   has been broadcast stays outstanding until then.
4. A late or repeated reply or part never overrides newer news, even after `forget`, unless I've said
   that the vehicle's numbers started again (`restart_numbers`). When `unconfirmed_count` is 0, all
   that the center believes of my vehicle was said under its newest number.
5. No vehicle is passed over for good in favor of needs that are no more urgent than its own.
   - While no other need is more urgent, my vehicle's need is passed over fewer times than the map
     has tiles.
   - A packet has room for a need if that would fit, within the limits on ingredients and bytes, beside
     just the packet's more urgent repairs, or if it has no such repairs. While a need lasts, fewer than
     2 × (vehicles + tiles) packets have room for it without a plan listing some repair for its vehicle.
     Tiles that nobody needs don't lengthen the wait.
6. The tile that my vehicle recovers is the center's tile, byte for byte. A packet that's damaged is
   refused and changes nothing. My vehicle never takes a tile from a packet whose sizes or fingerprints
   show that one of its own copies is wrong.
7. A message of another edition never changes my vehicle's map, or what the center knows.
8. A part changes what the center knows of just its own tiles, to just what my vehicle said of them.
   No part is over my limit, and together a reply's parts say exactly what the whole reply would.
9. Mixing tiles never takes a packet over my limit in bytes, which counts the whole encoded packet.
   A plan says that it's over that limit exactly when its packet is.
10. A program that starts a vehicle without giving its first number doesn't build.

## Replies in parts
A *run* is a longest stretch of a part's tiles that are alike in being held and in being wanted. A
part's *allowance* is 48 bytes, plus the smaller of:
- 3 bytes for each run, or 5 if the map has over 65,536 tiles
- a byte for every four tiles, rounded up

Each part has as many tiles as keep its allowance within the limit, and is no longer than its allowance.
- A map with no tiles has one part, which covers none.
- A whole reply covers every tile of the center's map. A part covers only its own, so if a vehicle's
  map is smaller than the center's, its parts leave the rest as they were, and never bring its
  `unconfirmed_count` to 0.
- A part that reaches past the center's map is refused whole, even if the vehicle neither holds nor
  wants the tiles there. The error names the first of them.

## The order of a plan
In the line of needed tiles:
- A tile's wait starts when its first vehicle needs it, and tiles that one reply brings up go in the
  order of their numbers.
- It starts again when a plan serves every vehicle that needs the tile, even if that packet is then
  lost. So a vehicle that can't hear takes a turn for each of its gaps, every time round the line.
  One plan's tiles go to the back in the order that it lists them.
- Changing a tile's urgency doesn't restart its wait.

A plan with tiles of more than one urgency counts as a *pass* for each vehicle that needs something,
holds all of the plan's most urgent tiles, and isn't served. A vehicle is *overdue* while it has at
least as many passes as the fleet has vehicles plus the line has tiles. Only a plan that lists a
repair for it clears its passes. A reply, `forget` and `restart_numbers` don't.

A plan takes the urgencies from the highest down, until it has `max_tiles` tiles. At each:
1. Unless the plan is still empty, it finds the overdue vehicles with a need of this urgency that
   fits, and keeps those whose last repair was longest ago. Never having had one counts as longest.
   Of those needs' tiles, it adds the first in line.
2. It adds each other tile of this urgency that fits, in the order of the line.

A tile is always added for every needer that it fits. With a limit in bytes, a tile only fits, in either
step, if the plan is still empty or the packet would then be no longer than the limit. So a tile that's
too long even by itself goes out when it's first in line, even if a shorter one is as urgent. Otherwise
it would never be sent, which would break rules 2 and 5.

That keeps rule 5. Say that there are V vehicles, and at most N tiles in line while a need waits.
A packet that has room for the need, and doesn't serve its vehicle, is one of these:
- It has nothing more urgent. Its first tile is ahead of the need's, and goes behind it. That can
  happen N - 1 times.
- It's a pass for a vehicle that isn't overdue, at most V + N times.
- It serves another overdue vehicle that was ahead of this one or level with it, and is now behind.
  That can happen V - 1 times.

## Other rules
- While any need of the highest urgency is unacknowledged, every packet repeats one, and less urgent
  tiles go out only where they fit beside it.
- A vehicle that isn't in the fleet has every tile unheard and unconfirmed. A tile that isn't on the map
  is neither delivered nor needed.
- A receiver doesn't keep a tile that it doesn't want, or a packet that it can't use yet.
- A message is refused first for damage, then for its kind, and then for its edition, higher or
  lower. That comes before any other answer, even `:stale` or `:nothing_needed`.
- Next, a vehicle refuses a packet for the first of its tiles that isn't on the vehicle's map, even if
  it couldn't have used that packet.
- A message in the layouts that had no edition is refused as `:other_kind`, even by edition 0.
