# Reviews

## 2027-01-08, of 95be70e
**No bug was found.**

### What was tried
All of it was from a separate program that imports the package, or in a scratch copy.
- A new plain planner, written from NOTES.md, beside real receivers: 2,459 fleets and 2.1 million plans.
  They had up to 129 vehicles and 4,097 tiles of up to 5,000 bytes, and both limits changed with each plan.
  Whole replies and parts were lost, repeated, reordered and damaged, among calls of `forget`,
  `restart_numbers`, `discard`, `set_wanted` and `set_urgency`. Every plan, receipt and `unheard_count`
  agreed, no mixed packet or part was over its limit, and every map was mended byte for byte.
- bench/compare with 96 seeds in place of 12: all 815,000 plans agreed.
- The ticket's cases 1 to 6, README.md's three examples, and fleets and maps of size 0.
- Times with limits of 64 bytes, 1,500 and none, for short, long and mixed tiles, 256 urgencies, 100,000
  vehicles and two million tiles. The slowest averaged 1.3 ms a plan, for 10,000 vehicles that never answer.

### For the owner to decide
These are gaps that README.md or NOTES.md already names. Each was tried, and could hurt a user. The worst is
first.
1. **One urgent tile that's too long for a frame stops every repair.** The tiles have 100, 100, 1,476 and
   100 bytes, vehicle n lacks only tile n, tile 2 has urgency 1, and the limit is 1,500. Every plan is then
   tile 2 alone, in 1,501 bytes. On a radio that drops such packets, nobody was mended in 10,000 plans, though
   one packet would mend the other three. Nothing but the packet's size tells the caller. With no urgency,
   those three are mended, and with 1,475 bytes all four are, in two plans. Should such a tile be passed
   over, or reported? This is the open question in NOTES.md.
2. **A vehicle that restarts without a higher `first_sequence` is taken to be mended.** One that had replied
   1,000 times with a whole map came back empty. Its next 1,000 replies were `:stale`, and meanwhile there
   was no plan and `unheard_count` was 0. Should `first_sequence` have no default?
3. **Messages are trusted.** One reply numbered 2^64 - 1 that claims the whole map made the real vehicle's
   replies `:stale`, even after `forget`. A vehicle also took a tile from a packet that was made from another
   map with the same edition. Does the radio sign its messages?
4. **Vehicles that can't hear can block another for good.** In the ticket's case 4, if vehicles 0 and 1 never
   get their urgent tiles, vehicle 2 is still waiting after 10,000 plans, since its long tile never fits beside
   both. The ticket asks for that, so the caller has to `forget` them.
5. **One empty vehicle holds up the fleet.** 1,024 vehicles that each lack about 65 of 65,536 tiles were mended
   by 71 packets. With one of them empty, the rest waited for 65,535.

### What's called proved
Two slips in a scratch copy left every claim proved: `Ingredient.matches` ignoring the fingerprint, and
`Receiver.receive` failing with `:unknown_tile` where it should name the wrong copy. With both in place, two
tests in vehicle/receiver.tests fail. README.md now calls both jobs only tested.
