# Reviews

## 2027-01-08, of 95be70e
**No bug was found.**

### What was tried
All of it was from a separate program that imports the package, or in a scratch copy.
- A new plain planner, written from NOTES.md, beside real receivers: 2,459 fleets and 2.1 million plans.
  They had up to 129 vehicles and 4,097 tiles of up to 5,000 bytes, and both limits changed with each plan.
  Whole replies and parts were lost, repeated, reordered and damaged, among calls of `forget`,
  `restart_numbers`, `discard`, `set_wanted` and `set_urgency`. Every plan, receipt and `unheard_count`
  agreed, no mixed packet or part was over its limit, and every map was mended byte for byte.
- bench/compare with 96 seeds in place of 12: all 815,000 plans agreed.
- The ticket's cases 1 to 6, README.md's three examples, and fleets and maps of size 0.
- Times with limits of 64 bytes, 1,500 and none, for short, long and mixed tiles, 256 urgencies, 100,000
  vehicles and two million tiles. The slowest averaged 1.3 ms a plan, for 10,000 vehicles that never answer.

### For the owner to decide
These are gaps that README.md or NOTES.md already names. Each was tried, and could hurt a user. The worst is
first.
1. **One urgent tile that's too long for a frame stops every repair.** The tiles have 100, 100, 1,476 and
   100 bytes, vehicle n lacks only tile n, tile 2 has urgency 1, and the limit is 1,500. Every plan is then
   tile 2 alone, in 1,501 bytes. On a radio that drops such packets, nobody was mended in 10,000 plans, though
   one packet would mend the other three. Nothing but the packet's size tells the caller. With no urgency,
   those three are mended, and with 1,475 bytes all four are, in two plans. Should such a tile be passed
   over, or reported? This is the open question in NOTES.md.
2. **A vehicle that restarts without a higher `first_sequence` is taken to be mended.** One that had replied
   1,000 times with a whole map came back empty. Its next 1,000 replies were `:stale`, and meanwhile there
   was no plan and `unheard_count` was 0. Should `first_sequence` have no default?
3. **Messages are trusted.** One reply numbered 2^64 - 1 that claims the whole map made the real vehicle's
   replies `:stale`, even after `forget`. A vehicle also took a tile from a packet that was made from another
   map with the same edition. Does the radio sign its messages?
4. **Vehicles that can't hear can block another for good.** In the ticket's case 4, if vehicles 0 and 1 never
   get their urgent tiles, vehicle 2 is still waiting after 10,000 plans, since its long tile never fits beside
   both. The ticket asks for that, so the caller has to `forget` them.
5. **One empty vehicle holds up the fleet.** 1,024 vehicles that each lack about 65 of 65,536 tiles were mended
   by 71 packets. With one of them empty, the rest waited for 65,535.

### What's called proved
Two slips in a scratch copy left every claim proved: `Ingredient.matches` ignoring the fingerprint, and
`Receiver.receive` failing with `:unknown_tile` where it should name the wrong copy. With both in place, two
tests in vehicle/receiver.tests fail. README.md now calls both jobs only tested.

## 2027-01-08, of 642db32
**No bug was found.** This review looked where the one above didn't, and its five gaps still stand.

### What was tried
All of it was in a scratch copy, or from a program that imports the package.
- The ticket's case 7. At 1,500 bytes the city takes 115,525 packets, and none is longer. At 1,000,000 it
  takes the same 39,062 as with no limit.
- The city with no limit in bytes, before the ticket (095a305) and now. It prints the same, and runs 0.1% more
  instructions. Its times varied too much to show a difference.
- 283,740 packets, replies and parts from a separate writer and reader in Python, based on the layouts in
  radio/. Many were odd but allowed, or were cut, padded, sealed twice, or altered and sealed again. Every
  answer, error and recovered tile agreed, and so did what the center knew after each.
- The order of the line, with urgencies changed in bulk, forward, backward and shuffled, as needs came and
  went. All 47 million plans agreed with a plain list's.
- Very large input: a tile of 4 GiB less a byte, 2.2 billion tiles, 17 million vehicles, edition 2^32 - 1
  and reply number 2^64 - 1. All gave the right answers.
- 12 million calls of `store` and `discard`, after which every tile was right. A planner's memory was the same
  after 100 rounds of replies in parts as after 20.
- Other builds: bench/compare without AVX-512 and as JavaScript, and the city without AVX-512, all with the same
  results. A new project that adds the package can release README.md's first example, and passes `stet prove deps`.

### For the owner to decide
Each was tried, and could hurt a user. The worst is first.
1. **A wrong copy can go unnoticed even when a packet uses it.** A vehicle held a 100-byte tile with byte 50
   wrong, and recovered a 10-byte tile from a packet that mixed the two. That tile was right, so rule 6 holds.
   But no `:wrong_copy` came, though the packet had the right fingerprint, and the vehicle ended complete with
   a wrong tile. Should `receive` check every held ingredient, or README.md say that `store` trusts its bytes?
2. **After a lost part, a map can have gaps with no plan and an `unheard_count` of 0.** A vehicle replied with
   a whole map, discarded 200 tiles, and lost the part that said so. The center still counted them as
   delivered. NOTES.md says that older news is kept, and a later reply mends it. But a center that stops when
   README.md says, once `unheard_count` is 0, would miss them.
3. **One late reply after `restart_numbers` hides an empty vehicle,** as README.md warns. Reply 1,000 from
   before the restart claimed a whole map. There was then no plan, and the next 1,000 replies were `:stale`.
4. **With a limit in bytes, a plan for a very large map can take longer than a packet takes to send.** One short
   tile was urgent, every other was too long to go beside it, and 1,024 vehicles needed nearly all of them
   between them. A plan took 0.26 ms with 65,536 tiles, within README.md's figure, and 6.8 ms with a million.
5. **README.md's rule for a planner's memory is far too low for a small fleet.** One or two bits for each pair
   gives 6 to 12 MiB for 12 vehicles and four million tiles. The program took 64 MiB with 0.1% missing, and
   108 MiB with 10%. For 3 vehicles and 2^32 - 1 tiles, `Planner.new` ran out of memory on a 24 GiB machine.
   The figure for 1,024 vehicles is about right, though many replies in parts took it to 23 MiB.
