# Reviews

## 2027-01-07, of 0bfef28: no bug found
What was tried:
- About 14,000 random mines of up to 70 radios, with and without `deliver`, `tries` and `cycle`,
  against a separate checker that uses exact fractions. It checked conflicts, the routes' costs,
  tries, chances, the warning, reordered lines, and peaks and delays by replaying the printed table.
- Each setting at its edges, a byte-order mark, keywords as names, a survey given twice, an empty
  one, a folder, and the report piped back in.
- About 70 large mines, of 1,000 to 10,000 radios, with uneven links and buffers from 1 to 1,000.

### For the owner to decide
README.md or NOTES.md allows each of these, but they could hurt. The worst is first, and `;` stands
for a new line. Items 1 to 3 add to this survey:

    portal p; deliver 99%; tries 3; radio a sends 0; radio b sends 1

1. **A table can exceed `tries`, and still exit with 0.** With `link p b 75%; link p a`, b gets 4
   tries, which the radios can't follow. Only standard error says so, so a saved report looks sound.
   Three tries deliver 98.437%, and the report says 99.609%. This is the open question in NOTES.md.
2. **It can exceed `tries` where a table within the limit would meet the target.** With
   `link p a 93%; link a b 80%`, the links get 2 and 4 tries, and the warning says "within the limit,
   min delivery would be 98.713%". But 3 and 3 deliver 99.165%, in the same 6 slots. With
   `link p b 75%; link p a b 85%`, b gets 4 tries, though 3 and 3 by way of a deliver 99.326%. The
   ticket rules out both cures, but the warning reads as if there were none.
3. **More links exceed `tries` than have to.** With `link p a b 82%`, both links get 4 tries, though
   4 and 3 deliver 99.312% in 7 slots. Adding `cycle 70ms` is refused.
4. **Larger buffers can lengthen the cycle, or get it refused.** The survey below is accepted with
   `buffer 4`, and refused with `buffer 8` ("the shortest that was found has 11 slots"), though the
   same table would do. In 3,000 random mines, doubling the buffers cost up to 12%.

       portal p; deliver 99%; channels 2; cycle 100ms
       radio a sends 1; radio b sends 1; radio c sends 0; radio d sends 1
       link p a b 95%; link b c d 90%

5. **A very large mine with uneven links can take minutes.** This one took 112 s, with four runs
   sharing four cores, and a similar one took 183 s. With `buffer 4` it took 32 s, and its cycle was
   2% shorter. It isn't counted as a bug, as the spec's relays hold only a few packets, and none
   with a buffer of 16 or less took a minute.

       awk 'BEGIN { print "portal r0\ndeliver 99%\nbuffer 1000"; x = 4
         for (i = 1; i <= 10000; i++) {
           p = (i % 20 == 1 && i > 1) ? int((i - 21) / 40) * 20 + 10 : i - 1; x = x * 75 % 65537
           print "radio r" i " sends 1\nlink r" p " r" i " " 70 + x % 30 "%" } }' > mine
       tmp/slotplan mine --cycles 1

6. **The printed delay leaves out the wait for the next cycle.** `portal p; radio a sends 1;
   link p a; cycle 2s` prints a max delay of 10ms. A gas alarm that's raised just after the cycle
   begins takes about 2 s.
7. **`delivery` takes each try to be lost independently.** A packet's tries are in consecutive slots
   on one channel, so one burst of noise can take them all. A 90% link with `deliver 99.9%` prints
   99.900%, but would deliver nearer 90% if its losses came in long bursts. The simulation assumes
   the same, so it can't show this.
