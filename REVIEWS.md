# Reviews

## 2027-01-07, of 0bfef28: no bug found
What was tried:
- About 14,000 random mines of up to 70 radios, with and without `deliver`, `tries` and `cycle`,
  against a separate checker that uses exact fractions. It checked conflicts, the routes' costs,
  tries, chances, the warning, reordered lines, and peaks and delays by replaying the printed table.
- Each setting at its edges, a byte-order mark, keywords as names, a survey given twice, an empty
  one, a folder, and the report piped back in.
- About 70 large mines, of 1,000 to 10,000 radios, with uneven links and buffers from 1 to 1,000.

### For the owner to decide
README.md or NOTES.md allows each of these, but they could hurt. The worst is first, and `;` stands
for a new line. Items 1 to 3 add to this survey:

    portal p; deliver 99%; tries 3; radio a sends 0; radio b sends 1

1. **A table can exceed `tries`, and still exit with 0.** With `link p b 75%; link p a`, b gets 4
   tries, which the radios can't follow. Only standard error says so, so a saved report looks sound.
   Three tries deliver 98.437%, and the report says 99.609%. This is the open question in NOTES.md.
2. **It can exceed `tries` where a table within the limit would meet the target.** With
   `link p a 93%; link a b 80%`, the links get 2 and 4 tries, and the warning says "within the limit,
   min delivery would be 98.713%". But 3 and 3 deliver 99.165%, in the same 6 slots. With
   `link p b 75%; link p a b 85%`, b gets 4 tries, though 3 and 3 by way of a deliver 99.326%. The
   ticket rules out both cures, but the warning reads as if there were none.
3. **More links exceed `tries` than have to.** With `link p a b 82%`, both links get 4 tries, though
   4 and 3 deliver 99.312% in 7 slots. Adding `cycle 70ms` is refused.
4. **Larger buffers can lengthen the cycle, or get it refused.** The survey below is accepted with
   `buffer 4`, and refused with `buffer 8` ("the shortest that was found has 11 slots"), though the
   same table would do. In 3,000 random mines, doubling the buffers cost up to 12%.

       portal p; deliver 99%; channels 2; cycle 100ms
       radio a sends 1; radio b sends 1; radio c sends 0; radio d sends 1
       link p a b 95%; link b c d 90%

5. **A very large mine with uneven links can take minutes.** This one took 112 s, with four runs
   sharing four cores, and a similar one took 183 s. With `buffer 4` it took 32 s, and its cycle was
   2% shorter. It isn't counted as a bug, as the spec's relays hold only a few packets, and none
   with a buffer of 16 or less took a minute.

       awk 'BEGIN { print "portal r0\ndeliver 99%\nbuffer 1000"; x = 4
         for (i = 1; i <= 10000; i++) {
           p = (i % 20 == 1 && i > 1) ? int((i - 21) / 40) * 20 + 10 : i - 1; x = x * 75 % 65537
           print "radio r" i " sends 1\nlink r" p " r" i " " 70 + x % 30 "%" } }' > mine
       tmp/slotplan mine --cycles 1

6. **The printed delay leaves out the wait for the next cycle.** `portal p; radio a sends 1;
   link p a; cycle 2s` prints a max delay of 10ms. A gas alarm that's raised just after the cycle
   begins takes about 2 s.
7. **`delivery` takes each try to be lost independently.** A packet's tries are in consecutive slots
   on one channel, so one burst of noise can take them all. A 90% link with `deliver 99.9%` prints
   99.900%, but would deliver nearer 90% if its losses came in long bursts. The simulation assumes
   the same, so it can't show this.

## 2027-01-07, of a633ff5: no bug found
What was tried, where the review above didn't look:
- About 50 ways to write a time, names in several scripts, UTF-16 and Latin-1 files, odd options,
  symbolic links, a slow pipe, and closed or full input, output and standard error.
- 12,000 random mines, each again with one more channel, no `interfere` lines, an idle radio, the
  `radio` lines reversed, and set cycles from up to 25 slots below the one found to 2 above. Those
  with a target also got `tries 3`.
- 800 mines with a target, for 50,000 cycles each. Their losses match the printed `delivery`, and no
  peak or delay exceeded the plan's.
- 3,000 short tunnels with one sensor and a target, against a search of every table. All but six
  got the shortest cycle, and the worst had 6 slots where 5 would do.
- Running time, on 8,000 mines of up to 300 radios, 1,200 with radios that send up to 1,000
  packets, and about 100 long tunnels and grids.

### For the owner to decide
Again, README.md or NOTES.md allows each of these, the worst is first, and `;` is a new line.

8. **A tie between routes ignores their losses.** This survey sends b over the 50% link, and drops
   half of its readings. With 49% it goes by way of a, in one more slot, and drops none.

       portal p; radio a sends 0; radio b sends 1; link p a b; link p b 50%

   With a target, ties are common, as every link from 79% to 89% costs 3 at `deliver 99%`. This one
   takes the 79% links, gives them 4 tries against the limit, and needs 8 slots. With b's `radio`
   line first, it keeps the limit, needs 6 slots and delivers more. Unlike item 2, the better route
   costs the same.

       portal p; deliver 99%; tries 3; radio a sends 0; radio b sends 0; radio c sends 1
       link p a c 79%; link p b c 89%

9. **Without `deliver`, a nearly idle cycle still drops readings.** `portal p; radio a sends 1;
   link p a 90%; cycle 2s` uses 1 slot of 200, and drops 10% over 10,000 cycles. The top of the
   report says "Max delay: 1 slot (10ms)", without saying that it's for loss-free links, while the
   simulation's worst is 16 s. `deliver 99.9%` cures it, but nothing in the report suggests that.
10. **A set `cycle` can be refused where a shorter table would do.** This is accepted, with 4 tries
    from c to b. Adding `tries 3` gets it refused, though that table would do with one spare less.

        portal p; deliver 99%; channels 3; buffer 2; cycle 60ms
        radio a sends 0; radio b sends 1; radio c sends 1; link p a 99%; link a b; link b c 81%

    This one is accepted with `cycle 170ms`, but refused with `cycle 180ms` ("the shortest that was
    found has 19 slots"). Of the 12,000 mines, 63 refused a cycle longer than one they accepted.
    One more channel lengthened the cycle in 13, and removing the interference did in 49, by up
    to 6%.

        portal p; deliver 99%; buffer 2; radio a sends 0; radio b sends 0; radio c sends 1
        radio d sends 0; radio e sends 0; radio f sends 1; link p a 93%; link a b 97%
        link b c 92%; link c d 70%; link d e 97%; link e f 74%

11. **The order of the `radio` lines can cost a third more slots.** This gets 4 slots, "the shortest
    that these routes allow", and 3 with a's line first. Reversing the lines changed the cycle in
    100 of the 12,000 mines.

        portal p; channels 2; radio c sends 0; radio a sends 1; radio b sends 1; radio d sends 1
        link p a b c d; link p c

12. **Planning can take minutes with the default buffer too,** which item 5 didn't find. This
    tunnel took 126 s, running alone. It takes 0.3 s without `deliver`, and 2 s with `cycle 1h`,
    whose table is a fifth longer. 1,000 such sensors took 41 s, and a grid of 100 by 100 took 84 s,
    each with four runs sharing four cores. It isn't counted as a bug, as the owner's mine has 66
    radios, and no mine of up to 500 took 20 s.

        awk 'BEGIN { print "portal r0\ndeliver 99%"; x = 4
          for (i = 1; i <= 1800; i++) {
            x = x * 75 % 65537
            print "radio r" i " sends 1\nlink r" i - 1 " r" i " " 85 + x % 15 "%"
            if (i > 1) print "interfere r" i - 2 " r" i } }' > mine
        tmp/slotplan mine --cycles 1

13. **Where radios are numbered, a forgotten `%` invents a link.** If there's a radio named 90,
    `link 1 2 90` makes the link from 1 to 2 loss-free, and adds one from 2 to 90, which the plan
    then uses. Nothing warns of it.
