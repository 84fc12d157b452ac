# Notes

## Open questions about the spec
- **Should a tie go by the chance of delivery, where there's a target?** The smaller sum of losses
  can deliver less. With `deliver 99%` and `tries 3`, links of 79% and 89% are taken over links of
  83% and 84%. They deliver 98.942%, so the mine is refused, where the others would deliver 99.101%.
- **Should losses outrank the number of relays?** With `link p a b` and `link p b 50%`, b's two
  paths cost the same, and a carries nothing else. A path that has run out of relays is the lighter,
  so that isn't a tie, and b still takes the 50% link. Would you rather count it as a tie, so that
  the losses decide? That would take a second hop here, and drop nothing.

## Rules that must always hold
1. Two transmissions that interfere never share both a slot and a channel.
2. No radio sends and receives in the same slot, or does either of them twice.
3. On loss-free links, an accepted plan never overflows a relay.
4. On loss-free links, no reading takes longer than the delay that's printed for its radio.
5. A plan uses only the links and channels that I said I have.
6. If every radio can reach the portal and hold its own readings, I get a plan.
7. The simulation accounts for every packet: it's either delivered or reported as dropped.
8. However I order, reverse or split my `link` and `interfere` lines, I get the same report.
9. Every route is as cheap as any path from its radio. A link costs its expected transmissions,
   rounded down to a millionth, or with a target, the tries that it would get as the only lossy link
   on a route.
10. A network is refused for its size exactly when its table would have more than 10,000,000 cells,
    spares included.
11. With a target, on any links and at any load, no relay overflows or exceeds its printed peak, and
    no reading arrives later than its printed delay.
12. The table gives every reading at least its printed chance of delivery, and that's never below my
    target.
13. A limit on tries that no link would exceed changes nothing in the report.
14. The `tries` column, the table and the simulation agree on every link's tries.
15. No plan gives a link more tries than my limit.
16. I'm refused for my limit only if a route misses the target with the limit on every link.
17. A set cycle is accepted exactly when it's at least as long as the one found without that line.

## Other rules
- Readings are made as the cycle begins, and delays count from then. A radio may make fewer than it
  `sends`. A reading that's taken in the middle of a cycle has to wait outside the relay's buffer
  for the next one, and the printed delay doesn't count that wait.
- Two transmissions interfere when either one's receiver hears the other's sender. Two senders that
  hear only each other may share a slot and a channel. Hearing goes both ways, because an
  acknowledgment travels back. Distant signals that are each too weak to hear aren't added up.
- Where a short cycle and a short delay pull apart, the short cycle wins.
- A relay sends its oldest packet first, and acknowledgments are never lost.
- Without a target, lossy links get no spares, even where a set `cycle` leaves slots idle. A packet
  that the link loses is tried again in the relay's next cell, with no limit. A packet that finds a
  relay full is dropped, and so is a new reading.
- A target has a digit on each side of its point, if it has one, so `.5%`, `99.%` and `99,9%` are
  bad input.
- A chance of delivery takes each try to be lost independently of the others.
- A network is refused if any radio can't reach the portal, even one that sends nothing, if the
  target can't be met within the limit on tries, if a radio makes more packets than it can hold, if
  nothing is sent at all, or if the table would have too many cells. The message gives the first of
  these that applies. The cells are counted on the routes that were chosen.
- A `cycle` that's too short, a limit that's too low for the target, a network that sends nothing
  and a table with too many cells are the only exceptions to rule 6.
- Asking for a slightly longer cycle than the one that's found can cut the delay.
- The 100 radios up to which every length of cycle is tried don't include the portal.
- A line of a survey ends in LF, CR LF or CR, in any mix.
- A pair of radios may be listed only once, whether as a link or as interference.
- A name is one word, in any language, without `%`, `>`, `#` or control characters. Names
  are compared exactly, including case and how an accent is encoded.
- A time is in h, m, s, ms, us or ns, and a cycle may also be in days. Digits that are finer than a
  nanosecond are dropped. The printed times are exact multiples of the slot.
- Counts in a survey are 32-bit numbers, and `--cycles` goes up to a billion. A plan uses at most 64
  channels.
- The same survey and options always print the same output.
