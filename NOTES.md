# Notes

## Rules that must always hold
1. Two transmissions that interfere never share both a slot and a channel.
2. No radio sends and receives in the same slot, or does either of them twice.
3. A plan uses only the links and channels that I said I have.
4. At any load, no relay overflows or exceeds its printed peak, and no reading arrives later than
   its printed delay. That holds on loss-free links, and with a target, on any links.
5. I get a plan unless one of these applies. Then I'm refused, and told the first that does:
   - A radio can't reach the portal, even one that sends nothing.
   - A route misses my target with my limit on tries on every link.
   - A radio makes more packets than it can hold.
   - Nothing is sent at all.
   - The table would have more than 10,000,000 transmissions on the chosen routes, spares included.
   - I set a cycle that's shorter than the one found without that line.
6. Every route is as cheap as any path from its radio. A link costs its expected transmissions,
   rounded down to a millionth, or with a target, the tries that it would get as the only lossy link
   on a route.
7. The table gives every reading at least its printed chance of delivery, and that's never below my
   target.
8. The `tries` column, the table and the simulation agree on every link's tries, and those never
   exceed my limit. A limit that no link would exceed changes nothing in the report.
9. The simulation accounts for every packet: it's either delivered or reported as dropped.
10. The same survey and options always print the same report, however I order, reverse or split my
    `link` and `interfere` lines.

## Other rules
- A reading that's taken in the middle of a cycle waits for the next one outside the relay's buffer.
- Two senders that hear only each other may share a slot and a channel. Hearing goes both ways,
  because an acknowledgment travels back. Distant signals that are each too weak to hear aren't
  added up.
- Where a short cycle and a short delay pull apart, the short cycle wins. So asking for a slightly
  longer cycle than the one that's found can cut the delay.
- A relay sends its oldest packet first, and acknowledgments are never lost. A packet that finds a
  relay full is dropped, and so is a new reading.
- Without a target, a packet that a link loses is tried again at the relay's next turn in the table,
  with no limit, and never in a slot that a set `cycle` leaves idle.
- A line of a survey ends in LF, CR LF or CR, in any mix.
- A pair of radios may be listed only once, whether as a link or as interference.
- A name is one word, in any language, without `%`, `>`, `#` or control characters. Names are
  compared exactly, including case and how an accent is encoded.
- A target has a digit on each side of its point, if it has one, so `.5%`, `99.%` and `99,9%` are
  bad input.
- A time is in h, m, s, ms, us or ns, and a cycle may also be in days. Digits that are finer than a
  nanosecond are dropped. The printed times are exact multiples of the slot.
- Counts in a survey are 32-bit numbers, and `--cycles` goes up to a billion. A plan uses at most 64
  channels.
