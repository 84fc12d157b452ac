# Notes

## Open questions about the spec
- **Lossy links get no spare slots,** since the spec promises nothing for them, even where a set
  `cycle` leaves most slots idle. The simulation shows what they cost. Yet routes are chosen as if
  there were slots for retries: one 51% link beats two perfect ones, and at full load half of its
  readings are dropped. Should idle slots go to retries, or routes prefer links that lose least?
- **Is a millionth of a transmission fine enough for rule 9?** The rounding can break a tie: links
  of 60% and 75% beat three perfect ones, whatever their relays carry. It can also hide less than a
  millionth a link: 81%, 86% and 96% beat 82%, 82% and 100%, though they need 0.0000009 more. Exact
  sums would take numbers of more than 128 bits.

## Rules that must always hold
1. Two transmissions that interfere never share both a slot and a channel.
2. No radio sends and receives in the same slot, or does either of them twice.
3. On loss-free links, an accepted plan never overflows a relay.
4. On loss-free links, no reading takes longer than the delay that's printed for its radio.
5. A plan uses only the links and channels that I said I have.
6. If every radio can reach the portal and hold its own readings, I get a plan.
7. The simulation accounts for every packet: it's either delivered or reported as dropped.
8. However I order, reverse or split my `link` and `interfere` lines, I get the same report.
9. Every route needs the fewest transmissions that any path from its radio does. Each link's
   expected transmissions are rounded down to a millionth.
10. A network is refused for its size exactly when its table would have more than 10,000,000 cells.

## Other rules
- Readings are made as the cycle begins, and delays count from then. A radio may make fewer than it
  `sends`. A reading that's taken in the middle of a cycle has to wait outside the relay's buffer
  for the next one, and the printed delay doesn't count that wait.
- Two transmissions interfere when either one's receiver hears the other's sender. Two senders that
  hear only each other may share a slot and a channel. Hearing goes both ways, because an
  acknowledgment travels back. Distant signals that are each too weak to hear aren't added up.
- Where a short cycle and a short delay pull apart, the short cycle wins.
- A relay sends its oldest packet first. One that the link loses is tried again in the relay's next
  cell, with no limit, and acknowledgments are never lost. A packet that finds a relay full is
  dropped, and so is a new reading.
- A network is refused if any radio can't reach the portal, even one that sends nothing, if a radio
  makes more packets than it can hold, if nothing is sent at all, or if the table would have too
  many cells. The message gives the first of these that applies. The cells are counted on the routes
  that were chosen.
- A survey's `cycle` is refused if no table is found for it. That, a network that sends nothing and
  a table with too many cells are the only exceptions to rule 6.
- Any cycle that's as long as the one found without that line is accepted. Asking for a slightly
  longer one can cut the delay. Now and then a shorter one is accepted too, as the search for the
  shortest doesn't try every length.
- A line of a survey ends in LF, CR LF or CR, in any mix.
- A pair of radios may be listed only once, whether as a link or as interference.
- A name is one word, in any language, without `%`, `>`, `#` or control characters. Names
  are compared exactly, including case and how an accent is encoded.
- A time is in h, m, s, ms, us or ns, and a cycle may also be in days. Digits that are finer than a
  nanosecond are dropped. The printed times are exact multiples of the slot.
- Counts in a survey are 32-bit numbers, and `--cycles` goes up to a billion. A plan uses at most 64
  channels.
- The same survey and options always print the same output.
