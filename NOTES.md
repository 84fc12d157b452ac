# Notes

## Open questions about the spec
- **How much a radio sends** is counted in packets per cycle, all made as the cycle begins. A radio
  may make fewer. A reading that's taken in the middle of a cycle has to wait outside the relay's
  buffer for the next one, and the printed delay doesn't count that wait.
- **Which transmissions interfere** isn't defined. Here two do when either one's receiver hears the
  other's sender. Hearing is taken to go both ways, because an acknowledgment travels back. Distant
  signals that are each too weak to hear aren't added up.
- **A short cycle and a short delay can pull apart.** The spec asks for the short cycle, so it wins.
- **Lossy links get no spare slots,** since the spec promises nothing for them. The simulation shows
  what they cost.

## Rules that must always hold
1. Two transmissions that interfere never share both a slot and a channel.
2. No radio sends and receives in the same slot, or does either of them twice.
3. On loss-free links, an accepted plan never overflows a relay.
4. On loss-free links, no reading takes longer than the delay that's printed for its radio.
5. A plan uses only the links and channels that I said I have.
6. If every radio can reach the portal and hold its own readings, I get a plan.
7. The simulation accounts for every packet: it's either delivered or reported as dropped.
