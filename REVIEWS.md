# Reviews

## 2027-01-08, at f4eba2e
No bug found. The gaps below could hurt a user, and are for the owner to decide.

### What was tried
On the built server:
- 16,000 random steps on 40 rivers, against a separate model: installs, both kinds of swap, late switch-offs, lost replies, strikes and kills. No slot was shared or leaked, and the rises and the gauges in their paths matched after every step.
- 100 rounds of three swaps and three check-ins at once. One swap won each time, and just the accepted readings were kept.
- Strangers and wrong roles, repeats with and without an idempotency key, odd numbers and spellings of `is_off`, strikes from year 0 to 9999, and paging with another gauge's `next`.
- A second server on the same data, data reached through a link, and each data file cut in half. It either refused to start or had every reading.
- The largest river, and a gauge with 2.25 million readings.

In tests that weren't committed: a lost gauge that's swapped and struck over four days, a frame of 4 hours, a clock that jumps, and a forecast for 1,000 gauges with 84 rises each (about 45 ms).

### For the owner to decide
Each was seen, and the worst are first. Gauges have `flood_level_mm` 2500, and the small channels have slots of 1 second.

1. **A swap hands a calm gauge slots that a flood is waiting for, and a flooded gauge can then be slowed.** With 17 slots, `c` reports 2600 and gets 8. That's struck, so it's calm. `a` floods and gets 8, and `b`, 10 minutes below, has 1. Swapping `c` with `is_off=true` gives its new radio all 8. If that falls silent before its first call, `a` is slowed to 5 and `b` gets 4. Removing and installing instead leaves both with 8. The ticket asks for the takeover, and a silent old radio would do the same harm, but NOTES.md's second open question says that it "slows nobody". Should a calm gauge take over only what leaves 8 for each radio in a flood's path?
2. **Loading a spare early blinds the gauge, and can slow its neighbors.** The old radio's high water gets 401 and starts no flood, as the ticket asks. But the spare also counts as working until it's silent, which takes 2.5 hours on the default channel. Should it count as silent until its first call?
   - A neighbor that was covering for the dead radio went from 4 slots to 1.
   - With 17 slots, flooded `a` and `b` have 8 each. After a swap at `a` without `is_off`, `b` is slowed to 5, while 3 slots lie idle for a spare that's still on the road.
3. **A calm gauge's swapped-out radios can slow a flood.** With 17 slots, calm `c` is swapped twice without `is_off`, so it holds 3. `a` floods and gets 8. Then `b` floods and gets 6, and `a` is slowed to 7. Rule 2 holds those slots until someone confirms the radios off, and only `swapped_out` shows that it's needed. Is that enough of a reminder?
4. **Past about 2 million readings, an open strike can never be ended, so the gauge never warns again.** At 2.25 million, ending or undoing one got 413, and undoing it still did after a restart. A reading of 9000 then started no flood. At 2 million, which README.md says worked, it worked in one run and got 422 `over_cpu` in another, on a busy machine. That many is 28 years at full pace on the default channel, but under 4 years at a call a minute. Will a channel be that fast?
5. **One check-in under a fast clock makes a flood last until that date.** The mill reports 2600, and again while the server's clock is 30 days ahead. Once the clock is right and the mill has reported 1000, the rise still lasts 30 days. Striking the misdated reading mends it. Should README.md say so?

These gaps are already rules in NOTES.md, and behave as it says:
- A silent calm gauge that held 8 of 17 slots left two flooded ones with 5 and 4. While it called but never heard, they had 8 and 1.
- Three radios on 3 slots left a flood with no faster readings, and a fourth gauge in its path couldn't have a radio.
- After a backup was restored, two radios had been told 7 of the same slots.
- With a frame of 4 hours, a gauge that died at 2600 was calm 7 hours later, since it wasn't yet silent.
