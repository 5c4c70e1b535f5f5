# Reviews

## 2027-01-08, at f4eba2e
No bug found. The gaps below could hurt a user, and are for the owner to decide.

### What was tried
On the built server:
- 16,000 random steps on 40 rivers, against a separate model: installs, both kinds of swap, late switch-offs, lost replies, strikes and kills. No slot was shared or leaked, and the rises and the gauges in their paths matched after every step.
- 100 rounds of three swaps and three check-ins at once. One swap won each time, and just the accepted readings were kept.
- Strangers and wrong roles, repeats with and without an idempotency key, odd numbers and spellings of `is_off`, strikes from year 0 to 9999, and paging with another gauge's `next`.
- A second server on the same data, data reached through a link, and each data file cut in half. It either refused to start or had every reading.
- The largest river, and a gauge with 2.25 million readings.

In tests that weren't committed: a lost gauge that's swapped and struck over four days, a frame of 4 hours, a clock that jumps, and a forecast for 1,000 gauges with 84 rises each (about 45 ms).

### For the owner to decide
Each was seen, and the worst are first. Gauges have `flood_level_mm` 2500, and the small channels have slots of 1 second.

1. **A swap hands a calm gauge slots that a flood is waiting for, and a flooded gauge can then be slowed.** With 17 slots, `c` reports 2600 and gets 8. That's struck, so it's calm. `a` floods and gets 8, and `b`, 10 minutes below, has 1. Swapping `c` with `is_off=true` gives its new radio all 8. If that falls silent before its first call, `a` is slowed to 5 and `b` gets 4. Removing and installing instead leaves both with 8. The ticket asks for the takeover, and a silent old radio would do the same harm, but NOTES.md's second open question says that it "slows nobody". Should a calm gauge take over only what leaves 8 for each radio in a flood's path?
2. **Loading a spare early blinds the gauge, and can slow its neighbors.** The old radio's high water gets 401 and starts no flood, as the ticket asks. But the spare also counts as working until it's silent, which takes 2.5 hours on the default channel. Should it count as silent until its first call?
   - A neighbor that was covering for the dead radio went from 4 slots to 1.
   - With 17 slots, flooded `a` and `b` have 8 each. After a swap at `a` without `is_off`, `b` is slowed to 5, while 3 slots lie idle for a spare that's still on the road.
3. **A calm gauge's swapped-out radios can slow a flood.** With 17 slots, calm `c` is swapped twice without `is_off`, so it holds 3. `a` floods and gets 8. Then `b` floods and gets 6, and `a` is slowed to 7. Rule 2 holds those slots until someone confirms the radios off, and only `swapped_out` shows that it's needed. Is that enough of a reminder?
4. **Past about 2 million readings, an open strike can never be ended, so the gauge never warns again.** At 2.25 million, ending or undoing one got 413, and undoing it still did after a restart. A reading of 9000 then started no flood. At 2 million, which README.md says worked, it worked in one run and got 422 `over_cpu` in another, on a busy machine. That many is 28 years at full pace on the default channel, but under 4 years at a call a minute. Will a channel be that fast?
5. **One check-in under a fast clock makes a flood last until that date.** The mill reports 2600, and again while the server's clock is 30 days ahead. Once the clock is right and the mill has reported 1000, the rise still lasts 30 days. Striking the misdated reading mends it. Should README.md say so?

These gaps are already rules in NOTES.md, and behave as it says:
- A silent calm gauge that held 8 of 17 slots left two flooded ones with 5 and 4. While it called but never heard, they had 8 and 1.
- Three radios on 3 slots left a flood with no faster readings, and a fourth gauge in its path couldn't have a radio.
- After a backup was restored, two radios had been told 7 of the same slots.
- With a frame of 4 hours, a gauge that died at 2600 was calm 7 hours later, since it wasn't yet silent.

## 2027-01-08, at 5b44779
No bug found. The gaps below are new, and are for the owner to decide. Those above still stand, since the code is the same.

### What was tried
All on the built server. Where a case takes hours or weeks, its clock was set from outside.
- 130,000 check-ins on 60 rivers, over 2 to 128 days each, against a separate model. Radios called in their own slots, lost calls and replies, died and were swapped, amid strikes, new thresholds and outages. Every rise, flood, silence, cover, wanted pace, next call and `is_late` matched, and no slot was shared or leaked. No gauge in a flood's path was slowed while there was room, other than in silent and swapped-out radios' slots.
- Data from four earlier releases, back to the first, upgraded directly and through each in turn, and then struck and swapped. The forecasts held. Each of those releases refused the newer data, and left it usable.
- 40 kills while 12 callers checked in and struck. All 149,537 accepted readings were kept, once each. Eight copies taken meanwhile opened with every earlier reading. With each data file missing, it either refused to start or had them all. A write that the disk refused saved nothing.
- Strikes with time zones, leap seconds and odd reasons, misspelled and repeated fields, escaped paths, one idempotency key from two radios, and README.md's commands as written.
- The largest river in flood, with 24 forecasters polling. No request failed, and the slowest check-in took 0.24 s.

### For the owner to decide
Each was seen, and the worst are first. Unless it says otherwise, the channel is the default, `rise_mm` is 300 and `flood_level_mm` is 2500.

1. **A gauge that loses every other call can miss a steady climb altogether.** The mill has no flood level, and the water climbs 140 mm an hour. With calls every 1, 3 or 4 hours, that's a rise within 4 hours. With calls every 2 hours, it had climbed 3,360 mm in a day with no rise, the town was `calm`, and the mill never counted as silent. That's as README.md has it, since the window then holds one reading, which is only 280 lower. Should the last reading before the window count too?
2. **After a long gap in standing readings, an ordinary change of level is a flood that has already arrived, and it hides a real one.** NOTES.md compares with the last standing reading "however old", and dates the rise from it. Should there be a limit?
   - The channel has 12 slots of 300 seconds. The town is 3 days below the mill, and 10 hours below the weir. The mill reports 1000 on March 8, and its radio is removed. On June 6 the weir reports 2600, and the mill's new radio reports 1300. The town's flood, which was due at 10:00 that day, now `arrives` on March 11, and the weir is slowed from 8 slots to 4. The town's view no longer has the real time.
   - Mending a sensor as README.md says can do the same. After 30 days under a strike, 1300 against the earlier 1000 made the town `flood` at once, with an arrival 27 days in the past.
3. **Redrawing the river can lose a flood that's on its way.** The town is 24 hours below the mill, which reports 2600 on Monday at 00:00, and then 1000. The reach is deleted at 08:00, as it might be to put a gauge in between. The mill reports 1300 at 09:00, and the reach is put back. The town now expects water on Tuesday at 08:00, and the flood that's due at 00:00 is gone. Putting and undoing a strike while a reach was missing lost one too. NOTES.md allows both. Should README.md say to add new reaches before deleting old ones?
4. **A bad battery figure throws away high water.** A check-in of 2600 with `battery_percent` 101 or null gets 400, and starts no flood. Should the level be kept?
5. **High water that arrives under a slow clock is lost.** The mill reports 1000. The server restarts with its clock in 1970, and the mill reports 2600, which gets 200, and falls silent. Once the clock is right, 2 hours after the first reading, both gauges are `calm`, where the mill would have been lost in a rise for 48 hours. This is the other side of item 5 above.
6. **`GET /healthz` says `ok` while no reading can be saved.** When the disk refused writes, a check-in of 2600 got 507, and that route still gave 200. Will anything be watching it?
