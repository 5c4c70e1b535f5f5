# Notes

## Rules that must always hold
1. No two gauges are given the same transmission slot.
2. A slot is reused only after its release is confirmed, even by another radio at the same gauge. Silence never frees one, however long it lasts.
3. A gauge in a flood's predicted path is never slowed to benefit a calm one. So a calm gauge is given a free slot, or is told at a call or in a swap to use more than one, only if that leaves 8 for every radio in a flood's path.
4. Rises are projected only downstream, and to every gauge that is downstream.
5. A gauge is told to speed up at a call before the flood arrives, if it makes one and there are slots for it.
6. When a gauge falls silent, or its radio's latest reading is struck, its neighbors are asked to report more often, if there are slots for them. Rule 3 outranks this.
7. A gauge with a radio always keeps a slot, so that it can still call and be told things.
8. While a gauge is lost in a rise, it and every gauge downstream stay in the flood's path for at least 48 hours after its last standing reading, and no other gauge is put in that path.
9. Where in its slot a call arrives never hides a rise of `rise_mm` between standing readings whose slots are up to 3 hours apart.
10. The level in a struck reading never counts toward a rise.
11. While the reaches stay as they are, making a strike and later undoing it loses no flood, and invents none.
12. A swap with `is_off=true` is never refused for lack of slots.
13. A refused swap changes nothing, and the old radio goes on working.
14. However many calls are lost, a level that's `rise_mm` above the last standing reading at least 3 hours less a slot old is a rise, unless that reading is over 48 hours old.
15. No rise rests on a reading that's over 48 hours older than the one that shows it. This rule and rule 14 hold for every reading that was saved by the release that brought in baselines, or by a later one.

## Other rules

### Readings and rises
- A reading is dated when it reaches the server, and is kept for good. A change to a threshold applies only to later readings.
- A gauge's first standing reading can only be a rise as high water, and that rise begins at once.
- Rises at one gauge that are within 6 hours of each other count as one.
- A change to the reaches applies at once to the rises already seen. But a rise that has cleared every gauge is forgotten at the next rise there, and no change to the reaches brings it back by itself after that.
- Putting or undoing a strike works out that gauge's rises afresh, by the present reaches, unless the spans involved hold no readings. So after reaches are lengthened, a strike may bring back a forgotten rise, and undoing it leaves that there. Readings are judged in the order that they arrived, even if the clock was set back between them.
- When a reading from before baselines is judged again, it has no baseline. If its window is empty, it's compared with the last standing reading, however old, and its rise may begin that far back.
- If several floods are headed for a gauge, it shows the first that has yet to clear.

### Silence and cover
- A radio is silent after two and a half times the longest gap between the slots that it's known to use. One that takes over slots is known to use them all from the moment of the swap, so with 8 on the default channel, it's silent if it hasn't called in about 19 minutes.
- A radio that replaces a spare with `is_off=true` isn't a spare itself.
- If a radio's calls are over 2.4 hours apart, its flood can clear before it counts as silent. The flood is back once it does, if the prolonged rise has yet to clear.
- After a long outage of the server, every radio is silent until it calls, so any gauge whose latest standing reading was a rise is lost until then.
- Nobody covers for a gauge that has no radio. Nor does anybody cover for a new radio that has yet to call and isn't silent, even if the gauge's latest reading is struck.

### Sharing the slots
- Rule 3 counts the radios that are in a flood's path now, even while their 8 slots lie idle, and a gauge that only covers for a neighbor is calm. So on the default channel with 200 radios, no calm gauge covers once 75 of them are in the path. Nothing is left for a flood that hasn't been seen, or for a gauge that has no radio, so calm radios that were accepted earlier can be why two flooded gauges have to share.
- A calm gauge is told to give back its extra slots at its next call, if a flood may need them. Other gauges' calls and swaps count on that, unless it's silent. If it is or falls silent, the slots stay held, and the flooded gauges share what's left until it calls or is switched off. If it calls but never hears, the slots are shared out as if it had given them back, so the last flooded gauge to call goes short.
- A gauge in a flood's path keeps any faster pace that it already has, unless there aren't enough slots for both it and another in one. It may also borrow any that a silent radio would want beyond those that it holds.
- When slots don't divide evenly, the first gauges to call get the odd ones, and keep them.
- A new slot is the free one farthest from the gauge's others, and a radio's first is the one farthest from all that are held. Slots aren't moved later, so a gauge that gets the last free ones may find them unevenly spaced.

### New radios and swaps
- Nobody is slowed to make room for a new radio, even in a flood. It gets 409 `channel_full` if no slot is free, if more urgent gauges are waiting for those that are, or if rule 3 forbids it.
- For floods, for cover and for judging whether there's a slot for a spare, a swap counts as removing one radio and installing another, except that a spare starts out silent.
- A radio's slots pass to its replacement only in a swap with `is_off=true`, which frees any that it was releasing. In any other swap it keeps those too, and confirming it off frees them all for any gauge.

### Requests and replies
- `is_late` means that a gauge hasn't been given the pace that it wants, and the flood is due before its next call.
- A check-in that follows an instruction which was never issued, such as 0, gets 409 `unknown_instruction`, and saves nothing.
- A battery figure is written as the other whole numbers are, with at most `.0` after its digits, though it may be of any size. So `1e3` and `101.00` get 400.
- A list of readings starts again from the newest if `from` isn't a `next` from that gauge's list.
- A name or a label is 1 to 64 lower-case letters, digits or hyphens, and a path with any other gets 404. There may be 1,000 gauges, 2,000 reaches of up to 30 days each, and 3,600 slots of up to an hour each. A `rise_mm` is from 1 to 100,000, and a level is from -1,000,000 to 10,000,000. A radio may check in 120 times a minute.
