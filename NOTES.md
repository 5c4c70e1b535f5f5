# Notes

## Open questions
- When a swap leaves 8 slots for every radio in a flood's path, may it count on other calm gauges to give back their extra ones? For now it does, unless they're silent, since that's how the slots are counted when a calm gauge calls. If one of them then falls silent, a flood can go short, as it can after such a call.

## Rules that must always hold
1. No two gauges are given the same transmission slot.
2. A slot is reused only after its release is confirmed, even by another radio at the same gauge.
3. A gauge in a flood's predicted path is never slowed to benefit a calm one.
4. Rises are projected only downstream, and to every gauge that is downstream.
5. A gauge is told to speed up at a call before the flood arrives, if it makes one and there are slots for it.
6. When a gauge falls silent, or its radio's latest reading is struck, its neighbors are asked to report more often, if there are slots for them. Rule 3 outranks this.
7. A gauge with a radio always keeps a slot, so that it can still call and be told things.
8. While a gauge is lost in a rise, it and every gauge downstream stay in the flood's path for at least 48 hours after its last standing reading, and no other gauge is put in that path.
9. Where in its slot a call arrives never hides a rise of `rise_mm` between standing readings whose slots are up to 3 hours apart.
10. The level in a struck reading never counts toward a rise.
11. While the reaches stay as they are, making a strike and later undoing it loses no flood, and invents none.
12. A swap with `is_off=true` is never refused for lack of slots.
13. A refused swap changes nothing, and the old radio goes on working.
14. However many calls are lost, a level that's `rise_mm` above the last standing reading at least 3 hours less a slot old is a rise, unless that reading is over 48 hours old.
15. No rise that's seen from now on rests on a reading that's over 48 hours old.
16. A swap gives a calm gauge more than one slot only if that leaves 8 for every radio in a flood's path.

## Other rules
- A reading is dated when it reaches the server, and is kept for good.
- When a strike changes, a reading that was saved before the release with baselines is judged by its own release's rules. It has no baseline, but if its window is empty, it's compared with the last standing reading, however old, and its rise may begin that far back.
- A gauge's first standing reading can only be a rise as high water, and that rise begins at once.
- Where the river splits, a flood arrives by the fastest way and clears by the slowest.
- Rises at one gauge that are within 6 hours of each other count as one. One that has cleared every gauge is forgotten at the next rise there, and no change to the reaches brings it back by itself after that.
- Putting or undoing a strike works out that gauge's rises afresh, by the present reaches, unless the spans involved hold no readings. Readings are judged in the order that they arrived, even if the clock was set back between them. So after reaches are lengthened, a strike may bring back a forgotten rise, and undoing it leaves that there.
- Nobody covers for a new radio that has yet to call and isn't silent, even if the gauge's latest reading is struck.
- If a radio's calls are over 2.4 hours apart, its flood can clear before it counts as silent. The flood is back once it does, if the prolonged rise has yet to clear.
- If several floods are headed for a gauge, it shows the first that has yet to clear. `GET /rises` has them all.
- A change to the reaches applies at once to the rises already seen. A change to a threshold applies only to later readings.
- While a gauge is in a flood's path, it keeps any faster pace that it already has, unless another gauge in one needs the slots.
- One gauge in a flood's path is slowed for another only when there aren't enough slots for both.
- A gauge that covers for a silent neighbor is calm, unless a flood is headed for it too. It covers only with what's left after 8 slots for every radio in a flood's path, even while those lie idle. So on the default channel with 200 radios, no calm gauge covers once 75 of them are in the path.
- Rule 3 looks only as far as the radios that are in a flood's path now. No slots are left for a flood that hasn't been seen, or for a gauge that has no radio. So calm radios that were accepted earlier can be why two flooded gauges have to share.
- A calm gauge that has extra slots when a flood is seen is told to give them back at its next call, if the flood may need them. If it's silent, they stay held, and the flooded gauges share what's left until it calls or is switched off. If it calls but never hears, the slots are shared out as if it had given them back, so the last flooded gauge to call goes short.
- When slots don't divide evenly, the first gauges to call get the odd ones, and keep them.
- A new slot is the free one farthest from the gauge's others, and a radio's first is the one farthest from all that are held. Slots aren't moved later, so a gauge that gets the last free ones may find them unevenly spaced.
- A radio is silent after two and a half times the longest gap between the slots that it's known to use. It keeps its slots, and gauges in a flood's path may borrow any more that it would want. After a long outage of the server, every radio is silent until it calls, so any gauge whose latest standing reading was a rise is lost until then.
- Silence never frees a slot, however long it lasts. For a radio that will never call again, a hydrologist confirms the release, by stating that the radio with that id is off. That frees its slots at once.
- A gauge's neighbors are the nearest with a radio, upstream and downstream, on each branch. Nobody covers for a gauge that has no radio.
- A new radio gets 409 `channel_full` if no slot is free, or if more urgent gauges are waiting for those that are. At a calm gauge, it's also refused unless enough stay free for every radio in a flood's path to have 8.
- Nobody is slowed to make room for a new radio, even in a flood. A switched-off radio's slots pass to its replacement only in a swap with `is_off=true`, which frees any that it was releasing. A spare never takes over the slots of a radio that isn't confirmed off, even in a flood.
- A radio that's swapped out without `is_off=true` keeps all of its slots, including any that it was releasing, until it's confirmed off by its own id. That frees them for any gauge. Until then the gauge can't be removed and the channel can't be changed, even if no other radio is left.
- For floods and for cover, a swap counts as removing one radio and installing another, whether or not the old one is off. That includes judging whether there's a slot for the new one. The one difference is that a spare is silent until its first call. A radio that replaces a spare with `is_off=true` isn't a spare itself, and nor is one that the release before baselines loaded.
- A radio that takes over slots is known to use them all from the moment of the swap, so one with 8 is silent if it hasn't called in about 20 minutes on the default channel.
- No slots are frozen after a backup is restored. README.md says what has to be done then.
- `is_late` means that a gauge hasn't been given the pace that it wants, and the flood is due before its next call.
- A check-in that follows an instruction which was never issued, such as 0, gets 409 `unknown_instruction`, and saves nothing.
- A battery figure is written as the other whole numbers are, with at most `.0` after its digits, though it may be of any size. One with an exponent, such as `1e3`, is malformed, and gets 400.
- A list of readings starts again from the newest if `from` isn't a `next` from that gauge's list.
- A name or a label is 1 to 64 lower-case letters, digits or hyphens, and a path with any other gets 404. There may be 1,000 gauges, 2,000 reaches of up to 30 days each, and 3,600 slots of up to an hour each. A radio may check in 120 times a minute.
