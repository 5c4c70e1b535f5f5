# Notes

## Open questions
- **Who confirms a release for a radio that will never call again?** A hydrologist does, by stating that the radio with a given id is off. That frees its slots at once. Silence alone never frees a slot, however long it lasts.
- **May one gauge in a flood's path be slowed for another?** Yes, but only when there aren't enough slots for both. Otherwise the first to call would keep all that it had, and those farther down would get nothing.
- **Is a gauge that covers for a silent neighbor "calm"?** Yes, unless a flood is headed for it too. So it only gets slots that no gauge in a flood's path needs.
- **How far ahead does rule 3 look?** As far as the radios that are in a flood's predicted path now. A new radio at a calm gauge has to leave 8 slots for each of them, even one that's silent or only on watch. Nothing is left for a flood that hasn't been seen, or for a gauge that has no radio. So calm radios that were accepted earlier can still be why two flooded gauges have to share.
- **Which gives way on a crowded channel, rule 3 or rule 6?** Rule 6, since the spec says "never" of rule 3. A calm gauge covers only with what's left after 8 slots for every radio in a flood's path, even while those lie idle. On the default channel with 200 radios, no calm gauge covers once 75 of them are in the path. Lending the idle slots would keep it covering, but a borrower that fell silent would slow flooded gauges.
- **What if a calm gauge already has extra slots when a flood is seen?** It's told to give them back at its next call, if the flood may need them. If it's silent, rule 2 keeps them held, and the flooded gauges share what's left until it calls or is switched off. If it calls but never hears, the slots are shared out as if it had given them back, so the last flooded gauge to call goes short.
- **May a hydrologist call off a false flood?** Not today. One bad reading, such as a sensor's -9999 followed by a normal level, puts every gauge downstream in a flood's path until it would have cleared.
- **Should room be made for a new radio in a flood?** Today nobody is slowed for one. If a dead radio is switched off on a full channel, other gauges may take its slots before the next is installed, and that gets `channel_full` until some are released. A route that replaced a radio in one step would avoid this.
- **Should slots be frozen after a backup is restored?** Today they aren't, and a backup doesn't know of later instructions. So switch off and reinstall each radio whose instruction had changed since. Until then, its check-ins are refused, and its newer slots can be given to others while it's using them.

## Rules that must always hold
1. No two gauges are given the same transmission slot.
2. A slot is reused only after its release is confirmed.
3. A gauge in a flood's predicted path is never slowed to benefit a calm one.
4. Rises are projected only downstream, and to every gauge that is downstream.
5. A gauge is told to speed up at a call before the flood arrives, if it makes one and there are slots for it.
6. When a gauge falls silent, its neighbors are asked to report more often, if there are slots for them.
7. A gauge with a radio always keeps a slot, so that it can still call and be told things.
8. While a gauge is lost in a rise, it and every gauge downstream stay in the flood's path for at least 48 hours after its last reading, and no other gauge is put in that path.
9. Where in its slot a call arrives never hides a rise of `rise_mm` between calls whose slots are up to 3 hours apart.

## Other rules
- A reading is dated when it reaches the server, and is kept for good.
- If a gauge has no reading from the last 3 hours plus one slot's time, a new one is compared with its last, however old.
- A rise is taken to have begun at the reading before it, so `arrives` is the earliest that it could. Where the river splits, a flood arrives by the fastest way and clears by the slowest.
- Rises at one gauge that are within 6 hours of each other count as one. One that has cleared every gauge is forgotten at the next rise there, and no change to the reaches brings it back after that.
- If several floods are headed for a gauge, it shows the first that has yet to clear.
- A change to the reaches applies at once to the rises already seen. A change to a threshold applies only to later readings.
- While a gauge is in a flood's path, it keeps any faster pace that it already has, unless another gauge in one needs the slots.
- When slots don't divide evenly, the first gauges to call get the odd ones, and keep them.
- A new slot is the free one farthest from the gauge's others, and a radio's first is the one farthest from all that are held. Slots aren't moved later, so a gauge that gets the last free ones may find them unevenly spaced.
- A radio is silent after two and a half times the longest gap between the slots that it's known to use. It keeps its slots, and gauges in a flood's path may borrow any more that it would want. After a long outage of the server, every radio is silent until it calls.
- A gauge's neighbors are the nearest with a radio, upstream and downstream, on each branch. Nobody covers for a gauge that has no radio.
- A new radio gets 409 `channel_full` if no slot is free, or if more urgent gauges are waiting for those that are. At a calm gauge, it's also refused unless enough stay free for every radio in a flood's path to have 8.
- `is_late` means that a gauge hasn't been given the pace that it wants, and the flood is due before its next call.
- A check-in that follows an instruction which was never issued, such as 0, gets 409 `unknown_instruction`, and saves nothing.
- A list of readings starts again from the newest if `from` isn't a `next` from that gauge's list.
- A name is 1 to 64 lower-case letters, digits or hyphens. There may be 1,000 gauges, 2,000 reaches of up to 30 days each, and 3,600 slots of up to an hour each. A radio may check in 120 times a minute.
