# Notes

## Open questions
- **Who confirms a release for a radio that will never call again?** A hydrologist does, by stating that the radio is off. That frees its slots at once. Silence alone never frees a slot, however long it lasts.
- **May one gauge in a flood's path be slowed for another?** Yes, but only when there aren't enough slots for both. Otherwise the first to call would keep all that it had, and those farther down would get nothing.
- **Is a gauge that covers for a silent neighbor "calm"?** Yes, unless a flood is headed for it too. So it only gets slots that no gauge in a flood's path needs.

## Rules that must always hold
1. No two gauges are given the same transmission slot.
2. A slot is reused only after its release is confirmed.
3. A gauge in a flood's predicted path is never slowed to benefit a calm one.
4. Rises are projected only downstream, and to every gauge that is downstream.
5. A gauge is told to speed up at a call before the flood arrives, if it makes one and there are slots for it.
6. When a gauge falls silent, its neighbors are asked to report more often, if there are slots for them.
7. A gauge with a radio always keeps a slot, so that it can still call and be told things.
