# Flood gauges
This is an HTTP service that tells river gauges how often to report. Forecasters want frequent readings wherever a flood is about to arrive, but the gauges' radios share one narrow channel. So the service projects each rise downstream, and speeds up the gauges there before the water arrives. When a gauge falls silent, it asks the neighbors to report more often.

Time on the channel is cut into *frames*, and each frame into *slots*. By default, a frame is an hour, and has 720 slots of 5 seconds. Each radio has from 1 to 8 slots of its own, and checks in once in each. That number is its *pace*. The reply to a check-in is an *instruction*, which names the slots to use next, so a radio hears of a new pace only when it calls.

## Running it
Build the server and start it:

    stet build
    export TOKEN=$(openssl rand -hex 16)
    HYDROLOGIST_TOKENS=hana:$TOKEN tmp/main &
    curl -s --retry 5 --retry-connrefused 127.0.0.1:8080/healthz

Hydrologists describe the river and look after the radios, and forecasters only read. `HYDROLOGIST_TOKENS` and the optional `FORECASTER_TOKENS` are `name:token` pairs, with commas between them. `HOST` and `PORT` default to 127.0.0.1 and 8080, and the data is saved in the folder `DATA`, or else in data/.

A *reach* is a stretch of river from one gauge to the next. These commands describe a mill with a town 5 hours below it, give the mill a radio, and have that report high water:

    api() { curl -s -X "$2" "127.0.0.1:8080$3" -H "Authorization: Bearer $1" ${4:+--json "$4"}; }
    api $TOKEN PUT /gauges/mill '{"flood_level_mm": 2500}'
    api $TOKEN PUT /gauges/town '{}'
    api $TOKEN PUT /reaches/mill/town '{"travel_minutes": 300}'
    MILL=$(api $TOKEN POST /gauges/mill/radio | sed 's/.*"token":"\([^"]*\)".*/\1/')
    api $MILL POST /check-ins '{"level_mm": 2600, "battery_percent": 80, "following": 1}'
    api $TOKEN GET /gauges/town

The check-in's reply gives the mill 8 slots:

    {"number":2,"slots":[0,90,180,270,360,450,540,630],"slot_seconds":5,"frame_seconds":3600}

The town's `urgency` is now `watch`, and its `flood` says that the water `arrives` in 5 hours.

## What a radio has to do
Frames are counted from the start of 1970 in UTC, and the slots in each are counted from 0. A radio checks in once in each slot of its instruction. When it hears an instruction with a higher number, it switches at once, and never goes back, even after a restart. It sends that number as `following`, which confirms that it has released any slots that it had before. For a radio that will never call again, a hydrologist frees the slots by confirming that it's off.

## How a flood is predicted
A reading *stands* unless a hydrologist has struck it out. A gauge sees a *rise* when a standing reading is at or above `flood_level_mm`, which is *high water*, or is `rise_mm` above any standing one in its *window*. The window is the last 3 hours plus one slot's time, and includes a reading that's exactly that old. The extra slot allows for a call that comes late in its own. So that lost calls can't hide a climb, a reading is also compared with its *baseline*, which is the last standing one that's at least 3 hours less one slot's time old.

A reading that's over 48 hours old is never compared with, so after a longer gap, only high water is a rise. A rise is taken to have begun at the standing reading before it, since a warning is better early than late, but 48 hours back at most. It puts the gauge, and every gauge downstream, in the flood's path until 6 hours after the last of that water is due there. Where the river splits, a flood arrives by the fastest way and clears by the slowest.

Floods wash gauges away, and break their sensors. A gauge is *lost in a rise* if its latest standing reading counted as one, and its radio then falls silent, is confirmed off, is swapped or sends a reading that's struck. The rise is then taken to last until 48 hours after that reading, so the flood clears that much later, there and downstream, and arrives when it would have. The gauge stays lost until its next standing reading, even if it's given another radio. The rise is then taken to have lasted until that reading, or for the 48 hours if they ended sooner, and the reading is judged as any other is.

## How the pace is set
A gauge's pace depends on how soon a flood is due there. A gauge also *covers* for a neighbor that has missed two calls, and so is *silent*. Its neighbors are the nearest gauges with a radio, upstream and downstream, on each branch.

| Urgency | When | Calls in a frame | Beside a silent gauge | The same, with under 20% battery |
|-|-|-|-|-|
| `flood` | A flood is here, or is due within two frames and an hour | 8 | 8 | 8 |
| `watch` | A flood is due later | 2 | 4 | 3 |
| `calm` | No flood is due | 1 | 4 | 2 |

A gauge only hears when it calls, so the two frames let it lose one call and still be sped up an hour ahead. If there aren't enough slots, each radio keeps one, and the rest go to the table's rows in order, evenly within a row. Calm gauges get only what's left after 8 for every radio in a flood's path, even one that's silent or on watch.

## Striking out bad readings
To call off a false flood, find its `source` in `GET /rises`, find the bad reading there, and strike it out by its `at`, exactly as that's listed. The town is calm again at once, and undoing the strike brings the flood back:

    api $TOKEN GET /rises
    AT=$(api $TOKEN GET '/gauges/mill/readings?limit=1' | sed 's/.*"at":"\([^"]*\)".*/\1/')
    api $TOKEN PUT /gauges/mill/strikes/spike '{"from": "'$AT'", "through": "'$AT'", "reason": "debris"}'
    api $TOKEN GET /gauges/town
    api $TOKEN DELETE /gauges/mill/strikes/spike

If the bad reading was too low, strike that one, and not the good one after it that looked like a rise. For a sensor that's still broken, leave out `through`, and put the strike again with one once it's mended.

A reading is *struck* if its `at` is in any of its gauge's strikes, both ends included. Spans may overlap, hold no readings or lie in the future. A struck reading is kept and listed, and is still a call: it confirms an instruction, reports the battery, gets an instruction back and keeps the radio from being silent. But while a radio's latest reading is struck, its neighbors cover for it as for a silent one.

A gauge's rises follow any change to its strikes at once. Each standing reading is judged again by the thresholds and the window that applied when it arrived, and past times when the radio was silent or off still count. Radios hear of a new pace at their next call. Changing a strike goes through all of the gauge's readings while other changes wait, which took 0.4 s for a million.

## Swapping a radio
To swap a radio, turn the old one off, and say so. The reply has a new `id`, `token` and instruction 1, with the slots of the old radio's latest instruction. So a gauge in a flood's path keeps its pace, even on a full channel. One that's calm after the swap takes over only as many as leave 8 for every radio in a flood's path, but always at least one, and the rest are free at once:

    radio_id() { api $TOKEN GET /gauges/$1 | sed 's/.*"id":"\([^"]*\)".*/\1/'; }
    api $TOKEN POST "/gauges/mill/radio/$(radio_id mill)/swap?is_off=true"

To load a spare before driving out, leave out `is_off`, and confirm it once the old radio is off. Until then, its id is in the gauge's `swapped_out`:

    OLD=$(radio_id mill)
    api $TOKEN POST /gauges/mill/radio/$OLD/swap
    api $TOKEN DELETE "/gauges/mill/radio/$OLD?is_off=true"

**The old token gets 401 at once, so the gauge reports nothing until the spare is in place.** The old radio may still be sending, so it keeps all of its slots until it's confirmed off. The spare counts as silent until its first call, even once the old radio is confirmed off, so its neighbors cover for it. It starts with one free slot, and speeds up at its first call if there's room. If there's none for it, the swap gets 409 `channel_full` and changes nothing. So in a flood, swap on site with `is_off=true`.

## Routes
Hydrologists may use every route but `POST /check-ins`, which is the only one for radios. Forecasters may use those that `GET`. Only `GET /healthz` needs no token.

| Route | What it does |
|-|-|
| `PUT /gauges/:name` | Adds a gauge, or replaces its thresholds: `rise_mm` (300 by default) and an optional `flood_level_mm` |
| `GET /gauges`, `GET /gauges/:name` | Shows the next flood there, the radio's `id`, latest reading, slots and next call, and the ids that are `swapped_out`, oldest first |
| `DELETE /gauges/:name` | Removes a gauge that has no radio, swapped-out radios, reaches, readings or strikes |
| `GET /gauges/:name/readings` | Lists up to `limit` readings (100 by default, and at most 1,000), newest first, each with `is_struck`. For more, pass the reply's `next` as `from` |
| `PUT /gauges/:name/strikes/:label` | Strikes out the readings from `from` through an optional `through`, for a `reason` of 1 to 200 characters. It adds the strike or replaces it, and a gauge may have 1,000 |
| `GET /gauges/:name/strikes`, `DELETE /gauges/:name/strikes/:label` | Lists the strikes, each with the hydrologist that it was last put `by`, or undoes one |
| `GET /rises` | Lists every rise that has yet to clear some gauge, by `began` and then `source`. A flood's `clears` is reckoned from its `until`, and `is_lost` says whether its gauge is lost in it |
| `PUT /reaches/:from/:to` | Says that water flows from one gauge to another in `travel_minutes`. Branches may join and split, but not loop |
| `GET /reaches`, `DELETE /reaches/:from/:to` | Lists the reaches, or removes one |
| `GET /channel`, `PUT /channel` | Shows the channel, or sets `slot_count` and `slot_seconds` while it has no radios, even swapped-out ones |
| `POST /gauges/:name/radio` | Returns a `token`, shown only once, and a first instruction. Load both into the radio, and label it with the reply's `id` |
| `POST /gauges/:name/radio/:id/swap` | Replaces this radio, revokes its token, and replies as installing one does. `?is_off=true` confirms that it's off. If it isn't the gauge's present radio, the reply is 409 `other_radio` |
| `DELETE /gauges/:name/radio/:id?is_off=true` | Confirms that this radio, present or swapped out, is off for good, which frees its slots and revokes its token. Any other radio stays. If the id is neither and the gauge has a radio, the reply is 409 `other_radio` |
| `POST /check-ins` | Takes `level_mm`, `battery_percent` and `following`, and returns an instruction. A battery figure that's left out, null or a whole number outside 0 to 100 is saved as null, which doesn't count as low |
| `GET /healthz` | Replies `ok` while the server is running |

## Limits to know about
- **Add new reaches before you delete old ones.** A rise or a strike while a reach is deleted can forget a flood that's on its way.
- **From about 2 million readings at one gauge, changing a strike can fail,** with 422 `over_cpu` or 413. An open strike then stays open, so the gauge sees no more rises. That many readings take 28 years at full pace on the default channel.
- **Keep the server's clock right.** High water that arrives under a fast clock keeps a flood until that date, unless it's struck. Under a slow clock, it can be lost.
- **`/healthz` says `ok` even while nothing can be saved,** as when the disk is full.
- **A calm gauge's swapped-out radios can slow a flood until they're confirmed off.** A misspelt `is_off`, as in `?isoff=true`, is ignored, so that swap is unconfirmed.
- **A slow climb is seen only by `flood_level_mm`.** With hourly calls and the default `rise_mm`, that goes for a steady climb of 2.3 m a day.

## Upgrading and backups
To take a backup, stop the server and copy its data folder. **Take one before upgrading,** since a release from before baselines refuses data that this one has written. This release opens any earlier one's data, and keeps its rises:
- Readings from before strikes can't be struck, since their thresholds weren't kept. A span that holds one gets 409 `too_old`. They're still compared with, and their rises stay.
- Later readings from before baselines are still judged by the rule of their time when a strike changes, and NOTES.md gives that rule. A spare that was loaded before baselines counts as any new radio does, so it doesn't start out silent.

**After restoring a backup,** switch off and reinstall each radio whose instruction has changed since the backup was taken, or all of them if you can't tell. That means turning it off in the field, confirming that it's off, and loading a new token and instruction. Until then, its check-ins get 409 `unknown_instruction`, and its newer slots can be given to others while it's using them. Do the same for a radio that was installed or swapped in since, which gets 401, and confirm again any switch-off that the backup doesn't have.

## What's proved, and what's tested
The numbers are those of the rules in NOTES.md. The proofs take the store's library on trust. They say nothing of a request that panics, which saves nothing, or of instructions that were lost by restoring a backup.

**Slots (1, 2 and 7).** These are proved:
- Whatever requests are made, no two gauges hold the same slot, and no gauge's present radio holds one that a swapped-out radio does. An instruction names at least one slot, and only those that its radio holds. A check-in's is the instruction that was saved.
- A radio that stays installed lets go of a slot only when it says that it's following the latest instruction, and that leaves the slot out.
- No route removes or replaces a radio without recording that this very radio was confirmed off, or else keeping it as swapped out, with all of its slots, until that's recorded. That the record comes only from a hydrologist's `id` and `is_off=true` is only tested, and their word is taken on trust.
- The function that sets a caller's pace refuses the call just when it follows an instruction that was never issued. That a refused call saves no reading and starts no flood is only tested.

**Swaps (2, 3, 12 and 13).** These are proved of the functions that swap and remove a radio:
- A swap replaces only the radio that it names, by one that has the new token and has yet to call.
- If that radio is confirmed off, the swap is never refused, and the new one gets only slots from the old one's latest instruction. In a flood's path, it gets all of them.
- At a calm gauge, it gets at least one, and beyond that just as many as leave 8 for every radio in a flood's path, once the other calm ones that aren't silent are down to one. That the swap is given the right facts about this gauge and the other radios is only tested.
- If the old radio isn't confirmed off, all of the gauge's slots stay held, and the spare has none that any radio was holding. It's saved as silent.
- Word that a swapped-out radio is off is never refused, and leaves the gauge's present radio as it is.

That `is_off` picks the right kind of swap, that a refused swap changes nothing, that the old token stops working, that a spare is given a slot just when a new radio would be, that it stays silent just until its first call, that confirming a radio off frees its slots, and that readings, strikes and rises stay are only tested.

**Sharing (3, 5 and 6).** These are proved of the functions that share out slots, when a radio checks in or is installed:
- A gauge in a flood's path is slowed only if the slots would run short even with every calm gauge that isn't silent down to one. A calm gauge is told to use more than one only if that leaves 8 for every radio in a flood's path, once the other calm ones that aren't silent are down to one.
- A calm gauge may have a new radio just when that leaves 8 slots for every radio in a flood's path, silent or not.
- Once there's room for all of those to have 8, none is slowed or gets less than it wants at any later call, whoever falls silent. That's proved up to the time when a radio is added, swapped or removed, or a calm gauge comes into a flood's path.
- A gauge gets at least the pace that it wants, if the free slots are enough for it and for all that are as urgent or more, and aren't silent. For a calm gauge, that counts 8 for every radio in a flood's path, silent or not. A gauge beside a silent one wants more than it otherwise would, unless it already wants 8.

Those rules leave out swapped-out radios. Their slots aren't shared out until they're confirmed off, so a gauge in a flood's path can be slowed while a calm one holds extra slots that way.

That the sharing functions are given the right facts about each radio, and that their answers are the ones acted on, is only tested. So is how evenly a crowded channel is shared.

**Forecasts (4, 5, 6 and 8).** These are proved of the function that works out each gauge's flood, its urgency and whether it should cover:
- The river has just the reaches that were saved. That they're followed from upstream to downstream is checked on every call.
- A gauge has a predicted flood just when a saved rise, there or upstream, has yet to clear it. The flood has that rise's times, arriving by the fastest way and clearing by the slowest, and no other that has yet to clear is due sooner. A lost gauge's last rise counts as 48 hours longer, and no other rise is changed.
- While a gauge is lost, neither it nor any gauge downstream is calm until 48 hours after its last saved rise was seen. Every flood comes from a gauge that saved a rise, there or upstream.
- A gauge with a predicted flood is left on `watch` just when a call two frames later would still be over an hour ahead of it.
- A gauge is picked to cover just when the nearest radio on some branch, above or below it, is silent or has its latest reading marked as struck. It gets more slots only if the sharing rules allow.

Finding that a radio is silent is only tested. Both cover and the 48 hours for a silent gauge depend on it.

**Rises (8, 9, 14 and 15).** These are proved:
- The function that saves a reading always marks high water as a rise, unless it's struck. When it marks a standing reading as one, the gauge's last rise lasts at least until that reading.
- The function that judges a new reading marks it as a rise just when it's high water, or is `rise_mm` above a reading that it's given as the baseline or in the window, and which is at most 48 hours old. It dates that rise's start no more than 48 hours back.
- A call's reading is saved before its radio's pace is set. When a reading is judged again, it's by today's rule unless it's from before baselines.
- The function that adds a rise drops no other that has yet to clear a gauge, in the travel times that it's given.
- The function that prolongs a rise ends it at the time that it's given, or after 48 hours if that's sooner, and never shortens it. That a lost gauge's next standing reading does so is only tested.
- The window for earlier readings starts early enough for any call whose slot is up to 3 hours before, wherever in their slots the two arrived. Finding the readings in that window, and that it starts no earlier than it should, are only tested.

These are only tested: finding a reading's baseline, and so that lost calls never hide a climb, that it's compared with no others than that and its window, that a rise begins at the reading before, that no check-in or other request loses a rise, the rule from before baselines, and finding which gauges were in a rise in data from before a gauge could be lost.

**Strikes (10 and 11).** These are proved:
- A reading that arrives is marked as struck just when its time is in a saved strike at its gauge, and it then leaves the saved rises as they were.
- A struck reading is never judged, and never compared with, either as a reading arrives or as a gauge's readings are judged again.

That they're judged again whenever a strike changes, that this gives the right rises and marks the latest reading rightly, and so that undoing a strike loses no flood and invents none, are only tested. So are the `too_old` refusal and the list of rises.

**Checked on every change:** the river has no loop and is within its quotas, no gauge has over 1,000 strikes, and the channel isn't changed under a radio.

**The rest is only tested.** That includes what's made of a battery figure, accepting every river that has no loop, that slots are inside the frame and spread over it, what the routes show, who may call each one, and what survives a crash.
- src/pacing.tests runs generated rivers, floods, silences, lost gauges, lost replies, strikes and swaps, without HTTP, and compares the service with a plain account in src/field.tests. On a channel with room for all, it also has radios call in their own slots. Given two frames' notice, each has to be at full pace an hour before the water, even if it loses every other call, and a dead radio's neighbors have to cover for it.
- src/levels.tests tries calls at any point in slots of any length, with any number lost between them.
- src/replay.tests checks that judging readings again gives what they gave as they came, that undoing every strike gives the rises of a gauge that had none, and that struck levels make no difference. It changes thresholds, radios and channels, sets the clock back, and starts from old readings.
- The tests in src/scenes/, which has a file for each subject, run the real server on a simulated network and disk, with crashes and callers that overlap. Some start on test/before_swaps/ and test/before_baselines/, which are data that those releases wrote.
- src/main.tests calls every route in every role, and sends the server generated requests.
- test/largest.py floods a river of 1,000 gauges on the built server, swaps every radio, loses them all, and then gives one 1,000 strikes and undoes them.
- slow/swapped_out.py fills all 3,600 slots with one gauge's swapped-out radios. It's run by hand.
