// Scenes about swapping a radio, whether or not the old one is off yet.
import tasks
import server/scenarios { power_loss, start, wait }
import /src/main { with_server }
import /src/pacing { Instruction }
import ./helpers/api {
  add_gauges, are_calm, confirm_off, falls_silent_between, flood_at, forecaster, free_slots,
  hydrologist, install, latest_reading_at, link, listed_readings, listed_rises, put_strike,
  radio_id, set_channel, shown, strike_labels, strike_mill, swap_path, swap_radio, swapped_out,
  switch_off, with_flood_level,
}
import ./helpers/radio { chain, FieldRadio, instruction_in }
import ./helpers/valley { lone_mill, Valley }
import ./helpers/week { monday, wednesday }

with scenarios

// A valley whose mill has been told to give up 7 of its 8 slots, since its flood was struck.
fn Valley.releasing() -> Valley {
  var valley = Valley()
  _ = valley.mill_calls(2_600)
  spike = listed_readings()[0].0
  expect strike_mill("spike", spike, spike) == 201
  wait(1s)
  told = valley.mill_calls(1_000)
  expect told.number == 3 and told.slots == [0]
  expect shown("mill").int_at("radio.releasing.size") == 7 and free_slots() == 711
  valley
}

// Adds a gauge whose radio is left with 8 slots by a flood that was struck.
fn calm_with_eight_slots(name: Str) -> FieldRadio {
  add_gauges([name], with_flood_level)
  var radio = FieldRadio { ..FieldRadio(name), level_mm: 2_600 }
  expect radio.call() == 8
  spike = latest_reading_at(name)
  expect put_strike(name, "spike", spike, spike).status() == 201 and are_calm([name])
  radio
}

test "a swap gives a gauge a new radio in the same slot, and revokes the old token" {
  with_server(() => {
    var valley = Valley()
    _ = valley.mill_calls(1_000)
    replaced = valley.swap_mill(is_off: true)
    expect valley.mill.instruction.slots == [0] and free_slots() == 718
    expect swapped_out("mill").is_empty()

    start([])
    valley.mill.level_mm = 1_010
    expect replaced.send().status() == 401 and valley.mill.send().status() == 200
    expect listed_readings().size == 2
  })
}

test "a swap keeps a flooded gauge's pace, and numbers its instructions afresh" {
  with_server(() => {
    var valley = Valley()
    told = valley.mill_calls(2_600)
    expect told.number == 2 and told.slots.size == 8
    _ = valley.swap_mill(is_off: true)
    first = Instruction { ..told, number: 1 }
    expect valley.mill.instruction == first and free_slots() == 711

    refusal = FieldRadio { ..valley.mill, instruction: told, level_mm: 2_600 }.send()
    expect refusal.status() == 409 and refusal.text_at("error") == "unknown_instruction"
    expect valley.mill_calls(2_600) == first
  })
}

test "a gauge that's swapped in a rise is lost until its new radio's first reading" {
  with_server(() => {
    var valley = Valley()
    valley.mill_reports(2_600, monday(12h))
    valley.wait_until(monday(12h + 5m))
    expect flood_at("town") == (monday(17h), monday(23h))

    _ = valley.swap_mill(is_off: each(true, false))
    expect flood_at("town") == (monday(17h), wednesday(23h))
    expect listed_rises() == [("mill", monday(12h), wednesday(12h), true)]
    valley.mill_reports(1_000, monday(12h + 10m))
    expect flood_at("town") == (monday(17h), monday(23h + 10m))
  })
}

test "a radio that's off can be swapped on a full channel" {
  with_server(() => {
    expect set_channel(8, 450) == 200
    var valley = Valley()
    told = valley.mill_calls(2_600)
    expect told.slots.size == 7 and free_slots() == 0
    town = shown("town").json_at("radio.slots")
    _ = valley.swap_mill(is_off: true)
    expect valley.mill.instruction.slots == told.slots
    expect shown("town").json_at("radio.slots") == town
  })
}

test "swapping a radio that's off frees the slots that it was releasing, and keeps the strikes" {
  with_server(() => {
    var valley = Valley.releasing()
    _ = valley.swap_mill(is_off: true)
    expect valley.mill.instruction.slots == [0] and free_slots() == 718
    expect shown("mill").json_at("radio.releasing") == "[]" and strike_labels() == ["spike"]
  })
}

test "only a hydrologist swaps a radio, and only the gauge's present one" {
  with_server(() => {
    var valley = Valley()
    replaced = valley.swap_mill(is_off: true)
    for refusal in [swap_radio("mill", replaced.id, true), confirm_off("mill", replaced.id)] {
      expect refusal.status() == 409 and refusal.text_at("error") == "other_radio"
    }

    for client in [forecaster(), valley.mill.client] {
      expect client.post(swap_path("mill", valley.mill.id, true), "").status() == 403
    }

    add_gauges(["bare"])
    for name in ["nowhere", "bare"] {
      expect swap_radio(name, valley.mill.id, true).status() == 404
    }

    expect swap_radio("town", valley.mill.id, true).text_at("error") == "other_radio"
    expect valley.mill.send().status() == 200
  })
}

test "a radio that may still be on keeps its slots until it's confirmed off" {
  with_server(() => {
    var valley = Valley()
    told = valley.mill_calls(2_600)
    replaced = valley.swap_mill(is_off: false)
    expect valley.mill.instruction.slots.size == 1 and free_slots() == 710

    power_loss()
    start([])
    expect replaced.send().status() == 401 and swapped_out("mill") == [replaced.id]
    faster = valley.mill_calls(2_600)
    expect Set.of(told.slots + faster.slots).size == 16 and free_slots() == 703

    radio = shown("mill").json_at("radio")
    expect hydrologist().delete("/gauges/mill/radio/{replaced.id}").status() == 400
    expect swap_radio("mill", replaced.id, true).text_at("error") == "other_radio"
    expect confirm_off("town", replaced.id).text_at("error") == "other_radio"
    expect confirm_off("mill", replaced.id).status() == 204
    expect confirm_off("mill", replaced.id).text_at("error") == "other_radio"
    expect swapped_out("mill").is_empty() and free_slots() == 711
    expect shown("mill").json_at("radio") == radio and valley.mill.send().status() == 200
  })
}

test "a swapped-out radio also keeps the slots that it was releasing" {
  with_server(() => {
    var valley = Valley.releasing()
    replaced = valley.swap_mill(is_off: false)
    expect free_slots() == 710 and shown("mill").json_at("radio.releasing") == "[]"
    expect confirm_off("mill", replaced.id).status() == 204 and free_slots() == 718
  })
}

test "swapped-out radios are listed oldest first, and each is confirmed off by itself" {
  with_server(() => {
    var valley = Valley()
    ids = List.filled_by(3, _ => valley.swap_mill(is_off: false).id)
    spare = valley.swap_mill(is_off: true)
    expect valley.mill.instruction.slots == spare.instruction.slots
    expect swapped_out("mill") == ids and free_slots() == 715
    expect confirm_off("mill", ids[0]).status() == 204
    expect swapped_out("mill") == ids[1..] and free_slots() == 716
  })
}

test "a swapped-out radio outlasts its replacement, and keeps its gauge and the channel in use" {
  with_server(() => {
    expect set_channel(2, 60) == 200
    add_gauges(["a", "b"])
    first = FieldRadio("a")
    expect swap_radio("a", first.id, false).json_at("slots") == "[1]" and switch_off("a") == 204
    expect swapped_out("a") == [first.id] and swap_radio("a", first.id, true).status() == 404
    expect hydrologist().delete("/gauges/a").text_at("error") == "in_use"
    expect set_channel(3, 60) == 409

    expect install("b").json_at("slots") == "[1]" and install("a").status() == 409
    expect confirm_off("a", first.id).status() == 204 and confirm_off("a", first.id).status() == 404
    expect install("a").json_at("slots") == "[0]"
  })
}

test "a swap that's refused for lack of slots changes nothing" {
  with_server(() => {
    expect set_channel(8, 450) == 200
    var valley = Valley()
    told = valley.mill_calls(2_600)
    paths = ["/gauges", "/rises", "/channel"]
    before = paths.map(path => forecaster().get(path).body)

    query = each("", "?is_off=false")
    refusal = hydrologist().post("/gauges/mill/radio/{valley.mill.id}/swap{query}", "")
    expect refusal.status() == 409 and refusal.text_at("error") == "channel_full"
    for is_restarted in [false, true] {
      if is_restarted { start([]) }
      expect paths.map(path => forecaster().get(path).body) == before
    }

    expect valley.mill_calls(2_600) == told
  })
}

test "a calm gauge's spare can't take a slot that a flood needs, but can take over its own" {
  with_server(() => {
    expect set_channel(17, 225) == 200
    var radios = chain(["a", "b"], 10) + chain(["calm"], 10)
    expect radios[0].see_rise() == 8 and free_slots() == 7
    expect swap_radio("calm", radios[2].id, false).text_at("error") == "channel_full"
    expect swap_radio("calm", radios[2].id, true).status() == 201 and radios[1].call() == 8
  })
}

test "a covering gauge's extra slots are free for a flood as soon as its radio is swapped" {
  with_server(() => {
    expect set_channel(10, 360) == 200
    var radios = chain(["silent", "covering"], 60) + chain(["flooded"], 60)
    wait(3h)
    expect radios[1].call() == 4 and radios[2].see_rise() == 5

    var spare = FieldRadio.loaded("covering", swap_radio("covering", radios[1].id, true))
    expect spare.instruction.slots.size == 1 and radios[2].call() == 8 and spare.call() == 1
  })
}

test "a spare is silent until its first call, so the town goes on covering for the mill" {
  with_server(() => {
    var valley = Valley()
    valley.wait_until(monday(9h))
    expect valley.town.call() == 4
    replaced = valley.swap_mill(is_off: false)
    for stage in ["swapped", "restarted", "confirmed off"] {
      if stage == "restarted" { start([]) }
      if stage == "confirmed off" { expect confirm_off("mill", replaced.id).status() == 204 }
      expect shown("mill").json_at("radio.is_silent") == "true" and valley.town.call() == 4
    }

    _ = valley.mill_calls(1_000)
    expect shown("mill").json_at("radio.is_silent") == "false"
    expect shown("town").int_at("radio.wanted_pace") == 1
  })
}

test "a radio that takes over 8 slots is silent once it has missed two of them" {
  with_server(() => {
    var mill = lone_mill()
    mill.reports(2_600, monday(0h))
    expect swap_radio("mill", mill.id, is_off: true).int_at("slots.size") == 8
    expect falls_silent_between("mill", monday(18m), monday(19m))
  })
}

test "a radio that takes over from a spare isn't a spare itself" {
  with_server(() => {
    spare = swap_radio("mill", lone_mill().id, is_off: false)
    expect shown("mill").json_at("radio.is_silent") == "true"
    expect swap_radio("mill", spare.text_at("id"), is_off: true).status() == 201
    expect shown("mill").json_at("radio.is_silent") == "false"
    expect falls_silent_between("mill", monday(2h + 29m), monday(2h + 31m))
  })
}

test "a calm gauge's swapped-out radios slow a flood until they're confirmed off" {
  with_server(() => {
    expect set_channel(17, 200) == 200
    add_gauges(["a", "b", "c"], with_flood_level)
    expect link("a", "b", 10) == 201
    var a = FieldRadio { ..FieldRadio("a"), level_mm: 2_600 }, b = FieldRadio("b")
    expect install("c").status() == 201
    for _ in 0..2 {
      expect swap_radio("c", radio_id("c"), is_off: false).status() == 201
    }

    expect a.call() == 7 and b.call() == 7

    for id in swapped_out("c") { expect confirm_off("c", id).status() == 204 }
    expect a.call() == 8 and b.call() == 8
  })
}

test "no flooded gauge is slowed for a spare that's still on the road" {
  with_server(() => {
    expect set_channel(17, 200) == 200
    var radios = chain(["a", "b"], 10)
    expect radios[0].see_rise() == 8 and radios[1].call() == 8
    expect swap_radio("a", radios[0].id, false).int_at("slots.size") == 1 and free_slots() == 0
    expect radios[1].call() == 8
  })
}

test "a calm gauge's new radio takes over only the slots that a flood doesn't need" {
  with_server(() => {
    (slot_count, slot_seconds, taken, free) =
      each((17, 200, 1, 7), (20, 200, 4, 7), (720, 5, 8, 703))
    expect set_channel(slot_count, slot_seconds) == 200
    var radios = chain(["a", "b"], 10)
    replaced = calm_with_eight_slots("c")
    expect radios[0].see_rise() == 8

    slots = FieldRadio.loaded("c", swap_radio("c", replaced.id, true)).instruction.slots
    expect slots.size == taken and slots.all(slot => replaced.instruction.slots.has(slot))
    expect free_slots() == free and radios[1].call() == 8 and radios[0].call() == 8

    // They keep that pace even if the new radio never calls.
    wait(3h)
    expect shown("c").json_at("radio.is_silent") == "true"
    for _ in 0..2 { expect radios[1].call() == 8 and radios[0].call() == 8 }
  })
}

// This runs many times, with a crash, a power failure or a bad disk at each write in turn.
test "whatever fails, of two swaps and a call at once, no two radios that may be on share a slot" {
  with_server(() => {
    expect set_channel(12, 300) == 200
    add_gauges(["mill"])
    var mill = FieldRadio("mill")
    _ = mill.call()
    mill.level_mm += 1_000

    replies = simulate(() => tasks.map_index(3, i => {
      if i == 2 { mill.send() } else { swap_radio("mill", mill.id, is_off: i == 0) }
    }))

    present = radio_id("mill")
    for swap in replies[..2] {
      if swap.end is not :status(201) { continue }
      expect swap.text_at("id") == present
      expect swap.json_at("slots") == shown("mill").json_at("radio.slots")
    }

    if replies[2].end is :status(200) { mill.instruction = instruction_in(replies[2]) }
    expect mill.send().status() == if present == mill.id { 200 } else { 401 }
    if replies[0].end is :status(201) { expect swapped_out("mill").is_empty() }
    if replies[1].end is :status(201) {
      expect swapped_out("mill") == [mill.id]
      var spare = FieldRadio.loaded("mill", replies[1])
      _ = spare.see_rise()
      expect not spare.instruction.slots.any(slot => mill.instruction.slots.has(slot))
    }
  })
}
