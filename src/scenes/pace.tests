// Scenes about how often radios are told to call, in floods and beside silent gauges.
import tasks
import server/scenarios { kill, start, wait }
import /src/main { with_server }
import ./helpers/api { add_gauges, free_slots, install, link, set_channel, shown }
import ./helpers/radio { chain, FieldRadio, instruction_in, next_hour }

with scenarios

// Tries to install a radio at each of seven calm gauges, and returns how many were accepted.
fn install_seven_calm_radios() -> Int {
  var accepted = 0
  for number in 0..7 {
    add_gauges(["calm-{number}"])
    reply = install("calm-{number}")
    if reply.status() == 201 {
      accepted += 1
    } else {
      expect reply.text_at("error") == "channel_full"
    }
  }

  accepted
}

test "gauges below a rise speed up while they can still miss a call, and slow down after it" {
  with_server(() => {
    var radios = chain(["above", "mill", "town"], 600)
    expect radios[1].see_rise() == 8

    // The rise shows for 3 hours and a slot, so it's due at the town from 10 hours to just over 19.
    var paces: List<Text> = ["", "", ""]
    for _ in 0..20 {
      for i, pace in next_hour(edit radios, [0, 1, 2]) { paces[i] += "{pace}" }
    }

    expect paces[0] == "11111111111111111111"
    expect paces[1] == "88888888811111111111"
    expect paces[2] == "22222228888888888881"
  })
}

test "a gauge that won't hear before the flood arrives is shown as late" {
  with_server(() => {
    add_gauges(["mill", "near", "far"])
    expect link("mill", "near", 10) == 201 and link("near", "far", 60) == 201
    var mill = FieldRadio("mill"), near = FieldRadio("near")
    expect install("far").status() == 201 and mill.see_rise() == 8

    // Nothing is issued until a gauge calls.
    expect shown("near").json_at("radio.slots") == "[360]"
    expect shown("near").text_at("radio.next_call").starts_with("2027-03-01T09:30:00")
    expect shown("near").json_at("radio.is_late") == "true"
    expect shown("far").json_at("radio.is_late") == "false"
    expect near.call() == 8 and shown("near").json_at("radio.is_late") == "false"
  })
}

test "slots pass from one flooded gauge to another only once their release is confirmed" {
  with_server(() => {
    expect set_channel(10, 360) == 200
    add_gauges(["a", "b"])
    var a = FieldRadio("a"), b = FieldRadio("b")
    expect a.see_rise() == 8 and b.see_rise() == 2

    // The first reply is lost, and hearing the second isn't yet confirming it.
    expect a.send().int_at("slots.size") == 5 and b.call() == 2
    expect a.call() == 5 and b.call() == 2
    expect shown("a").int_at("radio.releasing.size") == 3
    expect a.call() == 5 and b.call() == 5
    expect Set.of(a.instruction.slots + b.instruction.slots).size == 10
  })
}

test "a forecaster sees what a radio wants, what it was told and what it has confirmed" {
  with_server(() => {
    expect set_channel(10, 360) == 200
    var radios = chain(["a", "b"], 600)
    expect radios[0].see_rise() == 8
    expect shown("a").text_at("urgency") == "flood" and shown("b").text_at("urgency") == "watch"
    expect shown("b").int_at("radio.wanted_pace") == 2
      and shown("b").json_at("radio.slots") == "[5]"

    // Until a confirms, it can only be counted on to call in its first slot.
    expect shown("a").json_at("radio.is_confirmed") == "false"
    expect shown("a").text_at("radio.next_call").starts_with("2027-03-01T10:00:00")
    expect radios[0].call() == 8 and shown("a").json_at("radio.is_confirmed") == "true"
    expect shown("a").text_at("radio.next_call").starts_with("2027-03-01T09:06:00")

    expect radios[1].see_rise() == 2 and radios[0].call() == 5
    expect shown("a").int_at("radio.slots.size") == 5

    // Only a has been calling often enough to be missed by now.
    wait(1h)
    expect shown("a").json_at("radio.is_covering") == "false"
    expect shown("b").json_at("radio.is_covering") == "true"
  })
}

test "a new radio at a calm gauge can't take a slot that a flood needs" {
  with_server(() => {
    expect set_channel(16, 225) == 200
    add_gauges(["a", "b", "c", "calm"])
    expect link("a", "b", 60) == 201 and link("b", "c", 60) == 201
    var a = FieldRadio("a")
    expect install("b").status() == 201 and a.see_rise() == 8
    expect free_slots() == 7
    expect install("calm").text_at("error") == "channel_full" and install("c").status() == 201
  })
}

test "calm radios can't take the slots that a silent gauge in a flood's path will want back" {
  with_server(() => {
    extra = each(0, 2)
    expect set_channel(16 + extra, 225) == 200
    var radios = chain(["a", "b"], 10)
    wait(3h)
    expect radios[0].see_rise() == 8 and shown("b").json_at("radio.is_silent") == "true"
    expect install_seven_calm_radios() == extra
    for _ in 0..3 { expect radios[1].call() == 8 and radios[0].call() == 8 }
  })
}

test "calm radios can't take the slots that a gauge on watch will want when the flood is near" {
  with_server(() => {
    expect set_channel(16, 225) == 200
    var radios = chain(["a", "b"], 265)
    expect radios[0].see_rise() == 8 and radios[1].call() == 2
    expect install_seven_calm_radios() == 0
    expect next_hour(edit radios, [0, 1]) == [8, 2]
    for _ in 0..3 { expect next_hour(edit radios, [0, 1]) == [8, 8] }
  })
}

test "a silent gauge's neighbors cover for it until it's back, and less so on a low battery" {
  with_server(() => {
    var radios = chain(["a", "b", "c", "d"], 60)
    for _ in 0..2 { expect next_hour(edit radios, [0, 2, 3]) == [1, 1, 1] }

    // b is silent from half past, and c only calls at a quarter past.
    expect next_hour(edit radios, [0, 2, 3]) == [4, 1, 1]
    expect next_hour(edit radios, [0, 2, 3]) == [4, 4, 1]
    expect shown("b").json_at("radio.is_silent") == "true"

    radios[0].battery_percent = 19
    radios[2].battery_percent = 20
    expect next_hour(edit radios, [0, 2, 3]) == [2, 4, 1]
    expect next_hour(edit radios, [0, 1, 2, 3]) == [1, 1, 1, 1]
    expect radios[0].see_rise() == 8
  })
}

test "silence goes by the pace that a gauge has confirmed, and never frees its slots" {
  with_server(() => {
    add_gauges(["a"])
    var a = FieldRadio("a")
    expect a.see_rise() == 8
    wait(2h)
    expect shown("a").json_at("radio.is_silent") == "false"

    expect a.call() == 8
    wait(20m)
    expect shown("a").json_at("radio.is_silent") == "true"
    wait(72h)
    expect free_slots() == 712
  })
}

test "a covering gauge gives way to a flood, and a flooded one never gives way to it" {
  with_server(() => {
    expect set_channel(10, 360) == 200
    var radios = chain(["silent", "covering"], 60) + chain(["flooded"], 60)
    for _ in 0..3 { expect next_hour(edit radios, [1, 2]) == [1, 1] }
    expect next_hour(edit radios, [1, 2]) == [4, 1]

    expect radios[2].see_rise() == 5
    expect radios[1].call() == 1 and radios[2].call() == 5
    expect radios[1].call() == 1 and radios[2].call() == 8
    for _ in 0..9 { expect next_hour(edit radios, [1, 2]) == [1, 8] }

    // The flood clears one slot into this hour, and the release is confirmed only after the
    // covering gauge has called.
    expect next_hour(edit radios, [1, 2]) == [1, 1]
    expect next_hour(edit radios, [1, 2]) == [4, 1]
  })
}

test "a calm gauge covers only with slots that no gauge in a flood's path will want" {
  with_server(() => {
    extra = each(0, 2)
    expect set_channel(18 + extra, 200) == 200
    var radios = chain(["dead", "covering"], 60) + chain(["a", "b"], 10)
    wait(3h)
    expect radios[2].see_rise() == 8 and shown("b").json_at("radio.is_silent") == "true"
    for _ in 0..2 { _ = radios[1].call() }

    // After this outage, the server can't tell whether the covering gauge is still there.
    kill()
    wait(2h)
    start([])
    paces = List.filled_by(2, _ => (radios[3].call(), radios[2].call()))
    expect paces == [(8, 8), (8, 8)] and radios[1].instruction.slots.size == 1 + extra
  })
}

test "flooded gauges share what's left while a silent calm one holds slots from before the flood" {
  with_server(() => {
    expect set_channel(18, 200) == 200
    var radios = chain(["dead", "covering"], 60) + chain(["a", "b"], 10)
    wait(3h)
    expect radios[1].call() == 4 and radios[2].see_rise() == 8
    wait(3h)
    for _ in 0..3 { _ = [radios[3].call(), radios[2].call()] }
    expect radios[2].call() == 7 and radios[3].call() == 6

    // The calm gauge gains nothing by it, since its next call takes the slots back.
    expect radios[1].call() == 1 and radios[1].call() == 1
    expect radios[2].call() == 8 and radios[3].call() == 8
  })
}

// This runs many times, with a crash, a power failure or a bad disk at each write in turn.
test "whatever fails, radios that call at once never hear of the same slot" {
  with_server(() => {
    expect set_channel(12, 300) == 200
    names = ["a", "b", "c"]
    var radios = chain(names, 30)
    for edit radio in radios {
      _ = radio.call()
      radio.level_mm += 1_000
    }

    replies = simulate(() => tasks.map(radios, radio => radio.send()))
    for i, reply in replies {
      if reply.end is not :status(200) { continue }
      radios[i].instruction = instruction_in(reply)
      expect shown(names[i]).json_at("radio.slots") == reply.json_at("slots")
    }

    // If c's rise came in first, it got more than its share, and takes a few calls to hand that
    // over.
    for turn in 0..9 {
      in_use = radios.flat_map(radio => radio.instruction.slots)
      expect Set.of(in_use).size == in_use.size
      _ = radios[turn % 3].call()
    }

    expect radios.all(radio => radio.instruction.slots.size == 4)
  })
}
