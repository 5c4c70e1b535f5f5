// Scenes about striking out readings, and undoing that.
import tasks
import server/scenarios { power_loss, start, wait }
import /src/main { with_server }
import ./helpers/api {
  add_gauges, are_calm, colleague, flood_at, forecaster, hydrologist, install, is_in_flood_path,
  listed_readings, listed_rises, put_strike, shown, strike_body, strike_labels, strike_mill,
  switch_off, undo_strike,
}
import ./helpers/radio { chain, FieldRadio, instruction_in, next_hour }
import ./helpers/valley { Valley }
import ./helpers/week { monday, tuesday, wednesday }

with scenarios

const one_bad_zero: List<(Int, Duration)> = [(1_000, 9h), (0, 10h), (1_000, 11h)]

fn struck_readings() -> List<Bool> { listed_readings().map(((_, is_struck)) => is_struck) }

test "a strike is added, replaced and undone, and keeps its gauge from being removed" {
  with_server(() => {
    add_gauges(["mill", "mill-race"])
    path = "/gauges/mill/strikes/ice"
    added = hydrologist().put(path, `{"from":"2027-03-08T11:00:00+01:00","reason":"iced up"}`)
    expect added.status() == 201
    expect added.body
      == `{"label":"ice","from":"2027-03-08T10:00:00.000Z","through":null,"reason":"iced up","by":"hana"}`

    replaced = colleague().put(path, strike_body(monday(9h), monday(9h)))
    expect replaced.status() == 200 and replaced.text_at("by") == "hugo"
    expect replaced.text_at("through") == "2027-03-08T09:00:00.000Z"

    power_loss()
    start([])
    expect forecaster().get("/gauges/mill/strikes").json_at("strikes") == "[{replaced.body}]"
    expect forecaster().get("/gauges/mill-race/strikes").json_at("strikes") == "[]"
    expect hydrologist().delete("/gauges/mill").text_at("error") == "in_use"
    expect undo_strike("mill", "ice") == 204 and undo_strike("mill", "ice") == 404
    expect hydrologist().delete("/gauges/mill").status() == 204

    expect strike_mill("ice", monday(9h), none) == 404 and undo_strike("mill", "ice") == 404
    expect forecaster().get("/gauges/mill/strikes").status() == 404
  })
}

test "only a hydrologist changes a strike, and only to a sensible one" {
  with_server(() => {
    valley = Valley()
    (path, ten) = ("/gauges/mill/strikes/ice", monday(10h))
    expect hydrologist().put(path, strike_body(ten, none, "é".repeat(200))).status() == 201
    for client in [forecaster(), valley.mill.client] {
      expect client.put(path, strike_body(ten, ten)).status() == 403
      expect client.delete(path).status() == 403
    }

    bad_bodies = [
      strike_body(ten, ten, ""),
      strike_body(ten, ten, "e".repeat(201)),
      strike_body(ten, monday(9h)),
      strike_body(ten, ten - 1ms),
      `{"reason":"no start"}`,
      `{"from":"Monday","reason":"not a time"}`,
    ]

    for body in bad_bodies { expect hydrologist().put(path, body).status() == 400 }
    expect strike_mill("Ice", ten, ten) == 404 and strike_labels() == ["ice"]
  })
}

test "of two strikes at once that would each be a gauge's 1,000th, only one is added" {
  set_time_limit(120s)
  with_server(() => {
    add_gauges(["mill", "town"])
    for number in 0..999 { expect strike_mill("{number}", monday(9h), none) == 201 }
    statuses = tasks.map(["a", "b"], label => strike_mill(label, monday(9h), none))
    expect statuses.sorted() == [201, 409] and strike_mill("0", monday(10h), none) == 200
    expect put_strike("town", "a", monday(9h), none).status() == 201
    expect undo_strike("mill", "0") == 204 and strike_mill("c", monday(9h), none) == 201
  })
}

test "striking a bad reading calls off its flood, and undoing that brings it back" {
  with_server(() => {
    var valley = Valley()
    times = valley.mill_reports_all(one_bad_zero)
    valley.wait_until(monday(11h + 10m))
    expect flood_at("town") == (monday(15h), monday(22h))
    flood = shown("town").json_at("flood")

    expect strike_mill("zero", times[1], times[1]) == 201
    for is_restarted in [false, true] {
      if is_restarted { start([]) }
      expect are_calm(["mill", "town"]) and listed_rises().is_empty()
      expect struck_readings() == [false, true, false]
      expect shown("mill").json_at("radio.latest.is_struck") == "false"
    }

    valley.wait_until(monday(11h + 30m))
    expect undo_strike("mill", "zero") == 204 and shown("town").json_at("flood") == flood
  })
}

test "a struck reading isn't compared with, and doesn't date a rise's start" {
  with_server(() => {
    var valley = Valley()
    times = valley.mill_reports_all(one_bad_zero + [(1_300, 12h)])
    expect flood_at("town") == (monday(15h), monday(23h))
    expect strike_mill("zero", times[1], times[1]) == 201
    expect flood_at("town") == (monday(16h), monday(23h))
    expect strike_mill("zero", times[1], times[2]) == 200
    expect flood_at("town") == (monday(14h), monday(23h))
  })
}

test "a gauge isn't lost in a rise that has been struck" {
  with_server(() => {
    var valley = Valley()
    times = valley.mill_reports_all([(1_000, 11h), (9_999, 12h)])
    valley.wait_until(monday(15h))
    expect flood_at("town").1 == wednesday(23h)
    expect strike_mill("spike", times[1], times[1]) == 201 and are_calm(["mill", "town"])
    expect shown("town").json_at("radio.is_covering") == "true"
  })
}

test "a gauge whose sensor breaks in a flood is lost until its next standing reading" {
  with_server(() => {
    var valley = Valley()
    times = valley.mill_reports_all([(2_600, 12h), (0, 13h), (0, 14h)])
    valley.wait_until(monday(14h + 10m))
    expect flood_at("town") == (monday(17h), monday(23h))

    expect strike_mill("broken", times[1], none) == 201
    for has_called_again in [false, true] {
      if has_called_again {
        valley.wait_until(monday(15h))
        valley.mill.level_mm = 1_000
        expect instruction_in(valley.mill.send()).slots.size == 8
        expect struck_readings() == [false, true, true, true]
      }

      expect flood_at("town") == (monday(17h), wednesday(23h))
      expect listed_rises() == [("mill", monday(12h), wednesday(12h), true)]
      expect shown("mill").json_at("radio.is_silent") == "false"
      expect shown("mill").json_at("radio.latest.is_struck") == "true"
      expect shown("town").json_at("radio.is_covering") == "true"
    }

    valley.wait_until(monday(15h + 30m))
    expect strike_mill("broken", times[1], times[2]) == 200
    expect flood_at("town") == (monday(17h), tuesday(2h))
    expect listed_rises() == [("mill", monday(12h), monday(15h), false)]
    expect shown("town").json_at("radio.is_covering") == "false"
  })
}

test "neighbors cover for a radio whose latest reading is struck, but not for its replacement" {
  with_server(() => {
    var radios = chain(["above", "mill", "town"], 60)
    expect strike_mill("works", Clock.now() + 1h, none) == 201
    expect next_hour(edit radios, [0, 1, 2]) == [1, 1, 1]
    for _ in 0..2 { _ = next_hour(edit radios, [0, 1, 2]) }
    expect next_hour(edit radios, [0, 1, 2]) == [4, 1, 4]

    expect switch_off("mill") == 204 and install("mill").status() == 201
    expect next_hour(edit radios, [0, 2]) == [1, 1]
  })
}

test "after a strike, each reading is still judged by the thresholds that it arrived under" {
  with_server(() => {
    var valley = Valley()
    _ = valley.mill_reports_all([(1_000, 9h), (1_300, 10h)])
    valley.wait_until(monday(10h + 30m))
    expect hydrologist().put("/gauges/mill", `{"flood_level_mm":2500,"rise_mm":500}`).status()
      == 200
    times = valley.mill_reports_all([(1_300, 11h), (9_999, 12h)])
    expect flood_at("town") == (monday(14h), monday(23h))
    expect strike_mill("spike", times[3], times[3]) == 201
    expect flood_at("town") == (monday(14h), monday(21h))
  })
}

test "after a strike, a time when the radio was silent still counts" {
  with_server(() => {
    var valley = Valley()
    times = valley.mill_reports_all([(2_600, 6h), (1_000, 12h), (9_999, 13h)])
    valley.wait_until(monday(13h + 10m))
    expect flood_at("town").1 == tuesday(0h)
    expect strike_mill("spike", times[2], times[2]) == 201
    expect flood_at("town") == (monday(11h), monday(23h))
  })
}

test "a reading is struck for as long as any strike holds it" {
  with_server(() => {
    var valley = Valley()
    ten = valley.mill_reports_all(one_bad_zero)[1]
    valley.wait_until(monday(11h + 10m))
    flood = shown("town").json_at("flood")
    expect strike_mill("c", ten + 1ms, monday(10h + 30m)) == 201
    expect shown("town").json_at("flood") == flood

    expect strike_mill("b", ten, ten) == 201
    expect strike_mill("a", monday(9h + 30m), monday(10h + 30m)) == 201
    expect are_calm(["town"]) and strike_labels() == ["a", "b", "c"]
    expect undo_strike("mill", "b") == 204 and are_calm(["town"])
    expect undo_strike("mill", "a") == 204 and shown("town").json_at("flood") == flood
    expect undo_strike("mill", "a") == 404

    // They're listed by their starts, and only then by their labels.
    expect strike_mill("d", monday(1h), ten) == 201 and strike_mill("e", monday(1h), none) == 201
    expect strike_labels() == ["d", "e", "c"]
  })
}

// This runs many times, with a crash, a power failure or a bad disk at each write in turn.
test "whatever fails, a strike and a reading that come at once leave a flood just if both levels stand" {
  with_server(() => {
    add_gauges(["mill"])
    var mill = FieldRadio("mill")
    _ = mill.call()
    first = listed_readings()[0].0
    wait(1s)
    mill.level_mm += 1_000

    replies = simulate(() => tasks.map_index(2, i => {
      if i == 0 { put_strike("mill", "low", first, first) } else { mill.send() }
    }))

    struck = struck_readings()
    if replies[0].end is :status(201) { expect struck[0] }
    if replies[1].end is :status(200) { expect struck.size == 2 }
    expect is_in_flood_path("mill") == (struck == [false, false])
  })
}
