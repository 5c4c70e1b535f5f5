// Scenes about what counts as a rise, and how it's forecast and listed.
import server/scenarios { wait }
import /src/main { with_server }
import ./helpers/api {
  add_gauges, are_calm, flood_at, hydrologist, is_in_flood_path, link, listed_rises, set_channel,
  shown, strike_mill, switch_off, undo_strike, with_flood_level,
}
import ./helpers/radio { chain, FieldRadio }
import ./helpers/valley { lone_mill, Valley }
import ./helpers/week { friday, monday, set_clock, tuesday, wednesday }

with scenarios

// Whether a gauge sees a rise in the last of these levels, and in none before it.
fn ends_in_rise(name: Str, levels: [Int], apart: Duration) -> Bool {
  expect hydrologist().put("/gauges/{name}", `{"flood_level_mm":5000}`).status() == 201
  var radio = FieldRadio(name)
  for level in levels {
    expect not is_in_flood_path(name)
    wait(apart)
    radio.level_mm = level
    _ = radio.call()
  }

  is_in_flood_path(name)
}

fn link_through_ford() {
  expect link("mill", "ford", 600) == 201 and link("ford", "town", 840) == 201
}

test "a rise is 300 mm in three hours or since the baseline, or else high water" {
  with_server(() => {
    expect ends_in_rise("sudden", [1_000, 1_300], 1h)
    expect not ends_in_rise("slight", [1_000, 1_299], 1h)
    expect ends_in_rise("steady", [1_000, 1_100, 1_200, 1_300], 55m)
    expect ends_in_rise("steady-and-late", [1_000, 1_100, 1_200, 1_300], 65m)
    expect not ends_in_rise("slow", [1_000, 1_075, 1_150, 1_225, 1_300], 65m)
    expect ends_in_rise("after-silence", [1_000, 1_300], 10h)
    expect ends_in_rise("after-dip", [2_000, 1_000, 1_300], 10h)
    expect not ends_in_rise("falling", [4_999, 1_000], 1h)
    expect ends_in_rise("high", [5_000], 1h)
  })
}

test "a forecast follows the river as it's redrawn, and outlasts the radio that saw the rise" {
  with_server(() => {
    add_gauges(["above", "below"])
    expect ends_in_rise("mill", [1_000, 2_000], 1h)
    expect switch_off("mill") == 204
    expect link("above", "mill", 60) == 201 and link("mill", "below", 600) == 201
    expect not is_in_flood_path("above") and shown("below").text_at("flood.source") == "mill"

    // The rise may have begun just after the first reading, at 10:00.
    expect shown("below").text_at("flood.arrives").starts_with("2027-03-01T20:00")
    expect shown("below").text_at("flood.clears").starts_with("2027-03-04T03:00")
    wait(48h + 16h)
    expect not is_in_flood_path("below")
  })
}

test "new thresholds apply to later readings, and leave the radio and the flood as they were" {
  with_server(() => {
    var radios = chain(["mill", "town"], 60)
    expect radios[0].see_rise() == 8
    before = shown("mill")
    expect hydrologist().put("/gauges/mill", `{"rise_mm":5000}`).status() == 200
    for field in ["radio", "flood"] { expect shown("mill").json_at(field) == before.json_at(field) }

    wait(48h + 8h)
    expect radios[1].call() == 4  // for the mill, which has been silent
    expect radios[0].see_rise() == 1 and not is_in_flood_path("town")
  })
}

test "every rise is listed until it has cleared the last gauge, even one that another hides" {
  with_server(() => {
    var valley = Valley()
    expect listed_rises().is_empty() and link("mill", "town", 1_200) == 200
    for (level_mm, hour) in [(2_600, 9h), (1_000, 10h), (1_000, 17h), (2_600, 18h)] {
      valley.mill_reports(level_mm, monday(hour))
    }

    expect flood_at("town") == (tuesday(5h), tuesday(11h))
    first: (Text, Moment, Moment, Bool) = ("mill", monday(9h), monday(9h), false)
    expect listed_rises() == [first, ("mill", monday(17h), monday(18h), false)]

    valley.wait_until(tuesday(11h - 1s))
    expect listed_rises() == [first, ("mill", monday(17h), wednesday(18h), true)]
    valley.wait_until(tuesday(11h + 1s))
    expect listed_rises() == [("mill", monday(17h), wednesday(18h), true)]
  })
}

test "rises are listed by when they began" {
  with_server(() => {
    for name in ["b", "c", "a"] { expect ends_in_rise(name, [5_000], 1m) }
    expect listed_rises().map(rise => rise.0) == ["b", "c", "a"]
  })
}

test "a climb is seen though every other call is lost, unless its baseline is struck" {
  with_server(() => {
    var valley = Valley(-1h)
    times = valley.mill_reports_all([(1_000, 0h), (1_280, 2h)])
    expect are_calm(["town"])
    valley.mill_reports(1_560, monday(4h))
    expect listed_rises() == [("mill", monday(2h), monday(4h), false)]
    expect flood_at("town") == (monday(7h), monday(15h))

    flood = shown("town").json_at("flood")
    expect strike_mill("first", times[0], times[0]) == 201 and are_calm(["town"])
    expect undo_strike("mill", "first") == 204 and shown("town").json_at("flood") == flood
  })
}

test "an ordinary change after 90 days is no flood, and doesn't hide or slow a real one" {
  with_server(() => {
    set_clock(monday(0h))
    expect set_channel(12, 300) == 200
    var radios = chain(["mill", "town"], 3 * 24 * 60) + chain(["weir"], 1)
    expect link("weir", "town", 600) == 201
    expect hydrologist().put("/gauges/weir", with_flood_level).status() == 200
    _ = radios[0].call()

    midnight = monday(24h * 90)
    set_clock(midnight)
    radios[2].level_mm = 2_600
    radios[0].level_mm = 1_300
    expect radios[2].call() == 8
    _ = [radios[1].call(), radios[0].call()]
    expect are_calm(["mill"]) and listed_rises() == [("weir", midnight, midnight, false)]
    expect shown("town").text_at("flood.source") == "weir" and flood_at("town").0 == midnight + 10h
    expect radios[2].call() == 8
  })
}

test "mending a sensor that was struck for 30 days raises no flood" {
  with_server(() => {
    var valley = Valley()
    valley.mill_reports(1_000, monday(6h))
    expect strike_mill("broken", monday(7h), none) == 201
    for day in 1..=30 {
      set_clock(monday(6h + 24h * day))
      _ = valley.mill_calls(0)
    }

    // The strike is ended either before the first good reading, or after it.
    (mended, is_ended_first) = (monday(7h + 24h * 30), each(true, false))
    if is_ended_first { expect strike_mill("broken", monday(7h), mended) == 200 }
    set_clock(mended + 1h)
    _ = valley.mill_calls(1_300)
    expect strike_mill("broken", monday(7h), mended) == 200 and are_calm(["mill", "town"])
  })
}

test "high water after a long gap is a rise that began 48 hours before" {
  with_server(() => {
    var valley = Valley(-1h)
    valley.mill_reports(1_000, monday(0h))
    valley.mill_reports(2_600, friday(0h))
    expect listed_rises() == [("mill", wednesday(0h), friday(0h), false)]
    expect flood_at("town") == (wednesday(5h), friday(11h))
  })
}

test "a flood on its way is forgotten at the next rise only if no reach then leads to the town" {
  with_server(() => {
    are_new_reaches_first = each(true, false)
    var mill = lone_mill(minutes_to_town: 1_440)
    add_gauges(["ford"], with_flood_level)
    mill.reports(2_600, monday(0h))
    for hour in 1..=8 { mill.reports(1_000, monday(1h * hour)) }

    if are_new_reaches_first { link_through_ford() }
    expect hydrologist().delete("/reaches/mill/town").status() == 204
    mill.reports(1_300, monday(9h))
    if are_new_reaches_first {
      expect flood_at("town").0 == tuesday(0h) and listed_rises().size == 2
    } else {
      link_through_ford()
      expect flood_at("town").0 == tuesday(8h) and listed_rises().size == 1
    }
  })
}

test "high water under a fast clock keeps its flood until that date, unless it's struck" {
  with_server(() => {
    var mill = lone_mill()
    mill.reports(2_600, monday(0h))
    mill.reports(2_600, monday(24h * 30))
    mill.reports(1_000, monday(1h))
    expect listed_rises().map(((_, _, until, _)) => until) == [monday(24h * 30)]

    expect strike_mill("clock", monday(24h * 29), monday(24h * 31)) == 201
    expect listed_rises() == [("mill", monday(0h), monday(1h), false)]
    expect flood_at("town") == (monday(5h), monday(12h))
  })
}
