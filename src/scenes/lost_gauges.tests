// Scenes about gauges that are lost in a rise.
import server/scenarios { start }
import /src/main { with_server }
import ./helpers/api { are_calm, flood_at, set_channel, shown, switch_off }
import ./helpers/radio { FieldRadio }
import ./helpers/valley { lone_mill, Valley }
import ./helpers/week { monday, set_clock, thursday, tuesday, wednesday }

with scenarios

test "a flood outlasts the gauge that drowned in it, by 48 hours" {
  with_server(() => {
    var valley = Valley()
    valley.mill_reports(2_600, monday(12h))
    valley.wait_until(monday(14h))
    expect flood_at("town") == (monday(17h), monday(23h))

    valley.wait_until(monday(15h))
    for is_restarted in [false, true] {
      if is_restarted { start([]) }
      expect flood_at("town") == (monday(17h), wednesday(23h))
      expect flood_at("mill") == (monday(12h), wednesday(18h))
    }

    for moment in [tuesday(12h), wednesday(23h - 1s)] {
      valley.wait_until(moment)
      expect shown("town").text_at("urgency") == "flood" and valley.town.instruction.slots.size == 8
    }

    valley.wait_until(wednesday(23h + 1s))
    expect shown("town").text_at("urgency") == "calm"
  })
}

test "when a lost gauge reports low water, the rise is taken to have lasted until then" {
  with_server(() => {
    var valley = Valley()
    valley.mill_reports(2_600, monday(12h))
    valley.mill_reports(1_000, tuesday(12h))
    expect flood_at("town") == (monday(17h), tuesday(23h))
    valley.wait_until(tuesday(16h))
    expect shown("mill").json_at("radio.is_silent") == "true"
    expect flood_at("town") == (monday(17h), tuesday(23h))
  })
}

test "when a lost gauge reports high water, it's the same flood, and the gauge can be lost again" {
  with_server(() => {
    var valley = Valley()
    valley.mill_reports(2_600, monday(12h))
    valley.mill_reports(2_700, tuesday(12h))
    expect flood_at("town") == (monday(17h), tuesday(23h))
    valley.wait_until(tuesday(16h))
    expect flood_at("town") == (monday(17h), thursday(23h))
  })
}

test "a lost gauge that's back after the 48 hours makes its rise no longer" {
  with_server(() => {
    var valley = Valley()
    valley.mill_reports(2_600, monday(12h))
    valley.mill_reports(1_000, wednesday(15h))
    expect flood_at("town") == (monday(17h), wednesday(23h))
  })
}

test "a gauge that's switched off in a rise is lost until its new radio's first reading" {
  with_server(() => {
    var valley = Valley()
    valley.mill_reports(2_600, monday(12h))
    valley.wait_until(monday(12h + 10m))
    expect switch_off("mill") == 204
    expect flood_at("town") == (monday(17h), wednesday(23h))

    valley.wait_until(monday(13h))
    valley.mill = FieldRadio("mill")
    expect flood_at("town") == (monday(17h), wednesday(23h))
    valley.mill_reports(1_000, monday(14h))
    expect flood_at("town") == (monday(17h), tuesday(1h))
  })
}

test "a gauge whose latest reading wasn't a rise prolongs nothing" {
  with_server(() => {
    var valley = Valley()
    valley.mill_reports(2_600, monday(12h))
    valley.mill_reports(1_000, monday(13h))
    valley.wait_until(monday(17h))
    expect flood_at("town") == (monday(17h), monday(23h))
  })
}

test "with a frame of 4 hours, a flood clears before its gauge is missed, and is back once it is" {
  with_server(() => {
    expect set_channel(720, 20) == 200
    var mill = lone_mill()
    mill.reports(2_600, monday(0h))
    for moment in [monday(7h), monday(9h + 59m)] {
      set_clock(moment)
      expect are_calm(["mill"]) and shown("mill").json_at("radio.is_silent") == "false"
    }

    set_clock(monday(10h + 1m))
    expect shown("mill").json_at("radio.is_silent") == "true"
    expect shown("mill").text_at("urgency") == "flood" and flood_at("mill").1 == wednesday(6h)
  })
}
