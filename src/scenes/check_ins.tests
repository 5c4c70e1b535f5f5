// Scenes about which check-ins are accepted, and what's kept of them.
import server/scenarios { Reply, kill, power_loss, start, wait }
import /src/main { with_server }
import ./helpers/api {
  add_gauges, are_calm, forecaster, hydrologist, is_in_flood_path, listed_readings, shown,
  switch_off,
}
import ./helpers/radio { chain, FieldRadio }
import ./helpers/valley { lone_mill, Valley }
import ./helpers/week { monday }

with scenarios

type Digits = Int where 0 <= it <= 40

// The mill reports high water, with this JSON as its battery figure, or with none.
fn Valley.mill_sends_battery(self, figure: Str?) -> Reply {
  member = if figure is some(sent) { "\"battery_percent\":{sent}," } else { "" }
  @mill.client.post("/check-ins", "\{{member}\"level_mm\":2600,\"following\":1\}")
}

fn mill_readings(query: Str) -> Reply { forecaster().get("/gauges/mill/readings{query}") }

fn levels_in(page: Reply) -> List<Int> {
  List.filled_by(page.int_at("readings.size"), i => page.int_at("readings.{i}.level_mm"))
}

fn listed_battery() -> Text { mill_readings("").json_at("readings.0.battery_percent") }

test "readings outlast a power failure, and are listed newest first" {
  with_server(() => {
    add_gauges(["a", "ab"])
    var a = FieldRadio("a")
    for level in [-5, 0, 5] {
      a.level_mm = level
      expect a.call() == 1
      wait(1h)
    }

    expect FieldRadio("ab").send().status() == 200
    power_loss()
    start([])
    first = forecaster().get("/gauges/a/readings?limit=2")
    expect first.int_at("readings.0.level_mm") == 5 and first.int_at("readings.1.level_mm") == 0
    second = forecaster().get("/gauges/a/readings?from={first.text_at("next")}")
    expect second.int_at("readings.size") == 1 and second.int_at("readings.0.battery_percent") == 90
    expect forecaster().get("/gauges/nowhere/readings").status() == 404
  })
}

test "readings are listed 100 at a time, and from the newest unless `from` is that list's own" {
  with_server(() => {
    var mill = lone_mill(), town = FieldRadio("town")
    for _ in 0..2 { _ = town.call() }
    for step in 0..=100 { mill.reports(1_000 + step, monday(1m * step)) }
    newest_first = List.filled_by(101, step => 1_100 - step)

    towns_next = forecaster().get("/gauges/town/readings?limit=1").text_at("next")
    for query in ["", "?from=junk", "?from={towns_next}"] {
      expect levels_in(mill_readings(query)) == newest_first[..100]
    }

    rest = mill_readings("?from={mill_readings("").text_at("next")}")
    expect levels_in(rest) == [1_000] and rest.json_at("next") == "null"
    expect levels_in(mill_readings("?limit=1000")) == newest_first
    for limit in [0, 1_001] { expect mill_readings("?limit={limit}").status() == 400 }
  })
}

test "a level may be down to a kilometer below the gauge's zero" {
  with_server(() => {
    mill = lone_mill()
    expect FieldRadio { ..mill, level_mm: -1_000_000 }.send().status() == 200
    expect FieldRadio { ..mill, level_mm: -1_000_001 }.send().status() == 400
  })
}

test "only a gauge's present radio can check in" {
  with_server(() => {
    add_gauges(["a"])
    replaced = FieldRadio("a")
    expect switch_off("a") == 204
    present = FieldRadio("a")
    expect replaced.send().status() == 401 and present.send().status() == 200
    expect FieldRadio { ..present, client: hydrologist() }.send().status() == 403
  })
}

test "a radio that has gone wrong is refused" {
  with_server(() => {
    add_gauges(["a"])
    var a = FieldRadio("a")
    expect FieldRadio { ..a, level_mm: 10_000_001 }.send().status() == 400
    for _ in 0..120 { expect a.send().status() == 200 }
    expect a.send().status() == 429

    wait(2m)
    a.instruction.number = 2
    expect a.send().text_at("error") == "unknown_instruction"
  })
}

test "a check-in that follows an instruction which was never issued saves nothing" {
  with_server(() => {
    var radios = chain(["a", "b"], 10)
    expect radios[0].call() == 1
    wait(3h)  // Both are silent by now, so it would show if the call counted as hearing from one.
    paths = ["/gauges", "/gauges/a/readings", "/channel"]
    before = paths.map(path => forecaster().get(path).body)

    var mistaken = FieldRadio { ..radios[0], level_mm: 2_000 }
    mistaken.instruction.number = each(0, 2, 1 << 56)
    refusal = mistaken.send()
    expect refusal.status() == 409 and refusal.text_at("error") == "unknown_instruction"
    expect paths.map(path => forecaster().get(path).body) == before

    kill()
    start([])
    expect paths.map(path => forecaster().get(path).body) == before

    // The same reading does start a flood when it's accepted.
    radios[0].level_mm = 2_000
    expect radios[0].call() == 8 and is_in_flood_path("b")
    expect forecaster().get("/gauges/a/readings").int_at("readings.size") == 2
  })
}

test "high water counts though the battery figure is missing or out of range" {
  with_server(() => {
    figure: Str? = each("101", "-1", "null", none)
    reply = Valley().mill_sends_battery(figure)
    expect reply.status() == 200 and reply.int_at("slots.size") == 8
    for is_restarted in [false, true] {
      if is_restarted { start([]) }
      expect is_in_flood_path("town") and listed_battery() == "null"
      expect shown("mill").json_at("radio.latest.battery_percent") == "null"
    }
  })
}

// A garbled figure may well be too large for 64 bits.
test "any whole number will do as a battery figure, and only a percentage is kept" (
  leading: i16,
  zeros: Digits,
  has_point: Bool,
) {
  with_server(() => {
    valley = Valley()
    huge = if leading == 0 { "0" } else { "{leading}{"0".repeat(zeros)}" }
    for digits in ["{leading % 103}", huge] {
      reply = valley.mill_sends_battery(digits + if has_point { ".0" } else { "" })
      expect reply.status() == 200 and reply.int_at("slots.size") == 8 and is_in_flood_path("town")
      is_percentage = digits.to_int() is some(percent) and 0 <= percent <= 100
      expect listed_battery() == if is_percentage { digits } else { "null" }
    }
  })
}

test "a battery figure that isn't a whole number is refused, and nothing is saved" {
  with_server(() => {
    valley = Valley()
    for figure in [
      `"full"`,
      `"80"`,
      "80.5",
      "101.5",
      "80.00",
      "1.0e1",
      "8e1",
      "true",
      "[]",
      "\{\}",
    ] {
      refusal = valley.mill_sends_battery(figure)
      expect refusal.status() == 400 and refusal.text_at("field") == "battery_percent"
    }

    expect listed_readings().is_empty() and are_calm(["mill", "town"])
  })
}

test "an unknown battery doesn't count as low" {
  with_server(() => {
    var radios = chain(["mill", "town"], 300)
    wait(3h)
    radios[1].battery_percent = 10
    expect radios[1].call() == 2 and shown("town").int_at("radio.wanted_pace") == 2
    body = `{"level_mm":1000,"battery_percent":null,"following":2}`
    expect radios[1].client.post("/check-ins", body).status() == 200
    expect shown("town").int_at("radio.wanted_pace") == 4
  })
}
