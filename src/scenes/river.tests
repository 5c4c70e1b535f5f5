// Scenes about adding and removing gauges and reaches.
import tasks
import server/scenarios { anonymous, kill, start }
import /src/main { with_server }
import ./helpers/api { add_gauges, forecaster, hydrologist, install, link, shown, switch_off }
import ./helpers/radio { FieldRadio }

with scenarios

test "a gauge survives a crash" {
  with_server(() => {
    added = hydrologist().put("/gauges/mill", `{}`)
    expect added.status() == 201 and added.int_at("rise_mm") == 300
    kill()
    start([])
    expect hydrologist().put("/gauges/mill", `{"rise_mm":50}`).status() == 200
  })
}

test "only a hydrologist adds a gauge, and only a sensible one" {
  with_server(() => {
    expect anonymous().put("/gauges/mill", `{}`).status() == 401
    expect forecaster().put("/gauges/mill", `{}`).status() == 403
    expect hydrologist().put("/gauges/mill", `{"rise_mm":0}`).status() == 400
    expect hydrologist().put("/gauges/Mill", `{}`).status() == 404
  })
}

test "a caller with no token may check the server's health, but not see the gauges" {
  with_server(() => {
    health = anonymous().get("/healthz")
    expect health.status() == 200 and health.body == "ok"
    expect anonymous().get("/gauges").status() == 401
  })
}

test "a name, a rise and a travel time are accepted up to their limits" {
  with_server(() => {
    expect hydrologist().put("/gauges/{"a".repeat(64)}", `{}`).status() == 201
    expect hydrologist().put("/gauges/{"a".repeat(65)}", `{}`).status() == 404

    add_gauges(["mill", "town"])
    expect hydrologist().put("/gauges/mill", `{"rise_mm":100000}`).status() == 200
    expect hydrologist().put("/gauges/mill", `{"rise_mm":100001}`).status() == 400
    expect link("mill", "town", 43_200) == 201 and link("mill", "town", 43_201) == 400
  })
}

test "reaches join gauges, and never in a loop" {
  with_server(() => {
    add_gauges(["a", "b", "c"])
    expect link("a", "b", 60) == 201 and link("b", "c", 60) == 201 and link("a", "b", 90) == 200
    expect link("c", "a", 60) == 409 and link("a", "a", 60) == 409
    expect link("a", "nowhere", 60) == 404 and link("a", "c", 0) == 400

    listed = forecaster().get("/reaches")
    expect listed.int_at("reaches.size") == 2
    expect listed.json_at("reaches.0") == `{"from":"a","to":"b","travel_minutes":90}`

    expect hydrologist().delete("/reaches/b/c").status() == 204
    expect hydrologist().delete("/reaches/b/c").status() == 404
    expect link("c", "a", 60) == 201
  })
}

test "two reaches that are added at once can't make a loop" {
  with_server(() => {
    names = ["a", "b"]
    add_gauges(names)
    statuses = simulate(only: [], () => tasks.map_index(2, i => link(names[i], names[1 - i], 60)))
    expect statuses.sorted() == [201, 409]
  })
}

test "only a gauge that isn't in use can be removed" {
  with_server(() => {
    add_gauges(["typo", "upper", "lower", "fitted", "retired"])
    expect link("upper", "lower", 60) == 201 and install("fitted").status() == 201
    expect FieldRadio("retired").send().status() == 200 and switch_off("retired") == 204
    for name in ["upper", "lower", "fitted", "retired"] {
      expect hydrologist().delete("/gauges/{name}").text_at("error") == "in_use"
    }

    expect hydrologist().delete("/gauges/typo").status() == 204 and shown("typo").status() == 404
    expect forecaster().get("/gauges").int_at("gauges.size") == 4
  })
}
