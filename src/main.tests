// These tests run the real server on a simulated network, disk and clock.
import json
import tasks
import server/scenarios { TestClient, anonymous, as_user, kill, start }

with scenarios

const hydrologist_token = "hana-0123456789abcdef"
const forecaster_token = "finn-0123456789abcdef"

fn with_server(scene: fn()) {
  scenarios.run(
    main,
    settings: [
      "HYDROLOGIST_TOKENS=hana:{hydrologist_token}",
      "FORECASTER_TOKENS=finn:{forecaster_token}",
    ],
    scene,
  )
}

fn with_token(name: Str, token: Str) -> TestClient {
  as_user(name).with_header("authorization", "Bearer {token}")
}

fn hydrologist() -> TestClient { with_token("hana", hydrologist_token) }
fn forecaster() -> TestClient { with_token("finn", forecaster_token) }

test "a gauge survives a crash" {
  with_server(() => {
    added = hydrologist().put("/gauges/mill", `{}`)
    expect added.status() == 201 and added.int_at("rise_mm") == 300
    kill()
    start([])
    expect hydrologist().put("/gauges/mill", `{"rise_mm":50}`).status() == 200
  })
}

test "only a hydrologist adds a gauge, and only a sensible one" {
  with_server(() => {
    expect anonymous().put("/gauges/mill", `{}`).status() == 401
    expect forecaster().put("/gauges/mill", `{}`).status() == 403
    expect hydrologist().put("/gauges/mill", `{"rise_mm":0}`).status() == 400
    expect hydrologist().put("/gauges/Mill", `{}`).status() == 404
  })
}

fn add_gauges(names: [Str]) {
  for name in names {
    expect hydrologist().put("/gauges/{name}", `{}`).status() == 201
  }
}

fn link(from: Str, to: Str, minutes: Int) -> Int {
  body = json.object().put("travel_minutes", minutes).finish()
  hydrologist().put("/reaches/{from}/{to}", body).status()
}

test "reaches join gauges, and never in a loop" {
  with_server(() => {
    add_gauges(["a", "b", "c"])
    expect link("a", "b", 60) == 201 and link("b", "c", 60) == 201 and link("a", "b", 90) == 200
    expect link("c", "a", 60) == 409 and link("a", "a", 60) == 409
    expect link("a", "nowhere", 60) == 404 and link("a", "c", 0) == 400

    listed = forecaster().get("/reaches")
    expect listed.int_at("reaches.size") == 2
    expect listed.json_at("reaches.0") == `{"from":"a","to":"b","travel_minutes":90}`

    expect hydrologist().delete("/reaches/b/c").status() == 204
    expect hydrologist().delete("/reaches/b/c").status() == 404
    expect link("c", "a", 60) == 201
  })
}

test "two reaches that are added at once can't make a loop" {
  with_server(() => {
    names = ["a", "b"]
    add_gauges(names)
    statuses = simulate(only: [], () => tasks.map_index(2, i => link(names[i], names[1 - i], 60)))
    expect statuses.sorted() == [201, 409]
  })
}
