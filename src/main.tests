// These tests run the real server on a simulated network, disk and clock.
import server/scenarios { TestClient, anonymous, as_user, kill, start }

with scenarios

const hydrologist_token = "hana-0123456789abcdef"
const forecaster_token = "finn-0123456789abcdef"

fn with_server(scene: fn()) {
  scenarios.run(
    main,
    settings: [
      "HYDROLOGIST_TOKENS=hana:{hydrologist_token}",
      "FORECASTER_TOKENS=finn:{forecaster_token}",
    ],
    scene,
  )
}

fn with_token(name: Str, token: Str) -> TestClient {
  as_user(name).with_header("authorization", "Bearer {token}")
}

fn hydrologist() -> TestClient { with_token("hana", hydrologist_token) }
fn forecaster() -> TestClient { with_token("finn", forecaster_token) }

test "a gauge survives a crash" {
  with_server(() => {
    added = hydrologist().put("/gauges/mill", `{}`)
    expect added.status() == 201 and added.int_at("rise_mm") == 300
    kill()
    start([])
    expect hydrologist().put("/gauges/mill", `{"rise_mm":50}`).status() == 200
  })
}

test "only a hydrologist adds a gauge, and only a sensible one" {
  with_server(() => {
    expect anonymous().put("/gauges/mill", `{}`).status() == 401
    expect forecaster().put("/gauges/mill", `{}`).status() == 403
    expect hydrologist().put("/gauges/mill", `{"rise_mm":0}`).status() == 400
    expect hydrologist().put("/gauges/Mill", `{}`).status() == 404
  })
}
