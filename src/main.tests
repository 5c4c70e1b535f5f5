// These tests run the real server on a simulated network, disk and clock.
import server/access_test { Customer }
import server/request_search
import server/scenarios { start }
import ./scenes/helpers/api {
  add_gauges, flood_at, forecaster, hydrologist, install, latest_reading_at, listed_rises,
  put_strike, radio_id, set_channel, shown, strike_labels, strike_mill, swap_radio, swapped_out,
  switch_off, undo_strike, with_token,
}
import ./scenes/helpers/radio { chain, FieldRadio }
import ./scenes/helpers/valley { Valley }
import ./scenes/helpers/week { friday, monday, set_clock, wednesday }

with scenarios

pub const hydrologist_token = "hana-0123456789abcdef"
pub const colleague_token = "hugo-0123456789abcdef"
pub const forecaster_token = "finn-0123456789abcdef"

const tokens: List<Str> = [
  "HYDROLOGIST_TOKENS=hana:{hydrologist_token},hugo:{colleague_token}",
  "FORECASTER_TOKENS=finn:{forecaster_token}",
]

pub fn with_server(scene: fn()) { scenarios.run(main, settings: tokens, scene) }

fn with_saved_data(data: [(Str, [u8])], scene: fn()) {
  paths = data.map(((name, _)) => "data/{name}")
  files = List.filled_by(paths.size, i => (paths[i][..], data[i].1))
  scenarios.run(main, settings: tokens, files: files, scene)
}

// The release before swaps wrote these. They have the valley's two radios, and one reading.
const data_before_swaps = embed "../test/before_swaps/"

test "a radio that an earlier release saved can be swapped" {
  with_saved_data(data_before_swaps, () => {
    expect swapped_out("mill").is_empty() and swapped_out("town").is_empty()
    swap = swap_radio("mill", radio_id("mill"), true)
    expect swap.status() == 201 and swap.json_at("slots") == "[0]"
    expect forecaster().get("/gauges/mill/readings").int_at("readings.0.level_mm") == 1_000
  })
}

// The release before baselines wrote these. The valley's mill reported 1000, 1280 and 1560 on
// Monday at 00:00, 02:00 and 04:00. A weir with no reaches reported 1000 on the Friday before at
// 04:00, and 1300 on Monday at 04:00, when a spare was also loaded for a ford.
const data_before_baselines = embed "../test/before_baselines/"
const saved_mill_token = "d008dce87a116cb5bee7b2d88dcbfafe"

test "readings that an earlier release saved are judged again by its rules" {
  with_saved_data(data_before_baselines, () => {
    set_clock(monday(4h + 5m))
    rises: List<(Text, Moment, Moment, Bool)> = [("weir", friday(4h) - 24h * 7, monday(4h), false)]
    expect listed_rises() == rises
    for name in ["mill", "weir"] {
      latest = latest_reading_at(name)
      expect put_strike(name, "latest", latest, latest).status() == 201
      expect listed_rises().is_empty() == (name == "weir")
      expect undo_strike(name, "latest") == 204 and listed_rises() == rises
    }
  })
}

test "a reading that an earlier release saved can be a new one's baseline" {
  with_saved_data(data_before_baselines, () => {
    set_clock(monday(6h))
    body = `{"level_mm":1840,"battery_percent":90,"following":1}`
    expect with_token("mill", saved_mill_token).post("/check-ins", body).status() == 200
    expect listed_rises().last() == ("mill", monday(4h), monday(6h), false)
  })
}

test "a spare that an earlier release loaded is silent only once it has missed two calls" {
  with_saved_data(data_before_baselines, () => {
    set_clock(monday(6h + 29m))
    expect swapped_out("ford").size == 1 and shown("ford").json_at("radio.is_silent") == "false"
    set_clock(monday(6h + 31m))
    expect shown("ford").json_at("radio.is_silent") == "true"
  })
}

type OldRelease = before_lost_gauges | before_strikes

// Each time that the server starts, its data is first made to look as if that release had saved it.
fn with_data_as_from(release: OldRelease, scene: fn()) {
  scenarios.run(() => main_on_data_from(release), settings: tokens, scene)
}

fn main_on_data_from(release: OldRelease) -> u8 {
  forget_what_it_lacked(release) catch e { panic("the store didn't open: {e}") }
  main()
}

fn forget_what_it_lacked(release: OldRelease) {
  with saved_state.Store = saved_state_disk.open(database) {
    database.change(rules.no_caller(), (state, _) => match release {
      :before_lost_gauges => for name in state.gauges.all().keys() {
        _ = state.gauges.update(name, gauge => { gauge.is_rising = none })
      }
      :before_strikes => for key in state.readings.all().keys() {
        _ = state.readings.update(key, reading => { reading.terms = none })
        _ = state.gauges.update(key.0, gauge => { gauge.inherited = none })
      }
    })
  }
}

test "a reading that an earlier release saved can't be struck, and its rise stays" {
  with_data_as_from(:before_strikes, () => {
    var valley = Valley()
    valley.mill_reports(2_600, monday(12h))
    start([])
    times = valley.mill_reports_all([(0, 13h)])
    expect flood_at("town") == (monday(17h), monday(23h))

    refusal = put_strike("mill", "zero", times[0], times[1])
    expect refusal.status() == 409 and refusal.text_at("error") == "too_old"
    expect strike_labels().is_empty() and flood_at("town") == (monday(17h), monday(23h))

    expect strike_mill("zero", times[1], times[1]) == 201
    expect flood_at("town") == (monday(17h), wednesday(23h))
    expect undo_strike("mill", "zero") == 204 and flood_at("town") == (monday(17h), monday(23h))
  })
}

test "a gauge whose last reading was saved by an earlier release can be lost too" {
  with_data_as_from(:before_lost_gauges, () => {
    has_fallen = each(false, true)
    radio_is = each("silent", "off", "replaced")
    var valley = Valley()
    valley.mill_reports(2_600, monday(12h))
    if has_fallen { valley.mill_reports(1_000, monday(13h)) }
    if radio_is != "silent" { expect switch_off("mill") == 204 }
    if radio_is == "replaced" { expect install("mill").status() == 201 }

    start([])
    valley.wait_until(monday(17h))
    expect flood_at("town") == (monday(17h), if has_fallen { monday(23h) } else { wednesday(23h) })
  })
}

// Everyone shares one river, so these "customers" are just two stretches of it.
fn set_up_stretch(name: Str) -> Customer {
  (upper, lower, spare) = ("{name}-upper", "{name}-lower", "{name}-spare")
  expect set_channel(40, 90) == 200
  var radios = chain([upper, lower], 60)
  add_gauges([spare])
  expect install(spare).status() == 201 and switch_off(spare) == 204
  var id = FieldRadio(spare).id
  for is_off in [true, false] { id = swap_radio(spare, id, is_off).text_at("id") }
  _ = radios[0].see_rise()
  expect put_strike(upper, "ice", Clock.now() + 1m, none).status() == 201
  Customer {
    people: [hydrologist(), forecaster(), radios[0].client],
    refused: [
      (hydrologist(), "POST /check-ins"),
      (forecaster(), "POST PUT PATCH DELETE /*"),
      (radios[0].client, "/* except /check-ins /healthz"),
    ],
  }
}

test "each route refuses the roles that it isn't for" {
  set_time_limit(5m)
  access_test.run(with_server, set_up_stretch, [:shared("/*")])
}

test "no sequence of requests breaks a rule or panics" (seed: request_search.Seed) {
  request_search.run(with_server, seed, set_up_stretch)
}
