// A scene runs the real server on a simulated network, disk and clock. This file has the ways to
// start one, and the two tests that try every route. The others are in scenes/, in a file for each
// subject, and what they share is in scenes/helpers/.
import server/access_test { Customer }
import server/request_search
import server/scenarios
import ./scenes/helpers/api {
  add_gauges, forecaster, hydrologist, install, put_strike, set_channel, swap_radio, switch_off,
}
import ./scenes/helpers/radio { chain, FieldRadio }

with scenarios

pub const hydrologist_token = "hana-0123456789abcdef"
pub const colleague_token = "hugo-0123456789abcdef"
pub const forecaster_token = "finn-0123456789abcdef"

const tokens: List<Str> = [
  "HYDROLOGIST_TOKENS=hana:{hydrologist_token},hugo:{colleague_token}",
  "FORECASTER_TOKENS=finn:{forecaster_token}",
]

pub fn with_server(scene: fn()) { scenarios.run(main, settings: tokens, scene) }

pub fn with_saved_data(data: [(Str, [u8])], scene: fn()) {
  paths = data.map(((name, _)) => "data/{name}")
  files = List.filled_by(paths.size, i => (paths[i][..], data[i].1))
  scenarios.run(main, settings: tokens, files: files, scene)
}

pub type OldRelease = before_lost_gauges | before_strikes

// Each time that the server starts, its data is first made to look as if that release had saved it.
pub fn with_data_as_from(release: OldRelease, scene: fn()) {
  scenarios.run(() => main_on_data_from(release), settings: tokens, scene)
}

fn main_on_data_from(release: OldRelease) -> u8 {
  forget_what_it_lacked(release) catch e { panic("the store didn't open: {e}") }
  main()
}

fn forget_what_it_lacked(release: OldRelease) {
  with saved_state.Store = saved_state_disk.open(database) {
    database.change(rules.no_caller(), (state, _) => match release {
      :before_lost_gauges => for name in state.gauges.all().keys() {
        _ = state.gauges.update(name, gauge => { gauge.is_rising = none })
      }
      :before_strikes => for key in state.readings.all().keys() {
        _ = state.readings.update(key, reading => { reading.terms = none })
        _ = state.gauges.update(key.0, gauge => { gauge.inherited = none })
      }
    })
  }
}

// Everyone shares one river, so these "customers" are just two stretches of it.
fn set_up_stretch(name: Str) -> Customer {
  (upper, lower, spare) = ("{name}-upper", "{name}-lower", "{name}-spare")
  expect set_channel(40, 90) == 200
  var radios = chain([upper, lower], 60)
  add_gauges([spare])
  expect install(spare).status() == 201 and switch_off(spare) == 204
  var id = FieldRadio(spare).id
  for is_off in [true, false] { id = swap_radio(spare, id, is_off).text_at("id") }
  _ = radios[0].see_rise()
  expect put_strike(upper, "ice", Clock.now() + 1m, none).status() == 201
  Customer {
    people: [hydrologist(), forecaster(), radios[0].client],
    refused: [
      (hydrologist(), "POST /check-ins"),
      (forecaster(), "POST PUT PATCH DELETE /*"),
      (radios[0].client, "/* except /check-ins /healthz"),
    ],
  }
}

test "each route refuses the roles that it isn't for" {
  set_time_limit(5m)
  access_test.run(with_server, set_up_stretch, [:shared("/*")])
}

test "no sequence of requests breaks a rule or panics" (seed: request_search.Seed) {
  request_search.run(with_server, seed, set_up_stretch)
}
