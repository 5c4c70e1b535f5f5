// Scenes about data that earlier releases saved.
import server/scenarios { start }
import /src/main { with_data_as_from, with_saved_data }
import ./helpers/api {
  falls_silent_between, flood_at, forecaster, install, latest_reading_at, listed_rises, put_strike,
  radio_id, strike_labels, strike_mill, swap_radio, swapped_out, switch_off, undo_strike,
  with_token,
}
import ./helpers/valley { Valley }
import ./helpers/week { friday, monday, set_clock, wednesday }

with scenarios

// The release before swaps wrote these. They have the valley's two radios, and one reading.
const data_before_swaps = embed "../../test/before_swaps/"

// The release before baselines wrote these. The valley's mill reported 1000, 1280 and 1560 on
// Monday at 00:00, 02:00 and 04:00. A weir with no reaches reported 1000 on the Friday before at
// 04:00, and 1300 on Monday at 04:00, when a spare was also loaded for a ford.
const data_before_baselines = embed "../../test/before_baselines/"
const saved_mill_token = "d008dce87a116cb5bee7b2d88dcbfafe"

test "a gauge whose last reading is from before lost gauges can be lost too" {
  with_data_as_from(:before_lost_gauges, () => {
    has_fallen = each(false, true)
    radio_is = each("silent", "off", "replaced")
    var valley = Valley()
    valley.mill_reports(2_600, monday(12h))
    if has_fallen { valley.mill_reports(1_000, monday(13h)) }
    if radio_is != "silent" { expect switch_off("mill") == 204 }
    if radio_is == "replaced" { expect install("mill").status() == 201 }

    start([])
    valley.wait_until(monday(17h))
    expect flood_at("town") == (monday(17h), if has_fallen { monday(23h) } else { wednesday(23h) })
  })
}

test "a reading from before strikes can't be struck, and its rise stays" {
  with_data_as_from(:before_strikes, () => {
    var valley = Valley()
    valley.mill_reports(2_600, monday(12h))
    start([])
    times = valley.mill_reports_all([(0, 13h)])
    expect flood_at("town") == (monday(17h), monday(23h))

    refusal = put_strike("mill", "zero", times[0], times[1])
    expect refusal.status() == 409 and refusal.text_at("error") == "too_old"
    expect strike_labels().is_empty() and flood_at("town") == (monday(17h), monday(23h))

    expect strike_mill("zero", times[1], times[1]) == 201
    expect flood_at("town") == (monday(17h), wednesday(23h))
    expect undo_strike("mill", "zero") == 204 and flood_at("town") == (monday(17h), monday(23h))
  })
}

test "a radio from before swaps can be swapped" {
  with_saved_data(data_before_swaps, () => {
    expect swapped_out("mill").is_empty() and swapped_out("town").is_empty()
    swap = swap_radio("mill", radio_id("mill"), true)
    expect swap.status() == 201 and swap.json_at("slots") == "[0]"
    expect forecaster().get("/gauges/mill/readings").int_at("readings.0.level_mm") == 1_000
  })
}

test "readings from before baselines are judged again by the rule of their time" {
  with_saved_data(data_before_baselines, () => {
    set_clock(monday(4h + 5m))
    rises: List<(Text, Moment, Moment, Bool)> = [("weir", friday(4h) - 24h * 7, monday(4h), false)]
    expect listed_rises() == rises
    for name in ["mill", "weir"] {
      latest = latest_reading_at(name)
      expect put_strike(name, "latest", latest, latest).status() == 201
      expect listed_rises().is_empty() == (name == "weir")
      expect undo_strike(name, "latest") == 204 and listed_rises() == rises
    }
  })
}

test "a reading from before baselines can be a new one's baseline" {
  with_saved_data(data_before_baselines, () => {
    set_clock(monday(6h))
    body = `{"level_mm":1840,"battery_percent":90,"following":1}`
    expect with_token("mill", saved_mill_token).post("/check-ins", body).status() == 200
    expect listed_rises().last() == ("mill", monday(4h), monday(6h), false)
  })
}

test "a spare from before baselines is silent only once it has missed two calls" {
  with_saved_data(data_before_baselines, () => {
    expect falls_silent_between("ford", monday(6h + 29m), monday(6h + 31m))
    expect swapped_out("ford").size == 1
  })
}
