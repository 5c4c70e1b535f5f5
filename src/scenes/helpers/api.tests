// The requests that people make in a scene, and what they read back.
import json
import time
import server/scenarios { Reply, TestClient, as_user }
import /src/main { colleague_token, forecaster_token, hydrologist_token }
import ./week { parse_time, set_clock }

// Callers

pub fn with_token(name: Str, token: Str) -> TestClient {
  as_user(name).with_header("authorization", "Bearer {token}")
}

pub fn hydrologist() -> TestClient { with_token("hana", hydrologist_token) }
pub fn colleague() -> TestClient { with_token("hugo", colleague_token) }
pub fn forecaster() -> TestClient { with_token("finn", forecaster_token) }

// Gauges and reaches

pub const with_flood_level = `{"flood_level_mm":2500}`

pub fn add_gauges(names: [Str], thresholds: Str = `{}`) {
  for name in names {
    expect hydrologist().put("/gauges/{name}", thresholds).status() == 201
  }
}

pub fn link(from: Str, to: Str, minutes: Int) -> Int {
  body = json.object().put("travel_minutes", minutes).finish()
  hydrologist().put("/reaches/{from}/{to}", body).status()
}

pub fn shown(name: Str) -> Reply { forecaster().get("/gauges/{name}") }

// The channel and its radios

pub fn set_channel(slot_count: Int, slot_seconds: Int) -> Int {
  body = json.object().put("slot_count", slot_count).put("slot_seconds", slot_seconds).finish()
  hydrologist().put("/channel", body).status()
}

pub fn free_slots() -> Int { forecaster().get("/channel").int_at("free_slots") }

pub fn install(name: Str) -> Reply { hydrologist().post("/gauges/{name}/radio", "") }

pub fn radio_id(name: Str) -> Text { shown(name).text_at("radio.id") }

pub fn confirm_off(name: Str, id: Str) -> Reply {
  hydrologist().delete("/gauges/{name}/radio/{id}?is_off=true")
}

// Confirms that the gauge's present radio is off.
pub fn switch_off(name: Str) -> Int { confirm_off(name, radio_id(name)).status() }

// Moves the clock to each time in turn. The gauge's radio has to be silent at just the second.
pub fn falls_silent_between(name: Str, earlier: Moment, later: Moment) -> Bool {
  shown_as_silent = [earlier, later].map(moment => {
    set_clock(moment)
    shown(name).json_at("radio.is_silent")
  })

  shown_as_silent == ["false", "true"]
}

pub fn swap_path(name: Str, id: Str, is_off: Bool) -> Text {
  "/gauges/{name}/radio/{id}/swap" + if is_off { "?is_off=true" } else { "" }
}

pub fn swap_radio(name: Str, id: Str, is_off: Bool) -> Reply {
  hydrologist().post(swap_path(name, id, is_off), "")
}

pub fn swapped_out(name: Str) -> List<Text> {
  view = shown(name)
  List.filled_by(view.int_at("swapped_out.size"), i => view.text_at("swapped_out.{i}"))
}

// Readings, rises and floods

// The mill's readings as they're listed, oldest first.
pub fn listed_readings() -> List<(Moment, Bool)> {
  reply = forecaster().get("/gauges/mill/readings")
  newest_first = List.filled_by(
    reply.int_at("readings.size"),
    i => (
      parse_time(reply.text_at("readings.{i}.at")),
      reply.json_at("readings.{i}.is_struck") == "true",
    ),
  )

  newest_first.reversed()
}

pub fn latest_reading_at(name: Str) -> Moment { parse_time(shown(name).text_at("radio.latest.at")) }

// Rises and floods are compared to the second, since a call may take a millisecond to reach the
// store.
fn second_of(text: Str) -> Moment { parse_time(text).round_down(1s) }

// Each rise's source, when it began, its `until`, and whether its gauge is lost in it.
pub fn listed_rises() -> List<(Text, Moment, Moment, Bool)> {
  reply = forecaster().get("/rises")
  List.filled_by(
    reply.int_at("rises.size"),
    i => (
      reply.text_at("rises.{i}.source"),
      second_of(reply.text_at("rises.{i}.began")),
      second_of(reply.text_at("rises.{i}.until")),
      reply.json_at("rises.{i}.is_lost") == "true",
    ),
  )
}

pub fn is_in_flood_path(name: Str) -> Bool { shown(name).json_at("flood") != "null" }

pub fn are_calm(names: [Str]) -> Bool {
  names.all(name => shown(name).text_at("urgency") == "calm")
}

// When the gauge's flood arrives and when it clears.
pub fn flood_at(name: Str) -> (Moment, Moment) {
  view = shown(name)
  (second_of(view.text_at("flood.arrives")), second_of(view.text_at("flood.clears")))
}

// Strikes

pub fn strike_body(from: Moment, through: Moment?, reason: Str = "bad sensor") -> Text {
  body = json.object().put("from", time.format(from)).put("reason", reason)
  if through is some(end) { body.put("through", time.format(end)).finish() } else { body.finish() }
}

pub fn put_strike(name: Str, label: Str, from: Moment, through: Moment?) -> Reply {
  hydrologist().put("/gauges/{name}/strikes/{label}", strike_body(from, through))
}

pub fn strike_mill(label: Str, from: Moment, through: Moment?) -> Int {
  put_strike("mill", label, from, through).status()
}

pub fn undo_strike(name: Str, label: Str) -> Int {
  hydrologist().delete("/gauges/{name}/strikes/{label}").status()
}

// The mill's strikes, in the order that they're listed.
pub fn strike_labels() -> List<Text> {
  reply = forecaster().get("/gauges/mill/strikes")
  List.filled_by(reply.int_at("strikes.size"), i => reply.text_at("strikes.{i}.label"))
}
