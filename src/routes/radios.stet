// The routes that size the channel, and put radios on it or take them off.
import codec
import error
import format { Flat }
import json { Json }
import server/auth
import server/http { Request, Response }
import server/verbs { Verbs }
import /src/access { Forecaster, Hydrologist }
import /src/channel { Channel, SlotCount, SlotSeconds }
import /src/gauge { Name }
import /src/pacing { Instruction }
import /src/state { database, State }

pub fn add_routes(edit router: http.Router<Text>) {
  router.read("GET /channel", show_channel)
  router.write("PUT /channel", put_channel)
  router.write("POST /gauges/:name/radio", install)
  router.write("DELETE /gauges/:name/radio/:id", remove)
}

data ChannelView is Json { slot_count: Int, slot_seconds: Int, frame_seconds: Int, free_slots: Int }

fn channel_view(state: State) -> ChannelView {
  ChannelView {
    slot_count: state.channel.slot_count,
    slot_seconds: state.channel.slot_seconds,
    frame_seconds: state.channel.frame().seconds(),
    free_slots: state.free_slots().size,
  }
}

fn show_channel(_: Forecaster, request: Request) -> ChannelView {
  database.read(request, channel_view)
}

data NewChannel is Json { slot_count: SlotCount, slot_seconds: SlotSeconds }

fn put_channel(by: Hydrologist, request: Request, sent: NewChannel) -> Response {
  database.write(request, by.caller, (state, _) => {
    state.channel = Channel { slot_count: sent.slot_count, slot_seconds: sent.slot_seconds }
    http.json_of(200, channel_view(state))
  })
}

data Installed is Json { id: Text, instruction: Flat<Instruction> }

fn install(by: Hydrologist, request: Request, name: Name) -> Response {
  token = auth.new_token()
  response = database.write(request, by.caller, (state, tx) => {
    id = "radio:{tx.new_id()}"  // The prefix keeps it apart from people's names.
    instruction = pacing.install_radio(edit state, name, id, codec.hex(token.hash), tx.now)
    http.json_of(201, Installed { id, instruction: Flat(instruction) })
  })

  if response.status == 201 { response.with_token("token", token) } else { response }
}

data Removal is http.Query { is_off: Bool = false }

// A radio that's off can't confirm that it has released its slots, so the hydrologist has to. They
// name the radio, since the gauge may have another by the time that their word arrives.
fn remove(by: Hydrologist, request: Request, name: Name, id: Str, removal: Removal) -> Response {
  if not removal.is_off {
    fail error.bad_request("Confirm that the radio is off, with ?is_off=true.", code: "unconfirmed")
  }

  database.write(request, by.caller, (state, _) => {
    var gauge = error.found(state.gauges.get(name))
    if error.found(gauge.radio).id != id {
      fail error.conflict("The gauge has a different radio.", code: "other_radio")
    }

    gauge.confirmed_off = id
    gauge.radio = none
    state.gauges.put(name, gauge)
    http.empty(204)
  })
}
