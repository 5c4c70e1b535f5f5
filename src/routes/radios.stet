// The routes that size the channel, and put radios on it, swap them or take them off.
import codec
import error
import format { Flat }
import json { Json }
import server/auth
import server/http { Request, Response }
import server/verbs { Verbs }
import /src/access { Forecaster, Hydrologist }
import /src/channel { Channel, SlotCount, SlotSeconds }
import /src/gauge { Name }
import /src/pacing { Instruction }
import /src/state { database, State }

pub fn add_routes(edit router: http.Router<Text>) {
  router.read("GET /channel", show_channel)
  router.write("PUT /channel", put_channel)
  router.write("POST /gauges/:name/radio", install)
  router.write("POST /gauges/:name/radio/:id/swap", swap)
  router.write("DELETE /gauges/:name/radio/:id", remove)
}

data ChannelView is Json { slot_count: Int, slot_seconds: Int, frame_seconds: Int, free_slots: Int }

fn channel_view(state: State) -> ChannelView {
  ChannelView {
    slot_count: state.channel.slot_count,
    slot_seconds: state.channel.slot_seconds,
    frame_seconds: state.channel.frame().seconds(),
    free_slots: state.free_slots().size,
  }
}

fn show_channel(_: Forecaster, request: Request) -> ChannelView {
  database.read(request, channel_view)
}

data NewChannel is Json { slot_count: SlotCount, slot_seconds: SlotSeconds }

fn put_channel(by: Hydrologist, request: Request, sent: NewChannel) -> Response {
  database.write(request, by.caller, (state, _) => {
    state.channel = Channel { slot_count: sent.slot_count, slot_seconds: sent.slot_seconds }
    http.json_of(200, channel_view(state))
  })
}

data Installed is Json { id: Text, instruction: Flat<Instruction> }

// Makes an id and a token for a new radio. `fit` is given the id and the token's hash, and has to
// save the radio and return its first instruction.
fn issue_radio(
  by: Hydrologist,
  request: Request,
  fit: fn(edit State, Str, Str, Moment) -> Instruction fails error.Error,
) -> Response {
  token = auth.new_token()
  response = database.write(request, by.caller, (state, tx) => {
    id = "radio:{tx.new_id()}"  // The prefix keeps it apart from people's names.
    instruction = fit(edit state, id, codec.hex(token.hash), tx.now)
    http.json_of(201, Installed { id, instruction: Flat(instruction) })
  })

  if response.status == 201 { response.with_token("token", token) } else { response }
}

fn install(by: Hydrologist, request: Request, name: Name) -> Response {
  issue_radio(by, request, (state, id, token_hash, now) => {
    pacing.install_radio(edit state, name, id, token_hash, now)
  })
}

// A radio that's off can't confirm that it has released its slots, so the hydrologist has to.
data Confirmation is http.Query { is_off: Bool = false }

fn swap(by: Hydrologist, request: Request, name: Name, id: Str, said: Confirmation) -> Response {
  issue_radio(by, request, (state, new_id, token_hash, now) => {
    if said.is_off {
      pacing.swap_and_hand_over(edit state, name, id, new_id, token_hash, now)
    } else {
      pacing.swap_for_spare(edit state, name, id, new_id, token_hash, now)
    }
  })
}

fn remove(by: Hydrologist, request: Request, name: Name, id: Str, said: Confirmation) -> Response {
  if not said.is_off {
    fail error.bad_request("Confirm that the radio is off, with ?is_off=true.", code: "unconfirmed")
  }

  database.write(request, by.caller, (state, _) => {
    pacing.remove_radio(edit state, name, id)
    http.empty(204)
  })
}
