// Who is calling, and what they may do. Hydrologists describe the river, forecasters only read, and
// a radio only reports for its own gauge.
import codec
import error
import settings
import server/auth
import server/config
import server/http
import server/verbs
import ./gauge { Name }
import ./state { database, State }

const radio_role = 0
const forecaster_role = 1
const hydrologist_role = 2

// A hydrologist may do all that a forecaster may.
pub type Forecaster = verbs.HasRole<Text, forecaster_role>
pub type Hydrologist = verbs.HasRole<Text, hydrologist_role>

pub check RadioCaller { pub caller: http.SignedIn<Text> }

pub RadioCaller is verbs.Caller<Text> {
  checks = ["radio"]
  fn admit(take by: http.SignedIn<Text>, _given: (), edit _tx: verbs.NoDatabase) -> RadioCaller {
    if by.role != radio_role { fail error.forbidden() }
    RadioCaller { caller: by }
  }
}

// Call this in a change, where `State.check_caller` has made sure that the radio is still there.
pub fn RadioCaller.gauge_name(self, state: State) -> Name {
  (name, _) = state.gauges.find(it => it.radio, @caller.id) else panic("the radio has a gauge")
  name
}

pub type People { hydrologists: config.Tokens, forecasters: config.Tokens }

pub fn people_from_env() -> People {
  People {
    hydrologists: config.tokens_from_env("HYDROLOGIST_TOKENS"),
    forecasters: if settings.has("FORECASTER_TOKENS") {
      config.tokens_from_env("FORECASTER_TOKENS")
    } else {
      config.empty_tokens()
    },
  }
}

pub fn sign_in(people: People, request: http.SignInRequest) -> auth.SignIn<Text> {
  if auth.verify_token(request.bearer(), people.hydrologists) is some(proof) {
    return auth.by_proof(proof, hydrologist_role)
  }

  if auth.verify_token(request.bearer(), people.forecasters) is some(proof) {
    return auth.by_proof(proof, forecaster_role)
  }

  auth.by_hash(request.bearer(), hash => {
    (_, gauge) =
      database.state().gauges.find(it => it.token_hash, codec.hex(hash)) else return :unknown
    radio = gauge.radio else panic("only a radio has a token")
    :found(radio.id, radio_role)
  })
}
