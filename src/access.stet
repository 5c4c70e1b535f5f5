// Who is calling, and what they may do. Hydrologists describe the river, and forecasters only read.
import settings
import server/auth
import server/config
import server/http
import server/verbs

const forecaster_role = 1
const hydrologist_role = 2

// A hydrologist may do all that a forecaster may.
pub type Forecaster = verbs.HasRole<Text, forecaster_role>
pub type Hydrologist = verbs.HasRole<Text, hydrologist_role>

pub type People { hydrologists: config.Tokens, forecasters: config.Tokens }

pub fn people_from_env() -> People {
  People {
    hydrologists: config.tokens_from_env("HYDROLOGIST_TOKENS"),
    forecasters: if settings.has("FORECASTER_TOKENS") {
      config.tokens_from_env("FORECASTER_TOKENS")
    } else {
      config.empty_tokens()
    },
  }
}

pub fn sign_in(people: People, request: http.SignInRequest) -> auth.SignIn<Text> {
  if auth.verify_token(request.bearer(), people.hydrologists) is some(proof) {
    return auth.by_proof(proof, hydrologist_role)
  }

  auth.by_proof(auth.verify_token(request.bearer(), people.forecasters), forecaster_role)
}
