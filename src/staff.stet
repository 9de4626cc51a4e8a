// Who works here. Each person signs in with a token that the shop's owner has given them.
import error
import server/auth
import server/config
import server/http { SignedIn }
import server/verbs

// These aren't ranks: neither role may do the other's work.
pub const counter_role = 1
pub const cobbler_role = 2

pub type Roster { counter: config.Tokens, cobblers: config.Tokens }

pub fn Roster.from_settings() -> Roster {
  counter = config.tokens_from_env("COUNTER_TOKENS")
  cobblers = config.tokens_from_env("COBBLER_TOKENS")
  if counter.overlaps(cobblers) {
    fail config.invalid("COBBLER_TOKENS", "it shares a token with COUNTER_TOKENS")
  }

  Roster { counter, cobblers }
}

pub fn Roster.sign_in(self, request: http.SignInRequest) -> auth.SignIn<Text> {
  if auth.verify_token(request.bearer(), @counter) is some(clerk) {
    return auth.by_proof(clerk, counter_role)
  }

  auth.by_proof(auth.verify_token(request.bearer(), @cobblers), cobbler_role)
}

// A handler that takes a Clerk runs only for counter staff.
pub check Clerk { pub caller: SignedIn<Text> }

pub Clerk is verbs.Caller<Text> {
  checks = ["counter"]

  fn admit(take by: SignedIn<Text>, _given: (), edit _tx: verbs.NoDatabase) -> Clerk {
    if by.role != counter_role { fail error.forbidden("Only counter staff may do that.") }
    Clerk { caller: by }
  }
}

// A handler that takes a Cobbler runs only for cobblers.
pub check Cobbler { pub caller: SignedIn<Text> }

pub Cobbler is verbs.Caller<Text> {
  checks = ["cobbler"]

  fn admit(take by: SignedIn<Text>, _given: (), edit _tx: verbs.NoDatabase) -> Cobbler {
    if by.role != cobbler_role { fail error.forbidden("Only cobblers may do that.") }
    Cobbler { caller: by }
  }
}
