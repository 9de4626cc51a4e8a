// Who works here. Each person signs in with a token that the shop's owner has given them.
import error
import json
import settings
import server/auth
import server/config
import server/http { Input, Query, SignedIn }
import server/verbs
import ./inputs { SentQuery }

// These aren't ranks: neither role may do the other's work.
pub const counter_role = 1
pub const cobbler_role = 2

const min_token_size = 16

pub type Roster { counter: config.Tokens, cobblers: config.Tokens }

pub fn Roster.from_settings() -> Roster {
  counter = read_staff_list("COUNTER_TOKENS")
  cobblers = read_staff_list("COBBLER_TOKENS")
  if counter.overlaps(cobblers) {
    fail config.invalid("COBBLER_TOKENS", "it shares a token with COUNTER_TOKENS")
  }

  Roster { counter, cobblers }
}

// The library only warns of a short token, and keeps just the hashes. So once it has accepted the
// list, this reads it again to measure them.
fn read_staff_list(setting: Literal) -> config.Tokens {
  tokens = config.tokens_from_env(setting)
  written = settings.secret(setting) else panic("the library has just read this setting")
  if tokens_in(written.expose()).any(token => token.size < min_token_size) {
    fail config.invalid(setting, "each token needs at least {min_token_size} bytes")
  }

  tokens
}

// A valid list is a JSON object from tokens to names, or else `name:token,name:token`.
fn tokens_in(list: Str) -> List<Text> {
  if json.try_decode<Map<Text, Text>>(list) is some(names) { return names.keys() }
  list.split(',').map(entry => entry.cut(':').1 else panic("a valid entry has a token"))
}

pub fn Roster.sign_in(self, request: http.SignInRequest) -> auth.SignIn<Text> {
  if auth.verify_token(request.bearer(), @counter) is some(clerk) {
    return auth.by_proof(clerk, counter_role)
  }

  auth.by_proof(auth.verify_token(request.bearer(), @cobblers), cobbler_role)
}

// A handler's first parameter is one of these three callers. It says who may call the route, and
// its Q says which query the route takes, as in `Clerk<NoQuery>`. The query is read here so that
// its refusal comes after a 403, and before any for a handler's other inputs.

// Anyone who works here.
pub check AnyStaff<Q> { pub query: Q }

pub AnyStaff<Q: Query + Input + Owned> is verbs.Caller<Text> {
  checks = []

  // It turns nobody away, and fails only for a bad query. So it needn't run ahead of a body, and a
  // 413 for one that's too large comes first.
  never_refuses = true

  fn admit(
    take _by: SignedIn<Text>,
    sent: SentQuery<Q>,
    edit _tx: verbs.NoDatabase,
  ) -> AnyStaff<Q> {
    AnyStaff { query: sent.read() }
  }
}

// One of the counter staff.
pub check Clerk<Q> { pub caller: SignedIn<Text>, pub query: Q }

pub Clerk<Q: Query + Input + Owned> is verbs.Caller<Text> {
  checks = ["counter"]

  fn admit(take by: SignedIn<Text>, sent: SentQuery<Q>, edit _tx: verbs.NoDatabase) -> Clerk<Q> {
    if by.role != counter_role { fail error.forbidden("Only counter staff may do that.") }
    Clerk { caller: by, query: sent.read() }
  }
}

pub check Cobbler<Q> { pub caller: SignedIn<Text>, pub query: Q }

pub Cobbler<Q: Query + Input + Owned> is verbs.Caller<Text> {
  checks = ["cobbler"]

  fn admit(take by: SignedIn<Text>, sent: SentQuery<Q>, edit _tx: verbs.NoDatabase) -> Cobbler<Q> {
    if by.role != cobbler_role { fail error.forbidden("Only cobblers may do that.") }
    Cobbler { caller: by, query: sent.read() }
  }
}
