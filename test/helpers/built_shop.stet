// What the scripts share: the built server, its staff and its JSON. A script is run in an empty
// folder, with the program's path in PROGRAM, a free port in PORT, and its address in URL.
import exec
import json { Json }
import settings
import web

pub type Money = Decimal(2)

pub data Quote is Json { shoes: Text, work: Text, price: Int }
pub data DropOff is Json { customer: Text, description: Text, shoes: Text, repairs: List<Quote> }
pub data Slip is Json { id: Text, claim_code: Text }
pub data Bill is Json { ticket: Text, total: Money }

// A pair with this many repairs at one price. All of its texts are `text`.
pub fn drop_off_of(text: Str, repair_count: Int = 1, price: Int = 1) -> DropOff {
  repairs = List.filled(repair_count, Quote { shoes: "pair", work: text, price })
  DropOff { customer: text, description: text, shoes: "pair", repairs }
}

// Runs the server, with Ann and Bo at the counter, and doesn't wait for it.
pub fn launch(
  cobblers: Setting = "cy:cy-0123456789abcdef",
  more_settings: [exec.EnvVar] = [],
) -> exec.Child {
  program = settings.program("PROGRAM") else panic("PROGRAM isn't set")
  staff: List<exec.EnvVar> = [
    exec.EnvVar {
      name: "COUNTER_TOKENS",
      value: "ann:ann-0123456789abcdef,bo:bo-0123456789abcdef",
    },
    exec.EnvVar { name: "COBBLER_TOKENS", value: cobblers },
  ]

  options = exec.Start {
    output: :pipe,
    overrides: exec.any_environment(),
    settings: staff + more_settings,
  }

  :started(server) = exec.start(program, options) else panic("the server didn't start")
  server
}

// The server prints a line once it's listening.
pub fn listens(server: exec.Child) -> Bool { Exec.stream(server, :output)?.next() is not none }

pub fn start(more_settings: [exec.EnvVar] = []) -> exec.Child {
  server = launch(more_settings: more_settings)
  if not listens(server) { panic("the server didn't listen") }
  server
}

pub fn stop_cleanly(server: exec.Child) {
  if exec.stop(server, :term, 10s) is not :exited(0) { panic("the server didn't stop cleanly") }
}

pub fn signed_in(name: Str) -> web.Client {
  url = settings.url("URL") else panic("URL isn't set")
  web.Client { site: web.site(url), auth: web.bearer_from_secret("{name}-0123456789abcdef", url) }
}

pub fn open(drop_off: DropOff) -> Slip {
  request = web.Request { method: "POST", body: :json(json.encode(drop_off)) }
  reply = signed_in("ann").request("/tickets", request)
  if reply.status != 201 { panic("a drop-off got {reply.status}") }
  json.decode<Slip>(reply.body)
}

// Has a cobbler take the shoes to the bench, do all their jobs, and move them on to `place`.
pub fn Slip.do_every_job(self, job_count: Int, place: Str) {
  cobbler = signed_in("cy")
  post = web.Request { method: "POST" }
  _ = cobbler.request("/tickets/{@id}/bench", post)
  for number in 1..=job_count {
    _ = cobbler.request("/tickets/{@id}/jobs/{number}/done", post)
  }

  _ = cobbler.request("/tickets/{@id}/{place}", post)
}
