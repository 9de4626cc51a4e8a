import server/scenarios { anonymous, main_host, start, start_command }
import ./main

with scenarios

// Starts the service with these settings, which it has to refuse, and returns what it printed.
fn refused_start(settings: Str) -> Text {
  service = start_command("PORT=8090 DATA=data {settings}")
  expect service.wait_for_exit(5s) == 2
  expect main_host().edit_disk(disk => disk.files.is_empty() and not disk.folders.has("data"))
  service.stdout() + service.stderr()
}

fn signs_in(token: Str) -> Bool {
  anonymous().with_header("authorization", "Bearer {token}").get("/tickets").status() == 200
}

test "a staff entry that's written backwards stops the service, which shows neither half" {
  scenarios.run(main.main, autostart: false, () => {
    token = "0123456789abcdef0123456789abcdef"
    printed = refused_start("COUNTER_TOKENS={token}:anna COBBLER_TOKENS=cy:cy-0123456789abcdef")
    expect printed.contains("COUNTER_TOKENS")
    expect not printed.contains(token) and not printed.contains("anna")
  })
}

test "a second cobbler's token needs 16 bytes" {
  scenarios.run(main.main, autostart: false, () => {
    clerks = "COUNTER_TOKENS=ann:ann-0123456789abcdef"
    cobblers = "COBBLER_TOKENS=cy:cy-0123456789abcdef,di:0123456789abcde"
    expect refused_start("{clerks} {cobblers}").contains("COBBLER_TOKENS")

    start([clerks, "{cobblers}f"])
    expect signs_in("0123456789abcdef")
  })
}
