// The folder that holds the tickets.
import server/scenarios { main_host, send_sigterm, start }
import ./main
import ./shop { boots, clerk, enter_code, open, refusal, refused_start, with_shop }

with scenarios

test "with DATA_THERE, a folder that's missing stops the service, and isn't made" {
  scenarios.run(main.main, autostart: false, () => {
    staff = "COUNTER_TOKENS=ann:ann-0123456789abcdef COBBLER_TOKENS=cy:cy-0123456789abcdef"
    expect refused_start("DATA_THERE=1 {staff}").contains("DATA_THERE")
  })
}

test "in a copy of a stopped shop's folder, a used code stays used and another still works" {
  with_shop(() => {
    (collected, ready) = (open(boots()), open(boots()))
    for slip in [collected, ready] { slip.repair([1, 2]) }
    expect enter_code(clerk(), collected.code).status() == 200

    send_sigterm()
    main_host().edit_disk(disk => {
      for path, contents in copy disk.files {
        disk.files[path.replace("data/", "copied/")] = contents
      }
    })

    start(["DATA=copied", "DATA_THERE=1"])
    expect refusal(enter_code(clerk(), collected.code)) == "409 code_used"
    expect enter_code(clerk(), ready.code).json_at("total") == "84.50"
  })
}
