// Starting and stopping the server, and its options. The other scenes are in scenes/, by subject.
import net
import server/scenarios { checkpoint, run_command, send_sigterm, udp_connect_to }
import ./scenes/helpers { Crowd, addresses, ask, send, send_crowds, with_server }

with scenarios

test "the window can be from a second to an hour" {
  (window, shown) = each(("1s", "1s"), ("1h", "3600s"))
  with_server("--window {window}", () => {
    expect ask("why") == "last {shown}: no viewers\nrest: no viewers\nend\n"
  })
}

test "a window needn't be whole seconds, and a share of 28.75% is rounded up" {
  with_server("--window 90500ms", () => {
    send_crowds([Crowd { size: 8, stalled: 2.875 }])
    expect ask("why").lines()[0] == "last 90.5s: 8 viewers, 8 affected, stalled 23 of 80 s (28.8%)"
  })
}

test "reports reach the address that's printed, even if the system chose the port" {
  scenarios.run(main, autostart: false, () => {
    since = checkpoint()
    scenarios.start(["--reports", "127.0.0.1:{each(9000, 0)}", "--staff", "127.0.0.1:8090"])
    output = since.output()
    printed =
      output.cut(',').0.strip_prefix("reports on 127.0.0.1:")?.to_int() else panic("no port")
    expect printed != 0
    udp_connect_to("player", net.Port.of(printed) else panic("not a port"))
    send("report ann 1 north edge-1 tv 720p 10 0 0")
    expect ask("status").starts_with("streams=1 ")
  })
}

test "a server whose address is taken exits with 1" {
  with_server(() => {
    (reports, staff) = each((9000, 8091), (9001, 8090))
    expect run_command("--reports 127.0.0.1:{reports} --staff 127.0.0.1:{staff}").exit_code == 1
  })
}

test "a server whose socket for reports fails exits with 1, and doesn't go on without them" {
  scenarios.run(main, autostart: false, () => {
    Udp.receive.answer_next(:closed)
    stopped = run_command(addresses)
    expect stopped.exit_code == 1 and stopped.stderr.contains("the socket for reports failed")
  })
}

test "an option that's out of range is refused" {
  scenarios.run(main, autostart: false, () => {
    option =
      each("--min-audience 0", "--window 0s", "--window 999ms", "--window 3601s", "--window 2h")
    expect run_command("{addresses} {option}").exit_code == 2
  })
}

test "a shutdown doesn't wait for idle staff" {
  with_server(() => {
    _ = ask("status")
    since = checkpoint()
    send_sigterm()
    expect since.exit_codes() == [0] and checkpoint().at - since.at < 1000
  })
}
