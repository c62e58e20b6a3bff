// These tests run the real main on a simulated network and clock.
import server/scenarios { checkpoint, send_sigterm, udp_connect_to, wait, write_bytes }

with scenarios

fn with_server(scenario: fn()) {
  settings = ["--reports", "127.0.0.1:9000", "--staff", "127.0.0.1:8090"]
  scenarios.run(main, settings: settings, () => {
    udp_connect_to("player", 9000)
    scenario()
  })
}

// Sends a datagram, to which the server must never reply.
fn send(datagram: [u8], player: Str = "player") {
  expect write_bytes(player, datagram, 10ms).bytes().is_empty()
}

fn ask(command: Str, desk: Str = "desk") -> Text {
  write_bytes(desk, "{command}\n", 1s).bytes().utf8_lossy()
}

test "reports are counted, and broken datagrams do no harm" {
  with_server(() => {
    send("report ann 1 north edge-1 tv 720p 10 0 0")
    send([0xff, 0, 1])
    send("report {"x".repeat(5000)} 1 north edge-1 tv 720p 10 0 0")
    send("report ann 2 north edge-1 tv 720p 9 1 0")
    send("report ann 3 north edge-1 tv 480p 9 1 0")
    send("report ann 3 north edge-1 tv 480p 9 1 0")
    expect ask("status") == "streams=2 accepted=3 duplicate=1 malformed=2 no_room=0\n"
  })
}

test "a stream is forgotten once its last report has left the window" {
  with_server(() => {
    send("report ann 1 north edge-1 tv 720p 10 0 0")
    wait(290s)
    expect ask("status").starts_with("streams=1 ")
    wait(20s)
    expect ask("status").starts_with("streams=0 ")
  })
}

test "a line that isn't a command closes the connection" {
  with_server(() => {
    reply = write_bytes("desk", "{each("hello", "x".repeat(300))}\nstatus\n", 1s)
    expect reply.bytes().starts_with("error: ") and not reply.bytes().contains("streams=")
    expect reply.is_closed()
  })
}

test "a shutdown doesn't wait for idle staff" {
  with_server(() => {
    _ = ask("status")
    since = checkpoint()
    send_sigterm()
    expect since.exit_codes() == [0] and checkpoint().at - since.at < 1000
  })
}
