// The staff's commands and connections, alone and while others act.
import tasks
import server/scenarios { udp_connect_to, write_bytes }
import ./helpers { Crowd, ask, empty_surge, empty_why, send, send_periods, with_server }

with scenarios

test "a command can have spaces around it, and end in CR LF" {
  with_server(() => { expect ask(" status \r").starts_with("streams=0 ") })
}

test "a line may have 256 bytes before its line feed" {
  (size, reply) = each(
    (256, "streams=0 accepted=0 duplicate=0 malformed=0 no_room=0\n"),
    (257, "error: the line is too long\n"),
  )
  with_server(() => { expect ask("status".pad_end(size)) == reply })
}

test "a line that isn't a command closes the connection" {
  with_server(() => {
    reply = write_bytes("desk", "{each("hello", "x".repeat(300))}\nstatus\n", 1s)
    expect reply.bytes().starts_with("error: ") and not reply.bytes().contains("streams=")
    expect reply.is_closed()
  })
}

const span_error = "error: the span must be whole seconds, at least 1 and less than the window\n"

test "a bad span keeps the connection open, and an unknown command doesn't" {
  with_server(() => {
    for span in "0,300,60s,1.5,-1,+1,1_0,1 2,9223372036854775807,99999999999999999999999".split(
      ','
    ) {
      expect ask("surge {span}") == span_error
    }

    expect ask("surge 299") == empty_surge.replace("60s", "299s")
    expect ask("surge") == empty_surge
    expect ask(" surge \t 0060 \r") == empty_surge
    reply = write_bytes("desk", "{each("surges", "surge60", "why 60", "status 1", "")}\n", 1s)
    expect reply.bytes() == "error: the commands are why, surge and status\n" and reply.is_closed()
  })
}

test "plain surge needs a window of more than 60 s" {
  (window, reply) = each(("60s", span_error), ("60001ms", empty_surge))
  with_server("--window {window}", () => { expect ask("surge") == reply })
}

test "a staff connection is closed after a minute of silence, counted from its last command" {
  with_server(() => {
    _ = ask("status")
    expect not write_bytes("desk", "", 59s).is_closed()
    expect ask(each("status", "why")) != ""
    expect not write_bytes("desk", "", 59s).is_closed()
    goodbye = write_bytes("desk", "", 2s)
    expect goodbye.is_closed() and goodbye.bytes().is_empty()
  })
}

test "players and staff can act at once, and a report that's sent twice counts once" {
  with_server(() => {
    for i in 0..3 { udp_connect_to("player-{i}", 9000) }
    before = empty_why
    counts = "1 viewer, 1 affected, stalled 4 of 10 s (40.0%)"
    after = "last 300s: {counts}\nrest: {counts}\nnote: no group that's large enough stands out in the rest\nend\n"
    simulate(only: [], () => {
      _ = tasks.map_index(6, i => {
        if i < 3 {
          send("report ann 1 north edge-1 tv 720p 6 4 0", player: "player-{i}")
        } else {
          reply = ask("why", desk: "desk-{i}")
          expect reply == before or reply == after
        }
      })
    })

    expect ask("why") == after
    expect ask("status") == "streams=1 accepted=1 duplicate=2 malformed=0 no_room=0\n"
  })
}

test "staff can ask surge and why at once, while reports arrive" {
  with_server(() => {
    send_periods([Crowd { size: 1, stalled: 1.0 }], [Crowd { size: 1, stalled: 3.0 }], gap: 100s)
    udp_connect_to("other", 9000)
    commands = ["surge", "why", "surge 200"]
    before = commands.map(command => ask(command))
    var replies = List<Text>()
    simulate(only: [], () => {
      replies = tasks.map_index(5, i => {
        if i < 3 { return ask(commands[i], desk: "desk-{i}") }
        send("report ann 1 north e2 tv 720p 6 4 0", player: ["player", "other"][i - 3])
        ""
      })
    })

    for i, command in commands { expect replies[i] == before[i] or replies[i] == ask(command) }
    expect ask("surge").starts_with("last 60s: 2 viewers, 1 affected, stalled 7 of 20 s ")
  })
}
