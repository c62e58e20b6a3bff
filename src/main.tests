// These tests run the real main on a simulated network and clock.
import net
import tasks
import server/scenarios { checkpoint, run_command, send_sigterm, udp_connect_to, write_bytes }
import ./scenes/helpers {
  Crowd, addresses, answer_to, ask, empty_surge, empty_why, list_in, send, send_crowds,
  send_periods, with_server,
}

with scenarios

// All of e2's viewers stall for half of their time. Then `playing` of them report again with no
// stall, and the others have only paused.
fn surge_after_pausing(playing: Int, paused: Int) -> Text {
  e1 = Crowd { size: 100 }
  on_e2: List<Crowd> = [
    Crowd { name: "playing", size: playing, place: "north e2" },
    Crowd { name: "paused", size: paused, place: "north e2", is_paused: true },
  ]
  stalling = on_e2.map(crowd => Crowd { ..crowd, stalled: 5.0, is_paused: false })
  answer_to("surge 2", () => send_periods([e1] + stalling, [e1] + on_e2))
}

test "a group isn't called better until the minimum audience has played since" {
  (playing, trend) = each((9, "can't tell"), (10, "better"))
  expect list_in(surge_after_pausing(playing, paused: 11 - playing))[2]
    == "   since: {playing} viewers, stalled 0 of {playing * 10} s (0.0%): {trend}"
}

test "a viewer who has only paused since didn't stay" {
  (playing, since) = each(
    (9, "   since: 9 viewers, stalled 0 of 90 s (0.0%): can't tell"),
    (10, "   since: 10 viewers, stalled 0 of 100 s (0.0%): can't tell"),
    (50, "   since: 50 viewers, stalled 0 of 500 s (0.0%): better"),
  )
  expect list_in(surge_after_pausing(playing, paused: 100 - playing)) == [
    "1. earlier server=e2: 100 viewers, 100 affected, stalled 500 of 1000 s (50.0%)",
    "   compared with: 100 viewers, 0 affected, stalled 0 of 1000 s (0.0%)",
    since,
  ]
}

// Half of e2's viewers stall for 80%. Three seconds later, `back` of them report again from
// `server` with no stall, and so does everyone else.
fn surge_after_giving_up(back: Int, server: Str) -> Text {
  fine: List<Crowd> = [Crowd { size: 100 }, Crowd { size: 50, place: "north e2" }]
  stuck = Crowd { name: "stuck", size: 50, place: "north e2", stalled: 8.0 }
  returned = Crowd { name: "stuck", size: back, place: "north {server}" }
  answer_to("surge 2", () => send_periods(fine + [stuck], fine + [returned]))
}

test "nothing is called better when those who stalled have given up" {
  expect surge_after_giving_up(0, "e2") == """
    last 2s: 150 viewers, 0 affected, stalled 0 of 1500 s (0.0%)
       earlier: 200 viewers, stalled 400 of 2000 s (20.0%): can't tell
    1. earlier server=e2: 100 viewers, 50 affected, stalled 400 of 1000 s (40.0%)
       compared with: 100 viewers, 0 affected, stalled 0 of 1000 s (0.0%)
       since: 50 viewers, stalled 0 of 500 s (0.0%): can't tell
    rest: 100 viewers, 0 affected, stalled 0 of 1000 s (0.0%)
       earlier: 100 viewers, stalled 0 of 1000 s (0.0%): steady
    end

    """
}

test "a line is better once those who stayed in it have half of its earlier stalls" {
  (back, server, overall, since) = each(
    (24, "e2", "can't tell", "74 viewers, stalled 0 of 740 s (0.0%): can't tell"),
    (25, "e2", "better", "75 viewers, stalled 0 of 750 s (0.0%): better"),
    (50, "e1", "better", "50 viewers, stalled 0 of 500 s (0.0%): can't tell"),
  )
  lines = surge_after_giving_up(back, server).lines()
  expect lines[1] == "   earlier: 200 viewers, stalled 400 of 2000 s (20.0%): {overall}"
  expect lines[4] == "   since: {since}"
}

test "the trend goes by the exact shares, and not by the rounded ones" {
  (earlier, recent, trend) = each(
    (0.05, 0.1, "worse"),
    (0.1, 0.05, "better"),
    (0.051, 0.1, "steady"),
    (0.0, 0.099, "steady"),
    (0.099, 0.0, "steady"),
  )
  with_server(() => {
    send_periods([Crowd { size: 10, stalled: earlier }], [Crowd { size: 10, stalled: recent }])
    expect ask("surge 2").lines()[1].ends_with("%): {trend}")
  })
}

test "surge goes by the minimum audience that's set" {
  with_server("--min-audience 101", () => {
    send_periods([Crowd { size: 100 }], [Crowd { size: 100, stalled: 2.0 }])
    expect ask("surge 2").lines()[1].ends_with(": can't tell")
  })
}

// 600 viewers who never stall, everywhere but on north and e2.
fn healthy() -> List<Crowd> {
  ["north e1", "south e1", "south e2"].flat_map(place => {
    ["laptop 720p", "laptop 1080p", "tv 720p", "tv 1080p"].map(player => {
      Crowd { size: 50, place, player }
    })
  })
}

fn why_beside_healthy(crowds: [Crowd], options: Str = "") -> Text {
  answer_to("why", options, () => send_crowds(healthy() + crowds))
}

fn surge_beside_healthy(earlier: [Crowd], recent: [Crowd]) -> Text {
  answer_to("surge 2", () => send_periods(healthy() + earlier, healthy() + recent))
}

// 100 viewers on north and e2. Those who aren't on TVs are on laptops.
fn tvs_and_laptops(tvs: Int, tv_stalled: F64, laptop_stalled: F64) -> List<Crowd> {
  [
    Crowd { size: tvs, place: "north e2", player: "tv 720p", stalled: tv_stalled },
    Crowd { size: 100 - tvs, place: "north e2", player: "laptop 720p", stalled: laptop_stalled },
  ]
}

// The lines between the only group's comparison and the rest.
fn added_lines(answer: Str) -> Text {
  lines = list_in(answer)
  expect lines[0].starts_with("1. network=north server=e2: ")
  expect lines[1].starts_with("   compared with: ")
  lines[2..].join("\n")
}

const mostly_tv = "   mostly device=tv: 60 viewers, stalled 240 of 600 s (40.0%)"

test "when only a group's TVs freeze, staff are told so" {
  expect why_beside_healthy(tvs_and_laptops(60, 4.0, 0.0)) == """
    last 300s: 700 viewers, 60 affected, stalled 240 of 7000 s (3.4%)
    1. network=north server=e2: 100 viewers, 60 affected, stalled 240 of 1000 s (24.0%)
       compared with: 600 viewers, 0 affected, stalled 0 of 6000 s (0.0%)
       mostly device=tv: 60 viewers, stalled 240 of 600 s (40.0%)
    rest: 600 viewers, 0 affected, stalled 0 of 6000 s (0.0%)
    end

    """
}

test "a part is blamed right up to each of its three limits" {
  (tvs, tv_stalled, laptop_stalled, line) = each(
    (60, 3.0, 1.0, "   mostly device=tv: 60 viewers, stalled 180 of 600 s (30.0%)"),
    (60, 2.999, 1.0, ""),
    (80, 4.0, 0.0, "   mostly device=tv: 80 viewers, stalled 320 of 800 s (40.0%)"),
    (81, 4.0, 0.0, ""),
    (25, 6.001, 2.0, "   mostly device=tv: 25 viewers, stalled 150.025 of 250 s (60.0%)"),
    (25, 6.0, 2.0, ""),
  )
  expect added_lines(why_beside_healthy(tvs_and_laptops(tvs, tv_stalled, laptop_stalled))) == line
}

test "of two parts that qualify, the worse is blamed, or on a tie the first in the alphabet" {
  laptops = Crowd { size: 40, place: "north e2" }
  sharp_tvs = Crowd { size: 40, place: "north e2", player: "tv 1080p", stalled: 6.0 }
  other_tvs = Crowd { size: 20, place: "north e2", player: "tv 720p", stalled: 3.0 }
  expect added_lines(why_beside_healthy([sharp_tvs, other_tvs, laptops]))
    == "   mostly quality=1080p: 40 viewers, stalled 240 of 400 s (60.0%)"
  all_tvs = Crowd { ..sharp_tvs, size: 60, stalled: 4.0 }
  expect added_lines(why_beside_healthy([all_tvs, laptops])) == mostly_tv
}

test "a part has none of the time that an earlier group took" {
  phones = ["north e1", "north e2", "south e1", "south e2"].map(place => {
    Crowd { size: 100, place, player: "phone 720p", stalled: 9.0 }
  })

  answer = why_beside_healthy(tvs_and_laptops(60, 4.0, 0.0) + phones)
  expect list_in(answer) == [
    "1. device=phone: 400 viewers, 400 affected, stalled 3600 of 4000 s (90.0%)",
    "   compared with: 700 viewers, 60 affected, stalled 240 of 7000 s (3.4%)",
    "2. network=north server=e2: 100 viewers, 60 affected, stalled 240 of 1000 s (24.0%)",
    "   compared with: 600 viewers, 0 affected, stalled 0 of 6000 s (0.0%)",
    mostly_tv,
  ]
}

test "a part needs the minimum audience that's set" {
  (minimum, line) = each((60, mostly_tv), (61, ""))
  answer = why_beside_healthy(tvs_and_laptops(60, 4.0, 0.0), "--min-audience {minimum}")
  expect added_lines(answer) == line
}

test "surge's part goes by the starting quality" {
  fine = Crowd { size: 40, place: "north e2" }
  starting = Crowd { name: "dropped", size: 60, place: "north e2", player: "laptop 1080p" }
  dropped = Crowd { ..starting, player: "laptop 360p", stalled: 4.0 }
  expect list_in(surge_beside_healthy([starting, fine], [dropped, fine])) == [
    "1. network=north server=e2: 100 viewers, 60 affected, stalled 240 of 1000 s (24.0%)",
    "   compared with: 600 viewers, 0 affected, stalled 0 of 6000 s (0.0%)",
    "   mostly quality=1080p: 60 viewers, stalled 240 of 600 s (40.0%)",
    "   earlier: 100 viewers, stalled 0 of 1000 s (0.0%): worse",
  ]
}

test "an earlier group's part is about the earlier time" {
  earlier = tvs_and_laptops(60, 4.0, 0.0)
  recent = tvs_and_laptops(60, 0.0, 0.0)
  expect list_in(surge_beside_healthy(earlier, recent)) == [
    "1. earlier network=north server=e2: 100 viewers, 60 affected, stalled 240 of 1000 s (24.0%)",
    "   compared with: 600 viewers, 0 affected, stalled 0 of 6000 s (0.0%)",
    mostly_tv,
    "   since: 100 viewers, stalled 0 of 1000 s (0.0%): better",
  ]
}

test "staff can ask surge and why at once, while reports arrive" {
  with_server(() => {
    send_periods([Crowd { size: 1, stalled: 1.0 }], [Crowd { size: 1, stalled: 3.0 }], gap: 100s)
    udp_connect_to("other", 9000)
    commands = ["surge", "why", "surge 200"]
    before = commands.map(command => ask(command))
    var replies = List<Text>()
    simulate(only: [], () => {
      replies = tasks.map_index(5, i => {
        if i < 3 { return ask(commands[i], desk: "desk-{i}") }
        send("report ann 1 north e2 tv 720p 6 4 0", player: ["player", "other"][i - 3])
        ""
      })
    })

    for i, command in commands { expect replies[i] == before[i] or replies[i] == ask(command) }
    expect ask("surge").starts_with("last 60s: 2 viewers, 1 affected, stalled 7 of 20 s ")
  })
}

const span_error = "error: the span must be whole seconds, at least 1 and less than the window\n"

test "a bad span keeps the connection open, and an unknown command doesn't" {
  with_server(() => {
    for span in "0,300,60s,1.5,-1,+1,1_0,1 2,9223372036854775807,99999999999999999999999".split(
      ','
    ) {
      expect ask("surge {span}") == span_error
    }

    expect ask("surge 299") == empty_surge.replace("60s", "299s")
    expect ask("surge") == empty_surge
    expect ask(" surge \t 0060 \r") == empty_surge
    reply = write_bytes("desk", "{each("surges", "surge60", "why 60", "status 1", "")}\n", 1s)
    expect reply.bytes() == "error: the commands are why, surge and status\n" and reply.is_closed()
  })
}

test "plain surge needs a window of more than 60 s" {
  (window, reply) = each(("60s", span_error), ("60001ms", empty_surge))
  with_server("--window {window}", () => { expect ask("surge") == reply })
}

test "players and staff can act at once, and a report that's sent twice counts once" {
  with_server(() => {
    for i in 0..3 { udp_connect_to("player-{i}", 9000) }
    before = empty_why
    counts = "1 viewer, 1 affected, stalled 4 of 10 s (40.0%)"
    after = "last 300s: {counts}\nrest: {counts}\nnote: no group that's large enough stands out in the rest\nend\n"
    simulate(only: [], () => {
      _ = tasks.map_index(6, i => {
        if i < 3 {
          send("report ann 1 north edge-1 tv 720p 6 4 0", player: "player-{i}")
        } else {
          reply = ask("why", desk: "desk-{i}")
          expect reply == before or reply == after
        }
      })
    })

    expect ask("why") == after
    expect ask("status") == "streams=1 accepted=1 duplicate=2 malformed=0 no_room=0\n"
  })
}

test "the window can be from a second to an hour" {
  (window, shown) = each(("1s", "1s"), ("1h", "3600s"))
  with_server("--window {window}", () => {
    expect ask("why") == "last {shown}: no viewers\nrest: no viewers\nend\n"
  })
}

test "reports reach the address that's printed, even if the system chose the port" {
  scenarios.run(main, autostart: false, () => {
    since = checkpoint()
    scenarios.start(["--reports", "127.0.0.1:{each(9000, 0)}", "--staff", "127.0.0.1:8090"])
    output = since.output()
    printed =
      output.cut(',').0.strip_prefix("reports on 127.0.0.1:")?.to_int() else panic("no port")
    expect printed != 0
    udp_connect_to("player", net.Port.of(printed) else panic("not a port"))
    send("report ann 1 north edge-1 tv 720p 10 0 0")
    expect ask("status").starts_with("streams=1 ")
  })
}

test "a server whose address is taken exits with 1" {
  with_server(() => {
    (reports, staff) = each((9000, 8091), (9001, 8090))
    expect run_command("--reports 127.0.0.1:{reports} --staff 127.0.0.1:{staff}").exit_code == 1
  })
}

test "a server whose socket for reports fails exits with 1, and doesn't go on without them" {
  scenarios.run(main, autostart: false, () => {
    Udp.receive.answer_next(:closed)
    stopped = run_command(addresses)
    expect stopped.exit_code == 1 and stopped.stderr.contains("the socket for reports failed")
  })
}

test "an option that's out of range is refused" {
  scenarios.run(main, autostart: false, () => {
    option =
      each("--min-audience 0", "--window 0s", "--window 999ms", "--window 3601s", "--window 2h")
    expect run_command("{addresses} {option}").exit_code == 2
  })
}

test "a command can have spaces around it, and end in CR LF" {
  with_server(() => { expect ask(" status \r").starts_with("streams=0 ") })
}

test "a line that isn't a command closes the connection" {
  with_server(() => {
    reply = write_bytes("desk", "{each("hello", "x".repeat(300))}\nstatus\n", 1s)
    expect reply.bytes().starts_with("error: ") and not reply.bytes().contains("streams=")
    expect reply.is_closed()
  })
}

test "a staff connection is closed after a minute of silence, counted from its last command" {
  with_server(() => {
    _ = ask("status")
    expect not write_bytes("desk", "", 59s).is_closed()
    expect ask(each("status", "why")) != ""
    expect not write_bytes("desk", "", 59s).is_closed()
    goodbye = write_bytes("desk", "", 2s)
    expect goodbye.is_closed() and goodbye.bytes().is_empty()
  })
}

test "a shutdown doesn't wait for idle staff" {
  with_server(() => {
    _ = ask("status")
    since = checkpoint()
    send_sigterm()
    expect since.exit_codes() == [0] and checkpoint().at - since.at < 1000
  })
}
