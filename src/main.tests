// These tests run the real main on a simulated network and clock.
import net
import tasks
import server/scenarios {
  checkpoint, kill, run_command, send_sigterm, udp_connect_to, wait, write_bytes,
}
import ./scenes/helpers {
  Crowd, addresses, answer_to, ask, empty_surge, empty_why, lecture, list_in, send, send_crowds,
  send_periods, send_together, send_while_memory_is_short, with_server,
}
import ./scenes/surge { send_three_faults, three_faults_answer }

with scenarios

const failing_server: List<Crowd> = [
  Crowd { size: 100, place: "north e1", stalled: 3.0 },
  Crowd { size: 900, place: "north e2" },
]

const answer_without_x = """
  last 300s: 1000 viewers, 100 affected, stalled 300 of 10000 s (3.0%)
  1. server=e1: 100 viewers, 100 affected, stalled 300 of 1000 s (30.0%)
     compared with: 900 viewers, 0 affected, stalled 0 of 9000 s (0.0%)
  rest: 900 viewers, 0 affected, stalled 0 of 9000 s (0.0%)
  note: left out 1 viewer with impossible times
  end

  """

test "one broken player doesn't hide a failing server" {
  with_server(() => {
    send_crowds(failing_server)
    for i in 0..150 { send("report x {i} north e2 laptop 720p 0 600 0") }
    expect ask("why") == answer_without_x
  })
}

test "a viewer is left out one millisecond past twice the window plus 600 s" {
  with_server(() => {
    send_crowds(failing_server)
    send("report x 1 north e2 laptop 720p 0 600 0")
    send("report x 2 north e2 laptop 480p 0 600 0")
    send("report x 3 north e2 laptop 720p 0 0 5000")
    answer = ask("why")
    expect answer.starts_with(
      "last 300s: 1001 viewers, 101 affected, stalled 1500 of 11200 s (13.4%)\n"
    )
    expect answer.contains("\n1. server=e1: ") and not answer.contains("left out")

    send("report x 4 north e2 laptop 720p 0.001 0 0")
    expect ask("status").contains(" accepted=1004 ")
    expect ask("why") == answer_without_x
  })
}

test "a viewer who was left out counts again once enough of their time has left the window" {
  with_server("--window 10s", () => {
    send("report x 1 north e1 laptop 720p 600 0 0")
    wait(5s)
    send("report x 2 north e1 laptop 720p 21 0 0")
    expect ask("why")
      == "last 10s: no viewers\nrest: no viewers\nnote: left out 1 viewer with impossible times\nend\n"
    wait(5s)
    counts = "1 viewer, 0 affected, stalled 0 of 21 s (0.0%)"
    expect ask("why") == "last 10s: {counts}\nrest: {counts}\nend\n"
  })
}

// How far a player's time is past the most that's possible.
table Excess | ms: Int {
  well_under | -300_000
  at_limit   | 0
  just_over  | 1
  far_over   | 9_000_000
}

// A player's reports take turns among its parts. Each trait is the lecture's, or else a new one.
data Part { is_new: [Bool; 4], is_stalled: Bool }
type Parts = List<Part> where 1 <= it.size <= 3
data Player { excess: Excess, parts: Parts }
type Players = List<Player> where it.size <= 3
type WindowSeconds = Int where 10 <= it <= 3600

fn send_players(players: [Player], window_seconds: Int) {
  for id, player in players {
    var left_ms = (2 * window_seconds + 600) * 1000 + player.excess.ms, sequence = 0
    while left_ms > 0 {
      part = player.parts[sequence % player.parts.size]
      names = ["north", "edge-2", "laptop", "720p"]
      traits = List.filled_by(4, at => if part.is_new[at] { "new" } else { Text(names[at]) })
      ms = min(left_ms, 250_000)
      seconds = "{ms / 1000}.{(ms % 1000).zero_pad(3)}"
      times = if part.is_stalled { "0 {seconds}" } else { "{seconds} 0" }
      send("report odd{id} {sequence} {traits.join(" ")} {times} 1000")
      left_ms -= ms
      sequence += 1
    }
  }
}

test "apart from its note, the answer is as if those with impossible times had sent nothing" (
  players: Players,
  window_seconds: WindowSeconds,
) {
  possible = players.filter(player => player.excess.ms <= 0)
  note = match players.size - possible.size {
    0 => ""
    1 => "note: left out 1 viewer with impossible times\n"
    count => "note: left out {count} viewers with impossible times\n"
  }

  options = "--window {window_seconds}s"
  with_server(options, () => {
    send_crowds(lecture)
    send_players(possible, window_seconds)
    expected = ask("why")
    expect not expected.contains("left out")

    kill()
    scenarios.start("{addresses} {options}".words().map(word => Text(word)))
    send_crowds(lecture)
    send_players(players, window_seconds)
    expect ask("why", desk: "later") == "{expected.trim_suffix("end\n")}{note}end\n"
  })
}

const dropped_note = "note: reports were dropped for lack of room, so viewers may be missing\n"

test "the answer warns of a dropped report for one window" {
  set_time_limit(120s)
  with_server("--window 10s", () => {
    send_together(List.filled_by(4001, i => "report ann {i} north e1 laptop 720p 0.001 0 0".bytes))
    dropped_by = Clock.monotonic()
    counts = "1 viewer, 0 affected, stalled 0 of 4 s (0.0%)"
    expect ask("why") == "last 10s: {counts}\nrest: {counts}\n{dropped_note}end\n"
    wait(dropped_by + 10s - Clock.monotonic())
    expect ask("why") == "last 10s: no viewers\nrest: no viewers\nend\n"
    expect ask("status").ends_with(" no_room=1\n")
  })
}

test "the notes are about the rest, then those left out, then dropped and malformed reports" {
  with_server(() => {
    send("report ann 1 north e1 laptop 720p 6 4 0")
    for i in 0..6 {
      send("report broken{i % 2} {i} north e1 laptop 720p 0 600 0")
    }

    send("report cy 1")
    send_while_memory_is_short("report bob 1 north e1 laptop 720p 0 10 0")
    expect ask("why") == """
      last 300s: 1 viewer, 1 affected, stalled 4 of 10 s (40.0%)
      rest: 1 viewer, 1 affected, stalled 4 of 10 s (40.0%)
      note: no group that's large enough stands out in the rest
      note: left out 2 viewers with impossible times
      note: reports were dropped for lack of room, so viewers may be missing
      note: some reports were malformed, so viewers may be missing
      end

      """
  })
}

type Arrival = nothing | report | repeat | garbage | report_without_memory | garbage_without_memory
type Arrivals = List<Arrival> where it.size <= 16

// One arrives each second. Whatever the reason for a drop, `status` says when there was one.
test "an answer warns exactly when a report was dropped within the window" (arrivals: Arrivals) {
  with_server("--window 3s", () => {
    start = Clock.monotonic()
    var counts: List<Text> = List.filled(3, "no_room=0\n")
    for second, arrival in arrivals + [:nothing, :nothing, :nothing] {
      wait(start + 1s * second - Clock.monotonic())
      datagram = "report v{second} 1 north e1 laptop 720p 1 0 0"
      match arrival {
        :nothing => {}
        :report => send(datagram)
        :repeat => for _ in 0..2 { send(datagram) }
        :garbage => send("hello")
        :report_without_memory => send_while_memory_is_short(datagram)
        :garbage_without_memory => send_while_memory_is_short("hello")
      }

      counts.push(ask("status").cut_last(' ').1 else panic("no counts"))
      was_dropped = counts[second + 3] != counts[second]
      expect ask("why").ends_with("{dropped_note}end\n") == was_dropped
    }
  })
}

const malformed_note = "note: some reports were malformed, so viewers may be missing\n"

test "staff are warned for one window when a campus's reports are refused" {
  with_server("--window 3s", () => {
    send_crowds([
      Crowd { size: 100 },
      Crowd { name: "z", size: 100, place: "Zürich e1", stalled: 5.0 },
    ])
    counts = "100 viewers, 0 affected, stalled 0 of 1000 s (0.0%)"
    expect ask("why") == "last 3s: {counts}\nrest: {counts}\n{malformed_note}end\n"
    expect ask("surge 1").ends_with("{malformed_note}end\n")
    wait(4s)
    expect not ask("why").contains("note") and not ask("surge 1").contains("note")
    expect ask("status").ends_with(" accepted=100 duplicate=0 malformed=100 no_room=0\n")
  })
}

fn is_warned_of(datagram: [u8]) -> Bool {
  answer = answer_to(each("why", "surge"), () => {
    send_together([datagram], pause: 10ms)
    expect ask("status").contains(" malformed=1 ")
  })

  answer.ends_with("{malformed_note}end\n")
}

test "a malformed datagram whose first word is report brings the warning" {
  expect is_warned_of(each("report ann 1 north e1 laptop 720p 0,5 0 0", "report", " \treport\n"))
}

test "a report that isn't UTF-8 brings the warning" {
  expect is_warned_of(concat(["report ann 1 Z", [0xfc], "rich e1 laptop 720p 5 5 0"]))
}

test "other datagrams bring no warning" {
  expect not is_warned_of(each("hello", "reports 1 2", "", "Report", "a report", "report\0"))
}

// `garbled` puts any bytes in place of one of a report's nine fields, and `stray` puts them in a
// datagram that isn't a report.
type Field = Int where 1 <= it <= 9
type Delivery = nothing | good | garbled(Field, List<u8>) | stray(List<u8>)
type Deliveries = List<(Delivery, Bool)> where it.size <= 10

fn datagram_for(delivery: Delivery, sequence: Int) -> List<u8>? {
  var words = "report ann {sequence} north e1 tv 720p 1 0 0".words().map(word => copy word.bytes)
  match delivery {
    :nothing => return none
    :good => {}
    :garbled(field, bytes) => words[field] = bytes
    :stray(bytes) => words[0] = concat(["x", bytes])
  }

  words.join(" ".bytes)
}

// One arrives each second, perhaps while memory is short. `status` says which were refused.
test "an answer warns exactly when a player's report was refused within the window" (
  deliveries: Deliveries,
) {
  with_server("--window 3s", () => {
    start = Clock.monotonic()
    var count = "malformed=0", last_refused = -3
    for second, (delivery, is_short) in deliveries + List.filled(3, (Delivery.nothing, false)) {
      wait(start + 1s * second - Clock.monotonic())
      if datagram_for(delivery, second) is some(datagram) {
        if is_short { send_while_memory_is_short(datagram) } else { send(datagram) }
      }

      status = ask("status")
      malformed =
        status.words().first_where(word => word.starts_with("malformed=")) else panic("no count")
      if malformed != count and delivery is not :stray(_) { last_refused = second }
      count = malformed
      for command in ["why", "surge 1"] {
        expect ask(command).ends_with("{malformed_note}end\n") == (second - last_refused < 3)
      }
    }
  })
}

test "surge judges impossible times on the whole window" {
  with_server(() => {
    send_together([
      "report x 1 north e1 laptop 720p 600 0 0",
      "report x 2 north e1 laptop 720p 0.001 0 0",
    ])
    send_three_faults()
    send("report x 3 north e1 laptop 720p 600 0 0")
    expect ask("surge 2") == three_faults_answer.replace(
      "end\n",
      "note: left out 1 viewer with impossible times\nend\n",
    )
  })
}

// All of e2's viewers stall for half of their time. Then `playing` of them report again with no
// stall, and the others have only paused.
fn surge_after_pausing(playing: Int, paused: Int) -> Text {
  e1 = Crowd { size: 100 }
  on_e2: List<Crowd> = [
    Crowd { name: "playing", size: playing, place: "north e2" },
    Crowd { name: "paused", size: paused, place: "north e2", is_paused: true },
  ]
  stalling = on_e2.map(crowd => Crowd { ..crowd, stalled: 5.0, is_paused: false })
  answer_to("surge 2", () => send_periods([e1] + stalling, [e1] + on_e2))
}

test "a group isn't called better until the minimum audience has played since" {
  (playing, trend) = each((9, "can't tell"), (10, "better"))
  expect list_in(surge_after_pausing(playing, paused: 11 - playing))[2]
    == "   since: {playing} viewers, stalled 0 of {playing * 10} s (0.0%): {trend}"
}

test "a viewer who has only paused since didn't stay" {
  (playing, since) = each(
    (9, "   since: 9 viewers, stalled 0 of 90 s (0.0%): can't tell"),
    (10, "   since: 10 viewers, stalled 0 of 100 s (0.0%): can't tell"),
    (50, "   since: 50 viewers, stalled 0 of 500 s (0.0%): better"),
  )
  expect list_in(surge_after_pausing(playing, paused: 100 - playing)) == [
    "1. earlier server=e2: 100 viewers, 100 affected, stalled 500 of 1000 s (50.0%)",
    "   compared with: 100 viewers, 0 affected, stalled 0 of 1000 s (0.0%)",
    since,
  ]
}

// Half of e2's viewers stall for 80%. Three seconds later, `back` of them report again from
// `server` with no stall, and so does everyone else.
fn surge_after_giving_up(back: Int, server: Str) -> Text {
  fine: List<Crowd> = [Crowd { size: 100 }, Crowd { size: 50, place: "north e2" }]
  stuck = Crowd { name: "stuck", size: 50, place: "north e2", stalled: 8.0 }
  returned = Crowd { name: "stuck", size: back, place: "north {server}" }
  answer_to("surge 2", () => send_periods(fine + [stuck], fine + [returned]))
}

test "nothing is called better when those who stalled have given up" {
  expect surge_after_giving_up(0, "e2") == """
    last 2s: 150 viewers, 0 affected, stalled 0 of 1500 s (0.0%)
       earlier: 200 viewers, stalled 400 of 2000 s (20.0%): can't tell
    1. earlier server=e2: 100 viewers, 50 affected, stalled 400 of 1000 s (40.0%)
       compared with: 100 viewers, 0 affected, stalled 0 of 1000 s (0.0%)
       since: 50 viewers, stalled 0 of 500 s (0.0%): can't tell
    rest: 100 viewers, 0 affected, stalled 0 of 1000 s (0.0%)
       earlier: 100 viewers, stalled 0 of 1000 s (0.0%): steady
    end

    """
}

test "a line is better once those who stayed in it have half of its earlier stalls" {
  (back, server, overall, since) = each(
    (24, "e2", "can't tell", "74 viewers, stalled 0 of 740 s (0.0%): can't tell"),
    (25, "e2", "better", "75 viewers, stalled 0 of 750 s (0.0%): better"),
    (50, "e1", "better", "50 viewers, stalled 0 of 500 s (0.0%): can't tell"),
  )
  lines = surge_after_giving_up(back, server).lines()
  expect lines[1] == "   earlier: 200 viewers, stalled 400 of 2000 s (20.0%): {overall}"
  expect lines[4] == "   since: {since}"
}

test "the trend goes by the exact shares, and not by the rounded ones" {
  (earlier, recent, trend) = each(
    (0.05, 0.1, "worse"),
    (0.1, 0.05, "better"),
    (0.051, 0.1, "steady"),
    (0.0, 0.099, "steady"),
    (0.099, 0.0, "steady"),
  )
  with_server(() => {
    send_periods([Crowd { size: 10, stalled: earlier }], [Crowd { size: 10, stalled: recent }])
    expect ask("surge 2").lines()[1].ends_with("%): {trend}")
  })
}

test "surge has why's notes, in the same order" {
  with_server(() => {
    send("report ann 1 north e1 laptop 720p 6 4 0")
    for i in 0..3 { send("report broken {i} north e1 laptop 720p 0 600 0") }
    send("report cy 1")
    send_while_memory_is_short("report bob 1 north e1 laptop 720p 0 10 0")
    expect ask("surge") == """
      last 60s: 1 viewer, 1 affected, stalled 4 of 10 s (40.0%)
         earlier: no viewers: can't tell
      rest: 1 viewer, 1 affected, stalled 4 of 10 s (40.0%)
         earlier: no viewers: can't tell
      note: no group that's large enough stands out in the rest
      note: left out 1 viewer with impossible times
      note: reports were dropped for lack of room, so viewers may be missing
      note: some reports were malformed, so viewers may be missing
      end

      """
  })
}

test "surge goes by the minimum audience that's set" {
  with_server("--min-audience 101", () => {
    send_periods([Crowd { size: 100 }], [Crowd { size: 100, stalled: 2.0 }])
    expect ask("surge 2").lines()[1].ends_with(": can't tell")
  })
}

// 600 viewers who never stall, everywhere but on north and e2.
fn healthy() -> List<Crowd> {
  ["north e1", "south e1", "south e2"].flat_map(place => {
    ["laptop 720p", "laptop 1080p", "tv 720p", "tv 1080p"].map(player => {
      Crowd { size: 50, place, player }
    })
  })
}

fn why_beside_healthy(crowds: [Crowd], options: Str = "") -> Text {
  answer_to("why", options, () => send_crowds(healthy() + crowds))
}

fn surge_beside_healthy(earlier: [Crowd], recent: [Crowd]) -> Text {
  answer_to("surge 2", () => send_periods(healthy() + earlier, healthy() + recent))
}

// 100 viewers on north and e2. Those who aren't on TVs are on laptops.
fn tvs_and_laptops(tvs: Int, tv_stalled: F64, laptop_stalled: F64) -> List<Crowd> {
  [
    Crowd { size: tvs, place: "north e2", player: "tv 720p", stalled: tv_stalled },
    Crowd { size: 100 - tvs, place: "north e2", player: "laptop 720p", stalled: laptop_stalled },
  ]
}

// The lines between the only group's comparison and the rest.
fn added_lines(answer: Str) -> Text {
  lines = list_in(answer)
  expect lines[0].starts_with("1. network=north server=e2: ")
  expect lines[1].starts_with("   compared with: ")
  lines[2..].join("\n")
}

const mostly_tv = "   mostly device=tv: 60 viewers, stalled 240 of 600 s (40.0%)"

test "when only a group's TVs freeze, staff are told so" {
  expect why_beside_healthy(tvs_and_laptops(60, 4.0, 0.0)) == """
    last 300s: 700 viewers, 60 affected, stalled 240 of 7000 s (3.4%)
    1. network=north server=e2: 100 viewers, 60 affected, stalled 240 of 1000 s (24.0%)
       compared with: 600 viewers, 0 affected, stalled 0 of 6000 s (0.0%)
       mostly device=tv: 60 viewers, stalled 240 of 600 s (40.0%)
    rest: 600 viewers, 0 affected, stalled 0 of 6000 s (0.0%)
    end

    """
}

test "a part is blamed right up to each of its three limits" {
  (tvs, tv_stalled, laptop_stalled, line) = each(
    (60, 3.0, 1.0, "   mostly device=tv: 60 viewers, stalled 180 of 600 s (30.0%)"),
    (60, 2.999, 1.0, ""),
    (80, 4.0, 0.0, "   mostly device=tv: 80 viewers, stalled 320 of 800 s (40.0%)"),
    (81, 4.0, 0.0, ""),
    (25, 6.001, 2.0, "   mostly device=tv: 25 viewers, stalled 150.025 of 250 s (60.0%)"),
    (25, 6.0, 2.0, ""),
  )
  expect added_lines(why_beside_healthy(tvs_and_laptops(tvs, tv_stalled, laptop_stalled))) == line
}

test "of two parts that qualify, the worse is blamed, or on a tie the first in the alphabet" {
  laptops = Crowd { size: 40, place: "north e2" }
  sharp_tvs = Crowd { size: 40, place: "north e2", player: "tv 1080p", stalled: 6.0 }
  other_tvs = Crowd { size: 20, place: "north e2", player: "tv 720p", stalled: 3.0 }
  expect added_lines(why_beside_healthy([sharp_tvs, other_tvs, laptops]))
    == "   mostly quality=1080p: 40 viewers, stalled 240 of 400 s (60.0%)"
  all_tvs = Crowd { ..sharp_tvs, size: 60, stalled: 4.0 }
  expect added_lines(why_beside_healthy([all_tvs, laptops])) == mostly_tv
}

test "a part has none of the time that an earlier group took" {
  phones = ["north e1", "north e2", "south e1", "south e2"].map(place => {
    Crowd { size: 100, place, player: "phone 720p", stalled: 9.0 }
  })

  answer = why_beside_healthy(tvs_and_laptops(60, 4.0, 0.0) + phones)
  expect list_in(answer) == [
    "1. device=phone: 400 viewers, 400 affected, stalled 3600 of 4000 s (90.0%)",
    "   compared with: 700 viewers, 60 affected, stalled 240 of 7000 s (3.4%)",
    "2. network=north server=e2: 100 viewers, 60 affected, stalled 240 of 1000 s (24.0%)",
    "   compared with: 600 viewers, 0 affected, stalled 0 of 6000 s (0.0%)",
    mostly_tv,
  ]
}

test "a part needs the minimum audience that's set" {
  (minimum, line) = each((60, mostly_tv), (61, ""))
  answer = why_beside_healthy(tvs_and_laptops(60, 4.0, 0.0), "--min-audience {minimum}")
  expect added_lines(answer) == line
}

test "surge's part goes by the starting quality" {
  fine = Crowd { size: 40, place: "north e2" }
  starting = Crowd { name: "dropped", size: 60, place: "north e2", player: "laptop 1080p" }
  dropped = Crowd { ..starting, player: "laptop 360p", stalled: 4.0 }
  expect list_in(surge_beside_healthy([starting, fine], [dropped, fine])) == [
    "1. network=north server=e2: 100 viewers, 60 affected, stalled 240 of 1000 s (24.0%)",
    "   compared with: 600 viewers, 0 affected, stalled 0 of 6000 s (0.0%)",
    "   mostly quality=1080p: 60 viewers, stalled 240 of 600 s (40.0%)",
    "   earlier: 100 viewers, stalled 0 of 1000 s (0.0%): worse",
  ]
}

test "an earlier group's part is about the earlier time" {
  earlier = tvs_and_laptops(60, 4.0, 0.0)
  recent = tvs_and_laptops(60, 0.0, 0.0)
  expect list_in(surge_beside_healthy(earlier, recent)) == [
    "1. earlier network=north server=e2: 100 viewers, 60 affected, stalled 240 of 1000 s (24.0%)",
    "   compared with: 600 viewers, 0 affected, stalled 0 of 6000 s (0.0%)",
    mostly_tv,
    "   since: 100 viewers, stalled 0 of 1000 s (0.0%): better",
  ]
}

test "staff can ask surge and why at once, while reports arrive" {
  with_server(() => {
    send_periods([Crowd { size: 1, stalled: 1.0 }], [Crowd { size: 1, stalled: 3.0 }], gap: 100s)
    udp_connect_to("other", 9000)
    commands = ["surge", "why", "surge 200"]
    before = commands.map(command => ask(command))
    var replies = List<Text>()
    simulate(only: [], () => {
      replies = tasks.map_index(5, i => {
        if i < 3 { return ask(commands[i], desk: "desk-{i}") }
        send("report ann 1 north e2 tv 720p 6 4 0", player: ["player", "other"][i - 3])
        ""
      })
    })

    for i, command in commands { expect replies[i] == before[i] or replies[i] == ask(command) }
    expect ask("surge").starts_with("last 60s: 2 viewers, 1 affected, stalled 7 of 20 s ")
  })
}

const span_error = "error: the span must be whole seconds, at least 1 and less than the window\n"

test "a bad span keeps the connection open, and an unknown command doesn't" {
  with_server(() => {
    for span in "0,300,60s,1.5,-1,+1,1_0,1 2,9223372036854775807,99999999999999999999999".split(
      ','
    ) {
      expect ask("surge {span}") == span_error
    }

    expect ask("surge 299") == empty_surge.replace("60s", "299s")
    expect ask("surge") == empty_surge
    expect ask(" surge \t 0060 \r") == empty_surge
    reply = write_bytes("desk", "{each("surges", "surge60", "why 60", "status 1", "")}\n", 1s)
    expect reply.bytes() == "error: the commands are why, surge and status\n" and reply.is_closed()
  })
}

test "plain surge needs a window of more than 60 s" {
  (window, reply) = each(("60s", span_error), ("60001ms", empty_surge))
  with_server("--window {window}", () => { expect ask("surge") == reply })
}

test "players and staff can act at once, and a report that's sent twice counts once" {
  with_server(() => {
    for i in 0..3 { udp_connect_to("player-{i}", 9000) }
    before = empty_why
    counts = "1 viewer, 1 affected, stalled 4 of 10 s (40.0%)"
    after = "last 300s: {counts}\nrest: {counts}\nnote: no group that's large enough stands out in the rest\nend\n"
    simulate(only: [], () => {
      _ = tasks.map_index(6, i => {
        if i < 3 {
          send("report ann 1 north edge-1 tv 720p 6 4 0", player: "player-{i}")
        } else {
          reply = ask("why", desk: "desk-{i}")
          expect reply == before or reply == after
        }
      })
    })

    expect ask("why") == after
    expect ask("status") == "streams=1 accepted=1 duplicate=2 malformed=0 no_room=0\n"
  })
}

test "the window can be from a second to an hour" {
  (window, shown) = each(("1s", "1s"), ("1h", "3600s"))
  with_server("--window {window}", () => {
    expect ask("why") == "last {shown}: no viewers\nrest: no viewers\nend\n"
  })
}

test "reports reach the address that's printed, even if the system chose the port" {
  scenarios.run(main, autostart: false, () => {
    since = checkpoint()
    scenarios.start(["--reports", "127.0.0.1:{each(9000, 0)}", "--staff", "127.0.0.1:8090"])
    output = since.output()
    printed =
      output.cut(',').0.strip_prefix("reports on 127.0.0.1:")?.to_int() else panic("no port")
    expect printed != 0
    udp_connect_to("player", net.Port.of(printed) else panic("not a port"))
    send("report ann 1 north edge-1 tv 720p 10 0 0")
    expect ask("status").starts_with("streams=1 ")
  })
}

test "a server whose address is taken exits with 1" {
  with_server(() => {
    (reports, staff) = each((9000, 8091), (9001, 8090))
    expect run_command("--reports 127.0.0.1:{reports} --staff 127.0.0.1:{staff}").exit_code == 1
  })
}

test "a server whose socket for reports fails exits with 1, and doesn't go on without them" {
  scenarios.run(main, autostart: false, () => {
    Udp.receive.answer_next(:closed)
    stopped = run_command(addresses)
    expect stopped.exit_code == 1 and stopped.stderr.contains("the socket for reports failed")
  })
}

test "an option that's out of range is refused" {
  scenarios.run(main, autostart: false, () => {
    option =
      each("--min-audience 0", "--window 0s", "--window 999ms", "--window 3601s", "--window 2h")
    expect run_command("{addresses} {option}").exit_code == 2
  })
}

test "a command can have spaces around it, and end in CR LF" {
  with_server(() => { expect ask(" status \r").starts_with("streams=0 ") })
}

test "a line that isn't a command closes the connection" {
  with_server(() => {
    reply = write_bytes("desk", "{each("hello", "x".repeat(300))}\nstatus\n", 1s)
    expect reply.bytes().starts_with("error: ") and not reply.bytes().contains("streams=")
    expect reply.is_closed()
  })
}

test "a staff connection is closed after a minute of silence, counted from its last command" {
  with_server(() => {
    _ = ask("status")
    expect not write_bytes("desk", "", 59s).is_closed()
    expect ask(each("status", "why")) != ""
    expect not write_bytes("desk", "", 59s).is_closed()
    goodbye = write_bytes("desk", "", 2s)
    expect goodbye.is_closed() and goodbye.bytes().is_empty()
  })
}

test "a shutdown doesn't wait for idle staff" {
  with_server(() => {
    _ = ask("status")
    since = checkpoint()
    send_sigterm()
    expect since.exit_codes() == [0] and checkpoint().at - since.at < 1000
  })
}
