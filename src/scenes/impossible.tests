// Viewers who are left out of an answer for reporting impossible times.
import server/scenarios { kill, wait }
import ./helpers { Crowd, addresses, ask, lecture, send, send_crowds, send_together, with_server }
import ./surge { send_three_faults, three_faults_answer }

with scenarios

const failing_server: List<Crowd> = [
  Crowd { size: 100, place: "north e1", stalled: 3.0 },
  Crowd { size: 900, place: "north e2" },
]

const answer_without_x = """
  last 300s: 1000 viewers, 100 affected, stalled 300 of 10000 s (3.0%)
  1. server=e1: 100 viewers, 100 affected, stalled 300 of 1000 s (30.0%)
     compared with: 900 viewers, 0 affected, stalled 0 of 9000 s (0.0%)
  rest: 900 viewers, 0 affected, stalled 0 of 9000 s (0.0%)
  note: left out 1 viewer with impossible times
  end

  """

test "one broken player doesn't hide a failing server" {
  with_server(() => {
    send_crowds(failing_server)
    for i in 0..150 { send("report x {i} north e2 laptop 720p 0 600 0") }
    expect ask("why") == answer_without_x
  })
}

test "a viewer is left out one millisecond past twice the window plus 600 s" {
  with_server(() => {
    send_crowds(failing_server)
    send("report x 1 north e2 laptop 720p 0 600 0")
    send("report x 2 north e2 laptop 480p 0 600 0")
    send("report x 3 north e2 laptop 720p 0 0 5000")
    answer = ask("why")
    expect answer.starts_with(
      "last 300s: 1001 viewers, 101 affected, stalled 1500 of 11200 s (13.4%)\n"
    )
    expect answer.contains("\n1. server=e1: ") and not answer.contains("left out")

    send("report x 4 north e2 laptop 720p 0.001 0 0")
    expect ask("status").contains(" accepted=1004 ")
    expect ask("why") == answer_without_x
  })
}

test "a viewer who was left out counts again once enough of their time has left the window" {
  with_server("--window 10s", () => {
    send("report x 1 north e1 laptop 720p 600 0 0")
    wait(5s)
    send("report x 2 north e1 laptop 720p 21 0 0")
    expect ask("why")
      == "last 10s: no viewers\nrest: no viewers\nnote: left out 1 viewer with impossible times\nend\n"
    wait(5s)
    counts = "1 viewer, 0 affected, stalled 0 of 21 s (0.0%)"
    expect ask("why") == "last 10s: {counts}\nrest: {counts}\nend\n"
  })
}

test "surge judges impossible times on the whole window" {
  with_server(() => {
    send_together([
      "report x 1 north e1 laptop 720p 600 0 0",
      "report x 2 north e1 laptop 720p 0.001 0 0",
    ])
    send_three_faults()
    send("report x 3 north e1 laptop 720p 600 0 0")
    expect ask("surge 2") == three_faults_answer.replace(
      "end\n",
      "note: left out 1 viewer with impossible times\nend\n",
    )
  })
}

// How far a player's time is past the most that's possible.
table Excess | ms: Int {
  well_under | -300_000
  at_limit   | 0
  just_over  | 1
  far_over   | 9_000_000
}

// A player's reports take turns among its setups. Each trait is the lecture's, or else a new one.
data Setup { is_new: [Bool; 4], is_stalled: Bool }
type Setups = List<Setup> where 1 <= it.size <= 3
data Player { excess: Excess, setups: Setups }
type Players = List<Player> where it.size <= 3
type WindowSeconds = Int where 10 <= it <= 3600

fn send_players(players: [Player], window_seconds: Int) {
  for id, player in players {
    var left_ms = (2 * window_seconds + 600) * 1000 + player.excess.ms, sequence = 0
    while left_ms > 0 {
      setup = player.setups[sequence % player.setups.size]
      names = ["north", "edge-2", "laptop", "720p"]
      traits = List.filled_by(4, at => if setup.is_new[at] { "new" } else { Text(names[at]) })
      ms = min(left_ms, 250_000)
      seconds = "{ms / 1000}.{(ms % 1000).zero_pad(3)}"
      times = if setup.is_stalled { "0 {seconds}" } else { "{seconds} 0" }
      send("report odd{id} {sequence} {traits.join(" ")} {times} 1000")
      left_ms -= ms
      sequence += 1
    }
  }
}

test "apart from its note, the answer is as if those with impossible times had sent nothing" (
  players: Players,
  window_seconds: WindowSeconds,
) {
  possible = players.filter(player => player.excess.ms <= 0)
  note = match players.size - possible.size {
    0 => ""
    1 => "note: left out 1 viewer with impossible times\n"
    count => "note: left out {count} viewers with impossible times\n"
  }

  options = "--window {window_seconds}s"
  with_server(options, () => {
    send_crowds(lecture)
    send_players(possible, window_seconds)
    expected = ask("why")
    expect not expected.contains("left out")

    kill()
    scenarios.start("{addresses} {options}".words().map(word => Text(word)))
    send_crowds(lecture)
    send_players(players, window_seconds)
    expect ask("why", desk: "later") == "{expected.trim_suffix("end\n")}{note}end\n"
  })
}
