// Which groups `why` blames, on each of its looks, and the minimum audience.
import server/scenarios
import ./helpers {
  Crowd, answer_to, ask, lecture, list_in, send, send_crowds, usual_crowd, with_server,
}

with scenarios

test "the minimum audience is 10 unless it's set" {
  with_server(() => {
    send_crowds([Crowd { size: 30 }, Crowd { size: 9, place: "annex e1", stalled: 10.0 }])
    expect not ask("why").contains("annex")
    send("report tenth 1 annex e1 laptop 720p 0 10 0")
    expect ask("why").contains("1. network=annex: 10 viewers")
  })
}

test "neither a paused viewer nor more reports make up the minimum audience" {
  with_server("--min-audience 11 --window 1m", () => {
    send_crowds(lecture)
    send("report stuck-0 2 north edge-2 laptop 720p 0 10 0")
    send("report idle 1 north edge-2 laptop 720p 0 0 10")

    // The pair is one viewer short. Its campus is large enough, and half of it is affected.
    expect ask("why") == """
      last 60s: 40 viewers, 10 affected, stalled 45 of 410 s (11.0%)
      1. network=north: 20 viewers, 10 affected, stalled 45 of 210 s (21.4%)
         compared with: 20 viewers, 0 affected, stalled 0 of 200 s (0.0%)
      rest: 20 viewers, 0 affected, stalled 0 of 200 s (0.0%)
      end

      """
  })
}

test "an outage on both campuses is blamed on both, though few viewers are left to compare with" {
  with_server(() => {
    send_crowds([
      Crowd { size: 400, place: "north e1", stalled: 3.0 },
      Crowd { size: 400, place: "south e1", stalled: 3.0 },
      Crowd { size: 90, place: "home e1" },
    ])
    expect ask("why") == """
      last 300s: 890 viewers, 800 affected, stalled 2400 of 8900 s (27.0%)
      1. network=north: 400 viewers, 400 affected, stalled 1200 of 4000 s (30.0%)
         compared with: 490 viewers, 400 affected, stalled 1200 of 4900 s (24.5%)
         spared: 0 of these viewers, 90 of the others
      2. network=south: 400 viewers, 400 affected, stalled 1200 of 4000 s (30.0%)
         compared with: 90 viewers, 0 affected, stalled 0 of 900 s (0.0%)
      rest: 90 viewers, 0 affected, stalled 0 of 900 s (0.0%)
      end

      """
  })
}

test "six failing servers of seven fill the list, and only the first needs a second look" {
  with_server(() => {
    for i in 1..=6 {
      send_crowds([Crowd { size: 100, place: "north e{i}", stalled: 3.0 }])
    }

    send_crowds([Crowd { size: 100, place: "north e7" }])
    expect ask("why") == """
      last 300s: 700 viewers, 600 affected, stalled 1800 of 7000 s (25.7%)
      1. server=e1: 100 viewers, 100 affected, stalled 300 of 1000 s (30.0%)
         compared with: 600 viewers, 500 affected, stalled 1500 of 6000 s (25.0%)
         spared: 0 of these viewers, 100 of the others
      2. server=e2: 100 viewers, 100 affected, stalled 300 of 1000 s (30.0%)
         compared with: 500 viewers, 400 affected, stalled 1200 of 5000 s (24.0%)
      3. server=e3: 100 viewers, 100 affected, stalled 300 of 1000 s (30.0%)
         compared with: 400 viewers, 300 affected, stalled 900 of 4000 s (22.5%)
      4. server=e4: 100 viewers, 100 affected, stalled 300 of 1000 s (30.0%)
         compared with: 300 viewers, 200 affected, stalled 600 of 3000 s (20.0%)
      5. server=e5: 100 viewers, 100 affected, stalled 300 of 1000 s (30.0%)
         compared with: 200 viewers, 100 affected, stalled 300 of 2000 s (15.0%)
      rest: 200 viewers, 100 affected, stalled 300 of 2000 s (15.0%)
      note: the list is full, so other groups may be affected too
      end

      """
  })
}

test "nine frozen viewers don't hide a failing server" {
  with_server(() => {
    send_crowds([
      Crowd { size: 100, place: "north e1", stalled: 1.0 },
      Crowd { size: 100, place: "north e2" },
      Crowd { name: "frozen", size: 9, place: "north e2", stalled: 10.0 },
    ])
    expect ask("why") == """
      last 300s: 209 viewers, 109 affected, stalled 190 of 2090 s (9.1%)
      1. server=e1: 100 viewers, 100 affected, stalled 100 of 1000 s (10.0%)
         compared with: 109 viewers, 9 affected, stalled 90 of 1090 s (8.3%)
         spared: 0 of these viewers, 100 of the others
      rest: 109 viewers, 9 affected, stalled 90 of 1090 s (8.3%)
      note: no group that's large enough stands out in the rest
      end

      """
  })
}

test "a server that's a little worse isn't blamed for an outage that spares nobody" {
  with_server(() => {
    send_crowds([
      Crowd { size: 400, place: "north e1", stalled: 2.2 },
      Crowd { size: 400, place: "north e2", stalled: 2.0 },
    ])
    expect ask("why") == """
      last 300s: 800 viewers, 400 affected, stalled 1680 of 8000 s (21.0%)
      rest: 800 viewers, 400 affected, stalled 1680 of 8000 s (21.0%)
      note: no group that's large enough stands out in the rest
      end

      """
  })
}

// Half of the annex's 40 viewers stall.
fn annex(stalled: F64) -> List<Crowd> {
  fine = Crowd { size: 20, place: "annex e1" }
  [Crowd { ..fine, name: "stuck", stalled }, fine]
}

test "a campus with half of its viewers frozen is named, with the counts that show it" {
  with_server(() => {
    send_crowds(usual_crowd + annex(10.0))
    group = """
      1. network=annex: 40 viewers, 20 affected, stalled 200 of 400 s (50.0%)
         compared with: 1000 viewers, 400 affected, stalled 160 of 10000 s (1.6%)
         stalling for 50% or more: 20 of these viewers, 0 of the others
      """
    expect ask("why").contains("\n{group}\nrest: ")
    expect ask("surge").contains("\n{group}\n   earlier: no viewers: can't tell\nrest: ")
  })
}

test "the third look lowers its bar for viewers who are just under it" {
  (stalled, counts, bar) =
    each((4.999, "99.98 of 400 s (25.0%)", 25), (2.499, "49.98 of 400 s (12.5%)", 10))
  expect list_in(answer_to("why", () => send_crowds(usual_crowd + annex(stalled)))) == [
    "1. network=annex: 40 viewers, 20 affected, stalled {counts}",
    "   compared with: 1000 viewers, 400 affected, stalled 160 of 10000 s (1.6%)",
    "   stalling for {bar}% or more: 20 of these viewers, 0 of the others",
  ]
}

test "a weaker group is listed first if it's found on a look before the stronger one's" {
  south = Crowd { size: 40, place: "south e1", stalled: 1.0 }
  expect answer_to("why", () => send_crowds(usual_crowd + annex(10.0) + [south])) == """
    last 300s: 1080 viewers, 460 affected, stalled 400 of 10800 s (3.7%)
    1. network=south: 40 viewers, 40 affected, stalled 40 of 400 s (10.0%)
       compared with: 1040 viewers, 420 affected, stalled 360 of 10400 s (3.5%)
    2. network=annex: 40 viewers, 20 affected, stalled 200 of 400 s (50.0%)
       compared with: 1000 viewers, 400 affected, stalled 160 of 10000 s (1.6%)
       stalling for 50% or more: 20 of these viewers, 0 of the others
    rest: 1000 viewers, 400 affected, stalled 160 of 10000 s (1.6%)
    note: no group that's large enough stands out in the rest
    end

    """
}

test "capitals come first in a tie" {
  crowds: List<Crowd> = [
    Crowd { size: 100 },
    Crowd { size: 10, place: "annex e1", stalled: 5.0 },
    Crowd { size: 10, place: "West e1", stalled: 5.0 },
  ]
  groups = list_in(answer_to("why", () => send_crowds(crowds))).filter(line => line[0] != ' ')
  expect groups.map(line => line.cut(':').0) == ["1. network=West", "2. network=annex"]
}
