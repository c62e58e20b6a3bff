// When `surge` calls a line worse, better or steady, and when it can't tell.
import server/scenarios { wait }
import ./helpers { Crowd, answer_to, ask, list_in, send_crowds, send_periods, with_server }

with scenarios

test "the trend goes by the exact shares, and not by the rounded ones" {
  (earlier, recent, trend) = each(
    (0.05, 0.1, "worse"),
    (0.1, 0.05, "better"),
    (0.051, 0.1, "steady"),
    (0.0, 0.099, "steady"),
    (0.099, 0.0, "steady"),
  )
  with_server(() => {
    send_periods([Crowd { size: 10, stalled: earlier }], [Crowd { size: 10, stalled: recent }])
    expect ask("surge 2").lines()[1].ends_with("%): {trend}")
  })
}

test "surge goes by the minimum audience that's set" {
  with_server("--min-audience 101", () => {
    send_periods([Crowd { size: 100 }], [Crowd { size: 100, stalled: 2.0 }])
    expect ask("surge 2").lines()[1].ends_with(": can't tell")
  })
}

// All of e2's viewers stall for half of their time. Then `playing` of them report again with no
// stall, and the others have only paused.
fn surge_after_pausing(playing: Int, paused: Int) -> Text {
  e1 = Crowd { size: 100 }
  on_e2: List<Crowd> = [
    Crowd { name: "playing", size: playing, place: "north e2" },
    Crowd { name: "paused", size: paused, place: "north e2", is_paused: true },
  ]
  stalling = on_e2.map(crowd => Crowd { ..crowd, stalled: 5.0, is_paused: false })
  answer_to("surge 2", () => send_periods([e1] + stalling, [e1] + on_e2))
}

test "a group isn't called better until the minimum audience has played since" {
  (playing, trend) = each((9, "can't tell"), (10, "better"))
  expect list_in(surge_after_pausing(playing, paused: 11 - playing))[2]
    == "   since: {playing} viewers, stalled 0 of {playing * 10} s (0.0%): {trend}"
}

test "a viewer who has only paused since didn't stay" {
  (playing, since) = each(
    (9, "   since: 9 viewers, stalled 0 of 90 s (0.0%): can't tell"),
    (10, "   since: 10 viewers, stalled 0 of 100 s (0.0%): can't tell"),
    (50, "   since: 50 viewers, stalled 0 of 500 s (0.0%): better"),
  )
  expect list_in(surge_after_pausing(playing, paused: 100 - playing)) == [
    "1. earlier server=e2: 100 viewers, 100 affected, stalled 500 of 1000 s (50.0%)",
    "   compared with: 100 viewers, 0 affected, stalled 0 of 1000 s (0.0%)",
    since,
  ]
}

// Half of e2's viewers stall for 80%. Three seconds later, `back` of them report again from
// `server` with no stall, and so does everyone else.
fn surge_after_giving_up(back: Int, server: Str) -> Text {
  fine: List<Crowd> = [Crowd { size: 100 }, Crowd { size: 50, place: "north e2" }]
  stuck = Crowd { name: "stuck", size: 50, place: "north e2", stalled: 8.0 }
  returned = Crowd { name: "stuck", size: back, place: "north {server}" }
  answer_to("surge 2", () => send_periods(fine + [stuck], fine + [returned]))
}

test "nothing is called better when those who stalled have given up" {
  expect surge_after_giving_up(0, "e2") == """
    last 2s: 150 viewers, 0 affected, stalled 0 of 1500 s (0.0%)
       earlier: 200 viewers, stalled 400 of 2000 s (20.0%): can't tell
    1. earlier server=e2: 100 viewers, 50 affected, stalled 400 of 1000 s (40.0%)
       compared with: 100 viewers, 0 affected, stalled 0 of 1000 s (0.0%)
       since: 50 viewers, stalled 0 of 500 s (0.0%): can't tell
    rest: 100 viewers, 0 affected, stalled 0 of 1000 s (0.0%)
       earlier: 100 viewers, stalled 0 of 1000 s (0.0%): steady
    end

    """
}

test "a line is better once those who stayed in it have half of its earlier stalls" {
  (back, server, overall, since) = each(
    (24, "e2", "can't tell", "74 viewers, stalled 0 of 740 s (0.0%): can't tell"),
    (25, "e2", "better", "75 viewers, stalled 0 of 750 s (0.0%): better"),
    (50, "e1", "better", "50 viewers, stalled 0 of 500 s (0.0%): can't tell"),
  )
  lines = surge_after_giving_up(back, server).lines()
  expect lines[1] == "   earlier: 200 viewers, stalled 400 of 2000 s (20.0%): {overall}"
  expect lines[4] == "   since: {since}"
}

test "a viewer who gave up during the recent period counts as having stayed" {
  fine = Crowd { size: 20 }
  stuck = Crowd { name: "stuck", size: 20, stalled: 8.0 }
  with_server(() => {
    send_periods([fine, stuck], [fine, Crowd { ..stuck, stalled: 1.0 }])
    wait(3s)
    send_crowds([fine], sequence: 3)
    expect ask("surge 5").lines()[1]
      == "   earlier: 40 viewers, stalled 160 of 400 s (40.0%): better"
    expect ask("surge 2").lines()[1]
      == "   earlier: 40 viewers, stalled 180 of 800 s (22.5%): can't tell"
  })
}
