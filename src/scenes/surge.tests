// How `surge` lists the groups of its two periods, and the starting quality that it goes by.
import server/scenarios { wait }
import ./helpers {
  Crowd, ask, list_in, send, send_periods, send_together, usual_crowd, with_server,
}

with scenarios

// e2 has just failed, mobile is always poor, and e3 has been mended.
pub fn send_three_faults() {
  unchanged: List<Crowd> = [
    Crowd { size: 700 },
    Crowd { size: 100, place: "mobile e1", stalled: 1.0 },
  ]
  e2 = Crowd { size: 100, place: "north e2" }
  e3 = Crowd { size: 100, place: "north e3" }
  send_periods(
    earlier: unchanged + [e2, Crowd { ..e3, stalled: 2.0 }],
    recent: unchanged + [Crowd { ..e2, stalled: 3.0 }, e3],
  )
}

pub const three_faults_answer = """
  last 2s: 1000 viewers, 200 affected, stalled 400 of 10000 s (4.0%)
     earlier: 1000 viewers, stalled 300 of 10000 s (3.0%): steady
  1. server=e2: 100 viewers, 100 affected, stalled 300 of 1000 s (30.0%)
     compared with: 900 viewers, 100 affected, stalled 100 of 9000 s (1.1%)
     earlier: 100 viewers, stalled 0 of 1000 s (0.0%): worse
  2. network=mobile: 100 viewers, 100 affected, stalled 100 of 1000 s (10.0%)
     compared with: 800 viewers, 0 affected, stalled 0 of 8000 s (0.0%)
     earlier: 100 viewers, stalled 100 of 1000 s (10.0%): steady
  3. earlier server=e3: 100 viewers, 100 affected, stalled 200 of 1000 s (20.0%)
     compared with: 700 viewers, 0 affected, stalled 0 of 7000 s (0.0%)
     since: 100 viewers, stalled 0 of 1000 s (0.0%): better
  rest: 700 viewers, 0 affected, stalled 0 of 7000 s (0.0%)
     earlier: 700 viewers, stalled 0 of 7000 s (0.0%): steady
  end

  """

test "surge tells what has just gone wrong from what was already bad and what is over" {
  with_server(() => {
    send_three_faults()
    expect ask("surge 2") == three_faults_answer
  })
}

test "a surge that hits everyone is called worse, though no group is blamed" {
  with_server(() => {
    send_periods([Crowd { size: 200 }], [Crowd { size: 200, stalled: 2.0 }])
    expect ask("surge 2") == """
      last 2s: 200 viewers, 200 affected, stalled 400 of 2000 s (20.0%)
         earlier: 200 viewers, stalled 0 of 2000 s (0.0%): worse
      rest: 200 viewers, 200 affected, stalled 400 of 2000 s (20.0%)
         earlier: 200 viewers, stalled 0 of 2000 s (0.0%): worse
      note: no group that's large enough stands out in the rest
      end

      """
  })
}

test "earlier groups get the room that the recent ones leave" {
  e0 = Crowd { size: 1000, place: "north e0" }
  var earlier = List.filled_by(6, at => Crowd { size: 100, place: "north e{at + 1}" })
  var recent = copy earlier
  for edit crowd in recent[..4] { crowd.stalled = 2.0 }
  earlier[4].stalled = 8.0
  earlier[5].stalled = 9.0
  with_server(() => {
    send_periods([e0] + earlier, [e0] + recent)
    answer = ask("surge 2")
    for i in 1..=4 { expect answer.contains("\n{i}. server=e{i}: ") }
    expect answer.ends_with("""
      5. earlier server=e6: 100 viewers, 100 affected, stalled 900 of 1000 s (90.0%)
         compared with: 1100 viewers, 100 affected, stalled 800 of 11000 s (7.3%)
         since: 100 viewers, stalled 0 of 1000 s (0.0%): better
      rest: 1100 viewers, 0 affected, stalled 0 of 11000 s (0.0%)
         earlier: 1100 viewers, stalled 800 of 11000 s (7.3%): better
      end

      """)
  })
}

test "an earlier group has the lines of the look that found it, before its trend" {
  fine = Crowd { size: 20, place: "annex e2" }
  earlier = usual_crowd + [Crowd { ..fine, name: "frozen", stalled: 10.0 }, fine]
  with_server(() => {
    send_periods(earlier, recent: earlier.map(crowd => Crowd { ..crowd, stalled: 0.0 }))
    expect ask("surge 2") == """
      last 2s: 1040 viewers, 0 affected, stalled 0 of 10400 s (0.0%)
         earlier: 1040 viewers, stalled 360 of 10400 s (3.5%): better
      1. earlier network=annex: 40 viewers, 20 affected, stalled 200 of 400 s (50.0%)
         compared with: 1000 viewers, 400 affected, stalled 160 of 10000 s (1.6%)
         stalling for 50% or more: 20 of these viewers, 0 of the others
         can't be told apart from: server=e2
         since: 40 viewers, stalled 0 of 400 s (0.0%): better
      rest: 1000 viewers, 0 affected, stalled 0 of 10000 s (0.0%)
         earlier: 1000 viewers, stalled 160 of 10000 s (1.6%): better
      end

      """
  })
}

// A line's stalled and total seconds.
fn seconds_in(line: Str) -> (Int, Int) {
  counts = line.cut_text("stalled ").1 else return (0, 0)
  [stalled, "of", total, ..] = counts.words().list()[..] else panic("no seconds in {line}")
  (stalled.to_int() else panic("not whole"), total.to_int() else panic("not whole"))
}

fn sum_of(times: [(Int, Int)]) -> (Int, Int) { (times.sum(one => one.0), times.sum(one => one.1)) }

// Twelve viewers send this, and then a second or none passes. A few of these can add up to
// impossible times.
data Burst { crowd: Few, traits: [Bool; 4], watched: u8, stalled: u8, is_last_in_second: Bool }
type Few = Int where 0 <= it <= 3
type Bursts = List<Burst> where it.size <= 10
type Span = Int where 1 <= it <= 4

test "surge's lines add up to its periods, and those to why's totals" (bursts: Bursts, span: Span) {
  with_server("--window 5s", () => {
    for at, burst in bursts {
      traits = burst.traits.map(bit => "{Int(bit)}").join(" ")
      send_together(List.filled_by(12, i => {
        "report v{burst.crowd}-{i} {at} {traits} {burst.watched} {burst.stalled} 7".bytes
      }))

      if burst.is_last_in_second { wait(1s) }
    }

    // Both are asked at once, so that no report leaves the window between them.
    (why, surge) = ask("why\nsurge {span}").cut_text("end\n")
    var recent = List<(Int, Int)>(), earlier = List<(Int, Int)>()
    for line in (surge else panic("one answer")).lines() {
      if line.starts_with("   mostly ") { continue }  // Its seconds are in its group's line too.
      if line.contains("compared with") or not line.contains("viewer") or line.starts_with("note") {
        continue
      }

      if line.contains(" earlier") {
        earlier.push(seconds_in(line))
      } else {
        recent.push(seconds_in(line))
      }
    }

    expect sum_of(recent[1..]) == recent[0] and sum_of(earlier[1..]) == earlier[0]
    expect sum_of([recent[0], earlier[0]]) == seconds_in(why.lines()[0])
  })
}

// Five viewers on e1 and 50 on e2 start to stall, and drop from 720p to 360p.
fn send_step_down(were_paused: Bool = false, gap: Duration = 3s) {
  fine: List<Crowd> = [Crowd { size: 95 }, Crowd { size: 50, place: "north e2" }]
  stalling: List<Crowd> = [
    Crowd { name: "few", size: 5 },
    Crowd { name: "many", size: 50, place: "north e2" },
  ]
  send_periods(
    earlier: fine + stalling.map(crowd => Crowd { ..crowd, is_paused: were_paused }),
    recent: fine + stalling.map(crowd => Crowd { ..crowd, player: "laptop 360p", stalled: 4.0 }),
    gap,
  )
}

test "surge blames the server, and not the quality that its viewers dropped to" {
  with_server(() => {
    send_step_down()
    expect list_in(ask("surge 2")) == [
      "1. server=e2: 100 viewers, 50 affected, stalled 200 of 1000 s (20.0%)",
      "   compared with: 100 viewers, 5 affected, stalled 20 of 1000 s (2.0%)",
      "   earlier: 100 viewers, stalled 0 of 1000 s (0.0%): worse",
    ]
    answer = ask("why")
    expect answer.contains("\n1. quality=360p: ") and not answer.contains("\n2. ")
  })
}

const started_low: List<Text> = [
  "1. quality=360p: 55 viewers, 55 affected, stalled 220 of 550 s (40.0%)",
  "   compared with: 145 viewers, 0 affected, stalled 0 of 1450 s (0.0%)",
  "   earlier: no viewers: can't tell",
]

test "a report that's wholly paused doesn't set the starting quality" {
  with_server(() => {
    send_step_down(were_paused: true)
    expect list_in(ask("surge 2")) == started_low
  })
}

test "a report that has left the window doesn't set the starting quality" {
  with_server("--window 10s", () => {
    send_step_down(gap: 9s)
    wait(1.5s)
    expect list_in(ask("surge 2")) == started_low
  })
}

test "of two reports that arrive together, the first sets the starting quality" {
  (first, second) = each(("720p", "360p"), ("360p", "720p"))
  with_server(() => {
    for i in 0..20 {
      // The second's stream is the older one, and has the lower sequence number.
      sent = [
        "1 north e1 tv {second} 0 0 9",
        "3 north e1 tv {first} 4 1 0",
        "2 north e1 tv {second} 1 4 0",
      ]
      send_together(sent.map(words => "report v{i} {words}".bytes), pause: none)
      send("report fine{i} 1 north e1 tv 1080p 10 0 0")
    }

    expect list_in(ask("surge"))[0]
      == "1. quality={first}: 20 viewers, 20 affected, stalled 100 of 200 s (50.0%)"
  })
}
