import ./report

fn at(seconds: Int) -> MonotonicTime {
  MonotonicTime.distant_past() + Duration.from_seconds(seconds)
}

fn State.hear(edit self, second: Int, words: Str) -> Outcome {
  @record(report.parse("report {words}") else panic("a bad report"), at(second))
}

// Each viewer's watched and stalled milliseconds.
fn State.times(self, second: Int) -> List<(Int, Int)> {
  @viewers(at(second))
    .map(viewer => (Int(viewer.time().watched_ms), Int(viewer.time().stalled_ms)))
    .sorted()
}

test "a report counts for exactly one window" {
  var state = State { window: 60s }
  expect state.hear(0, "ann 1 north edge-1 tv 720p 7 3 0") == :accepted
  expect state.hear(10, "ann 2 north edge-1 tv 720p 10 0 0") == :accepted
  expect state.times(59) == [(17_000, 3000)]
  expect state.times(60) == [(10_000, 0)]
  expect state.times(70).is_empty()
}

test "a late report counts, and a repeated one doesn't" {
  var state = State { window: 60s }
  expect state.hear(0, "ann 2 north edge-1 tv 720p 7 3 0") == :accepted
  expect state.hear(1, "ann 1 north edge-1 tv 720p 9 1 0") == :accepted
  expect state.hear(2, "ann 2 north edge-1 tv 720p 7 3 0") == :duplicate
  expect state.times(3) == [(16_000, 4000)]
}

test "a viewer who changes quality is one viewer, and one who only paused is none" {
  var state = State { window: 60s }
  _ = state.hear(0, "ann 1 north edge-1 tv 720p 4 1 0")
  _ = state.hear(0, "ann 1 north edge-1 tv 480p 3 0 2")
  _ = state.hear(0, "bob 1 north edge-1 tv 720p 0 0 10")
  expect state.times(1) == [(7000, 1000)]
}

test "a player that floods is held to its quota, until its reports age" {
  var state = State { window: 60s }
  for sequence in 0..max_reports_per_stream {
    expect state.hear(0, "ann {sequence} north edge-1 tv 720p 1 0 0") == :accepted
  }

  expect state.hear(1, "ann 9999 north edge-1 tv 720p 1 0 0") == :no_room
  expect state.hear(1, "bob 1 north edge-1 tv 720p 1 0 0") == :accepted
  expect state.hear(60, "ann 9999 north edge-1 tv 720p 1 0 0") == :accepted
}

type Few = Int where 0 <= it <= 2
data Sent { viewer: Few, quality: Few, sequence: Few, watched: Few, stalled: Few, paused: Few }
type Step = send(Sent) | wait(Few) | forget

test "the window agrees with a plain log of reports" (steps: List<Step>) {
  var state = State { window: 3s }, log = List<(Int, Sent)>(), now = 0
  for step in steps {
    match step {
      :send(sent) => {
        Sent { viewer, quality, sequence, watched, stalled, paused } = sent
        is_new = not log.any(((_, earlier)) => {
          (earlier.viewer, earlier.quality, earlier.sequence) == (viewer, quality, sequence)
        })

        words = "{viewer} {sequence} north edge-1 tv {quality} {watched} {stalled} {paused}"
        expect state.hear(now, words) == if is_new { Outcome.accepted } else { Outcome.duplicate }
        if is_new { log.push((now, sent)) }
      }
      :wait(seconds) => now += seconds
      :forget => state.forget_ended(at(now))
    }

    log.retain(((arrived, _)) => arrived > now - 3)
    var totals = List.filled(3, (0, 0))
    for (_, sent) in log {
      totals[sent.viewer].0 += sent.watched * 1000
      totals[sent.viewer].1 += sent.stalled * 1000
    }

    expect state.times(now) == totals.filter(total => total != (0, 0)).sorted()
  }
}
