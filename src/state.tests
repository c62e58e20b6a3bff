import random
import ./report

fn at(seconds: Int) -> MonotonicTime {
  MonotonicTime.distant_past() + Duration.from_seconds(seconds)
}

fn State.hear(edit self, second: Int, words: Str) -> Outcome {
  @record(report.parse("report {words}") else panic("a bad report"), at(second))
}

fn State.sweep(edit self, second: Int) {
  for key in @stale_streams(at(second), @stream_count()) { @forget_old(key, at(second)) }
}

// Each viewer's watched and stalled milliseconds.
fn State.times(self, second: Int) -> List<(Int, Int)> {
  @viewers(at(second))
    .map(viewer => (Int(viewer.time().watched_ms), Int(viewer.time().stalled_ms)))
    .sorted()
}

test "a report counts for exactly one window" {
  var state = State { window: 60s }
  expect state.hear(0, "ann 1 north edge-1 tv 720p 7 3 0") == :accepted
  expect state.hear(10, "ann 2 north edge-1 tv 720p 10 0 0") == :accepted
  expect state.times(59) == [(17_000, 3000)]
  expect state.times(60) == [(10_000, 0)]
  expect state.times(70).is_empty()
}

test "a late report counts, and a repeated one doesn't" {
  var state = State { window: 60s }
  expect state.hear(0, "ann 2 north edge-1 tv 720p 7 3 0") == :accepted
  expect state.hear(1, "ann 1 north edge-1 tv 720p 9 1 0") == :accepted
  expect state.hear(2, "ann 2 north edge-1 tv 720p 7 3 0") == :duplicate
  expect state.times(3) == [(16_000, 4000)]
}

test "a viewer who changes quality is one viewer, and one who only paused is none" {
  var state = State { window: 60s }
  _ = state.hear(0, "ann 1 north edge-1 tv 720p 4 1 0")
  _ = state.hear(0, "ann 1 north edge-1 tv 480p 3 0 2")
  _ = state.hear(0, "bob 1 north edge-1 tv 720p 0 0 10")
  expect state.times(1) == [(7000, 1000)]
}

test "a player that floods is held to its quota, until its reports age" {
  var state = State { window: 60s }
  for sequence in 0..4000 {
    expect state.hear(0, "ann {sequence} north edge-1 tv 720p 1 0 0") == :accepted
  }

  expect state.hear(1, "ann 9999 north edge-1 tv 720p 1 0 0") == :no_room
  expect state.hear(1, "bob 1 north edge-1 tv 720p 1 0 0") == :accepted
  expect state.hear(60, "ann 9999 north edge-1 tv 720p 1 0 0") == :accepted
}

test "a report isn't lost if it arrives while its stream is being swept" {
  var state = State { window: 60s }
  _ = state.hear(0, "ann 1 north edge-1 tv 720p 7 3 0")
  [key] = state.stale_streams(at(60), 5)[..] else panic("one stale stream")
  _ = state.hear(61, "ann 2 north edge-1 tv 720p 9 1 0")
  state.forget_old(key, at(60))
  expect state.times(61) == [(9000, 1000)]
}

test "each loss is remembered for exactly one window from the latest" {
  loss = each(Loss.all)
  var state = State { window: 60s }
  expect state.losses(at(0)).is_empty()
  for second in [0, 10] { state.remember_loss(loss, at(second)) }
  state.count_outcome(:accepted)
  expect state.losses(at(70) - 1us) == [loss]
  expect state.losses(at(70)).is_empty()
}

test "a report is recent until exactly the span has passed, and then earlier until it leaves" {
  var state = State { window: 60s }
  _ = state.hear(0, "ann 1 north edge-1 tv 720p 7 3 0")
  time = Playtime { watched_ms: 7000, stalled_ms: 3000 }
  (age, recent, earlier) =
    each((10s - 1us, time, Playtime {}), (10s, Playtime {}, time), (60s - 1us, Playtime {}, time))
  stream = state.histories(at(0) + age, 10s)[0].streams[0]
  expect stream.recent == recent and stream.earlier == earlier
  expect state.histories(at(60), 10s).is_empty()
}

type Few = Int where 0 <= it <= 2

// Each differs from the first in one attribute, so that leaving any out would merge two streams.
table Setup     | words: Str {
  usual         | "north edge-1 tv 720p"
  other_network | "south edge-1 tv 720p"
  other_server  | "north edge-2 tv 720p"
  other_device  | "north edge-1 pc 720p"
  other_quality | "north edge-1 tv 480p"
}

data Sent { viewer: Few, setup: Setup, sequence: Few, watched: Few, stalled: Few, paused: Few }
type Step = send(Sent) | wait(Few) | forget

// A stream's attributes, and its watched and stalled milliseconds.
type Played = (Text, Int, Int)

fn played_as(attributes: Attributes, time: Playtime) -> Played {
  Attributes { network, server, device, quality } = attributes
  ("{network} {server} {device} {quality}", Int(time.watched_ms), Int(time.stalled_ms))
}

fn State.played(self, second: Int) -> List<List<Played>> {
  @viewers(at(second))
    .map(viewer => viewer.streams.map(stream => played_as(stream.attributes, stream.time)).sorted())
    .sorted()
}

fn played_in_log(log: [(Int, Sent)]) -> List<List<Played>> {
  var viewers = List<List<Played>>()
  for viewer in 0..=2 {
    var streams = List<Played>()
    for setup in Setup.all {
      own = log
        .map(((_, sent)) => sent)
        .filter(sent => sent.viewer == viewer and sent.setup == setup)
      watched = own.sum(sent => sent.watched * 1000)
      stalled = own.sum(sent => sent.stalled * 1000)
      if watched + stalled > 0 { streams.push((setup.words, watched, stalled)) }
    }

    if not streams.is_empty() { viewers.push(streams.sorted()) }
  }

  viewers.sorted()
}

// Each viewer's streams, in the order that they first had any time, with their recent and earlier
// time.
type Split = List<List<(Played, Played)>>

fn State.split(self, second: Int, span: Int) -> Split {
  @histories(at(second), Duration.from_seconds(span))
    .map(history => {
      history.streams.sorted_by(stream => stream.first_report).map(stream => {
        (played_as(stream.attributes, stream.recent), played_as(stream.attributes, stream.earlier))
      })
    })
    .sorted()
}

fn split_in_log(log: [(Int, Sent)], now: Int, span: Int) -> Split {
  var viewers = Map<Int, Map<Setup, (Played, Played)>>()
  for (arrived, sent) in log {
    if sent.watched + sent.stalled == 0 { continue }
    nothing: Played = (sent.setup.words, 0, 0)
    edit streams = viewers.get_or_insert(sent.viewer, Map())
    edit both = streams.get_or_insert(sent.setup, (nothing, nothing))
    edit played = if now - arrived < span { both.0 } else { both.1 }
    played.1 += sent.watched * 1000
    played.2 += sent.stalled * 1000
  }

  viewers.values().map(streams => streams.values()).sorted()
}

fn compare_with_plain_log(steps: [Step]) {
  var state = State { window: 3s }, log = List<(Int, Sent)>(), now = 0
  for step in steps {
    match step {
      :send(sent) => {
        Sent { viewer, setup, sequence, watched, stalled, paused } = sent
        is_new = not log.any(((_, logged)) => Sent { ..logged, paused } == sent)
        words = "{viewer} {sequence} {setup.words} {watched} {stalled} {paused}"
        expect state.hear(now, words) == if is_new { Outcome.accepted } else { Outcome.duplicate }
        if is_new { log.push((now, sent)) }
      }
      :wait(seconds) => now += seconds
      :forget => {
        state.sweep(now)
        expect state.stream_count()
          == Set.of(log.map(((_, sent)) => (sent.viewer, sent.setup))).size
        expect state.streams.keys().sum(key => state.streams.at(key).size) == log.size
      }
    }

    log.retain(((arrived, _)) => arrived > now - 3)
    expect state.played(now) == played_in_log(log)
    for span in 1..=2 {
      expect state.split(now, span) == split_in_log(log, now, span)
    }
  }
}

test "the window agrees with a plain log of reports" (steps: List<Step>) {
  compare_with_plain_log(steps)
}

// Generated lists are mostly too short and too quiet to repeat a report as it leaves the window.
test "the window agrees with a plain log through a long and busy lecture" {
  var rng = random.new(1)
  compare_with_plain_log(List.filled_by(2000, _ => match rng.below(12) {
    0 => Step.wait(rng.below(3))
    1 => Step.forget
    else => Step.send(Sent {
      viewer: rng.below(3),
      setup: Setup.all[rng.below(5)],
      sequence: rng.below(3),
      watched: rng.below(3),
      stalled: rng.below(3),
      paused: rng.below(3),
    })
  }))
}
