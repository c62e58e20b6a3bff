import ./samples { crowd, stream }
import ./viewers { total_time, only }

// The label and the audience of the worst part of `server=e2`.
fn blamed(viewers: [Viewer], min_audience: Audience = 10) -> Text {
  group = Group { first: Trait { kind: :server, name: "e2" } }
  whole = total_time(only(viewers, group))
  part = worst_part(viewers, group, whole, min_audience) else return ""
  "{part.label()}: {part.viewers}"
}

fn qualifies_ms(stalled: Int, total: Int, other_stalled: Int, other_total: Int) -> Bool {
  time = Playtime { watched_ms: total - stalled, stalled_ms: stalled }
  outside = Playtime { watched_ms: other_total - other_stalled, stalled_ms: other_stalled }
  qualifies(time, time.plus(outside))
}

// Each pair of rows is a millisecond apart, on the two sides of one condition.
test qualifies_ms {
  101, 200, 100, 1000 => true
  100, 200, 100, 1000 => false
  400, 800, 0, 200    => true
  400, 801, 0, 200    => false
  300, 1000, 50, 500  => true
  299, 1000, 50, 500  => false
}

expect blamed([]) == ""
expect blamed(crowd(50, "north e2 tv 720p", 40s)) == ""

test "a part below the minimum audience isn't blamed" {
  laptops = crowd(40, "north e2 laptop 720p", 1s)
  expect blamed(laptops + crowd(9, "north e2 tv 720p", 90s)) == ""
  expect blamed(laptops + crowd(10, "north e2 tv 720p", 90s)) == "device=tv: 10"
  expect blamed(laptops + crowd(10, "north e2 tv 720p", 90s), min_audience: 11) == ""
}

test "a part that's too small doesn't hide one that may be blamed" {
  viewers = crowd(9, "north e2 tv 1080p", 90s)
    + crowd(11, "north e2 tv 720p", 20s)
    + crowd(40, "north e2 laptop 720p", 0s)
  expect blamed(viewers, min_audience: 9) == "quality=1080p: 9"
  expect blamed(viewers) == "device=tv: 20"
}

test "a part's audience has each viewer once, and only if they had time in it" {
  restless = Viewer { streams: List.filled_by(20, i => stream("north e2 tv q{i}", 0s, 10s)) }
  moved = Viewer {
    streams: [stream("north e1 tv 720p", 5s, 5s), stream("north e2 pc 720p", 9s, 0s)],
  }

  idle = Viewer { streams: [stream("north e2 tv 720p", 0s, 0s)] }
  viewers = crowd(40, "north e2 pc 720p", 0s) + [restless, moved, idle]
  expect blamed(viewers) == ""
  expect blamed(viewers, min_audience: 1) == "device=tv: 1"
}

test "a part is found wherever its viewers come among the others" (at: u8) {
  var viewers = List.filled_by(99, i => Viewer { streams: [stream("north e2 d{i} 720p", 99s, 1s)] })
  for i in 0..10 {
    viewers.insert(Int(at) * (i + 1) % 100, Viewer {
      streams: [stream("north e2 tv 720p", 0s, 10s)],
    })
  }

  expect blamed(viewers) == "device=tv: 10"
}

test "parts with equal shares go by their descriptions, and not by their sizes or their kinds" {
  healthy = crowd(40, "north e2 laptop 720p", 0s)
  viewers = healthy + crowd(20, "annex e2 tv 1080p", 30s) + crowd(10, "annex e2 laptop 720p", 30s)
  expect blamed(viewers) == "device=tv: 20"
  expect blamed(healthy + crowd(20, "annex e2 laptop 1080p", 30s)) == "network=annex: 20"
}

test "shares are compared exactly, even where a float couldn't tell them apart" {
  ms = 1_000_000_000
  viewers = [("tv 1080p", ms, 1), ("laptop 1080p", 1, 0), ("laptop 720p", 0, ms)].map(
    ((words, stalled_ms, watched_ms)) => Viewer {
      streams: [stream("north e2 {words}", 1ms * watched_ms, 1ms * stalled_ms)],
    }
  )
  expect blamed(viewers, min_audience: 1) == "quality=1080p: 2"
}
