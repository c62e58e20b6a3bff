import ./samples { crowd, padded, stream }

// Ten viewers, who each stalled for this many milliseconds of 10 s in each period.
fn trend_from(earlier_ms: Int, recent_ms: Int) -> Trend {
  tallies = [recent_ms, earlier_ms].map(ms => Tally {
    viewers: 10,
    time: Playtime { watched_ms: 10 * (10_000 - ms), stalled_ms: 10 * ms },
  })

  trend_of(tallies[0], tallies[1], stayers_ms: 10 * earlier_ms, min_audience: 10)
}

test trend_from {
  0, 0           => :steady
  50, 100        => :worse
  51, 100        => :steady
  0, 99          => :steady
  0, 100         => :worse
  100, 50        => :better
  100, 51        => :steady
  99, 0          => :steady
  100, 0         => :better
  5000, 10_000   => :worse
  10_000, 10_000 => :steady
}

test "shares are compared, and not seconds" {
  change = compare_periods(
    padded(crowd(10, "north e1 tv 720p", 5s), 90),
    crowd(90, "north e1 tv 720p", 5s),
    10,
  )
  expect change.trend == :steady
}

test "a trend needs the minimum audience in both periods" {
  (recent, earlier) = (each(0, 10, 11), each(0, 10, 11))
  change = compare_periods(
    padded(crowd(recent, "north e1 tv 720p", 50s), 11),
    padded(crowd(earlier, "north e1 tv 720p", 0s), 11),
    11,
  )
  expect change.trend == if recent == 11 and earlier == 11 { Trend.worse } else { Trend.unknown }
}

test "staying goes by stalled seconds and not by viewers, and changes only a trend that's better" {
  (gone, now, trend) =
    each((100, 0, Trend.better), (101, 0, :unknown), (101, 15, :steady), (101, 50, :worse))
  earlier = crowd(10, "north e1 tv 720p", 10s)
    + [Viewer { streams: [stream("north e1 tv 720p", 0s, 1s * gone)] }]
  expect compare_periods(padded(crowd(10, "north e1 tv 720p", 1s * now), 11), earlier, 10).trend
    == trend
}
