// How the same viewers' stalls have changed from the earlier period to the recent one.
import ./evidence { Audience, is_worse }
import ./report { Playtime }
import ./survey { Tally, an_audience_has_time, is_noticeable, is_tally_of_all, tally_all }
import ./viewers { Viewer, all_stalled, stalled_by, watched_by }

pub table Trend | label: Str {
  unknown       | "can't tell"
  worse         | "worse"
  better        | "better"
  steady        | "steady"
}

pub data Change { recent: Tally, earlier: Tally, trend: Trend }

// README.md's definitions, which are kept apart from the code's so that one slip can't change both.
spec fn has_doubled(from: Playtime, to: Playtime) -> Bool {
  to_ms = to.watched_ms + to.stalled_ms
  100 * to.stalled_ms >= to_ms
    and to.stalled_ms * (from.watched_ms + from.stalled_ms) >= 2 * from.stalled_ms * to_ms
}

// The earlier stalled time of those who have any recent time.
pub spec fn stalled_by_stayers(recent: [Viewer], earlier: [Viewer]) -> Int {
  range_list(0, earlier.size).sum(at => {
    has_stayed = recent.get(at) is some(viewer) and watched_by(viewer) + stalled_by(viewer) > 0
    if has_stayed { stalled_by(earlier[at]) } else { 0 }
  })
}

pub spec fn has_true_trend(change: Change, stayers_ms: Int, min_audience: Int) -> Bool {
  Change { recent, earlier, trend } = change
  if recent.viewers < min_audience or earlier.viewers < min_audience {
    trend is :unknown
  } else if has_doubled(earlier.time, recent.time) {
    trend is :worse
  } else if has_doubled(recent.time, earlier.time) {
    if 2 * stayers_ms >= earlier.time.stalled_ms { trend is :better } else { trend is :unknown }
  } else {
    trend is :steady
  }
}

fn stalls_twice_as_much(time: Playtime, other: Playtime) -> Bool {
  claim result == (time.stalled_ms > 0 and has_doubled(other, time))

  is_noticeable(time)
    and i128(time.stalled_ms) * other.total_ms() >= i128(other.stalled_ms) * time.total_ms() * 2
}

fn stayers_stalled_ms(recent: [Viewer], earlier: [Viewer]) -> Int {
  claim result == stalled_by_stayers(recent, earlier)

  var stalled_ms = 0
  for at, viewer in earlier {
    invariant stalled_ms == stalled_by_stayers(recent, earlier[..at])

    if recent[at].time().total_ms() > 0 { stalled_ms += viewer.time().stalled_ms }
  }

  stalled_ms
}

// `stayers_ms` is the earlier stalled time of the viewers who have recent time too.
fn trend_of(recent: Tally, earlier: Tally, stayers_ms: Int, min_audience: Audience) -> Trend {
  if recent.viewers < min_audience or earlier.viewers < min_audience { return :unknown }
  if stalls_twice_as_much(recent.time, earlier.time) { return :worse }
  if not stalls_twice_as_much(earlier.time, recent.time) { return :steady }
  if stayers_ms * 2 >= earlier.time.stalled_ms { :better } else { :unknown }
}

// Both lists have the same viewers in the same order, even those with no time in a period.
pub fn compare_periods(recent: [Viewer], earlier: [Viewer], min_audience: Audience) -> Change {
  require recent.size == earlier.size

  claim is_tally_of_all(result.recent, recent) and is_tally_of_all(result.earlier, earlier)
  claim has_true_trend(result, stalled_by_stayers(recent, earlier), min_audience)

  // Staff aren't given a trend on too few viewers, or one that points the wrong way.
  claim result.trend is :unknown
    or min(result.recent.viewers, result.earlier.viewers) >= min_audience
  claim if result.trend is :worse { is_worse(result.recent.time, result.earlier.time) }
  claim if result.trend is :better { is_worse(result.earlier.time, result.recent.time) }

  // Nor are they told that it's better when most of the stalls have just left with their viewers.
  claim if result.trend is :better {
    2 * stalled_by_stayers(recent, earlier) >= all_stalled(earlier)
  }

  recent_tally = tally_all(recent)
  earlier_tally = tally_all(earlier)
  proof an_audience_has_time(recent)
  proof an_audience_has_time(earlier)
  trend = trend_of(recent_tally, earlier_tally, stayers_stalled_ms(recent, earlier), min_audience)
  Change { recent: recent_tally, earlier: earlier_tally, trend }
}
