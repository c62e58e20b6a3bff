// How the same viewers' stalls have changed from the earlier period to the recent one.
import ./evidence { Audience, is_worse }
import ./report { Playtime }
import ./survey { Tally, an_audience_has_time, is_noticeable, is_tally_of_all, tally_all }
import ./viewers { Viewer, all_stalled, stalled_by, watched_by }

pub table Trend | label: Str {
  unknown       | "can't tell"
  worse         | "worse"
  better        | "better"
  steady        | "steady"
}

pub data Change { recent: Tally, earlier: Tally, trend: Trend }

// README.md's definitions, which are kept apart from the code's so that one slip can't change both.
spec fn has_doubled(from: Playtime, to: Playtime) -> Bool {
  to_ms = to.watched_ms + to.stalled_ms
  100 * to.stalled_ms >= to_ms
    and to.stalled_ms * (from.watched_ms + from.stalled_ms) >= 2 * from.stalled_ms * to_ms
}

// The earlier stalled time of those who have any recent time. A viewer has the same position in
// both lists.
pub spec fn stalled_by_stayers(recent: [Viewer], earlier: [Viewer]) -> Int {
  range_list(0, earlier.size).sum(at => {
    has_stayed = recent.get(at) is some(viewer) and watched_by(viewer) + stalled_by(viewer) > 0
    if has_stayed { stalled_by(earlier[at]) } else { 0 }
  })
}

pub spec fn has_true_trend(change: Change, min_audience: Int) -> Bool {
  Change { recent, earlier, trend } = change
  if recent.viewers < min_audience or earlier.viewers < min_audience {
    trend is :unknown
  } else if has_doubled(earlier.time, recent.time) {
    trend is :worse
  } else if has_doubled(recent.time, earlier.time) {
    trend is :better
  } else {
    trend is :steady
  }
}

fn stalls_twice_as_much(time: Playtime, other: Playtime) -> Bool {
  claim result == (time.stalled_ms > 0 and has_doubled(other, time))

  is_noticeable(time)
    and i128(time.stalled_ms) * other.total_ms() >= i128(other.stalled_ms) * time.total_ms() * 2
}

fn trend_of(recent: Tally, earlier: Tally, min_audience: Audience) -> Trend {
  if recent.viewers < min_audience or earlier.viewers < min_audience { return :unknown }
  if stalls_twice_as_much(recent.time, earlier.time) { return :worse }
  if stalls_twice_as_much(earlier.time, recent.time) { :better } else { :steady }
}

pub fn compare_periods(recent: [Viewer], earlier: [Viewer], min_audience: Audience) -> Change {
  claim is_tally_of_all(result.recent, recent) and is_tally_of_all(result.earlier, earlier)
  claim has_true_trend(result, min_audience)

  // Staff aren't given a trend on too few viewers, or one that points the wrong way.
  claim result.trend is :unknown
    or min(result.recent.viewers, result.earlier.viewers) >= min_audience
  claim if result.trend is :worse { is_worse(result.recent.time, result.earlier.time) }
  claim if result.trend is :better { is_worse(result.earlier.time, result.recent.time) }

  // Nor are they told that it's better when most of the stalls have just left with their viewers.
  claim if result.trend is :better {
    2 * stalled_by_stayers(recent, earlier) >= all_stalled(earlier)
  }

  recent_tally = tally_all(recent)
  earlier_tally = tally_all(earlier)
  proof an_audience_has_time(recent)
  proof an_audience_has_time(earlier)
  trend = trend_of(recent_tally, earlier_tally, min_audience)
  Change { recent: recent_tally, earlier: earlier_tally, trend }
}
