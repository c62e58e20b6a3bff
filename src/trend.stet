// How the same viewers' stalls have changed from the earlier period to the recent one.
import ./evidence { Audience }
import ./report { Playtime }
import ./survey { Tally, is_noticeable, tally_all }
import ./viewers { Viewer }

pub table Trend | label: Str {
  unknown       | "can't tell"
  worse         | "worse"
  better        | "better"
  steady        | "steady"
}

pub data Change { recent: Tally, earlier: Tally, trend: Trend }

fn stalls_twice_as_much(time: Playtime, other: Playtime) -> Bool {
  is_noticeable(time)
    and i128(time.stalled_ms) * other.total_ms() >= i128(other.stalled_ms) * time.total_ms() * 2
}

fn trend_of(recent: Tally, earlier: Tally, min_audience: Audience) -> Trend {
  if recent.viewers < min_audience or earlier.viewers < min_audience { return :unknown }
  if stalls_twice_as_much(recent.time, earlier.time) { return :worse }
  if stalls_twice_as_much(earlier.time, recent.time) { :better } else { :steady }
}

pub fn compare_periods(recent: [Viewer], earlier: [Viewer], min_audience: Audience) -> Change {
  recent_tally = tally_all(recent)
  earlier_tally = tally_all(earlier)
  trend = trend_of(recent_tally, earlier_tally, min_audience)
  Change { recent: recent_tally, earlier: earlier_tally, trend }
}
