// Explains the recent stalls and then the earlier ones, and says how each group has changed.
import ./evidence { Audience }
import ./explain { Finding, max_findings, strongest }
import ./history { Period }
import ./trend { Change, compare_periods }
import ./viewers { Viewer, only, without }

// `finding` is about the period in which the group was found, and `change` is about the time that
// it set aside in both.
pub data Listing { period: Period, finding: Finding, change: Change }

pub data Surge { everyone: Change, listings: List<Listing>, rest: Change }

pub fn explain_surge(
  take recent: List<Viewer>,
  take earlier: List<Viewer>,
  min_audience: Audience,
) -> Surge {
  everyone = compare_periods(recent, earlier, min_audience)
  var listings = List<Listing>(), period = Period.recent
  while listings.size < max_findings {
    found = match period {
      :recent => strongest(recent, min_audience)
      :earlier => strongest(earlier, min_audience)
    }

    finding = found else {
      if period is :earlier { break }
      period = :earlier
      continue
    }

    group = finding.group
    change = compare_periods(only(recent, group), only(earlier, group), min_audience)
    recent = without(recent, group)
    earlier = without(earlier, group)
    listings.push(Listing { period, finding, change })
  }

  Surge { everyone, listings, rest: compare_periods(recent, earlier, min_audience) }
}
