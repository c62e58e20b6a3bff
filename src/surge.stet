// Explains the recent stalls and then the earlier ones, and says how each group has changed.
import ./evidence { Audience }
import ./explain { Finding, is_fair, left_by, max_findings, one_more_finding, strongest }
import ./groups { Group }
import ./history { Period }
import ./report { Playtime }
import ./survey { is_tally_of, is_tally_of_all }
import ./trend { Change, compare_periods, has_true_trend, stalled_by_stayers }
import ./viewers { Viewer, all_stalled, all_watched, only, streams_in, without }

// `finding` is about the period in which the group was found, and `change` is about the time that
// it set aside in both.
pub data Listing { period: Period, finding: Finding, change: Change }

pub data Surge { everyone: Change, listings: List<Listing>, rest: Change }

// Someone who moved out of the group didn't stay in it.
spec fn stalled_by_stayers_in(recent: [Viewer], earlier: [Viewer], group: Group) -> Int {
  stalled_by_stayers(streams_in(recent, group), streams_in(earlier, group))
}

fn compare_group(
  recent: [Viewer],
  earlier: [Viewer],
  group: Group,
  min_audience: Audience,
) -> Change {
  claim is_tally_of(result.recent, recent, group) and is_tally_of(result.earlier, earlier, group)
  claim has_true_trend(result, stalled_by_stayers_in(recent, earlier, group), min_audience)

  compare_periods(only(recent, group), only(earlier, group), min_audience)
}

// One period's viewers, without what these listings set aside.
spec fn left_after(listings: [Listing], viewers: [Viewer]) -> [Viewer] {
  left_by(listings.map(listing => listing.finding), viewers)
}

// Whether the group may be blamed in its period, and its change is true of both.
spec fn is_fair_listing(
  listing: Listing,
  recent: [Viewer],
  earlier: [Viewer],
  min_audience: Int,
) -> Bool {
  Listing { period, finding, change } = listing
  is_fair(finding, if period is :recent { recent } else { earlier }, min_audience)
    and is_tally_of(change.recent, recent, finding.group)
    and is_tally_of(change.earlier, earlier, finding.group)
    and has_true_trend(change, stalled_by_stayers_in(recent, earlier, finding.group), min_audience)
}

spec fn is_change_of_all(
  change: Change,
  recent: [Viewer],
  earlier: [Viewer],
  min_audience: Int,
) -> Bool {
  is_tally_of_all(change.recent, recent)
    and is_tally_of_all(change.earlier, earlier)
    and has_true_trend(change, stalled_by_stayers(recent, earlier), min_audience)
}

// Whether the time that's set aside in one period and the time that's left add up to the whole.
spec fn adds_up(
  set_aside: [Playtime],
  watched_left: Int,
  stalled_left: Int,
  viewers: [Viewer],
) -> Bool {
  set_aside.sum(time => time.watched_ms) + watched_left == all_watched(viewers)
    and set_aside.sum(time => time.stalled_ms) + stalled_left == all_stalled(viewers)
}

// Both lists have the same viewers in the same order, as `history.viewers_during` gives them.
pub fn explain_surge(
  take recent: List<Viewer>,
  take earlier: List<Viewer>,
  min_audience: Audience,
) -> Surge {
  spec all_recent = old recent
  spec all_earlier = old earlier

  // A listing counts only what those before it left, in both periods.
  claim every at, listing in result.listings {
    before = result.listings[..at]
    is_fair_listing(
      listing,
      left_after(before, all_recent),
      left_after(before, all_earlier),
      min_audience,
    )
  }

  claim is_change_of_all(result.everyone, all_recent, all_earlier, min_audience)
  claim is_change_of_all(
    result.rest,
    left_after(result.listings, all_recent),
    left_after(result.listings, all_earlier),
    min_audience,
  )

  // No second is invented or lost, in either period.
  claim adds_up(
    result.listings.map(listing => listing.change.recent.time),
    result.rest.recent.time.watched_ms,
    result.rest.recent.time.stalled_ms,
    all_recent,
  )
  claim adds_up(
    result.listings.map(listing => listing.change.earlier.time),
    result.rest.earlier.time.watched_ms,
    result.rest.earlier.time.stalled_ms,
    all_earlier,
  )

  // Each group is the one that `why`'s search picks in its period.
  claim every at, listing in result.listings {
    searched = if listing.period is :recent { all_recent } else { all_earlier }
    strongest(left_after(result.listings[..at], searched), min_audience) == listing.finding
  }

  // The recent groups come first, and a period is left only when it has no more or the list is
  // full.
  spec recent_count = result.listings.count(listing => listing.period is :recent)
  claim result.listings.size <= 5
  claim every at, listing in result.listings { (listing.period is :recent) == (at < recent_count) }
  claim recent_count == 5
    or strongest(left_after(result.listings[..recent_count], all_recent), min_audience) is none
  claim result.listings.size == 5
    or strongest(left_after(result.listings, all_earlier), min_audience) is none

  everyone = compare_periods(recent, earlier, min_audience)
  var listings = List<Listing>(), period = Period.recent
  spec var found_recently = 0
  while listings.size < max_findings {
    invariant recent == left_after(listings, all_recent)
    invariant earlier == left_after(listings, all_earlier)
    invariant every at, listing in listings {
      before = listings[..at]
      is_fair_listing(
        listing,
        left_after(before, all_recent),
        left_after(before, all_earlier),
        min_audience,
      )
    }

    invariant adds_up(
      listings.map(listing => listing.change.recent.time),
      all_watched(recent),
      all_stalled(recent),
      all_recent,
    )
    invariant adds_up(
      listings.map(listing => listing.change.earlier.time),
      all_watched(earlier),
      all_stalled(earlier),
      all_earlier,
    )
    invariant every at, listing in listings {
      searched = if listing.period is :recent { all_recent } else { all_earlier }
      strongest(left_after(listings[..at], searched), min_audience) == listing.finding
    }

    invariant found_recently == listings.count(listing => listing.period is :recent)
    invariant every at, listing in listings { (listing.period is :recent) == (at < found_recently) }
    invariant if period is :recent {
      found_recently == listings.size
    } else {
      strongest(left_after(listings[..found_recently], all_recent), min_audience) is none
    }

    found = match period {
      :recent => strongest(recent, min_audience)
      :earlier => strongest(earlier, min_audience)
    }

    finding = found else {
      if period is :earlier { break }
      period = :earlier
      continue
    }

    group = finding.group
    change = compare_group(recent, earlier, group, min_audience)
    spec findings = listings.map(listing => listing.finding)
    spec recent_before = recent
    spec earlier_before = earlier
    recent = without(recent, group)
    earlier = without(earlier, group)
    proof one_more_finding(findings, finding, all_recent, recent_before, recent)
    proof one_more_finding(findings, finding, all_earlier, earlier_before, earlier)
    spec found_recently += Int(period is :recent)
    listings.push(Listing { period, finding, change })
  }

  Surge { everyone, listings, rest: compare_periods(recent, earlier, min_audience) }
}
