// Counts every group beside everyone else, in one pass over the viewers.
part proofs/survey

import ./groups { Group }
import ./report { Playtime }
import ./viewers {
  Viewer, all_stalled, all_watched, stalled_by, stalled_in, total_time, watched_by, watched_in,
}

// Stalls that take less of the time than this are ordinary, and aren't part of a surge.
pub const noticeable_percent = 1

pub fn is_noticeable(time: Playtime) -> Bool {
  time.stalled_ms > 0 and i128(time.stalled_ms) * 100 >= i128(time.total_ms()) * noticeable_percent
}

// Whether a viewer's stalls are noticeable, and take at least the average share of their time.
fn is_affected(time: Playtime, average: Playtime) -> Bool {
  claim result == exact(time).is_affected(exact(average))

  is_noticeable(time)
    and i128(time.stalled_ms) * average.total_ms() >= i128(average.stalled_ms) * time.total_ms()
}

// Whether a viewer's stalls take less than half of the average share of their time.
fn is_spared(time: Playtime, average: Playtime) -> Bool {
  claim result == exact(time).is_spared(exact(average))

  i128(time.stalled_ms) * average.total_ms() * 2 < i128(average.stalled_ms) * time.total_ms()
}

// The shares of stalled time at which a viewer can be counted as badly hit.
pub table Bar | percent: Int {
  half        | 50
  quarter     | 25
  tenth       | 10
}

fn is_badly_hit(time: Playtime, bar: Bar) -> Bool {
  claim result == exact(time).is_badly_hit(bar)

  time.stalled_ms > 0 and i128(time.stalled_ms) * 100 >= i128(time.total_ms()) * bar.percent
}

// Watched and stalled milliseconds, for the claims.
spec data Time { watched: Int, stalled: Int }

spec fn Time.is_some(self) -> Bool { @watched + @stalled > 0 }

// README.md's definitions, which are kept apart from the code's so that one slip can't change both.
spec fn Time.is_affected(self, average: Time) -> Bool {
  @stalled > 0
    and @stalled * 100 >= @watched + @stalled
    and @stalled * (average.watched + average.stalled) >= average.stalled * (@watched + @stalled)
}

spec fn Time.is_spared(self, average: Time) -> Bool {
  @is_some()
    and 2 * @stalled * (average.watched + average.stalled) < average.stalled * (@watched + @stalled)
}

spec fn Time.is_badly_hit(self, bar: Bar) -> Bool {
  @is_some() and match bar {
    :half => @stalled >= @watched
    :quarter => 3 * @stalled >= @watched
    :tenth => 9 * @stalled >= @watched
  }
}

spec fn exact(time: Playtime) -> Time {
  Time { watched: time.watched_ms, stalled: time.stalled_ms }
}

spec fn time_of_all(viewers: [Viewer]) -> Time {
  Time { watched: all_watched(viewers), stalled: all_stalled(viewers) }
}

spec fn whole_time(viewer: Viewer) -> Time {
  Time { watched: watched_by(viewer), stalled: stalled_by(viewer) }
}

spec fn time_inside(viewer: Viewer, group: Group) -> Time {
  Time { watched: watched_in(viewer.streams, group), stalled: stalled_in(viewer.streams, group) }
}

spec fn time_outside(viewer: Viewer, group: Group) -> Time {
  Time {
    watched: watched_by(viewer) - watched_in(viewer.streams, group),
    stalled: stalled_by(viewer) - stalled_in(viewer.streams, group),
  }
}

pub data Tally {
  viewers: Int = 0,
  affected: Int = 0,
  spared: Int = 0,
  by_bar: [Int; Bar.all.size] = [0; Bar.all.size],
  time: Playtime = Playtime {},
}

pub fn Tally.badly_hit(self, bar: Bar) -> Int { @by_bar[Int(bar)] }

// Counts one viewer in, or out again if `sign` is -1. One with no time here changes nothing.
inline fn Tally.count(edit self, time: Playtime, average: Playtime, sign: Int) {
  @viewers += sign * Int(time.total_ms() > 0)
  @affected += sign * Int(is_affected(time, average))
  @spared += sign * Int(is_spared(time, average))
  for bar in Bar.all { @by_bar[Int(bar)] += sign * Int(is_badly_hit(time, bar)) }
  @time.watched_ms += sign * time.watched_ms
  @time.stalled_ms += sign * time.stalled_ms
}

fn Tally.add(edit self, time: Playtime, average: Playtime) {
  claim has_gained(self, old self, exact(time), exact(average))

  @count(time, average, sign: 1)
}

fn Tally.remove(edit self, time: Playtime, average: Playtime) {
  claim has_gained(old self, self, exact(time), exact(average))

  @count(time, average, sign: -1)
}

// Whether `tally` has the true counts and times of all these viewers.
pub spec fn is_tally_of_all(tally: Tally, viewers: [Viewer]) -> Bool {
  tally.viewers == viewers.count(viewer => whole_time(viewer).is_some())
    and tally.affected
      == viewers.count(viewer => whole_time(viewer).is_affected(time_of_all(viewers)))
    and tally.spared == viewers.count(viewer => whole_time(viewer).is_spared(time_of_all(viewers)))
    and exact(tally.time) == time_of_all(viewers)
    and every bar: Bar {
      tally.badly_hit(bar) == viewers.count(viewer => whole_time(viewer).is_badly_hit(bar))
    }
}

pub fn tally_all(viewers: [Viewer]) -> Tally {
  claim is_tally_of_all(result, viewers)

  average = total_time(viewers)
  var tally = Tally {}
  prove exact(average) == time_of_all(viewers)
  for at, viewer in viewers {
    invariant tally.viewers == viewers[..at].count(done => whole_time(done).is_some())
    invariant tally.affected
      == viewers[..at].count(done => whole_time(done).is_affected(time_of_all(viewers)))
    invariant tally.spared
      == viewers[..at].count(done => whole_time(done).is_spared(time_of_all(viewers)))
    invariant exact(tally.time) == time_of_all(viewers[..at])
    invariant every bar: Bar {
      tally.badly_hit(bar) == viewers[..at].count(done => whole_time(done).is_badly_hit(bar))
    }

    tally.add(viewer.time(), average)
  }

  tally
}

// A viewer who moved into or out of the group is on both sides, with the time spent on each.
pub data Comparison { inside: Tally, others: Tally }

spec fn Comparison.adds_up_to(self, watched_ms: Int, stalled_ms: Int) -> Bool {
  @inside.time.watched_ms + @others.time.watched_ms == watched_ms
    and @inside.time.stalled_ms + @others.time.stalled_ms == stalled_ms
}

// A group starts with everyone outside it, so only its own viewers have to be moved.
fn move_inside(edit comparisons: Map<Group, Comparison>, viewer: Viewer, everyone: Tally) {
  proved require every _, sides in comparisons {
    sides.adds_up_to(everyone.time.watched_ms, everyone.time.stalled_ms)
  }

  claim every _, sides in comparisons {
    sides.adds_up_to(everyone.time.watched_ms, everyone.time.stalled_ms)
  }

  claim every group: Group {
    has_gained(
      inside_of(comparisons, group),
      inside_of(old comparisons, group),
      time_inside(viewer, group),
      exact(everyone.time),
    )
  }

  claim every group: Group {
    has_lost(
      others_of(comparisons, group, everyone),
      others_of(old comparisons, group, everyone),
      whole_time(viewer),
      time_inside(viewer, group),
      exact(everyone.time),
    )
  }

  whole = viewer.time()
  times = viewer.time_by_group()
  for group, inside in times {
    invariant every _, sides in comparisons {
      sides.adds_up_to(everyone.time.watched_ms, everyone.time.stalled_ms)
    }

    invariant every any_group: Group {
      moved = if _rest.has(any_group) { Playtime {} } else { times.get(any_group) else Playtime {} }
      has_gained(
        inside_of(comparisons, any_group),
        inside_of(old comparisons, any_group),
        exact(moved),
        exact(everyone.time),
      )
    }

    invariant every any_group: Group {
      moved = if _rest.has(any_group) { Playtime {} } else { times.get(any_group) else Playtime {} }
      has_lost(
        others_of(comparisons, any_group, everyone),
        others_of(old comparisons, any_group, everyone),
        exact(whole),
        exact(moved),
        exact(everyone.time),
      )
    }

    edit comparison =
      comparisons.get_or_insert(group, Comparison { inside: Tally {}, others: everyone })
    comparison.inside.add(inside, everyone.time)
    comparison.others.remove(whole, everyone.time)
    comparison.others.add(whole.minus(inside), everyone.time)
  }
}

// Whether `tally` has the group's true audience and times.
pub spec fn is_tally_of(tally: Tally, viewers: [Viewer], group: Group) -> Bool {
  tally.viewers == viewers.count(
    viewer => watched_in(viewer.streams, group) + stalled_in(viewer.streams, group) > 0
  )
    and tally.time.watched_ms == viewers.sum(viewer => watched_in(viewer.streams, group))
    and tally.time.stalled_ms == viewers.sum(viewer => stalled_in(viewer.streams, group))
}

// Whether both sides have their true viewers, affected, spared and badly hit viewers, and times.
pub spec fn is_comparison_of(sides: Comparison, viewers: [Viewer], group: Group) -> Bool {
  average = time_of_all(viewers)
  is_tally_of(sides.inside, viewers, group)
    and sides.inside.affected
      == viewers.count(viewer => time_inside(viewer, group).is_affected(average))
    and sides.inside.spared
      == viewers.count(viewer => time_inside(viewer, group).is_spared(average))
    and sides.others.viewers == viewers.count(viewer => time_outside(viewer, group).is_some())
    and sides.others.affected
      == viewers.count(viewer => time_outside(viewer, group).is_affected(average))
    and sides.others.spared
      == viewers.count(viewer => time_outside(viewer, group).is_spared(average))
    and sides.adds_up_to(all_watched(viewers), all_stalled(viewers))
    and every bar: Bar {
      sides.inside.badly_hit(bar)
          == viewers.count(viewer => time_inside(viewer, group).is_badly_hit(bar))
        and sides.others.badly_hit(bar)
          == viewers.count(viewer => time_outside(viewer, group).is_badly_hit(bar))
    }
}

pub fn compare_groups(viewers: [Viewer]) -> Map<Group, Comparison> {
  claim every group, sides in result { is_comparison_of(sides, viewers, group) }

  // No group that anyone has spent time in is overlooked.
  claim every group: Group {
    result.has(group) or viewers.count(viewer => time_inside(viewer, group).is_some()) == 0
  }

  everyone = tally_all(viewers)
  spec average = time_of_all(viewers)
  var comparisons = Map<Group, Comparison>()
  for at, viewer in viewers {
    invariant every group: Group {
      is_tally_of(inside_of(comparisons, group), viewers[..at], group)
    }

    invariant every group: Group {
      inside_of(comparisons, group).affected
        == viewers[..at].count(done => time_inside(done, group).is_affected(average))
    }

    invariant every group: Group {
      inside_of(comparisons, group).spared
        == viewers[..at].count(done => time_inside(done, group).is_spared(average))
    }

    invariant every group: Group {
      others_of(comparisons, group, everyone).viewers
        == everyone.viewers
          - viewers[..at].count(done => whole_time(done).is_some())
          + viewers[..at].count(done => time_outside(done, group).is_some())
    }

    invariant every group: Group {
      others_of(comparisons, group, everyone).affected
        == everyone.affected
          - viewers[..at].count(done => whole_time(done).is_affected(average))
          + viewers[..at].count(done => time_outside(done, group).is_affected(average))
    }

    invariant every group: Group {
      others_of(comparisons, group, everyone).spared
        == everyone.spared
          - viewers[..at].count(done => whole_time(done).is_spared(average))
          + viewers[..at].count(done => time_outside(done, group).is_spared(average))
    }

    invariant every group: Group, bar: Bar {
      inside_of(comparisons, group).badly_hit(bar)
        == viewers[..at].count(done => time_inside(done, group).is_badly_hit(bar))
    }

    invariant every group: Group, bar: Bar {
      others_of(comparisons, group, everyone).badly_hit(bar)
        == everyone.badly_hit(bar)
          - viewers[..at].count(done => whole_time(done).is_badly_hit(bar))
          + viewers[..at].count(done => time_outside(done, group).is_badly_hit(bar))
    }

    move_inside(edit comparisons, viewer, everyone)
  }

  comparisons
}
