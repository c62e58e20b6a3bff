// Counts every group beside everyone else, in one pass over the viewers.
import ./groups { Group }
import ./report { Playtime }
import ./viewers { Viewer, all_stalled, all_watched, stalled_in, total_time, watched_in }

// Stalls that take less of the time than this are ordinary, and aren't part of a surge.
pub const noticeable_percent = 1

pub fn is_noticeable(time: Playtime) -> Bool {
  time.stalled_ms > 0 and i128(time.stalled_ms) * 100 >= i128(time.total_ms()) * noticeable_percent
}

// Whether a viewer's stalls are noticeable, and take at least the average share of their time.
fn is_affected(time: Playtime, average: Playtime) -> Bool {
  is_noticeable(time)
    and i128(time.stalled_ms) * average.total_ms() >= i128(average.stalled_ms) * time.total_ms()
}

pub data Tally { viewers: Int = 0, affected: Int = 0, time: Playtime = Playtime {} }

// Adds one viewer, unless they have no time here.
fn Tally.add(edit self, time: Playtime, average: Playtime) {
  @viewers += Int(time.total_ms() > 0)
  @affected += Int(is_affected(time, average))
  @time = @time.plus(time)
}

fn Tally.remove(edit self, time: Playtime, average: Playtime) {
  @viewers -= Int(time.total_ms() > 0)
  @affected -= Int(is_affected(time, average))
  @time = @time.minus(time)
}

pub fn tally_all(viewers: [Viewer]) -> Tally {
  claim result.time.watched_ms == all_watched(viewers)
  claim result.time.stalled_ms == all_stalled(viewers)

  average = total_time(viewers)
  var tally = Tally {}
  for viewer in viewers { tally.add(viewer.time(), average) }
  tally
}

// A viewer who moved into or out of the group is on both sides, with the time spent on each.
pub data Comparison { inside: Tally, others: Tally }

spec fn inside_of(comparisons: Map<Group, Comparison>, group: Group) -> Tally {
  comparisons.get(group)?.inside else Tally {}
}

spec fn has_gained(after: Tally, before: Tally, watched_ms: Int, stalled_ms: Int) -> Bool {
  after.viewers == before.viewers + Int(watched_ms + stalled_ms > 0)
    and after.time.watched_ms == before.time.watched_ms + watched_ms
    and after.time.stalled_ms == before.time.stalled_ms + stalled_ms
}

pub spec fn Comparison.adds_up_to(self, watched_ms: Int, stalled_ms: Int) -> Bool {
  @inside.time.watched_ms + @others.time.watched_ms == watched_ms
    and @inside.time.stalled_ms + @others.time.stalled_ms == stalled_ms
}

// A group starts with everyone outside it, so only its own viewers have to be moved.
fn move_inside(edit comparisons: Map<Group, Comparison>, viewer: Viewer, everyone: Tally) {
  proved require every _, sides in comparisons {
    sides.adds_up_to(everyone.time.watched_ms, everyone.time.stalled_ms)
  }

  claim every _, sides in comparisons {
    sides.adds_up_to(everyone.time.watched_ms, everyone.time.stalled_ms)
  }

  claim every group: Group {
    has_gained(
      inside_of(comparisons, group),
      inside_of(old comparisons, group),
      watched_in(viewer.streams, group),
      stalled_in(viewer.streams, group),
    )
  }

  whole = viewer.time()
  parts = viewer.time_by_group()
  for group, part in parts {
    invariant every _, sides in comparisons {
      sides.adds_up_to(everyone.time.watched_ms, everyone.time.stalled_ms)
    }

    invariant every any_group: Group {
      moved = if _rest.has(any_group) { Playtime {} } else { parts.get(any_group) else Playtime {} }
      has_gained(
        inside_of(comparisons, any_group),
        inside_of(old comparisons, any_group),
        moved.watched_ms,
        moved.stalled_ms,
      )
    }

    edit comparison =
      comparisons.get_or_insert(group, Comparison { inside: Tally {}, others: everyone })
    comparison.inside.add(part, everyone.time)
    comparison.others.remove(whole, everyone.time)
    comparison.others.add(whole.minus(part), everyone.time)
  }
}

// Whether `tally` has the group's true audience and times.
pub spec fn is_tally_of(tally: Tally, viewers: [Viewer], group: Group) -> Bool {
  tally.viewers == viewers.count(
    viewer => watched_in(viewer.streams, group) + stalled_in(viewer.streams, group) > 0
  )
    and tally.time.watched_ms == viewers.sum(viewer => watched_in(viewer.streams, group))
    and tally.time.stalled_ms == viewers.sum(viewer => stalled_in(viewer.streams, group))
}

pub fn compare_groups(viewers: [Viewer]) -> Map<Group, Comparison> {
  claim every group, sides in result { is_tally_of(sides.inside, viewers, group) }
  claim every _, sides in result { sides.adds_up_to(all_watched(viewers), all_stalled(viewers)) }

  everyone = tally_all(viewers)
  var comparisons = Map<Group, Comparison>()
  for at, viewer in viewers {
    invariant every group: Group {
      is_tally_of(inside_of(comparisons, group), viewers[..at], group)
    }

    move_inside(edit comparisons, viewer, everyone)
  }

  comparisons
}
