// How one viewer changes the two sides of a group's comparison, and a fact about tallies.
part of survey

spec fn inside_of(comparisons: Map<Group, Comparison>, group: Group) -> Tally {
  comparisons.get(group)?.inside else Tally {}
}

spec fn others_of(comparisons: Map<Group, Comparison>, group: Group, everyone: Tally) -> Tally {
  comparisons.get(group)?.others else everyone
}

spec fn has_gained(after: Tally, before: Tally, time: Time, average: Time) -> Bool {
  after.viewers == before.viewers + Int(time.is_some())
    and after.affected == before.affected + Int(time.is_affected(average))
    and after.spared == before.spared + Int(time.is_spared(average))
    and after.time.watched_ms == before.time.watched_ms + time.watched
    and after.time.stalled_ms == before.time.stalled_ms + time.stalled
    and every bar: Bar {
      after.badly_hit(bar) == before.badly_hit(bar) + Int(time.is_badly_hit(bar))
    }
}

// Whether a viewer who was counted by their `whole` time is now counted without the `moved` time.
spec fn has_lost(after: Tally, before: Tally, whole: Time, moved: Time, average: Time) -> Bool {
  left = Time { watched: whole.watched - moved.watched, stalled: whole.stalled - moved.stalled }
  after.viewers == before.viewers - Int(whole.is_some()) + Int(left.is_some())
    and after.affected
      == before.affected - Int(whole.is_affected(average)) + Int(left.is_affected(average))
    and after.spared == before.spared - Int(whole.is_spared(average)) + Int(left.is_spared(average))
    and every bar: Bar {
      after.badly_hit(bar)
        == before.badly_hit(bar) - Int(whole.is_badly_hit(bar)) + Int(left.is_badly_hit(bar))
    }
}

pub proof fn an_audience_has_time(viewers: [Viewer]) {
  claim viewers.count(viewer => whole_time(viewer).is_some()) == 0 or time_of_all(viewers).is_some()

  if viewers.size > 0 { an_audience_has_time(viewers[..viewers.size - 1]) }
}
