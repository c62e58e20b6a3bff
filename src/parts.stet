// Narrows the blame within a listed group, to the part of it that has one further attribute.
import ./evidence { Audience, is_worse, stalls_more }
import ./groups { Group, Kind, Trait, trait_of }
import ./report { Playtime }
import ./viewers { Stream, Viewer, stalled_in, watched_in }

// The time in a group that also has the `further` attribute, and the viewers with any of that time.
pub data Part { further: Trait, viewers: Int, time: Playtime }

pub fn Part.label(self) -> Text {
  claim result.ends_with(@further.name) and every b in result.bytes { ' ' <= b <= '~' }

  Group { first: @further }.label()
}

spec fn is_in_part(stream: Stream, group: Group, further: Trait) -> Bool {
  group.matches(stream.attributes) and further.matches(stream.attributes)
}

spec fn watched_in_part(streams: [Stream], group: Group, further: Trait) -> Int {
  streams.sum(stream => if is_in_part(stream, group, further) { stream.time.watched_ms } else { 0 })
}

spec fn stalled_in_part(streams: [Stream], group: Group, further: Trait) -> Int {
  streams.sum(stream => if is_in_part(stream, group, further) { stream.time.stalled_ms } else { 0 })
}

// A part's true audience and milliseconds, for the claims.
spec data Counts { viewers: Int, watched: Int, stalled: Int }

spec fn counts_of(viewers: [Viewer], group: Group, further: Trait) -> Counts {
  Counts {
    viewers: viewers.count(viewer => {
      watched_in_part(viewer.streams, group, further)
          + stalled_in_part(viewer.streams, group, further)
        > 0
    }),
    watched: viewers.sum(viewer => watched_in_part(viewer.streams, group, further)),
    stalled: viewers.sum(viewer => stalled_in_part(viewer.streams, group, further)),
  }
}

spec fn Part.counts(self) -> Counts {
  Counts { viewers: @viewers, watched: @time.watched_ms, stalled: @time.stalled_ms }
}

// README.md's conditions, which are kept apart from the code's so that one slip can't change both.
spec fn Counts.qualifies(self, whole: Playtime) -> Bool {
  part_ms = @watched + @stalled
  whole_ms = whole.watched_ms + whole.stalled_ms
  2 * @stalled > whole.stalled_ms
    and 5 * part_ms <= 4 * whole_ms
    and @stalled * (whole_ms - part_ms) >= 3 * (whole.stalled_ms - @stalled) * part_ms
}

spec fn Counts.is_worse_than(self, other: Counts) -> Bool {
  @stalled * (other.watched + other.stalled) > other.stalled * (@watched + @stalled)
}

// Whether `mostly` has true counts and may be blamed, and no part that may be is worse. So it's
// none only if no part may be blamed. `whole` is the group's time.
pub spec fn is_worst_part(
  mostly: Part?,
  viewers: [Viewer],
  group: Group,
  whole: Playtime,
  min_audience: Int,
) -> Bool {
  is_fair = if mostly is some(part) {
    part.counts() == counts_of(viewers, group, part.further)
      and part.viewers >= min_audience
      and part.counts().qualifies(whole)
  } else {
    true
  }

  is_fair and every further: Trait {
    rival = counts_of(viewers, group, further)
    if rival.viewers >= min_audience and rival.qualifies(whole) {
      mostly is some(part) and not rival.is_worse_than(part.counts())
    }
  }
}

// Boyer and Moore's majority vote, in which stalled time under different names cancels out. Unlike
// a total for each name, it needs no more memory when a flood makes every name different.
type Vote { kind: Kind, leader: Trait? = none, lead_ms: Size = 0 }
  claim if @leader is some(leader) { leader.kind == @kind }

// The most by which an attribute's stalled time can exceed that of all the others of its kind.
spec fn Vote.margin_of(self, further: Trait) -> Int {
  if @leader == further { @lead_ms } else { -@lead_ms }
}

fn Vote.add(edit self, viewer: Viewer, group: Group) {
  claim every further: Trait {
    if further.kind == @kind {
      @margin_of(further) - (old self).margin_of(further)
        >= 2 * stalled_in_part(viewer.streams, group, further) - stalled_in(viewer.streams, group)
    }
  }

  for stream in viewer.streams {
    ms = stream.time.stalled_ms
    if ms == 0 or not group.matches(stream.attributes) { continue }
    if @leader is some(leader) and leader.matches(stream.attributes) {
      @lead_ms += ms
    } else if ms <= @lead_ms {
      @lead_ms -= ms
    } else {
      @leader = trait_of(stream.attributes, @kind)
      @lead_ms = ms - @lead_ms
    }
  }
}

// The only attribute of this kind that could have more than half of the group's stalled time.
fn front_runner(viewers: [Viewer], group: Group, kind: Kind) -> Trait? {
  spec group_ms = viewers.sum(viewer => stalled_in(viewer.streams, group))
  claim every further: Trait {
    if further.kind == kind and 2 * counts_of(viewers, group, further).stalled > group_ms {
      result == further
    }
  }

  var vote = Vote { kind }
  for at, viewer in viewers {
    invariant every further: Trait {
      if further.kind == kind {
        vote.margin_of(further)
          >= 2 * counts_of(viewers[..at], group, further).stalled
            - viewers[..at].sum(done => stalled_in(done.streams, group))
      }
    }

    vote.add(viewer, group)
  }

  vote.leader
}

fn time_in_part(viewer: Viewer, group: Group, further: Trait) -> Playtime {
  claim result.watched_ms == watched_in_part(viewer.streams, group, further)
  claim result.stalled_ms == stalled_in_part(viewer.streams, group, further)

  var time = Playtime {}
  for stream in viewer.streams {
    if group.matches(stream.attributes) and further.matches(stream.attributes) {
      time = time.plus(stream.time)
    }
  }

  time
}

fn count_part(viewers: [Viewer], group: Group, further: Trait) -> Part {
  claim result.further == further and result.counts() == counts_of(viewers, group, further)

  var part = Part { further, viewers: 0, time: Playtime {} }
  for viewer in viewers {
    time = time_in_part(viewer, group, further)
    part.viewers += Int(time.total_ms() > 0)
    part.time = part.time.plus(time)
  }

  part
}

// `whole` is the group's time. The group's own attributes leave none of it outside, so they fail.
fn qualifies(time: Playtime, whole: Playtime) -> Bool {
  claim result
    == Counts { viewers: 0, watched: time.watched_ms, stalled: time.stalled_ms }.qualifies(whole)

  outside = whole.minus(time)
  time.stalled_ms > outside.stalled_ms
    and outside.total_ms() * 5 >= whole.total_ms()
    and i128(time.stalled_ms) * outside.total_ms() >= i128(outside.stalled_ms) * time.total_ms() * 3
}

// The label settles a tie, as it does for groups.
fn outranks(part: Part, other: Part) -> Bool {
  stalls_more(part.time, other.time)
    or (not stalls_more(other.time, part.time) and part.label() < other.label())
}

// The part to blame, if there is one. `whole` is the group's time among these viewers.
pub fn worst_part(
  viewers: [Viewer],
  group: Group,
  whole: Playtime,
  min_audience: Audience,
) -> Part? {
  proved require whole.watched_ms == viewers.sum(viewer => watched_in(viewer.streams, group))
  proved require whole.stalled_ms == viewers.sum(viewer => stalled_in(viewer.streams, group))

  claim is_worst_part(result, viewers, group, whole, min_audience)

  // Staff aren't sent after a handful of viewers, or after any who do no worse than their group.
  claim if result is some(part) { part.viewers >= min_audience and is_worse(part.time, whole) }

  // Nor are they shown more time than the group has.
  claim if result is some(part) {
    part.time.watched_ms <= whole.watched_ms and part.time.stalled_ms <= whole.stalled_ms
  }

  var worst: Part? = none
  for at, kind in Kind.all {
    invariant if worst is some(part) {
      part.counts() == counts_of(viewers, group, part.further)
        and part.viewers >= min_audience
        and part.counts().qualifies(whole)
    }

    invariant every further: Trait {
      rival = counts_of(viewers, group, further)
      if Int(further.kind) < at and rival.viewers >= min_audience and rival.qualifies(whole) {
        worst is some(part) and not rival.is_worse_than(part.counts())
      }
    }

    further = front_runner(viewers, group, kind) else continue
    part = count_part(viewers, group, further)

    // Too few viewers are never blamed, whether as a group or as a part of one.
    if part.viewers < min_audience or not qualifies(part.time, whole) { continue }
    if worst is some(other) and not outranks(part, other) { continue }
    worst = part
  }

  worst
}
