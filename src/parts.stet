// Narrows the blame within a listed group, to the part of it that has one further attribute.
import ./evidence { Audience, stalls_more }
import ./groups { Group, Kind, Trait, trait_of }
import ./report { Playtime }
import ./viewers { Viewer }

// The time in a group that also has the `further` attribute, and the viewers with any of that time.
pub data Part { further: Trait, viewers: Int, time: Playtime }

pub fn Part.label(self) -> Text { Group { first: @further }.label() }

// Boyer and Moore's majority vote, in which stalled time under different names cancels out. Unlike
// a total for each name, it needs no more memory when a flood makes every name different.
data Vote { kind: Kind, leader: Trait? = none, lead_ms: Size = 0 }

fn Vote.add(edit self, viewer: Viewer, group: Group) {
  for stream in viewer.streams {
    ms = stream.time.stalled_ms
    if ms == 0 or not group.matches(stream.attributes) { continue }
    if @leader is some(leader) and leader.matches(stream.attributes) {
      @lead_ms += ms
    } else if ms <= @lead_ms {
      @lead_ms -= ms
    } else {
      @leader = trait_of(stream.attributes, @kind)
      @lead_ms = ms - @lead_ms
    }
  }
}

// The only attribute of this kind that could have more than half of the group's stalled time.
fn front_runner(viewers: [Viewer], group: Group, kind: Kind) -> Trait? {
  var vote = Vote { kind }
  for viewer in viewers { vote.add(viewer, group) }
  vote.leader
}

fn time_in_part(viewer: Viewer, group: Group, further: Trait) -> Playtime {
  var time = Playtime {}
  for stream in viewer.streams {
    if group.matches(stream.attributes) and further.matches(stream.attributes) {
      time = time.plus(stream.time)
    }
  }

  time
}

fn count_part(viewers: [Viewer], group: Group, further: Trait) -> Part {
  var part = Part { further, viewers: 0, time: Playtime {} }
  for viewer in viewers {
    time = time_in_part(viewer, group, further)
    part.viewers += Int(time.total_ms() > 0)
    part.time = part.time.plus(time)
  }

  part
}

// `whole` is the group's time. The group's own attributes leave none of it outside, so they fail.
fn qualifies(time: Playtime, whole: Playtime) -> Bool {
  outside = whole.minus(time)
  time.stalled_ms > outside.stalled_ms
    and outside.total_ms() * 5 >= whole.total_ms()
    and i128(time.stalled_ms) * outside.total_ms() >= i128(outside.stalled_ms) * time.total_ms() * 3
}

// The label settles a tie, as it does for groups.
fn outranks(part: Part, other: Part) -> Bool {
  stalls_more(part.time, other.time)
    or (not stalls_more(other.time, part.time) and part.label() < other.label())
}

// The part to blame, if there is one. `whole` is the group's time among these viewers.
pub fn worst_part(
  viewers: [Viewer],
  group: Group,
  whole: Playtime,
  min_audience: Audience,
) -> Part? {
  var worst: Part? = none
  for kind in Kind.all {
    further = front_runner(viewers, group, kind) else continue
    part = count_part(viewers, group, further)

    // Too few viewers are never blamed, whether as a group or as a part of one.
    if part.viewers < min_audience or not qualifies(part.time, whole) { continue }
    if worst is some(other) and not outranks(part, other) { continue }
    worst = part
  }

  worst
}
