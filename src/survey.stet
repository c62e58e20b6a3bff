// Counts every group beside everyone else, in one pass over the viewers.
import ./groups { Group }
import ./report { Playtime }
import ./viewers { Viewer, total_time }

// Stalls that take less of the time than this are ordinary, and aren't part of a surge.
pub const noticeable_percent = 1

pub fn is_noticeable(time: Playtime) -> Bool {
  time.stalled_ms > 0 and i128(time.stalled_ms) * 100 >= i128(time.total_ms()) * noticeable_percent
}

// Whether a viewer's stalls are noticeable, and take at least the average share of their time.
fn is_affected(time: Playtime, average: Playtime) -> Bool {
  is_noticeable(time)
    and i128(time.stalled_ms) * average.total_ms() >= i128(average.stalled_ms) * time.total_ms()
}

pub data Tally { viewers: Int = 0, affected: Int = 0, time: Playtime = Playtime {} }

// Adds one viewer, unless they have no time here.
fn Tally.add(edit self, time: Playtime, average: Playtime) {
  @viewers += Int(time.total_ms() > 0)
  @affected += Int(is_affected(time, average))
  @time = @time.plus(time)
}

fn Tally.remove(edit self, time: Playtime, average: Playtime) {
  @viewers -= Int(time.total_ms() > 0)
  @affected -= Int(is_affected(time, average))
  @time = @time.minus(time)
}

pub fn tally_all(viewers: [Viewer]) -> Tally {
  average = total_time(viewers)
  var tally = Tally {}
  for viewer in viewers { tally.add(viewer.time(), average) }
  tally
}

// A viewer who moved into or out of the group is on both sides, with the time spent on each.
pub data Comparison { inside: Tally, others: Tally }

pub fn compare_groups(viewers: [Viewer]) -> Map<Group, Comparison> {
  everyone = tally_all(viewers)
  var comparisons = Map<Group, Comparison>()
  for viewer in viewers {
    whole = viewer.time()

    // A group starts with everyone outside it, so only its own viewers have to be moved.
    for group, part in viewer.time_by_group() {
      edit comparison =
        comparisons.get_or_insert(group, Comparison { inside: Tally {}, others: everyone })
      comparison.inside.add(part, everyone.time)
      comparison.others.remove(whole, everyone.time)
      comparison.others.add(whole.minus(part), everyone.time)
    }
  }

  comparisons
}
