// What each viewer has played in the window, or in one period of it.
import ./groups { Group, groups_of }
import ./report { Attributes, Playtime, max_report_ms }

// One viewer's playback with one set of attributes. So a viewer whose picture quality changed has
// two streams, and is still one viewer.
pub data Stream { attributes: Attributes, time: Playtime }

pub data Viewer { streams: List<Stream> = [] }

pub fn Viewer.time(self) -> Playtime {
  Playtime {
    watched_ms: @streams.sum(stream => stream.time.watched_ms),
    stalled_ms: @streams.sum(stream => stream.time.stalled_ms),
  }
}

pub spec fn watched_by(viewer: Viewer) -> Int {
  viewer.streams.sum(stream => stream.time.watched_ms)
}

pub spec fn stalled_by(viewer: Viewer) -> Int {
  viewer.streams.sum(stream => stream.time.stalled_ms)
}

pub spec fn watched_in(streams: [Stream], group: Group) -> Int {
  streams.sum(stream => if group.matches(stream.attributes) { stream.time.watched_ms } else { 0 })
}

pub spec fn stalled_in(streams: [Stream], group: Group) -> Int {
  streams.sum(stream => if group.matches(stream.attributes) { stream.time.stalled_ms } else { 0 })
}

// The viewer's time in each group that they've been in.
pub fn Viewer.time_by_group(self) -> Map<Group, Playtime> {
  claim every group: Group {
    time = result.get(group) else Playtime {}
    time.watched_ms == watched_in(@streams, group)
      and time.stalled_ms == stalled_in(@streams, group)
  }

  var times = Map<Group, Playtime>()
  for at, stream in @streams {
    invariant every any_group: Group {
      so_far = times.get(any_group) else Playtime {}
      so_far.watched_ms == watched_in(@streams[..at], any_group)
        and so_far.stalled_ms == stalled_in(@streams[..at], any_group)
    }

    groups = groups_of(stream.attributes)
    for done, group in groups {
      invariant every any_group: Group {
        so_far = times.get(any_group) else Playtime {}
        repeats = groups[..done].count(listed => listed == any_group)
        so_far.watched_ms
            == watched_in(@streams[..at], any_group) + repeats * stream.time.watched_ms
          and so_far.stalled_ms
            == stalled_in(@streams[..at], any_group) + repeats * stream.time.stalled_ms
      }

      edit time = times.get_or_insert(group, Playtime {})
      time = time.plus(stream.time)
    }
  }

  times
}

pub spec fn all_watched(viewers: [Viewer]) -> Int { viewers.sum(viewer => watched_by(viewer)) }

pub spec fn all_stalled(viewers: [Viewer]) -> Int { viewers.sum(viewer => stalled_by(viewer)) }

pub fn total_time(viewers: [Viewer]) -> Playtime {
  Playtime {
    watched_ms: viewers.sum(viewer => viewer.time().watched_ms),
    stalled_ms: viewers.sum(viewer => viewer.time().stalled_ms),
  }
}

// A Viewer or a History, which have the same limit on their time.
pub trait Timed: Copy + Equal {
  // The time that was watched or stalled in the whole window.
  window_ms(self) -> Int
    claim result == @exact_window_ms()

  spec exact_window_ms(self) -> Int
}

pub Viewer is Timed {
  fn window_ms(self) -> Int { @time().total_ms() }

  spec fn exact_window_ms(self) -> Int { watched_by(self) + stalled_by(self) }
}

// README.md's limit on a viewer's time, in microseconds since a window needn't be whole
// milliseconds.
pub spec fn is_possible<V: Timed>(viewer: V, window: Duration) -> Bool {
  1000 * viewer.exact_window_ms() <= 2 * window.micros() + 600_000_000
}

// A report counts whole, so the limit allows for one that's mostly from before the window.
fn max_possible_ms(window: Duration) -> Int {
  (2 * window.micros()).floor_div(1000) + max_report_ms
}

// Removes those who report more time than anyone could have played, and returns how many they were.
pub fn leave_out_impossible<V: Timed>(edit viewers: List<V>, window: Duration) -> Size {
  claim viewers == (old viewers).filter(viewer => is_possible(viewer, window))
  claim result == (old viewers).count(viewer => not is_possible(viewer, window))

  max_ms = max_possible_ms(window)
  reported = viewers.size
  viewers.retain(viewer => viewer.window_ms() <= max_ms)
  reported - viewers.size
}

// Takes the group's streams away. A viewer keeps any time that they spent outside it.
pub fn without(viewers: [Viewer], group: Group) -> List<Viewer> {
  claim all_stalled(result)
    == all_stalled(viewers) - viewers.sum(viewer => stalled_in(viewer.streams, group))
  claim all_watched(result)
    == all_watched(viewers) - viewers.sum(viewer => watched_in(viewer.streams, group))

  viewers.map(viewer => Viewer {
    streams: viewer.streams.filter(stream => not group.matches(stream.attributes)),
  })
}

pub spec fn streams_in(viewers: [Viewer], group: Group) -> [Viewer] {
  viewers.map(viewer => Viewer {
    streams: viewer.streams.filter(stream => group.matches(stream.attributes)),
  })
}

// Keeps just the streams that `without` takes away.
pub fn only(viewers: [Viewer], group: Group) -> List<Viewer> {
  claim result == streams_in(viewers, group)
  claim every at, viewer in viewers {
    watched_by(result[at]) == watched_in(viewer.streams, group)
      and stalled_by(result[at]) == stalled_in(viewer.streams, group)
  }

  viewers.map(viewer => Viewer {
    streams: viewer.streams.filter(stream => group.matches(stream.attributes)),
  })
}
