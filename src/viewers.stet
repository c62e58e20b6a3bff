// What each viewer has played lately.
import ./groups { Group, groups_of }
import ./report { Attributes, Playtime }

// One viewer's playback with one set of attributes. So a viewer whose picture quality changed has
// two streams, and is still one viewer.
pub data Stream { attributes: Attributes, time: Playtime }

pub data Viewer { streams: List<Stream> = [] }

pub fn Viewer.time(self) -> Playtime {
  Playtime {
    watched_ms: @streams.sum(stream => stream.time.watched_ms),
    stalled_ms: @streams.sum(stream => stream.time.stalled_ms),
  }
}

// The viewer's time in each group that they've been in.
pub fn Viewer.time_by_group(self) -> Map<Group, Playtime> {
  var times = Map<Group, Playtime>()
  for stream in @streams {
    for group in groups_of(stream.attributes) {
      edit time = times.get_or_insert(group, Playtime {})
      time = time.plus(stream.time)
    }
  }

  times
}

pub fn Viewer.without(self, group: Group) -> Viewer {
  Viewer { streams: @streams.filter(stream => not group.matches(stream.attributes)) }
}

pub fn total_time(viewers: [Viewer]) -> Playtime {
  Playtime {
    watched_ms: viewers.sum(viewer => viewer.time().watched_ms),
    stalled_ms: viewers.sum(viewer => viewer.time().stalled_ms),
  }
}
