// What each viewer played in the two periods that `surge` splits the window into.
import ./report { Attributes, Playtime }
import ./viewers { Stream, Viewer, max_possible_ms }

pub type Period = recent | earlier

// One viewer's playback with one set of attributes, as they were reported. `first_report` is the
// place, in the order of arrival, of its first report in the window that has any time.
pub data SplitStream {
  attributes: Attributes,
  recent: Playtime,
  earlier: Playtime,
  first_report: Int,
}

fn SplitStream.time_in(self, period: Period) -> Playtime {
  match period {
    :recent => @recent
    :earlier => @earlier
  }
}

pub data History { streams: List<SplitStream> = [] }

// Players lower their quality after a stall, so all of the time counts under the starting quality.
// A stream with no time in the period is left out, or its groups would count in the test for luck.
fn History.during(self, period: Period) -> Viewer {
  first = @streams.min_by(stream => stream.first_report) else return Viewer {}
  Viewer {
    streams: @streams.filter(stream => stream.time_in(period).total_ms() > 0).map(stream => Stream {
      attributes: Attributes { ..stream.attributes, quality: first.attributes.quality },
      time: stream.time_in(period),
    }),
  }
}

pub fn viewers_during(histories: [History], period: Period) -> List<Viewer> {
  histories.map(history => history.during(period))
}

// Removes those whose time in the whole window is impossible, and returns how many they were.
pub fn leave_out_impossible(edit histories: List<History>, window: Duration) -> Size {
  max_ms = max_possible_ms(window)
  reported = histories.size
  histories.retain(history => {
    history.streams.sum(stream => stream.recent.total_ms() + stream.earlier.total_ms()) <= max_ms
  })

  reported - histories.size
}
