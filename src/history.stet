// What each viewer played in the two periods that `surge` splits the window into.
import ./report { Attributes, Playtime }
import ./viewers { Stream, Timed, Viewer }

pub type Period = recent | earlier

// One viewer's playback with one set of attributes, as they were reported. `first_report` is the
// place, in the order of arrival, of its first report in the window that has any time.
pub data SplitStream {
  attributes: Attributes,
  recent: Playtime,
  earlier: Playtime,
  first_report: Int,
}

fn SplitStream.time_in(self, period: Period) -> Playtime {
  match period {
    :recent => @recent
    :earlier => @earlier
  }
}

// `why` has Viewers in place of these, since a SplitStream would cost it more memory than a Stream.
pub data History { streams: List<SplitStream> = [] }

pub History is Timed {
  fn window_ms(self) -> Int {
    @streams.sum(stream => stream.recent.total_ms() + stream.earlier.total_ms())
  }

  spec fn exact_window_ms(self) -> Int {
    @streams.sum(stream => {
      stream.recent.watched_ms
        + stream.recent.stalled_ms
        + stream.earlier.watched_ms
        + stream.earlier.stalled_ms
    })
  }
}

spec fn time_during(stream: SplitStream, period: Period) -> Playtime {
  if period is :recent { stream.recent } else { stream.earlier }
}

// Whether `viewer` has just the streams with time in the period, each with that time, and as they
// were reported apart from having the quality of the one that came first.
spec fn is_viewer_during(viewer: Viewer, history: History, period: Period) -> Bool {
  played = history.streams.filter(stream => {
    time_during(stream, period).watched_ms + time_during(stream, period).stalled_ms > 0
  })

  viewer.streams.size == played.size and every at, stream in viewer.streams {
    stream.time == time_during(played[at], period) and any first in history.streams {
      stream.attributes == Attributes { ..played[at].attributes, quality: first.attributes.quality }
        and every other in history.streams { first.first_report <= other.first_report }
    }
  }
}

// Players lower their quality after a stall, so all of the time counts under the starting quality.
// A stream with no time in the period is left out, or its groups would count in the test for luck.
fn History.during(self, period: Period) -> Viewer {
  claim is_viewer_during(result, self, period)

  first = @streams.min_by(stream => stream.first_report) else return Viewer {}
  Viewer {
    streams: @streams.filter(stream => stream.time_in(period).total_ms() > 0).map(stream => Stream {
      attributes: Attributes { ..stream.attributes, quality: first.attributes.quality },
      time: stream.time_in(period),
    }),
  }
}

pub fn viewers_during(histories: [History], period: Period) -> List<Viewer> {
  claim result.size == histories.size
  claim every at, history in histories { is_viewer_during(result[at], history, period) }

  histories.map(history => history.during(period))
}
