// What each viewer played in the two periods that `surge` splits the window into.
import ./report { Attributes, Playtime }

// One viewer's playback with one set of attributes, as they were reported. `first_report` is the
// place, in the order of arrival, of its first report in the window that has any time.
pub data SplitStream {
  attributes: Attributes,
  recent: Playtime,
  earlier: Playtime,
  first_report: Int,
}

pub data History { streams: List<SplitStream> = [] }
