// What each viewer has played lately.
import ./report { Attributes, Playtime }

// One viewer's playback with one set of attributes. So a viewer whose picture quality changed has
// two streams, and is still one viewer.
pub data Stream { attributes: Attributes, time: Playtime }

pub data Viewer { streams: List<Stream> = [] }

pub fn Viewer.time(self) -> Playtime {
  Playtime {
    watched_ms: @streams.sum(stream => stream.time.watched_ms),
    stalled_ms: @streams.sum(stream => stream.time.stalled_ms),
  }
}
