// Audiences for the tests.
import ./report { Attributes, Playtime }
import ./viewers { Stream, Viewer }

// `words` has the network, the server, the device and the quality.
pub fn stream(words: Str, watched: Int, stalled: Int) -> Stream {
  [network, server, device, quality] = words.words().list()[..] else panic("four words")
  Stream {
    attributes: Attributes { network, server, device, quality },
    time: Playtime { watched_ms: watched * 1000, stalled_ms: stalled * 1000 },
  }
}

// Viewers who each stalled for `stalled` of 100 seconds.
pub fn crowd(size: Int, words: Str, stalled: Int) -> List<Viewer> {
  List.filled(size, Viewer { streams: [stream(words, 100 - stalled, stalled)] })
}

// Each attribute has just two values, so that generated streams often share them.
pub data Drawn { traits: [Bool; 4], watched: u8, stalled: u8 }

pub fn viewers_from(drawn: [List<Drawn>]) -> List<Viewer> {
  drawn.map(streams => Viewer {
    streams: streams.map(one => {
      stream(one.traits.map(bit => "{Int(bit)}").join(" "), one.watched, one.stalled)
    }),
  })
}
