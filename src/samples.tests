// Audiences for the tests, and conversions for comparing with the plain search.
import random
import ./explain { Finding }
import ./plain
import ./report { Attributes, Playtime }
import ./survey { Tally }
import ./viewers { Stream, Viewer }

// `words` has the network, the server, the device and the quality.
pub fn stream(words: Str, watched: Duration, stalled: Duration) -> Stream {
  [network, server, device, quality] = words.words().list()[..] else panic("four words")
  Stream {
    attributes: Attributes { network, server, device, quality },
    time: Playtime { watched_ms: watched.ms(), stalled_ms: stalled.ms() },
  }
}

// Viewers with one stream each, who stalled for `stalled` out of `total`.
pub fn crowd(size: Int, words: Str, stalled: Duration, total: Duration = 100s) -> List<Viewer> {
  List.filled(size, Viewer { streams: [stream(words, total - stalled, stalled)] })
}

// Fills a period's list up to `size`, with viewers who have no time in it.
pub fn padded(viewers: [Viewer], size: Int) -> List<Viewer> {
  viewers + List.filled(size - viewers.size, Viewer {})
}

// Each attribute has just two values, so that generated streams often share them.
pub data Drawn { traits: [Bool; 4], watched: u8, stalled: u8 }

pub fn viewers_from(drawn: [List<Drawn>]) -> List<Viewer> {
  drawn.map(streams => Viewer {
    streams: streams.map(one => {
      stream(one.traits.map(bit => "{Int(bit)}").join(" "), 1s * one.watched, 1s * one.stalled)
    }),
  })
}

// Few names, so that groups overlap and look alike, and round times, so that some of them tie.
pub fn draw_cohorts(edit rng: random.Rng) -> List<plain.Cohort> {
  name_counts = List.filled_by(4, _ => 1 + rng.below(5))
  stalls = [0, 0, 0, 0, 1, 2, 10, 20, 25, 50, 100]
  List.filled_by(2 + rng.below(11), _ => plain.Cohort {
    size: 1 + rng.below(40),
    plays: List.filled_by(1 + rng.below(2), _ => {
      names = name_counts.map(count => rng.below(count))
      stalled = stalls[rng.below(stalls.size)]
      plain.Play {
        traits: [
          "network={names[0]}",
          "server={names[1]}",
          "device={names[2]}",
          "quality={names[3]}",
        ],
        watched: 100 * (1 + rng.below(2)) - stalled,
        stalled,
      }
    }),
  })
}

pub fn stream_of(play: plain.Play) -> Stream {
  names = play.traits.map(word => Text(word.cut('=').1 else ""))
  stream(names.join(" "), 1ms * play.watched, 1ms * play.stalled)
}

pub fn plain_counts(tally: Tally) -> plain.Counts {
  plain.Counts {
    viewers: tally.viewers,
    affected: tally.affected,
    time: tally.time.watched_ms + tally.time.stalled_ms,
    stalled: tally.time.stalled_ms,
  }
}

pub fn plain_blame(finding: Finding) -> plain.Blame {
  plain.Blame {
    label: finding.group.label(),
    inside: plain_counts(finding.comparison.inside),
    others: plain_counts(finding.comparison.others),
    spared: if finding.look is :second {
      (finding.comparison.inside.spared, finding.comparison.others.spared)
    } else {
      none
    },
    badly_hit: if finding.look is :third(bar) {
      (
        bar.percent,
        finding.comparison.inside.badly_hit(bar),
        finding.comparison.others.badly_hit(bar),
      )
    } else {
      none
    },
    lookalikes: finding.lookalikes.map(group => group.label()).sorted(),
    mostly: finding.mostly.map(part => plain.Part {
      label: part.label(),
      viewers: part.viewers,
      time: part.time.watched_ms + part.time.stalled_ms,
      stalled: part.time.stalled_ms,
    }),
  }
}
