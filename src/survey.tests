import ./samples { Drawn, crowd, stream, viewers_from }
import ./viewers { Stream }

fn by_label(viewers: [Viewer]) -> Map<Text, Comparison> {
  Map.of_pairs(compare_groups(viewers).map((group, counts) => (group.label(), copy counts)))
}

fn tally(
  viewers: Int,
  affected: Int,
  spared: Int,
  by_bar: [Int; 3],
  watched: Int,
  stalled: Int,
) -> Tally {
  Tally {
    viewers,
    affected,
    spared,
    by_bar,
    time: Playtime { watched_ms: watched * 1000, stalled_ms: stalled * 1000 },
  }
}

test "a viewer who changed quality is one viewer of the network, and on both sides for quality" {
  groups = by_label([
    Viewer {
      streams: [stream("north e1 tv 1080p", 10s, 10s), stream("north e1 tv 480p", 80s, 0s)],
    },
    Viewer { streams: [stream("south e1 tv 480p", 99s, 1s)] },
  ])
  expect groups["network=north"] == Comparison {
    inside: tally(1, 1, 0, [0, 0, 1], 90, 10),
    others: tally(1, 0, 1, [0, 0, 0], 99, 1),
  }

  expect groups["quality=1080p"] == Comparison {
    inside: tally(1, 1, 0, [1, 1, 1], 10, 10),
    others: tally(2, 0, 2, [0, 0, 0], 179, 1),
  }

  expect groups["server=e1 device=tv"]
    == Comparison { inside: tally(2, 1, 1, [0, 0, 1], 189, 11), others: Tally {} }
}

test "a viewer is spared below half of the average share, and not at it" {
  viewers = [9, 10, 41].flat_map(stalled => crowd(1, "north e1 tv 720p", 1s * stalled))
  expect tally_all(viewers) == tally(3, 1, 1, [0, 1, 2], 240, 60)
}

test "a viewer is badly hit at each bar, and not just under it" {
  viewers = [9, 10, 24, 25, 49, 50].flat_map(stalled => crowd(1, "north e1 tv 720p", 1s * stalled))
  expect Bar.all.map(bar => tally_all(viewers).badly_hit(bar)) == [1, 3, 5]
}

// Counts the chosen streams directly, from the words of README.md.
fn plain_tally(viewers: [Viewer], is_chosen: fn(Stream) -> Bool) -> Tally {
  streams = viewers.flat_map(viewer => copy viewer.streams)
  all_stalled = streams.sum(one => Int(one.time.stalled_ms))
  all_time = all_stalled + streams.sum(one => Int(one.time.watched_ms))
  var counts = Tally {}
  for viewer in viewers {
    chosen = viewer.streams.filter(is_chosen)
    watched = chosen.sum(one => Int(one.time.watched_ms))
    stalled = chosen.sum(one => Int(one.time.stalled_ms))
    time = watched + stalled
    if time == 0 { continue }
    counts.viewers += 1
    if stalled * 100 >= time and stalled * all_time >= all_stalled * time { counts.affected += 1 }
    if 2 * stalled * all_time < all_stalled * time { counts.spared += 1 }
    for at, one_in in [2, 4, 10] {
      if stalled * one_in >= time { counts.by_bar[at] += 1 }
    }

    counts.time.watched_ms += watched
    counts.time.stalled_ms += stalled
  }

  counts
}

fn traits(one: Stream) -> List<Text> {
  report.Attributes { network, server, device, quality } = one.attributes
  ["network={network}", "server={server}", "device={device}", "quality={quality}"]
}

test "every single and pair is counted as a plain search counts it" (drawn: List<List<Drawn>>) {
  viewers = viewers_from(drawn)
  var labels = Set<Text>()
  for one in viewers.flat_map(viewer => copy viewer.streams) {
    own = traits(one)
    for at, first in own {
      labels.add(first)
      for second in own[at + 1..] { labels.add("{first} {second}") }
    }
  }

  groups = by_label(viewers)
  expect Set.of(groups.keys()) == labels
  for label, comparison in groups {
    expect comparison == Comparison {
      inside: plain_tally(viewers, one => label.words().all(word => traits(one).has(word))),
      others: plain_tally(viewers, one => not label.words().all(word => traits(one).has(word))),
    }
  }
}
