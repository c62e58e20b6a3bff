import ./groups
import ./parts
import ./samples { crowd, padded, stream }
import ./viewers { Viewer }

expect [0, 5, 50, 1000, 1250, 10_000].map(ms => seconds(ms)).join(" ") == "0 0.005 0.05 1 1.25 10"

fn answer_for(viewers: [Viewer]) -> Text { write(explain.explain(viewers, 10), 5m, Omissions {}) }

test "an outage that hits everyone isn't passed over in silence" {
  expect answer_for(crowd(40, "north e1 tv 720p", 3s, total: 10s)) == """
    last 300s: 40 viewers, 40 affected, stalled 120 of 400 s (30.0%)
    rest: 40 viewers, 40 affected, stalled 120 of 400 s (30.0%)
    note: no group that's large enough stands out in the rest
    end

    """
}

test "staff are told when the list is full, even if the rest is large and mostly healthy" {
  viewers = List.filled_by(2000, i => Viewer {
    streams: [
      if i < 120 {
        stream("n{i % 6} e1 tv 720p", 5s, 5s)
      } else {
        stream("ok e1 tv 720p", 10s, 0s)
      },
    ],
  })

  expect answer_for(viewers)
    .ends_with("the list is full, so other groups may be affected too\nend\n")
}

test "a campus that has a server to itself isn't blamed without naming the server too" {
  viewers =
    crowd(20, "annex e2 tv 720p", 5s, total: 10s) + crowd(80, "north e1 tv 720p", 0s, total: 10s)
  expect answer_for(viewers) == """
    last 300s: 100 viewers, 20 affected, stalled 100 of 1000 s (10.0%)
    1. network=annex: 20 viewers, 20 affected, stalled 100 of 200 s (50.0%)
       compared with: 80 viewers, 0 affected, stalled 0 of 800 s (0.0%)
       can't be told apart from: server=e2
    rest: 80 viewers, 0 affected, stalled 0 of 800 s (0.0%)
    end

    """
}

test "the spared viewers are shown before the groups that look alike" {
  viewers = crowd(400, "north e1 tv 720p", 30s)
    + crowd(400, "south e2 tv 720p", 30s)
    + crowd(1, "north e1 tv 720p", 0s)
    + crowd(1, "south e2 tv 720p", 0s)
    + crowd(89, "home e2 tv 720p", 0s)
  expect answer_for(viewers).lines()[2..5] == [
    "   compared with: 490 viewers, 400 affected, stalled 12000 of 49000 s (24.5%)",
    "   spared: 1 of these viewers, 90 of the others",
    "   can't be told apart from: server=e1",
  ]
}

test "findings are numbered, and each is compared with what the earlier ones left" {
  viewers = crowd(20, "annex e2 pc 720p", 50s)
    + crowd(10, "south e1 tv 720p", 20s)
    + crowd(70, "north e1 tv 720p", 0s)
  expect answer_for(viewers) == """
    last 300s: 100 viewers, 30 affected, stalled 1200 of 10000 s (12.0%)
    1. device=pc: 20 viewers, 20 affected, stalled 1000 of 2000 s (50.0%)
       compared with: 80 viewers, 10 affected, stalled 200 of 8000 s (2.5%)
       can't be told apart from: network=annex
       can't be told apart from: server=e2
    2. network=south: 10 viewers, 10 affected, stalled 200 of 1000 s (20.0%)
       compared with: 70 viewers, 0 affected, stalled 0 of 7000 s (0.0%)
    rest: 70 viewers, 0 affected, stalled 0 of 7000 s (0.0%)
    end

    """
}

// The note after this many failing campuses, if one of the 50 other viewers stalled for `stalled`.
fn note_after(campuses: Int, stalled: Int) -> Text {
  var viewers = crowd(49, "north e1 tv 720p", 0s) + crowd(1, "north e1 tv 720p", 1s * stalled)
  for i in 0..campuses { viewers.append(crowd(20, "n{i} e1 tv 720p", 90s)) }
  answer_for(viewers).lines().filter_map(line => line.strip_prefix("note: ")).join("\n")
}

test note_after {
  4, 49 => ""
  4, 50 => "no group that's large enough stands out in the rest"
  5, 0  => ""
  5, 1  => "the list is full, so other groups may be affected too"
}

fn surge_for(recent: [Viewer], earlier: [Viewer]) -> Text {
  write_surge(surge.explain_surge(padded(recent, earlier.size), copy earlier, 10), 1m, Omissions {})
}

test "the trend comes after all of a group's usual lines" {
  earlier = crowd(400, "north e1 tv 720p", 30s)
    + crowd(400, "south e2 tv 720p", 30s)
    + crowd(90, "home e2 tv 720p", 0s)
  expect surge_for(crowd(1, "north e1 tv 720p", 0s), earlier).lines()[2..7] == [
    "1. earlier network=north: 400 viewers, 400 affected, stalled 12000 of 40000 s (30.0%)",
    "   compared with: 490 viewers, 400 affected, stalled 12000 of 49000 s (24.5%)",
    "   spared: 0 of these viewers, 90 of the others",
    "   can't be told apart from: server=e1",
    "   since: 1 viewer, stalled 0 of 100 s (0.0%): can't tell",
  ]
}

test "the part comes after the spared viewers and the groups that look alike" {
  viewers = crowd(1, "annex e2 tv 720p", 90s)
    + crowd(19, "annex e2 pc 720p", 0s)
    + crowd(80, "north e1 pc 720p", 0s)
  group = groups.Group { first: groups.Trait { kind: :network, name: "annex" } }
  comparison = survey.compare_groups(viewers)[group]
  finding = Finding {
    group,
    look: :second,
    comparison,
    lookalikes: [groups.Group { first: groups.Trait { kind: :server, name: "e2" } }],
    mostly: parts.worst_part(viewers, group, comparison.inside.time, 1),
  }

  expect finding_lines("1.", finding)[2..] == [
    "   spared: 19 of these viewers, 80 of the others",
    "   can't be told apart from: server=e2",
    "   mostly device=tv: 1 viewer, stalled 90 of 100 s (90.0%)",
  ]
}

// The note after this many campuses that failed earlier, if one of the 50 other viewers stalled for
// these seconds in each period.
fn surge_note_after(campuses: Int, earlier_stalled: Int, recent_stalled: Int) -> Text {
  healthy = crowd(49, "north e1 tv 720p", 0s)
  var earlier = healthy + crowd(1, "north e1 tv 720p", 1s * earlier_stalled)
  for i in 0..campuses { earlier.append(crowd(20, "n{i} e1 tv 720p", 90s)) }
  answer = surge_for(healthy + crowd(1, "north e1 tv 720p", 1s * recent_stalled), earlier)
  answer.lines().filter_map(line => line.strip_prefix("note: ")).join("\n")
}

test surge_note_after {
  4, 50, 49 => ""
  4, 0, 50  => "no group that's large enough stands out in the rest"
  5, 50, 0  => ""
  5, 0, 1   => "the list is full, so other groups may be affected too"
}
