import random
import ./plain
import ./report { Attributes }
import ./samples {
  Drawn, crowd, draw_cohorts, plain_blame, plain_counts, stream, stream_of, viewers_from,
}

fn blamed(viewers: [Viewer], min_audience: Audience = 10) -> Text {
  explain(viewers, min_audience).findings.map(finding => finding.group.label()).join(", ")
}

// 1,000 viewers, of whom one in 20 has bad Wi-Fi. `fault` gives the seconds in 100 that a fault
// typically stalls someone for.
fn lecture(seed: u64, fault: fn(Attributes) -> Int) -> List<Viewer> {
  var rng = random.new(seed), viewers = List<Viewer>()
  for _ in 0..1000 {
    words = "n{rng.below(8)} s{rng.below(4)} d{rng.below(3)} q{rng.below(3)}"
    wifi = if rng.below(20) == 0 { rng.below(30) } else { 0 }
    stalled = wifi + fault(stream(words, 0s, 0s).attributes) * (50 + rng.below(100)) / 100
    viewers.append(crowd(1, words, 1s * stalled))
  }

  viewers
}

fn when(is_hit: Bool, stalled: Int = 30) -> Int {
  if is_hit { stalled } else { 0 }
}

test "one failing server is named alone" {
  expect blamed(lecture(each(1, 2, 3), on => when(on.server == "s2"))) == "server=s2"
}

test "a fault between one campus and one server is named as the pair" {
  viewers = lecture(each(1, 2, 3), on => when(on.network == "n5" and on.server == "s2"))
  expect blamed(viewers) == "network=n5 server=s2"
}

test "overlapping faults are listed strongest first" {
  viewers = lecture(each(1, 2, 3), on => {
    max(when(on.server == "s0", 40), when(on.device == "d1" and on.quality == "q2", 15))
  })

  expect blamed(viewers) == "server=s0, device=d1 quality=q2"
}

test "most of the servers can fail together" {
  found = blamed(lecture(each(1, 2, 3), on => when(on.server != "s3")))
  expect found.split_text(", ").list().sorted() == ["server=s0", "server=s1", "server=s2"]
}

type ServerSize = Int where 100 <= it <= 300
type Severity = Int where 20 <= it <= 40
type Failing = List<Severity> where 1 <= it.size <= 8

test "however many servers fail beside a healthy one, the list has them and nothing else" (
  size: ServerSize,
  failing: Failing,
) {
  var viewers = crowd(size, "north healthy tv 720p", 0s)
  for at, stalled in failing {
    viewers.append(crowd(size, "north failing-{at} tv 720p", 1s * stalled))
  }

  findings = explain(viewers, 10).findings
  expect findings.size == min(failing.size, 5)
  expect findings.all(finding => finding.group.label().starts_with("server=failing-"))
}

test "scattered bad Wi-Fi is nobody's fault" {
  expect blamed(lecture(u64(each(0..20)), _ => 0)) == ""
}

test "an outage that hits everyone is no group's fault" {
  expect blamed(lecture(each(1, 2, 3), _ => 30)) == ""
}

test "an outage is missed if it spares too few viewers to rule out luck" {
  campuses = crowd(400, "north e1 tv 720p", 30s) + crowd(400, "south e1 tv 720p", 30s)
  expect blamed(campuses + crowd(10, "home e1 tv 720p", 0s)) == ""
  expect blamed(campuses + crowd(11, "home e1 tv 720p", 0s)) == "network=north, network=south"
}

test "a server isn't blamed if frozen viewers make everyone else's share as large as its own" {
  servers = crowd(100, "north e1 tv 720p", 10s) + crowd(90, "north e2 tv 720p", 0s)
  expect blamed(servers + crowd(9, "north e2 tv 720p", 100s)) == "server=e1"
  expect blamed(servers + crowd(10, "north e2 tv 720p", 100s)) == ""
}

expect blamed([]) == ""
expect blamed(crowd(50, "north e1 tv 720p", 100s)) == ""

test "the minimum audience is exact, and a smaller group's stalls aren't put on its server" {
  others = crowd(100, "north e1 tv 720p", 0s) + crowd(900, "north e2 tv 720p", 0s)
  expect blamed(others + crowd(9, "annex e1 tv 720p", 90s)) == ""
  expect blamed(others + crowd(10, "annex e1 tv 720p", 90s)) == "network=annex"
  expect blamed(others + crowd(10, "annex e1 tv 720p", 90s), min_audience: 11) == ""
}

test "viewers whom an earlier finding took don't make up a later audience" {
  viewers = crowd(500, "north e1 tv 720p", 0s)
    + crowd(100, "north e2 tv 720p", 50s)
    + crowd(20, "annex e2 tv 720p", 50s)
  expect blamed(viewers + crowd(9, "annex e1 tv 720p", 50s)) == "server=e2"
  expect blamed(viewers + crowd(10, "annex e1 tv 720p", 50s)) == "server=e2, network=annex"
}

test "one viewer with many streams isn't an audience" {
  restless = Viewer { streams: List.filled_by(50, i => stream("annex e1 tv q{i}", 0s, 100s)) }
  expect blamed(crowd(500, "north e1 tv 720p", 0s) + [restless]) == ""
}

test "a quality is blamed even if every viewer has since dropped to a lower one" {
  viewer = Viewer {
    streams: [stream("north e1 tv 1080p", 10s, 10s), stream("north e1 tv 480p", 80s, 0s)],
  }

  expect blamed(List.filled(30, viewer)) == "quality=1080p"
}

test "a single attribute is preferred to a pair that's barely stronger" {
  viewers = crowd(500, "north e1 tv 720p", 0s)
    + crowd(500, "south e1 pc 720p", 0s)
    + crowd(100, "north e2 tv 720p", 30s)
  expect blamed(viewers + crowd(2, "south e2 pc 720p", 0s)) == "server=e2"
}

test "a pair is preferred once it's a tenth stronger" {
  // The pair is 1.0998 times as strong as its server with 9 viewers outside it, and 1.111 with 10.
  viewers = crowd(100, "north e2 tv 720p", 30s)
    + crowd(500, "north e1 tv 720p", 0s)
    + crowd(500, "south e1 tv 720p", 0s)
  expect blamed(viewers + crowd(9, "south e2 tv 720p", 0s)) == "server=e2"
  expect blamed(viewers + crowd(10, "south e2 tv 720p", 0s)) == "network=north server=e2"
}

test "a pair is named with the other pairs that cover the same playback" {
  viewers = crowd(50, "north e2 tv 720p", 30s)
    + crowd(200, "north e1 pc 720p", 0s)
    + crowd(200, "south e2 tv 720p", 0s)
  [finding] = explain(viewers, 10).findings[..] else panic("one finding")
  expect finding.group.label() == "network=north device=tv"
  expect finding.lookalikes.map(group => group.label()) == ["network=north server=e2"]
}

test "groups of equal strength are listed alphabetically, however their shares would round" {
  (small, large) = each(("annex", "south"), ("south", "annex"))
  viewers = crowd(10, "{small} e1 tv 720p", 40s)
    + crowd(20, "{large} e1 tv 720p", 30s)
    + crowd(70, "north e1 tv 720p", 0s)
  expect blamed(viewers) == "network=annex, network=south"
}

test "stalls too rare to notice aren't a surge" {
  rare = Viewer { streams: [stream("north e2 tv 720p", 200s, 1s)] }
  expect blamed(crowd(500, "north e1 tv 720p", 0s) + List.filled(500, rare)) == ""
}

test "the list is short, and what it leaves out stays in the rest" {
  var viewers = crowd(500, "north e1 tv 720p", 0s)
  for i in 0..7 { viewers.append(crowd(20, "n{i} e1 tv 720p", 50s)) }
  expect blamed(viewers) == "network=n0, network=n1, network=n2, network=n3, network=n4"
  expect explain(viewers, 10).rest.time.stalled_ms == 2 * 20 * 50_000
}

test "each stream is credited to the first finding that describes it" (drawn: List<List<Drawn>>) {
  // Each drawn viewer stands for several, so that there's enough evidence to blame someone.
  viewers = viewers_from(drawn.first_items(8)).flat_map(viewer => List.filled(12, viewer))
  explanation = explain(viewers, 20)
  labels = explanation.findings.map(finding => finding.group.label())
  var stalled = List.filled(labels.size + 1, 0)
  var audiences = List.filled(labels.size + 1, Set<Int>())
  for id, viewer in viewers {
    for one in viewer.streams {
      Attributes { network, server, device, quality } = one.attributes
      own = "network={network} server={server} device={device} quality={quality}"
      at = labels.find_where(label => label.words().all(word => own.contains(word)))
        else labels.size
      stalled[at] += one.time.stalled_ms
      if one.time.watched_ms + one.time.stalled_ms > 0 { audiences[at].add(id) }
    }
  }

  for at, tally in explanation.findings.map(finding => finding.comparison.inside)
      + [explanation.rest] {
    expect tally.time.stalled_ms == stalled[at] and tally.viewers == audiences[at].size
    expect at == labels.size or audiences[at].size >= 20
  }

  expect explain(viewers.reversed(), 20) == explanation
}

fn real_answer(cohorts: [plain.Cohort], min_audience: Audience) -> plain.Answer {
  viewers = cohorts.flat_map(cohort => {
    List.filled(cohort.size, Viewer { streams: cohort.plays.map(play => stream_of(play)) })
  })

  Explanation { everyone, findings, rest } = explain(viewers, min_audience)
  blames = findings.map(finding => plain_blame(finding))
  plain.Answer { everyone: plain_counts(everyone), blames, rest: plain_counts(rest) }
}

// Returns the answer that both gave.
fn compare_with_plain_search(seed: u64, beside: [plain.Cohort] = []) -> plain.Answer {
  var rng = random.new(seed)
  cohorts = draw_cohorts(edit rng) + beside
  min_audience = 1 + rng.below(40)
  answer = plain.search(cohorts, min_audience)
  expect real_answer(cohorts, min_audience) == answer
  answer
}

test "a drawn audience gets the same answer as from a plain search" (seed: u64) {
  _ = compare_with_plain_search(seed)
}

fn look_of(blame: plain.Blame) -> Text {
  if blame.spared is not none { "2" } else if blame.badly_hit is not none { "3" } else { "1" }
}

test "the audiences that are compared with the plain search reach every kind of answer" {
  set_time_limit(120s)
  answers = List.filled_by(400, seed => compare_with_plain_search(u64(seed)))
  for size in 0..=5 { expect answers.any(answer => answer.blames.size == size) }
  blames = answers.flat_map(answer => copy answer.blames)
  for is_pair in [false, true] {
    expect blames.any(blame => {
      blame.label.has(' ') == is_pair and blame.lookalikes.any(other => other.has(' ') == is_pair)
    })
  }

  // Each kind of attribute narrows some group, and so does a part of a pair or of a later group.
  for kind in ["network=", "server=", "device=", "quality="] {
    expect blames.any(blame => blame.mostly is some(part) and part.label.starts_with(kind))
  }

  expect blames.any(blame => blame.mostly is not none and blame.label.has(' '))
  expect answers.any(answer => answer.blames.get(1)?.mostly is not none)

  // A second look can come at any point in the list, and be followed by either kind.
  orders = answers.map(answer => answer.blames.map(blame => look_of(blame)).join(""))
  for order in ["12", "21", "22"] { expect orders.any(taken => taken.contains(order)) }
}

// Half of this crowd is affected, so the first two looks miss many of the groups beside it.
fn brief_stalls() -> List<plain.Cohort> {
  traits: List<Text> = ["network=big", "server=0", "device=0", "quality=0"]
  [0, 9].map(stalled => plain.Cohort {
    size: 400,
    plays: [plain.Play { traits, watched: 100 - stalled, stalled }],
  })
}

test "among many brief stalls, the third look agrees with the plain search at each of its bars" {
  set_time_limit(120s)
  blames = List
    .filled_by(100, seed => compare_with_plain_search(u64(seed), brief_stalls()).blames)
    .flatten()
  for percent in [50, 25, 10] {
    expect blames.any(blame => blame.badly_hit is some((bar, _, _)) and bar == percent)
  }
}
