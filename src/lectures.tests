// Made-up lectures whose faults are known, and whom `why` and plain `surge` list for them. Every
// report covers 10 s, and all of them are recent.
import random
import ./answer
import ./explain { explain }
import ./history { History, SplitStream, viewers_during }
import ./report { Playtime }
import ./samples { crowd, stream }
import ./surge { explain_surge }
import ./viewers { Stream, Viewer }

const north = "north e1 laptop 720p"
const south = "south e1 laptop 720p"
const annex = "annex e1 laptop 720p"

type Command = why | surge

fn listed(command: Command, viewers: [Viewer]) -> List<Text> {
  if command is :why {
    return explain(viewers, 10).findings.map(finding => finding.group.label())
  }

  histories = viewers.map(viewer => History {
    streams: List.filled_by(viewer.streams.size, at => {
      Stream { attributes, time } = viewer.streams[at]
      SplitStream { attributes, recent: time, earlier: Playtime {}, first_report: at }
    }),
  })

  explain_surge(
    viewers_during(histories, :recent),
    viewers_during(histories, :earlier),
    10,
  ).listings.map(listing => listing.finding.group.label())
}

// Each report has one chance in `one_in` of a stall this long.
data Stalls { one_in: Int, ms: Int }

fn Stalls.draw(self, edit rng: random.Rng, words: Str, reports: Int) -> Stream {
  var stalled = 0s
  for _ in 0..reports {
    if rng.below(@one_in) == 0 { stalled += 1ms * @ms }
  }

  stream(words, 10s * reports - stalled, stalled)
}

fn Stalls.crowd(self, edit rng: random.Rng, size: Int, words: Str, reports: Int) -> List<Viewer> {
  List.filled_by(size, _ => Viewer { streams: [@draw(edit rng, words, reports)] })
}

fn count_lectures(total: Int, is_counted: fn(edit random.Rng) -> Bool) -> Int {
  var count = 0
  for seed in 0..total {
    var rng = random.new(u64(seed))
    count += Int(is_counted(edit rng))
  }

  count
}

test "a campus with half of its viewers frozen is named among many brief stalls" {
  (hundreds, brief) = each((10, 400ms), (100, 150ms))
  viewers = crowd(60 * hundreds, north, 0s, total: 10s)
    + crowd(40 * hundreds, north, brief, total: 10s)
    + crowd(20, annex, 10s, total: 10s)
    + crowd(20, annex, 0s, total: 10s)
  expect listed(each(Command.all), viewers) == ["network=annex"]
}

test "three frozen viewers don't get their campus blamed" {
  viewers = crowd(600, north, 0s, total: 10s)
    + crowd(400, north, 400ms, total: 10s)
    + crowd(3, annex, 10s, total: 10s)
    + crowd(37, annex, 0s, total: 10s)
  expect listed(each(Command.all), viewers).is_empty()
}

test "a campus is missed if no bar sets enough of its viewers apart, as README.md says" {
  (ordinary, bad, bad_stall) = each((400ms, 20, 900ms), (2.5s, 20, 4.5s), (400ms, 9, 10s))
  viewers = crowd(600, north, 0s, total: 10s)
    + crowd(400, north, ordinary, total: 10s)
    + crowd(bad, annex, bad_stall, total: 10s)
    + crowd(40 - bad, annex, 0s, total: 10s)
  expect listed(:why, viewers).is_empty()
}

test "a campus that stalls badly is named though it has only just joined" {
  viewers = crowd(500, north, 6s, total: 300s)
    + crowd(500, north, 0s, total: 300s)
    + crowd(120, south, 8s, total: 10s)
    + crowd(180, south, 0s, total: 10s)
  expect listed(each(Command.all), viewers) == ["network=south"]
}

test "a campus with 15 frozen viewers of 100 comes first among ordinary stalls" {
  command = each(Command.all)
  ordinary = Stalls { one_in: 50, ms: 4000 }
  named = count_lectures(20, rng => {
    viewers = ordinary.crowd(edit rng, 1000, north, 30)
      + ordinary.crowd(edit rng, 85, annex, 30)
      + crowd(15, annex, 300s, total: 300s)
    listed(command, viewers).first_items(1) == ["network=annex"]
  })

  expect named >= 18
}

fn one_of(edit rng: random.Rng, choices: [Int]) -> Int { choices[rng.below(choices.size)] }

// Everyone has the ordinary stalls, which take up to 3% of the time. Between 15% and 60% of the
// annex stall all along instead, for at least three times as long in each report.
fn lecture_with_bad_annex(edit rng: random.Rng) -> List<Viewer> {
  bad_ms = one_of(edit rng, [2000, 4000, 8000, 10_000])
  ms = 100 + rng.below(bad_ms / 3 - 100)
  ordinary = Stalls { one_in: max(one_of(edit rng, [2, 3, 10, 50]), ms.ceil_div(300)), ms }
  north_size = 500 + rng.below(2500)
  north_reports = one_of(edit rng, [1, 6, 30])
  annex_reports = one_of(edit rng, [1, 6, 30])
  bad = 15 + rng.below(30)
  others = bad * 100 / (15 + rng.below(46)) - bad
  ordinary.crowd(edit rng, north_size, north, north_reports)
    + ordinary.crowd(edit rng, others, annex, annex_reports)
    + crowd(bad, annex, 1ms * bad_ms * annex_reports, total: 10s * annex_reports)
}

test "a campus with many viewers far worse off than the rest is named, whatever else stalls" {
  set_time_limit(120s)
  command = each(Command.all)
  named = count_lectures(100, rng => {
    listed(command, lecture_with_bad_annex(edit rng)) == ["network=annex"]
  })

  expect named >= 95
}

const usual = Stalls { one_in: 10, ms: 3000 }

test "a campus isn't blamed for having watched longer" {
  viewers = crowd(200, north, 9s, total: 300s)
    + crowd(10, south, 3s, total: 10s)
    + crowd(91, south, 0s, total: 10s)
  expect answer.write(explain(viewers, 10), 5m, answer.Omissions {}) == """
    last 300s: 301 viewers, 210 affected, stalled 1830 of 61010 s (3.0%)
    rest: 301 viewers, 210 affected, stalled 1830 of 61010 s (3.0%)
    note: no group that's large enough stands out in the rest
    end

    """
  expect listed(:surge, viewers).is_empty()
}

// The player is at `first` until its first stall, and then at `then`.
fn Stalls.switching(self, edit rng: random.Rng, first: Str, then: Str, reports: Int) -> Viewer {
  stall = 1ms * @ms
  for sent in 1..reports {
    if rng.below(@one_in) == 0 {
      return Viewer {
        streams: [stream(first, 10s * sent - stall, stall), @draw(edit rng, then, reports - sent)],
      }
    }
  }

  stalled = if rng.below(@one_in) == 0 { stall } else { 0s }
  Viewer { streams: [stream(first, 10s * reports - stalled, stalled)] }
}

// Each report has one chance in ten of coming from e2.
fn Stalls.hopping(self, edit rng: random.Rng, reports: Int) -> Viewer {
  on_e2 = List.filled_by(reports, _ => Int(rng.below(10) == 0)).sum()
  streams: List<Stream> = [
    @draw(edit rng, north, reports - on_e2),
    @draw(edit rng, "north e2 laptop 720p", on_e2),
  ]
  Viewer { streams: streams.filter(one => one.time.total_ms() > 0) }
}

type Habit = joins_late(Int) | starts_low | hops | steps_down

fn faultless_lecture(edit rng: random.Rng, habit: Habit) -> List<Viewer> {
  low = "north e1 laptop 360p"
  match habit {
    :joins_late(reports) =>
      usual.crowd(edit rng, 200, north, 30) + usual.crowd(edit rng, 100, south, reports)
    :starts_low => List.filled_by(200, _ => Viewer {
      streams: [usual.draw(edit rng, low, 1), usual.draw(edit rng, north, 29)],
    })
    :hops => List.filled_by(400, _ => usual.hopping(edit rng, 30))
    :steps_down =>
      List.filled_by(400, _ => usual.switching(edit rng, "north e1 laptop 1080p", low, 12))
  }
}

test "when everyone stalls alike, a group is listed in at most 5 lectures of 100" {
  set_time_limit(120s)
  habit: Habit =
    each(:joins_late(6), :joins_late(3), :joins_late(1), :starts_low, :hops, :steps_down)
  command = each(Command.all)
  blamed =
    count_lectures(100, rng => not listed(command, faultless_lecture(edit rng, habit)).is_empty())
  expect blamed <= 5
}

test "a server that stalls five times as often is the only group, though it has just 25 viewers" {
  command = each(Command.all)
  named = count_lectures(20, rng => {
    var viewers = Stalls { one_in: 2, ms: 3000 }.crowd(edit rng, 25, "north e2 laptop 720p", 12)
    for server in [1, 3, 4] {
      viewers.append(usual.crowd(edit rng, 25, "north e{server} laptop 720p", 12))
    }

    listed(command, viewers) == ["server=e2"]
  })

  expect named >= 18
}

test "nine frozen viewers don't hide a failing server from either command" {
  e2 = "north e2 laptop 720p"
  viewers = crowd(100, north, 1s, total: 10s)
    + crowd(100, e2, 0s, total: 10s)
    + crowd(9, e2, 10s, total: 10s)
  expect listed(each(Command.all), viewers) == ["server=e1"]
}

// Each campus has its own length of stay, and players switch server or quality at random or after a
// stall. None of that changes a report's chance of stalling.
fn restless_lecture(edit rng: random.Rng) -> List<Viewer> {
  stalls = Stalls {
    one_in: one_of(edit rng, [3, 10, 30]),
    ms: one_of(edit rng, [1000, 3000, 8000]),
  }

  var viewers = List<Viewer>()
  for campus in 0..2 + rng.below(3) {
    reports = one_of(edit rng, [1, 2, 3, 6, 12, 30])
    words = "n{campus} e1 laptop 720p"
    moved = ["n{campus} e2 laptop 720p", "n{campus} e1 laptop 360p"][rng.below(2)]
    habit = rng.below(4)
    for _ in 0..20 + rng.below(300) {
      sent = if habit == 0 { 1 + rng.below(reports) } else { reports }
      before = 1 + rng.below(sent)
      viewers.push(match habit {
        1 => stalls.switching(edit rng, words, moved, sent)
        2 if before < sent => Viewer {
          streams: [
            stalls.draw(edit rng, words, before),
            stalls.draw(edit rng, moved, sent - before),
          ],
        }
        else => Viewer { streams: [stalls.draw(edit rng, words, sent)] }
      })
    }
  }

  viewers
}

test "when and where viewers watch seldom gets a group blamed, if it doesn't change their stalls" {
  set_time_limit(120s)
  command = each(Command.all)
  blamed = count_lectures(200, rng => not listed(command, restless_lecture(edit rng)).is_empty())
  expect blamed <= 10
}
