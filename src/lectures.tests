// Made-up lectures whose faults are known, and whom `why` and plain `surge` list for them. Every
// report covers 10 s, and all of them are recent.
import random
import ./explain { explain }
import ./history { History, SplitStream, viewers_during }
import ./report { Playtime }
import ./samples { stream }
import ./surge { explain_surge }
import ./viewers { Stream, Viewer }

const north = "north e1 laptop 720p"
const south = "south e1 laptop 720p"
const annex = "annex e1 laptop 720p"

type Command = why | surge

fn listed(command: Command, viewers: [Viewer]) -> List<Text> {
  if command is :why {
    return explain(viewers, 10).findings.map(finding => finding.group.label())
  }

  histories = viewers.map(viewer => History {
    streams: List.filled_by(viewer.streams.size, at => {
      Stream { attributes, time } = viewer.streams[at]
      SplitStream { attributes, recent: time, earlier: Playtime {}, first_report: at }
    }),
  })

  explain_surge(
    viewers_during(histories, :recent),
    viewers_during(histories, :earlier),
    10,
  ).listings.map(listing => listing.finding.group.label())
}

// `stalled_ms` is for all of the reports together.
fn played(words: Str, reports: Int, stalled_ms: Int) -> Stream {
  time = Playtime { watched_ms: reports * 10_000 - stalled_ms, stalled_ms }
  Stream { ..stream(words, 0, 0), time }
}

fn alike(size: Int, words: Str, reports: Int, stalled_ms: Int) -> List<Viewer> {
  List.filled(size, Viewer { streams: [played(words, reports, stalled_ms)] })
}

// Each report has one chance in `one_in` of a stall this long.
data Stalls { one_in: Int, ms: Int }

fn Stalls.draw(self, edit rng: random.Rng, words: Str, reports: Int) -> Stream {
  var stalled_ms = 0
  for _ in 0..reports {
    if rng.below(@one_in) == 0 { stalled_ms += @ms }
  }

  played(words, reports, stalled_ms)
}

fn Stalls.crowd(self, edit rng: random.Rng, size: Int, words: Str, reports: Int) -> List<Viewer> {
  List.filled_by(size, _ => Viewer { streams: [@draw(edit rng, words, reports)] })
}

fn count_lectures(total: Int, is_counted: fn(edit random.Rng) -> Bool) -> Int {
  var count = 0
  for seed in 0..total {
    var rng = random.new(u64(seed))
    count += Int(is_counted(edit rng))
  }

  count
}

test "a campus with half of its viewers frozen is named among many brief stalls" {
  (hundreds, brief_ms) = each((10, 400), (100, 150))
  viewers = alike(60 * hundreds, north, 1, 0)
    + alike(40 * hundreds, north, 1, brief_ms)
    + alike(20, annex, 1, 10_000)
    + alike(20, annex, 1, 0)
  expect listed(each(Command.all), viewers) == ["network=annex"]
}

test "three frozen viewers don't get their campus blamed" {
  viewers = alike(600, north, 1, 0)
    + alike(400, north, 1, 400)
    + alike(3, annex, 1, 10_000)
    + alike(37, annex, 1, 0)
  expect listed(each(Command.all), viewers).is_empty()
}

test "a campus that stalls badly is named though it has only just joined" {
  viewers = alike(500, north, 30, 6000)
    + alike(500, north, 30, 0)
    + alike(120, south, 1, 8000)
    + alike(180, south, 1, 0)
  expect listed(each(Command.all), viewers) == ["network=south"]
}

test "a campus with 15 frozen viewers of 100 comes first among ordinary stalls" {
  command = each(Command.all)
  ordinary = Stalls { one_in: 50, ms: 4000 }
  named = count_lectures(20, rng => {
    viewers = ordinary.crowd(edit rng, 1000, north, 30)
      + ordinary.crowd(edit rng, 85, annex, 30)
      + alike(15, annex, 30, 300_000)
    listed(command, viewers).first_items(1) == ["network=annex"]
  })

  expect named >= 18
}

fn one_of(edit rng: random.Rng, choices: [Int]) -> Int { choices[rng.below(choices.size)] }

// Everyone has the ordinary stalls, which take up to 3% of the time. Between 15% and 60% of the
// annex stall all along instead, for at least three times as long in each report.
fn lecture_with_bad_annex(edit rng: random.Rng) -> List<Viewer> {
  bad_ms = one_of(edit rng, [2000, 4000, 8000, 10_000])
  ms = 100 + rng.below(bad_ms / 3 - 100)
  ordinary = Stalls { one_in: max(one_of(edit rng, [2, 3, 10, 50]), ms.ceil_div(300)), ms }
  north_size = 500 + rng.below(2500)
  north_reports = one_of(edit rng, [1, 6, 30])
  annex_reports = one_of(edit rng, [1, 6, 30])
  bad = 15 + rng.below(30)
  others = bad * 100 / (15 + rng.below(46)) - bad
  ordinary.crowd(edit rng, north_size, north, north_reports)
    + ordinary.crowd(edit rng, others, annex, annex_reports)
    + alike(bad, annex, annex_reports, annex_reports * bad_ms)
}

test "a campus with many viewers far worse off than the rest is named, whatever else stalls" {
  set_time_limit(120s)
  command = each(Command.all)
  named = count_lectures(100, rng => {
    listed(command, lecture_with_bad_annex(edit rng)) == ["network=annex"]
  })

  expect named >= 95
}
