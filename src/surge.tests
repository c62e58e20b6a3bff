import random
import ./history { History, SplitStream, viewers_during }
import ./plain
import ./report { Playtime }
import ./samples { crowd, draw_cohorts, padded, plain_blame, plain_counts, stream_of }

test "the recent time isn't searched again after an earlier group is set aside" {
  // Ten frozen viewers hide the failing server, until the five in the annex are set aside.
  recent = crowd(100, "north e1 tv 720p", 10s)
    + crowd(90, "north e2 tv 720p", 0s)
    + crowd(5, "annex e2 tv 720p", 100s)
    + crowd(5, "north e2 tv 720p", 100s)
  earlier = crowd(195, "north e2 tv 720p", 0s) + crowd(10, "annex e2 tv 720p", 50s)
  [listing] = explain_surge(padded(recent, 205), earlier, 10).listings[..] else panic("one listing")
  expect listing.period == :earlier and listing.finding.group.label() == "network=annex"
  expect strongest(without(recent, listing.finding.group), 10)?.group.label() == "server=e1"
}

// Some viewers have only just come, some have gone, and the others may have changed any attribute.
fn draw_pasts(edit rng: random.Rng) -> List<plain.Past> {
  draw_cohorts(edit rng).map(cohort => {
    plain.Cohort { size, plays } = cohort
    mended = plays.map(play => plain.Play { ..play, watched: 100, stalled: 0 })
    match rng.below(6) {
      0 => plain.Past { size, earlier: [], recent: plays }
      1 => plain.Past { size, earlier: plays, recent: [] }
      2 => plain.Past { size, earlier: mended, recent: plays }
      3 => plain.Past { size, earlier: plays, recent: mended }
      4 => plain.Past { size, earlier: plays, recent: plays }
      else => plain.Past { size, earlier: plays[..1], recent: plays[1..] }
    }
  })
}

// The streams are in reverse, since their order in the list says nothing about their arrival.
fn history_of(past: plain.Past) -> History {
  var streams = List<SplitStream>()
  for at, play in reverse past.earlier + past.recent {
    one = stream_of(play)
    (recent, earlier) = if at < past.earlier.size {
      (Playtime {}, one.time)
    } else {
      (one.time, Playtime {})
    }

    streams.push(SplitStream { attributes: one.attributes, recent, earlier, first_report: at })
  }

  History { streams }
}

fn plain_shift(change: Change) -> plain.Shift {
  plain.Shift {
    recent: plain_counts(change.recent),
    earlier: plain_counts(change.earlier),
    trend: change.trend.label,
  }
}

fn real_answer(pasts: [plain.Past], min_audience: Audience) -> plain.SurgeAnswer {
  histories = pasts.flat_map(past => List.filled(past.size, history_of(past)))
  Surge { everyone, listings, rest } = explain_surge(
    viewers_during(histories, :recent),
    viewers_during(histories, :earlier),
    min_audience,
  )
  blames = listings.map(listing => plain.SurgeBlame {
    is_earlier: listing.period is :earlier,
    blame: plain_blame(listing.finding),
    shift: plain_shift(listing.change),
  })

  plain.SurgeAnswer { everyone: plain_shift(everyone), blames, rest: plain_shift(rest) }
}

// Returns the answer that both gave.
fn compare_with_plain_surge(seed: u64) -> plain.SurgeAnswer {
  var rng = random.new(seed)
  pasts = draw_pasts(edit rng)
  min_audience = 1 + rng.below(30)
  answer = plain.surge(pasts, min_audience)
  expect real_answer(pasts, min_audience) == answer
  answer
}

test "a drawn audience gets the same answer as from a plain surge" (seed: u64) {
  _ = compare_with_plain_surge(seed)
}

test "the audiences that are compared with the plain surge reach every kind of answer" {
  set_time_limit(120s)
  answers = List.filled_by(200, seed => compare_with_plain_surge(u64(seed)))
  orders = answers.map(answer => {
    answer.blames.map(one => if one.is_earlier { "e" } else { "r" }).join("")
  })

  for order in ["", "r", "e", "ree", "rrree", "rrrre", "rrrrr"] { expect orders.has(order) }
  blames = answers.flat_map(answer => copy answer.blames)
  for is_earlier in [false, true] {
    found = blames.filter(one => one.is_earlier == is_earlier)
    expect found.any(one => one.blame.spared is not none)
    expect found.any(one => not one.blame.lookalikes.is_empty())
    expect found.any(one => one.blame.mostly is not none)
  }

  for trend in ["can't tell", "worse", "better", "steady"] {
    expect blames.any(one => one.shift.trend == trend)
  }
}

test "whoever leaves, no line is better if everyone else plays just as before" (seed: u64) {
  var rng = random.new(seed)
  pasts = draw_cohorts(edit rng).map(cohort => plain.Past {
    size: cohort.size,
    earlier: cohort.plays,
    recent: if rng.below(3) == 0 { [] } else { cohort.plays },
  })

  plain.SurgeAnswer { everyone, blames, rest } = real_answer(pasts, 1 + rng.below(30))
  for shift in [everyone, rest] + blames.map(one => one.shift) { expect shift.trend != "better" }
}
