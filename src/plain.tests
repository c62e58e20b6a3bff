// A slow and obvious version of the search, written from README.md and NOTES.md. It calls none of
// the real code and has its own copy of each threshold, so that a slip there can't change it too.

// `traits` is like ["network=north", "server=e1", "device=tv", "quality=720p"].
pub data Play { traits: List<Text>, watched: Int, stalled: Int }

// `size` viewers who all played the same.
pub data Cohort { size: Int, plays: List<Play> }

pub data Counts { viewers: Int = 0, affected: Int = 0, time: Int = 0, stalled: Int = 0 }

pub data Part { label: Text, viewers: Int, time: Int, stalled: Int }

// `spared` is only given on the second look, for the group and then for everyone else. `badly_hit`
// is only given on the third, and has the bar's percentage before those two.
pub data Blame {
  label: Text,
  inside: Counts,
  others: Counts,
  spared: (Int, Int)? = none,
  badly_hit: (Int, Int, Int)? = none,
  lookalikes: List<Text> = [],
  mostly: Part? = none,
}

pub data Answer { everyone: Counts, blames: List<Blame>, rest: Counts }

fn labels_of(play: Play) -> List<Text> {
  var labels = copy play.traits
  for at, first in play.traits {
    for second in play.traits[at + 1..] { labels.push("{first} {second}") }
  }

  labels
}

fn fits(play: Play, label: Str) -> Bool { label.words().all(word => play.traits.has(word)) }

fn count(cohorts: [Cohort], is_chosen: fn(Play) -> Bool) -> Counts {
  all_stalled = cohorts.sum(cohort => cohort.size * cohort.plays.sum(play => play.stalled))
  all_watched = cohorts.sum(cohort => cohort.size * cohort.plays.sum(play => play.watched))
  var counts = Counts {}
  for cohort in cohorts {
    stalled = cohort.plays.sum(play => Int(is_chosen(play)) * play.stalled)
    time = stalled + cohort.plays.sum(play => Int(is_chosen(play)) * play.watched)
    if time == 0 { continue }
    counts.viewers += cohort.size
    counts.time += cohort.size * time
    counts.stalled += cohort.size * stalled
    if stalled * 100 >= time and stalled * (all_watched + all_stalled) >= all_stalled * time {
      counts.affected += cohort.size
    }
  }

  counts
}

fn count_spared(cohorts: [Cohort], is_chosen: fn(Play) -> Bool) -> Int {
  everyone = count(cohorts, _ => true)
  cohorts.sum(cohort => {
    own = count([cohort], is_chosen)
    if 2 * own.stalled * everyone.time < everyone.stalled * own.time { own.viewers } else { 0 }
  })
}

fn count_badly_hit(cohorts: [Cohort], percent: Int, is_chosen: fn(Play) -> Bool) -> Int {
  cohorts.sum(cohort => {
    own = count([cohort], is_chosen)
    if 100 * own.stalled >= percent * own.time { own.viewers } else { 0 }
  })
}

fn noise_of(cohorts: [Cohort]) -> F64 {
  all = count(cohorts, _ => true)
  squares = cohorts.sum(
    cohort => cohort.size * cohort.plays.sum(play => {
      excess = i128(play.stalled * all.time - all.stalled * (play.watched + play.stalled))
      excess * excess
    })
  )

  F64(squares) / F64(all.time).powi(3)
}

fn clearness(blame: Blame, noise: F64) -> F64 {
  (a, b) = (F64(blame.inside.time), F64(blame.others.time))
  gap = F64(blame.inside.stalled) / a - F64(blame.others.stalled) / b
  gap * gap * a * b / (a + b) / noise
}

// The log of how much likelier one side's counts are by its own chance than by `shared_chance`.
fn surprise(hit: Int, viewers: Int, shared_chance: F64) -> F64 {
  own_chance = F64(hit) / F64(viewers)
  missed = viewers - hit
  var total = 0.0
  if hit > 0 { total += F64(hit) * (own_chance / shared_chance).ln() }
  if missed > 0 {
    total += F64(missed) * ((1.0 - own_chance) / (1.0 - shared_chance)).ln()
  }

  total
}

fn beats_luck(blame: Blame, hit_inside: Int, hit_others: Int, group_count: Int) -> Bool {
  Blame { inside, others, .. } = blame
  if hit_inside * others.viewers <= hit_others * inside.viewers { return false }
  chance = F64(hit_inside + hit_others) / F64(inside.viewers + others.viewers)
  odds = surprise(hit_inside, inside.viewers, chance) + surprise(hit_others, others.viewers, chance)
  odds.exp() >= 100.0 * F64(group_count)
}

fn beats_unequal_times(
  blame: Blame,
  hit_inside: Int,
  hit_others: Int,
  group_count: Int,
  noise: F64,
) -> Bool {
  Blame { inside, others, .. } = blame
  discounted = if inside.time * others.viewers > others.time * inside.viewers {
    hit_inside * others.time * inside.viewers / (inside.time * others.viewers) / 2
  } else {
    hit_inside / 2
  }

  clearness(blame, noise) >= (100.0 * F64(group_count)).ln()
    or beats_luck(blame, discounted, hit_others, group_count)
}

fn is_allowed(blame: Blame, min_audience: Int, group_count: Int, noise: F64) -> Bool {
  Blame { inside, others, .. } = blame
  if inside.viewers < min_audience or others.viewers == 0 { return false }
  if inside.stalled * 100 < inside.time { return false }
  if blame.spared is some((spared_inside, spared_others)) {
    if inside.stalled * others.time <= others.stalled * inside.time { return false }
    if 2 * spared_inside > inside.viewers { return false }
    (hit_inside, hit_others) = (inside.viewers - spared_inside, others.viewers - spared_others)
    beats_luck(blame, hit_inside, hit_others, group_count)
      and beats_unequal_times(blame, hit_inside, hit_others, group_count, noise)
  } else if blame.badly_hit is some((_, bad_inside, bad_others)) {
    if 4 * inside.stalled * others.time < 5 * others.stalled * inside.time { return false }
    if 2 * bad_inside < inside.viewers and bad_inside < min_audience { return false }
    beats_luck(blame, bad_inside, bad_others, group_count)
      and clearness(blame, noise) >= 2.0 * (100.0 * F64(group_count)).ln()
  } else {
    if 4 * inside.stalled * others.time < 5 * others.stalled * inside.time { return false }
    if 2 * inside.affected < inside.viewers and inside.affected < min_audience { return false }
    beats_luck(blame, inside.affected, others.affected, group_count)
      and beats_unequal_times(blame, inside.affected, others.affected, group_count, noise)
  }
}

// A fraction, which leaves out the factor that every group has: one over the total time.
fn strength(blame: Blame) -> (i128, i128) {
  Blame { label, inside, others, .. } = blame
  gap = i128(inside.stalled * others.time - others.stalled * inside.time)
  (gap * gap, i128(inside.time * others.time * if label.has(' ') { 11 } else { 10 }))
}

fn is_stronger(a: Blame, b: Blame) -> Bool {
  strength(a).0 * strength(b).1 > strength(b).0 * strength(a).1
}

// `labels` is in alphabetical order.
fn part_to_blame(cohorts: [Cohort], blame: Blame, labels: [Text], min_audience: Int) -> Part? {
  allowed = labels.filter(label => not label.has(' ')).filter_map(label => {
    inside = count(cohorts, play => fits(play, blame.label) and fits(play, label))
    outside = count(cohorts, play => fits(play, blame.label) and not fits(play, label))
    if 2 * inside.stalled <= blame.inside.stalled { return none }
    if 5 * outside.time < blame.inside.time { return none }
    if inside.stalled * outside.time < 3 * outside.stalled * inside.time { return none }
    if inside.viewers < min_audience { return none }
    Part { label, viewers: inside.viewers, time: inside.time, stalled: inside.stalled }
  })

  allowed.first_where(part => {
    allowed.all(other => part.stalled * other.time >= other.stalled * part.time)
  })
}

// The third look has its bar's percentage.
type Look = first | second | third(Int)

fn next_blame(cohorts: [Cohort], min_audience: Int, look: Look) -> Blame? {
  noise = noise_of(cohorts)
  plays = cohorts.flat_map(cohort => copy cohort.plays)
  labels = Set.of(plays.flat_map(play => labels_of(play))).keys().sorted()
  allowed = labels
    .map(label => Blame {
      label,
      inside: count(cohorts, play => fits(play, label)),
      others: count(cohorts, play => not fits(play, label)),
      spared: if look is :second {
        (
          count_spared(cohorts, play => fits(play, label)),
          count_spared(cohorts, play => not fits(play, label)),
        )
      } else {
        none
      },
      badly_hit: if look is :third(percent) {
        (
          percent,
          count_badly_hit(cohorts, percent, play => fits(play, label)),
          count_badly_hit(cohorts, percent, play => not fits(play, label)),
        )
      } else {
        none
      },
    })
    .filter(blame => is_allowed(blame, min_audience, labels.size, noise))
  best = try allowed.first_where(blame => not allowed.any(other => is_stronger(other, blame)))
  lookalikes = labels.filter(label => {
    label != best.label
      and label.words().count() <= best.label.words().count()
      and plays.all(play => fits(play, label) == fits(play, best.label))
  })

  Blame { ..best, lookalikes, mostly: part_to_blame(cohorts, best, labels, min_audience) }
}

pub fn search(cohorts: [Cohort], min_audience: Int) -> Answer {
  var left = copy cohorts, blames = List<Blame>()
  while blames.size < 5 {
    blame = next_blame(left, min_audience, :first)
      else next_blame(left, min_audience, :second)
      else next_blame(left, min_audience, :third(50))
      else next_blame(left, min_audience, :third(25))
      else next_blame(left, min_audience, :third(10))
      else break
    for edit cohort in left { cohort.plays.retain(play => not fits(play, blame.label)) }
    blames.push(blame)
  }

  Answer { everyone: count(cohorts, _ => true), blames, rest: count(left, _ => true) }
}

// `size` viewers who all sent the same reports, in the order of arrival. Each has some time.
pub data Past { size: Int, earlier: List<Play>, recent: List<Play> }

pub data Shift { recent: Counts, earlier: Counts, trend: Text }
pub data SurgeBlame { is_earlier: Bool, blame: Blame, shift: Shift }
pub data SurgeAnswer { everyone: Shift, blames: List<SurgeBlame>, rest: Shift }

fn has_doubled(from: Counts, to: Counts) -> Bool {
  100 * to.stalled >= to.time and to.stalled * from.time >= 2 * from.stalled * to.time
}

fn shift_of(recent_left: [Cohort], earlier_left: [Cohort], min_audience: Int) -> Shift {
  recent = count(recent_left, _ => true)
  earlier = count(earlier_left, _ => true)
  var stayed = 0
  for at, cohort in earlier_left {
    if count([recent_left[at]], _ => true).time > 0 { stayed += count([cohort], _ => true).stalled }
  }

  trend = if min(recent.viewers, earlier.viewers) < min_audience {
    "can't tell"
  } else if has_doubled(earlier, recent) {
    "worse"
  } else if has_doubled(recent, earlier) {
    if 2 * stayed >= earlier.stalled { "better" } else { "can't tell" }
  } else {
    "steady"
  }

  Shift { recent, earlier, trend }
}

// Removes the group's plays, and returns them.
fn set_aside(edit cohorts: List<Cohort>, label: Str) -> List<Cohort> {
  taken = cohorts.map(one => Cohort { ..one, plays: one.plays.filter(play => fits(play, label)) })
  for edit cohort in cohorts { cohort.plays.retain(play => not fits(play, label)) }
  taken
}

fn at_starting_quality(past: Past, plays: [Play]) -> Cohort {
  sent = past.earlier + past.recent
  Cohort {
    size: past.size,
    plays: plays.map(play => Play { ..play, traits: play.traits[..3] + sent[0].traits[3..] }),
  }
}

pub fn surge(pasts: [Past], min_audience: Int) -> SurgeAnswer {
  var recent = pasts.map(past => at_starting_quality(past, past.recent))
  var earlier = pasts.map(past => at_starting_quality(past, past.earlier))
  everyone = shift_of(recent, earlier, min_audience)
  var blames = List<SurgeBlame>()
  for is_earlier in [false, true] {
    for blame in search(if is_earlier { earlier } else { recent }, min_audience).blames {
      if blames.size == 5 { break }
      recent_taken = set_aside(edit recent, blame.label)
      earlier_taken = set_aside(edit earlier, blame.label)
      shift = shift_of(recent_taken, earlier_taken, min_audience)
      blames.push(SurgeBlame { is_earlier, blame, shift })
    }
  }

  SurgeAnswer { everyone, blames, rest: shift_of(recent, earlier, min_audience) }
}
