// When a group may be blamed, and how strong an explanation it is.
import big { Integer }
import ./groups { Group }
import ./report { Playtime }
import ./survey { Comparison, Tally, is_noticeable }

// A group's share of stalled time has to be at least this much of everyone else's. It's kept
// low because everyone else may be in trouble too, as when three servers of four fail.
const min_excess_percent = 125

// Among all the groups that are compared, luck should put one forward less than once in this many.
const luck_odds = 100.0

// A pair has to be this much stronger than a single attribute to be chosen over it.
const pair_handicap_percent = 110

pub type Audience = Int where it >= 1, "has to be at least 1"

// Whether `a` is stalled for a larger share of its time than `b` is.
pub spec fn is_worse(a: Playtime, b: Playtime) -> Bool {
  a.stalled_ms * (b.watched_ms + b.stalled_ms) > b.stalled_ms * (a.watched_ms + a.stalled_ms)
}

// README.md's conditions for blame, other than the audience and the odds against luck.
pub spec fn stands_out(comparison: Comparison, min_audience: Int) -> Bool {
  Comparison { inside, others } = comparison
  inside_ms = inside.time.watched_ms + inside.time.stalled_ms
  others_ms = others.time.watched_ms + others.time.stalled_ms
  inside.time.stalled_ms * 100 >= inside_ms
    and 4 * inside.time.stalled_ms * others_ms >= 5 * others.time.stalled_ms * inside_ms
    and (2 * inside.affected >= inside.viewers or inside.affected >= min_audience)
    and inside.affected * others.viewers > others.affected * inside.viewers
}

fn stalls_more(inside: Playtime, others: Playtime) -> Bool {
  is_noticeable(inside)
    and others.total_ms() > 0
    and i128(inside.stalled_ms) * others.total_ms() * 100
      >= i128(others.stalled_ms) * inside.total_ms() * min_excess_percent
}

// Without this, a handful of viewers who are too few to be blamed themselves would get their whole
// server or device type blamed.
fn is_shared(inside: Tally, min_audience: Audience) -> Bool {
  inside.affected >= min_audience or inside.affected * 2 >= inside.viewers
}

// The log of how likely it is that just these viewers are affected, if each has the same chance.
fn log_likelihood(affected: Int, viewers: Int) -> F64 {
  [affected, viewers - affected].sum(count => {
    if count == 0 { 0.0 } else { F64(count) * (F64(count) / F64(viewers)).ln() }
  })
}

// A likelihood-ratio test. It counts viewers and not seconds, since one viewer's bad Wi-Fi makes
// many stalled seconds and is still one piece of evidence. More groups give luck more tries.
fn is_beyond_luck(comparison: Comparison, group_count: Size) -> Bool {
  Comparison { inside, others } = comparison
  apart = log_likelihood(inside.affected, inside.viewers)
    + log_likelihood(others.affected, others.viewers)
  alike = log_likelihood(inside.affected + others.affected, inside.viewers + others.viewers)
  inside.affected * others.viewers > others.affected * inside.viewers
    and apart - alike >= (luck_odds * F64(group_count)).ln()
}

pub fn may_blame(comparison: Comparison, min_audience: Audience, group_count: Size) -> Bool {
  claim if result { comparison.inside.viewers >= min_audience }
  claim if result { is_worse(comparison.inside.time, comparison.others.time) }
  claim if result { stands_out(comparison, min_audience) }

  // Only luck can excuse a group that meets those conditions.
  claim if comparison.inside.viewers >= min_audience
      and is_worse(comparison.inside.time, comparison.others.time)
      and stands_out(comparison, min_audience) {
    result == is_beyond_luck(comparison, group_count)
  }

  comparison.inside.viewers >= min_audience
    and stalls_more(comparison.inside.time, comparison.others.time)
    and is_shared(comparison.inside, min_audience)
    and is_beyond_luck(comparison, group_count)
}

// How much of the variation in stalling is accounted for by setting this group apart (the sum of
// squares between the two sides). It falls if a group takes in healthy viewers, and also if it
// leaves out stalling ones. Both sides need some time.
//
// It's worked out exactly and rounded once, so that rounding can't tell equal strengths apart.
pub fn strength(group: Group, comparison: Comparison) -> F64 {
  inside = i128(comparison.inside.time.total_ms())
  others = i128(comparison.others.time.total_ms())
  handicap_percent = if group.second is none { 100 } else { pair_handicap_percent }

  // The gap between the two sides' shares, times `inside * others`.
  gap = Integer.from_i128(
    comparison.inside.time.stalled_ms * others - comparison.others.time.stalled_ms * inside
  )
  divisor =
    Integer.from_i128(inside * others).mul(Integer.from_i128((inside + others) * handicap_percent))
  gap.mul(gap).mul_int(100).divide_to_float(divisor) else panic("both sides have some time")
}
