// When a group may be blamed, and how strong an explanation it is. Each look has a function that
// lists its conditions, under README.md's names for them.
import big { Integer }
import ./groups { Group }
import ./report { Playtime }
import ./survey { Bar, Comparison, Tally, is_noticeable }
import ./viewers { Viewer, total_time }

// On the first and third looks, a group's share of stalled time has to be at least this much of
// everyone else's. It's kept low because everyone else may be in trouble too, as when three servers
// of four fail.
const min_excess_percent = 125

// Among all the groups that are compared, luck should put one forward less than once in this many.
const luck_odds = 100.0

// A pair has to be this much stronger than a single attribute to be chosen over it.
const pair_handicap_percent = 110

pub type Audience = Int where it >= 1, "has to be at least 1"

// The first look asks who is worse off than most. That finds nobody if most are in trouble, or if a
// few frozen viewers raise the average, so the second asks who is spared. Neither tells a frozen
// viewer from one with a brief stall, so the third asks who is badly hit.
pub type Look = first | second | third(Bar)

// In the order that they're taken.
pub const looks: [Look; 5] = [:first, :second, :third(:half), :third(:quarter), :third(:tenth)]

// What luck could do in an audience. More groups give it more tries, and more noise gives it wider
// gaps between their shares.
pub data Luck { group_count: Size, noise: F64 }

// The noise is the variance of the stalled time in each millisecond of playback, going by how far
// the streams are from the average share.
pub fn luck_among(viewers: [Viewer], group_count: Size) -> Luck {
  total = total_time(viewers)
  if total.total_ms() == 0 { return Luck { group_count, noise: 0.0 } }
  average = total.share()
  squares = viewers.sum(viewer => viewer.streams.sum(stream => {
    (F64(stream.time.stalled_ms) - average * F64(stream.time.total_ms())).powi(2)
  }))

  Luck { group_count, noise: squares / F64(total.total_ms()) }
}

// README.md's `ln(100 × groups)`, which is the log of the odds that evidence has to reach.
fn Luck.threshold(self) -> F64 { (luck_odds * F64(@group_count)).ln() }

// Whether `a` is stalled for a larger share of its time than `b` is.
pub spec fn is_worse(a: Playtime, b: Playtime) -> Bool {
  a.stalled_ms * (b.watched_ms + b.stalled_ms) > b.stalled_ms * (a.watched_ms + a.stalled_ms)
}

// README.md's conditions for blame, other than the audience and the odds against luck.
pub spec fn stands_out(comparison: Comparison, look: Look, min_audience: Int) -> Bool {
  Comparison { inside, others } = comparison
  inside_ms = inside.time.watched_ms + inside.time.stalled_ms
  others_ms = others.time.watched_ms + others.time.stalled_ms
  inside.time.stalled_ms * 100 >= inside_ms and match look {
    :first => 4 * inside.time.stalled_ms * others_ms >= 5 * others.time.stalled_ms * inside_ms
      and (2 * inside.affected >= inside.viewers or inside.affected >= min_audience)
      and inside.affected * others.viewers > others.affected * inside.viewers
    :second => 2 * inside.spared <= inside.viewers
      and inside.spared * others.viewers < others.spared * inside.viewers
    :third(bar) => 4 * inside.time.stalled_ms * others_ms >= 5 * others.time.stalled_ms * inside_ms
      and (2 * inside.badly_hit(bar) >= inside.viewers or inside.badly_hit(bar) >= min_audience)
      and inside.badly_hit(bar) * others.viewers > others.badly_hit(bar) * inside.viewers
  }
}

// How many viewers on each side count as evidence of a fault. Each look has its own measure.
data Hit { inside: Int, others: Int }

fn affected(comparison: Comparison) -> Hit {
  Hit { inside: comparison.inside.affected, others: comparison.others.affected }
}

fn not_spared(comparison: Comparison) -> Hit {
  Comparison { inside, others } = comparison
  Hit { inside: inside.viewers - inside.spared, others: others.viewers - others.spared }
}

fn badly_hit(comparison: Comparison, bar: Bar) -> Hit {
  Hit { inside: comparison.inside.badly_hit(bar), others: comparison.others.badly_hit(bar) }
}

pub fn may_blame(comparison: Comparison, look: Look, min_audience: Audience, luck: Luck) -> Bool {
  claim if result { comparison.inside.viewers >= min_audience }
  claim if result { is_worse(comparison.inside.time, comparison.others.time) }
  claim if result { stands_out(comparison, look, min_audience) }

  // Only luck, unequal times or the noise can excuse a group that meets those conditions.
  claim if comparison.inside.viewers >= min_audience
      and is_worse(comparison.inside.time, comparison.others.time)
      and stands_out(comparison, look, min_audience) {
    result == match look {
      :first => is_beyond_luck(affected(comparison), comparison, luck)
        and is_beyond_unequal_times(affected(comparison), comparison, luck)
      :second => is_beyond_luck(not_spared(comparison), comparison, luck)
        and is_beyond_unequal_times(not_spared(comparison), comparison, luck)
      :third(bar) => is_beyond_luck(badly_hit(comparison, bar), comparison, luck)
        and is_doubly_clear(comparison, luck)
    }
  }

  match look {
    :first => passes_first_look(comparison, min_audience, luck)
    :second => passes_second_look(comparison, min_audience, luck)
    :third(bar) => passes_third_look(comparison, bar, min_audience, luck)
  }
}

fn passes_first_look(comparison: Comparison, min_audience: Audience, luck: Luck) -> Bool {
  Comparison { inside, others } = comparison
  hit = affected(comparison)
  is_large_enough(inside, min_audience)
    and is_noticeable(inside.time)
    and stalls_much_more(inside.time, others.time)
    and is_widely_hit(hit, inside, min_audience)
    and is_beyond_luck(hit, comparison, luck)
    and is_beyond_unequal_times(hit, comparison, luck)
}

fn passes_second_look(comparison: Comparison, min_audience: Audience, luck: Luck) -> Bool {
  Comparison { inside, others } = comparison
  hit = not_spared(comparison)
  is_large_enough(inside, min_audience)
    and is_noticeable(inside.time)
    and stalls_more(inside.time, others.time)
    and is_half_hit(hit, inside)
    and is_beyond_luck(hit, comparison, luck)
    and is_beyond_unequal_times(hit, comparison, luck)
}

fn passes_third_look(comparison: Comparison, bar: Bar, min_audience: Audience, luck: Luck) -> Bool {
  Comparison { inside, others } = comparison
  hit = badly_hit(comparison, bar)
  is_large_enough(inside, min_audience)
    and is_noticeable(inside.time)
    and stalls_much_more(inside.time, others.time)
    and is_widely_hit(hit, inside, min_audience)
    and is_beyond_luck(hit, comparison, luck)
    and is_doubly_clear(comparison, luck)
}

fn is_large_enough(inside: Tally, min_audience: Audience) -> Bool { inside.viewers >= min_audience }

// This is false if either side has no time.
pub fn stalls_more(inside: Playtime, others: Playtime) -> Bool {
  i128(inside.stalled_ms) * others.total_ms() > i128(others.stalled_ms) * inside.total_ms()
}

fn stalls_much_more(inside: Playtime, others: Playtime) -> Bool {
  stalls_more(inside, others)
    and i128(inside.stalled_ms) * others.total_ms() * 100
      >= i128(others.stalled_ms) * inside.total_ms() * min_excess_percent
}

fn is_half_hit(hit: Hit, inside: Tally) -> Bool { hit.inside * 2 >= inside.viewers }

// Without this, a handful of viewers who are too few to be blamed themselves would get their whole
// server or device type blamed.
fn is_widely_hit(hit: Hit, inside: Tally, min_audience: Audience) -> Bool {
  is_half_hit(hit, inside) or hit.inside >= min_audience
}

// The log of how likely it is that just these viewers are hit, if each has the same chance.
fn log_likelihood(hit_count: Int, viewers: Int) -> F64 {
  [hit_count, viewers - hit_count].sum(count => {
    if count == 0 { 0.0 } else { F64(count) * (F64(count) / F64(viewers)).ln() }
  })
}

// A likelihood-ratio test. It counts viewers and not seconds, since one viewer's bad Wi-Fi makes
// many stalled seconds and is still one piece of evidence.
fn is_beyond_luck(hit: Hit, comparison: Comparison, luck: Luck) -> Bool {
  Comparison { inside, others } = comparison
  apart = log_likelihood(hit.inside, inside.viewers) + log_likelihood(hit.others, others.viewers)
  alike = log_likelihood(hit.inside + hit.others, inside.viewers + others.viewers)
  hit.inside * others.viewers > hit.others * inside.viewers and apart - alike >= luck.threshold()
}

// Counting viewers supposes that they all had the same chance of being hit, so the gap has to be
// clear too. But a few frozen viewers elsewhere can blur it, and then the counts have to decide.
fn is_beyond_unequal_times(hit: Hit, comparison: Comparison, luck: Luck) -> Bool {
  clearness(comparison, luck.noise) >= luck.threshold()
    or is_beyond_luck(discounted(hit, comparison), comparison, luck)
}

// The counts can't decide on the third look, since one ordinary stall is enough for someone who has
// just joined to be badly hit.
fn is_doubly_clear(comparison: Comparison, luck: Luck) -> Bool {
  clearness(comparison, luck.noise) >= 2.0 * luck.threshold()
}

// The square of the gap between the two sides' shares, in standard errors. How long a viewer has
// watched changes their chance of being hit, but it favors neither side's share. This is `strength`
// without a pair's handicap, over the noise, but floats will do here since no tie depends on it.
fn clearness(comparison: Comparison, noise: F64) -> F64 {
  if noise == 0.0 { return F64.infinity() }
  (inside, others) = (comparison.inside.time, comparison.others.time)
  (a, b) = (F64(inside.total_ms()), F64(others.total_ms()))
  (inside.share() - others.share()).powi(2) * a * b / (a + b) / noise
}

// The group's hit viewers, divided by `2 × longer`. Watching twice as long can double a viewer's
// chance. The count is also halved, since two sides with the same average time may have it spread
// differently.
fn discounted(hit: Hit, comparison: Comparison) -> Hit {
  Comparison { inside, others } = comparison

  // Each side's average time, multiplied by both audiences.
  own_time = i128(inside.time.total_ms()) * others.viewers
  other_time = i128(others.time.total_ms()) * inside.viewers
  Hit { ..hit, inside: Int(hit.inside * min(own_time, other_time) / (2 * own_time)) }
}

// How much of the variation in stalling is accounted for by setting this group apart (the sum of
// squares between the two sides). It falls if a group takes in healthy viewers, and also if it
// leaves out stalling ones. Both sides need some time.
//
// It's worked out exactly and rounded once, so that rounding can't tell equal strengths apart.
pub fn strength(group: Group, comparison: Comparison) -> F64 {
  inside = i128(comparison.inside.time.total_ms())
  others = i128(comparison.others.time.total_ms())
  handicap_percent = if group.second is none { 100 } else { pair_handicap_percent }

  // The gap between the two sides' shares, times `inside * others`.
  gap = Integer.from_i128(
    comparison.inside.time.stalled_ms * others - comparison.others.time.stalled_ms * inside
  )
  divisor =
    Integer.from_i128(inside * others).mul(Integer.from_i128((inside + others) * handicap_percent))
  gap.mul(gap).mul_int(100).divide_to_float(divisor) else panic("both sides have some time")
}
