// Each condition for blame is tried at its limit, while the others hold with room to spare.
import ./groups { Trait }
import ./samples { stream }

// Viewers who together stalled for `stalled_ms` of 1,000 seconds.
fn side(viewers: Int, affected: Int, stalled_ms: Int) -> Tally {
  Tally { viewers, affected, time: Playtime { watched_ms: 1_000_000 - stalled_ms, stalled_ms } }
}

fn blames(inside: Tally, others: Tally, min_audience: Audience = 10, groups: Size = 20) -> Bool {
  may_blame(Comparison { inside, others }, :first, min_audience, Luck {
    group_count: groups,
    noise: 0.0,
  })
}

test "a group has to stall for 1% of its time" {
  expect blames(side(50, 50, 10_000), side(500, 0, 0))
  expect not blames(side(50, 50, 9999), side(500, 0, 0))
}

test "a group has to stall 1.25 times as much as everyone else" {
  expect blames(side(50, 50, 125_000), side(500, 0, 100_000))
  expect not blames(side(50, 50, 124_999), side(500, 0, 100_000))
}

test "half of a group has to be affected, or as many as the minimum audience" {
  others = side(5000, 0, 0)
  expect blames(side(60, 30, 300_000), others, min_audience: 50)
  expect not blames(side(61, 30, 300_000), others, min_audience: 50)
  expect blames(side(900, 50, 300_000), others, min_audience: 50)
  expect not blames(side(900, 49, 300_000), others, min_audience: 50)
}

test "the odds against luck have to be 100 to 1 for each group that was compared" {
  // The likelihood ratio is 2^20, or 1,048,576.
  expect blames(side(10, 10, 300_000), side(10, 0, 0), groups: 10_485)
  expect not blames(side(10, 10, 300_000), side(10, 0, 0), groups: 10_486)

  // Here it's (3^30 / 2^40)^2, or about 35,065.
  expect blames(side(40, 30, 300_000), side(40, 10, 100_000), groups: 350)
  expect not blames(side(40, 30, 300_000), side(40, 10, 100_000), groups: 351)
}

test "having unusually few affected viewers is no evidence against a group" {
  expect not blames(side(200, 20, 300_000), side(200, 180, 100_000))
  expect blames(side(200, 180, 300_000), side(200, 20, 100_000))
}

// None of these viewers is affected, so that can't be what the second look goes by.
fn sparing(viewers: Int, spared: Int, stalled_ms: Int) -> Tally {
  Tally { ..side(viewers, 0, stalled_ms), spared }
}

fn blames_on_second_look(inside: Tally, others: Tally, groups: Size = 20) -> Bool {
  may_blame(Comparison { inside, others }, :second, 10, Luck { group_count: groups, noise: 0.0 })
}

test "the second look also needs the minimum audience, and stalls for 1% of the time" {
  expect blames_on_second_look(sparing(10, 0, 10_000), sparing(500, 500, 0))
  expect not blames_on_second_look(sparing(9, 0, 10_000), sparing(500, 500, 0))
  expect not blames_on_second_look(sparing(10, 0, 9999), sparing(500, 500, 0))
}

test "on the second look, a group only has to stall more than everyone else" {
  expect blames_on_second_look(sparing(50, 0, 100_001), sparing(500, 400, 100_000))
  expect not blames_on_second_look(sparing(50, 0, 100_000), sparing(500, 400, 100_000))
}

test "on the second look, at most half of a group may be spared" {
  expect blames_on_second_look(sparing(60, 30, 300_000), sparing(5000, 5000, 0))
  expect not blames_on_second_look(sparing(61, 31, 300_000), sparing(5000, 5000, 0))
}

test "on the second look, the odds against luck are about who is spared" {
  expect blames_on_second_look(sparing(40, 10, 300_000), sparing(40, 30, 100_000), groups: 350)
  expect not blames_on_second_look(sparing(40, 10, 300_000), sparing(40, 30, 100_000), groups: 351)
  expect not blames_on_second_look(sparing(200, 100, 300_000), sparing(200, 0, 100_000))
}

// Those who are hit are both affected and not spared.
fn blames_in_noise(inside: Tally, others: Tally, noise: F64) -> Bool {
  comparison = Comparison {
    inside: Tally { ..inside, spared: inside.viewers - inside.affected },
    others: Tally { ..others, spared: others.viewers - others.affected },
  }

  may_blame(comparison, each(Look.first, :second), 10, Luck { group_count: 20, noise })
}

test "counts that unequal times could explain need a gap that's clear of the noise" {
  // 0.2^2 * 500,000 / ln 2,000 is about 2,631.3.
  expect blames_in_noise(side(50, 50, 300_000), side(500, 250, 100_000), noise: 2631.0)
  expect not blames_in_noise(side(50, 50, 300_000), side(500, 250, 100_000), noise: 2632.0)
}

test "without a clear gap, the hit viewers are halved, and divided by how much longer they watched" {
  // After the discount, it takes 10 to beat none of 40, 16 for none of 20, and 6 for none of 120.
  // Both sides have the same total time, so those 120 each watched a third as long as these 40.
  (others, enough) = each((40, 20), (20, 32), (120, 36))
  expect blames_in_noise(side(40, enough, 300_000), side(others, 0, 100_000), noise: 1e9)
  expect not blames_in_noise(side(40, enough - 1, 300_000), side(others, 0, 100_000), noise: 1e9)
}

// None of these viewers is affected or spared, and the bar that they're over is a quarter.
fn badly(viewers: Int, badly_hit: Int, stalled_ms: Int) -> Tally {
  Tally { ..side(viewers, 0, stalled_ms), by_bar: [0, badly_hit, 0] }
}

fn blames_on_third_look(inside: Tally, others: Tally, groups: Size = 20, noise: F64 = 0.0) -> Bool {
  may_blame(Comparison { inside, others }, :third(:quarter), 10, Luck {
    group_count: groups,
    noise,
  })
}

test "the third look has the first one's conditions, for viewers who are badly hit" {
  healthy = badly(5000, 0, 0)
  expect blames_on_third_look(badly(10, 5, 10_000), healthy)
  expect not blames_on_third_look(badly(9, 5, 10_000), healthy)
  expect not blames_on_third_look(badly(11, 5, 10_000), healthy)
  expect not blames_on_third_look(badly(10, 5, 9999), healthy)
  expect blames_on_third_look(badly(90, 10, 125_000), badly(5000, 0, 100_000))
  expect not blames_on_third_look(badly(90, 9, 125_000), badly(5000, 0, 100_000))
  expect not blames_on_third_look(badly(90, 10, 124_999), badly(5000, 0, 100_000))
  expect blames_on_third_look(badly(40, 30, 300_000), badly(40, 10, 100_000), groups: 350)
  expect not blames_on_third_look(badly(40, 30, 300_000), badly(40, 10, 100_000), groups: 351)
}

test "on the third look, the gap has to be doubly clear of the noise" {
  // 0.2^2 * 500,000 / (2 * ln 2,000) is about 1,315.6.
  expect blames_on_third_look(badly(50, 50, 300_000), badly(500, 0, 100_000), noise: 1315.0)
  expect not blames_on_third_look(badly(50, 50, 300_000), badly(500, 0, 100_000), noise: 1316.0)
}

test "the noise goes by each stream, and not by a viewer's whole time" {
  viewer = Viewer {
    streams: [stream("north e1 tv 720p", 0s, 2s), stream("north e2 tv 720p", 6s, 0s)],
  }

  // At a quarter, each stream is 1,500 ms from the average.
  expect luck_among([viewer], 1).noise == 2.0 * 1500.0 * 1500.0 / 8000.0
}

test "strength is the squared gap between the shares, weighted by both sides' time" {
  north = Trait { kind: :network, name: "north" }
  pair = Group { first: north, second: Trait { kind: :server, name: "e1" } }
  comparison = Comparison {
    inside: Tally { time: Playtime { watched_ms: 400, stalled_ms: 600 } },
    others: Tally { time: Playtime { watched_ms: 3600, stalled_ms: 400 } },
  }

  // (0.6 - 0.1)^2 * 1000 * 4000 / 5000
  expect strength(Group { first: north }, comparison) == 200.0
  expect strength(pair, comparison) == 2000.0 / 11.0
}
