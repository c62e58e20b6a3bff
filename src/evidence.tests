// Each condition for blame is tried at its limit, while the others hold with room to spare.
import ./groups { Trait }

// Viewers who together stalled for `stalled_ms` of 1,000 seconds.
fn side(viewers: Int, affected: Int, stalled_ms: Int) -> Tally {
  Tally { viewers, affected, time: Playtime { watched_ms: 1_000_000 - stalled_ms, stalled_ms } }
}

fn blames(inside: Tally, others: Tally, min_audience: Audience = 10, groups: Size = 20) -> Bool {
  may_blame(Comparison { inside, others }, min_audience, groups)
}

test "a group has to stall for 1% of its time" {
  expect blames(side(50, 50, 10_000), side(500, 0, 0))
  expect not blames(side(50, 50, 9999), side(500, 0, 0))
}

test "a group has to stall 1.25 times as much as everyone else" {
  expect blames(side(50, 50, 125_000), side(500, 0, 100_000))
  expect not blames(side(50, 50, 124_999), side(500, 0, 100_000))
}

test "half of a group has to be affected, or as many as the minimum audience" {
  others = side(5000, 0, 0)
  expect blames(side(60, 30, 300_000), others, min_audience: 50)
  expect not blames(side(61, 30, 300_000), others, min_audience: 50)
  expect blames(side(900, 50, 300_000), others, min_audience: 50)
  expect not blames(side(900, 49, 300_000), others, min_audience: 50)
}

test "the odds against luck have to be 100 to 1 for each group that was compared" {
  // The likelihood ratio is 2^20, or 1,048,576.
  expect blames(side(10, 10, 300_000), side(10, 0, 0), groups: 10_485)
  expect not blames(side(10, 10, 300_000), side(10, 0, 0), groups: 10_486)

  // Here it's (3^30 / 2^40)^2, or about 35,065.
  expect blames(side(40, 30, 300_000), side(40, 10, 100_000), groups: 350)
  expect not blames(side(40, 30, 300_000), side(40, 10, 100_000), groups: 351)
}

test "having unusually few affected viewers is no evidence against a group" {
  expect not blames(side(200, 20, 300_000), side(200, 180, 100_000))
  expect blames(side(200, 180, 300_000), side(200, 20, 100_000))
}

test "strength is the squared gap between the shares, weighted by both sides' time" {
  north = Trait { kind: :network, name: "north" }
  pair = Group { first: north, second: Trait { kind: :server, name: "e1" } }
  comparison = Comparison {
    inside: Tally { time: Playtime { watched_ms: 400, stalled_ms: 600 } },
    others: Tally { time: Playtime { watched_ms: 3600, stalled_ms: 400 } },
  }

  // (0.6 - 0.1)^2 * 1000 * 4000 / 5000
  expect strength(Group { first: north }, comparison) == 200.0
  expect strength(pair, comparison) == 2000.0 / 11.0
}
