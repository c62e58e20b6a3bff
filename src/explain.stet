// Picks the strongest explanation of the stalls, and repeats on what it leaves.
part proofs/explain

import ./evidence {
  Audience, Look, Luck, is_worse, looks, luck_among, may_blame, stands_out, strength,
}
import ./groups { Group, groups_of }
import ./parts { Part, is_worst_part, worst_part }
import ./survey { Comparison, Tally, compare_groups, is_comparison_of, is_tally_of_all, tally_all }
import ./viewers { Stream, Viewer, all_stalled, without }

pub const max_findings = 5

// The part and both sides of the comparison leave out the streams that earlier findings took.
pub data Finding {
  group: Group,
  look: Look,
  comparison: Comparison,
  lookalikes: List<Group>,
  mostly: Part?,
}

pub data Explanation { everyone: Tally, findings: List<Finding>, rest: Tally }

// Other descriptions, no longer than `group`, of exactly the same streams. If a campus has a server
// to itself, the reports can't say which of the two is at fault.
fn lookalikes(viewers: [Viewer], group: Group) -> List<Group> {
  for viewer in viewers {
    member = viewer.streams.first_where(stream => group.matches(stream.attributes)) else continue
    return groups_of(member.attributes).filter(other => {
      other != group
        and other.trait_count() <= group.trait_count()
        and are_alike(viewers, group, other)
    })
  }

  []
}

fn are_alike(viewers: [Viewer], a: Group, b: Group) -> Bool {
  viewers.all(viewer => {
    viewer.streams.all(stream => a.matches(stream.attributes) == b.matches(stream.attributes))
  })
}

// Whether the finding may be made against these viewers: its counts are true, it has the minimum
// audience, it's stalled for more of its time than everyone else is, and it stands out on its look.
pub spec fn is_fair(finding: Finding, viewers: [Viewer], min_audience: Int) -> Bool {
  is_comparison_of(finding.comparison, viewers, finding.group)
    and finding.comparison.inside.viewers >= min_audience
    and is_worse(finding.comparison.inside.time, finding.comparison.others.time)
    and stands_out(finding.comparison, finding.look, min_audience)
}

fn strongest_on(
  look: Look,
  comparisons: Map<Group, Comparison>,
  min_audience: Audience,
  luck: Luck,
) -> Group? {
  claim if result is some(chosen) {
    comparisons.get(chosen) is some(sides) and may_blame(sides, look, min_audience, luck)
  }

  claim every group, sides in comparisons {
    if may_blame(sides, look, min_audience, luck) {
      result is some(chosen)
        and not (strength(group, sides) > strength(chosen, comparisons[chosen]))
    }
  }

  var candidates = List<Group>()
  for group, comparison in comparisons {
    invariant every candidate in candidates {
      comparisons.get(candidate) is some(sides) and may_blame(sides, look, min_audience, luck)
    }

    invariant every other, sides in comparisons {
      _rest.has(other) or candidates.has(other) or not may_blame(sides, look, min_audience, luck)
    }

    if may_blame(comparison, look, min_audience, luck) { candidates.push(group) }
  }

  // The label settles a tie, so that the order in which reports arrived doesn't.
  candidates.min_by(group => (-strength(group, comparisons[group]), group.label()))
}

// README.md's order of the looks.
spec fn turn_of(look: Look) -> Int {
  match look {
    :first => 1
    :second => 2
    :third(:half) => 3
    :third(:quarter) => 4
    :third(:tenth) => 5
  }
}

pub fn strongest(viewers: [Viewer], min_audience: Audience) -> Finding? {
  claim if result is some(finding) { is_fair(finding, viewers, min_audience) }

  claim if result is some(finding) {
    is_worst_part(
      finding.mostly, viewers, finding.group, finding.comparison.inside.time, min_audience,
    )
  }

  // A part that's blamed is doing worse than those whom its group is compared with.
  claim if result is some(finding) and finding.mostly is some(part) {
    is_worse(part.time, finding.comparison.others.time)
  }

  spec all = compare_groups(viewers)
  spec all_luck = luck_among(viewers, all.size)
  claim if result is some(finding) {
    may_blame(finding.comparison, finding.look, min_audience, all_luck)
  }

  // If a group may be blamed on some look, one is blamed on an earlier look, or else on that one
  // and none that may be is stronger.
  claim every look: Look {
    every group, sides in all {
      if may_blame(sides, look, min_audience, all_luck) {
        result is some(finding)
          and (turn_of(finding.look) < turn_of(look)
            or finding.look == look
              and not (strength(group, sides) > strength(finding.group, finding.comparison)))
      }
    }
  }

  comparisons = compare_groups(viewers)
  luck = luck_among(viewers, comparisons.size)
  for at, look in looks {
    invariant every other: Look {
      turn_of(other) > at
        or every _, sides in comparisons { not may_blame(sides, other, min_audience, luck) }
    }

    prove every other: Look { (turn_of(other) == at + 1) == (other == look) }
    group = strongest_on(look, comparisons, min_audience, luck) else continue
    comparison = comparisons[group]
    mostly = worst_part(viewers, group, comparison.inside.time, min_audience)
    return Finding { group, look, comparison, lookalikes: lookalikes(viewers, group), mostly }
  }

  none
}

spec fn is_left(stream: Stream, findings: [Finding]) -> Bool {
  every finding in findings { not finding.group.matches(stream.attributes) }
}

// The viewers, with only the streams that none of these findings describes.
pub spec fn left_by(findings: [Finding], viewers: [Viewer]) -> [Viewer] {
  viewers.map(viewer => Viewer {
    streams: viewer.streams.filter(stream => is_left(stream, findings)),
  })
}

pub fn explain(viewers: [Viewer], min_audience: Audience) -> Explanation {
  // A finding counts only what the earlier ones left, so no second is credited twice.
  claim every at, finding in result.findings {
    is_fair(finding, left_by(result.findings[..at], viewers), min_audience)
  }

  claim is_tally_of_all(result.rest, left_by(result.findings, viewers))
  claim is_tally_of_all(result.everyone, viewers)

  // The list is cut short only when nothing more can be found.
  claim result.findings.size <= 5
  claim result.findings.size == 5
    or strongest(left_by(result.findings, viewers), min_audience) is none
  claim every at, finding in result.findings {
    strongest(left_by(result.findings[..at], viewers), min_audience) == finding
  }

  // No stalled second is invented or lost.
  claim result.findings.sum(finding => finding.comparison.inside.time.stalled_ms)
      + result.rest.time.stalled_ms
    == all_stalled(viewers)

  var remainder = copy viewers, findings = List<Finding>()
  while findings.size < max_findings {
    invariant remainder == left_by(findings, viewers)
    invariant every at, listed in findings {
      is_fair(listed, left_by(findings[..at], viewers), min_audience)
    }

    invariant every at, listed in findings {
      strongest(left_by(findings[..at], viewers), min_audience) == listed
    }

    invariant findings.sum(listed => listed.comparison.inside.time.stalled_ms)
        + all_stalled(remainder)
      == all_stalled(viewers)

    finding = strongest(remainder, min_audience) else break
    spec before = remainder
    remainder = without(remainder, finding.group)
    proof one_more_finding(findings, finding, viewers, before, remainder)
    findings.push(finding)
  }

  Explanation { everyone: tally_all(viewers), findings, rest: tally_all(remainder) }
}
