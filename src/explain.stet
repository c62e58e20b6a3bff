// Picks the strongest explanation of the stalls, and repeats on what it leaves.
import ./evidence { Audience, may_blame, strength }
import ./groups { Group, groups_of }
import ./survey { Comparison, Tally, compare_groups, tally_all }
import ./viewers { Viewer }

pub const max_findings = 5

// Both sides of the comparison leave out the streams that earlier findings took.
pub data Finding { group: Group, comparison: Comparison, lookalikes: List<Group> }

pub data Explanation { everyone: Tally, findings: List<Finding>, rest: Tally }

// Other descriptions, no longer than `group`, of exactly the same streams. If a campus has a server
// to itself, the reports can't say which of the two is at fault.
fn lookalikes(viewers: [Viewer], group: Group) -> List<Group> {
  for viewer in viewers {
    member = viewer.streams.first_where(stream => group.matches(stream.attributes)) else continue
    return groups_of(member.attributes).filter(other => {
      other != group
        and other.trait_count() <= group.trait_count()
        and are_alike(viewers, group, other)
    })
  }

  []
}

fn are_alike(viewers: [Viewer], a: Group, b: Group) -> Bool {
  viewers.all(viewer => {
    viewer.streams.all(stream => a.matches(stream.attributes) == b.matches(stream.attributes))
  })
}

fn strongest(viewers: [Viewer], min_audience: Audience) -> Finding? {
  comparisons = compare_groups(viewers)
  var candidates = List<Group>()
  for group, comparison in comparisons {
    if may_blame(comparison, min_audience, comparisons.size) { candidates.push(group) }
  }

  // The label settles a tie, so that the order in which reports arrived doesn't.
  best = try candidates.min_by(group => (-strength(group, comparisons[group]), group.label()))
  Finding { group: best, comparison: comparisons[best], lookalikes: lookalikes(viewers, best) }
}

pub fn explain(viewers: [Viewer], min_audience: Audience) -> Explanation {
  var remainder = copy viewers, findings = List<Finding>()
  while findings.size < max_findings {
    finding = strongest(remainder, min_audience) else break
    remainder = remainder.map(viewer => viewer.without(finding.group))
    findings.push(finding)
  }

  Explanation { everyone: tally_all(viewers), findings, rest: tally_all(remainder) }
}
