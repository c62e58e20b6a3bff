// Picks the strongest explanation of the stalls, and repeats on what it leaves.
import ./evidence { Audience, may_blame, strength }
import ./groups { Group }
import ./survey { Comparison, Tally, compare_groups, tally_all }
import ./viewers { Viewer }

pub const max_findings = 5

// Both sides of the comparison leave out the streams that earlier findings took.
pub data Finding { group: Group, comparison: Comparison }

pub data Explanation { everyone: Tally, findings: List<Finding>, rest: Tally }

fn strongest(viewers: [Viewer], min_audience: Audience) -> Finding? {
  comparisons = compare_groups(viewers)
  var candidates = List<Finding>()
  for group, comparison in comparisons {
    if may_blame(comparison, min_audience, comparisons.size) {
      candidates.push(Finding { group, comparison })
    }
  }

  // The label settles a tie, so that the order in which reports arrived doesn't.
  candidates.min_by(
    finding => (-strength(finding.group, finding.comparison), finding.group.label())
  )
}

pub fn explain(viewers: [Viewer], min_audience: Audience) -> Explanation {
  var remainder = copy viewers, findings = List<Finding>()
  while findings.size < max_findings {
    finding = strongest(remainder, min_audience) else break
    remainder = remainder.map(viewer => viewer.without(finding.group))
    findings.push(finding)
  }

  Explanation { everyone: tally_all(viewers), findings, rest: tally_all(remainder) }
}
