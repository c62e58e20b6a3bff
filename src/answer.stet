// Writes an explanation for the support desk to read.
import ./explain { Explanation, Finding, max_findings }
import ./report { Playtime }
import ./survey { Comparison, Tally, is_noticeable }

// Seconds are shown exactly, so that the lines add up.
fn seconds(ms: Int) -> Text {
  fraction = "{(ms % 1000).zero_pad(3)}"
  var digits = 3
  while digits > 0 and fraction[digits - 1] == '0' { digits -= 1 }
  if digits == 0 { "{ms / 1000}" } else { "{ms / 1000}.{fraction.first_bytes(digits)}" }
}

fn stalls(time: Playtime) -> Text {
  percent = 100.0 * F64(time.stalled_ms) / F64(time.total_ms())
  "stalled {seconds(time.stalled_ms)} of {seconds(time.total_ms())} s ({percent.to_fixed(1)}%)"
}

fn viewer_count(count: Int) -> Text {
  if count == 1 { "1 viewer" } else { "{count} viewers" }
}

fn counts(tally: Tally) -> Text {
  if tally.viewers == 0 { return "no viewers" }
  "{viewer_count(tally.viewers)}, {tally.affected} affected, {stalls(tally.time)}"
}

fn finding_lines(rank: Int, finding: Finding) -> List<Text> {
  Comparison { inside, others } = finding.comparison
  var lines: List<Text> = [
    "{rank}. {finding.group.label()}: {counts(inside)}",
    "   compared with: {counts(others)}",
  ]
  if finding.look is :second {
    lines.push("   spared: {inside.spared} of these viewers, {others.spared} of the others")
  }

  lines + finding.lookalikes.map(group => "   can't be told apart from: {group.label()}")
}

fn remark(explanation: Explanation) -> Text? {
  if explanation.findings.size == max_findings and explanation.rest.affected > 0 {
    "the list is full, so other groups may be affected too"
  } else if is_noticeable(explanation.rest.time) {
    "no group that's large enough stands out in the rest"
  } else {
    none
  }
}

pub fn write(
  explanation: Explanation,
  window: Duration,
  left_out: Size,
  has_dropped: Bool,
) -> Text {
  var lines: List<Text> = ["last {window}: {counts(explanation.everyone)}"]
  for at, finding in explanation.findings { lines.append(finding_lines(at + 1, finding)) }
  lines.push("rest: {counts(explanation.rest)}")
  if remark(explanation) is some(text) { lines.push("note: {text}") }
  if left_out > 0 {
    lines.push("note: left out {viewer_count(left_out)} with impossible times")
  }

  if has_dropped {
    lines.push("note: reports were dropped for lack of room, so viewers may be missing")
  }

  "{lines.join("\n")}\nend\n"
}
