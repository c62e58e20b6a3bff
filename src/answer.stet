// Writes an explanation for the support desk to read.
import ./explain { Explanation, Finding, max_findings }
import ./history { Period }
import ./report { Playtime }
import ./state { Loss }
import ./surge { Surge }
import ./survey { Comparison, Tally, is_noticeable }
import ./trend { Change }

// What an answer doesn't cover, which its last notes tell of. `left_out` is the number of viewers
// with impossible times.
pub data Omissions { left_out: Size = 0, losses: List<Loss> = [] }

// Seconds are shown exactly, so that the lines add up.
fn seconds(ms: Int) -> Text {
  fraction = "{(ms % 1000).zero_pad(3)}"
  var digits = 3
  while digits > 0 and fraction[digits - 1] == '0' { digits -= 1 }
  if digits == 0 { "{ms / 1000}" } else { "{ms / 1000}.{fraction.first_bytes(digits)}" }
}

fn stalls(time: Playtime) -> Text {
  percent = 100.0 * F64(time.stalled_ms) / F64(time.total_ms())
  "stalled {seconds(time.stalled_ms)} of {seconds(time.total_ms())} s ({percent.to_fixed(1)}%)"
}

fn viewer_count(count: Int) -> Text {
  if count == 1 { "1 viewer" } else { "{count} viewers" }
}

fn counts(tally: Tally) -> Text {
  if tally.viewers == 0 { return "no viewers" }
  "{viewer_count(tally.viewers)}, {tally.affected} affected, {stalls(tally.time)}"
}

fn support(what: Str, inside: Int, others: Int) -> Text {
  "   {what}: {inside} of these viewers, {others} of the others"
}

fn finding_lines(heading: Str, finding: Finding) -> List<Text> {
  Comparison { inside, others } = finding.comparison
  var lines: List<Text> = [
    "{heading} {finding.group.label()}: {counts(inside)}",
    "   compared with: {counts(others)}",
  ]
  match finding.look {
    :first => {}
    :second => lines.push(support("spared", inside.spared, others.spared))
    :third(bar) => lines.push(
      support("stalling for {bar.percent}% or more", inside.badly_hit(bar), others.badly_hit(bar))
    )
  }

  lines.append(finding.lookalikes.map(group => "   can't be told apart from: {group.label()}"))
  if finding.mostly is some(part) {
    lines.push("   mostly {part.label()}: {viewer_count(part.viewers)}, {stalls(part.time)}")
  }

  lines
}

fn remark(listed: Size, rest: Tally) -> Text? {
  if listed == max_findings and rest.affected > 0 {
    "the list is full, so other groups may be affected too"
  } else if is_noticeable(rest.time) {
    "no group that's large enough stands out in the rest"
  } else {
    none
  }
}

table warning(loss: Loss) -> Str {
  :dropped   => "reports were dropped for lack of room"
  :malformed => "some reports were malformed"
}

fn with_notes(take lines: List<Text>, on_rest: Text?, omissions: Omissions) -> Text {
  Omissions { left_out, losses } = omissions
  if on_rest is some(text) { lines.push("note: {text}") }
  if left_out > 0 {
    lines.push("note: left out {viewer_count(left_out)} with impossible times")
  }

  for loss in losses {
    lines.push("note: {warning(loss)}, so viewers may be missing")
  }

  "{lines.join("\n")}\nend\n"
}

pub fn write(explanation: Explanation, window: Duration, omissions: Omissions) -> Text {
  Explanation { everyone, findings, rest } = explanation
  var lines: List<Text> = ["last {window}: {counts(everyone)}"]
  for at, finding in findings { lines.append(finding_lines("{at + 1}.", finding)) }
  lines.push("rest: {counts(rest)}")
  with_notes(lines, remark(findings.size, rest), omissions)
}

// The line about the other period, which follows those about `shown`.
fn trend_line(change: Change, shown: Period) -> Text {
  (word, other) = match shown {
    :recent => ("earlier", change.earlier)
    :earlier => ("since", change.recent)
  }

  if other.viewers == 0 { return "   {word}: no viewers: {change.trend.label}" }
  "   {word}: {viewer_count(other.viewers)}, {stalls(other.time)}: {change.trend.label}"
}

pub fn write_surge(surge: Surge, span: Duration, omissions: Omissions) -> Text {
  Surge { everyone, listings, rest } = surge
  var lines: List<Text> = ["last {span}: {counts(everyone.recent)}", trend_line(everyone, :recent)]
  for at, listing in listings {
    heading = if listing.period is :earlier { "{at + 1}. earlier" } else { "{at + 1}." }
    lines.append(finding_lines(heading, listing.finding))
    lines.push(trend_line(listing.change, listing.period))
  }

  lines.push("rest: {counts(rest.recent)}")
  lines.push(trend_line(rest, :recent))
  with_notes(lines, remark(listings.size, rest.recent), omissions)
}
