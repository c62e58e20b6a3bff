// Taking groups away one at a time leaves the streams that none of them describes.
part of explain

proof fn one_more_for_streams(findings: [Finding], next: Finding, streams: [Stream]) {
  claim streams
      .filter(stream => is_left(stream, findings))
      .filter(stream => not next.group.matches(stream.attributes))
    == streams.filter(stream => is_left(stream, findings + [next]))

  if streams.last() is some(last) {
    one_more_for_streams(findings, next, streams[..streams.size - 1])
  }
}

pub proof fn one_more_finding(
  findings: [Finding],
  next: Finding,
  viewers: [Viewer],
  before: [Viewer],
  after: [Viewer],
) {
  require before == left_by(findings, viewers), after.size == before.size
  require every i in 0..before.size {
    after[i].streams
      == before[i].streams.filter(stream => not next.group.matches(stream.attributes))
  }

  claim after == left_by(findings + [next], viewers)

  prove every i in 0..viewers.size {
    after[i].streams == viewers[i].streams.filter(stream => is_left(stream, findings + [next]))
  } by {
    one_more_for_streams(findings, next, viewers[i].streams)
  }
}
