fn with_times(times: Str) -> Playtime? { parse("report ann 1 north edge-1 tv 720p {times}")?.time }

fn with_network(name: Str) -> Report? { parse("report ann 1 {name} edge-1 tv 720p 10 0 0") }

test "each field of a report is read" {
  expect parse("report ann 7 north edge-3 laptop 720p 8.5 1.25 0\n") == Report {
    viewer: "ann",
    sequence: 7,
    attributes: Attributes {
      network: "north",
      server: "edge-3",
      device: "laptop",
      quality: "720p",
    },
    time: Playtime { watched_ms: 8500, stalled_ms: 1250 },
  }
}

expect with_times("9.516666 0.0009 0") == Playtime { watched_ms: 9516, stalled_ms: 0 }
expect with_times("599 1 86400") == Playtime { watched_ms: 599_000, stalled_ms: 1000 }
expect with_times("599 1.001 0") is none

test "a time has to be a plain number of seconds" {
  bad = each("-1", "+1", "1.", ".5", "1.2.3", "1.-2", "1e3", "NaN", "99999999999999999999", "1.é")
  expect with_times(each("{bad} 0 0", "0 {bad} 0", "0 0 {bad}")) is none
}

test "a report has exactly its ten words" {
  expect with_times(each("", "1 0", "1 0 0 0")) is none
  expect parse(each("", "report", "hello ann 1 north edge-1 tv 720p 1 0 0")) is none
  expect parse("report ann -1 north edge-1 tv 720p 1 0 0") is none
}

test "a name is short, and safe to show on a terminal" {
  expect with_network("n".repeat(64)) is not none
  expect with_network(each("n".repeat(65), "a\u{1b}[2J", "a\0", "a\u{7f}", "a\u{202e}")) is none
}

test "a pause changes neither time" (watched: u8, stalled: u8, paused: u32) {
  expect with_times("{watched} {stalled} {paused}")
    == Playtime { watched_ms: Int(watched) * 1000, stalled_ms: Int(stalled) * 1000 }
}

test "no bytes make the parser panic" (bytes: List<u8>) {
  _ = parse(bytes)
  _ = parse(concat(["report ann 1 north edge-1 tv 720p 1 0 ", bytes]))
}
