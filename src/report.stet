// What a player tells the collector, and how that's written in a datagram:
//
//     report VIEWER SEQUENCE NETWORK SERVER DEVICE QUALITY WATCHED STALLED PAUSED

const max_name_size = 64
pub const max_report_ms = 600_000

// Names are shown on the staff's terminals, so they have only visible ASCII.
pub type Name = Text where 1 <= it.size <= max_name_size and it.bytes.all(b => b is '!'..='~')

pub data Attributes { network: Name, server: Name, device: Name, quality: Name }

// Paused time has no field here, so nothing can count it.
pub data Playtime { watched_ms: Size = 0, stalled_ms: Size = 0 }

pub fn Playtime.total_ms(self) -> Int { @watched_ms + @stalled_ms }

// The share of the time that was stalled. There has to be some time.
pub fn Playtime.share(self) -> F64 { F64(@stalled_ms) / F64(@total_ms()) }

pub fn Playtime.plus(self, other: Playtime) -> Playtime {
  Playtime {
    watched_ms: @watched_ms + other.watched_ms,
    stalled_ms: @stalled_ms + other.stalled_ms,
  }
}

pub fn Playtime.minus(self, other: Playtime) -> Playtime {
  Playtime {
    watched_ms: @watched_ms - other.watched_ms,
    stalled_ms: @stalled_ms - other.stalled_ms,
  }
}

pub data Report { viewer: Name, sequence: u64, attributes: Attributes, time: Playtime }

spec fn is_number(word: [u8]) -> Bool {
  word.size > 0 and every b in word { '0' <= b <= '9' }
}

spec fn is_seconds(word: [u8]) -> Bool {
  (whole, fraction) = word.cut('.')
  is_number(whole)
    and value_of_digits(whole, 10) < 1 << 32
    and if fraction is some(digits) { is_number(digits) } else { true }
}

spec fn digit_at(digits: [u8], at: Int) -> Int { Int(digits.get(at) else '0') - '0' }

spec fn ms_in(word: [u8]) -> Int {
  (whole, fraction) = word.cut('.')
  digits = fraction else []
  1000 * value_of_digits(whole, 10)
    + 100 * digit_at(digits, 0)
    + 10 * digit_at(digits, 1)
    + digit_at(digits, 2)
}

// Reads seconds, such as "8" or "1.25", and drops any part of a millisecond.
fn parse_ms(text: Str) -> Size? {
  claim (result is not none) == is_seconds(text)
  claim if result is some(read_ms) { read_ms == ms_in(text) }

  (whole, fraction) = text.cut('.')
  digits = fraction else "0"
  if digits.is_empty() or not digits.bytes.all(b => b.is_digit()) { return none }
  seconds = try u32.of(try whole.to_u64())
  ms = try u16.of(try "{digits}00".first_bytes(3).to_u64())
  Int(seconds) * 1000 + Int(ms)
}

fn parse_playtime(watched: Str, stalled: Str, paused: Str) -> Playtime? {
  // Each time is just what the player gave for it, however long the pause was.
  claim if result is some(read_time) {
    parse_ms(watched) == read_time.watched_ms and parse_ms(stalled) == read_time.stalled_ms
  }

  // A pause only has to be a number, since a player may have slept for any length of time.
  _ = try parse_ms(paused)
  time = Playtime { watched_ms: try parse_ms(watched), stalled_ms: try parse_ms(stalled) }
  if time.total_ms() <= max_report_ms { time } else { none }
}

spec fn is_name(word: [u8]) -> Bool {
  1 <= word.size <= 64 and every b in word { '!' <= b <= '~' }
}

// The format in README.md. The pause doesn't count toward the limit of 600 seconds.
spec fn is_report(words: [List<u8>]) -> Bool {
  words.size == 10
    and words[0] == "report"
    and is_name(words[1])
    and is_number(words[2])
    and value_of_digits(words[2], 10) < 1 << 64
    and is_name(words[3])
    and is_name(words[4])
    and is_name(words[5])
    and is_name(words[6])
    and is_seconds(words[7])
    and is_seconds(words[8])
    and is_seconds(words[9])
    and ms_in(words[7]) + ms_in(words[8]) <= 600_000
}

pub fn parse(datagram: [u8]) -> Report? {
  spec words = datagram.word_list()
  claim (result is not none) == (is_utf8(datagram) and is_report(words))

  // Each field is what the player gave for it, so none depends on the pause, which is `words[9]`.
  claim if result is some(report) {
    report.viewer == words[1]
      and report.sequence == value_of_digits(words[2], 10)
      and report.attributes.network == words[3]
      and report.attributes.server == words[4]
      and report.attributes.device == words[5]
      and report.attributes.quality == words[6]
      and report.time.watched_ms == ms_in(words[7])
      and report.time.stalled_ms == ms_in(words[8])
  }

  claim never panics

  ["report", viewer, sequence, network, server, device, quality, watched, stalled, paused] =
    (try datagram.utf8()).words().list()[..] else return none
  Report {
    viewer: try Name.of(viewer),
    sequence: try sequence.to_u64(),
    attributes: Attributes {
      network: try Name.of(network),
      server: try Name.of(server),
      device: try Name.of(device),
      quality: try Name.of(quality),
    },
    time: try parse_playtime(watched, stalled, paused),
  }
}

// Whether a player meant this as a report. The rest of it needn't even be UTF-8.
pub fn begins_as_report(datagram: [u8]) -> Bool {
  spec words = datagram.word_list()
  claim result == (words.size > 0 and words[0] == "report")

  datagram.words().first() is some(word) and word == "report"
}
