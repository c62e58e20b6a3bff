// The reports in the window, which the collector and the staff's connections share.
import shared_state { SharedState, Table, Visitor }
import ./history { History, SplitStream }
import ./report { Attributes, Name, Playtime, Report }
import ./viewers { Stream, Viewer }

const max_streams = 200_000
const max_reports_per_stream = 4000  // more than one a second, for the longest window

pub shared port Shared = SharedState<State>

pub data StreamKey { viewer: Name, attributes: Attributes }

// `number` is a report's place in the order of arrival. `arrived` can't give that, since a player
// who changed quality sends two reports together, and the clock may not tick between them.
data Entry { arrived: MonotonicTime, number: Int, sequence: u64, time: Playtime }

// What became of a datagram.
pub type Outcome = accepted | duplicate | malformed | no_room

// The ways to lose a report that an answer warns of, in the order of their notes.
pub type Loss = dropped | malformed

pub type State {
  pub readonly window: Duration,
  streams: Table<StreamKey, List<Entry>> = Table(),  // in order of arrival, and never empty
  next_number: Int = 0,
  outcomes: [Int; Outcome.all.size] = [0; Outcome.all.size],
  last_lost: [MonotonicTime?; Loss.all.size] = [none; Loss.all.size],
}
  claim every method except [remember_loss] { @last_lost == old @last_lost }
  claim every method except [record] { @next_number == old @next_number }

fn State.visit_tables(edit self, edit visitor: Visitor) { @streams.visit(edit visitor) }

pub fn new(window: Duration) -> SharedState<State> {
  shared_state.new(State { window }, State.visit_tables)
}

fn Entry.is_in_window(self, now: MonotonicTime, window: Duration) -> Bool {
  now - @arrived < window
}

// Whether it's in `surge`'s recent period.
fn Entry.is_recent(self, now: MonotonicTime, span: Duration) -> Bool { now - @arrived < span }

// The stream's reports that count at `now`.
spec fn State.in_window(self, key: StreamKey, now: MonotonicTime) -> [Entry] {
  entries = @streams.get(key) else return []
  entries.filter(entry => now - entry.arrived < @window)
}

pub fn State.record(edit self, report: Report, now: MonotonicTime) -> Outcome {
  spec own = StreamKey { viewer: report.viewer, attributes: report.attributes }
  spec counted = (old self).in_window(own, now)

  // A repeat is always recognized, and any other report is accepted unless a limit was reached.
  // A player may use a sequence again, so a report with other times is never a repeat.
  claim (result == :duplicate) == counted.any(entry => {
    entry.sequence == report.sequence
      and entry.time.watched_ms == report.time.watched_ms
      and entry.time.stalled_ms == report.time.stalled_ms
  })

  claim result == :accepted
    or result == :duplicate
    or result == :no_room
      and (counted.size >= 4000 or (old @streams).size() >= 200_000 and not (old @streams).has(own))

  // An accepted report is added once, with its own times, and nothing else that counts is changed.
  claim if result == :accepted {
    added = Entry {
      arrived: now,
      number: old @next_number,
      sequence: report.sequence,
      time: report.time,
    }

    @streams.get(own) is some(kept) and kept == counted + [added]
  } else {
    @in_window(own, now) == counted
  }

  claim every other: StreamKey {
    other == own or @streams.get(other) == (old @streams).get(other)
  }

  // Each accepted report gets a higher number than all those before it.
  claim @next_number == old @next_number + Int(result == :accepted)
  claim @window == old @window

  key = StreamKey { viewer: report.viewer, attributes: report.attributes }
  if @streams.size() >= max_streams and not @streams.has(key) { return :no_room }

  window = @window
  number = @next_number
  edit entries = @streams.get_or_insert(key, [])
  entries.retain(entry => entry.is_in_window(now, window))
  if entries.any(entry => entry.sequence == report.sequence and entry.time == report.time) {
    return :duplicate
  }

  if entries.size >= max_reports_per_stream { return :no_room }
  entries.push(Entry { arrived: now, number, sequence: report.sequence, time: report.time })
  @next_number += 1
  :accepted
}

// Up to `limit` of the streams that `forget_old` would free some room in.
pub fn State.stale_streams(self, now: MonotonicTime, limit: Int) -> List<StreamKey> {
  // Unless the list is full, it has every stream whose earliest report has left the window.
  claim result.size >= limit or every key: StreamKey {
    if @streams.get(key)?.first() is some(earliest) and now - earliest.arrived >= @window {
      result.has(key)
    }
  }

  var keys = List<StreamKey>()
  @streams.each((key, entries) => {
    if keys.size < limit and not entries[0].is_in_window(now, @window) { keys.push(key) }
  })

  keys
}

// Frees a stream's old reports, and the stream itself if it has no others. `record` can't be relied
// on for that, since it isn't called while memory is short.
pub fn State.forget_old(edit self, key: StreamKey, now: MonotonicTime) {
  // Just the reports that count are kept, even one that came after the stream was found to be
  // stale.
  spec counted = (old self).in_window(key, now)
  claim if @streams.get(key) is some(kept) {
    kept == counted and counted.size > 0
  } else {
    counted.size == 0
  }

  claim every other: StreamKey {
    other == key or @streams.get(other) == (old @streams).get(other)
  }

  claim @window == old @window

  entries = @streams.get(key) else return
  in_window = entries.filter(entry => entry.is_in_window(now, @window))
  if in_window.is_empty() { @streams.remove(key) } else { @streams.put(key, in_window) }
}

spec fn is_total_of(time: Playtime, entries: [Entry]) -> Bool {
  time.watched_ms == entries.sum(entry => entry.time.watched_ms)
    and time.stalled_ms == entries.sum(entry => entry.time.stalled_ms)
}

fn time_in_window(entries: [Entry], now: MonotonicTime, window: Duration) -> Playtime {
  claim is_total_of(result, entries.filter(entry => now - entry.arrived < window))

  var time = Playtime {}
  for entry in entries {
    if entry.is_in_window(now, window) { time = time.plus(entry.time) }
  }

  time
}

inline spec fn has_time(entries: [Entry]) -> Bool {
  entries.any(entry => entry.time.watched_ms + entry.time.stalled_ms > 0)
}

spec fn first_with_time(entries: [Entry]) -> Entry? {
  entries.first_where(entry => entry.time.watched_ms + entry.time.stalled_ms > 0)
}

// The number of the first report in the window that has any time.
fn first_report_in(entries: [Entry], now: MonotonicTime, window: Duration) -> Int? {
  spec counted = entries.filter(entry => now - entry.arrived < window)
  claim (result is not none) == has_time(counted)
  claim result == first_with_time(counted)?.number

  entries.first_where(
    entry => entry.is_in_window(now, window) and entry.time.total_ms() > 0
  )?.number
}

// Whether `audience` has the streams of the people in `names`, each listed once, and has just the
// streams with time in the window. `is_true_of` judges a stream against its reports there.
spec fn State.is_audience<S>(
  self,
  audience: [List<S>],
  names: [Name],
  now: MonotonicTime,
  attributes_of: fn(S) -> Attributes,
  is_true_of: fn(S, [Entry]) -> Bool,
) -> Bool {
  audience.size == names.size
    and (every name in names { names.count_of(name) == 1 })
    and (every at, streams in audience {
      streams.size > 0 and every stream in streams {
        counted =
          @in_window(StreamKey { viewer: names[at], attributes: attributes_of(stream) }, now)
        has_time(counted) and is_true_of(stream, counted)
      }
    })
    and every key: StreamKey {
      if has_time(@in_window(key, now)) {
        any at, streams in audience {
          names[at] == key.viewer and streams.any(stream => attributes_of(stream) == key.attributes)
        }
      }
    }
}

// Decides who counts, for both commands: everyone who has watched or stalled within the window, and
// just the streams in which they did. `summarize` is given each of those, with the number of its
// first report in the window that has any time.
fn State.audience<S: Copy + Owned>(
  self,
  now: MonotonicTime,
  summarize: fn(Attributes, [Entry], Int) -> S,
) -> Map<Name, List<S>> {
  var audience = Map<Name, List<S>>()
  @streams.each((key, entries) => {
    if first_report_in(entries, now, @window) is some(first_report) {
      edit streams = audience.get_or_insert(key.viewer, [])
      streams.push(summarize(key.attributes, entries, first_report))
    }
  })

  audience
}

// The audience for `why`, in no particular order.
pub fn State.viewers(self, now: MonotonicTime) -> List<Viewer> {
  // This doesn't say that a stream is listed only once. That's so because `each` visits a row once,
  // which Table makes no claim of, so it's left to the tests.
  claim any names: List<Name> {
    @is_audience(
      result.map(viewer => viewer.streams),
      names,
      now,
      stream => stream.attributes,
      (stream, counted) => is_total_of(stream.time, counted),
    )
  }

  audience = @audience(now, (attributes, entries, _) => {
    Stream { attributes, time: time_in_window(entries, now, @window) }
  })

  prove every name, streams in audience {
    streams.size > 0 and every stream in streams {
      counted = @in_window(StreamKey { viewer: name, attributes: stream.attributes }, now)
      has_time(counted) and is_total_of(stream.time, counted)
    }
  }

  prove every key: StreamKey {
    if has_time(@in_window(key, now)) {
      audience.get(key.viewer) is some(streams)
        and streams.any(stream => stream.attributes == key.attributes)
    }
  }

  prove @is_audience(
    audience.values(),
    audience.keys(),
    now,
    stream => stream.attributes,
    (stream, counted) => is_total_of(stream.time, counted),
  )
  audience.map((_, streams) => Viewer { streams })
}

// Whether `stream` has exactly the time of these reports in each period, and the number of the
// first that has any.
spec fn is_split(
  stream: SplitStream,
  entries: [Entry],
  now: MonotonicTime,
  span: Duration,
) -> Bool {
  first_with_time(entries)?.number == stream.first_report
    and is_total_of(stream.recent, entries.filter(entry => now - entry.arrived < span))
    and is_total_of(stream.earlier, entries.filter(entry => now - entry.arrived >= span))
}

// The recent and the earlier time of the reports in the window.
fn split_time(
  entries: [Entry],
  now: MonotonicTime,
  window: Duration,
  span: Duration,
) -> (Playtime, Playtime) {
  spec counted = entries.filter(entry => now - entry.arrived < window)
  claim is_total_of(result.0, counted.filter(entry => now - entry.arrived < span))
  claim is_total_of(result.1, counted.filter(entry => now - entry.arrived >= span))

  var recent = Playtime {}, earlier = Playtime {}
  for at, entry in entries {
    spec done = entries[..at].filter(one => now - one.arrived < window)

    invariant is_total_of(recent, done.filter(one => now - one.arrived < span))
    invariant is_total_of(earlier, done.filter(one => now - one.arrived >= span))

    if not entry.is_in_window(now, window) { continue }
    if entry.is_recent(now, span) {
      recent = recent.plus(entry.time)
    } else {
      earlier = earlier.plus(entry.time)
    }
  }

  (recent, earlier)
}

// The audience for `surge`, with the reports that arrived less than `span` ago counted apart.
pub fn State.histories(self, now: MonotonicTime, span: Duration) -> List<History> {
  claim any names: List<Name> {
    @is_audience(
      result.map(history => history.streams),
      names,
      now,
      stream => stream.attributes,
      (stream, counted) => is_split(stream, counted, now, span),
    )
  }

  audience = @audience(now, (attributes, entries, first_report) => {
    (recent, earlier) = split_time(entries, now, @window, span)
    SplitStream { attributes, recent, earlier, first_report }
  })

  prove every name, streams in audience {
    streams.size > 0 and every stream in streams {
      counted = @in_window(StreamKey { viewer: name, attributes: stream.attributes }, now)
      has_time(counted) and is_split(stream, counted, now, span)
    }
  }

  prove every key: StreamKey {
    if has_time(@in_window(key, now)) {
      audience.get(key.viewer) is some(streams)
        and streams.any(stream => stream.attributes == key.attributes)
    }
  }

  prove @is_audience(
    audience.values(),
    audience.keys(),
    now,
    stream => stream.attributes,
    (stream, counted) => is_split(stream, counted, now, span),
  )
  audience.map((_, streams) => History { streams })
}

pub fn State.remember_loss(edit self, loss: Loss, now: MonotonicTime) {
  // It's warned of for one window, and no other warning starts or ends.
  claim every later: MonotonicTime, kind: Loss {
    @losses(later).has(kind)
      == if kind == loss { later - now < @window } else { (old self).losses(later).has(kind) }
  }

  @last_lost[Int(loss)] = now
}

// The ways in which a report was lost within the window.
pub fn State.losses(self, now: MonotonicTime) -> List<Loss> {
  Loss.all.filter(loss => @last_lost[Int(loss)] is some(lost) and now - lost < @window)
}

pub fn State.count_outcome(edit self, outcome: Outcome) { @outcomes[Int(outcome)] += 1 }

pub fn State.count_of(self, outcome: Outcome) -> Int { @outcomes[Int(outcome)] }

pub fn State.stream_count(self) -> Size { @streams.size() }
