// The recent reports, which the collector and the staff's connections share.
import shared_state { SharedState, Table, Visitor }
import ./history { History, SplitStream }
import ./report { Attributes, Name, Playtime, Report }
import ./viewers { Stream, Viewer }

const max_streams = 200_000
const max_reports_per_stream = 4000  // more than one a second, for the longest window

pub shared port Shared = SharedState<State>

pub data StreamKey { viewer: Name, attributes: Attributes }

// `number` is a report's place in the order of arrival. `arrived` can't give that, since a player
// who changed quality sends two reports together, and the clock may not tick between them.
data Entry { arrived: MonotonicTime, number: Int, sequence: u64, time: Playtime }

// What became of a datagram.
pub type Outcome = accepted | duplicate | malformed | no_room

// The reasons why viewers may be missing from an answer.
pub data Losses { has_dropped: Bool = false, has_malformed: Bool = false }

pub type State {
  pub readonly window: Duration,
  streams: Table<StreamKey, List<Entry>> = Table(),  // in order of arrival, and never empty
  next_number: Int = 0,
  outcomes: [Int; 4] = [0; 4],
  last_dropped: MonotonicTime? = none,
  last_malformed: MonotonicTime? = none,
}
  claim every method except [note] { @last_dropped == old @last_dropped }
  claim every method except [note_malformed_report] { @last_malformed == old @last_malformed }
  claim every method except [record] { @next_number == old @next_number }

fn State.visit_tables(edit self, edit visitor: Visitor) { @streams.visit(edit visitor) }

pub fn new(window: Duration) -> SharedState<State> {
  shared_state.new(State { window }, State.visit_tables)
}

fn Entry.is_recent(self, now: MonotonicTime, window: Duration) -> Bool { now - @arrived < window }

// The stream's reports that count at `now`.
spec fn State.in_window(self, key: StreamKey, now: MonotonicTime) -> [Entry] {
  entries = @streams.get(key) else return []
  entries.filter(entry => now - entry.arrived < @window)
}

pub fn State.record(edit self, report: Report, now: MonotonicTime) -> Outcome {
  spec own = StreamKey { viewer: report.viewer, attributes: report.attributes }
  spec earlier = (old self).in_window(own, now)

  // A repeat is always recognized, and any other report is accepted unless a limit was reached.
  // A player may use a sequence again, so a report with other times is never a repeat.
  claim (result == :duplicate) == earlier.any(entry => {
    entry.sequence == report.sequence
      and entry.time.watched_ms == report.time.watched_ms
      and entry.time.stalled_ms == report.time.stalled_ms
  })

  claim result == :accepted
    or result == :duplicate
    or result == :no_room
      and (earlier.size >= 4000 or (old @streams).size() >= 200_000 and not (old @streams).has(own))

  // An accepted report is added once, with its own times, and nothing else that counts is changed.
  claim if result == :accepted {
    added = Entry {
      arrived: now,
      number: old @next_number,
      sequence: report.sequence,
      time: report.time,
    }

    @streams.get(own) is some(kept) and kept == earlier + [added]
  } else {
    @in_window(own, now) == earlier
  }

  claim every other: StreamKey {
    other == own or @streams.get(other) == (old @streams).get(other)
  }

  // Each accepted report gets a higher number than all those before it.
  claim @next_number == old @next_number + Int(result == :accepted)
  claim @window == old @window

  key = StreamKey { viewer: report.viewer, attributes: report.attributes }
  if @streams.size() >= max_streams and not @streams.has(key) { return :no_room }

  window = @window
  number = @next_number
  edit entries = @streams.get_or_insert(key, [])
  entries.retain(entry => entry.is_recent(now, window))
  if entries.any(entry => entry.sequence == report.sequence and entry.time == report.time) {
    return :duplicate
  }

  if entries.size >= max_reports_per_stream { return :no_room }
  entries.push(Entry { arrived: now, number, sequence: report.sequence, time: report.time })
  @next_number += 1
  :accepted
}

// Up to `limit` of the streams that `forget_old` would free some room in.
pub fn State.stale_streams(self, now: MonotonicTime, limit: Int) -> List<StreamKey> {
  // Unless the list is full, it has every stream whose earliest report has left the window.
  claim result.size >= limit or every key: StreamKey {
    if @streams.get(key)?.first() is some(earliest) and now - earliest.arrived >= @window {
      result.has(key)
    }
  }

  var keys = List<StreamKey>()
  @streams.each((key, entries) => {
    if keys.size < limit and not entries[0].is_recent(now, @window) { keys.push(key) }
  })

  keys
}

// Frees a stream's old reports, and the stream itself if it has no others. `record` can't be relied
// on for that, since it isn't called while memory is short.
pub fn State.forget_old(edit self, key: StreamKey, now: MonotonicTime) {
  // Just the reports that count are kept, even one that came after the stream was found to be
  // stale.
  spec counted = (old self).in_window(key, now)
  claim if @streams.get(key) is some(kept) {
    kept == counted and counted.size > 0
  } else {
    counted.size == 0
  }

  claim every other: StreamKey {
    other == key or @streams.get(other) == (old @streams).get(other)
  }

  claim @window == old @window

  entries = @streams.get(key) else return
  recent = entries.filter(entry => entry.is_recent(now, @window))
  if recent.is_empty() { @streams.remove(key) } else { @streams.put(key, recent) }
}

spec fn is_total_of(time: Playtime, entries: [Entry]) -> Bool {
  time.watched_ms == entries.sum(entry => entry.time.watched_ms)
    and time.stalled_ms == entries.sum(entry => entry.time.stalled_ms)
}

fn recent_time(entries: [Entry], now: MonotonicTime, window: Duration) -> Playtime {
  claim is_total_of(result, entries.filter(entry => now - entry.arrived < window))

  var time = Playtime {}
  for entry in entries {
    if entry.is_recent(now, window) { time = time.plus(entry.time) }
  }

  time
}

// Whether `stream` has some time, and exactly the time of this person's reports in the window.
spec fn State.is_stream_of(self, name: Name, stream: Stream, now: MonotonicTime) -> Bool {
  stream.time.watched_ms + stream.time.stalled_ms > 0
    and is_total_of(
      stream.time,
      @in_window(StreamKey { viewer: name, attributes: stream.attributes }, now),
    )
}

// Whether `viewers` are the people in `names`, each listed once, and with all of their streams.
spec fn State.is_audience(self, viewers: [Viewer], names: [Name], now: MonotonicTime) -> Bool {
  viewers.size == names.size
    and (every name in names { names.count_of(name) == 1 })
    and (every at, viewer in viewers {
      viewer.streams.size > 0
        and every stream in viewer.streams { @is_stream_of(names[at], stream, now) }
    })
    and every key: StreamKey {
      if @in_window(key, now).any(entry => entry.time.watched_ms + entry.time.stalled_ms > 0) {
        any at, viewer in viewers {
          names[at] == key.viewer
            and viewer.streams.any(stream => stream.attributes == key.attributes)
        }
      }
    }
}

// Everyone who has watched or stalled within the window, in no particular order.
pub fn State.viewers(self, now: MonotonicTime) -> List<Viewer> {
  // This doesn't say that a stream is listed only once. That's so because `each` visits a row once,
  // which Table makes no claim of, so it's left to the tests.
  claim any names: List<Name> { @is_audience(result, names, now) }

  var viewers = Map<Name, Viewer>()
  @streams.each((key, entries) => {
    time = recent_time(entries, now, @window)
    if time.total_ms() > 0 {
      edit viewer = viewers.get_or_insert(key.viewer, Viewer {})
      viewer.streams.push(Stream { attributes: key.attributes, time })
    }
  })

  prove every name, viewer in viewers {
    viewer.streams.size > 0 and every stream in viewer.streams { @is_stream_of(name, stream, now) }
  }

  prove every key: StreamKey {
    if @in_window(key, now).any(entry => entry.time.watched_ms + entry.time.stalled_ms > 0) {
      viewers.get(key.viewer) is some(viewer)
        and viewer.streams.any(stream => stream.attributes == key.attributes)
    }
  }

  prove @is_audience(viewers.values(), viewers.keys(), now)
  viewers.values()
}

// Whether `stream` has exactly the time of these reports in each period, and the number of the
// first that has any.
spec fn is_split(
  stream: SplitStream,
  entries: [Entry],
  now: MonotonicTime,
  span: Duration,
) -> Bool {
  first = entries.first_where(entry => entry.time.watched_ms + entry.time.stalled_ms > 0)
  first?.number == stream.first_report
    and is_total_of(stream.recent, entries.filter(entry => now - entry.arrived < span))
    and is_total_of(stream.earlier, entries.filter(entry => now - entry.arrived >= span))
}

spec fn State.is_split_of(
  self,
  name: Name,
  stream: SplitStream,
  now: MonotonicTime,
  span: Duration,
) -> Bool {
  is_split(
    stream,
    @in_window(StreamKey { viewer: name, attributes: stream.attributes }, now),
    now,
    span,
  )
}

// Returns none if there's no time in the window.
fn split_stream(
  attributes: Attributes,
  entries: [Entry],
  now: MonotonicTime,
  window: Duration,
  span: Duration,
) -> SplitStream? {
  spec counted = entries.filter(entry => now - entry.arrived < window)
  claim if result is some(stream) {
    stream.attributes == attributes and is_split(stream, counted, now, span)
  } else {
    not counted.any(entry => entry.time.watched_ms + entry.time.stalled_ms > 0)
  }

  var recent = Playtime {}, earlier = Playtime {}, first: Int? = none
  for at, entry in entries {
    spec done = entries[..at].filter(one => now - one.arrived < window)

    invariant first
      == done.first_where(one => one.time.watched_ms + one.time.stalled_ms > 0)?.number
    invariant is_total_of(recent, done.filter(one => now - one.arrived < span))
    invariant is_total_of(earlier, done.filter(one => now - one.arrived >= span))

    if not entry.is_recent(now, window) { continue }
    if first is none and entry.time.total_ms() > 0 { first = entry.number }
    if entry.is_recent(now, span) {
      recent = recent.plus(entry.time)
    } else {
      earlier = earlier.plus(entry.time)
    }
  }

  first_report = try first
  SplitStream { attributes, recent, earlier, first_report }
}

// Whether `histories` are of the people in `names`, each listed once, and with all of their
// streams.
spec fn State.are_histories(
  self,
  histories: [History],
  names: [Name],
  now: MonotonicTime,
  span: Duration,
) -> Bool {
  histories.size == names.size
    and (every name in names { names.count_of(name) == 1 })
    and (every at, history in histories {
      history.streams.size > 0
        and every stream in history.streams { @is_split_of(names[at], stream, now, span) }
    })
    and every key: StreamKey {
      if @in_window(key, now).any(entry => entry.time.watched_ms + entry.time.stalled_ms > 0) {
        any at, history in histories {
          names[at] == key.viewer
            and history.streams.any(stream => stream.attributes == key.attributes)
        }
      }
    }
}

// The same people as `viewers`, with the reports that arrived less than `span` ago counted apart.
pub fn State.histories(self, now: MonotonicTime, span: Duration) -> List<History> {
  claim any names: List<Name> { @are_histories(result, names, now, span) }

  var histories = Map<Name, History>()
  @streams.each((key, entries) => {
    if split_stream(key.attributes, entries, now, @window, span) is some(stream) {
      edit history = histories.get_or_insert(key.viewer, History {})
      history.streams.push(stream)
    }
  })

  prove every name, history in histories {
    history.streams.size > 0
      and every stream in history.streams { @is_split_of(name, stream, now, span) }
  }

  prove every key: StreamKey {
    if @in_window(key, now).any(entry => entry.time.watched_ms + entry.time.stalled_ms > 0) {
      histories.get(key.viewer) is some(history)
        and history.streams.any(stream => stream.attributes == key.attributes)
    }
  }

  prove @are_histories(histories.values(), histories.keys(), now, span)
  histories.values()
}

pub fn State.note(edit self, outcome: Outcome, now: MonotonicTime) {
  // A drop is warned of for one window, and no other outcome starts or ends a warning.
  claim every later: MonotonicTime {
    @has_dropped(later)
      == if outcome is :no_room { later - now < @window } else { (old self).has_dropped(later) }
  }

  @outcomes[Int(outcome)] += 1
  if outcome is :no_room { @last_dropped = now }
}

// Whether a report was dropped for lack of room within the window.
fn State.has_dropped(self, now: MonotonicTime) -> Bool {
  @last_dropped is some(dropped) and now - dropped < @window
}

pub fn State.note_malformed_report(edit self, now: MonotonicTime) {
  claim every later: MonotonicTime { @losses(later).has_malformed == (later - now < @window) }

  @last_malformed = now
}

pub fn State.losses(self, now: MonotonicTime) -> Losses {
  Losses {
    has_dropped: @has_dropped(now),
    has_malformed: @last_malformed is some(arrived) and now - arrived < @window,
  }
}

pub fn State.count_of(self, outcome: Outcome) -> Int { @outcomes[Int(outcome)] }

pub fn State.stream_count(self) -> Size { @streams.size() }
