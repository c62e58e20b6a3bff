// The state that the collector and the staff's connections share.
import shared_state { SharedState, Table, Visitor }
import ./report { Attributes, Name, Playtime, Report }

const max_streams = 200_000

pub shared port Shared = SharedState<State>

// A stream is one viewer's playback with one set of attributes. So a viewer whose picture quality
// changes has two.
data StreamKey { viewer: Name, attributes: Attributes }

// What became of a datagram.
pub type Outcome = accepted | malformed | no_room

pub type State { streams: Table<StreamKey, Playtime> = Table(), outcomes: [Int; 3] = [0; 3] }

fn State.visit_tables(edit self, edit visitor: Visitor) { @streams.visit(edit visitor) }

pub fn new() -> SharedState<State> { shared_state.new(State {}, State.visit_tables) }

pub fn State.record(edit self, report: Report) -> Outcome {
  key = StreamKey { viewer: report.viewer, attributes: report.attributes }
  if @streams.size() >= max_streams and not @streams.has(key) { return :no_room }
  edit time = @streams.get_or_insert(key, Playtime {})
  time = time.plus(report.time)
  :accepted
}

pub fn State.note(edit self, outcome: Outcome) { @outcomes[Int(outcome)] += 1 }

pub fn State.count_of(self, outcome: Outcome) -> Int { @outcomes[Int(outcome)] }

pub fn State.stream_count(self) -> Size { @streams.size() }
