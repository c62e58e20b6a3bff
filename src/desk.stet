// Handles a connection from the support desk, which sends one command on each line.
import cores
import net
import shared_state
import tasks
import server/listener
import server/slots
import ./answer { Omissions }
import ./evidence { Audience }
import ./explain { explain }
import ./history { viewers_during }
import ./state { Outcome, Shared, State }
import ./surge { explain_surge }
import ./viewers { Timed, is_possible, leave_out_impossible }

const max_line_size = 256
const answer_queue = "answers"  // `why` and `surge` take turns in it.
const max_wait_for_turn = 20s
const default_span = 60s
const span_error = "error: the span must be whole seconds, at least 1 and less than the window\n"

pub const options: listener.Options = listener.Options {
  shutdown_timeout: 4s,
  files_per_connection: 0,
}

pub fn handle_connection(edit connection: listener.Connection, min_audience: Audience) {
  window = shared_state.read(Shared, state => state.window)
  loop {
    connection.mark_idle()
    line = connection.read_line(max_line_size).utf8_lossy()
    words = line.words().list()
    match words[..] {
      ["why"] => answer_in_turn(edit connection, () => search_why(window, min_audience))
      ["surge", ..] => match parse_span(words[1..], window) {
        some(span) => answer_in_turn(edit connection, () => search_surge(span, min_audience))
        none => connection.send(span_error)
      }
      ["status"] => connection.send(status())
      // Anything else closes the connection, since the client may speak some other protocol.
      else => return connection.send("error: the commands are why, surge and status\n")
    }
  }
}

// Reads the words that follow `surge`.
fn parse_span(words: [Str], window: Duration) -> Duration? {
  span = match words {
    [] => default_span
    [digits] => Duration.from_seconds(try digits.parse_digits(10))
    else => return none
  }

  if 1s <= span < window { span } else { none }
}

fn answer_in_turn(edit connection: listener.Connection, work: fn() -> Text?) {
  connection.flush()
  connection.send(take_turn(work) else "error: busy, try again\n")
}

// Each answer works on its own copy of the audience, so they take turns to bound the memory.
// Returns none if it got no turn.
fn take_turn(work: fn() -> Text?) -> Text? {
  try slots.run_when_free(answer_queue, () => 1, max_wait_for_turn, () => {
    // If the copy doesn't fit, this ends only the answer, and not the connection.
    tasks.isolated(() => work()) catch stop {
      Log.line("an answer was stopped: {stop}")
      match stop.reason {
        :memory => "error: not enough memory, try again later\n"
        :panic | :cpu => "error: the search failed\n"
        :canceled | :shutdown => none
      }
    }
  })
}

// Has `search` write an answer from a copy of the audience, without those who have impossible
// times. It runs on another thread, so that reports keep coming in.
fn search_audience<V: Owned + Timed>(
  audience_at: fn(State, MonotonicTime) -> List<V>,
  search: fn([V], Omissions) -> Text,
) -> Text? {
  now = Clock.monotonic()
  var (audience, window, losses) =
    shared_state.read(Shared, state => (audience_at(state, now), state.window, state.losses(now)))
  omissions = Omissions { left_out: leave_out_impossible(edit audience, window), losses }
  cores.compute(() => search(audience, omissions))
}

// `why` has a copy and a search of its own, since it needs neither the two periods nor the starting
// quality, which cost `surge` time and memory.
fn search_why(window: Duration, min_audience: Audience) -> Text? {
  // Just those with impossible times are kept from the search, and the note has their number.
  claim before explain(searched, _) {
    any State.viewers(state, _) returned everyone {
      searched == everyone.filter(viewer => is_possible(viewer, state.window))
    }
  }

  claim before answer.write(_, _, omitted) {
    any State.viewers(state, _) returned everyone {
      omitted.left_out == everyone.count(viewer => not is_possible(viewer, state.window))
    }
  }

  search_audience(
    (state, now) => state.viewers(now),
    (viewers, omissions) => answer.write(explain(viewers, min_audience), window, omissions),
  )
}

fn search_surge(span: Duration, min_audience: Audience) -> Text? {
  // As for `why`, just those with impossible times are kept from the search.
  claim before viewers_during(searched, _) {
    any State.histories(state, _, _) returned everyone {
      searched == everyone.filter(one => is_possible(one, state.window))
    }
  }

  claim before answer.write_surge(_, _, omitted) {
    any State.histories(state, _, _) returned everyone {
      omitted.left_out == everyone.count(one => not is_possible(one, state.window))
    }
  }

  search_audience(
    (state, now) => state.histories(now, span),
    (histories, omissions) => {
      recent = viewers_during(histories, :recent)
      earlier = viewers_during(histories, :earlier)
      answer.write_surge(explain_surge(recent, earlier, min_audience), span, omissions)
    },
  )
}

fn status() -> Text {
  shared_state.read(Shared, state => {
    counts = Outcome.all.map(outcome => "{outcome.name}={state.count_of(outcome)}")
    "streams={state.stream_count()} {counts.join(" ")}\n"
  })
}

pub fn send_goodbye(socket: net.Conn, reason: listener.EndReason) {
  match reason {
    :full => _ = Net.write(socket, "error: too many connections\n")
    :too_long => _ = Net.write(socket, "error: the line is too long\n")
    :draining | :idle | :stopped(_) | :closed | :aborted => {}
  }
}
