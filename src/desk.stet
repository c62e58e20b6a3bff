// Handles a connection from the support desk, which sends one command on each line.
import cores
import net
import shared_state
import tasks
import server/listener
import server/slots
import ./answer
import ./evidence { Audience }
import ./explain { explain }
import ./state { Outcome, Shared, State }
import ./viewers { is_possible, leave_out_impossible }

const max_line_size = 256
const max_wait_for_turn = 20s

pub const options: listener.Options = listener.Options {
  shutdown_timeout: 4s,
  files_per_connection: 0,
}

pub fn handle_connection(edit connection: listener.Connection, min_audience: Audience) {
  loop {
    connection.mark_idle()
    match connection.read_line(max_line_size).utf8_lossy().trim() {
      "why" => {
        connection.flush()
        connection.send(why(min_audience) else "error: busy, try again\n")
      }
      "status" => connection.send(status())
      // Anything else closes the connection, since the client may speak some other protocol.
      else => return connection.send("error: the commands are why and status\n")
    }
  }
}

// Each answer works on its own copy of the audience, so they take turns to bound the memory.
// Returns none if it got no turn.
fn why(min_audience: Audience) -> Text? {
  try slots.run_when_free("why", () => 1, max_wait_for_turn, () => {
    // If the copy doesn't fit, this ends only the answer, and not the connection.
    tasks.isolated(() => search(min_audience)) catch stop {
      Log.line("an answer was stopped: {stop}")
      match stop.reason {
        :memory => "error: not enough memory, try again later\n"
        :panic | :cpu => "error: the search failed\n"
        :canceled | :shutdown => none
      }
    }
  })
}

// The search runs on another thread, so that reports keep coming in.
fn search(min_audience: Audience) -> Text? {
  // Just those with impossible times are kept from the search, and the note has their number.
  claim before explain(searched, _) {
    any State.viewers(state, _) returned everyone {
      searched == everyone.filter(viewer => is_possible(viewer, state.window))
    }
  }

  claim before answer.write(_, _, count, _) {
    any State.viewers(state, _) returned everyone {
      count == everyone.count(viewer => not is_possible(viewer, state.window))
    }
  }

  now = Clock.monotonic()
  var (viewers, window, has_dropped) =
    shared_state.read(Shared, state => (state.viewers(now), state.window, state.has_dropped(now)))
  left_out = leave_out_impossible(edit viewers, window)
  cores.compute(() => answer.write(explain(viewers, min_audience), window, left_out, has_dropped))
}

fn status() -> Text {
  shared_state.read(Shared, state => {
    counts = Outcome.all.map(outcome => "{outcome.name}={state.count_of(outcome)}")
    "streams={state.stream_count()} {counts.join(" ")}\n"
  })
}

pub fn send_goodbye(socket: net.Conn, reason: listener.EndReason) {
  match reason {
    :full => _ = Net.write(socket, "error: too many connections\n")
    :too_long => _ = Net.write(socket, "error: the line is too long\n")
    :draining | :idle | :stopped(_) | :closed | :aborted => {}
  }
}
