// Handles a connection from the support desk, which sends one command on each line.
import net
import shared_state
import server/listener
import ./state { Outcome, Shared }

const max_line_size = 256

pub const options: listener.Options = listener.Options {
  shutdown_timeout: 4s,
  files_per_connection: 0,
}

pub fn handle_connection(edit connection: listener.Connection) {
  loop {
    connection.mark_idle()
    match connection.read_line(max_line_size).utf8_lossy().trim() {
      "status" => connection.send(status())
      // Anything else closes the connection, since the client may speak some other protocol.
      else => return connection.send("error: the only command is status\n")
    }
  }
}

fn status() -> Text {
  shared_state.read(Shared, state => {
    counts = Outcome.all.map(outcome => "{outcome.name}={state.count_of(outcome)}")
    "streams={state.stream_count()} {counts.join(" ")}\n"
  })
}

pub fn send_goodbye(socket: net.Conn, reason: listener.EndReason) {
  match reason {
    :full => _ = Net.write(socket, "error: too many connections\n")
    :too_long => _ = Net.write(socket, "error: the line is too long\n")
    :draining | :idle | :stopped(_) | :closed | :aborted => {}
  }
}
