// Collects video players' reports over UDP, and answers the support desk over TCP.

import cli
import net
import tasks
import server/listener
import ./desk
import ./evidence { Audience }
import ./intake
import ./state { Shared }

type Window = Duration where 1s <= it <= 1h, "has to be from 1s to 1h"

// Finds the groups of viewers that account for a surge in video stalls.
data Options is cli.Cli {
  reports: net.Address,         // where players send their reports, over UDP
  staff: net.Address,           // where staff connect, over TCP
  window: Window = 5m,          // how long a report counts
  min_audience: Audience = 10,  // the fewest viewers that a blamed group may have
}

// The exit code is 2 for a bad option, and 1 for any other failure.
fn main() {
  Options { reports, staff, window, min_audience } = cli.read<Options>("buffering")
  socket = net.listen_udp(reports.host, reports.port)
  reports_port = LocalPort.of_socket(socket) else panic("an open UDP socket has a port")
  with Shared = state.new(window) {
    has_listened = listener.serve(
      staff.host,
      staff.port,
      desk.options,
      port => Console.line(
        "reports on {reports.line_with_port(reports_port)}, staff on {staff.line_with_port(port)}"
      ),
      connection => desk.handle_connection(edit connection, min_audience),
      desk.send_goodbye,
      background: () => intake.collect(socket),
    )
    if not has_listened { tasks.quit(1) }
  }
}
