// Receives the players' datagrams. It never replies, so a forged sender can't be flooded.
import net
import shared_state
import tasks
import ./report
import ./state { Shared }

// The most that UDP can carry, so that an oversized report is counted and doesn't just vanish.
const max_datagram_size = 65_535

fn handle_datagram(datagram: [u8]) {
  parsed = report.parse(datagram)
  shared_state.change(Shared, (state, _) => {
    outcome = if parsed is some(report) { state.record(report) } else { :malformed }
    state.note(outcome)
  })
}

fn next_datagram(socket: net.Socket) -> tasks.Next<List<u8>> {
  var datagram = List<u8>()
  match Udp.receive(socket, edit datagram, max_datagram_size) {
    :ok(_, _) => :ok(datagram)
    :refused | :timed_out => :not_yet
    :closed | :canceled | :malformed => :done
  }
}

// Runs until it's canceled, and ends the program if the socket fails.
pub fn collect(socket: net.Socket) {
  tasks.workers<List<u8>>(
    max_tasks: 1,
    limits: tasks.request_limits,
    () => next_datagram(socket),
    datagram => handle_datagram(datagram),
  )
  if not tasks.is_canceled() {
    Log.line("the socket for reports failed")
    tasks.quit(1)
  }
}
