// Has a sweep refused for lack of memory, and checks that the collector carries on and sweeps
// again. A scene has no memory limit, and no flood fills that much on demand. So this runs the
// intake and the desk in its own process, and fills that process's memory itself.
import net
import runtime
import settings
import shared_state
import streams
import tasks
import server/listener
import ../src/desk
import ../src/intake
import ../src/report
import ../src/state { Shared }

const memory_limit = 64 << 20
const window = 1h
const longer_than_a_sweep_interval = 7s

fn wait(time: Duration) {
  if tasks.sleep(time) is not :woke { panic("the server stopped") }
}

// One stream, with a report that has left the window and one that hasn't.
fn add_reports() {
  now = Clock.monotonic()
  for sequence, age in [window, 1s] {
    sent = report.parse("report ann {sequence} north e1 tv 720p 10 0 0") else panic("a bad report")
    _ = shared_state.change(Shared, (state, _) => state.record(sent, now - age))
  }
}

fn has_old_report() -> Bool {
  now = Clock.monotonic()
  shared_state.read(Shared, state => not state.stale_streams(now, 1).is_empty())
}

// shared_state refuses the sweep's change once 80% of the limit is in use.
fn fill_memory() -> List<List<u8>> {
  var ballast = List<List<u8>>()
  while (runtime.read(:memory_long_lived) else panic("no limit")) < memory_limit * 83 / 100 {
    ballast.push(List.filled(256 << 10, u8(1)))
    wait(1ms)
  }

  ballast
}

fn check_status(staff: net.Conn) {
  var lines = streams.LineReader.new(1024)
  staff.add("status\n")
  if not staff.next_line(edit lines) { panic("the server hung up") }
  status = lines.line().utf8_lossy()
  if not status.starts_with("streams=1 ") { panic("a wrong status: {status}") }
}

fn check_sweeps(staff: net.Conn) {
  add_reports()
  var ballast = fill_memory()
  wait(longer_than_a_sweep_interval)
  if not has_old_report() { panic("the sweep wasn't refused") }
  check_status(staff)

  ballast.clear()
  deadline = Clock.monotonic() + 30s
  while has_old_report() {
    if Clock.monotonic() > deadline { panic("the old report was never freed") }
    wait(200ms)
  }

  check_status(staff)
}

fn main() {
  tasks.set_process_memory_limit(memory_limit)
  port = settings.port("PORT") else panic("PORT isn't set")
  socket = net.listen_udp("127.0.0.1", port)
  with Shared = state.new(window) {
    tasks.cancel_when(
      () => {
        wait(200ms)
        check_sweeps(net.connect("127.0.0.1", port))
      },
      () => {
        _ = listener.serve(
          "127.0.0.1",
          port,
          desk.options,
          _ => {},
          connection => desk.handle_connection(edit connection, 10),
          desk.send_goodbye,
          background: () => intake.collect(socket),
        )
      },
    )
  }
}
