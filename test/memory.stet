// Floods a built server that has little memory, and checks that it refuses reports, stays within
// its limit and recovers.
import exec
import net
import settings
import streams
import tasks

const batch_size = 50        // few enough datagrams for the system to buffer
const max_reports = 100_000  // far more than fit in memory, and fewer than the limit of streams
const memory_limit: Literal = "24M"
const memory_limit_bytes = 24 << 20

type Desk { connection: net.Conn, lines: streams.LineReader = streams.LineReader.new(1024) }

// Returns the first line of the reply.
fn Desk.ask(edit self, command: Str) -> Text {
  @connection.add("{command}\n")
  if not @connection.next_line(edit @lines) { panic("the server hung up") }
  @lines.line().utf8_lossy()
}

fn count_in(status: Str, name: Str) -> Int {
  counts = status.words().filter_map(word => word.strip_prefix("{name}=")?.to_int())
  counts.first() else panic("no {name} in {status}")
}

// Waits until every report has been either accepted or refused, and returns the status.
fn Desk.wait_for_reports(edit self, sent: Int) -> Text {
  deadline = Clock.monotonic() + 30s
  loop {
    status = @ask("status")
    if count_in(status, "accepted") + count_in(status, "no_room") == sent { return status }
    if Clock.monotonic() > deadline { panic("of {sent} reports, some weren't counted: {status}") }
  }
}

// Every name is new, and as long as it can be.
fn send_report(socket: net.Socket, id: Int) {
  name = id.zero_pad(64)
  if Udp.write(socket, "report {name} 1 {name} {name} {name} {name} 10 0 0") is not :sent {
    panic("a report wasn't sent")
  }
}

// In a container, going over the limit even for a moment gets the server killed.
fn stop_and_check_peak(server: exec.Child) {
  _ = Exec.signal(server, :term, false)
  _ = tasks.limit_waits(10s, () => Exec.wait_without_reaping(server))
  :ok(_, _, some(peak)) = Exec.resource_usage(server) else panic("the server's peak isn't known")
  if peak > memory_limit_bytes { panic("the server used {peak >> 10} KB") }
  if exec.wait_for_end(server) is not :exited(0) { panic("the server didn't stop cleanly") }
}

fn main() {
  program = Env.get("PROGRAM") else panic("PROGRAM isn't set")
  port = settings.port("PORT") else panic("PORT isn't set")
  address = "127.0.0.1:{port}"
  command = exec.any_program(program, ["--reports", address, "--staff", address, "--window", "10s"])
  start = exec.Start {
    output: :pipe,
    error: :inherit,
    settings: [exec.EnvVar { name: "STET_MEMORY", value: "{memory_limit}" }],
  }

  :started(server) = exec.start(command, start) else panic("the server didn't start")
  if Exec.stream(server, :output)?.next() is none { panic("the server didn't start") }

  :ok(players) = Udp.connect("127.0.0.1", port) else panic("there's no socket for the players")
  var desk = Desk { connection: net.connect("127.0.0.1", port) }, sent = 0
  while count_in(desk.wait_for_reports(sent), "no_room") == 0 {
    if sent >= max_reports { panic("no report was refused") }
    for id in sent..sent + batch_size { send_report(players, id) }
    sent += batch_size
  }

  // There's no room for a copy of the audience either.
  refusal = desk.ask("why")
  if refusal != "error: not enough memory, try again later" { panic("a wrong refusal: {refusal}") }

  deadline = Clock.monotonic() + 60s
  while count_in(desk.ask("status"), "streams") > 0 {
    if Clock.monotonic() > deadline { panic("the flood was never forgotten") }
    _ = tasks.sleep(200ms)
  }

  send_report(players, sent)
  _ = desk.wait_for_reports(sent + 1)
  answer = desk.ask("why")
  if answer != "last 10s: 1 viewer, 0 affected, stalled 0 of 10 s (0.0%)" {
    panic("a wrong answer: {answer}")
  }

  stop_and_check_peak(server)
}
