// Floods built servers that have little memory, and checks that each refuses reports, stays within
// its limit and recovers.
import exec
import net
import settings
import streams
import tasks

const batch_size = 50        // few enough datagrams for the system to buffer
const max_streams = 100_000  // far more than fit in memory, and fewer than the limit of streams
const memory_limit: Literal = "24M"
const memory_limit_bytes = 24 << 20

// The test's side of a server: a member of staff, and all of the players.
type Clients {
  desk: net.Conn,
  players: net.Socket,
  lines: streams.LineReader = streams.LineReader.new(1024),
  sent: Int = 0,
}

// Returns the first line of the reply.
fn Clients.ask(edit self, command: Str) -> Text {
  @desk.add("{command}\n")
  if not @desk.next_line(edit @lines) { panic("the server hung up") }
  @lines.line().utf8_lossy()
}

fn count_in(status: Str, name: Str) -> Int {
  counts = status.words().filter_map(word => word.strip_prefix("{name}=")?.to_int())
  counts.first() else panic("no {name} in {status}")
}

// Waits until every report has been either accepted or refused, and returns the status.
fn Clients.status(edit self) -> Text {
  deadline = Clock.monotonic() + 30s
  loop {
    status = @ask("status")
    if count_in(status, "accepted") + count_in(status, "no_room") == @sent { return status }
    if Clock.monotonic() > deadline { panic("of {@sent} reports, some weren't counted: {status}") }
  }
}

fn Clients.report(edit self, name: Str, watched: Str = "10") {
  datagram = "report {name} {@sent} {name} {name} {name} {name} {watched} 0 0"
  if Udp.write(@players, datagram) is not :sent { panic("a report wasn't sent") }

  @sent += 1
  if @sent % batch_size == 0 { _ = @status() }
}

data Flood { name_size: Int, reports_per_stream: Int }

// Sends new streams until a report is refused.
fn Clients.fill_memory(edit self, flood: Flood) {
  for id in 0..max_streams {
    for _ in 0..flood.reports_per_stream { @report("{id}".pad_start(flood.name_size, '0')) }
    if id % batch_size == 0 and count_in(@status(), "no_room") > 0 { return }
  }

  panic("no report was refused")
}

// In a container, going over the limit even for a moment gets the server killed.
fn stop_and_check_peak(server: exec.Child) {
  _ = Exec.signal(server, :term, false)
  _ = tasks.limit_waits(10s, () => Exec.wait_without_reaping(server))
  :ok(_, _, some(peak)) = Exec.resource_usage(server) else panic("the server's peak isn't known")
  if peak > memory_limit_bytes { panic("the server used {peak >> 10} KB") }
  if exec.wait_for_end(server) is not :exited(0) { panic("the server didn't stop cleanly") }
}

// Servers run side by side, and each `number` has a port of its own.
fn with_server<E>(number: Int, scenario: fn(edit Clients) fails E) {
  program = Env.get("PROGRAM") else panic("PROGRAM isn't set")
  first_port = settings.port("PORT") else panic("PORT isn't set")
  port = net.Port.of(first_port.number() + number) else panic("PORT is too high")
  address = "127.0.0.1:{port}"
  command = exec.any_program(program, ["--reports", address, "--staff", address, "--window", "15s"])
  start = exec.Start {
    output: :pipe,
    error: :inherit,
    settings: [exec.EnvVar { name: "STET_MEMORY", value: "{memory_limit}" }],
  }

  :started(server) = exec.start(command, start) else panic("the server didn't start")
  if Exec.stream(server, :output)?.next() is none { panic("the server didn't start") }

  :ok(players) = Udp.connect("127.0.0.1", port) else panic("there's no socket for the players")
  var clients = Clients { desk: net.connect("127.0.0.1", port), players }
  scenario(edit clients)
  stop_and_check_peak(server)
}

fn check_recovery(edit clients: Clients, flood: Flood) {
  clients.fill_memory(flood)

  // There's no room for a copy of the audience either.
  for command in ["why", "surge 5"] {
    reply = clients.ask(command)
    if reply != "error: not enough memory, try again later" { panic("a wrong refusal: {reply}") }
  }

  deadline = Clock.monotonic() + 60s
  while count_in(clients.status(), "streams") > 0 {
    if Clock.monotonic() > deadline { panic("the flood was never forgotten") }
    _ = tasks.sleep(200ms)
  }

  clients.report("ann")
  _ = clients.status()
  answer = clients.ask("why")
  if answer != "last 15s: 1 viewer, 0 affected, stalled 0 of 10 s (0.0%)" {
    panic("a wrong answer: {answer}")
  }
}

// An audience's early reports leave the window ten seconds before any stream ends.
fn check_room_from_old_reports(edit clients: Clients) {
  audience = 500
  for at in 0..audience * 200 { clients.report("v{at % audience}") }
  _ = tasks.sleep(10s)
  first_end = Clock.monotonic() + 15s
  for viewer in 0..audience { clients.report("v{viewer}") }
  clients.fill_memory(Flood { name_size: 64, reports_per_stream: 1 })

  wanted = count_in(clients.status(), "accepted") + 2 * audience
  while count_in(clients.status(), "accepted") < wanted {
    _ = tasks.sleep(200ms)
    if Clock.monotonic() > first_end { panic("there was no room until whole streams ended") }
    for _ in 0..audience { clients.report("late{clients.sent}") }
  }
}

// An audience that's too busy to fit has all of its streams shortened while memory is full.
fn check_steady_overload(edit clients: Clients) {
  start = Clock.monotonic()
  for round in 1..=1000 {
    for viewer in 0..1000 { clients.report("v{viewer}", watched: "0.025") }
    _ = tasks.sleep(start + 25ms * round - Clock.monotonic())
  }

  answer = clients.ask("why")
  if not answer.starts_with("last 15s: 1000 viewers, ") { panic("a wrong answer: {answer}") }
}

type Trial = flood(Flood) | old_reports | steady_overload

// The floods fill the memory mostly with names, with streams and with reports.
const trials: List<Trial> = [
  :flood(Flood { name_size: 64, reports_per_stream: 1 }),
  :flood(Flood { name_size: 5, reports_per_stream: 1 }),
  :flood(Flood { name_size: 5, reports_per_stream: 10 }),
  :old_reports,
  :steady_overload,
]

fn main() {
  tasks.each_index(trials.size, at => with_server(at, clients => {
    match trials[at] {
      :flood(flood) => check_recovery(edit clients, flood)
      :old_reports => check_room_from_old_reports(edit clients)
      :steady_overload => check_steady_overload(edit clients)
    }
  }))
}
