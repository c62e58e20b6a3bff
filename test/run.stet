// Fills the built server to its limit of streams over real sockets, and checks its answers.
import exec
import net
import settings
import streams
import tasks

const viewer_count = 100_000  // Each has two streams.
const batch_size = 100        // few enough datagrams for the system to buffer

type Desk { connection: net.Conn, lines: streams.LineReader = streams.LineReader.new(1024) }

fn Desk.read_line(edit self) -> Text {
  if not @connection.next_line(edit @lines) { panic("the server hung up") }
  @lines.line().utf8_lossy()
}

fn Desk.status(edit self) -> Text {
  @connection.add("status\n")
  @read_line()
}

fn Desk.wait_for_status(edit self, wanted: Str) {
  deadline = Clock.monotonic() + 30s
  while not @status().contains(wanted) {
    if Clock.monotonic() > deadline { panic("the status never had {wanted}") }
  }
}

// Returns the answer's lines, apart from what each group is compared with.
fn Desk.ask(edit self, command: Str) -> List<Text> {
  @connection.add("{command}\n")
  var answer = List<Text>()
  loop {
    line = @read_line()
    if line.starts_with("error") { panic("{command} was refused: {line}") }
    if line == "end" { return answer }
    if not line.starts_with("   compared with") { answer.push(line) }
  }
}

fn send(socket: net.Socket, datagram: Str) {
  if Udp.write(socket, datagram) is not :sent { panic("a report wasn't sent") }
}

// Five campuses have trouble with one server, each to its own degree. Only the worst two still do
// in the second round of reports. The fifth has all of its stalls at 720p.
fn report(viewer: Int, quality: Str, round: Int = 1) -> Text {
  network = viewer % 50
  server = viewer / 50 % 10
  usual = if server == 3 and network < (if round == 1 { 5 } else { 2 }) { 9 - network } else { 0 }
  stalled = if network == 4 { 2 * usual * Int(quality == "720p") } else { usual }
  "report v{viewer} {round} n{network} s{server} d{viewer % 7} {quality} {10 - stalled} {stalled} 0"
}

fn expected_answer() -> List<Text> {
  [
    "last 3600s: 100000 viewers, 1000 affected, stalled 14000 of 2000000 s (0.7%)",
    "1. network=n0 server=s3: 200 viewers, 200 affected, stalled 3600 of 4000 s (90.0%)",
    "2. network=n1 server=s3: 200 viewers, 200 affected, stalled 3200 of 4000 s (80.0%)",
    "3. network=n2 server=s3: 200 viewers, 200 affected, stalled 2800 of 4000 s (70.0%)",
    "4. network=n3 server=s3: 200 viewers, 200 affected, stalled 2400 of 4000 s (60.0%)",
    "5. network=n4 server=s3: 200 viewers, 200 affected, stalled 2000 of 4000 s (50.0%)",
    "   mostly quality=720p: 200 viewers, stalled 2000 of 2000 s (100.0%)",
    "rest: 99000 viewers, 0 affected, stalled 0 of 1980000 s (0.0%)",
    "note: reports were dropped for lack of room, so viewers may be missing",
  ]
}

fn expected_surge(span: Int) -> List<Text> {
  [
    "last {span}s: 100000 viewers, 400 affected, stalled 6800 of 2000000 s (0.3%)",
    "   earlier: 100000 viewers, stalled 14000 of 2000000 s (0.7%): steady",
    "1. network=n0 server=s3: 200 viewers, 200 affected, stalled 3600 of 4000 s (90.0%)",
    "   earlier: 200 viewers, stalled 3600 of 4000 s (90.0%): steady",
    "2. network=n1 server=s3: 200 viewers, 200 affected, stalled 3200 of 4000 s (80.0%)",
    "   earlier: 200 viewers, stalled 3200 of 4000 s (80.0%): steady",
    "3. earlier network=n2 server=s3: 200 viewers, 200 affected, stalled 2800 of 4000 s (70.0%)",
    "   since: 200 viewers, stalled 0 of 4000 s (0.0%): better",
    "4. earlier network=n3 server=s3: 200 viewers, 200 affected, stalled 2400 of 4000 s (60.0%)",
    "   since: 200 viewers, stalled 0 of 4000 s (0.0%): better",
    "5. earlier network=n4 server=s3: 200 viewers, 200 affected, stalled 2000 of 4000 s (50.0%)",
    "   since: 200 viewers, stalled 0 of 4000 s (0.0%): better",
    "rest: 99000 viewers, 0 affected, stalled 0 of 1980000 s (0.0%)",
    "   earlier: 99000 viewers, stalled 0 of 1980000 s (0.0%): steady",
    "note: reports were dropped for lack of room, so viewers may be missing",
  ]
}

// Sends a report for each of the 200,000 streams.
fn send_round(players: net.Socket, edit desk: Desk, round: Int) {
  for at in 0..viewer_count * 2 {
    send(players, report(at / 2, if at % 2 == 0 { "720p" } else { "480p" }, round))
    sent = (round - 1) * viewer_count * 2 + at + 1
    if sent % batch_size == 0 { desk.wait_for_status(" accepted={sent} ") }
  }
}

// Every stream gets time in both periods. The span ends in the silence between the two rounds, two
// or three seconds before the second.
fn check_surge(players: net.Socket, edit desk: Desk) {
  _ = tasks.sleep(4s)
  start = Clock.monotonic()
  send_round(players, edit desk, 2)
  span = (Clock.monotonic() - start).seconds() + 3
  answer = desk.ask("surge {span}")
  if answer != expected_surge(span) { panic("a wrong surge: {answer}") }
}

fn main() {
  program = Env.get("PROGRAM") else panic("PROGRAM isn't set")
  port = settings.port("PORT") else panic("PORT isn't set")
  address = "127.0.0.1:{port}"
  command = exec.any_program(program, ["--reports", address, "--staff", address, "--window", "1h"])
  :started(server) = exec.start(command, exec.Start { output: :pipe, error: :inherit })
    else panic("the server didn't start")
  if Exec.stream(server, :output)?.next() is none { panic("the server didn't start") }

  :ok(players) = Udp.connect("127.0.0.1", port) else panic("there's no socket for the players")
  var desk = Desk { connection: net.connect("127.0.0.1", port) }
  send_round(players, edit desk, 1)
  send(players, report(viewer_count, "720p"))
  send(players, "x".repeat(9000))
  desk.wait_for_status("streams=200000 accepted=200000 duplicate=0 malformed=1 no_room=1")

  answer = desk.ask("why")
  if answer != expected_answer() { panic("a wrong answer: {answer}") }

  check_surge(players, edit desk)

  // A viewer who is already known is still heard when the server is full.
  send(players, "report v0 3 n0 s0 d0 720p 10 0 0")
  desk.wait_for_status(" accepted=400001 ")
  if exec.stop(server, :term, 10s) is not :exited(0) { panic("the server didn't stop cleanly") }
}
