// What the scenes share. A scene runs the real main on a simulated network and clock.
import net
import runtime
import tasks
import server/scenarios { udp_connect_to, wait, write_bytes }
import ../main

pub const addresses = "--reports 127.0.0.1:9000 --staff 127.0.0.1:8090"

pub fn with_server(options: Str = "", scenario: fn()) {
  words = "{addresses} {options}"
  scenarios.run(main.main, settings: words.words().list(), () => {
    udp_connect_to("player", 9000)
    scenario()
  })
}

// Sends a datagram, to which the server must never reply.
pub fn send(datagram: [u8], player: Str = "player") {
  expect write_bytes(player, datagram, 10ms).bytes().is_empty()
}

pub fn send_while_memory_is_short(datagram: [u8]) {
  runtime.simulate_memory_shortage(true)
  send(datagram)
  runtime.simulate_memory_shortage(false)
}

// `send`'s waits for a reply would add up to more than a short window or span, so this listens for
// one only while it pauses. With no pause, the datagrams arrive in the same tick of the clock.
pub fn send_together(datagrams: [List<u8>], pause: Duration? = 100us) {
  :ok(socket) = Udp.connect("127.0.0.1", 9000) else panic("there's no socket for the players")
  for datagram in datagrams {
    expect Udp.write(socket, datagram) is :sent
    if pause is some(time) {
      var reply = List<u8>()
      expect tasks.limit_waits(time, () => Udp.receive(socket, edit reply, 65_535)) is :timed_out
    }
  }
}

// Viewers who each send the same report of 10 s. `place` is their network and their server, and
// `player` is their device and their quality. A crowd with no name is named after those, and crowds
// with the same name are the same viewers.
pub data Crowd {
  name: Text? = none,
  size: Int,
  place: Text = "north e1",
  player: Text = "laptop 720p",
  stalled: F64 = 0.0,
  is_paused: Bool = false,
}

fn Crowd.reports(self, sequence: Int) -> List<List<u8>> {
  attributes = "{@place} {@player}"
  name = @name else attributes.replace(" ", "-")
  played = "{(10.0 - @stalled).to_fixed(3)} {@stalled.to_fixed(3)} 0"
  times = if @is_paused { "0 0 10" } else { played }
  List.filled_by(@size, i => "report {name}-{i} {sequence} {attributes} {times}".bytes)
}

pub fn send_crowds(crowds: [Crowd], sequence: Int = 1) {
  send_together(crowds.flat_map(crowd => crowd.reports(sequence)))
}

// The recent reports start `gap` after the earlier ones do.
pub fn send_periods(earlier: [Crowd], recent: [Crowd], gap: Duration = 3s) {
  start = Clock.monotonic()
  send_crowds(earlier, sequence: 1)
  wait(start + gap - Clock.monotonic())
  send_crowds(recent, sequence: 2)
}

// 40 viewers on two campuses and two servers. The ten on north and edge-2 are stalling.
pub const lecture: List<Crowd> = [
  Crowd { size: 10, place: "north edge-1" },
  Crowd { size: 10, place: "south edge-1" },
  Crowd { name: "stuck", size: 10, place: "north edge-2", stalled: 3.5 },
  Crowd { size: 10, place: "south edge-2" },
]

// So many of these have a brief stall that only the third look can find a half-frozen campus.
pub const usual_crowd: List<Crowd> = [
  Crowd { size: 600 },
  Crowd { name: "brief", size: 400, stalled: 0.4 },
]

pub fn ask(command: Str, desk: Str = "desk") -> Text {
  write_bytes(desk, "{command}\n", 1s).bytes().utf8_lossy()
}

// What a fresh server answers, once `players` has sent it their reports.
pub fn answer_to(command: Str, options: Str = "", players: fn()) -> Text {
  var answer = ""
  with_server(options, () => {
    players()
    answer = ask(command)
  })

  answer
}

// The lines of either command's answer, from its first group up to the rest.
pub fn list_in(answer: Str) -> List<Text> {
  lines = answer.cut_text("rest: ").0.lines()
  is_surge = lines.get(1) is some(second) and second.starts_with("   earlier: ")
  lines[if is_surge { 2 } else { 1 }..].map(line => Text(line))
}

pub const empty_why = "last 300s: no viewers\nrest: no viewers\nend\n"

pub const empty_surge = """
  last 60s: no viewers
     earlier: no viewers: can't tell
  rest: no viewers
     earlier: no viewers: can't tell
  end

  """
