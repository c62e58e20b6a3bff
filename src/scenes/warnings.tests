// The warnings of dropped and malformed reports, and the order of an answer's notes.
import server/scenarios { wait }
import ./helpers {
  Crowd, answer_to, ask, send, send_crowds, send_together, send_while_memory_is_short, with_server,
}

with scenarios

const dropped_note = "note: reports were dropped for lack of room, so viewers may be missing\n"

test "the answer warns of a dropped report for one window" {
  set_time_limit(120s)
  with_server("--window 10s", () => {
    send_together(List.filled_by(4001, i => "report ann {i} north e1 laptop 720p 0.001 0 0".bytes))
    dropped_by = Clock.monotonic()
    counts = "1 viewer, 0 affected, stalled 0 of 4 s (0.0%)"
    expect ask("why") == "last 10s: {counts}\nrest: {counts}\n{dropped_note}end\n"
    wait(dropped_by + 10s - Clock.monotonic())
    expect ask("why") == "last 10s: no viewers\nrest: no viewers\nend\n"
    expect ask("status").ends_with(" no_room=1\n")
  })
}

type Arrival = nothing | report | repeat | garbage | report_without_memory | garbage_without_memory
type Arrivals = List<Arrival> where it.size <= 16

// One arrives each second. Whatever the reason for a drop, `status` says when there was one.
test "an answer warns exactly when a report was dropped within the window" (arrivals: Arrivals) {
  with_server("--window 3s", () => {
    start = Clock.monotonic()
    var counts: List<Text> = List.filled(3, "no_room=0\n")
    for second, arrival in arrivals + [:nothing, :nothing, :nothing] {
      wait(start + 1s * second - Clock.monotonic())
      datagram = "report v{second} 1 north e1 laptop 720p 1 0 0"
      match arrival {
        :nothing => {}
        :report => send(datagram)
        :repeat => for _ in 0..2 { send(datagram) }
        :garbage => send("hello")
        :report_without_memory => send_while_memory_is_short(datagram)
        :garbage_without_memory => send_while_memory_is_short("hello")
      }

      counts.push(ask("status").cut_last(' ').1 else panic("no counts"))
      was_dropped = counts[second + 3] != counts[second]
      expect ask("why").ends_with("{dropped_note}end\n") == was_dropped
    }
  })
}

const malformed_note = "note: some reports were malformed, so viewers may be missing\n"

test "staff are warned for one window when a campus's reports are refused" {
  with_server("--window 3s", () => {
    send_crowds([
      Crowd { size: 100 },
      Crowd { name: "z", size: 100, place: "Zürich e1", stalled: 5.0 },
    ])
    counts = "100 viewers, 0 affected, stalled 0 of 1000 s (0.0%)"
    expect ask("why") == "last 3s: {counts}\nrest: {counts}\n{malformed_note}end\n"
    expect ask("surge 1").ends_with("{malformed_note}end\n")
    wait(4s)
    expect not ask("why").contains("note") and not ask("surge 1").contains("note")
    expect ask("status").ends_with(" accepted=100 duplicate=0 malformed=100 no_room=0\n")
  })
}

fn is_warned_of(datagram: [u8]) -> Bool {
  answer = answer_to(each("why", "surge"), () => {
    send_together([datagram], pause: 10ms)
    expect ask("status").contains(" malformed=1 ")
  })

  answer.ends_with("{malformed_note}end\n")
}

test "a malformed datagram whose first word is report brings the warning" {
  expect is_warned_of(each("report ann 1 north e1 laptop 720p 0,5 0 0", "report", " \treport\n"))
}

test "a report that isn't UTF-8 brings the warning" {
  expect is_warned_of(concat(["report ann 1 Z", [0xfc], "rich e1 laptop 720p 5 5 0"]))
}

test "other datagrams bring no warning" {
  expect not is_warned_of(each("hello", "reports 1 2", "", "Report", "a report", "report\0"))
}

// `garbled` puts any bytes in place of one of a report's nine fields, and `stray` puts them in a
// datagram that isn't a report.
type Field = Int where 1 <= it <= 9
type Delivery = nothing | good | garbled(Field, List<u8>) | stray(List<u8>)
type Deliveries = List<(Delivery, Bool)> where it.size <= 10

fn datagram_for(delivery: Delivery, sequence: Int) -> List<u8>? {
  var words = "report ann {sequence} north e1 tv 720p 1 0 0".words().map(word => copy word.bytes)
  match delivery {
    :nothing => return none
    :good => {}
    :garbled(field, bytes) => words[field] = bytes
    :stray(bytes) => words[0] = concat(["x", bytes])
  }

  words.join(" ".bytes)
}

// One arrives each second, perhaps while memory is short. `status` says which were refused.
test "an answer warns exactly when a player's report was refused within the window" (
  deliveries: Deliveries,
) {
  with_server("--window 3s", () => {
    start = Clock.monotonic()
    var count = "malformed=0", last_refused = -3
    for second, (delivery, is_short) in deliveries + List.filled(3, (Delivery.nothing, false)) {
      wait(start + 1s * second - Clock.monotonic())
      if datagram_for(delivery, second) is some(datagram) {
        if is_short { send_while_memory_is_short(datagram) } else { send(datagram) }
      }

      status = ask("status")
      malformed =
        status.words().first_where(word => word.starts_with("malformed=")) else panic("no count")
      if malformed != count and delivery is not :stray(_) { last_refused = second }
      count = malformed
      for command in ["why", "surge 1"] {
        expect ask(command).ends_with("{malformed_note}end\n") == (second - last_refused < 3)
      }
    }
  })
}

test "a left-out viewer's malformed report still brings the warning" {
  with_server(() => {
    for sequence in 1..=3 { send("report x {sequence} north e1 laptop 720p 600 0 0") }
    send("report x 4")
    expect ask("why") == """
      last 300s: no viewers
      rest: no viewers
      note: left out 1 viewer with impossible times
      note: some reports were malformed, so viewers may be missing
      end

      """
  })
}

test "the notes are about the rest, then those left out, then dropped and malformed reports" {
  with_server(() => {
    send("report ann 1 north e1 laptop 720p 6 4 0")
    for i in 0..6 {
      send("report broken{i % 2} {i} north e1 laptop 720p 0 600 0")
    }

    send("report cy 1")
    send_while_memory_is_short("report bob 1 north e1 laptop 720p 0 10 0")
    expect ask("why") == """
      last 300s: 1 viewer, 1 affected, stalled 4 of 10 s (40.0%)
      rest: 1 viewer, 1 affected, stalled 4 of 10 s (40.0%)
      note: no group that's large enough stands out in the rest
      note: left out 2 viewers with impossible times
      note: reports were dropped for lack of room, so viewers may be missing
      note: some reports were malformed, so viewers may be missing
      end

      """
  })
}

test "surge has why's notes, in the same order" {
  with_server(() => {
    send("report ann 1 north e1 laptop 720p 6 4 0")
    for i in 0..3 { send("report broken {i} north e1 laptop 720p 0 600 0") }
    send("report cy 1")
    send_while_memory_is_short("report bob 1 north e1 laptop 720p 0 10 0")
    expect ask("surge") == """
      last 60s: 1 viewer, 1 affected, stalled 4 of 10 s (40.0%)
         earlier: no viewers: can't tell
      rest: 1 viewer, 1 affected, stalled 4 of 10 s (40.0%)
         earlier: no viewers: can't tell
      note: no group that's large enough stands out in the rest
      note: left out 1 viewer with impossible times
      note: reports were dropped for lack of room, so viewers may be missing
      note: some reports were malformed, so viewers may be missing
      end

      """
  })
}
