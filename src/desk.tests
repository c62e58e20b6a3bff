// An answer takes no simulated time, so these tests stand in for a slow one by holding the turn in
// the queue. They serve the desk themselves, since main's slots are out of a test's reach.
import sim
import tasks
import server/scenarios { wait, write_bytes }
import ./report { Playtime, Report }
import ./scenes/helpers { empty_surge, empty_why }
import ./state

with scenarios

fn serve_with_turn_taken(
  time: Duration,
  max_connections: Int? = none,
  reports: [Report] = [],
) -> u8 {
  with Shared = state.new(5m) {
    now = Clock.monotonic()
    for one in reports {
      _ = shared_state.change(Shared, (state, _) => state.record(one, now))
    }

    _ = listener.serve(
      "127.0.0.1",
      scenarios.port,
      listener.Options { ..options, max_connections },
      _ => {},
      connection => handle_connection(edit connection, 10),
      send_goodbye,
      background: () => {
        _ = slots.run_when_free(answer_queue, () => 1, 1s, () => tasks.sleep(time))
        _ = tasks.sleep(forever)
      },
    )
  }

  0
}

// Returns what the server replies within `time`.
fn say(text: Str, time: Duration, desk: Str = "desk") -> Text {
  write_bytes(desk, text, time).bytes().utf8_lossy()
}

test "staff wait for their turn at why, and status doesn't" {
  scenarios.run(
    () => serve_with_turn_taken(19s),
    () => {
      expect say("why\n", 17s) == ""
      expect say("status\n", 1s, desk: "other").starts_with("streams=0 ")
      expect say("", 3s) == empty_why
    },
  )
}

test "one who has waited 20 s for a turn is told to try again, and can" {
  scenarios.run(
    () => serve_with_turn_taken(30s),
    () => {
      expect say("why\n", 19.9s) == ""
      expect say("", 200ms) == "error: busy, try again\n"
      wait(10s)
      expect say("why\n", 1s) == empty_why
    },
  )
}

test "an earlier reply isn't held back while why waits" {
  scenarios.run(
    () => serve_with_turn_taken(10s),
    () => {
      expect say("status\nwhy\n", 1s) == "streams=0 accepted=0 duplicate=0 malformed=0 no_room=0\n"
      expect say("", 10s) == empty_why
    },
  )
}

test "surge waits for the same turn as why, but not to refuse a bad span" {
  scenarios.run(
    () => serve_with_turn_taken(30s),
    () => {
      expect say("surge 0\n", 10ms) == span_error
      expect say("surge\n", 19.9s) == ""
      expect say("", 200ms) == "error: busy, try again\n"
      expect say("surge\n", 9s) == ""
      expect say("", 2s) == empty_surge
    },
  )
}

test "one connection too many is told why it's refused" {
  scenarios.run(
    () => serve_with_turn_taken(0s, max_connections: 1),
    () => {
      expect say("why\n", 1s) == empty_why
      expect say("why\n", 10s, desk: "other") == "error: too many connections\n"
      expect say("why\n", 1s) == empty_why
    },
  )
}

test "a search that panics gets an error and no answer, and the next one is answered" {
  // No datagram can hold these times, which overflow when the search adds them up.
  usual = report.parse("report ann 1 north e1 tv 720p 10 0 0") else panic("a bad report")
  huge = Report { ..usual, sequence: 2, time: Playtime { watched_ms: Size.largest() } }
  (command, empty) = each(("why\n", empty_why), ("surge\n", empty_surge))
  sim.allow_panics(1)
  scenarios.run(
    () => serve_with_turn_taken(0s, reports: [usual, huge]),
    () => {
      wait(290s)
      expect say(command, 1s) == "error: the search failed\n"
      wait(10s)
      expect say(command, 1s) == empty
    },
  )
}
