// Which reports count, and for how long.
import server/scenarios { wait }
import ./helpers { Crowd, ask, empty_why, lecture, send, send_crowds, with_server }

with scenarios

test "reports are counted, and broken datagrams do no harm" {
  with_server(() => {
    send("report ann 1 north edge-1 tv 720p 10 0 0")
    send([0xff, 0, 1])
    send("report {"x".repeat(5000)} 1 north edge-1 tv 720p 10 0 0")
    send("report ann 2 north edge-1 tv 720p 9 1 0")
    send("report ann 3 north edge-1 tv 480p 9 1 0")
    send("report ann 3 north edge-1 tv 480p 9 1 0")
    expect ask("status") == "streams=2 accepted=3 duplicate=1 malformed=2 no_room=0\n"
  })
}

test "a stream is forgotten once its last report has left the window" {
  with_server(() => {
    send("report ann 1 north edge-1 tv 720p 10 0 0")
    wait(290s)
    expect ask("status").starts_with("streams=1 ")
    wait(20s)
    expect ask("status").starts_with("streams=0 ")
  })
}

test "one sweep forgets every stream that has ended, however many batches that takes" {
  with_server("--window 10s", () => {
    for i in 0..100 { send("report v{i} 1 north edge-1 tv 720p 10 0 0") }
    wait(8s)
    for i in 0..7 { send("report v{i * 10} 2 north edge-1 tv 720p 10 0 0") }
    wait(7s)
    expect ask("status").starts_with("streams=7 ")
  })
}

const lecture_answer = """
  last 300s: 40 viewers, 10 affected, stalled 35 of 400 s (8.8%)
  1. network=north server=edge-2: 10 viewers, 10 affected, stalled 35 of 100 s (35.0%)
     compared with: 30 viewers, 0 affected, stalled 0 of 300 s (0.0%)
  rest: 30 viewers, 0 affected, stalled 0 of 300 s (0.0%)
  end

  """

test "staff are told who shares the stalls, until those leave the window" {
  with_server(() => {
    send_crowds(lecture)
    expect ask("why") == lecture_answer
    wait(5m)
    expect ask("why", desk: "later") == empty_why
  })
}

test "pauses and repeated datagrams change nothing in the answer" {
  with_server(() => {
    send_crowds(lecture)
    send_crowds(lecture)
    send("report stuck-0 2 north edge-2 laptop 720p 0 0 120")
    send("report idle 1 north edge-2 laptop 720p 0 0 10")
    expect ask("why") == lecture_answer
  })
}

test "players who count from 1 again after a reload keep their stalls" {
  set_time_limit(120s)
  reloading = Crowd { name: "reloading", size: 100, place: "north e2" }
  with_server(() => {
    for sequence in 1..=12 { send_crowds([Crowd { size: 100 }], sequence) }
    for stalled in [0.0, 8.0, 8.0] {
      for sequence in 1..=6 { send_crowds([Crowd { ..reloading, stalled }], sequence) }
    }

    expect ask("status").contains(" accepted=2400 duplicate=600 ")
    for times in ["10 0 0", "2 8 5", "2 8.0004 0"] {
      send("report reloading-0 1 north e2 laptop 720p {times}")
    }

    expect ask("status").contains(" accepted=2400 duplicate=603 ")
    expect ask("why") == """
      last 300s: 200 viewers, 100 affected, stalled 4800 of 24000 s (20.0%)
      1. server=e2: 100 viewers, 100 affected, stalled 4800 of 12000 s (40.0%)
         compared with: 100 viewers, 0 affected, stalled 0 of 12000 s (0.0%)
      rest: 100 viewers, 0 affected, stalled 0 of 12000 s (0.0%)
      end

      """
  })
}
