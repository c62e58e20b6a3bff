import ./samples { stream }
import ./viewers { Viewer }

expect [0, 5, 50, 1000, 1250, 10_000].map(ms => seconds(ms)).join(" ") == "0 0.005 0.05 1 1.25 10"

fn answer_for(viewers: [Viewer]) -> Text { write(explain.explain(viewers, 10), 5m) }

test "an outage that hits everyone isn't passed over in silence" {
  expect answer_for(List.filled(40, Viewer { streams: [stream("north e1 tv 720p", 7, 3)] })) == """
    last 300s: 40 viewers, 40 affected, stalled 120 of 400 s (30.0%)
    rest: 40 viewers, 40 affected, stalled 120 of 400 s (30.0%)
    note: no group that's large enough stands out in the rest
    end

    """
}

test "staff are told when the list is full, even if the rest is large and mostly healthy" {
  viewers = List.filled_by(2000, i => Viewer {
    streams: [
      if i < 120 { stream("n{i % 6} e1 tv 720p", 5, 5) } else { stream("ok e1 tv 720p", 10, 0) },
    ],
  })

  expect answer_for(viewers)
    .ends_with("the list is full, so other groups may be affected too\nend\n")
}

test "a campus that has a server to itself isn't blamed without naming the server too" {
  viewers = List.filled(20, Viewer { streams: [stream("annex e2 tv 720p", 5, 5)] })
    + List.filled(80, Viewer { streams: [stream("north e1 tv 720p", 10, 0)] })
  expect answer_for(viewers) == """
    last 300s: 100 viewers, 20 affected, stalled 100 of 1000 s (10.0%)
    1. network=annex: 20 viewers, 20 affected, stalled 100 of 200 s (50.0%)
       compared with: 80 viewers, 0 affected, stalled 0 of 800 s (0.0%)
       can't be told apart from: server=e2
    rest: 80 viewers, 0 affected, stalled 0 of 800 s (0.0%)
    end

    """
}
