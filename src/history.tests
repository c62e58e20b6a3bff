import ./samples { stream }
import ./viewers { leave_out_impossible }

// The times are watched seconds.
fn split(words: Str, first_report: Int, earlier: Int, recent: Int) -> SplitStream {
  SplitStream {
    attributes: stream(words, 0s, 0s).attributes,
    recent: Playtime { watched_ms: recent * 1000 },
    earlier: Playtime { watched_ms: earlier * 1000 },
    first_report,
  }
}

test "all of a viewer's time is under their starting quality, and the rest is as reported" {
  history = History {
    streams: [
      split("south e2 pc 360p", first_report: 8, earlier: 3, recent: 4),
      split("north e1 tv 720p", first_report: 5, earlier: 7, recent: 0),
      split("north e1 tv 480p", first_report: 9, earlier: 0, recent: 6),
    ],
  }

  expect history.during(:earlier).streams
    == [stream("south e2 pc 720p", 3s, 0s), stream("north e1 tv 720p", 7s, 0s)]
  expect history.during(:recent).streams
    == [stream("south e2 pc 720p", 4s, 0s), stream("north e1 tv 720p", 6s, 0s)]
}

test "the limit on a viewer's time is for both periods and all of their streams together" {
  at_limit = History { streams: [split("north e1 tv 720p", 0, earlier: 600, recent: 600)] }
  over = History { streams: at_limit.streams + [split("north e1 tv 360p", 1, 0, recent: 1)] }
  var histories: List<History> = [over, at_limit]
  expect leave_out_impossible(edit histories, 5m) == 1
  expect histories == [at_limit]
}
