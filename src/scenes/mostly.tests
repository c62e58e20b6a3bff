// The `mostly` line, which blames a part of a group, in `why` and in `surge`.
import server/scenarios
import ./helpers { Crowd, answer_to, list_in, send_crowds, send_periods }

with scenarios

// 600 viewers who never stall, everywhere but on north and e2.
fn healthy() -> List<Crowd> {
  ["north e1", "south e1", "south e2"].flat_map(place => {
    ["laptop 720p", "laptop 1080p", "tv 720p", "tv 1080p"].map(player => {
      Crowd { size: 50, place, player }
    })
  })
}

fn why_beside_healthy(crowds: [Crowd], options: Str = "") -> Text {
  answer_to("why", options, () => send_crowds(healthy() + crowds))
}

fn surge_beside_healthy(earlier: [Crowd], recent: [Crowd]) -> Text {
  answer_to("surge 2", () => send_periods(healthy() + earlier, healthy() + recent))
}

// 100 viewers on north and e2. Those who aren't on TVs are on laptops.
fn tvs_and_laptops(tvs: Int, tv_stalled: F64, laptop_stalled: F64) -> List<Crowd> {
  [
    Crowd { size: tvs, place: "north e2", player: "tv 720p", stalled: tv_stalled },
    Crowd { size: 100 - tvs, place: "north e2", player: "laptop 720p", stalled: laptop_stalled },
  ]
}

// The lines between the only group's comparison and the rest.
fn added_lines(answer: Str) -> Text {
  lines = list_in(answer)
  expect lines[0].starts_with("1. network=north server=e2: ")
  expect lines[1].starts_with("   compared with: ")
  lines[2..].join("\n")
}

const mostly_tv = "   mostly device=tv: 60 viewers, stalled 240 of 600 s (40.0%)"

test "when only a group's TVs freeze, staff are told so" {
  expect why_beside_healthy(tvs_and_laptops(60, 4.0, 0.0)) == """
    last 300s: 700 viewers, 60 affected, stalled 240 of 7000 s (3.4%)
    1. network=north server=e2: 100 viewers, 60 affected, stalled 240 of 1000 s (24.0%)
       compared with: 600 viewers, 0 affected, stalled 0 of 6000 s (0.0%)
       mostly device=tv: 60 viewers, stalled 240 of 600 s (40.0%)
    rest: 600 viewers, 0 affected, stalled 0 of 6000 s (0.0%)
    end

    """
}

test "a part is blamed right up to each of its three limits" {
  (tvs, tv_stalled, laptop_stalled, line) = each(
    (60, 3.0, 1.0, "   mostly device=tv: 60 viewers, stalled 180 of 600 s (30.0%)"),
    (60, 2.999, 1.0, ""),
    (80, 4.0, 0.0, "   mostly device=tv: 80 viewers, stalled 320 of 800 s (40.0%)"),
    (81, 4.0, 0.0, ""),
    (25, 6.001, 2.0, "   mostly device=tv: 25 viewers, stalled 150.025 of 250 s (60.0%)"),
    (25, 6.0, 2.0, ""),
  )
  expect added_lines(why_beside_healthy(tvs_and_laptops(tvs, tv_stalled, laptop_stalled))) == line
}

test "of two parts that qualify, the worse is blamed, or on a tie the first in the alphabet" {
  laptops = Crowd { size: 40, place: "north e2" }
  sharp_tvs = Crowd { size: 40, place: "north e2", player: "tv 1080p", stalled: 6.0 }
  other_tvs = Crowd { size: 20, place: "north e2", player: "tv 720p", stalled: 3.0 }
  expect added_lines(why_beside_healthy([sharp_tvs, other_tvs, laptops]))
    == "   mostly quality=1080p: 40 viewers, stalled 240 of 400 s (60.0%)"
  all_tvs = Crowd { ..sharp_tvs, size: 60, stalled: 4.0 }
  expect added_lines(why_beside_healthy([all_tvs, laptops])) == mostly_tv
}

test "a part has none of the time that an earlier group took" {
  phones = ["north e1", "north e2", "south e1", "south e2"].map(place => {
    Crowd { size: 100, place, player: "phone 720p", stalled: 9.0 }
  })

  answer = why_beside_healthy(tvs_and_laptops(60, 4.0, 0.0) + phones)
  expect list_in(answer) == [
    "1. device=phone: 400 viewers, 400 affected, stalled 3600 of 4000 s (90.0%)",
    "   compared with: 700 viewers, 60 affected, stalled 240 of 7000 s (3.4%)",
    "2. network=north server=e2: 100 viewers, 60 affected, stalled 240 of 1000 s (24.0%)",
    "   compared with: 600 viewers, 0 affected, stalled 0 of 6000 s (0.0%)",
    mostly_tv,
  ]
}

test "a part needs the minimum audience that's set" {
  (minimum, line) = each((60, mostly_tv), (61, ""))
  answer = why_beside_healthy(tvs_and_laptops(60, 4.0, 0.0), "--min-audience {minimum}")
  expect added_lines(answer) == line
}

test "surge's part goes by the starting quality" {
  fine = Crowd { size: 40, place: "north e2" }
  starting = Crowd { name: "dropped", size: 60, place: "north e2", player: "laptop 1080p" }
  dropped = Crowd { ..starting, player: "laptop 360p", stalled: 4.0 }
  expect list_in(surge_beside_healthy([starting, fine], [dropped, fine])) == [
    "1. network=north server=e2: 100 viewers, 60 affected, stalled 240 of 1000 s (24.0%)",
    "   compared with: 600 viewers, 0 affected, stalled 0 of 6000 s (0.0%)",
    "   mostly quality=1080p: 60 viewers, stalled 240 of 600 s (40.0%)",
    "   earlier: 100 viewers, stalled 0 of 1000 s (0.0%): worse",
  ]
}

test "an earlier group's part is about the earlier time" {
  earlier = tvs_and_laptops(60, 4.0, 0.0)
  recent = tvs_and_laptops(60, 0.0, 0.0)
  expect list_in(surge_beside_healthy(earlier, recent)) == [
    "1. earlier network=north server=e2: 100 viewers, 60 affected, stalled 240 of 1000 s (24.0%)",
    "   compared with: 600 viewers, 0 affected, stalled 0 of 6000 s (0.0%)",
    mostly_tv,
    "   since: 100 viewers, stalled 0 of 1000 s (0.0%): better",
  ]
}
