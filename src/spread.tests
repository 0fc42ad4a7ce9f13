import ./parts { road, stop }
import ./signal { Signal }

// Each second and its chance, earliest first, as in "4:1/4 9:3/4".
pub fn listing(spread: Spread) -> Text {
  spread.seconds().map(second => "{second}:{spread.ways[second]}/{spread.out_of}").join(" ")
}

test "the delays of two stops add up" {
  marly = stop([(10, 3), (20, 1)])
  spread = Spread.certain(0).after(marly, []).after(road(5), [])
  expect listing(spread.after(marly, [])) == "25:9/16 35:6/16 45:1/16"
}

test "a delay may be out of order, repeated or impossible" {
  spread = Spread.certain(0).after(stop([(9, 1), (99, 0), (4, 1), (9, 2)]), [])
  expect listing(spread) == "4:1/4 9:3/4"
}

test "a red light gathers the buses that an extension doesn't let through" {
  light = Step.signal(Signal {
    name: "A",
    cycle: 60,
    offset: 0,
    green: 30,
    cross_green: 25,
    cross_min_green: 20,
    max_extension: 10,
  })

  arrivals = Spread.certain(0).after(stop([(29, 1), (34, 2), (35, 3), (60, 4)]), [])
  expect listing(arrivals.after(light, ["B"])) == "29:1/10 60:9/10"
  expect listing(arrivals.after(light, ["A"])) == "29:1/10 34:2/10 60:7/10"
}

test "odds stay exact far beyond 64 bits" {
  rare = stop([(0, Int.max_value()), (1, 1)])
  spread = Spread.certain(0).after(rare, []).after(rare, []).after(rare, [])
  expect spread.out_of == Integer.from_int(2).pow(189)
  expect spread.ways[3] == Integer.from_int(1)
}

test "reducing a spread takes out just the factor that all its ways share" {
  spread = Spread.certain(0).after(stop([(4, 6), (9, 12), (5, 9)]), [])
  expect listing(spread.reduced()) == "4:2/9 5:3/9 9:4/9"
}

test "a mean, a chance and a percentile weigh each second by its ways" {
  spread = Spread.certain(0).after(stop([(30, 1), (10, 2), (20, 1)]), [])
  expect spread.mean(second => second).as_seconds() == "17.50 s"
  expect spread.chance(second => second > 10).as_percent() == "50.0%"
  expect [0, 50, 51, 75, 76, 100].map(percent => spread.percentile(percent))
    == [10, 10, 20, 20, 30, 30]
}
