import ./parts { light, road }
import ./spread { listing }

test "a journey is timed from its own bus's departure" {
  // Both of the early buses wait for the green at 60, and the late one finds it green.
  periods = [
    Period { name: "Early", first: 35, last: 50, interval: 15, riders: 1 },
    Period { name: "Late", first: 6000, last: 6000, riders: 3 },
  ]

  route = [light("A", 0, 30), road(5)]
  today = by_phase(periods, route, [])
  expect listing(today.overall) == "5:6/8 15:1/8 30:1/8"
  expect today.period_means.map(mean => mean.as_seconds()) == ["22.50 s", "5.00 s"]
  expect listing(by_phase(periods, route, ["A"]).overall) == "5:7/8 15:1/8"
}

test "buses in the same phase of the lights keep their own periods' riders and means" {
  // A bus that leaves 50 s into a minute waits 10 s, and one that leaves 10 s later doesn't wait.
  periods = [
    Period { name: "Early", first: 50, last: 60, interval: 10, riders: 2 },
    Period { name: "Late", first: 110, last: 230, interval: 60, riders: 3 },
  ]

  times = by_phase(periods, [light("A", 0, 30)], [])
  expect listing(times.overall) == "0:6/30 10:24/30"
  expect times.period_means.map(mean => mean.as_seconds()) == ["5.00 s", "10.00 s"]
}
