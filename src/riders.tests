import ./spread { listing }

test "a departure in two periods counts in both" {
  periods = [
    Period { name: "Express", first: 7, last: 7, riders: 20 },
    Period { name: "Local", first: 0, last: 7, interval: 7, riders: 40 },
  ]

  expect listing(start(periods)) == "0:40/120 7:80/120"
}

test "departures in the same phase add up, whatever their periods" {
  periods = [
    Period { name: "Early", first: 50, last: 60, interval: 10, riders: 2 },
    Period { name: "Late", first: 110, last: 110, riders: 3 },
  ]

  expect listing(start_phase(periods, 60)) == "0:2/10 50:8/10"
}
