import ./spread { listing }

test "a departure in two periods counts in both" {
  periods = [
    Period { name: "Express", first: 7, last: 7, riders: 20 },
    Period { name: "Local", first: 0, last: 7, interval: 7, riders: 40 },
  ]

  expect listing(start(periods)) == "0:40/120 7:80/120"
}
