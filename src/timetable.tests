fn period(first: Seconds, last: Seconds, interval: PositiveSeconds, riders: Riders = 1) -> Period {
  Period { name: "Peak", first, last, interval, riders }
}

test "buses leave up to and including last, which needn't be a departure" {
  expect period(12, 200, 60).departures() == [12, 72, 132, 192]
  expect period(12, 192, 60).departures() == [12, 72, 132, 192]
  expect period(12, 191, 60).departures() == [12, 72, 132]
  expect period(7, 7, 1).departures() == [7]
}

test "a period may reach the very end of the clock" {
  end = Int.max_value()
  expect period(0, end, end).departures() == [0, end]
  expect period(1, end, end).departures() == [1]
  expect period(end - 1, end, 1).departures() == [end - 1, end]
}

test "a period's riders are shared equally, even in fractions" {
  // The buses carry 1/2, 10/3 and 5 riders.
  periods = [period(0, 1, 1, riders: 1), period(0, 2, 1, riders: 10), period(9, 9, 1, riders: 5)]
  expect weights(periods).map(weight => weight.decimal()) == ["3", "20", "30"]
}

test "many periods of one length don't make the weights grow" {
  expect weights(List.filled(1000, period(0, 6, 1, riders: 3)))[0] == Integer.from_int(3)
}
