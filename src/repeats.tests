import ./parts { minute_signal, road }
import ./signal { Signal }

// A route with a light for each of these cycles.
fn lights(cycles: [PositiveSeconds]) -> List<Step> {
  signal = minute_signal("A", 0, 30)
  cycles.flat_map(cycle => [road(7), :signal(Signal { ..signal, cycle })])
}

test "the lights repeat after the least common multiple of their cycles" {
  expect common_cycle(lights([90, 100, 120, 90])) == 1800
  expect common_cycle(lights([1 << 62, 64, 1 << 61])) == 1 << 62
  expect common_cycle([road(7)]) == 1
}

test "lights may never repeat before the clock ends" {
  expect common_cycle(lights([Int.max_value(), 60, 60])) is none
  expect phase(Int.max_value(), none) == Int.max_value()
}
