// Green from second 10 to second 39 of each minute.
fn junction(cross_min_green: Seconds, max_extension: Seconds, step: PositiveSeconds = 1) -> Signal {
  Signal {
    name: "Calle 45",
    cycle: 60,
    offset: 10,
    green: 30,
    cross_green: 24,
    cross_min_green,
    max_extension,
    extension_step: step,
  }
}

test "a bus passes from the first second of green to the last" {
  expect junction(15, 5).crossing(each(10, 39, 70, 99), each(false, true)) == Crossing {}
}

test "a bus waits for the next green, even before the offset" {
  expect junction(15, 5).crossing(40, false) == Crossing { wait: 30 }
  expect junction(15, 5).crossing(69, false) == Crossing { wait: 1 }
  expect junction(15, 5).crossing(0, false) == Crossing { wait: 10 }
}

test "the green is held until the bus has crossed, up to the team's limit" {
  expect junction(15, 5).crossing(40, true) == Crossing { extension: 1 }
  expect junction(15, 5).crossing(44, true) == Crossing { extension: 5 }
  expect junction(15, 5).crossing(45, true) == Crossing { wait: 25 }
}

test "the cross street's minimum overrides the team's limit" {
  expect junction(21, 20).crossing(42, true) == Crossing { extension: 3 }
  expect junction(21, 20).crossing(43, true) == Crossing { wait: 27 }
  expect junction(24, 20).crossing(40, true) == Crossing { wait: 30 }
}

test "the green is held for the fewest whole steps that get the bus through" {
  light = junction(10, 12, step: 4)
  expect light.crossing(each(40..=43), true) == Crossing { extension: 4 }
  expect light.crossing(each(44..=47), true) == Crossing { extension: 8 }
  expect light.crossing(each(48..=51), true) == Crossing { extension: 12 }
  expect light.crossing(52, true) == Crossing { wait: 18 }
}

test "the step does nothing on the ordinary green, or at a junction that isn't equipped" {
  expect junction(10, 12, step: 4).crossing(39, true) == Crossing {}
  expect junction(10, 12, step: 4).crossing(40, false) == Crossing { wait: 30 }
}

test "the bus stops if its last step would pass the team's limit or the cross street's minimum" {
  // Each has room for 10 s, which is two steps and a half.
  light = each(junction(5, 10, step: 4), junction(14, 20, step: 4))
  expect light.crossing(47, true) == Crossing { extension: 8 }
  expect light.crossing(48, true) == Crossing { wait: 22 }
}

test "a junction with no room for one step never holds its green" {
  light = junction(14, Int.max_value(), step: each(11, 60, Int.max_value()))
  expect light.crossing(40, true) == Crossing { wait: 30 }
}
