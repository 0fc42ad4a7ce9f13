// Green from second 10 to second 39 of each minute.
fn junction(cross_min_green: Seconds, max_extension: Seconds) -> Signal {
  Signal {
    name: "Calle 45",
    cycle: 60,
    offset: 10,
    green: 30,
    cross_green: 24,
    cross_min_green,
    max_extension,
  }
}

test "a bus passes from the first second of green to the last" {
  expect junction(15, 5).crossing(each(10, 39, 70, 99), each(false, true)) == Crossing {}
}

test "a bus waits for the next green, even before the offset" {
  expect junction(15, 5).crossing(40, false) == Crossing { wait: 30 }
  expect junction(15, 5).crossing(69, false) == Crossing { wait: 1 }
  expect junction(15, 5).crossing(0, false) == Crossing { wait: 10 }
}

test "the green is held until the bus has crossed, up to the team's limit" {
  expect junction(15, 5).crossing(40, true) == Crossing { extension: 1 }
  expect junction(15, 5).crossing(44, true) == Crossing { extension: 5 }
  expect junction(15, 5).crossing(45, true) == Crossing { wait: 25 }
}

test "the cross street's minimum overrides the team's limit" {
  expect junction(21, 20).crossing(42, true) == Crossing { extension: 3 }
  expect junction(21, 20).crossing(43, true) == Crossing { wait: 27 }
  expect junction(24, 20).crossing(40, true) == Crossing { wait: 30 }
}
