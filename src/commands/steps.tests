// Controllers that hold their greens in whole steps.
import server/scenarios
import ../corridor { Corridor }
import ../parts { road }
import ../signal { Seconds, Signal }
import ../timetable { Period }
import ./corridors { one_light, stepped_a, with_timetable }
import ./tool { printed, run_on, with_tool }

test "a bus that needs 1 s crosses at once, and costs the cross street a step" with scenarios {
  input = one_light([(14, 1), (15, 3)])
  with_tool(() => {
    expect run_on(input, "forecast - --equip A") == printed("""
      Equipping A saves 22.50 s on the mean journey.

      Signal  Stop chance  Equipped  Mean wait  Equipped
      A             75.0%      0.0%    22.50 s    0.00 s

      Journey       Today  Equipped
      Mean        52.25 s   29.75 s
      Fastest        29 s      29 s
      Median         60 s      30 s
      95% within     60 s      30 s
      Slowest        60 s      30 s

      Signal  Green held  Cross green  If on time  At worst  Minimum
      A            75.0%         26 s        22 s      14 s     10 s
      """)
  })
}

test "a bus that needs exactly one step costs the cross street just that step" with scenarios {
  input = one_light([(10, 1), (18, 1)])
  with_tool(() => {
    expect run_on(input, "forecast - --equip A") == printed("""
      Equipping A saves 13.50 s on the mean journey.

      Signal  Stop chance  Equipped  Mean wait  Equipped
      A             50.0%      0.0%    13.50 s    0.00 s

      Journey       Today  Equipped
      Mean        42.50 s   29.00 s
      Fastest        25 s      25 s
      Median         25 s      25 s
      95% within     60 s      33 s
      Slowest        60 s      33 s

      Signal  Green held  Cross green  If on time  At worst  Minimum
      A            50.0%         26 s        22 s      14 s     10 s
      """)
  })
}

test "a bus that needs a step and a second costs the cross street two steps" with scenarios {
  input = one_light([(10, 2), (19, 1), (35, 1)])
  with_tool(() => {
    expect run_on(input, "forecast - --equip A") == printed("""
      Equipping A saves 6.50 s on the mean journey.

      Signal  Stop chance  Equipped  Mean wait  Equipped
      A             50.0%     25.0%     9.00 s    2.50 s

      Journey       Today  Equipped
      Mean        42.50 s   36.00 s
      Fastest        25 s      25 s
      Median         25 s      25 s
      95% within     60 s      60 s
      Slowest        60 s      60 s

      Signal  Green held  Cross green  If on time  At worst  Minimum
      A            25.0%         26 s        18 s      14 s     10 s
      """)
  })
}

test "no command counts on a hold whose last step doesn't fit" with scenarios {
  // The bus needs 9 s, which is within the team's limit, but three steps aren't.
  input = one_light([(23, 1)], Signal { ..stepped_a, max_extension: 10 })
  with_tool(() => {
    expect run_on(input, "plan - -n 1").stdout.lines()[0]
      == "Equipping up to 1 junction from the candidates saves no time."
    expect run_on(input, "forecast - -e A").stdout.lines().last()
      == "A             0.0%         26 s        26 s      18 s     10 s"
    expect run_on(input, "arrivals - -e A").stdout.lines().last() == "end,,60,1.000000000,1,1"
  })
}

test "At worst is the longest hold in whole steps, which may be none" with scenarios {
  // A can spare 10 s, B 7 s and C 12 s.
  a = Signal { ..stepped_a, max_extension: 10 }
  b = Signal { ..stepped_a, name: "B", offset: 40, cross_min_green: 19, extension_step: 3 }
  c = Signal { ..stepped_a, name: "C", offset: 40, extension_step: 13 }
  route = one_light([(10, 1), (16, 3)], a).route + [road(20), :signal(b), road(5), :signal(c)]
  input = Corridor { departure: 0, route }
  with_tool(() => {
    expect run_on(input, "forecast - -e A -e B -e C") == printed("""
      Equipping A + B + C saves 36.75 s on the mean journey.

      Signal  Stop chance  Equipped  Mean wait  Equipped
      A             75.0%      0.0%    21.75 s    0.00 s
      B             75.0%      0.0%    15.00 s    0.00 s
      C              0.0%      0.0%     0.00 s    0.00 s

      Journey       Today  Equipped
      Mean        91.25 s   54.50 s
      Fastest        50 s      50 s
      Median        105 s      56 s
      95% within    105 s      56 s
      Slowest       105 s      56 s

      Signal  Green held  Cross green  If on time  At worst  Minimum
      A            75.0%         26 s        22 s      18 s     10 s
      B             0.0%         26 s        26 s      20 s     19 s
      C             0.0%         26 s        26 s      26 s     10 s
      """)
  })
}

// The two lights, with more to spare and these steps. The bus's longer delay is `delay` seconds.
fn two_stepped_lights(delay: Seconds, step_at_a: Int, step_at_b: Int) -> Corridor {
  b = Signal {
    name: "B",
    cycle: 60,
    offset: 25,
    green: 25,
    cross_green: 31,
    cross_min_green: 11,
    max_extension: 15,
    extension_step: step_at_b,
  }

  to_a = one_light([(10, 1), (delay, 3)], Signal { ..stepped_a, extension_step: step_at_a })
  Corridor { ..to_a, candidates: ["A", "B"], route: to_a.route + [road(20), :signal(b)] }
}

test "a step of 1, or one at a signal that isn't equipped, changes nothing" with scenarios {
  with_tool(() => {
    expect run_on(two_stepped_lights(17, 1, 5), "forecast - --equip A") == printed("""
      Equipping A saves 0.00 s on the mean journey.

      Signal  Stop chance  Equipped  Mean wait  Equipped
      A             75.0%      0.0%    21.00 s    0.00 s
      B             75.0%     75.0%     3.75 s   24.75 s

      Journey       Today  Equipped
      Mean        75.00 s   75.00 s
      Fastest        45 s      45 s
      Median         85 s      85 s
      95% within     85 s      85 s
      Slowest        85 s      85 s

      Signal  Green held  Cross green  If on time  At worst  Minimum
      A            75.0%         26 s        23 s      14 s     10 s
      """)
  })
}

test "each signal holds a timetable's buses in its own steps" with scenarios {
  input = with_timetable(two_stepped_lights(16, 3, 5), [
    Period { name: "Peak", first: 0, last: 200, interval: 61, riders: 1200 },
    Period { name: "Night", first: 600, last: 600, riders: 40 },
  ])

  with_tool(() => {
    expect run_on(input, "plan - -n 2") == printed("""
      Best choice of up to 2 junctions  Junctions  Mean saving
      A + B                                     2      24.41 s

      Equipping A + B saves 24.41 s on the mean journey.

      Signal  Stop chance  Equipped  Mean wait  Equipped
      A             75.0%      0.0%    20.66 s    0.00 s
      B             75.0%      0.0%     3.75 s    0.00 s

      Journey       Today  Equipped
      Mean        73.91 s   49.50 s
      Fastest        45 s      45 s
      Median         83 s      51 s
      95% within     85 s      51 s
      Slowest        85 s      51 s

      Signal  Green held  Cross green  If on time  At worst  Minimum
      A            75.0%         26 s        20 s      14 s     10 s
      B            75.0%         31 s        26 s      16 s     11 s

      Period   Departures  Riders    Today  Equipped   Saving  Rider time saved
      Peak              4    1200  73.88 s   49.50 s  24.38 s            8.13 h
      Night             1      40  75.00 s   49.50 s  25.50 s            0.28 h
      Overall           5    1240  73.91 s   49.50 s  24.41 s            8.41 h
      """)
    expect run_on(input, "arrivals - -e A -e B --period Night") == printed("""
      point,name,second,chance,ways,out_of
      signal,A,625,0.250000000,1,4
      signal,A,631,0.750000000,3,4
      signal,B,645,0.250000000,1,4
      signal,B,651,0.750000000,3,4
      end,,645,0.250000000,1,4
      end,,651,0.750000000,3,4
      """)
  })
}
