// The lines in which `plan` names the candidates that can never hold their greens.
import server/scenarios { run_command }
import ../corridor { Corridor, Step }
import ../parts { light, minute_signal, road }
import ../signal { Signal }
import ../timetable { Period }
import ./corridors { caracas_day_json, one_light, stepped_a }
import ./tool { printed, run_on, with_tool }

test "plan says why it passes over a junction whose step is mistyped" with scenarios {
  input =
    caracas_day_json.replace(`"max_extension": 15`, `"max_extension": 15, "extension_step": 40`)

  with_tool(() => {
    expect run_command("plan - -n 2", input: input) == printed("""
      Calle 45 can never hold its green: it can spare 15 s, and its step is 40 s.

      Best choice of up to 2 junctions  Junctions  Mean saving
      Calle 63                                  1       1.69 s
      Calle 34 + Calle 63                       2       3.22 s

      Equipping Calle 34 + Calle 63 saves 3.22 s on the mean journey.

      Signal    Stop chance  Equipped  Mean wait  Equipped
      Calle 32        49.4%     49.4%    11.39 s   11.39 s
      Calle 34         6.9%      0.0%     3.12 s    0.00 s
      Calle 45        52.7%     55.2%    16.93 s   17.86 s
      Calle 53        38.6%     42.3%    10.93 s   11.49 s
      Calle 57         0.0%      0.0%     0.00 s    0.00 s
      Calle 63        18.5%     16.1%     3.25 s    1.65 s

      Journey        Today  Equipped
      Mean        431.33 s  428.11 s
      Fastest        352 s     352 s
      Median         428 s     424 s
      95% within     496 s     493 s
      Slowest        540 s     534 s

      Signal    Green held  Cross green  If on time  At worst  Minimum
      Calle 34        6.9%         40 s        34 s      34 s     34 s
      Calle 63        3.6%         54 s        42 s      42 s     35 s

      Period        Departures  Riders     Today  Equipped  Saving  Rider time saved
      Morning peak        3600   12000  431.69 s  427.94 s  3.76 s           12.53 h
      Midday               162   18000  430.69 s  428.42 s  2.27 s           11.37 h
      Evening peak        7200   20000  431.69 s  427.94 s  3.76 s           20.88 h
      Overall            10962   50000  431.33 s  428.11 s  3.22 s           44.79 h
      """)
  })
}

// A has nothing to spare, B has just one step, and C less than one. D isn't a candidate.
fn four_lights() -> Corridor {
  a = Signal { ..stepped_a, cross_min_green: 26, extension_step: 1 }
  b = Signal { ..stepped_a, name: "B", extension_step: 12 }
  c = Signal { ..stepped_a, name: "C", cross_min_green: 23 }
  d = Signal { ..stepped_a, name: "D", max_extension: 0, extension_step: 1 }
  route = one_light([(10, 1), (16, 3)], a).route
    + [road(5), :signal(b), road(5), :signal(c), road(5), :signal(d)]
  Corridor { departure: 0, candidates: ["C", "B", "A"], route }
}

test "plan lists the candidates that can never hold, in the route's order" with scenarios {
  with_tool(() => {
    expect run_on(four_lights(), "plan - -n 2") == printed("""
      A can never hold its green: it can spare 0 s, and its step is 1 s.
      C can never hold its green: it can spare 3 s, and its step is 4 s.

      Best choice of up to 2 junctions  Junctions  Mean saving
      B                                         1       1.25 s
      Equipping more of the candidates, up to 2, saves nothing further.

      Equipping B saves 1.25 s on the mean journey.

      Signal  Stop chance  Equipped  Mean wait  Equipped
      A             75.0%     75.0%    21.75 s   21.75 s
      B             25.0%      0.0%     7.50 s    0.00 s
      C              0.0%     25.0%     0.00 s    6.25 s
      D              0.0%      0.0%     0.00 s    0.00 s

      Journey       Today  Equipped
      Mean        73.75 s   72.50 s
      Fastest        70 s      65 s
      Median         75 s      75 s
      95% within     75 s      75 s
      Slowest        75 s      75 s

      Signal  Green held  Cross green  If on time  At worst  Minimum
      B            25.0%         26 s        14 s      14 s     10 s
      """)
  })
}

test "only plan names a candidate that can never hold, even if it saves no time" with scenarios {
  only_c = Corridor { ..four_lights(), candidates: ["C"] }
  with_tool(() => {
    today = run_on(four_lights(), "forecast -").stdout
    expect run_on(only_c, "plan - -n 1").stdout
      == "C can never hold its green: it can spare 3 s, and its step is 4 s.\n\n"
        + "Equipping up to 1 junction from the candidates saves no time.\n\n{today}"

    other = run_on(four_lights(), each("forecast -", "forecast - -e A", "arrivals - -e C"))
    expect other.exit_code == 0 and other.stderr == "" and not other.stdout.contains("never")
  })
}

test "a plan that saves nothing has its warning, and a period may be named Overall" with scenarios {
  period = Period { name: "Overall", first: 32, last: 92, interval: 60, riders: 50 }
  b = Signal { ..minute_signal("B", 25, 15), max_extension: 0 }
  route: List<Step> = [light("A", 0, 30), road(20), :signal(b)]
  input = Corridor { timetable: [period], candidates: ["A", "B"], route }
  with_tool(() => {
    expect run_on(input, "plan - -n 2") == printed("""
      B can never hold its green: it can spare 0 s, and its step is 1 s.

      Equipping up to 2 junctions from the candidates saves no time.

      Signal  Stop chance  Mean wait
      A            100.0%    28.00 s
      B            100.0%     5.00 s

      Journey       Today
      Mean        53.00 s
      Fastest        53 s
      Median         53 s
      95% within     53 s
      Slowest        53 s

      Period   Departures  Riders    Today
      Overall           2      50  53.00 s
      Overall           2      50  53.00 s
      """)
  })
}

test "a control character in a name is replaced in the warning and all through the plan"
    with scenarios {
  period = Period { name: "Pe\nak", first: 30, last: 33, riders: 400 }
  b = Signal { ..minute_signal("B\ny", 0, 45), extension_step: 6 }
  route: List<Step> = [light("A\u{1b}x", 0, 30), road(5), :signal(b)]
  input = Corridor { timetable: [period], candidates: ["A\u{1b}x", "B\ny"], route }
  with_tool(() => {
    expect run_on(input, "plan - -n 1") == printed("""
      B\u{fffd}y can never hold its green: it can spare 5 s, and its step is 6 s.

      Best choice of up to 1 junction  Junctions  Mean saving
      A\u{fffd}x                                      1      28.50 s

      Equipping A\u{fffd}x saves 28.50 s on the mean journey.

      Signal  Stop chance  Equipped  Mean wait  Equipped
      A\u{fffd}x          100.0%      0.0%    28.50 s    0.00 s
      B\u{fffd}y            0.0%      0.0%     0.00 s    0.00 s

      Journey       Today  Equipped
      Mean        33.50 s    5.00 s
      Fastest        32 s       5 s
      Median         33 s       5 s
      95% within     35 s       5 s
      Slowest        35 s       5 s

      Signal  Green held  Cross green  If on time  At worst  Minimum
      A\u{fffd}x         100.0%         25 s        21 s      15 s      5 s

      Period   Departures  Riders    Today  Equipped   Saving  Rider time saved
      Pe\u{fffd}ak             4     400  33.50 s    5.00 s  28.50 s            3.17 h
      Overall           4     400  33.50 s    5.00 s  28.50 s            3.17 h
      """)
  })
}
