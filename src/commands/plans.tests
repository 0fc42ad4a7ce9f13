// What `plan` recommends, for one departure and for a timetable.
import server/scenarios { run_command }
import ../corridor { Corridor, Step }
import ../parts { light, road, stop }
import ../timetable { Period }
import ./corridors {
  caracas, caracas_day_json, caracas_json, night, peak, peak_and_night, two_lights, with_timetable,
}
import ./tool { printed, run_on, with_tool }

test "plan finds two junctions that only help together" with scenarios {
  with_tool(() => {
    expect run_command("plan in.json --junctions 2") == printed("""
      Best choice of up to 2 junctions  Junctions  Mean saving
      A + B                                     2      24.75 s

      Equipping A + B saves 24.75 s on the mean journey.

      Signal  Stop chance  Equipped  Mean wait  Equipped
      A             75.0%      0.0%    21.00 s    0.00 s
      B             75.0%      0.0%     3.75 s    0.00 s

      Journey       Today  Equipped
      Mean        75.00 s   50.25 s
      Fastest        45 s      45 s
      Median         85 s      52 s
      95% within     85 s      52 s
      Slowest        85 s      52 s

      Signal  Green held  Cross green  If on time  At worst  Minimum
      A            75.0%         24 s        21 s      18 s     18 s
      B            75.0%         29 s        26 s      19 s     15 s
      """)
  })
}

test "plan gives each choice its own saving, and the forecast of the last" with scenarios {
  with_tool(() => {
    best = run_command("forecast - -e 'Calle 34' -e 'Calle 32'", input: caracas_json).stdout
    expect best.starts_with("Equipping Calle 32 + Calle 34 saves 6.83 s on the mean journey.\n")
    expect run_command("plan - --junctions 3", input: caracas_json) == printed("""
      Best choice of up to 3 junctions  Junctions  Mean saving
      Calle 34                                  1       6.24 s
      Calle 32 + Calle 34                       2       6.83 s
      Equipping more of the candidates, up to 3, saves nothing further.

      {best.trim_end()}
      """)
    expect run_command("plan - --junctions 2", input: caracas_json) == printed("""
      Best choice of up to 2 junctions  Junctions  Mean saving
      Calle 34                                  1       6.24 s
      Calle 32 + Calle 34                       2       6.83 s

      {best.trim_end()}
      """)
  })
}

test "plan uses all of its budget and no more, and only on candidates" with scenarios {
  // The bus reaches each light just after it turns red, unless it has waited at an earlier one. So
  // it waits once, at the first that isn't equipped, and each has a shorter red than the last.
  route: List<Step> = [
    light("A", 30, 10),
    light("B", 20, 20),
    light("C", 10, 30),
    light("D", 0, 40),
  ]
  input = Corridor { departure: 40, route, candidates: ["C", "B", "A"] }
  with_tool(() => {
    expect run_on(input, "plan - -n 4").stdout.lines()[..5] == [
      "Best choice of up to 4 junctions  Junctions  Mean saving",
      "A                                         1      10.00 s",
      "A + B                                     2      20.00 s",
      "A + B + C                                 3      30.00 s",
      "Equipping more of the candidates, up to 4, saves nothing further.",
    ]
    expect run_on(input, "plan - -n 2").stdout.lines()[4]
      == "Equipping A + B saves 20.00 s on the mean journey."

    // A forecast isn't limited to the candidates.
    expect run_on(input, "forecast - -e A -e B -e C -e D").stdout.lines()[0]
      == "Equipping A + B + C + D saves 50.00 s on the mean journey."
  })
}

test "plan says when equipment would be wasted" with scenarios {
  with_tool(() => {
    today = run_command("forecast in.json").stdout
    expect run_command("plan in.json -n 1").stdout
      == "Equipping up to 1 junction from the candidates saves no time.\n\n{today}"
    expect run_command("plan in.json -n 3").stdout.lines()[2]
      == "Equipping more of the candidates, up to 3, saves nothing further."
  })
}

test "plan makes one choice for all the periods, by their riders" with scenarios {
  with_tool(() => {
    expect run_on(peak_and_night(), "plan - -n 1") == printed("""
      Best choice of up to 1 junction  Junctions  Mean saving
      B                                        1      25.20 s

      Equipping B saves 25.20 s on the mean journey.

      Signal  Stop chance  Equipped  Mean wait  Equipped
      A             10.0%     10.0%     2.80 s    2.80 s
      B             90.0%      0.0%    25.20 s    0.00 s

      Journey       Today  Equipped
      Mean        58.00 s   32.80 s
      Fastest        58 s      30 s
      Median         58 s      30 s
      95% within     58 s      58 s
      Slowest        58 s      58 s

      Signal  Green held  Cross green  If on time  At worst  Minimum
      B            90.0%         24 s        21 s      18 s     18 s

      Period   Departures  Riders    Today  Equipped   Saving  Rider time saved
      Peak              4     900  58.00 s   30.00 s  28.00 s            7.00 h
      Night             1     100  58.00 s   58.00 s   0.00 s            0.00 h
      Overall           5    1000  58.00 s   32.80 s  25.20 s            7.00 h
      """)

    busy_night = with_timetable(peak_and_night(), [peak, Period { ..night, riders: 9000 }])
    expect run_on(busy_night, "plan - -n 1").stdout.lines()[3]
      == "Equipping A saves 9.09 s on the mean journey."
  })
}

const readme: Str = embed "../../README.md"

test "the README shows the whole of its example's plan" with scenarios {
  with_tool(() => {
    plan = run_command("plan - --junctions 2", input: caracas_day_json).stdout
    shown = plan.lines().map(line => if line.is_empty() { "" } else { "    {line}" })
    expect readme.contains("prints this:\n\n{shown.join("\n")}\n\n")
  })
}

test "an hour of starts on the Caracas route needs other junctions than one start" with scenarios {
  hour = Period { name: "Morning peak", first: 25200, last: 28799, riders: 12000 }
  with_tool(() => {
    expect run_on(with_timetable(caracas(), [hour]), "plan - -n 2") == printed("""
      Best choice of up to 2 junctions  Junctions  Mean saving
      Calle 45                                  1       2.89 s
      Calle 45 + Calle 63                       2       6.34 s

      Equipping Calle 45 + Calle 63 saves 6.34 s on the mean journey.

      Signal    Stop chance  Equipped  Mean wait  Equipped
      Calle 32        50.0%     50.0%    11.50 s   11.50 s
      Calle 34         6.7%      6.7%     3.03 s    3.03 s
      Calle 45        55.0%     46.4%    16.87 s   11.70 s
      Calle 53        40.1%     35.5%    11.25 s   11.31 s
      Calle 57         0.0%      0.0%     0.00 s    0.00 s
      Calle 63        18.8%     15.9%     3.31 s    2.09 s

      Journey        Today  Equipped
      Mean        431.69 s  425.35 s
      Fastest        352 s     352 s
      Median         429 s     423 s
      95% within     498 s     494 s
      Slowest        540 s     534 s

      Signal    Green held  Cross green  If on time  At worst  Minimum
      Calle 45        8.6%         57 s        42 s      42 s     40 s
      Calle 63        6.0%         54 s        42 s      42 s     35 s

      Period        Departures  Riders     Today  Equipped  Saving  Rider time saved
      Morning peak        3600   12000  431.69 s  425.35 s  6.34 s           21.13 h
      Overall             3600   12000  431.69 s  425.35 s  6.34 s           21.13 h
      """)
  })
}

test "a plan that saves a timetable nothing shows only today's periods" with scenarios {
  input = with_timetable(two_lights(), [Period { name: "Dawn", first: 0, last: 0, riders: 8 }])
  with_tool(() => {
    expect run_on(input, "plan - -n 1").stdout
      == run_command("plan in.json -n 1").stdout
        + "\nPeriod   Departures  Riders    Today\n"
        + "Dawn              1       8  75.00 s\n"
        + "Overall           1       8  75.00 s\n"
  })
}

test "plan's best pair needn't include its best single junction" with scenarios {
  lights = [light("A", 0, 30), road(20), light("B", 25, 25), road(10), light("C", 0, 30)]
  route: List<Step> = [stop([(31, 1), (33, 3)])] + lights
  input = Corridor { departure: 0, candidates: ["A", "B", "C"], route }
  with_tool(() => {
    expect run_on(input, "plan - --junctions 3") == printed("""
      Best choice of up to 3 junctions  Junctions  Mean saving
      C                                         1      25.00 s
      A + B                                     2      57.50 s
      Equipping more of the candidates, up to 3, saves nothing further.

      Equipping A + B saves 57.50 s on the mean journey.

      Signal  Stop chance  Equipped  Mean wait  Equipped
      A            100.0%      0.0%    27.50 s    0.00 s
      B            100.0%      0.0%     5.00 s    0.00 s
      C            100.0%      0.0%    25.00 s    0.00 s

      Journey        Today  Equipped
      Mean        120.00 s   62.50 s
      Fastest        120 s      61 s
      Median         120 s      63 s
      95% within     120 s      63 s
      Slowest        120 s      63 s

      Signal  Green held  Cross green  If on time  At worst  Minimum
      A           100.0%         25 s        21 s      15 s      5 s
      B           100.0%         30 s        26 s      20 s      5 s
      """)
  })
}

test "plan settles a tie by the route's order, and not the candidates'" with scenarios {
  route: List<Step> = [light("A", 35, 30), road(10), light("B", 7, 33), road(5), light("C", 10, 10)]
  input = Corridor { departure: 10, candidates: ["B", "A"], route }
  with_tool(() => {
    expect run_on(input, "plan - -n 1") == printed("""
      Best choice of up to 1 junction  Junctions  Mean saving
      A                                        1       2.00 s

      Equipping A saves 2.00 s on the mean journey.

      Signal  Stop chance  Equipped  Mean wait  Equipped
      A            100.0%      0.0%    25.00 s    0.00 s
      B            100.0%      0.0%    22.00 s    0.00 s
      C              0.0%    100.0%     0.00 s   45.00 s

      Journey       Today  Equipped
      Mean        62.00 s   60.00 s
      Fastest        62 s      60 s
      Median         62 s      60 s
      95% within     62 s      60 s
      Slowest        62 s      60 s

      Signal  Green held  Cross green  If on time  At worst  Minimum
      A           100.0%         25 s        19 s      15 s      5 s
      """)
  })
}

test "plan recommends a saving that's too small to print" with scenarios {
  dawn = Period { name: "Dawn", first: 0, last: 120, interval: 60, riders: 40 }
  route: List<Step> = [stop([(10, 99999), (32, 1)]), light("A", 0, 30), road(5), light("B", 30, 20)]
  input = Corridor { timetable: [dawn], candidates: ["A"], route }
  with_tool(() => {
    expect run_on(input, "plan - -n 1") == printed("""
      Best choice of up to 1 junction  Junctions  Mean saving
      A                                        1      <0.01 s

      Equipping A saves <0.01 s on the mean journey.

      Signal  Stop chance  Equipped  Mean wait  Equipped
      A             <0.1%      0.0%    <0.01 s    0.00 s
      B            100.0%    >99.9%    15.00 s   15.00 s

      Journey       Today  Equipped
      Mean        30.00 s   30.00 s
      Fastest        30 s      30 s
      Median         30 s      30 s
      95% within     30 s      30 s
      Slowest        90 s      37 s

      Signal  Green held  Cross green  If on time  At worst  Minimum
      A            <0.1%         25 s        22 s      15 s      5 s

      Period   Departures  Riders    Today  Equipped   Saving  Rider time saved
      Dawn              3      40  30.00 s   30.00 s  <0.01 s           <0.01 h
      Overall           3      40  30.00 s   30.00 s  <0.01 s           <0.01 h
      """)
  })
}
