// Answers for some of a timetable's periods, with `--period`.
import server/scenarios
import ../corridor { Corridor, Step }
import ../parts { minute_signal, road, stop }
import ../signal { Signal }
import ../timetable { Period, Timetable }
import ./corridors { peak_and_night, two_lights, with_timetable }
import ./tool { printed, run_on, with_tool }

test "plan can answer for one part of the day" with scenarios {
  with_tool(() => {
    expect run_on(peak_and_night(), "plan - -n 2 --period Night") == printed("""
      Best choice of up to 2 junctions  Junctions  Mean saving
      A                                         1      10.00 s
      Equipping more of the candidates, up to 2, saves nothing further.

      Equipping A saves 10.00 s on the mean journey.

      Signal  Stop chance  Equipped  Mean wait  Equipped
      A            100.0%      0.0%    28.00 s    0.00 s
      B              0.0%    100.0%     0.00 s   18.00 s

      Journey       Today  Equipped
      Mean        58.00 s   48.00 s
      Fastest        58 s      48 s
      Median         58 s      48 s
      95% within     58 s      48 s
      Slowest        58 s      48 s

      Signal  Green held  Cross green  If on time  At worst  Minimum
      A           100.0%         24 s        21 s      18 s     18 s

      Period   Departures  Riders    Today  Equipped   Saving  Rider time saved
      Night             1     100  58.00 s   48.00 s  10.00 s            0.28 h
      Overall           1     100  58.00 s   48.00 s  10.00 s            0.28 h
      """)
  })
}

test "each command answers as if the file had only the chosen periods" with scenarios {
  dawn = Period { name: "Dawn", first: 0, last: 9, riders: 3 }
  noon = Period { name: "Noon", first: 5, last: 50, interval: 7, riders: 50 }
  dusk = Period { name: "Dusk", first: 70, last: 72, riders: 8 }
  whole = with_timetable(two_lights(), [dawn, noon, dusk])
  command = each("plan - -n 2", "forecast -", "forecast - -e B", "arrivals - -e A")
  with_tool(() => {
    expected = run_on(with_timetable(two_lights(), [dawn, dusk]), command)
    expect expected.exit_code == 0
    expect run_on(whole, "{command} --period Dusk --period Dawn") == expected
  })
}

test "the chosen periods keep the file's order, on lights that never repeat" with scenarios {
  // Each light is red for 30 s. The cycles are primes, whose product is beyond 64 bits.
  var route: List<Step> = [stop([(0, 1), (7, 2)])]
  for (name, cycle, offset) in [
    ("A", 100003, 50),
    ("B", 100019, 75),
    ("C", 100043, 100),
    ("D", 100049, 125),
  ] {
    route += [
      road(10),
      :signal(Signal { ..minute_signal(name, offset, 30), cycle, green: cycle - 30 }),
    ]
  }

  periods: Timetable = [
    Period { name: "Early", first: 0, last: 40, interval: 4, riders: 300 },
    Period { name: "Noon", first: 20, last: 25, riders: 70 },
    Period { name: "Late", first: 100010, last: 100030, interval: 5, riders: 90 },
  ]

  input = Corridor { timetable: periods, route }
  with_tool(() => {
    expect run_on(input, "forecast - -e C -e A --period Late --period Early") == printed("""
      Equipping A + C saves 15.33 s on the mean journey.

      Signal  Stop chance  Equipped  Mean wait  Equipped
      A             75.2%     47.3%    11.93 s    4.99 s
      B             65.3%     46.6%     9.32 s    6.53 s
      C             65.3%     46.6%     9.79 s    6.99 s
      D             65.3%     46.6%     9.79 s    6.99 s

      Journey       Today  Equipped
      Mean        85.50 s   70.17 s
      Fastest        40 s      40 s
      Median         93 s      58 s
      95% within    117 s     105 s
      Slowest       121 s     109 s

      Signal  Green held  Cross green  If on time  At worst  Minimum
      A            27.9%         25 s        15 s      15 s      5 s
      C             0.0%         25 s        25 s      15 s      5 s

      Period   Departures  Riders    Today  Equipped   Saving  Rider time saved
      Early            11     300  92.91 s   75.88 s  17.03 s            1.42 h
      Late              5      90  60.80 s   51.13 s   9.67 s            0.24 h
      Overall          16     390  85.50 s   70.17 s  15.33 s            1.66 h
      """)
  })
}
