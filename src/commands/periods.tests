// Answers for some of a timetable's periods, with `--period`.
import server/scenarios
import ../timetable { Period }
import ./corridors { peak_and_night, two_lights, with_timetable }
import ./tool { printed, run_on, with_tool }

test "plan can answer for one part of the day" with scenarios {
  with_tool(() => {
    expect run_on(peak_and_night(), "plan - -n 2 --period Night") == printed("""
      Best choice of up to 2 junctions  Junctions  Mean saving
      A                                         1      10.00 s
      Equipping more of the candidates, up to 2, saves nothing further.

      Equipping A saves 10.00 s on the mean journey.

      Signal  Stop chance  Equipped  Mean wait  Equipped
      A            100.0%      0.0%    28.00 s    0.00 s
      B              0.0%    100.0%     0.00 s   18.00 s

      Journey       Today  Equipped
      Mean        58.00 s   48.00 s
      Fastest        58 s      48 s
      Median         58 s      48 s
      95% within     58 s      48 s
      Slowest        58 s      48 s

      Signal  Green held  Cross green  If on time  At worst  Minimum
      A           100.0%         24 s        21 s      18 s     18 s

      Period   Departures  Riders    Today  Equipped   Saving  Rider time saved
      Night             1     100  58.00 s   48.00 s  10.00 s            0.28 h
      Overall           1     100  58.00 s   48.00 s  10.00 s            0.28 h
      """)
  })
}

test "each command answers as if the file had only the chosen periods" with scenarios {
  dawn = Period { name: "Dawn", first: 0, last: 9, riders: 3 }
  noon = Period { name: "Noon", first: 5, last: 50, interval: 7, riders: 50 }
  dusk = Period { name: "Dusk", first: 70, last: 72, riders: 8 }
  whole = with_timetable(two_lights(), [dawn, noon, dusk])
  command = each("plan - -n 2", "forecast -", "forecast - -e B", "arrivals - -e A")
  with_tool(() => {
    expected = run_on(with_timetable(two_lights(), [dawn, dusk]), command)
    expect expected.exit_code == 0
    expect run_on(whole, "{command} --period Dusk --period Dawn") == expected
  })
}
