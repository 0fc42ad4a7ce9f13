// What `forecast` and `arrivals` print, for one departure and for a timetable.
import server/scenarios { run_command }
import ../corridor { Corridor }
import ../parts { road }
import ../timetable { Period }
import ./corridors { caracas, signal_a, two_lights, two_lights_json, with_timetable }
import ./tool { printed, run_on, with_tool }

test "forecast shows today's journey, from a file or standard input" with scenarios {
  expected = printed("""
    Signal  Stop chance  Mean wait
    A             75.0%    21.00 s
    B             75.0%     3.75 s

    Journey       Today
    Mean        75.00 s
    Fastest        45 s
    Median         85 s
    95% within     85 s
    Slowest        85 s
    """)

  with_tool(() => {
    expect run_command("forecast in.json") == expected
    expect run_command("forecast -", input: two_lights_json) == expected
  })
}

test "forecast claims no saving for seconds that the next light takes back" with scenarios {
  with_tool(() => {
    expect run_command("forecast in.json --equip A") == printed("""
      Equipping A saves 0.00 s on the mean journey.

      Signal  Stop chance  Equipped  Mean wait  Equipped
      A             75.0%      0.0%    21.00 s    0.00 s
      B             75.0%     75.0%     3.75 s   24.75 s

      Journey       Today  Equipped
      Mean        75.00 s   75.00 s
      Fastest        45 s      45 s
      Median         85 s      85 s
      95% within     85 s      85 s
      Slowest        85 s      85 s

      Signal  Green held  Cross green  If on time  At worst  Minimum
      A            75.0%         24 s        21 s      18 s     18 s
      """)
  })
}

test "forecast times a bus that may leave in any second from its own departure" with scenarios {
  any_second = Period { name: "Any second", first: 0, last: 59, riders: 600 }
  input = Corridor {
    timetable: [any_second],
    candidates: ["A"],
    route: [road(10), :signal(signal_a)],
  }

  with_tool(() => {
    expect run_on(input, "forecast -") == printed("""
      Signal  Stop chance  Mean wait
      A             50.0%     7.75 s

      Journey       Today
      Mean        17.75 s
      Fastest        10 s
      Median         10 s
      95% within     37 s
      Slowest        40 s

      Period      Departures  Riders    Today
      Any second          60     600  17.75 s
      Overall             60     600  17.75 s
      """)
  })
}

test "At worst covers a bus that's off its timetable" with scenarios {
  // None of these buses needs a hold at Calle 45, but one that left 10 s early would need 15 s.
  hour = Period { name: "Peak", first: 25200, last: 28799, interval: 180, riders: 9000 }
  input = with_timetable(caracas(), [hour])
  with_tool(() => {
    expect run_on(input, "forecast - -e 'Calle 45' -e 'Calle 63'") == printed("""
      Equipping Calle 45 + Calle 63 saves 3.83 s on the mean journey.

      Signal    Stop chance  Equipped  Mean wait  Equipped
      Calle 32        20.0%     20.0%     8.20 s    8.20 s
      Calle 34        55.0%     55.0%    24.85 s   24.85 s
      Calle 45        50.0%     50.0%    20.02 s   20.02 s
      Calle 53        57.4%     57.4%    17.26 s   17.26 s
      Calle 57         0.0%      0.0%     0.00 s    0.00 s
      Calle 63        10.2%      3.5%     4.58 s    0.75 s

      Journey        Today  Equipped
      Mean        460.63 s  456.79 s
      Fastest        355 s     355 s
      Median         443 s     435 s
      95% within     517 s     517 s
      Slowest        521 s     521 s

      Signal    Green held  Cross green  If on time  At worst  Minimum
      Calle 45        0.0%         57 s        57 s      42 s     40 s
      Calle 63        6.7%         54 s        43 s      42 s     35 s

      Period   Departures  Riders     Today  Equipped  Saving  Rider time saved
      Peak             20    9000  460.63 s  456.79 s  3.83 s            9.58 h
      Overall          20    9000  460.63 s  456.79 s  3.83 s            9.58 h
      """)
  })
}

test "arrivals lists each second's chance" with scenarios {
  with_tool(() => {
    expect run_command("arrivals in.json --equip A") == printed("""
      point,name,second,chance,ways,out_of
      signal,A,25,0.250000000,1,4
      signal,A,32,0.750000000,3,4
      signal,B,45,0.250000000,1,4
      signal,B,52,0.750000000,3,4
      end,,45,0.250000000,1,4
      end,,85,0.750000000,3,4
      """)
  })
}

test "arrivals counts a departure in each period that has it" with scenarios {
  input = with_timetable(two_lights(), [
    Period { name: "Local", first: 0, last: 7, interval: 7, riders: 40 },
    Period { name: "Express", first: 7, last: 7, riders: 20 },
  ])

  with_tool(() => {
    expect run_on(input, "arrivals - --equip A") == printed("""
      point,name,second,chance,ways,out_of
      signal,A,25,0.083333333,1,12
      signal,A,32,0.416666667,5,12
      signal,A,39,0.500000000,6,12
      signal,B,45,0.083333333,1,12
      signal,B,52,0.416666667,5,12
      signal,B,80,0.500000000,6,12
      end,,45,0.083333333,1,12
      end,,85,0.916666667,11,12
      """)
  })
}
