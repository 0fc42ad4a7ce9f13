// Stops that list the same delay in many rows.
import random
import server/scenarios
import ../corridor { Corridor, Delay, Step }
import ../parts { light, stop }
import ../timetable { Period }
import ./corridors { caracas, one_light, with_timetable }
import ./tool { printed, run_on, with_tool }

test "a stop's delays may be listed one bus to a row" with scenarios {
  // How many of 1,500 buses had each of the Caracas stops' delays.
  var counts: List<List<Int>> = [
    [74, 301, 438, 381, 224, 82],
    [140, 521, 460, 236, 101, 42],
    [139, 330, 426, 316, 176, 113],
    [227, 436, 384, 207, 169, 77],
  ]

  var logged = caracas(), rng = random.new(1)
  for edit step in logged.route {
    if edit step is :stop(stop) {
      var log = List<Delay>()
      for at, count in counts.remove(0) { log.grow_by(count, Delay { ..stop.delays[at], odds: 1 }) }
      rng.shuffle(edit log)
      stop.delays = log
    }
  }

  input =
    with_timetable(logged, [Period { name: "Peak", first: 25200, last: 32399, riders: 12000 }])
  with_tool(() => {
    expect run_on(input, "forecast - -e 'Calle 45'") == printed("""
      Equipping Calle 45 saves 2.94 s on the mean journey.

      Signal    Stop chance  Equipped  Mean wait  Equipped
      Calle 32        50.0%     50.0%    11.50 s   11.50 s
      Calle 34         6.7%      6.7%     3.03 s    3.03 s
      Calle 45        55.1%     46.4%    16.89 s   11.68 s
      Calle 53        40.2%     35.5%    11.29 s   11.33 s
      Calle 57         0.0%      0.0%     0.00 s    0.00 s
      Calle 63        18.8%     21.9%     3.31 s    5.53 s

      Journey        Today  Equipped
      Mean        431.82 s  428.88 s
      Fastest        352 s     352 s
      Median         429 s     426 s
      95% within     498 s     496 s
      Slowest        540 s     534 s

      Signal    Green held  Cross green  If on time  At worst  Minimum
      Calle 45        8.6%         57 s        42 s      42 s     40 s

      Period   Departures  Riders     Today  Equipped  Saving  Rider time saved
      Peak           7200   12000  431.82 s  428.88 s  2.94 s            9.81 h
      Overall        7200   12000  431.82 s  428.88 s  2.94 s            9.81 h
      """)
  })
}

test "a delay's rows may add up past 64 bits" with scenarios {
  most = Int.max_value()
  input = with_timetable(one_light([(10, most), (16, most), (40, 0), (10, most)]), [
    Period { name: "Peak", first: 0, last: 120, interval: 60, riders: 300 },
  ])

  with_tool(() => {
    expect run_on(input, "arrivals -") == printed("""
      point,name,second,chance,ways,out_of
      signal,A,25,0.222222222,2,9
      signal,A,31,0.111111111,1,9
      signal,A,85,0.222222223,2,9
      signal,A,91,0.111111111,1,9
      signal,A,145,0.222222222,2,9
      signal,A,151,0.111111111,1,9
      end,,25,0.222222222,2,9
      end,,60,0.111111111,1,9
      end,,85,0.222222223,2,9
      end,,120,0.111111111,1,9
      end,,145,0.222222222,2,9
      end,,180,0.111111111,1,9
      """)
  })
}

test "one departure's ways are out of its stops' total odds, in however many rows" with scenarios {
  route: List<Step> = [
    stop([(10, 2), (55, 2), (99, 0), (10, 2)]),
    light("A", 0, 30),
    stop([(3, 5), (4, 5)]),
  ]
  input = Corridor { departure: 100, route }
  with_tool(() => {
    expect run_on(input, "arrivals - -e A") == printed("""
      point,name,second,chance,ways,out_of
      signal,A,110,0.666666667,4,6
      signal,A,155,0.333333333,2,6
      end,,123,0.333333333,20,60
      end,,124,0.333333334,20,60
      end,,158,0.166666666,10,60
      end,,159,0.166666667,10,60
      """)
  })
}
