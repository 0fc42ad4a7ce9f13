// These tests run the real main on a simulated machine.
import json
import random
import server/scenarios { run_command }
import ./commands/corridors {
  caracas, night, one_light, peak, peak_and_night, stepped_a, two_lights, two_lights_json,
  with_timetable,
}
import ./commands/tool { printed, refused, run_on, with_tool }
import ./corridor { Delay, Step, Stop }
import ./model { Block, Blocks, FewBlocks, Services, Small }
import ./parts { light, road, stop }
import ./signal { Seconds, Signal }
import ./timetable { Period }

// `plan` refuses a corridor with no candidates, and a drawn one may not even have a signal. So this
// ends its route with a candidate.
fn with_last_candidate(take drawn: Corridor) -> Corridor {
  drawn.route.push(light("Last", 0, 30))
  drawn.candidates.push("Last")
  drawn
}

// Every signal is a candidate, and there's at least one.
fn with_all_candidates(drawn: Corridor) -> Corridor {
  extended = with_last_candidate(drawn)
  Corridor { ..extended, candidates: extended.signal_names() }
}

test "a plan is the same at the very end of the clock" (departure: Small, blocks: Blocks) {
  early = with_all_candidates(model.corridor_of(departure, blocks))

  // This is the latest start that isn't refused. The 30 s are the red at Last.
  longest = 30 + blocks.sum(block => {
    max(if block.odds[0] > 0 { block.delays[0] } else { 0 }, block.delays[1])
      + block.travel
      + block.cross_min_green
      + block.cross_spare
      + block.clearance
  })

  latest = Int.max_value() - longest
  var late = Corridor { ..early, departure: latest }
  for edit step in late.route {
    if edit step is :signal(signal) { signal.offset += (latest - departure) % signal.cycle }
  }

  expect plan_report(corridor.read(json.encode(late)), 3) == plan_report(early, 3)
  late.departure = latest + 1
  expect corridor.read(json.encode(late)) fails :too_long
}

// What the three commands print for a corridor, starting from its JSON.
fn every_report(written: Corridor) -> List<Text> {
  road = corridor.read(json.encode(written))
  [
    plan_report(road, 3),
    forecast_report(road, road.candidates),
    arrivals_report(road, road.candidates),
  ]
}

test "a delay with odds of 0 changes no answer, however long it is" (
  departure: Small,
  blocks: Blocks,
  seconds: Seconds,
) {
  plain = with_all_candidates(model.corridor_of(departure, blocks))

  var padded = copy plain
  for edit step in padded.route {
    if edit step is :stop(stop) { stop.delays.push(Delay { seconds, odds: 0 }) }
  }

  expect every_report(padded) == every_report(plain)
}

// A row of a stop's delays. Two huge ones add up past 64 bits.
data Row { seconds: Small, odds: Small, is_huge: Bool }

test "reading a stop's rows changes no answer, and leaves as few as their odds fit in" (
  rows: List<Row>,
  services: Services,
  block: Block,
) {
  var written = each(model.corridor_of(0, [block]), model.timetabled(services, [block]))
  written.candidates = written.signal_names()
  :stop(stop) = written.route[0] else panic("a block begins with its stop")
  delays = stop.delays + rows.map(row => {
    Delay {
      seconds: row.seconds,
      odds: if row.is_huge { Int.max_value() - row.odds } else { row.odds },
    }
  })

  written.route[0] = :stop(Stop { ..stop, delays })
  expect every_report(written) == [
    plan_report(written, 3),
    forecast_report(written, written.candidates),
    arrivals_report(written, written.candidates),
  ]

  :stop(kept) = corridor.read(json.encode(written)).route[0] else panic("it's still a stop")
  for seconds in 0..=5 {
    total = delays.sum(delay => if delay.seconds == seconds { i128(delay.odds) } else { 0 })
    fewest = (total + Int.max_value() - 1) / Int.max_value()
    expect kept.delays.count(delay => delay.seconds == seconds) == fewest
  }
}

test "each mistake has its message and exit code" with scenarios {
  with_tool(() => {
    expect run_command("forecast in.json -e C") == refused(1, `the route has no signal named "C"`)
    expect run_command("arrivals in.json -e C") == refused(1, `the route has no signal named "C"`)
    expect run_command("forecast in.json -e A -e A") == refused(1, `"A" is listed twice`)
    expect run_command("forecast -", input: `{"route": []}`)
      == refused(1, "line 1: needs a departure or a timetable, but not both")
    expect run_command("forecast gone.json") == refused(2, `"gone.json": no such file or folder`)
    expect run_command("plan - -n 1", input: `{"departure": 0, "route": []}`)
      == refused(1, "the corridor lists no candidates to choose from")
    expect run_command("plan in.json -n 0").exit_code == 2
    expect run_command("forecast").exit_code == 2
  })
}

test "the help and a refusal give the same least budget" with scenarios {
  with_tool(() => {
    expect run_command("plan --help").stdout.lines()[2]
      == "  -n, --junctions N  equip at most this many (at least 1) (required)"
    expect run_command("plan in.json -n -1")
      == refused(2, "--junctions must be at least 1 (see --help)")
  })
}

test "a budget is refused just when it's below 1, and says so" (budget: Int) with scenarios {
  with_tool(() => {
    outcome = run_command("plan in.json --junctions={budget}")
    if budget < 1 {
      expect outcome == refused(2, "--junctions must be at least 1 (see --help)")
    } else {
      expect outcome.exit_code == 0
      expect outcome.stdout.contains("Equipping A + B saves 24.75 s") == (budget >= 2)
    }
  })
}

test "a mistake in a timetable has exit code 1" with scenarios {
  both = json.encode(peak_and_night()).replace(`"timetable"`, `"departure": 0, "timetable"`)
  forever = `{"name": "Forever", "first": 0, "last": 9223372036854775807, "riders": 1}`
  with_tool(() => {
    expect run_command("forecast -", input: both)
      == refused(1, "line 1: needs a departure or a timetable, but not both")
    expect run_command("forecast -", input: "\{\"timetable\": [{forever}], \"route\": []}")
      == refused(1, `line 1: "timetable[0]": has more than 100,000 departures`)
  })
}

test "plan can answer for one part of the day" with scenarios {
  with_tool(() => {
    expect run_on(peak_and_night(), "plan - -n 2 --period Night") == printed("""
      Best choice of up to 2 junctions  Junctions  Mean saving
      A                                         1      10.00 s
      Equipping more of the candidates, up to 2, saves nothing further.

      Equipping A saves 10.00 s on the mean journey.

      Signal  Stop chance  Equipped  Mean wait  Equipped
      A            100.0%      0.0%    28.00 s    0.00 s
      B              0.0%    100.0%     0.00 s   18.00 s

      Journey       Today  Equipped
      Mean        58.00 s   48.00 s
      Fastest        58 s      48 s
      Median         58 s      48 s
      95% within     58 s      48 s
      Slowest        58 s      48 s

      Signal  Green held  Cross green  If on time  At worst  Minimum
      A           100.0%         24 s        21 s      18 s     18 s

      Period   Departures  Riders    Today  Equipped   Saving  Rider time saved
      Night             1     100  58.00 s   48.00 s  10.00 s            0.28 h
      Overall           1     100  58.00 s   48.00 s  10.00 s            0.28 h
      """)
  })
}

test "each command answers as if the file had only the chosen periods" with scenarios {
  dawn = Period { name: "Dawn", first: 0, last: 9, riders: 3 }
  noon = Period { name: "Noon", first: 5, last: 50, interval: 7, riders: 50 }
  dusk = Period { name: "Dusk", first: 70, last: 72, riders: 8 }
  whole = with_timetable(two_lights(), [dawn, noon, dusk])
  command = each("plan - -n 2", "forecast -", "forecast - -e B", "arrivals - -e A")
  with_tool(() => {
    expected = run_on(with_timetable(two_lights(), [dawn, dusk]), command)
    expect expected.exit_code == 0
    expect run_on(whole, "{command} --period Dusk --period Dawn") == expected
  })
}

test "a period has to be in the timetable, and be listed once" with scenarios {
  command = each("plan - -n 1", "forecast -", "arrivals -")
  with_tool(() => {
    for name in ["Sunday", "night", "Night ", "Overall", ""] {
      expect run_on(peak_and_night(), "{command} --period Peak --period '{name}'")
        == refused(1, "the timetable has no period named \"{name}\"")
    }

    expect run_on(peak_and_night(), "{command} --period Night --period Night")
      == refused(1, `"Night" is listed twice`)
    expect run_command("{command} --period Departure", input: two_lights_json)
      == refused(1, `the corridor has no timetable, so it has no period named "Departure"`)
  })
}

test "a mistake in a period that isn't chosen still gets the file refused" with scenarios {
  endless = with_timetable(peak_and_night(), [peak, Period { ..night, last: 100620 }])
  end = Int.max_value()
  late = with_timetable(peak_and_night(), [peak, Period { ..night, first: end, last: end }])
  with_tool(() => {
    expect run_on(endless, "forecast - --period Peak")
      == refused(1, "the timetable has more than 100,000 departures")
    expect run_on(late, "forecast - --period Peak")
      == refused(1, "the journey could end after second 9223372036854775807")
  })
}

test "moving a period by whole cycles changes no plan, since no wait to leave is journey time" (
  services: Services,
  blocks: FewBlocks,
) {
  early = with_all_candidates(model.timetabled(services, blocks))

  var common_cycle = 1
  for signal in model.signals(early) { common_cycle *= signal.cycle }

  var periods = early.periods()
  shift = (Int.max_value() - 1000) / common_cycle * common_cycle
  periods[0] = Period {
    ..periods[0],
    first: periods[0].first + shift,
    last: periods[0].last + shift,
  }

  late = corridor.read(json.encode(Corridor { ..early, timetable: periods }))
  expect plan_report(late, 3) == plan_report(early, 3)
}

fn with_step_at_a(step: Str) -> List<u8> {
  two_lights_json.replace(`"name": "A"`, "\"name\": \"A\", \"extension_step\": {step}")
}

test "a mistake in a step has exit code 1" with scenarios {
  field = `line 8: "route[2].extension_step"`
  with_tool(() => {
    expect run_command("forecast -", input: with_step_at_a("0"))
      == refused(1, "{field}: must be at least 1")
    expect run_command("plan - -n 1", input: with_step_at_a("2.5"))
      == refused(1, "{field}: must be a whole number")
  })
}

test "a stop's delays may be listed one bus to a row" with scenarios {
  // How many of 1,500 buses had each of the Caracas stops' delays.
  var counts: List<List<Int>> = [
    [74, 301, 438, 381, 224, 82],
    [140, 521, 460, 236, 101, 42],
    [139, 330, 426, 316, 176, 113],
    [227, 436, 384, 207, 169, 77],
  ]

  var logged = caracas(), rng = random.new(1)
  for edit step in logged.route {
    if edit step is :stop(stop) {
      var log = List<Delay>()
      for at, count in counts.remove(0) { log.grow_by(count, Delay { ..stop.delays[at], odds: 1 }) }
      rng.shuffle(edit log)
      stop.delays = log
    }
  }

  input =
    with_timetable(logged, [Period { name: "Peak", first: 25200, last: 32399, riders: 12000 }])
  with_tool(() => {
    expect run_on(input, "forecast - -e 'Calle 45'") == printed("""
      Equipping Calle 45 saves 2.94 s on the mean journey.

      Signal    Stop chance  Equipped  Mean wait  Equipped
      Calle 32        50.0%     50.0%    11.50 s   11.50 s
      Calle 34         6.7%      6.7%     3.03 s    3.03 s
      Calle 45        55.1%     46.4%    16.89 s   11.68 s
      Calle 53        40.2%     35.5%    11.29 s   11.33 s
      Calle 57         0.0%      0.0%     0.00 s    0.00 s
      Calle 63        18.8%     21.9%     3.31 s    5.53 s

      Journey        Today  Equipped
      Mean        431.82 s  428.88 s
      Fastest        352 s     352 s
      Median         429 s     426 s
      95% within     498 s     496 s
      Slowest        540 s     534 s

      Signal    Green held  Cross green  If on time  At worst  Minimum
      Calle 45        8.6%         57 s        42 s      42 s     40 s

      Period   Departures  Riders     Today  Equipped  Saving  Rider time saved
      Peak           7200   12000  431.82 s  428.88 s  2.94 s            9.81 h
      Overall        7200   12000  431.82 s  428.88 s  2.94 s            9.81 h
      """)
  })
}

test "a delay's rows may add up past 64 bits" with scenarios {
  most = Int.max_value()
  input = with_timetable(one_light([(10, most), (16, most), (40, 0), (10, most)]), [
    Period { name: "Peak", first: 0, last: 120, interval: 60, riders: 300 },
  ])

  with_tool(() => {
    expect run_on(input, "arrivals -") == printed("""
      point,name,second,chance,ways,out_of
      signal,A,25,0.222222222,2,9
      signal,A,31,0.111111111,1,9
      signal,A,85,0.222222223,2,9
      signal,A,91,0.111111111,1,9
      signal,A,145,0.222222222,2,9
      signal,A,151,0.111111111,1,9
      end,,25,0.222222222,2,9
      end,,60,0.111111111,1,9
      end,,85,0.222222223,2,9
      end,,120,0.111111111,1,9
      end,,145,0.222222222,2,9
      end,,180,0.111111111,1,9
      """)
  })
}

test "plan begins by naming just the candidates that hold for no bus in any second" (
  departure: Small,
  blocks: Blocks,
) {
  var road = with_last_candidate(model.corridor_of(departure, blocks))
  road.candidates.reverse()

  var expected = List<Text>()
  for at, block in blocks {
    signal = model.signals(road)[at]
    if not block.is_chosen or model.worst_cross_green(signal) < signal.cross_green { continue }
    spare = min(block.max_extension, block.cross_spare)
    step = signal.extension_step
    expected.push(
      "S{at} can never hold its green: it can spare {spare} s, and its step is {step} s."
    )
  }

  if not expected.is_empty() { expected.push("") }
  lines = plan_report(road, 1).lines()
  expect lines.first_items(expected.size).join("\n") == expected.join("\n")
  expect lines[expected.size].contains(" up to 1 junction ")
}

test "an unknown field is named, and its line is given once" with scenarios {
  input = json.encode(Corridor { departure: 0, route: [road(15), :signal(stepped_a)] })
    .replace(`"max_extension":12`, `"max_extension":12, "comment": "new mast"`)
  with_tool(() => {
    expect run_command("forecast -", input: input)
      == refused(1, `line 1: "route[1]": "comment" isn't allowed here`)
    expect run_command("forecast -", input: input.replace("comment", `a\n\u001bb`))
      == refused(1, `line 1: "route[1]": "a\x0a\x1bb" isn't allowed here`)
  })
}
