// Tests of the commands' reports on drawn corridors. Worked examples, which run the real main, are
// in commands/.
import json
import ./corridor { Delay, Stop }
import ./model { Block, Blocks, DrawnPeriods, FewBlocks, Small }
import ./parts { light }
import ./signal { Seconds }
import ./timetable { Period }

// `plan` refuses a corridor with no candidates, and a drawn one may not even have a signal. So this
// ends its route with a candidate.
fn with_last_candidate(take drawn: Corridor) -> Corridor {
  drawn.route.push(light("Last", 0, 30))
  drawn.candidates.push("Last")
  drawn
}

// Every signal is a candidate, and there's at least one.
fn with_all_candidates(drawn: Corridor) -> Corridor {
  extended = with_last_candidate(drawn)
  Corridor { ..extended, candidates: extended.signal_names() }
}

test "a plan is the same at the very end of the clock" (departure: Small, blocks: Blocks) {
  early = with_all_candidates(model.corridor_of(departure, blocks))

  // This is the latest start that isn't refused. The 30 s are the red at Last.
  longest = 30 + blocks.sum(block => {
    max(if block.odds[0] > 0 { block.delays[0] } else { 0 }, block.delays[1])
      + block.travel
      + block.cross_min_green
      + block.cross_spare
      + block.clearance
  })

  latest = Int.max_value() - longest
  var late = Corridor { ..early, departure: latest }
  for edit step in late.route {
    if edit step is :signal(signal) { signal.offset += (latest - departure) % signal.cycle }
  }

  expect plan_report(corridor.read(json.encode(late)), 3) == plan_report(early, 3)
  late.departure = latest + 1
  expect corridor.read(json.encode(late)) fails :too_long
}

test "moving a period by whole cycles changes no plan, since no wait to leave is journey time" (
  drawn: DrawnPeriods,
  blocks: FewBlocks,
) {
  early = with_all_candidates(model.timetabled(drawn, blocks))

  var common_cycle = 1
  for signal in model.signals(early) { common_cycle *= signal.cycle }

  var periods = early.periods()
  shift = (Int.max_value() - 1000) / common_cycle * common_cycle
  periods[0] = Period {
    ..periods[0],
    first: periods[0].first + shift,
    last: periods[0].last + shift,
  }

  late = corridor.read(json.encode(Corridor { ..early, timetable: periods }))
  expect plan_report(late, 3) == plan_report(early, 3)
}

test "plan begins by naming just the candidates that hold for no bus in any second" (
  departure: Small,
  blocks: Blocks,
) {
  var road = with_last_candidate(model.corridor_of(departure, blocks))
  road.candidates.reverse()

  var expected = List<Text>()
  for at, block in blocks {
    signal = model.signals(road)[at]
    if not block.is_chosen or model.worst_cross_green(signal) < signal.cross_green { continue }
    spare = min(block.max_extension, block.cross_spare)
    step = signal.extension_step
    expected.push(
      "S{at} can never hold its green: it can spare {spare} s, and its step is {step} s."
    )
  }

  if not expected.is_empty() { expected.push("") }
  lines = plan_report(road, 1).lines()
  expect lines.first_items(expected.size).join("\n") == expected.join("\n")
  expect lines[expected.size].contains(" up to 1 junction ")
}

// What the three commands print for a corridor, starting from its JSON.
fn every_report(written: Corridor) -> List<Text> {
  road = corridor.read(json.encode(written))
  [
    plan_report(road, 3),
    forecast_report(road, road.candidates),
    arrivals_report(road, road.candidates),
  ]
}

test "a delay with odds of 0 changes no answer, however long it is" (
  departure: Small,
  blocks: Blocks,
  seconds: Seconds,
) {
  plain = with_all_candidates(model.corridor_of(departure, blocks))

  var padded = copy plain
  for edit step in padded.route {
    if edit step is :stop(stop) { stop.delays.push(Delay { seconds, odds: 0 }) }
  }

  expect every_report(padded) == every_report(plain)
}

// A row of a stop's delays. Two huge ones add up past 64 bits.
data Row { seconds: Small, odds: Small, is_huge: Bool }

test "reading a stop's rows changes no answer, and leaves as few as their odds fit in" (
  rows: List<Row>,
  drawn: DrawnPeriods,
  block: Block,
) {
  var written = each(model.corridor_of(0, [block]), model.timetabled(drawn, [block]))
  written.candidates = written.signal_names()
  :stop(stop) = written.route[0] else panic("a block begins with its stop")
  delays = stop.delays + rows.map(row => {
    Delay {
      seconds: row.seconds,
      odds: if row.is_huge { Int.max_value() - row.odds } else { row.odds },
    }
  })

  written.route[0] = :stop(Stop { ..stop, delays })
  expect every_report(written) == [
    plan_report(written, 3),
    forecast_report(written, written.candidates),
    arrivals_report(written, written.candidates),
  ]

  :stop(kept) = corridor.read(json.encode(written)).route[0] else panic("it's still a stop")
  for seconds in 0..=5 {
    total = delays.sum(delay => if delay.seconds == seconds { i128(delay.odds) } else { 0 })
    fewest = (total + Int.max_value() - 1) / Int.max_value()
    expect kept.delays.count(delay => delay.seconds == seconds) == fewest
  }
}
