import ./corridor { Step }
import ./model { Block, Blocks, DrawnPeriods, FewBlocks, Journey, Small }
import ./parts { light, minute_signal, stop }
import ./signal { Seconds, Signal }

// The lines of a report, with one space between their words.
fn plain_lines(report: Str) -> List<Text> {
  report.lines().map(line => line.words().list().join(" "))
}

// The rows of the table of signals, where each column has the model's journeys.
fn signal_rows(names: [Name], columns: [List<Journey>]) -> List<Text> {
  List.filled_by(names.size, at => {
    stops = columns.map(all => model.chance(all, bus => bus.visits[at].wait > 0).as_percent())
    waits = columns.map(all => model.mean(all, bus => bus.visits[at].wait).as_seconds())
    "{names[at]} {stops.join(" ")} {waits.join(" ")}"
  })
}

fn journey_rows(columns: [List<Journey>]) -> List<Text> {
  means = columns.map(all => model.mean(all, bus => bus.time()).as_seconds())
  var rows: List<Text> = ["Mean {means.join(" ")}"]
  for (label, percent) in [("Fastest", 0), ("Median", 50), ("95% within", 95), ("Slowest", 100)] {
    times = columns.map(all => "{model.percentile(all, percent)} s")
    rows.push("{label} {times.join(" ")}")
  }

  rows
}

fn extension_rows(corridor: Corridor, blocks: Blocks, all: [Journey]) -> List<Text> {
  var rows = List<Text>()
  for at, block in blocks {
    if not block.is_chosen { continue }
    usual = block.cross_min_green + block.cross_spare
    held = model.chance(all, bus => bus.visits[at].cross_green < usual).as_percent()
    on_time = all.map(bus => bus.visits[at].cross_green).min() else panic("there's a journey")
    worst = model.worst_cross_green(model.signals(corridor)[at])
    rows.push("S{at} {held} {usual} s {on_time} s {worst} s {block.cross_min_green} s")
  }

  rows
}

// `columns` has today's journeys, and then perhaps the same journeys with signals equipped.
fn period_row(name: Str, departures: Int, riders: Int, columns: [List<Journey>]) -> Text {
  means = columns.map(all => model.mean(all, bus => bus.time()).as_seconds())
  start = "{name} {departures} {riders} {means.join(" ")}"
  if columns.size == 1 { return start }

  totals = columns.map(all => all.sum(bus => bus.odds * bus.time()))
  saved = Integer.from_int(totals[0] - totals[1])
  odds = Integer.from_int(columns[0].sum(bus => bus.odds))
  hours = Fraction(saved.mul_int(riders), odds.mul_int(3600))
  "{start} {Fraction(saved, odds).as_seconds()} {hours.as_hours()}"
}

fn period_lines(corridor: Corridor, headings: Str, columns: [List<Journey>]) -> List<Text> {
  periods = corridor.timetable else return []
  var rows: List<Text> = ["", "Period Departures Riders {headings}"]
  for period in periods {
    own = columns.map(all => all.filter(bus => bus.period == period.name))
    rows.push(period_row(period.name, model.departures(period).size, period.riders, own))
  }

  departures = periods.sum(period => model.departures(period).size)
  rows.push(period_row("Overall", departures, periods.sum(period => period.riders), columns))
  rows
}

test "each figure in the summary is the model's" (departure: Small, blocks: Blocks) {
  expect_summary(model.corridor_of(departure, blocks))
}

test "each figure in a comparison is the model's" (departure: Small, blocks: Blocks) {
  expect_comparison(model.corridor_of(departure, blocks), blocks)
}

test "each figure for a timetable is the model's" (drawn: DrawnPeriods, blocks: FewBlocks) {
  corridor = model.timetabled(drawn, blocks)
  expect_summary(corridor)
  expect_comparison(corridor, blocks)
}

fn expect_summary(corridor: Corridor) {
  columns = [model.journeys(corridor, [])]

  var expected: List<Text> = ["Signal Stop chance Mean wait"]
  expected += signal_rows(corridor.signal_names(), columns)
  expected += ["", "Journey Today"]
  expected += journey_rows(columns)
  expected += period_lines(corridor, "Today", columns)
  expect plain_lines(summary(forecast.run(corridor, []))) == expected
}

fn expect_comparison(corridor: Corridor, blocks: Blocks) {
  columns = [model.journeys(corridor, []), model.journeys(corridor, corridor.candidates)]
  ends = columns.map(all => all.sum(bus => bus.odds * bus.now))
  saving =
    Fraction(Integer.from_int(ends[0] - ends[1]), Integer.from_int(columns[0].sum(bus => bus.odds)))

  var expected = plain_lines(
    "Equipping {corridor.candidates.join(" + ")} saves {saving.as_seconds()} on the mean journey."
  )
  expected += ["", "Signal Stop chance Equipped Mean wait Equipped"]
  expected += signal_rows(corridor.signal_names(), columns)
  expected += ["", "Journey Today Equipped"]
  expected += journey_rows(columns)
  expected += ["", "Signal Green held Cross green If on time At worst Minimum"]
  expected += extension_rows(corridor, blocks, columns[1])
  expected += period_lines(corridor, "Today Equipped Saving Rider time saved", columns)

  report = comparison(forecast.run(corridor, []), forecast.run(corridor, corridor.candidates))
  expect plain_lines(report) == expected
}

test "At worst is the least that a bus in any second leaves, whenever the file's bus comes" (
  departure: Small,
  block: Block,
) {
  corridor = model.corridor_of(departure, [block])
  signal = model.signals(corridor)[0]
  lines = plain_lines(comparison(forecast.run(corridor, []), forecast.run(corridor, ["S0"])))
  expect lines[lines.size - 2].ends_with(" At worst Minimum")
  expect lines[lines.size - 1].ends_with(
    " {model.worst_cross_green(signal)} s {signal.cross_min_green} s"
  )
}

test "each row of journey times is for just the share that it names" {
  // The journey takes from 1 to 200 s, all as likely, so each percent moves a row by 2 s.
  delays = List.filled_by(200, index => (Seconds(index + 1), 1))
  corridor = Corridor { departure: 1000, route: [stop(delays)] }
  expect plain_lines(summary(forecast.run(corridor, []))).last_items(5)
    == ["Mean 100.50 s", "Fastest 1 s", "Median 100 s", "95% within 190 s", "Slowest 200 s"]
}

test "a signal's name can't add a line to a report, or control the terminal" {
  name: Name = "A\u{1b}[2J\nB"
  corridor = Corridor { departure: 32, route: [light(name, 0, 30)] }
  report = recommendation(forecast.run(corridor, []), [forecast.run(corridor, [name])], 1)
  expect not report.contains("\u{1b}")
  expect report.count("A\u{fffd}[2J\u{fffd}B") == 4
}

test "a period's name can't add a line to a report, or control the terminal" {
  period = Period { name: "A\u{1b}[2J\nB", first: 0, last: 0, riders: 1 }
  report = summary(forecast.run(Corridor { timetable: [period], route: [] }, []))
  expect plain_lines(report).last_items(2)
    == ["A\u{fffd}[2J\u{fffd}B 1 1 0.00 s", "Overall 1 1 0.00 s"]
}

test "a warning shows a signal's name as the tables do" {
  name: Name = " A\u{1b}[2J\nB\u{200e}\u{202e}"
  route: List<Step> = [:signal(Signal { ..minute_signal(name, 0, 30), extension_step: 11 })]
  corridor = Corridor { departure: 0, route, candidates: [name] }

  shown = " A\u{fffd}[2J\u{fffd}B\u{fffd}"
  expect summary(forecast.run(corridor, [])).lines()[1].starts_with("{shown}  ")
  expect warnings(corridor)
    == "{shown} can never hold its green: it can spare 10 s, and its step is 11 s.\n\n"
}

test "a warning and a table show every character of a name in the same way" {
  for first in 0..=0x10ffff by 0x100 {
    var name = "<"
    for code in first..first + 0x100 {
      if Char.of(u32(code)) is some(character) { name.push_char(character) }
    }

    name.push('>')
    expect "{as_in_tables(name)}\n" == format([[name]])
  }
}

test "riders are counted beyond 64 bits, and their hours come from the exact saving" {
  // Only the last of each period's three buses is saved a wait, of 30 s.
  peak = Period { name: "Peak", first: 28, last: 30, riders: Int.max_value() }
  quiet = Period { ..peak, name: "Quiet", riders: 1 }
  corridor = Corridor { timetable: [peak, quiet], route: [light("A", 0, 30)] }
  report = comparison(forecast.run(corridor, []), forecast.run(corridor, ["A"]))
  expect plain_lines(report).last_items(3) == [
    "Peak 3 9223372036854775807 10.00 s 0.00 s 10.00 s 25620477880152155.02 h",
    "Quiet 3 1 10.00 s 0.00 s 10.00 s <0.01 h",
    "Overall 6 9223372036854775808 10.00 s 0.00 s 10.00 s 25620477880152155.02 h",
  ]
}
