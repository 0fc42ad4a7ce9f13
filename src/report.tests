import big { Integer }
import ./corridor { Corridor, Delay, Stop }
import ./fraction { Fraction }
import ./model { Blocks, Journey, Small, light }

// The lines of a report, with one space between their words.
fn plain_lines(report: Str) -> List<Text> {
  report.lines().map(line => line.words().list().join(" "))
}

// The rows of the table of signals, where each column has the model's journeys.
fn signal_rows(names: [Name], columns: [List<Journey>]) -> List<Text> {
  List.filled_by(names.size, at => {
    stops = columns.map(all => model.chance(all, bus => bus.visits[at].wait > 0).as_percent())
    waits = columns.map(all => model.mean(all, bus => bus.visits[at].wait).as_seconds())
    "{names[at]} {stops.join(" ")} {waits.join(" ")}"
  })
}

fn journey_rows(columns: [List<Journey>]) -> List<Text> {
  means = columns.map(all => model.mean(all, bus => bus.time()).as_seconds())
  var rows: List<Text> = ["Mean {means.join(" ")}"]
  for (label, percent) in [("Fastest", 0), ("Median", 50), ("95% within", 95), ("Slowest", 100)] {
    times = columns.map(all => "{model.percentile(all, percent)} s")
    rows.push("{label} {times.join(" ")}")
  }

  rows
}

fn extension_rows(blocks: Blocks, all: [Journey]) -> List<Text> {
  var rows = List<Text>()
  for at, block in blocks {
    if not block.is_chosen { continue }
    usual = block.cross_min_green + block.cross_spare
    held = model.chance(all, bus => bus.visits[at].cross_green < usual).as_percent()
    worst = all.map(bus => bus.visits[at].cross_green).min() else panic("there's a journey")
    rows.push("S{at} {held} {usual} s {worst} s {block.cross_min_green} s")
  }

  rows
}

test "each figure in the summary is the model's" (departure: Small, blocks: Blocks) {
  corridor = model.corridor_of(departure, blocks)
  columns = [model.journeys(corridor, [])]

  var expected: List<Text> = ["Signal Stop chance Mean wait"]
  expected += signal_rows(corridor.signal_names(), columns)
  expected += ["", "Journey Today"]
  expected += journey_rows(columns)
  expect plain_lines(summary(forecast.run(corridor, []))) == expected
}

test "each figure in a comparison is the model's" (departure: Small, blocks: Blocks) {
  corridor = model.corridor_of(departure, blocks)
  columns = [model.journeys(corridor, []), model.journeys(corridor, corridor.candidates)]
  ends = columns.map(all => all.sum(bus => bus.odds * bus.now))
  saving =
    Fraction(Integer.from_int(ends[0] - ends[1]), Integer.from_int(columns[0].sum(bus => bus.odds)))

  var expected = plain_lines(
    "Equipping {corridor.candidates.join(" + ")} saves {saving.as_seconds()} on the mean journey."
  )
  expected += ["", "Signal Stop chance Equipped Mean wait Equipped"]
  expected += signal_rows(corridor.signal_names(), columns)
  expected += ["", "Journey Today Equipped"]
  expected += journey_rows(columns)
  expected += ["", "Signal Green held Cross green At worst Minimum"]
  expected += extension_rows(blocks, columns[1])

  report = comparison(forecast.run(corridor, []), forecast.run(corridor, corridor.candidates))
  expect plain_lines(report) == expected
}

test "each row of journey times is for just the share that it names" {
  // The journey takes from 1 to 200 s, all as likely, so each percent moves a row by 2 s.
  delays = List.filled_by(200, index => Delay { seconds: index + 1, odds: 1 })
  corridor = Corridor { departure: 1000, route: [:stop(Stop { name: "Marly", delays })] }
  expect plain_lines(summary(forecast.run(corridor, []))).last_items(5)
    == ["Mean 100.50 s", "Fastest 1 s", "Median 100 s", "95% within 190 s", "Slowest 200 s"]
}

test "a signal's name can't add a line to a report, or control the terminal" {
  name: Name = "A\u{1b}[2J\nB"
  corridor = Corridor { departure: 32, route: [light(name, 0, 30)] }
  report = recommendation(forecast.run(corridor, []), [forecast.run(corridor, [name])], 1)
  expect not report.contains("\u{1b}")
  expect report.count("A\u{fffd}[2J\u{fffd}B") == 4
}
