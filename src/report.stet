// The reports that people read.
import big { Integer }
import printf
import unicode
import ./corridor { Corridor }
import ./forecast { Forecast }
import ./fraction { Fraction }
import ./journey_times { JourneyTimes }
import ./signal { Name }
import ./timetable { Period }

// The journey as it is today.
pub fn summary(today: Forecast) -> Text {
  var signals: List<List<Text>> = [["Signal", "Stop chance", "Mean wait"]]
  for junction in today.junctions {
    signals.push([
      junction.signal.name,
      junction.stop_chance().as_percent(),
      junction.mean_wait().as_seconds(),
    ])
  }

  times = today.journey_times()
  var tables: List<Text> = [format(signals), journey_table(["Today"], [times])]
  if today.corridor.timetable is some(periods) { tables.push(period_summary(periods, times)) }
  tables.join("\n")
}

// The journey today beside the journey with some signals equipped.
pub fn comparison(today: Forecast, equipped: Forecast) -> Text {
  names = name_list(equipped.equipped_names())
  saving = forecast.saving(today, equipped).as_seconds()
  before = today.journey_times()
  after = equipped.journey_times()
  var parts: List<Text> = [
    "Equipping {names} saves {saving} on the mean journey.\n",
    signal_comparison(today, equipped),
    journey_table(["Today", "Equipped"], [before, after]),
    extension_table(equipped),
  ]

  if today.corridor.timetable is some(periods) {
    parts.push(period_comparison(periods, before, after))
  }

  parts.join("\n")
}

// A line for each candidate that no bus could ever use, and then a blank one, if there are any.
pub fn warnings(corridor: Corridor) -> Text {
  var lines = List<List<Text>>()
  for step in corridor.route {
    :signal(signal) = step else continue
    if signal.longest_extension() > 0 or not corridor.candidates.has(signal.name) { continue }
    reason = "it can spare {signal.spare()} s, and its step is {signal.extension_step} s"
    lines.push(["{signal.name} can never hold its green: {reason}."])
  }

  // As a table of one column, they show each name just as the other tables do.
  if lines.is_empty() { "" } else { "{format(lines)}\n" }
}

// `choices` has the best forecast for each number of junctions that's worth equipping, fewest
// first.
pub fn recommendation(today: Forecast, choices: [Forecast], budget: Int) -> Text {
  limit = budget.with_noun("junction", "junctions")
  best = choices.last()
    else return "Equipping up to {limit} from the candidates saves no time.\n\n{summary(today)}"

  var rows: List<List<Text>> = [["Best choice of up to {limit}", "Junctions", "Mean saving"]]
  for choice in choices {
    names = choice.equipped_names()
    rows.push([name_list(names), "{names.size}", forecast.saving(today, choice).as_seconds()])
  }

  var text = format(rows)
  if best.equipped_names().size < budget {
    text.add("Equipping more of the candidates, up to {budget}, saves nothing further.\n")
  }

  "{text}\n{comparison(today, best)}"
}

fn signal_comparison(today: Forecast, equipped: Forecast) -> Text {
  var rows: List<List<Text>> = [["Signal", "Stop chance", "Equipped", "Mean wait", "Equipped"]]
  for at, before in today.junctions {
    after = equipped.junctions[at]
    rows.push([
      before.signal.name,
      before.stop_chance().as_percent(),
      after.stop_chance().as_percent(),
      before.mean_wait().as_seconds(),
      after.mean_wait().as_seconds(),
    ])
  }

  format(rows)
}

table Percentile | label: Str   | percent: Int {
  fastest        | "Fastest"    | 0
  median         | "Median"     | 50
  nearly_all     | "95% within" | 95
  slowest        | "Slowest"    | 100
}

fn journey_table(headings: [Text], columns: [JourneyTimes]) -> Text {
  var rows: List<List<Text>> = [row("Journey", headings)]
  rows.push(row("Mean", columns.map(column => column.mean().as_seconds())))
  for percentile in Percentile.all {
    times = columns.map(column => "{column.overall.percentile(percentile.percent)} s")
    rows.push(row(percentile.label, times))
  }

  format(rows)
}

// What the bus's priority costs each cross street.
fn extension_table(equipped: Forecast) -> Text {
  var rows: List<List<Text>> = [
    ["Signal", "Green held", "Cross green", "If on time", "At worst", "Minimum"],
  ]
  for junction in equipped.junctions {
    if not junction.is_equipped { continue }
    rows.push([
      junction.signal.name,
      junction.extension_chance().as_percent(),
      "{junction.signal.cross_green} s",
      "{junction.on_time_cross_green()} s",
      "{junction.signal.worst_cross_green()} s",
      "{junction.signal.cross_min_green} s",
    ])
  }

  format(rows)
}

// A row of the table of periods: one of them, or all together.
data Service { name: Text, departures: Int, riders: Integer, mean_journey: Fraction }

fn services(periods: [Period], times: JourneyTimes) -> List<Service> {
  var all = List.filled_by(periods.size, at => Service {
    name: periods[at].name,
    departures: periods[at].departure_count(),
    riders: Integer.from_int(periods[at].riders),
    mean_journey: times.period_means[at],
  })

  all.push(Service {
    name: "Overall",
    departures: timetable.departure_count(periods),
    riders: timetable.rider_count(periods),
    mean_journey: times.mean(),
  })

  all
}

const period_headings: List<Text> = ["Period", "Departures", "Riders", "Today"]

fn Service.cells(self) -> List<Text> {
  [@name, "{@departures}", @riders.decimal(), @mean_journey.as_seconds()]
}

fn period_summary(periods: [Period], today: JourneyTimes) -> Text {
  var rows: List<List<Text>> = [period_headings]
  for service in services(periods, today) { rows.push(service.cells()) }
  format(rows)
}

fn period_comparison(periods: [Period], today: JourneyTimes, equipped: JourneyTimes) -> Text {
  var rows: List<List<Text>> = [period_headings + ["Equipped", "Saving", "Rider time saved"]]
  after = services(periods, equipped)
  for at, before in services(periods, today) {
    saving = before.mean_journey.minus(after[at].mean_journey)
    rows.push(
      before.cells() + [
        after[at].mean_journey.as_seconds(),
        saving.as_seconds(),
        hours_saved(before.riders, saving).as_hours(),
      ]
    )
  }

  format(rows)
}

// What a saving of this many seconds each comes to for all of these riders, in hours.
fn hours_saved(riders: Integer, saving: Fraction) -> Fraction {
  claim result.numerator.value() == saving.numerator.value() * riders.value()
  claim result.denominator.value() == saving.denominator.value() * 3600

  saving.times(Fraction(copy riders, Integer.from_int(3600)))
}

fn name_list(names: [Name]) -> Text { printf.replace_control_chars(names.join(" + ")) }

fn row(label: Str, cells: [Text]) -> List<Text> {
  var whole: List<Text> = [label]
  whole.extend(cells)
  whole
}

// The first row has the headings. The first column has labels, and the others have numbers.
fn format(rows: [List<Text>]) -> Text {
  alignments =
    List<unicode.Align>.filled_by(rows[0].size, at => if at == 0 { :left } else { :right })
  unicode.format_table(rows, alignments)
}
