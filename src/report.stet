// The reports that people read.
import big { Integer }
import printf
import unicode
import ./corridor { Corridor }
import ./forecast { Forecast }
import ./fraction { Fraction }
import ./journey_times { JourneyTimes }
import ./signal { Name }
import ./timetable { Period }

// A forecast whose figures a table shows. A table's first column is today's, and it may have a
// second with some signals equipped.
data Column { forecast: read Forecast, times: JourneyTimes }

fn column_of(forecast: Forecast) -> Column { Column { forecast, times: forecast.journey_times() } }

// The journey as it is today.
pub fn summary(today: Forecast) -> Text {
  columns = [column_of(today)]
  var tables: List<Text> = [signal_table(columns), journey_table(columns)]
  if today.corridor.timetable is some(periods) { tables.push(period_table(periods, columns)) }
  tables.join("\n")
}

// The journey today beside the journey with some signals equipped.
pub fn comparison(today: Forecast, equipped: Forecast) -> Text {
  names = name_list(equipped.equipped_names())
  saving = forecast.saving(today, equipped).as_seconds()
  columns = [column_of(today), column_of(equipped)]
  var parts: List<Text> = [
    "Equipping {names} saves {saving} on the mean journey.\n",
    signal_table(columns),
    journey_table(columns),
    extension_table(equipped),
  ]

  if today.corridor.timetable is some(periods) { parts.push(period_table(periods, columns)) }
  parts.join("\n")
}

// A line for each candidate that no bus could ever use, and then a blank one, if there are any.
pub fn warnings(corridor: Corridor) -> Text {
  var lines = ""
  for signal in corridor.candidates_that_never_hold() {
    reason = "it can spare {signal.spare()} s, and its step is {signal.extension_step} s"
    lines.add("{as_in_tables(signal.name)} can never hold its green: {reason}.\n")
  }

  if lines.is_empty() { "" } else { "{lines}\n" }
}

// `choices` has the best forecast for each number of junctions that's worth equipping, fewest
// first.
pub fn recommendation(today: Forecast, choices: [Forecast], budget: Int) -> Text {
  limit = budget.with_noun("junction", "junctions")
  best = choices.last()
    else return "Equipping up to {limit} from the candidates saves no time.\n\n{summary(today)}"

  var rows: List<List<Text>> = [["Best choice of up to {limit}", "Junctions", "Mean saving"]]
  for choice in choices {
    names = choice.equipped_names()
    rows.push([name_list(names), "{names.size}", forecast.saving(today, choice).as_seconds()])
  }

  var text = format(rows)
  if best.equipped_names().size < budget {
    text.add("Equipping more of the candidates, up to {budget}, saves nothing further.\n")
  }

  "{text}\n{comparison(today, best)}"
}

fn signal_table(columns: [Column]) -> Text {
  var rows: List<List<Text>> = [
    row("Signal", headings("Stop chance", columns) + headings("Mean wait", columns)),
  ]
  for at, junction in columns[0].forecast.junctions {
    stops = columns.map(column => column.forecast.junctions[at].stop_chance().as_percent())
    waits = columns.map(column => column.forecast.junctions[at].mean_wait().as_seconds())
    rows.push(row(junction.signal.name, stops + waits))
  }

  format(rows)
}

table Percentile | label: Str   | percent: Int {
  fastest        | "Fastest"    | 0
  median         | "Median"     | 50
  nearly_all     | "95% within" | 95
  slowest        | "Slowest"    | 100
}

fn journey_table(columns: [Column]) -> Text {
  var rows: List<List<Text>> = [row("Journey", headings("Today", columns))]
  rows.push(row("Mean", columns.map(column => column.times.mean().as_seconds())))
  for percentile in Percentile.all {
    times = columns.map(column => "{column.times.overall.percentile(percentile.percent)} s")
    rows.push(row(percentile.label, times))
  }

  format(rows)
}

// What the bus's priority costs each cross street.
fn extension_table(equipped: Forecast) -> Text {
  var rows: List<List<Text>> = [
    ["Signal", "Green held", "Cross green", "If on time", "At worst", "Minimum"],
  ]
  for junction in equipped.junctions {
    if not junction.is_equipped { continue }
    rows.push([
      junction.signal.name,
      junction.extension_chance().as_percent(),
      "{junction.signal.cross_green} s",
      "{junction.on_time_cross_green()} s",
      "{junction.signal.worst_cross_green()} s",
      "{junction.signal.cross_min_green} s",
    ])
  }

  format(rows)
}

// A row of the table of periods: one of them, or all together. It has a mean journey for each
// column.
data PeriodRow { name: Str, departures: Int, riders: Integer, means: List<Fraction> }

fn period_table(periods: [Period], columns: [Column]) -> Text {
  var titles: List<Text> = ["Period", "Departures", "Riders"]
  titles += headings("Today", columns)
  if columns.size == 2 { titles += ["Saving", "Rider time saved"] }

  var rows: List<List<Text>> = [titles]
  for at, period in periods {
    own = PeriodRow {
      name: period.name,
      departures: period.departure_count(),
      riders: Integer.from_int(period.riders),
      means: columns.map(column => column.times.period_means[at]),
    }

    rows.push(own.cells())
  }

  overall = PeriodRow {
    name: "Overall",
    departures: timetable.departure_count(periods),
    riders: timetable.rider_count(periods),
    means: columns.map(column => column.times.mean()),
  }

  rows.push(overall.cells())
  format(rows)
}

fn PeriodRow.cells(self) -> List<Text> {
  var cells: List<Text> = [@name, "{@departures}", @riders.decimal()]
  for mean in @means { cells.push(mean.as_seconds()) }
  if @means is [today, equipped] {
    saving = today.minus(equipped)
    cells += [saving.as_seconds(), hours_saved(@riders, saving).as_hours()]
  }

  cells
}

// What a saving of this many seconds each comes to for all of these riders, in hours.
fn hours_saved(riders: Integer, saving: Fraction) -> Fraction {
  claim result.numerator.value() == saving.numerator.value() * riders.value()
  claim result.denominator.value() == saving.denominator.value() * 3600

  saving.times(Fraction(copy riders, Integer.from_int(3600)))
}

fn name_list(names: [Name]) -> Text { printf.replace_control_chars(names.join(" + ")) }

// A table replaces a name's control characters too, but it leaves out these invisible marks.
const direction_marks: List<Text> = ["\u{200e}", "\u{200f}", "\u{61c}"]

fn as_in_tables(name: Name) -> Text {
  var unmarked = Text(name)
  for mark in direction_marks { unmarked = unmarked.replace(mark, "") }
  printf.replace_control_chars(unmarked)
}

// The headings of one figure's columns, of which `today` is the first.
fn headings(today: Str, columns: [Column]) -> List<Text> {
  List.filled_by(columns.size, at => Text(if at == 0 { today } else { "Equipped" }))
}

fn row(label: Str, cells: [Text]) -> List<Text> {
  var whole: List<Text> = [label]
  whole.extend(cells)
  whole
}

// The first row has the headings. The first column has labels, and the others have numbers.
fn format(rows: [List<Text>]) -> Text {
  alignments =
    List<unicode.Align>.filled_by(rows[0].size, at => if at == 0 { :left } else { :right })
  unicode.format_table(rows, alignments)
}
