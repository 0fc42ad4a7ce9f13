// The second-by-second arrival chances, as CSV.
import big { Integer }
import csv
import printf
import ./forecast { Forecast }
import ./fraction { Fraction }
import ./spread { Spread }

const places = 9

// Has a row for each second in which the bus can reach each signal, and then the end of the route.
pub fn as_csv(forecast: Forecast) -> Text {
  var writer = csv.Writer.for_people(',', line_ending: :lf)
  writer.write_row(["point", "name", "second", "chance", "ways", "out_of"])
  for junction in forecast.junctions {
    name = printf.replace_control_chars(junction.signal.name)
    write_point(edit writer, "signal", name, as_listed(forecast, junction.arrivals))
  }

  write_point(edit writer, "end", "", as_listed(forecast, forecast.end))
  writer.take_text()
}

// A timetable's ways are made as small as they can be. Those of a single departure are left as the
// stops' odds give them.
fn as_listed(forecast: Forecast, arrivals: Spread) -> Spread {
  if forecast.corridor.timetable is none { arrivals } else { arrivals.reduced() }
}

fn write_point(edit writer: csv.Writer, point: Str, name: Str, arrivals: Spread) {
  out_of = arrivals.out_of.decimal()
  var ways_so_far = Integer.from_int(0), printed_so_far = Integer.from_int(0)
  for second in arrivals.seconds() {
    // Rounding the running total, and not each chance, makes the decimals total exactly one too.
    ways = arrivals.ways[second]
    ways_so_far = ways_so_far.add(ways)
    rounded = Fraction(copy ways_so_far, copy arrivals.out_of).in_units(10.pow(places))
    chance = fraction.decimal_text(rounded.sub(printed_so_far), places)
    printed_so_far = rounded
    writer.write_row([point, name, "{second}", chance, ways.decimal(), out_of])
  }
}
