// The command line. It's the only module that reads or prints anything.
import cli
import io
import system
import ./arrivals
import ./corridor { Corridor }
import ./forecast
import ./report
import ./search
import ./signal { Name }

// Works out a bus's exact odds along a corridor of signals and stops, which a JSON file describes.
type Command =
  | plan(file: cli.FileOrDash, Budget)         // find the best candidates to equip
  | forecast(file: cli.FileOrDash, Equipment)  // show stop chances and journey times
  | arrivals(file: cli.FileOrDash, Equipment)  // list each second's arrival chance, as CSV

type Count = Int where it >= 1

data Budget {
  junctions: Count,     // equip at most this many
  periods: List<Text>,  // answer for only this period of the timetable
}

data Equipment {
  equip: List<Name>,    // let this signal hold its green
  periods: List<Text>,  // answer for only this period of the timetable
}

Command is cli.Cli
Budget is cli.Cli { junctions as "-n --junctions N", periods as "--period NAME" }
Equipment is cli.Cli { equip as "-e --equip SIGNAL", periods as "--period NAME" }

fn load(file: cli.FileOrDash, periods: [Text]) -> Corridor {
  corridor.read(io.reader_or_stdin(file.path()).read_all()).only_periods(periods)
}

fn plan_report(road: Corridor, budget: Count) -> Text {
  proved require corridor.has_distinct_signals(road.route)

  if road.candidates.is_empty() { fail corridor.Problem.no_candidates }

  // The search gives only names. Each figure that's printed comes from a run of the whole route.
  choices = search.best_choices(road, budget).map(equipped => forecast.run(road, equipped))
  report.warnings(road) + report.recommendation(forecast.run(road, []), choices, budget)
}

fn forecast_report(road: Corridor, equipped: [Name]) -> Text {
  road.check_choice(equipped)
  today = forecast.run(road, [])
  if equipped.is_empty() { return report.summary(today) }
  report.comparison(today, forecast.run(road, equipped))
}

fn arrivals_report(road: Corridor, equipped: [Name]) -> Text {
  road.check_choice(equipped)
  arrivals.as_csv(forecast.run(road, equipped))
}

fn run(command: Command) -> Text {
  match command {
    :plan(file, budget) => plan_report(load(file, budget.periods), budget.junctions)
    :forecast(file, options) => forecast_report(load(file, options.periods), options.equip)
    :arrivals(file, options) => arrivals_report(load(file, options.periods), options.equip)
  }
}

fn stop_with(exit_code: u8, message: Str) -> u8 {
  io.report(exit_code, "green-lights: {system.unquoted_line(message)}")
}

fn main() -> u8 {
  command = cli.read<Command>("green-lights") catch error { return cli.report(error) }
  output = run(command) catch failure {
    return match failure {
      corridor.Problem(problem) => stop_with(1, problem.message())
      io.Error(error) => stop_with(2, "{error}")
    }
  }

  Console.print(output.trim_end())
  0
}
