// The corridor that the signal team describes, and how it's read from JSON.
import big { Integer }
import json { Json }
import ./journeys { Measure, tally, tally_after }
import ./json_errors
import ./rows { has_fewest_rows }
import ./signal { Name, Seconds, Signal }
import ./timetable { Period, Timetable, max_departures }

// Odds are relative to the others at the same stop, so they may be percentages or counts of buses.
pub type Odds = Int where it >= 0

pub data Delay { seconds: Seconds, odds: Odds }
pub data Travel { seconds: Seconds }

pub data Stop { name: Name, delays: List<Delay> }
  where delays.any(delay => delay.odds > 0), "needs a delay whose odds are above 0"

pub type Step = travel(Travel) | stop(Stop) | signal(Signal)

pub data Corridor {
  departure: Seconds? = none,  // when the bus begins the route, on the signals' clock
  timetable: Timetable? = none,
  route: List<Step>,
  candidates: List<Name> = [],  // the signals that could be equipped
} where (departure is none) != (timetable is none), "needs a departure or a timetable, but not both"

pub Step is Json { tag = :member("type") }
pub Corridor is Json { null_is_none = false }

// A single departure is a period with one bus and one rider.
pub fn Corridor.periods(self) -> Timetable {
  claim if @timetable is some(periods) { result == periods }

  if @timetable is some(periods) { return periods }
  departure = @departure else panic("a corridor has a departure or a timetable")
  [Period { name: "Departure", first: departure, last: departure, riders: 1 }]
}

// How long the step may take a bus that reaches it at `arrival`, with these signals equipped.
pub fn Step.delays(self, arrival: Seconds, equipped: [Name]) -> List<Delay> {
  claim result.sum(delay => delay.odds) == @exact_total_odds()
  claim every rest: List<Step>, whole: List<Name>, measure: Measure {
    if @is_equipped(whole) == @is_equipped(equipped) {
      tally_after(result, rest, whole, arrival, measure)
        == tally([self] + rest, whole, arrival, measure)
    }
  }

  match self {
    :travel(travel) => [Delay { seconds: travel.seconds, odds: 1 }]
    :stop(stop) => stop.delays
    :signal(signal) => {
      [Delay { seconds: signal.crossing(arrival, equipped.has(signal.name)).wait, odds: 1 }]
    }
  }
}

pub spec fn Step.exact_total_odds(self) -> Int {
  claim result > 0

  if self is :stop(stop) { stop.delays.sum(delay => delay.odds) } else { 1 }
}

// What the odds of the step's delays add up to, whenever the bus arrives.
pub fn Step.total_odds(self) -> Integer {
  claim result.value() == @exact_total_odds()

  :stop(stop) = self else return Integer.from_int(1)
  var total = Integer.from_int(0)
  for delay in stop.delays { total = total.add_int(delay.odds) }
  total
}

// The names of the signals among these steps, in order.
pub spec fn signals_in(steps: [Step]) -> [Name] { steps.flat_map(step => step.signals()) }

pub spec fn Step.signals(self) -> [Name] {
  if self is :signal(signal) { [signal.name] } else { [] }
}

pub spec fn Step.is_equipped(self, equipped: [Name]) -> Bool {
  self is :signal(signal) and equipped.has(signal.name)
}

pub spec fn has_distinct_signals(steps: [Step]) -> Bool {
  signals_in(steps).all_distinct(name => name)
}

// Whether each name is a different signal on the route.
pub spec fn Corridor.is_choice(self, names: [Name]) -> Bool {
  names.all_distinct(name => name) and every name in names { signals_in(@route).has(name) }
}

pub type Problem =
  | not_utf8
  | malformed(Text)
  | repeated_signal(Text)
  | unknown_signal(Text)
  | listed_twice(Text)  // among the candidates, or the names given to --equip or --period
  | repeated_period(Text)
  | unknown_period(Text)
  | no_timetable(period: Text)
  | no_candidates
  | too_many_departures
  | too_long

pub fn Problem.message(self) -> Text {
  match self {
    :not_utf8 => "the corridor isn't UTF-8 text"
    :malformed(message) => message
    :repeated_signal(name) => "two signals are named \"{name}\""
    :unknown_signal(name) => "the route has no signal named \"{name}\""
    :listed_twice(name) => "\"{name}\" is listed twice"
    :repeated_period(name) => "two periods are named \"{name}\""
    :unknown_period(name) => "the timetable has no period named \"{name}\""
    :no_timetable(name) => "the corridor has no timetable, so it has no period named \"{name}\""
    :no_candidates => "the corridor lists no candidates to choose from"
    :too_many_departures => "the timetable has more than {max_departures.with_commas()} departures"
    :too_long => "the journey could end after second {Int.max_value()}"
  }
}

pub fn read(source: [u8]) -> Corridor {
  claim if succeeds {
    has_distinct_signals(result.route) and result.is_choice(result.candidates)
  }

  claim if succeeds { are_allowed(result.periods()) }

  // However the file splits a stop's delays into rows, no command has more to work through.
  claim if succeeds { has_fewest_rows(result.route) }

  text = source.utf8() else fail Problem.not_utf8
  corridor = json.decode_strict<Corridor>(text) catch error {
    fail Problem.malformed(json_errors.describe(error, text))
  }

  if first_repeat(corridor.signal_names()) is some(name) { fail Problem.repeated_signal(name) }
  corridor.check_choice(corridor.candidates)
  check_periods(corridor.periods())
  corridor.check_length()
  Corridor { ..corridor, route: rows.add_up(corridor.route) }
}

// Whether the periods' names differ, and they have no more departures than the limit.
pub spec fn are_allowed(periods: [Period]) -> Bool {
  periods.all_distinct(period => period.name)
    and periods.sum(period => period.departure_count()) <= max_departures
}

fn check_periods(periods: [Period]) {
  claim succeeds == are_allowed(periods)

  names = periods.map(period => period.name)
  if first_repeat(names) is some(name) { fail Problem.repeated_period(name) }
  if timetable.departure_count(periods) > max_departures { fail Problem.too_many_departures }
}

pub fn Corridor.check_choice(self, names: [Name]) {
  claim succeeds == @is_choice(names)

  signals = Set.of(@signal_names())
  for name in names {
    if not signals.has(name) { fail Problem.unknown_signal(name) }
  }

  if first_repeat(names) is some(name) { fail Problem.listed_twice(name) }
}

// The corridor as if its file had only the periods with these names. With no names, it has them
// all.
pub fn Corridor.only_periods(self, names: [Text]) -> Corridor {
  claim if succeeds { result.route == @route and result.candidates == @candidates }
  claim if names.is_empty() { succeeds and result == self }
  claim if not names.is_empty() and @timetable is none { fails }
  claim if not names.is_empty() and @timetable is some(periods) {
    succeeds
        == (names.all_distinct(name => name) and every name in names {
          any period in periods { period.name == name }
        })
      and if succeeds {
        result.timetable is some(kept) and kept == periods.filter(period => names.has(period.name))
      }
  }

  first = names.first() else return self
  periods = @timetable else fail Problem.no_timetable(first)
  known = Set.of(periods.map(period => Text(period.name)))
  for name in names {
    if not known.has(name) { fail Problem.unknown_period(name) }
  }

  if first_repeat(names) is some(name) { fail Problem.listed_twice(name) }
  wanted = Set.of(names)
  Corridor { ..self, timetable: periods.filter(period => wanted.has(period.name)) }
}

pub fn Corridor.signal_names(self) -> List<Name> {
  claim result == signals_in(@route)

  @route.filter_map(step => if step is :signal(signal) { signal.name } else { none })
}

// The candidates that can spare less than one step, in the order of the route.
pub fn Corridor.candidates_that_never_hold(self) -> List<Signal> {
  @route.filter_map(step => {
    :signal(signal) = step else return none
    if signal.longest_extension() == 0 and @candidates.has(signal.name) { signal } else { none }
  })
}

// After this, adding up the seconds of a journey can't overflow.
fn Corridor.check_length(self) {
  var latest: Int =
    @periods().map(period => period.latest_departure()).max() else panic("there's a period")
  for step in @route {
    latest = latest.checked_add(step.longest_delay()) else fail Problem.too_long
  }
}

fn Step.longest_delay(self) -> Seconds {
  match self {
    :travel(travel) => travel.seconds
    :stop(stop) => {
      possible = stop.delays.filter(delay => delay.odds > 0)
      possible.map(delay => delay.seconds).max() else panic("a stop has a possible delay")
    }
    :signal(signal) => signal.cycle - signal.green
  }
}

fn first_repeat(names: [Text]) -> Text? {
  claim (result is none) == names.all_distinct(name => name)

  var seen = Set<Text>()
  for name in names {
    if not seen.add(name) { return name }
  }

  none
}
