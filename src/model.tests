// Small corridors to test with, and a slow model of the bus. The model shares no logic with the
// program: it follows each combination of delays by itself, and watches each light second by
// second.
import big { Integer }
import ./corridor { Corridor, Delay, Step, Stop, Travel }
import ./fraction { Fraction }
import ./signal { Name, Signal }
import ./timetable { Period }

// These are small, so that the bus often arrives just as a light changes.
pub type Small = Int where 0 <= it <= 5

// A stop, some road and a signal.
pub data Block {
  delays: [Small; 2],
  odds: [Small; 2],
  travel: Small,
  offset: Small,
  green: Small,
  cross_min_green: Small,
  cross_spare: Small,
  clearance: Small,
  max_extension: Small,
  step: Small,
  is_chosen: Bool,
}

pub type Blocks = List<Block> where it.size <= 6

// The signals are named S0, S1 and so on, and those of the chosen blocks are the candidates.
pub fn corridor_of(departure: Small, blocks: [Block]) -> Corridor {
  var route = List<Step>(), candidates = List<Name>()
  for index, block in blocks {
    delays: List<Delay> = [
      Delay { seconds: block.delays[0], odds: block.odds[0] },
      Delay { seconds: block.delays[1], odds: block.odds[1] + 1 },
    ]

    green = block.green + 1
    cross_green = block.cross_min_green + block.cross_spare
    route.push(:stop(Stop { name: "P{index}", delays }))
    route.push(:travel(Travel { seconds: block.travel }))
    route.push(:signal(Signal {
      name: "S{index}",
      cycle: green + cross_green + block.clearance,
      offset: block.offset,
      green,
      cross_green,
      cross_min_green: block.cross_min_green,
      max_extension: block.max_extension,
      extension_step: block.step % 3 + 1,  // A longer one would seldom fit.
    }))

    if block.is_chosen { candidates.push("S{index}") }
  }

  Corridor { departure, route, candidates }
}

// A corridor's signals, in order. A drawn corridor has one for each of its blocks.
pub fn signals(corridor: Corridor) -> List<Signal> {
  corridor.route.filter_map(step => if step is :signal(signal) { signal } else { none })
}

// A period of a drawn timetable. Those of one list often overlap, and come in any order.
pub data DrawnPeriod { first: Small, length: Small, interval: Small, riders: Small }

pub type DrawnPeriods = List<DrawnPeriod> where 1 <= it.size <= 3
pub type FewBlocks = List<Block> where it.size <= 4

// The periods are named T0, T1 and so on.
pub fn timetabled(drawn: DrawnPeriods, blocks: [Block]) -> Corridor {
  periods = List.filled_by(drawn.size, index => {
    period = drawn[index]
    Period {
      name: "T{index}",
      first: 3 * period.first,
      last: 3 * period.first + period.length,
      interval: period.interval % 3 + 1,
      riders: period.riders + 1,
    }
  })

  Corridor { ..corridor_of(0, blocks), departure: none, timetable: periods }
}

pub fn departures(period: Period) -> List<Int> {
  var all = List<Int>()
  for second in period.first..=period.last {
    if (second - period.first) % period.interval == 0 { all.push(second) }
  }

  all
}

pub data Visit { arrival: Int, wait: Int, cross_green: Int }
pub data Journey { period: Text, departure: Int, odds: Int, now: Int, visits: List<Visit> }

pub fn Journey.time(self) -> Int { @now - @departure }

fn buses(corridor: Corridor) -> List<Journey> {
  if corridor.departure is some(departure) {
    return [Journey { period: "", departure, odds: 1, now: departure, visits: [] }]
  }

  // Any count of up to 6 departures divides 60.
  periods = corridor.timetable else panic("there's a timetable")
  periods.flat_map(period => {
    odds = period.riders * 60 / departures(period).size
    departures(period).map(departure => {
      Journey { period: period.name, departure, odds, now: departure, visits: [] }
    })
  })
}

pub fn journeys(corridor: Corridor, equipped: [Name]) -> List<Journey> {
  var all = buses(corridor)
  for step in corridor.route {
    match step {
      :travel(travel) => for edit journey in all { journey.now += travel.seconds }
      :stop(stop) => {
        all = all.flat_map(journey => stop.delays.map(delay => {
          Journey { ..journey, odds: journey.odds * delay.odds, now: journey.now + delay.seconds }
        }))
      }
      :signal(signal) => for edit journey in all {
        visit = visit_signal(signal, journey.now, equipped.has(signal.name))
        journey.now += visit.wait
        journey.visits.push(visit)
      }
    }
  }

  all.filter(journey => journey.odds > 0)
}

fn visit_signal(signal: Signal, arrival: Int, is_equipped: Bool) -> Visit {
  var start: Int = signal.offset
  while start > arrival { start -= signal.cycle }
  while start + signal.cycle <= arrival { start += signal.cycle }

  // The controller moves one whole step at a time from the cross street to the bus.
  step = signal.extension_step
  var red_from = start + signal.green, cross_green: Int = signal.cross_green, held = 0
  while is_equipped and red_from <= arrival {
    if held + step > signal.max_extension or cross_green - step < signal.cross_min_green { break }
    red_from += step
    held += step
    cross_green -= step
  }

  if arrival < red_from { return Visit { arrival, wait: 0, cross_green } }
  Visit { arrival, wait: start + signal.cycle - arrival, cross_green: signal.cross_green }
}

// The least green that an equipped signal leaves its cross street, for a bus in any second.
pub fn worst_cross_green(signal: Signal) -> Int {
  greens = List.filled_by(signal.cycle, arrival => visit_signal(signal, arrival, true).cross_green)
  greens.min() else panic("a cycle has a second")
}

pub fn mean(all: [Journey], measure: fn(Journey) -> Int) -> Fraction {
  Fraction(
    Integer.from_int(all.sum(journey => journey.odds * measure(journey))),
    Integer.from_int(all.sum(journey => journey.odds)),
  )
}

pub fn chance(all: [Journey], happens: fn(Journey) -> Bool) -> Fraction {
  mean(all, journey => if happens(journey) { 1 } else { 0 })
}

// The first time after their departures by which at least this share of the journeys has ended.
pub fn percentile(all: [Journey], percent: Int) -> Int {
  needed = percent * all.sum(journey => journey.odds)
  var second = all.map(journey => journey.time()).min() else panic("there's a journey")
  while 100 * all.sum(journey => if journey.time() <= second { journey.odds } else { 0 }) < needed {
    second += 1
  }

  second
}
