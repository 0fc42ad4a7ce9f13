// Adds up the rows of a delay that a stop lists many times, as a log of observed buses does.
import ./corridor { Delay, Odds, Step, Stop, signals_in }
import ./journeys { Measure, tally }
import ./signal { Name, Seconds }

pub fn add_up(route: [Step]) -> List<Step> {
  claim has_fewest_rows(result) and are_alike(result, route)
  claim signals_in(result) == signals_in(route)

  route.map(step => {
    if step is :stop(stop) { :stop(Stop { ..stop, delays: totals(stop.delays) }) } else { step }
  })
}

fn totals(rows: [Delay]) -> List<Delay> {
  claim are_fewest(result)
  claim have_same_odds(result, rows)

  // Odds that don't fit in 64 bits fill one row, and carry over into another.
  var full = List<Delay>(), open = Map<Seconds, Odds>()
  for at, row in rows {
    invariant every filled in full { filled.odds == Int.max_value() }
    invariant every _, odds in open { odds > 0 }
    invariant every seconds: Seconds {
      odds_of(full, seconds) + (open.get(seconds) else 0) == odds_of(rows[..at], seconds)
    }

    if row.odds == 0 { continue }
    edit total = open.get_or_insert(row.seconds, 0)
    room = Int.max_value() - total
    if row.odds <= room {
      total += row.odds
    } else {
      full.push(Delay { ..row, odds: Int.max_value() })
      total = row.odds - room
    }
  }

  full + open.map((seconds, odds) => Delay { seconds, odds })
}

pub spec fn has_fewest_rows(steps: [Step]) -> Bool {
  every step in steps {
    if step is :stop(stop) { are_fewest(stop.delays) }
  }
}

// Whether each delay can happen, and is listed again only when its earlier rows can hold no more.
spec fn are_fewest(delays: [Delay]) -> Bool {
  every at, delay in delays {
    delay.odds > 0 and every earlier in delays[..at] {
      earlier.seconds != delay.seconds or earlier.odds == Int.max_value()
    }
  }
}

spec fn odds_of(rows: [Delay], seconds: Int) -> Int {
  rows.sum(row => if row.seconds == seconds { row.odds } else { 0 })
}

spec fn have_same_odds(one: [Delay], other: [Delay]) -> Bool {
  every seconds: Seconds { odds_of(one, seconds) == odds_of(other, seconds) }
}

// Whether two routes are the same, but for how their stops' delays are split into rows.
pub spec fn are_alike(one: [Step], other: [Step]) -> Bool {
  one.size == other.size and every at, step in one {
    if step is :stop(stop) and other[at] is :stop(alike) {
      stop.name == alike.name and have_same_odds(stop.delays, alike.delays)
    } else {
      step == other[at]
    }
  }
}

// How the delays are split into rows changes nothing about the journeys.
pub proof fn same_odds_same_journeys(
  one: [Step],
  other: [Step],
  equipped: [Name],
  second: Int,
  measure: Measure,
) {
  require are_alike(one, other)

  claim tally(one, equipped, second, measure) == tally(other, equipped, second, measure)
  decreases one.size

  if one.size == 0 { return }
  rest = other[1..]
  match one[0] {
    :travel(travel) =>
      same_odds_same_journeys(one[1..], rest, equipped, second + travel.seconds, measure)
    :stop(stop) => {
      prove every delay in stop.delays {
        tally(one[1..], equipped, second + delay.seconds, measure)
          == tally(rest, equipped, second + delay.seconds, measure)
      } by {
        same_odds_same_journeys(one[1..], rest, equipped, second + delay.seconds, measure)
      }

      :stop(alike) = other[0] else return
      same_sum(stop.delays, alike.delays, delay => tally(rest, equipped, second + delay, measure))
    }
    :signal(light) => {
      leaving = light.leaving(second, equipped.has(light.name))
      same_odds_same_journeys(one[1..], rest, equipped, leaving, measure)
    }
  }
}

// This takes all the rows of one delay out of both lists, and goes on with what's left.
proof fn same_sum(one: [Delay], other: [Delay], value: fn(Int) -> Int) {
  require have_same_odds(one, other)
  claim one.sum(row => row.odds * value(row.seconds))
    == other.sum(row => row.odds * value(row.seconds))
  decreases one.size + other.size

  first = (one + other).first() else return
  take_out(one, first.seconds, value)
  take_out(other, first.seconds, value)
  same_sum(without(one, first.seconds), without(other, first.seconds), value)
}

spec fn without(rows: [Delay], seconds: Int) -> [Delay] {
  rows.filter(row => row.seconds != seconds)
}

proof fn take_out(rows: [Delay], seconds: Int, value: fn(Int) -> Int) {
  spec left = without(rows, seconds)
  claim rows.sum(row => row.odds * value(row.seconds))
    == odds_of(rows, seconds) * value(seconds) + left.sum(row => row.odds * value(row.seconds))
  claim every other: Seconds {
    odds_of(left, other) == if other == seconds { 0 } else { odds_of(rows, other) }
  }

  decreases rows.size

  if rows.size > 0 { take_out(rows[..rows.size - 1], seconds, value) }
}
