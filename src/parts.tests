// The parts of a route, for tests that build one by hand.
import ./corridor { Delay, Step, Stop, Travel }
import ./signal { Name, Seconds, Signal }

// A signal that's green for the first `green` seconds from `offset` in each minute, and can hold
// its green for 10 more.
pub fn minute_signal(name: Name, offset: Int, green: Int) -> Signal {
  Signal {
    name,
    cycle: 60,
    offset,
    green,
    cross_green: 55 - green,
    cross_min_green: 5,
    max_extension: 10,
  }
}

pub fn light(name: Name, offset: Int, green: Int) -> Step {
  :signal(minute_signal(name, offset, green))
}

pub fn road(seconds: Int) -> Step { :travel(Travel { seconds }) }

// Each delay is its seconds and its odds.
pub fn stop(delays: [(Seconds, Int)]) -> Step {
  :stop(Stop { name: "Portal", delays: delays.map(((seconds, odds)) => Delay { seconds, odds }) })
}
