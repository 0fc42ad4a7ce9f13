// The corridors that the tests in this folder share.
import ../corridor { Corridor, Step }
import ../parts { road, stop }
import ../signal { Seconds, Signal }
import ../timetable { Period, Timetable }

// The bus reaches A at second 25 (1 in 4) or 32 (3 in 4), and A is green until 30. B is 20 s on,
// and is green from 25 to 50 and from 85. So A's extension only brings the bus to a red light at B,
// unless B is held too.
pub const two_lights_json: [u8] = embed "../../examples/two-lights.json"
pub const caracas_json: [u8] = embed "../../examples/caracas.json"
pub const caracas_day_json: [u8] = embed "../../examples/caracas-day.json"

pub fn two_lights() -> Corridor { corridor.read(two_lights_json) }
pub fn caracas() -> Corridor { corridor.read(caracas_json) }

// The corridor with these periods in place of its departure.
pub fn with_timetable(original: Corridor, periods: Timetable) -> Corridor {
  Corridor { ..original, departure: none, timetable: periods }
}

// The first of the two lights. It's green for the first 30 s of each minute, and can spare 6 s.
pub const signal_a = Signal {
  name: "A",
  cycle: 60,
  offset: 0,
  green: 30,
  cross_green: 24,
  cross_min_green: 18,
  max_extension: 10,
}

// The same green, but it can spare 12 s, which it holds 4 s at a time.
pub const stepped_a = Signal {
  ..signal_a,
  cross_green: 26,
  cross_min_green: 10,
  max_extension: 12,
  extension_step: 4,
}

// A bus that leaves at second 0, and reaches A 15 s after one of these (seconds, odds) delays.
pub fn one_light(delays: [(Seconds, Int)], a: Signal = stepped_a) -> Corridor {
  Corridor { departure: 0, candidates: ["A"], route: [stop(delays), road(15), :signal(a)] }
}

pub const peak = Period { name: "Peak", first: 12, last: 200, interval: 60, riders: 900 }
pub const night = Period { name: "Night", first: 622, last: 622, riders: 100 }

// With no delays, a Peak bus passes A and just misses B's green, and the Night bus just misses A's.
pub fn peak_and_night() -> Corridor {
  b = Signal { ..signal_a, name: "B", offset: 10 }
  route: List<Step> = [road(10), :signal(signal_a), road(20), :signal(b)]
  Corridor { timetable: [peak, night], candidates: ["A", "B"], route }
}
