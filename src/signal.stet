// One junction's signal, and what happens to a bus that reaches it.
//
// Time is in whole seconds, on a clock that all the signals share. A cycle begins with the bus's
// green. The cross street's green comes later in the cycle, and any seconds that are left over,
// such as amber and all-red, never change.

pub type Seconds = Int where it >= 0
pub type PositiveSeconds = Int where it >= 1
pub type Name = Text where not it.is_blank(), "can't be blank"

pub data Signal {
  name: Name,
  cycle: PositiveSeconds,
  offset: Seconds,  // a second at which the bus's green begins
  green: PositiveSeconds,
  cross_green: Seconds,
  cross_min_green: Seconds,
  max_extension: Seconds,
  extension_step: PositiveSeconds = 1,  // the green is held this many seconds at a time
}
  where green + cross_green <= cycle, "has a green and a cross_green that don't fit in its cycle",
    cross_min_green <= cross_green, "has a cross_green that's below its cross_min_green"

// How a bus gets through a junction. One of the two is always 0.
pub data Crossing {
  wait: Seconds = 0,       // how long the bus stands at the red light
  extension: Seconds = 0,  // how long the green is held for it
}

// Whether the bus's light is green in this second, if the green is held for `extension` seconds.
pub spec fn Signal.is_green(self, second: Int, extension: Int) -> Bool {
  (second - @offset).floor_mod(@cycle) < @green + extension
}

// Whether the team's limit and the cross street's minimum both allow this extension.
pub spec fn Signal.allows(self, extension: Int) -> Bool {
  0 <= extension <= @max_extension and @cross_green - extension >= @cross_min_green
}

// Whether the controller can hold its green for just this long.
pub spec fn Signal.is_whole_steps(self, extension: Int) -> Bool { extension % @extension_step == 0 }

// The second in which a bus crosses: at once if the light is green or may be held green, and
// otherwise when the next cycle begins.
pub spec fn Signal.leaving(self, arrival: Int, is_equipped: Bool) -> Int {
  room = if is_equipped { min(@max_extension, @cross_green - @cross_min_green) } else { 0 }
  steps = room / @extension_step
  if @is_green(arrival, steps * @extension_step) { return arrival }
  @offset + ((arrival - @offset).floor_div(@cycle) + 1) * @cycle
}

// Whether a bus that arrives in this second has to wait.
pub spec fn Signal.stops(self, arrival: Int, is_equipped: Bool) -> Bool {
  @leaving(arrival, is_equipped) > arrival
}

// Whether it doesn't, but only because the green is held for more than `extension` seconds.
pub spec fn Signal.holds_beyond(self, extension: Int, arrival: Int, is_equipped: Bool) -> Bool {
  not @stops(arrival, is_equipped) and not @is_green(arrival, extension)
}

// What the team's limit and the cross street's minimum leave for a hold, before steps are counted.
pub fn Signal.spare(self) -> Seconds {
  claim @allows(result) and not @allows(result + 1)

  min(@max_extension, @cross_green - @cross_min_green)
}

// The longest that the green can be held, once the junction is equipped.
pub fn Signal.longest_extension(self) -> Seconds {
  claim @is_whole_steps(result) and @allows(result) and not @allows(result + @extension_step)

  @spare() - @spare() % @extension_step
}

// The least green that any bus can leave the cross street, once the junction is equipped.
pub fn Signal.worst_cross_green(self) -> Seconds {
  claim result >= @cross_min_green
  claim every arrival: Seconds { @cross_green - @crossing(arrival, true).extension >= result }

  // A bus in some second of the cycle does leave it just that.
  claim any arrival in 0..@cycle { @cross_green - @crossing(arrival, true).extension == result }

  spec last_second = (@offset + @green + @longest_extension() - 1).floor_mod(@cycle)
  prove @crossing(last_second, true).extension == @longest_extension()
  @cross_green - @longest_extension()
}

// The green is held only if that gets the bus through, and for the fewest whole steps that do.
pub fn Signal.crossing(self, arrival: Seconds, is_equipped: Bool) -> Crossing {
  claim arrival + result.wait == @leaving(arrival, is_equipped)

  // The cross street keeps its minimum green, and only an equipped junction takes any of it.
  claim @allows(result.extension)
  claim is_equipped or result.extension == 0

  // The bus crosses on green, and it's never kept waiting at one.
  claim @is_green(arrival + result.wait, result.extension)
  claim every second in arrival..arrival + result.wait { not @is_green(second, 0) }

  // An equipped junction stops the bus only if no allowed number of steps would let it through.
  claim if is_equipped and result.wait > 0 {
    every extension: Int {
      not (@is_whole_steps(extension) and @allows(extension) and @is_green(arrival, extension))
    }
  }

  // The cross street pays for whole steps, and none is taken from it in vain.
  claim @is_whole_steps(result.extension)
  claim if result.extension > 0 {
    result.wait == 0 and not @is_green(arrival, result.extension - @extension_step)
  }

  phase = (arrival - @offset).floor_mod(@cycle)
  if phase < @green { return Crossing {} }

  needed = phase - @green + 1
  if is_equipped and needed <= @longest_extension() {
    return Crossing { extension: needed.round_up(@extension_step) }
  }

  Crossing { wait: @cycle - phase }
}

// With a step of 1, the green is held for just the seconds that the bus needs, if they're allowed.
pub proof fn one_second_steps(signal: Signal, arrival: Seconds, is_equipped: Bool) {
  require signal.extension_step == 1

  spec phase = (arrival - signal.offset).floor_mod(signal.cycle)
  spec needed = max(phase - signal.green + 1, 0)
  spec gets_through = needed == 0 or (is_equipped and signal.allows(needed))
  spec crossing = signal.crossing(arrival, is_equipped)
  claim crossing.extension == if gets_through { needed } else { 0 }
  claim crossing.wait == if gets_through { 0 } else { signal.cycle - phase }
}

// A bus that arrives no later, at a junction that's at least as well equipped, leaves no later.
pub proof fn never_overtaken(
  signal: Signal,
  early: Int,
  early_is_equipped: Bool,
  late: Int,
  late_is_equipped: Bool,
) {
  require early <= late, early_is_equipped or not late_is_equipped

  claim signal.leaving(early, early_is_equipped) <= signal.leaving(late, late_is_equipped)
}

// A bus that arrives a whole number of cycles later leaves just that much later.
pub proof fn same_each_cycle(signal: Signal, arrival: Int, shift: Int, is_equipped: Bool) {
  require shift % signal.cycle == 0

  claim signal.leaving(arrival + shift, is_equipped) == signal.leaving(arrival, is_equipped) + shift
}
