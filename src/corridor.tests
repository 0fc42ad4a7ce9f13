const example = """
  \{
    "departure": 5,
    "candidates": ["Calle 45"],
    "route": [
      \{"type": "stop", "name": "Marly", "delays": [\{"seconds": 12, "odds": 3}]},
      \{"type": "travel", "seconds": 40},
      \{"type": "signal", "name": "Calle 45", "cycle": 60, "offset": 10, "green": 30,
        "cross_green": 24, "cross_min_green": 15, "max_extension": 8},
      \{"type": "signal", "name": "Calle 53", "cycle": 90, "offset": 0, "green": 50,
        "cross_green": 40, "cross_min_green": 40, "max_extension": 0}
    ]
  }
  """

// The message for the example, once `from` is replaced by `to`.
fn refusal(from: Str, to: Str) -> Text {
  _ = read(example.replace(from, to)) catch problem { return problem.message() }
  "accepted"
}

test "a corridor is read in order" {
  corridor = read(example)
  expect corridor.departure == 5
  expect corridor.route[0]
    == :stop(Stop { name: "Marly", delays: [Delay { seconds: 12, odds: 3 }] })
  expect corridor.route[1] == :travel(Travel { seconds: 40 })
  expect corridor.signal_names() == ["Calle 45", "Calle 53"]
  expect corridor.candidates == ["Calle 45"]
}

test "an impossible signal plan is refused" {
  expect refusal(`"cycle": 60`, `"cycle": 53`)
    == `line 7: "route[2]": has a green and a cross_green that don't fit in its cycle`
  expect refusal(`"cycle": 60`, `"cycle": 54`) == "accepted"
  expect refusal(`"cross_min_green": 15`, `"cross_min_green": 25`)
    == `line 7: "route[2]": has a cross_green that's below its cross_min_green`
  expect refusal(`"green": 30`, `"green": 0`) == `line 7: "route[2].green": must be at least 1`
  expect refusal(`"green": 30`, `"green": 9223372036854775807`)
    == `line 7: "route[2]": has a green and a cross_green that don't fit in its cycle`
}

test "a minimum green that's missing or misspelled isn't taken to be 0" {
  expect refusal(`"cross_min_green": 15,`, "") == `line 7: "route[2].cross_min_green": is needed`
  expect refusal(`"cross_min_green": 15`, `"cross_min": 15`)
    == `line 8: "route[2]": "cross_min" isn't allowed here. Did you mean cross_green?`
}

// Each kind of object in a corridor, by its path and a field that it has.
table Place | path: Str                | field: Str {
  top       | ""                       | `"timetable"`
  period    | `"timetable[0]": `       | `"riders"`
  stop      | `"route[0]": `           | `"type": "stop"`
  delay     | `"route[0].delays[0]": ` | `"odds"`
  travel    | `"route[1]": `           | `"seconds": 40`
  signal    | `"route[3]": `           | `"max_extension": 0`
}

// The JSON library's "Did you mean" for this input, if it has one.
fn suggestion(input: Str) -> Text {
  _ = json.decode_strict<Corridor>(input) catch error {
    (_, meant) = "{error}".cut_text(". Did you mean ")
    return if meant is some(field) { ". Did you mean {field}" } else { "" }
  }

  ""
}

test "any unknown field is named, wherever it is, with the line of its name" (
  place: Place,
  ending: Text,
) {
  // No real field begins like this.
  name = "what's this?{ending}"
  gap = each("", " \t", "\r\n\n ")
  value = each(`"new: \"mast\""`, `{"a": [1]}`, "null")
  source = each("", "\u{feff}")
    + example.replace(`"departure": 5`, "\"timetable\": [{period_json("A", 0, 0)}]")
  (before, some(after)) = source.cut_text(place.field) else panic("the example has the field")

  input = "{before}{json.quote(name)}{gap}:{gap}{value}, {place.field}{after}"
  _ = read(input) catch problem {
    line = before.count("\n") + 1
    expect problem.message()
      == "line {line}: {place.path}\"{name}\" isn't allowed here{suggestion(input)}"
    return
  }

  panic("the field was accepted")
}

test "a field that's misspelled or repeated is named" {
  expect refusal(`"departure"`, `"what's this?Departure"`)
    == `line 2: "what's this?Departure" isn't allowed here. Did you mean departure?`
  expect refusal(`"green": 30`, each(`"gren": 30`, `"gr\u0065n": 30`))
    == `line 7: "route[2]": "gren" isn't allowed here. Did you mean green?`
  expect refusal("candidates", "candidate")
    == `line 3: "candidate" isn't allowed here. Did you mean candidates?`
  expect refusal(`"seconds": 40`, `"seconds": 40, "seconds": 4`)
    == `line 6: "route[1].seconds": appears twice`
  expect refusal(`"seconds": 40`, `"seconds": 40, "type": "stop"`)
    == `line 6: "route[1].type": appears twice`
}

// The message for the example, once its first signal has this step.
fn step_refusal(step: Str) -> Text {
  refusal(`"max_extension": 8`, "\"max_extension\": 8, \"extension_step\": {step}")
}

test "each signal has its own step, which is 1 if it's left out" {
  route = read(example.replace(`"cycle": 60`, `"cycle": 60, "extension_step": 4`)).route
  expect route[2] is :signal(Signal { extension_step: 4, .. })
  expect route[3] is :signal(Signal { extension_step: 1, .. })
}

test "a step is a whole number of at least 1, and any other value is refused by name" {
  expect step_refusal(each("1", "9", "9223372036854775807")) == "accepted"
  for step in ["0", "-4"] {
    expect step_refusal(step) == `line 8: "route[2].extension_step": must be at least 1`
  }

  for step in ["2.5", `"4"`, "null", "true", "[4]", `{}`, "9223372036854775808", "1e400"] {
    expect step_refusal(step).starts_with(`line 8: "route[2].extension_step": `)
  }
}

test "odds are whole numbers, and some delay has to be possible" {
  expect refusal(`"odds": 3`, `"odds": 0.5`)
    == `line 5: "route[0].delays[0].odds": must be a whole number`
  expect refusal(`"odds": 3`, `"odds": -1`)
    == `line 5: "route[0].delays[0].odds": must be at least 0`
  expect refusal(`"odds": 3`, `"odds": 0`)
    == `line 5: "route[0]": needs a delay whose odds are above 0`
  expect refusal(`{"seconds": 12, "odds": 3}`, "")
    == `line 5: "route[0]": needs a delay whose odds are above 0`
}

test "a name picks out one signal" {
  expect refusal("Calle 53", "Calle 45") == `two signals are named "Calle 45"`
  expect refusal(`["Calle 45"]`, `["Marly"]`) == `the route has no signal named "Marly"`
  expect refusal(`["Calle 45"]`, `["Calle 45", "Calle 45"]`) == `"Calle 45" is listed twice`
  expect refusal("Calle 53", " ") == `line 9: "route[3].name": can't be blank`
}

test "a journey whose seconds would overflow is refused" {
  // The longest delays add up to 12 + 40 + 30 + 40 seconds.
  expect refusal(`"departure": 5`, "\"departure\": {Int.max_value() - 122}") == "accepted"
  expect refusal(`"departure": 5`, "\"departure\": {Int.max_value() - 121}")
    == "the journey could end after second 9223372036854775807"
}

test "a delay with odds of 0 can't make a journey too long" {
  expect refusal(`"odds": 3}`, `"odds": 3}, {"seconds": 9223372036854775807, "odds": 0}`)
    == "accepted"
  expect refusal(`"odds": 3}`, `"odds": 3}, {"seconds": 9223372036854775807, "odds": 1}`)
    == "the journey could end after second 9223372036854775807"
}

// The message for the example, with these periods in place of its departure.
fn timetable_refusal(periods: Str) -> Text {
  refusal(`"departure": 5`, "\"timetable\": [{periods}]")
}

fn period_json(name: Str, first: Int, last: Int, interval: Int = 1, riders: Int = 1) -> Text {
  "\{\"name\": \"{name}\", \"first\": {first}, \"last\": {last}, "
    + "\"every\": {interval}, \"riders\": {riders}}"
}

test "a corridor has a departure or a timetable, and the timetable has a period" {
  one_of_them = "line 1: needs a departure or a timetable, but not both"
  expect refusal(`"departure": 5,`, "") == one_of_them
  expect refusal(`"departure": 5`, "\"departure\": 5, \"timetable\": [{period_json("A", 0, 0)}]")
    == one_of_them
  expect timetable_refusal("") == `line 2: "timetable": needs at least one period`
  expect refusal(`"departure": 5`, `"departure": 5, "timetable": null`)
    == `line 2: "timetable": is null`
}

test "only a period's every may be left out" {
  source = `{"route": [], "timetable": [{"name": "A", "first": 3, "last": 5, "riders": 9}]}`
  expect read(source).periods() == [Period { name: "A", first: 3, last: 5, interval: 1, riders: 9 }]
  expect timetable_refusal(`{"name": "A", "first": 3, "last": 5}`)
    == `line 2: "timetable[0].riders": is needed`
  expect timetable_refusal(`{"name": "A", "first": 3, "riders": 9}`)
    == `line 2: "timetable[0].last": is needed`
}

test "an impossible period is refused" {
  expect timetable_refusal(period_json("A", -1, 5))
    == `line 2: "timetable[0].first": must be at least 0`
  expect timetable_refusal(period_json("A", 6, 5))
    == `line 2: "timetable[0]": has a last that's before its first`
  expect timetable_refusal(period_json("A", 0, 5, interval: 0))
    == `line 2: "timetable[0].every": must be at least 1`
  expect timetable_refusal(period_json("A", 0, 5, riders: 0))
    == `line 2: "timetable[0].riders": must be at least 1`
}

test "periods' names have to differ, and are compared exactly" {
  peak = period_json("Peak", 0, 5)
  expect timetable_refusal("{peak}, {period_json("Peak", 9, 9)}") == `two periods are named "Peak"`
  expect timetable_refusal("{peak}, {period_json("Peak ", 0, 5)}, {period_json("peak", 0, 5)}")
    == "accepted"
}

test "a timetable has at most 100,000 departures, counting those that overlap twice" {
  too_many = `line 2: "timetable[0]": has more than 100,000 departures`
  expect timetable_refusal(period_json("A", 0, 199_999, interval: 2)) == "accepted"
  expect timetable_refusal(period_json("A", 0, 200_000, interval: 2)) == too_many
  expect timetable_refusal(period_json("Forever", 0, Int.max_value())) == too_many

  half = period_json("A", 1, 50_000)
  expect timetable_refusal("{half}, {period_json("B", 1, 50_000)}") == "accepted"
  expect timetable_refusal("{half}, {period_json("B", 0, 50_000)}")
    == "the timetable has more than 100,000 departures"
}

test "a timetable is too long only if its latest departure is" {
  // The latest that's allowed is 122 s before the end of the clock, and no bus leaves at `last`.
  end = Int.max_value()
  early = period_json("Early", 0, 9)
  expect timetable_refusal("{period_json("Late", end - 322, end, interval: 200)}, {early}")
    == "accepted"
  expect timetable_refusal("{period_json("Late", end - 321, end, interval: 200)}, {early}")
    == "the journey could end after second 9223372036854775807"
}

test "damaged input is read or refused, and never panics" (position: u16, new_byte: u8?) {
  periods = "{period_json("A", 7, 90, interval: 9)}, {period_json("B", 0, Int.max_value(), interval: 1 << 62)}"
  timetabled = example.replace(`"departure": 5`, "\"timetable\": [{periods}]")
  var input = copy each(Text(example), timetabled).bytes
  index = Int(position) % input.size
  if new_byte is some(byte) { input[index] = byte } else { input.truncate(index) }
  _ = read(input) catch problem {
    expect not problem.message().is_blank()
    return
  }
}

test "a file that isn't UTF-8 is refused" {
  expect read(concat([[u8(128)], example])) fails :not_utf8
}
