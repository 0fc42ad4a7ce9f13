// The messages and exit codes for mistakes in the options and in the corridor.
import json
import server/scenarios { run_command }
import ../corridor { Corridor }
import ../parts { light, road }
import ../timetable { Period }
import ./corridors { night, peak, peak_and_night, stepped_a, two_lights_json, with_timetable }
import ./tool { refused, run_on, with_tool }

test "each mistake has its message and exit code" with scenarios {
  with_tool(() => {
    expect run_command("forecast in.json -e C") == refused(1, `the route has no signal named "C"`)
    expect run_command("arrivals in.json -e C") == refused(1, `the route has no signal named "C"`)
    expect run_command("forecast in.json -e A -e A") == refused(1, `"A" is listed twice`)
    expect run_command("forecast -", input: `{"route": []}`)
      == refused(1, "line 1: needs a departure or a timetable, but not both")
    expect run_command("forecast gone.json") == refused(2, `"gone.json": no such file or folder`)
    expect run_command("plan - -n 1", input: `{"departure": 0, "route": []}`)
      == refused(1, "the corridor lists no candidates to choose from")
    expect run_command("plan in.json -n 0").exit_code == 2
    expect run_command("forecast").exit_code == 2
  })
}

test "the help and a refusal give the same least budget" with scenarios {
  with_tool(() => {
    expect run_command("plan --help").stdout.lines()[2]
      == "  -n, --junctions N  equip at most this many (at least 1) (required)"
    expect run_command("plan in.json -n -1")
      == refused(2, "--junctions must be at least 1 (see --help)")
  })
}

test "a budget is refused just when it's below 1, and says so" (budget: Int) with scenarios {
  with_tool(() => {
    outcome = run_command("plan in.json --junctions={budget}")
    if budget < 1 {
      expect outcome == refused(2, "--junctions must be at least 1 (see --help)")
    } else {
      expect outcome.exit_code == 0
      expect outcome.stdout.contains("Equipping A + B saves 24.75 s") == (budget >= 2)
    }
  })
}

test "a period has to be in the timetable, and be listed once" with scenarios {
  command = each("plan - -n 1", "forecast -", "arrivals -")
  with_tool(() => {
    for name in ["Sunday", "night", "Night ", "Overall", ""] {
      expect run_on(peak_and_night(), "{command} --period Peak --period '{name}'")
        == refused(1, "the timetable has no period named \"{name}\"")
    }

    expect run_on(peak_and_night(), "{command} --period Night --period Night")
      == refused(1, `"Night" is listed twice`)
    expect run_command("{command} --period Departure", input: two_lights_json)
      == refused(1, `the corridor has no timetable, so it has no period named "Departure"`)
  })
}

test "a mistake in a timetable has exit code 1" with scenarios {
  both = json.encode(peak_and_night()).replace(`"timetable"`, `"departure": 0, "timetable"`)
  forever = `{"name": "Forever", "first": 0, "last": 9223372036854775807, "riders": 1}`
  with_tool(() => {
    expect run_command("forecast -", input: both)
      == refused(1, "line 1: needs a departure or a timetable, but not both")
    expect run_command("forecast -", input: "\{\"timetable\": [{forever}], \"route\": []}")
      == refused(1, `line 1: "timetable[0]": has more than 100,000 departures`)
  })
}

test "a mistake in a period that isn't chosen still gets the file refused" with scenarios {
  endless = with_timetable(peak_and_night(), [peak, Period { ..night, last: 100620 }])
  end = Int.max_value()
  late = with_timetable(peak_and_night(), [peak, Period { ..night, first: end, last: end }])
  with_tool(() => {
    expect run_on(endless, "forecast - --period Peak")
      == refused(1, "the timetable has more than 100,000 departures")
    expect run_on(late, "forecast - --period Peak")
      == refused(1, "the journey could end after second 9223372036854775807")
  })
}

fn with_step_at_a(step: Str) -> List<u8> {
  two_lights_json.replace(`"name": "A"`, "\"name\": \"A\", \"extension_step\": {step}")
}

test "a mistake in a step has exit code 1" with scenarios {
  field = `line 8: "route[2].extension_step"`
  with_tool(() => {
    expect run_command("forecast -", input: with_step_at_a("0"))
      == refused(1, "{field}: must be at least 1")
    expect run_command("plan - -n 1", input: with_step_at_a("2.5"))
      == refused(1, "{field}: must be a whole number")
  })
}

test "an unknown field is named, and its line is given once" with scenarios {
  input = json.encode(Corridor { departure: 0, route: [road(15), :signal(stepped_a)] })
    .replace(`"max_extension":12`, `"max_extension":12, "comment": "new mast"`)
  with_tool(() => {
    expect run_command("forecast -", input: input)
      == refused(1, `line 1: "route[1]": "comment" isn't allowed here`)
    expect run_command("forecast -", input: input.replace("comment", `a\n\u001bb`))
      == refused(1, `line 1: "route[1]": "a\x0a\x1bb" isn't allowed here`)
  })
}

test "a period's misspelled every is refused, and not taken to be 1" with scenarios {
  period = Period { name: "Peak", first: 0, last: 600, interval: 60, riders: 9 }
  input = json.encode(Corridor { timetable: [period], route: [light("A", 0, 30)] })
  with_tool(() => {
    expect run_command("forecast -", input: input.replace("every", "evry"))
      == refused(1, `line 1: "timetable[0]": "evry" isn't allowed here. Did you mean every?`)
  })
}
