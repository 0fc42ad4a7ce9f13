import ./corridor { Corridor }
import ./forecast
import ./model { Blocks, DrawnPeriods, FewBlocks, Small }
import ./parts { light, stop }
import ./timetable { Period }

test "the printed chances total exactly one at every point" (departure: Small, blocks: Blocks) {
  expect_totals(model.corridor_of(departure, blocks))
}

test "a timetable's printed chances total exactly one at every point" (
  drawn: DrawnPeriods,
  blocks: FewBlocks,
) {
  expect_totals(model.timetabled(drawn, blocks))
}

// The cells of each point's rows, by its name.
fn rows_by_point(corridor: Corridor) -> Map<Text, List<List<Text>>> {
  lines = as_csv(forecast.run(corridor, corridor.candidates))
    .lines()
    .map(line => line.split(',').map(cell => Text(cell)))
  lines[1..].group_by(cells => cells[1])
}

fn expect_totals(corridor: Corridor) {
  points = rows_by_point(corridor)
  expect points.size == corridor.signal_names().size + 1

  for _, rows in points {
    out_of = number(rows[0][5])
    expect rows.sum(cells => number(cells[3].replace(".", ""))) == 1_000_000_000
    expect rows.sum(cells => number(cells[4])) == out_of
    for cells in rows {
      // Each decimal is within one unit of its exact chance.
      error = number(cells[3].replace(".", "")) * out_of - number(cells[4]) * 1_000_000_000
      expect error.abs() < out_of
    }
  }
}

test "a timetable's chances are the model's, with the smallest out_of" (
  drawn: DrawnPeriods,
  blocks: FewBlocks,
) {
  corridor = model.timetabled(drawn, blocks)
  all = model.journeys(corridor, corridor.candidates)
  for at, rows in rows_by_point(corridor).values() {
    var common = 0
    for cells in rows {
      odds = all.sum(bus => {
        reached = if at < blocks.size { bus.visits[at].arrival } else { bus.now }
        if reached == number(cells[2]) { bus.odds } else { 0 }
      })

      expect number(cells[4]) * all.sum(bus => bus.odds) == odds * number(cells[5])
      common = common.gcd(number(cells[4]))
    }

    expect common == 1
  }
}

test "only a timetable's ways are reduced, even if it has one departure" {
  single = Corridor { departure: 5, route: [stop([(4, 6)])] }
  period = Period { name: "Dawn", first: 5, last: 5, riders: 10 }
  timetabled = Corridor { timetable: [period], route: single.route }
  expect as_csv(forecast.run(single, [])).lines()[1] == "end,,9,1.000000000,6,6"
  expect as_csv(forecast.run(timetabled, [])).lines()[1] == "end,,9,1.000000000,1,1"
}

test "a signal's name can't add a row or a column, or run in a spreadsheet" {
  corridor = Corridor { departure: 5, route: [light("=A,\"B\"\n\u{1b}", 0, 30)] }
  expect as_csv(forecast.run(corridor, [])).lines()[1..] == [
    `"signal","'=A,""B""` + "\u{fffd}\u{fffd}" + `","5","1.000000000","1","1"`,
    "end,,5,1.000000000,1,1",
  ]
}

fn number(cell: Str) -> Int { cell.to_int() else panic("{cell} is a number") }
