import ./corridor { Corridor }
import ./forecast
import ./model { Blocks, Small }

test "the printed chances total exactly one at every point" (departure: Small, blocks: Blocks) {
  corridor = model.corridor_of(departure, blocks)
  lines = as_csv(forecast.run(corridor, corridor.candidates))
    .lines()
    .map(line => line.split(',').map(cell => Text(cell)))
  points = lines[1..].group_by(cells => cells[1])
  expect points.size == blocks.size + 1

  for _, rows in points {
    out_of = number(rows[0][5])
    expect rows.sum(cells => number(cells[3].replace(".", ""))) == 1_000_000_000
    expect rows.sum(cells => number(cells[4])) == out_of
    for cells in rows {
      // Each decimal is within one unit of its exact chance.
      error = number(cells[3].replace(".", "")) * out_of - number(cells[4]) * 1_000_000_000
      expect error.abs() < out_of
    }
  }
}

test "a signal's name can't add a row or a column, or run in a spreadsheet" {
  corridor = Corridor { departure: 5, route: [model.light("=A,\"B\"\n\u{1b}", 0, 30)] }
  expect as_csv(forecast.run(corridor, [])).lines()[1..] == [
    `"signal","'=A,""B""` + "\u{fffd}\u{fffd}" + `","5","1.000000000","1","1"`,
    "end,,5,1.000000000,1,1",
  ]
}

fn number(cell: Str) -> Int { cell.to_int() else panic("{cell} is a number") }
