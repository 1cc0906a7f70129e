import ./samples { prices_csv }

fn problem(text: Str) -> Text {
  _ = Prices.from_csv(text, Scale { worst: 3 }) catch e { return e.message }
  "none"
}

test "each part and grade needs exactly one price" {
  expect Prices.from_csv(prices_csv, Scale { worst: 3 }).of(:brakes, 3).overhaul_hours == 9.0
  expect problem(prices_csv.replace("body,1,0,0,0,7\n", "")) == "there's no row for body at grade 1"
  expect problem(prices_csv + "\nbody,1,0,0,0,0") == "line 11: body at grade 1 has a row already"
  expect problem(prices_csv + "\nbody,4,0,0,0,0") == "line 11: the rates only go up to grade 3"
  expect problem(prices_csv.replace("wheels,1,0", "wheels,1,-1")).contains("line 2")
}
