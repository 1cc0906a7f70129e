fn sample(worst: WorstGrade) -> Rates {
  Rates.new(Scale { worst }, (condition, part) => F64(condition.brakes + Int(part)) / 8.0)
}

fn problem(text: Str) -> Text {
  _ = Rates.from_csv(text) catch e { return e.message }
  "none"
}

test "rates read back from their file" {
  rates = sample(each(2..=5))
  expect Rates.from_csv(rates.to_csv()) == rates
}

test "the file has a row for each state" {
  expect sample(2).to_csv().lines()[..3] == [
    "wheels,brakes,body,wheels_per_year,brakes_per_year,body_per_year",
    "1,1,1,0.125000,0.250000,0.375000",
    "1,1,2,0.125000,0.250000,0.000000",
  ]
}

test "a file that's cut off isn't taken for a smaller scale" {
  lines = sample(3).to_csv().lines()
  expect problem(lines[..each(1..28)].join("\n")) != "none"
}

test "a damaged file is refused with a reason" {
  text = sample(2).to_csv()
  expect problem("") == `there's no column "wheels"`
  expect problem(text + "1,1,1,0,0,0\n") == "line 10: 1/1/1 has a row already"
  expect problem(text.replace("2,2,2,0.000000", "2,2,2,1"))
    == "in 2/2/2, the wheels can't wear any further"
  expect problem(text.replace("1,1,1,0.125000", "1,1,1,{each("-1", "1e7", "NaN")}"))
    .contains("line 2")
  expect problem(text + "1,1\n").contains("line 10")
}
