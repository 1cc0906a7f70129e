// The hours that the workshop expects to have in each month.
import csv
import time { YearMonth }
import ./forecast { Hours }
import ./input { InputError }

type AvailableHours = Hours where it >= 0, "can't be negative"

data Row { month: YearMonth, hours: AvailableHours }

Row is csv.Csv

// The hours for each month from `start`.
pub type Capacity {
  pub readonly start: YearMonth,
  pub readonly by_month: List<Hours>,
  rows: ProofOnly<List<Row>>,
}
  claim every offset, hours in @by_month { are_given(hours, number_of(@start) + offset, @rows) }

spec fn number_of(month: YearMonth) -> Int { 12 * month.year + month.month }

// The latest row that's not after this month has these hours.
spec fn are_given(hours: Hours, month: Int, rows: [Row]) -> Bool {
  any row in rows { row.hours == hours and is_in_force(row, month, rows) }
}

spec fn is_in_force(row: Row, month: Int, rows: [Row]) -> Bool {
  number_of(row.month) <= month
    and every other in rows { not (number_of(row.month) < number_of(other.month) <= month) }
}

// A row holds until the next one's month. No month's capacity is guessed, so the first row can't be
// later than `start`.
pub fn read(text: Str, start: YearMonth, month_count: Size) -> Capacity {
  claim if succeeds {
    result.start == start and result.by_month.size == month_count
  }

  var rows = List<Row>(), months = Set<Int>()
  input.each_row<Row>(text, (row, line) => {
    offset = start.months_until(row.month)
    if months.has(offset) {
      fail input.invalid_line(line, "{row.month} has a row already")
    }

    months.add(offset)
    rows.push(row)
  })

  Capacity.of(rows, start, month_count)
    else fail InputError { message: "there's no row for {start} or an earlier month" }
}

fn Capacity.of(take rows: List<Row>, start: YearMonth, month_count: Size) -> Capacity? {
  claim (result is none) == every row in old rows { number_of(row.month) > number_of(start) }
  claim if result is some(made) {
    made.start == start
      and made.by_month.size == month_count
      and is_permutation(made.rows, old rows)
  }

  rows.sort_by_int(row => start.months_until(row.month))

  if start.months_until((try rows.first()).month) > 0 { return none }

  var by_month = List<Hours>(), latest: Size = 0
  for offset in 0..month_count {
    while latest + 1 < rows.size and start.months_until(rows[latest + 1].month) <= offset {
      invariant latest < rows.size and number_of(rows[latest].month) <= number_of(start) + offset

      latest += 1
    }

    by_month.push(rows[latest].hours)
  }

  Capacity { start, by_month, rows: proof_only(rows) }
}

const december = YearMonth { year: 2026, month: 12 }

test "a row holds until the next month that has one, in any order" {
  text = "month,hours\n2027-03,90.5\n2026-06,70\n2027-02,0\n2020-01,5\n2030-01,1"
  expect read(text, december, 5).by_month == [70, 70, 0, 90.5, 90.5]
  expect read("month,hours\n2026-11,1\n2026-12,2", december, 2).by_month == [2, 2]
}

test "a capacity that's missing, repeated or negative is refused" {
  rows = each("", "2027-01,5", "2026-12,5\n2026-12,6", "2026-12,-1", "2026-12,")
  expect read("month,hours\n{rows}", december, 2) fails InputError { .. }
}
