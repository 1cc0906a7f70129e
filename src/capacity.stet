// The hours that the workshop expects to have in each month.
import csv
import time { YearMonth }
import ./forecast { Hours }
import ./input { InputError }

type AvailableHours = Hours where it >= 0, "can't be negative"

data Row { month: YearMonth, hours: AvailableHours }

Row is csv.Csv

// Returns the hours for this many months from `start`. A row holds until the next one's month. No
// month's capacity is guessed, so the first row can't be later than `start`.
pub fn read(text: Str, start: YearMonth, month_count: Size) -> List<Hours> {
  var hours_by_offset = Map<Int, Hours>()
  input.each_row<Row>(text, (row, line) => {
    offset = start.months_until(row.month)
    if hours_by_offset.has(offset) {
      fail input.invalid_line(line, "{row.month} has a row already")
    }

    hours_by_offset[offset] = row.hours
  })

  first = hours_by_offset.entry_list().filter(entry => entry.key <= 0).max_by(entry => entry.key)
    else fail InputError { message: "there's no row for {start} or an earlier month" }
  var by_month = List<Hours>(), hours = first.value
  for offset in 0..month_count {
    if hours_by_offset.get(offset) is some(changed) { hours = changed }
    by_month.push(hours)
  }

  by_month
}

const december = YearMonth { year: 2026, month: 12 }

test "a row holds until the next month that has one, in any order" {
  text = "month,hours\n2027-03,90.5\n2026-06,70\n2027-02,0\n2020-01,5\n2030-01,1"
  expect read(text, december, 5) == [70, 70, 0, 90.5, 90.5]
  expect read("month,hours\n2026-11,1\n2026-12,2", december, 2) == [2, 2]
}

test "a capacity that's missing, repeated or negative is refused" {
  rows = each("", "2027-01,5", "2026-12,5\n2026-12,6", "2026-12,-1", "2026-12,")
  expect read("month,hours\n{rows}", december, 2) fails InputError { .. }
}
