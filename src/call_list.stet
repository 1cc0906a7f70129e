// Reads a list of calls, which `calls` printed or a planner wrote.
import csv
import time { YearMonth }
import ./fleet { Leased }
import ./input
import ./records { WagonId }

data Row { wagon: WagonId, month: YearMonth }

Row is csv.Csv

// For each wagon, the month in which it's called, where `start` is 0. With `within`, a call has to
// be in that many months from the start.
pub fn read(text: Str, wagons: [Leased], start: YearMonth, within: Size? = none) -> List<Size?> {
  claim if succeeds {
    result.size == wagons.size and every i, call in result {
      if call is some(month) { month < wagons[i].months }
    }
  }

  claim if succeeds and within is some(limit) {
    every call in result {
      if call is some(month) { month < limit }
    }
  }

  var positions = Map<Text, Size>(), calls = List<Size?>.filled(wagons.size, none)
  for position, wagon in wagons { positions[wagon.id] = position }
  input.each_row<Row>(text, (row, line) => {
    // A printed id has a mark if a spreadsheet would run it. One that's typed in may not.
    unmarked = csv.unescape_formula(row.wagon)
    id = if positions.has(unmarked) { unmarked[..] } else { row.wagon[..] }
    month = start.months_until(row.month)
    if positions.get(id) is some(position) and 0 <= month < wagons[position].months {
      if calls[position] is not none { fail input.invalid_line(line, "{id} has a call already") }
      if within is some(limit) and month >= limit {
        fail input.invalid_line(
          line,
          "{id} is called in {row.month}, which is past --within {limit}",
        )
      }

      calls[position] = month
    } else {
      fail input.invalid_line(line, "{id} isn't on lease in {row.month} of this forecast")
    }
  })

  calls
}
