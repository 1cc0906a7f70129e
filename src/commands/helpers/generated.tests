// Random records. The proofs start from rows that have been read, and stop short of what's printed,
// so the tests that use these go from the files to the output.
import random
import time { Date, DayNumber }
import /src/condition { Part }
import /src/samples
import ./files { Fleet }

// A row of each file. A blank grade is "".
pub data Graded { wagon: Int, day: DayNumber, grades: List<Text> }
pub data Mended { wagon: Int, day: DayNumber, part: Part }

pub data Records { inspections: List<Graded> = [], repairs: List<Mended> = [] }

// Every other id is too long to be its own key.
pub fn id_of(wagon: Int) -> Text { ["W", "31 80 0691 235-7/"][wagon % 2] + "{wagon}" }

pub fn day_of(date: Str) -> DayNumber { (Date.parse(date) else panic("it's a date")).day_number() }

// The rows of inspections and of repairs, each in any order.
pub fn Records.shuffled_rows(self, edit rng: random.Rng) -> (Text, Text) {
  var inspections = @inspections.map(one => row_of(one.wagon, one.day, one.grades.join(",")))
  var repairs = @repairs.map(one => row_of(one.wagon, one.day, one.part.name))
  rng.shuffle(edit inspections)
  rng.shuffle(edit repairs)
  (inspections.join("\n"), repairs.join("\n"))
}

fn row_of(wagon: Int, day: DayNumber, rest: Str) -> Text {
  "{id_of(wagon)},{Date.from_day_number(day)},{rest}"
}

// Six wagons on three grades. Their records fall on a few days, so they often collide.
pub fn any_records(edit rng: random.Rng) -> Records {
  var records = Records {}
  for wagon in 0..6 {
    records.inspections.push(Graded { wagon, day: day_of("2025-01-01"), grades: ["1", "1", "1"] })
    for _ in 0..rng.below(5) {
      grades = Part.all.map(_ => "{["", "1", "2", "2", "2", "3"][rng.below(6)]}")
      records.inspections.push(Graded { wagon, day: day_of("2026-0{1 + rng.below(6)}-01"), grades })
    }

    for _ in 0..rng.below(3) {
      day = day_of("2026-0{1 + rng.below(9)}-01")
      records.repairs.push(Mended { wagon, day, part: Part.all[rng.below(3)] })
    }
  }

  records
}

// Those six wagons, on lease for these months. The workshop has no hours, until a test gives it
// some.
pub fn any_fleet(lease_months: [Int], seed: Int, edit rng: random.Rng) -> Fleet {
  (inspections, repairs) = any_records(edit rng).shuffled_rows(edit rng)
  leases = List.filled_by(6, wagon => "{id_of(wagon)},2027-0{lease_months[wagon]}-01").join("\n")
  rates = samples.uneven_rates(3, [1.0, 900.0][rng.below(2)], seed).to_csv()
  Fleet { inspections, repairs, leases, capacity: "2027-01,0", rates }
}

pub fn any_grade(edit rng: random.Rng) -> Text { ["", "1", "2", "2", "3", "3"][rng.below(6)] }

pub fn any_same_day(edit rng: random.Rng) -> Text {
  ["unknown", "inspection-first", "repair-first"][rng.below(3)]
}
