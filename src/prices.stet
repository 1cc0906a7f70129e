// What each part costs the firm at each grade, and how long it takes to overhaul.
import csv
import ./condition { Grade, Part, Scale }
import ./input { InputError }

pub type Amount = F64 where it >= 0.0, "can't be negative"

pub data Price {
  part: Part,
  grade: Grade,
  overhaul_cost: Amount,  // To restore the part from this grade to grade 1.
  overhaul_hours: Amount,
  monthly_cost: Amount,   // For each month that the part is at this grade.
  handback_cost: Amount,  // If the part is at this grade when the lease ends.
}

Price is csv.Csv

pub type Prices { by_grade: Map<(Part, Grade), Price> }

// A price that's missing isn't taken for zero, since that would make neglect look free.
pub fn Prices.from_csv(text: Str, scale: Scale) -> Prices {
  var by_grade = Map<(Part, Grade), Price>()
  input.each_row<Price>(text, (price, line) => {
    if price.grade > scale.worst {
      fail input.invalid_line(line, "the rates only go up to grade {scale.worst}")
    }

    if by_grade.has((price.part, price.grade)) {
      fail input.invalid_line(line, "{price.part.name} at grade {price.grade} has a row already")
    }

    by_grade[(price.part, price.grade)] = price
  })

  for part in Part.all {
    for grade in 1..=scale.worst {
      if not by_grade.has((part, grade)) {
        fail InputError { message: "there's no row for {part.name} at grade {grade}" }
      }
    }
  }

  Prices { by_grade }
}

pub fn Prices.of(self, part: Part, grade: Grade) -> Price {
  @by_grade.get((part, grade)) else panic("every grade of the scale has a price")
}
