import time { Date, DayNumber }
import ./condition { Grade, Part, widest }
import ./history
import ./inspections { Inspection }
import ./records

fn cell(grade: Grade?) -> Text {
  if grade is some(given) { "{given}" } else { "" }
}

// Most dates are close together, so that they often collide.
fn date(day: DayNumber) -> Date {
  Date.from_day_number(if day % 5 == 0 { day } else { day % 7 })
}

test "the ledger has the histories that the plain reader finds" (
  seen: List<(u8, DayNumber, [Grade?; 3])>,
  mended: List<(u8, DayNumber, Part)>,
  rules: Rules,
) {
  var inspections = "wagon,date,wheels,brakes,body\n", repairs = "wagon,date,part\n"
  for (wagon, day, grades) in seen {
    inspections.add("W{wagon % 3},{date(day)},{grades.map(grade => cell(grade)).join(",")}\n")
  }

  for (wagon, day, part) in mended { repairs.add("W{wagon % 5},{date(day)},{part.name}\n") }

  plain = history.by_wagon(
    records.read_inspections(inspections, widest),
    records.read_repairs(repairs),
    rules,
  )
  ledger = Ledger {
    inspections: records.pack(inspections, :inspections, widest),
    repairs: records.pack(repairs, :repairs, widest),
    rules,
  }

  found = ledger
    .map_shards(shard => {
      var histories = List<(Text, List<Inspection>, Repairs)>()
      shard.each_wagon((wagon, packed, repaired) => {
        histories.push((shard.id(wagon), packed.map(fact => facts.to_inspection(fact)), repaired))
      })

      histories
    })
    .flatten()
    .sorted_by(one => one.0[..])

  expect found.size == plain.size
  for i, (id, inspected, repaired) in found {
    expect id == plain[i].wagon and repaired == plain[i].repairs
    expect inspected == plain[i].inspections.map(one => Inspection { ..one, line: 0 })
  }

  expect ledger.map_shards(shard => shard.strays()).flatten().sorted() == history.strays(plain)
}
