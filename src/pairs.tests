import ./condition { Grade }
import ./evidence { Evidence }
import ./samples { tally }

const usual = Rules { same_day: :unknown, max_gap: 100 }

fn seen(day: DayNumber, wheels: Grade?) -> Inspection {
  Inspection { day, line: 0, wheels, brakes: 1, body: 1 }
}

fn wagon(
  inspections: [Inspection],
  repair_days: [DayNumber] = [],
  rules: Rules = usual,
) -> History {
  History.new("A", copy inspections, repair_days.map(day => Repair { day, part: :wheels }), rules)
}

fn outcomes(history: History) -> Text {
  verdicts(history)
    .map(verdict => match verdict {
      :used(wear) => "{wear.from.wheels}>{wear.to.wheels}:{wear.days}"
      :excluded(reason) => "{reason.name}"
    })
    .join(" ")
}

test "each reason is given where it applies" {
  expect outcomes(wagon([])) == "" and outcomes(wagon([seen(0, 1)])) == ""
  expect outcomes(wagon([seen(30, 3), seen(0, 1), seen(10, 1)])) == "1>1:10 1>3:20"
  expect outcomes(wagon([seen(0, 1), seen(5, 2), seen(5, 2), seen(9, 2)])) == "1>2:5 same_day 2>2:4"
  expect outcomes(wagon([seen(0, 1), seen(5, 2), seen(5, 3), seen(9, 3)]))
    == "conflicting_grades same_day conflicting_grades"
  expect outcomes(wagon([seen(0, 1), seen(5, none), seen(9, 2)])) == "missing_grade missing_grade"
  expect outcomes(wagon([seen(0, 2), seen(5, 1)])) == "improved_without_repair"
  expect outcomes(wagon([seen(0, 1), seen(100, 1), seen(201, 1)])) == "1>1:100 gap_too_long"
}

test "a repair excludes its pair, even if the grades look like wear" {
  expect outcomes(wagon([seen(0, 1), seen(10, 2), seen(20, 3)], [25, 9, -5]))
    == "repair_between 2>3:10"
}

test "a repair on the day of an inspection excludes each pair that it may be in" {
  (same_day, expected) = each(
    (SameDay.unknown, "repair_order_unknown repair_order_unknown"),
    (SameDay.inspection_first, "1>2:10 repair_between"),
    (SameDay.repair_first, "repair_between 2>2:10"),
  )
  inspections = [seen(0, 1), seen(10, 2), seen(20, 2)]
  expect outcomes(wagon(inspections, [10], Rules { ..usual, same_day })) == expected
}

// With so few days and grades, dates often collide.
type FewDays = Int where 0 <= it <= 9
type GradeUpToThree = Int where 1 <= it <= 3

test "the tally doesn't depend on the order of the rows" (
  rows: List<(FewDays, GradeUpToThree?)>,
  repair_days: List<FewDays>,
  same_day: SameDay,
) {
  rules = Rules { ..usual, same_day }
  inspections = rows.map(((day, grade)) => seen(day, grade.map(it => Grade(it))))
  repairs = repair_days.first_items(2).map(day => DayNumber(day))
  forward = tally([wagon(inspections, repairs, rules)])
  expect forward == tally([wagon(inspections.reversed(), repairs.reversed(), rules)])
}

test "like pairs are counted together, across wagons" {
  history = wagon([seen(0, 1), seen(10, 1), seen(20, 1), seen(20, 1)])
  counts = Evidence.of(tally([history, history]))
  expect counts.observations().map(alike => alike.count) == [4]
  expect counts.excluded_count(:same_day) == 2
}
