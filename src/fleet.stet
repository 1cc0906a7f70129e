// The wagons that are on lease when a forecast starts, and the condition that they're probably in.
import time { Date, YearMonth }
import ./condition { Grade, Part, Scale }
import ./exponential { Exponential }
import ./pairs { Rules, SameDay }
import ./rates { Rates, days_per_year }
import ./records { History, WagonId }
import ./spread { Spread }

// The wagons whose leases end in the same month.
pub data Cohort {
  months: Int,  // How many months of the forecast they're in, counting the one in which they leave.
  wagon_count: Int,
  spread: Spread,  // At the start of the forecast.
}

pub data Fleet {
  cohorts: List<Cohort>,  // In the order that they leave.
  mean_gap_days: F64?,    // Between one wagon's inspections. It's none if no wagon has had two.
}

// This leased wagon has had no inspection of all three parts before the forecast starts.
pub data NeverInspected { wagon: Text }

// Records that are dated in the month `start` or later are ignored.
pub fn at_start(
  start: YearMonth,
  leases: Map<Text, Date>,
  histories: [History],
  rates: Rates,
  rules: Rules,
) -> Fleet {
  start_day = start.first_day().day_number()
  position_by_wagon = Map.of_pairs(List.filled_by(histories.size, i => (histories[i].wagon, i)))
  var trails_by_months = Map<Int, List<Trail>>(), gaps = Gaps {}
  for wagon, end in leases {
    months = start.months_until(end.year_month()) + 1
    if months < 1 { continue }
    history = histories[position_by_wagon.get(wagon) else fail NeverInspected { wagon }]
    trails_by_months.get_or_insert(months, []).push(trail(history, start_day, rules.same_day))
    gaps.add(history, start_day, rules.max_gap)
  }

  var daily = Exponential.new(rates, 1.0 / days_per_year), cohorts = List<Cohort>()
  for months, trails in take trails_by_months {
    wagon_count = trails.size
    spread = spread_on(start_day, trails, rates.scale, edit daily)
    cohorts.push(Cohort { months, wagon_count, spread })
  }

  cohorts.sort_by(cohort => cohort.months)
  mean_gap_days = if gaps.count > 0 { F64(gaps.days) / F64(gaps.count) } else { none }
  Fleet { cohorts, mean_gap_days }
}

data Gaps { count: Int = 0, days: Int = 0 }

fn Gaps.add(edit self, history: History, start_day: Int, max_gap: Int) {
  for i in 1..history.inspections.size {
    day = history.inspections[i].day
    days = day - history.inspections[i - 1].day
    if day < start_day and 1 <= days <= max_gap {
      @count += 1
      @days += days
    }
  }
}

// A part was seen at this grade, or was restored to it. `turn` orders those of one day.
data Known { day: Int, turn: Int, grade: Grade, part: Part }

// What is known of a wagon, in order, from its last inspection of all three parts on.
type Trail = List<Known> where not it.is_empty()

// Where the records leave doubt, the worse grade comes last, so that demand isn't understated.
fn trail(history: History, start_day: Int, same_day: SameDay) -> Trail {
  full = history.inspections.last_where(
    seen => seen.day < start_day and seen.condition() is not none
  ) else fail NeverInspected { wagon: history.wagon }
  repair_turn = if same_day == :inspection_first { 1 } else { -1 }
  var known = List<Known>()
  for inspection in history.inspections {
    if not (full.day <= inspection.day < start_day) { continue }
    for part in Part.all {
      grade = inspection.grade(part) else continue
      known.push(Known { day: inspection.day, turn: 0, grade, part })
    }
  }

  for repair in history.repairs {
    if not (full.day <= repair.day < start_day) { continue }
    known.push(Known { day: repair.day, turn: repair_turn, grade: 1, part: repair.part })
  }

  known.sort_by(fact => (fact.day, fact.turn, fact.grade))
  known
}

fn last_day(trail: Trail) -> Int { trail[trail.size - 1].day }

// Sweeps through time, and adds each wagon on the last day that it's known. From then on it wears
// together with the others, which takes one product for each day and not several for each wagon.
fn spread_on(
  end_day: Int,
  take trails: List<Trail>,
  scale: Scale,
  edit daily: Exponential,
) -> Spread {
  trails.sort_by(trail => last_day(trail))
  var all = Spread.empty(scale), day = last_day(trails[0])
  for trail in trails {
    all.wear(edit daily, last_day(trail) - day)
    day = last_day(trail)
    all.add(follow(trail, scale, edit daily))
  }

  all.wear(edit daily, end_day - day)
  all
}

// One wagon's chances on the last day of its trail.
fn follow(trail: Trail, scale: Scale, edit daily: Exponential) -> Spread {
  var wagon = Spread.one_new_wagon(scale), day = trail[0].day
  for fact in trail {
    wagon.wear(edit daily, fact.day - day)
    day = fact.day
    wagon.set_grade(fact.part, fact.grade)
  }

  wagon
}
