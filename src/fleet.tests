import random
import time { YearMonth }
import ./condition { Condition, Part, Scale }
import ./exponential { Exponential }
import ./facts
import ./history
import ./input
import ./rates { days_per_year }
import ./records { read_leases }
import ./rules { Rules, SameDay }
import ./samples { follow_plainly, ledger_of, random_rates }

const scale = Scale { worst: 3 }
const january = YearMonth { year: 2027, month: 1 }

fn rules_for(same_day: SameDay) -> Rules { Rules { same_day, max_gap: 1000 } }

fn fleet(
  leases: Str,
  inspections: Str,
  repairs: Str,
  rates: Rates,
  same_day: SameDay = :unknown,
) -> List<Cohort> {
  shards =
    census.of_fleet(ledger_of(leases, inspections, repairs, rules_for(same_day)), january, scale)
  at_start(january.first_day().day_number(), shards, rates)
}

fn no_wear() -> Rates { Rates.new(scale, (_, _) => 0.0) }

// With no wear, the one wagon's condition is certain.
fn known_condition(inspections: Str, repairs: Str, same_day: SameDay = :unknown) -> Text {
  wagons = fleet("A,2027-06-01", inspections, repairs, no_wear(), same_day)[0].spread.wagons
  "{scale.condition(wagons.find_where(count => count > 0.999) else panic("it's in some state"))}"
}

test "a wagon starts from its last full inspection, and all that's known since" {
  expect known_condition("A,2026-01-01,1,1,1\nA,2026-05-01,2,3,2", "A,2026-04-30,body") == "2/3/2"
  expect known_condition("A,2026-05-01,2,3,2", "A,2026-12-31,brakes") == "2/1/2"
  expect known_condition("A,2026-05-01,2,3,2\nA,2026-07-01,,2,3", "A,2026-06-01,brakes") == "2/2/3"
  expect known_condition("A,2026-05-01,2,3,2\nA,2027-01-01,3,3,3", "A,2027-01-01,body") == "2/3/2"
}

test "doubt about one day's records is settled for the worse grade" {
  expect known_condition("A,2026-05-01,3,1,1\nA,2026-05-01,1,2,1", "") == "3/2/1"
  (same_day, expected) = each(
    (SameDay.unknown, "3/1/1"),
    (SameDay.repair_first, "3/1/1"),
    (SameDay.inspection_first, "1/1/1"),
  )
  expect known_condition("A,2026-05-01,3,1,1", "A,2026-05-01,wheels", same_day) == expected
}

test "a leaving row's other grades are in doubt like any row's" {
  inspections = "A,2026-05-01,3,2,1\n" + "A,2026-05-01,1,1,2\n".repeat(each(1, 2))
  expect known_condition(inspections, "A,2026-05-01,wheels", :inspection_first) == "1/2/2"
}

test "each wagon wears from its own last record" {
  rates = random_rates(3, 2.0, 1)
  spread = fleet(
    "A,2027-03-01\nB,2027-03-31",
    "A,2026-12-22,2,1,1\nB,2026-01-01,1,1,2",
    "B,2026-02-01,body",
    rates,
  )[0].spread

  var daily = Exponential.new(rates, 1.0 / days_per_year)
  (a_waits, b_runs, b_waits) = (daily.over(10), daily.over(31), daily.over(334))
  for state in 0..27 {
    var expected = a_waits.between(scale.state(Condition { wheels: 2, brakes: 1, body: 1 }), state)
    for via, condition in scale.conditions() {
      repaired = scale.state(condition.with_grade(:body, 1))
      expected += b_runs.between(1, via) * b_waits.between(repaired, state)
    }

    expect spread.wagons[state].is_near(expected, 1e-12)
  }
}

test "every wagon on lease is in the cohort of its last month" (ends: List<(u8, u8)>) {
  var leases = "", inspections = "", months = List<Int>()
  for i, (month, age) in ends {
    end = january.plus_months(Int(month) % 8 - 2) else panic("that's a month")
    leases.add("W{i},{end.first_day()}\n")
    inspections.add("W{i},{1770 + Int(age)}-01-01,1,2,1\n")
    if end >= january { months.push(Int(month) % 8 - 1) }
  }

  cohorts = fleet(leases, inspections, "", random_rates(3, 0.1, 1))
  expect cohorts.map(cohort => cohort.months) == Set.of(months).keys().sorted()
  for cohort in cohorts {
    expect cohort.wagon_count == months.count(count => count == cohort.months)
    expect cohort.spread.wagons.sum().is_near(F64(cohort.wagon_count), 1e-9)
  }
}

test "a leased wagon with no full inspection is refused, and not left out" {
  inspections = each("", "A,2026-01-01,1,,1", "A,2027-01-01,1,1,1")
  expect fleet("A,2027-01-01", inspections, "", no_wear()) fails NeverInspected { wagon: "A" }
  expect read_leases("wagon,lease_end\nA,2027-01-01\nA,2028-01-01") fails input.InputError {
    message: "line 3: A has a lease already",
  }
}

test "of several such wagons, the first in the file of leases is named" {
  first = each("A", "B", "C", "D")
  leases = ["{first}", "E", "F", "G"].map(wagon => "{wagon},2027-01-01").join("\n")
  _ = fleet(leases, "", "", no_wear()) catch NeverInspected(e) {
    expect e.wagon == first
    return
  }

  expect false
}

// At the faster rates, some or all of the wagons are too distant for a series.
test "cohorts and single wagons agree with following every trail through whole matrices" (
  seed: u32,
  same_day: SameDay,
) {
  var rng = random.new(seed)
  rates = random_rates(3, [0.0, 1.0, 100.0, 1e6][rng.below(4)], seed)
  expect_plain_chances(8, rates, same_day, edit rng)
}

test "they agree in a fleet that's too large for a series to be worth its whole reach" {
  var rng = random.new(1)
  expect_plain_chances(800, random_rates(3, 100.0, 1), each(SameDay.all), edit rng)
}

// Records fall on a few days around the start.
fn expect_plain_chances(wagon_count: Size, rates: Rates, same_day: SameDay, edit rng: random.Rng) {
  var leases = "", inspections = "", repairs = ""
  dates = ["2019-05-05", "2025-01-01", "2026-08-31", "2026-12-31", "2027-01-01"]
  for number in 0..wagon_count {
    wagon = number.zero_pad(3)
    leases.add("{wagon},2027-0{1 + number % 2}-01\n")
    inspections.add("{wagon},{dates[rng.below(3)]},1,{1 + rng.below(3)},1\n")
    for _ in 0..rng.below(4) {
      grades = Part.all.map(_ => ["", "1", "2", "3"][rng.below(4)]).join(",")
      inspections.add("{wagon},{dates[rng.below(5)]},{grades}\n")
    }

    for _ in 0..rng.below(3) {
      repairs.add("{wagon},{dates[rng.below(5)]},{Part.all[rng.below(3)].name}\n")
    }
  }

  start_day = january.first_day().day_number()
  var daily = Exponential.new(rates, 1.0 / days_per_year)
  var plain = List.filled(2, Spread.empty(scale))
  histories = history.by_wagon(
    records.read_inspections("wagon,date,wheels,brakes,body\n" + inspections, scale),
    records.read_repairs("wagon,date,part\n" + repairs),
    rules_for(same_day),
  )
  named = census.by_name(ledger_of(leases, inspections, repairs, rules_for(same_day)), january)
  leased = one_by_one(start_day, named, rates)
  expect leased.size == wagon_count
  for wagon, history in histories {
    packed = history.inspections.map(seen => facts.of_inspection(seen))
    trail = trails.of_records(packed, history.repairs, start_day, same_day)
      else panic("each has a full inspection")
    alone = follow_plainly(trail, start_day, scale, edit daily)
    plain[wagon % 2].add(alone)
    for state, chance in alone.wagons {
      expect leased[wagon].spread.wagons[state].is_near(chance, 1e-11)
    }
  }

  cohorts = fleet(leases, inspections, repairs, rates, same_day)
  expect cohorts.map(cohort => cohort.wagon_count) == [wagon_count / 2, wagon_count / 2]
  for i, cohort in cohorts {
    for state, count in plain[i].wagons { expect cohort.spread.wagons[state].is_near(count, 1e-11) }
  }
}

test "the wagons on lease are named in the order that pairs lists them" {
  leases = "W9,2027-01-01\ngone,2026-12-31\né,2028-01-31\nW10,2027-02-28\na,2027-03-01"
  inspections = ["a", "W9", "unleased", "é", "W10"].map(id => "{id},2026-01-01,1,1,1").join("\n")
  named = census.by_name(ledger_of(leases, inspections, "", rules_for(:unknown)), january)
  expect named.map(wagon => "{wagon.id} {wagon.months}") == ["W10 2", "W9 1", "a 3", "é 13"]
}
