// The wagons that are on lease when a forecast starts, and the condition that they're probably in.
import ./census { Census, Known, Trail, Trailed }
import ./condition { Part, Scale }
import ./exponential { Exponential }
import ./rates { Rates, days_per_year }
import ./spread { Spread }

// The wagons whose leases end in the same month.
pub data Cohort {
  months: Int,  // How many months of the forecast they're in, counting the one in which they leave.
  wagon_count: Int,
  spread: Spread,  // At the start of the forecast.
}

pub data Fleet {
  cohorts: List<Cohort>,  // In the order that they leave.
  mean_gap_days: F64?,    // Between one wagon's inspections. It's none if no wagon has had two.
}

// This leased wagon has had no inspection of all three parts before the forecast starts.
pub data NeverInspected { wagon: Text }

// Of several wagons that were never inspected, the first in the file of leases is named.
pub fn at_start(start_day: Int, shards: [Census], rates: Rates) -> Fleet {
  uninspected = shards.flat_map(shard => shard.uninspected)
  if uninspected.min_by(one => one.lease_rank) is some(first) {
    fail NeverInspected { wagon: first.wagon }
  }

  var trails_by_months = Map<Int, List<Trail>>()
  for shard in shards {
    for Trailed { months, trail } in shard.trailed {
      trails_by_months.get_or_insert(months, []).push(trail)
    }

    for seen in shard.sightings {
      condition = rates.scale.condition(seen.state)
      trails_by_months.get_or_insert(seen.months, []).push(Part.all.map(part => {
        Known { day: start_day - seen.days, turn: 0, grade: condition.grade(part), part }
      }))
    }
  }

  var daily = Exponential.new(rates, 1.0 / days_per_year), cohorts = List<Cohort>()
  for months, trails in take trails_by_months {
    wagon_count = trails.size
    spread = spread_on(start_day, trails, rates.scale, edit daily)
    cohorts.push(Cohort { months, wagon_count, spread })
  }

  cohorts.sort_by(cohort => cohort.months)
  gap_count = shards.sum(shard => shard.gaps.count)
  gap_days = shards.sum(shard => shard.gaps.days)
  mean_gap_days = if gap_count > 0 { F64(gap_days) / F64(gap_count) } else { none }
  Fleet { cohorts, mean_gap_days }
}

fn last_day(trail: Trail) -> Int { trail[trail.size - 1].day }

// Sweeps through time, and adds each wagon on the last day that it's known. From then on it wears
// together with the others, which takes one product for each day and not several for each wagon.
fn spread_on(
  end_day: Int,
  take trails: List<Trail>,
  scale: Scale,
  edit daily: Exponential,
) -> Spread {
  trails.sort_by(trail => last_day(trail))
  var all = Spread.empty(scale), day = last_day(trails[0])
  for trail in trails {
    all.wear(edit daily, last_day(trail) - day)
    day = last_day(trail)
    all.add(follow(trail, scale, edit daily))
  }

  all.wear(edit daily, end_day - day)
  all
}

// One wagon's chances on the last day of its trail.
fn follow(trail: Trail, scale: Scale, edit daily: Exponential) -> Spread {
  var wagon = Spread.one_new_wagon(scale), day = trail[0].day
  for fact in trail {
    wagon.wear(edit daily, fact.day - day)
    day = fact.day
    wagon.set_grade(fact.part, fact.grade)
  }

  wagon
}
