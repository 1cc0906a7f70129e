// The wagons that are on lease when a forecast starts, and the condition that they're probably in.
import parallel
import ./census { Census, Sighting, Trail, Trailed }
import ./condition { Condition, Scale, State }
import ./drift { Drift, Powers }
import ./exponential { Exponential }
import ./rates { Rates, days_per_year }
import ./spread { Spread }

// The wagons whose leases end in the same month.
pub data Cohort {
  months: Int,  // How many months of the forecast they're in, counting the one in which they leave.
  wagon_count: Int,
  spread: Spread,  // At the start of the forecast.
}

pub data Fleet {
  cohorts: List<Cohort>,  // In the order that they leave.
  mean_gap_days: F64?,    // Between one wagon's inspections. It's none if no wagon has had two.
}

// This leased wagon has had no inspection of all three parts before the forecast starts.
pub data NeverInspected { wagon: Text }

// Of several wagons that were never inspected, the first in the file of leases is named.
pub fn at_start(start_day: Int, shards: [Census], rates: Rates) -> Fleet {
  uninspected = shards.flat_map(shard => shard.uninspected)
  if uninspected.min_by(one => one.lease_rank) is some(first) {
    fail NeverInspected { wagon: first.wagon }
  }

  drift = Drift.new(rates)
  var members = Map<Int, Members>()
  for shard in shards {
    for run in shard.sightings.chunks_by(seen => seen.months) {
      members.get_or_insert(run[0].months, Members {}).runs.push(run)
    }
  }

  var trails_by_start = List.filled(rates.scale.state_count(), List<read Trailed>())
  for shard in shards {
    for one in shard.trailed {
      if drift.spans(start_day - one.trail[0].day) {
        trails_by_start[rates.scale.state(first_condition(one.trail))].push(one)
      } else {
        members.get_or_insert(one.months, Members {}).distant.push(one.trail)
      }
    }
  }

  followed = parallel.filled_by(job_count, job => {
    var done = List<Followed>()
    var scratch = Scratch { first_stretch: Powers.empty(), later: Powers.empty() }
    for state in job..trails_by_start.size by job_count {
      done.append(follow_alike(trails_by_start[state], start_day, drift, edit scratch))
    }

    done
  })

  for done in take followed {
    for one in take done {
      members.get_or_insert(one.months, Members {}).followed.push(one)
    }
  }

  cohorts = cohorts_of(members, start_day, rates, drift)
  gap_count = shards.sum(shard => shard.gaps.count)
  gap_days = shards.sum(shard => shard.gaps.days)
  mean_gap_days = if gap_count > 0 { F64(gap_days) / F64(gap_count) } else { none }
  Fleet { cohorts, mean_gap_days }
}

// One cohort's wagons. The distant ones were last seen too many ticks ago for a series.
data Members {
  runs: List<[Sighting]> = [],
  followed: List<Followed> = [],
  distant: List<Trail> = [],
}

fn Members.wagon_count(self) -> Int { @runs.sum(run => run.size) + @followed.size + @distant.size }

// A wagon's chances on the last day of its trail, which is this many days before the start.
data Followed { months: u32, days: u32, chances: List<(State, F64)> }

fn first_condition(trail: Trail) -> Condition {
  var known = Condition { wheels: 1, brakes: 1, body: 1 }
  for fact in trail {
    if fact.day == trail[0].day { known = known.with_grade(fact.part, fact.grade) }
  }

  known
}

// The starting states are dealt out to this many jobs. It has no factor in common with any scale.
const job_count = 11

data Scratch { first_stretch: Powers, later: Powers }

// Follows trails that start in one condition, and so share the powers for their first stretch.
fn follow_alike(
  trails: [read Trailed],
  start_day: Int,
  drift: Drift,
  edit scratch: Scratch,
) -> List<Followed> {
  first = trails.first() else return []
  start = Spread.one_wagon(drift.scale, drift.scale.state(first_condition(first.trail)))
  drift.restart(edit scratch.first_stretch, start)
  trails.map(one => {
    var wagon = copy start, day = one.trail[0].day
    for fact in one.trail {
      if fact.day == one.trail[0].day { continue }
      if day == one.trail[0].day {
        wagon = drift.after(edit scratch.first_stretch, fact.day - day)
      } else if fact.day > day {
        drift.restart(edit scratch.later, wagon)
        wagon = drift.after(edit scratch.later, fact.day - day)
      }

      day = fact.day
      wagon.set_grade(fact.part, fact.grade)
    }

    var chances = List<(State, F64)>()
    chances.reserve(wagon.wagons.count(chance => chance != 0.0))
    for state, chance in wagon.wagons {
      if chance != 0.0 { chances.push((state, chance)) }
    }

    Followed { months: one.months, days: u32(start_day - day), chances }
  })
}

fn cohorts_of(
  take members: Map<Int, Members>,
  start_day: Int,
  rates: Rates,
  drift: Drift,
) -> List<Cohort> {
  var groups = List<(Int, Members)>()
  for months, group in take members { groups.push((months, group)) }
  groups.sort_by(group => group.0)

  // Most wagons were seen lately, so those days' chances are worth sharing in a large fleet.
  var recent_days = min(groups.sum(group => group.1.wagon_count()), most_recent_days)
  while not drift.spans(recent_days) { recent_days /= 2 }
  recent = parallel.filled_by(recent_days, days => drift.tick_chances(days))
  var cohorts = parallel.map(groups, ((months, group)) => Cohort {
    months,
    wagon_count: group.wagon_count(),
    spread: group.spread_by_series(drift, recent),
  })

  var daily: Exponential? = none
  for i, (_, group) in groups {
    var distant = copy group.distant
    for run in group.runs {
      for seen in run {
        if not drift.spans(seen.days) { distant.push(seen.trail(start_day, rates.scale)) }
      }
    }

    if distant.is_empty() { continue }
    var matrices = daily.take() else Exponential.new(rates, 1.0 / days_per_year)
    cohorts[i].spread.add(spread_on(start_day, distant, rates.scale, edit matrices))
    daily = matrices
  }

  cohorts
}

const most_recent_days = 1000

// Leaves out the wagons that a series can't reach.
fn Members.spread_by_series(self, drift: Drift, recent: [List<F64>]) -> Spread {
  var waiting = drift.nobody_waiting()
  for run in @runs {
    for Sighting { days, state, .. } in run {
      if days < recent.size {
        drift.wait(edit waiting, state, 1.0, recent[days])
      } else if drift.spans(days) {
        drift.wait(edit waiting, state, 1.0, drift.tick_chances(days))
      }
    }
  }

  for one in @followed {
    tick_chances = drift.tick_chances(one.days)
    for (state, chance) in one.chances { drift.wait(edit waiting, state, chance, tick_chances) }
  }

  drift.after_waiting(waiting)
}

fn last_day(trail: Trail) -> Int { trail[trail.size - 1].day }

// Sweeps through time with whole matrices, and adds each wagon on the last day that it's known.
// From then on it wears together with the others, which takes one product for each day and not
// several for each wagon.
fn spread_on(
  end_day: Int,
  take trails: List<Trail>,
  scale: Scale,
  edit daily: Exponential,
) -> Spread {
  trails.sort_by(trail => last_day(trail))
  var all = Spread.empty(scale), day = last_day(trails[0])
  for trail in trails {
    all.wear(edit daily, last_day(trail) - day)
    day = last_day(trail)
    all.add(follow(trail, scale, edit daily))
  }

  all.wear(edit daily, end_day - day)
  all
}

// One wagon's chances on the last day of its trail.
fn follow(trail: Trail, scale: Scale, edit daily: Exponential) -> Spread {
  var wagon = Spread.one_wagon(scale, 0), day = trail[0].day
  for fact in trail {
    wagon.wear(edit daily, fact.day - day)
    day = fact.day
    wagon.set_grade(fact.part, fact.grade)
  }

  wagon
}
