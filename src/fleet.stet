// The wagons that are on lease when a forecast starts, and the condition that they're probably in.
part proofs/cohorts

import parallel
import time { YearMonth }
import ./census { Census, Named, Sighting, Trail, Trailed, first_condition }
import ./chances
import ./drift { Drift }
import ./following { Followed, Follower, followed_with, trails_with }
import ./leaps { Leaps }
import ./ledger { Wagon }
import ./rates { Rates }
import ./spread { Spread }

// The wagons whose leases end in the same month.
pub data Cohort {
  months: Int,  // How many months of the forecast they're in, counting the one in which they leave.
  wagon_count: Int,
  spread: Spread,  // At the start of the forecast.
} where chances.are_chances_of(wagon_count, spread.wagons)

// How many wagons are in just this many months of the forecast.
pub spec fn staying(months: Int, cohorts: [Cohort]) -> Int {
  cohorts.sum(cohort => if cohort.months == months { cohort.wagon_count } else { 0 })
}

// How many wagons are still on lease in this month of the forecast, where the first is 0.
pub spec fn on_lease_in(month: Int, cohorts: [Cohort]) -> Int {
  cohorts.sum(cohort => if cohort.months > month { cohort.wagon_count } else { 0 })
}

// In every month, the cohorts have as many wagons as there are leases that haven't ended.
pub spec fn follow_the_leases(cohorts: [Cohort], wagons: [Wagon], start: YearMonth) -> Bool {
  every month: Size {
    on_lease_in(month, cohorts)
      == wagons.count(wagon => census.months_on_lease(wagon, start) > month)
  }
}

// No cohort is empty, and no two leave together.
pub spec fn are_in_order(cohorts: [Cohort]) -> Bool {
  every j in 0..cohorts.size {
    cohorts[j].wagon_count > 0 and every i in 0..j { cohorts[i].months < cohorts[j].months }
  }
}

// This leased wagon has had no inspection of all three parts before the forecast starts.
pub data NeverInspected { wagon: Text }

// The cohorts, in the order that they leave. Of several wagons that were never inspected, the first
// in the file of leases is named.
pub fn at_start(start_day: Int, shards: [Census], rates: Rates) -> List<Cohort> {
  claim fails == shards.any(shard => not shard.uninspected.is_empty())
  claim if succeeds {
    are_in_order(result) and every months: Int {
      staying(months, result) == shards.sum(shard => shard.staying(months))
    }
  }

  uninspected = shards.flat_map(shard => shard.uninspected)
  if uninspected.min_by(one => one.lease_rank) is some(first) {
    fail NeverInspected { wagon: first.wagon }
  }

  drift = Drift.new(rates)
  cohorts_of(members_by_months(shards, start_day, drift), start_day, rates, drift)
}

// A wagon has three ways to its cohort: in a run of sightings, as a distant trail, or followed.
fn members_by_months(shards: [Census], start_day: Int, drift: Drift) -> Map<Int, Members> {
  claim has_no_empty_group(result)
  claim every months: Int {
    size_of(result, months) == shards.sum(shard => shard.staying(months))
  }

  var members = Map<Int, Members>()
  var trails_by_start = List.filled(drift.scale.state_count(), List<read Trailed>())
  reach =
    drift.reach(shards.flat_map(shard => shard.trailed.map(one => start_day - one.trail[0].day)))
  for at, shard in shards {
    invariant has_no_empty_group(members)
    invariant every months: Int {
      size_of(members, months) + trails_by_start.sum(trails => trails_with(months, trails))
        == shards[..at].sum(done => done.staying(months))
    }

    spec before_runs = members
    runs = shard.sightings.chunks_by(seen => seen.months)
    for i, run in runs {
      invariant has_no_empty_group(members)
      invariant every months: Int {
        size_of(members, months)
          == size_of(before_runs, months)
            + runs[..i].flat_map(done => done).count(one => one.months == months)
      }

      prove runs[..i + 1].flat_map(done => done) == runs[..i].flat_map(done => done) + run
      prove every one in run { one.months == run[0].months }
      prove every months: Int {
        run.count(one => one.months == months) == if months == run[0].months { run.size } else { 0 }
      }

      members.get_or_insert(run[0].months, Members {}).runs.push(run)
    }

    prove runs[..runs.size].flat_map(done => done) == shard.sightings
    for i, one in shard.trailed {
      invariant has_no_empty_group(members)
      invariant every months: Int {
        size_of(members, months) + trails_by_start.sum(trails => trails_with(months, trails))
          == shards[..at].sum(done => done.staying(months))
            + shard.sightings.count(done => done.months == months)
            + shard.trailed[..i].count(done => done.months == months)
      }

      if drift.spans(start_day - one.trail[0].day, reach) {
        trails_by_start[drift.scale.state(first_condition(one.trail))].push(one)
      } else {
        members.get_or_insert(one.months, Members {}).distant.push(one.trail)
      }
    }
  }

  var followed = following.follow_all(trails_by_start, start_day, drift)
  spec before_followed = members
  spec all = followed
  for at, one in take followed {
    invariant has_no_empty_group(members)
    invariant every months: Int {
      size_of(members, months)
        == size_of(before_followed, months) + followed_with(months, all[..at])
    }

    members.get_or_insert(one.months, Members {}).followed.push(one)
  }

  members
}

// One cohort's wagons. The distant ones' trails have too many ticks for a series to be worth it.
data Members {
  runs: List<[Sighting]> = [],
  followed: List<Followed> = [],
  distant: List<Trail> = [],
}

fn Members.wagon_count(self) -> Int {
  claim result == @size()

  @runs.sum(run => run.size) + @followed.size + @distant.size
}

fn cohorts_of(
  members: Map<Int, Members>,
  start_day: Int,
  rates: Rates,
  drift: Drift,
) -> List<Cohort> {
  proved require has_no_empty_group(members)

  claim are_in_order(result)
  claim every months: Int { staying(months, result) == size_of(members, months) }

  ends = members.keys().sorted()
  prove every j in 0..ends.size {
    members.has(ends[j]) and every i in 0..j { ends[i] < ends[j] }
  }

  var groups = List<read Members>()
  for months in ends { groups.push(members[months]) }
  spreads = spreads_of(groups, start_day, rates, drift)
  var cohorts = List<Cohort>()
  for at, months in ends {
    invariant cohorts.size == at
      and every i in 0..at { cohorts[i].months == ends[i] and cohorts[i].wagon_count > 0 }
    invariant every other: Int {
      staying(other, cohorts) == if ends[..at].has(other) { size_of(members, other) } else { 0 }
    }

    cohorts.push(Cohort { months, wagon_count: members[months].wagon_count(), spread: spreads[at] })
  }

  cohorts
}

// Each group's wagons, worn up to the start.
fn spreads_of(groups: [read Members], start_day: Int, rates: Rates, drift: Drift) -> List<Spread> {
  // Most wagons were seen lately, so those days' chances are worth sharing in a large fleet.
  var recent_days = min(groups.sum(group => group.wagon_count()), most_recent_days)
  while not drift.spans(recent_days) { recent_days /= 2 }
  recent = parallel.filled_by(recent_days, days => drift.tick_chances(days))
  var spreads = parallel.map(groups, group => group.spread_by_series(drift, recent))

  distant = groups.map(group => group.distant_trails(start_day, drift))
  if distant.all(trails => trails.is_empty()) { return spreads }

  leaps = Leaps.new(rates, distant.flatten(), start_day)
  for i, trails in distant { spreads[i].add(leaps.total(trails)) }
  spreads
}

// The wagons that `spread_by_series` leaves out.
fn Members.distant_trails(self, start_day: Int, drift: Drift) -> List<Trail> {
  var distant = copy @distant
  for run in @runs {
    for seen in run {
      if not drift.spans(seen.days) { distant.push(seen.trail(start_day, drift.scale)) }
    }
  }

  distant
}

const most_recent_days = 1000

// Leaves out the wagons that a series can't reach.
fn Members.spread_by_series(self, drift: Drift, recent: [List<F64>]) -> Spread {
  var waiting = drift.nobody_waiting()
  for run in @runs {
    for Sighting { days, state, .. } in run {
      if days < recent.size {
        drift.wait(edit waiting, state, 1.0, recent[days])
      } else if drift.spans(days) {
        drift.wait(edit waiting, state, 1.0, drift.tick_chances(days))
      }
    }
  }

  for one in @followed {
    tick_chances = drift.tick_chances(one.days)
    for (state, chance) in one.chances { drift.wait(edit waiting, state, chance, tick_chances) }
  }

  drift.after_waiting(waiting)
}

// One wagon on lease, and its chances at the start of the forecast.
pub data Leased { id: Text, months: Int, spread: Spread } where chances.are_chances(spread.wagons)

// So many wagons in a row reuse one follower's memory.
const wagons_per_job = 64

// Follows each wagon by itself. That takes far more time and memory than the cohorts do.
pub fn one_by_one(start_day: Int, wagons: [Named], rates: Rates) -> List<Leased> {
  claim result.size == wagons.size
    and every i, one in result { one.id == wagons[i].id and one.months == wagons[i].months }

  drift = Drift.new(rates)
  reach = drift.reach(wagons.map(wagon => start_day - wagon.trail[0].day))
  var recent = List<Spread?>.filled(wagons.size, none)
  recent.parallel_chunks(wagons_per_job, (first, edit spreads) => {
    var follower = Follower.new(drift)
    for i, edit spread in spreads {
      trail = wagons[first + i].trail
      if drift.spans(start_day - trail[0].day, reach) {
        spread = follower.follow_until(trail, start_day, drift)
      }
    }
  })

  var distant = List<Trail>()
  for i, wagon in reverse wagons {
    if recent[i] is none { distant.push(wagon.trail) }
  }

  // The first distant wagon is last.
  var by_leaps = List<Spread>(), all = List<Leased>()
  if not distant.is_empty() {
    by_leaps = Leaps.new(rates, distant, start_day).each(distant)
  }

  for i, by_series in take recent {
    spread = take by_series else by_leaps.pop() else panic("each distant wagon has a spread")
    all.push(Leased { id: wagons[i].id, months: wagons[i].months, spread })
  }

  all
}
