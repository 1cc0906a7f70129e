// The wagons that are on lease when a forecast starts, and the condition that they're probably in.
//
// The census has each wagon as a sighting or as a trail, and reach.stet says whether it's distant.
// So a wagon has one of four ways to its cohort's chances at the start, and a list in `Members`:
// - sighted: it waits with the rest of its cohort, and one series wears them all.
// - followed: its own series follows its trail to the last day, and then it waits with them too.
// - distant_trails: leaps follow its trail, and go on to the start.
// - distant_sightings: it's given a trail of one day, and leaps as those do.
//
// Calls need each wagon's own chances, so `one_by_one` takes every wagon as a trail. That goes all
// the way by its own series, or by leaps if it's distant.
part proofs/cohorts

import parallel
import time { YearMonth }
import ./census { Census, Named, Sighting, Trailed }
import ./chances
import ./condition { Scale }
import ./drift { Drift }
import ./following { Followed, Follower, followed_with, trails_with }
import ./leaps { Leaps }
import ./ledger { Wagon }
import ./rates { Rates }
import ./reach { Reach }
import ./spread { Spread }
import ./trails { Trail, first_condition, first_day }

// The wagons whose leases end in the same month.
pub data Cohort {
  months: Int,  // How many months of the forecast they're in, counting the one in which they leave.
  wagon_count: Int,
  spread: Spread,  // At the start of the forecast.
} where chances.are_chances_of(wagon_count, spread.wagons)

// How many wagons are in just this many months of the forecast.
pub spec fn staying(months: Int, cohorts: [Cohort]) -> Int {
  cohorts.sum(cohort => if cohort.months == months { cohort.wagon_count } else { 0 })
}

// How many wagons are still on lease in this month of the forecast, where the first is 0.
pub spec fn on_lease_in(month: Int, cohorts: [Cohort]) -> Int {
  cohorts.sum(cohort => if cohort.months > month { cohort.wagon_count } else { 0 })
}

// In every month, the cohorts have as many wagons as there are leases that haven't ended.
pub spec fn follow_the_leases(cohorts: [Cohort], wagons: [Wagon], start: YearMonth) -> Bool {
  every month: Size {
    on_lease_in(month, cohorts)
      == wagons.count(wagon => census.months_on_lease(wagon, start) > month)
  }
}

// No cohort is empty, and no two leave together.
pub spec fn are_in_order(cohorts: [Cohort]) -> Bool {
  every j in 0..cohorts.size {
    cohorts[j].wagon_count > 0 and every i in 0..j { cohorts[i].months < cohorts[j].months }
  }
}

// This leased wagon has had no inspection of all three parts before the forecast starts.
pub data NeverInspected { wagon: Text }

// The cohorts, in the order that they leave. Of several wagons that were never inspected, the first
// in the file of leases is named.
pub fn at_start(start_day: Int, shards: [Census], rates: Rates) -> List<Cohort> {
  claim fails == shards.any(shard => not shard.uninspected.is_empty())
  claim if succeeds {
    are_in_order(result) and every months: Int {
      staying(months, result) == shards.sum(shard => shard.staying(months))
    }
  }

  uninspected = shards.flat_map(shard => shard.uninspected)
  if uninspected.min_by(one => one.lease_rank) is some(first) {
    fail NeverInspected { wagon: first.wagon }
  }

  drift = Drift.new(rates)
  first_days = shards.flat_map(shard => shard.trailed.map(one => first_day(one.trail)))
  reach = Reach.new(drift, start_day, first_days)
  members = members_by_months(shards, start_day, drift, reach)
  cohorts_of(members, start_day, rates, drift, reach)
}

// One cohort's wagons, by their ways to the start. Sightings are in runs of a shard's own list.
data Members {
  sighted: List<[Sighting]> = [],
  followed: List<Followed> = [],
  distant_trails: List<Trail> = [],
  distant_sightings: List<[Sighting]> = [],
}

fn Members.wagon_count(self) -> Int {
  claim result == @size()

  sightings = @sighted.sum(run => run.size) + @distant_sightings.sum(run => run.size)
  sightings + @followed.size + @distant_trails.size
}

// Gives each wagon its cohort, and its way there.
fn members_by_months(
  shards: [Census],
  start_day: Int,
  drift: Drift,
  reach: Reach,
) -> Map<Int, Members> {
  claim has_no_empty_group(result)
  claim every months: Int {
    size_of(result, months) == shards.sum(shard => shard.staying(months))
  }

  var members = Map<Int, Members>()
  var trails_by_start = List.filled(drift.scale.state_count(), List<read Trailed>())
  for at, shard in shards {
    invariant has_no_empty_group(members)
    invariant every months: Int {
      size_of(members, months) + trails_by_start.sum(trails => trails_with(months, trails))
        == shards[..at].sum(done => done.staying(months))
    }

    spec before_runs = members
    runs = shard.sightings.chunks_by(seen => (seen.months, reach.covers_sighting(seen.days)))
    for i, run in runs {
      invariant has_no_empty_group(members)
      invariant every months: Int {
        size_of(members, months)
          == size_of(before_runs, months)
            + runs[..i].flat_map(done => done).count(one => one.months == months)
      }

      prove runs[..i + 1].flat_map(done => done) == runs[..i].flat_map(done => done) + run
      prove every one in run { one.months == run[0].months }
      prove every months: Int {
        run.count(one => one.months == months) == if months == run[0].months { run.size } else { 0 }
      }

      edit group = members.get_or_insert(run[0].months, Members {})
      if reach.covers_sighting(run[0].days) {
        group.sighted.push(run)
      } else {
        group.distant_sightings.push(run)
      }
    }

    prove runs[..runs.size].flat_map(done => done) == shard.sightings
    for i, one in shard.trailed {
      invariant has_no_empty_group(members)
      invariant every months: Int {
        size_of(members, months) + trails_by_start.sum(trails => trails_with(months, trails))
          == shards[..at].sum(done => done.staying(months))
            + shard.sightings.count(done => done.months == months)
            + shard.trailed[..i].count(done => done.months == months)
      }

      if reach.covers_trail(one.trail) {
        trails_by_start[drift.scale.state(first_condition(one.trail))].push(one)
      } else {
        members.get_or_insert(one.months, Members {}).distant_trails.push(one.trail)
      }
    }
  }

  var followed = following.follow_all(trails_by_start, start_day, drift)
  spec before_followed = members
  spec all = followed
  for at, one in take followed {
    invariant has_no_empty_group(members)
    invariant every months: Int {
      size_of(members, months)
        == size_of(before_followed, months) + followed_with(months, all[..at])
    }

    members.get_or_insert(one.months, Members {}).followed.push(one)
  }

  members
}

fn cohorts_of(
  members: Map<Int, Members>,
  start_day: Int,
  rates: Rates,
  drift: Drift,
  reach: Reach,
) -> List<Cohort> {
  proved require has_no_empty_group(members)

  claim are_in_order(result)
  claim every months: Int { staying(months, result) == size_of(members, months) }

  ends = members.keys().sorted()
  prove every j in 0..ends.size {
    members.has(ends[j]) and every i in 0..j { ends[i] < ends[j] }
  }

  var groups = List<read Members>()
  for months in ends { groups.push(members[months]) }
  spreads = spreads_of(groups, start_day, rates, drift, reach)
  var cohorts = List<Cohort>()
  for at, months in ends {
    invariant cohorts.size == at
      and every i in 0..at { cohorts[i].months == ends[i] and cohorts[i].wagon_count > 0 }
    invariant every other: Int {
      staying(other, cohorts) == if ends[..at].has(other) { size_of(members, other) } else { 0 }
    }

    cohorts.push(Cohort { months, wagon_count: members[months].wagon_count(), spread: spreads[at] })
  }

  cohorts
}

// Each group's wagons, worn up to the start.
fn spreads_of(
  groups: [read Members],
  start_day: Int,
  rates: Rates,
  drift: Drift,
  reach: Reach,
) -> List<Spread> {
  recent = recent_tick_chances(groups.sum(group => group.wagon_count()), drift, reach)
  var spreads = parallel.map(groups, group => group.spread_by_series(drift, recent))

  distant = groups.map(group => group.trails_to_leap(start_day, drift.scale))
  if distant.all(trails => trails.is_empty()) { return spreads }

  leaps = Leaps.new(rates, distant.flatten(), start_day)
  for i, trails in distant { spreads[i].add(leaps.total(trails)) }
  spreads
}

const most_recent_days = 1000

// Most wagons were seen lately, so those days' chances are worth sharing in a large fleet.
fn recent_tick_chances(wagon_count: Int, drift: Drift, reach: Reach) -> List<List<F64>> {
  var day_count = min(wagon_count, most_recent_days)
  while not reach.covers_sighting(day_count) { day_count /= 2 }
  parallel.filled_by(day_count, days => drift.tick_chances(days))
}

// The total of the sighted wagons and the followed ones.
fn Members.spread_by_series(self, drift: Drift, recent: [List<F64>]) -> Spread {
  var waiting = drift.nobody_waiting()
  for run in @sighted {
    for Sighting { days, state, .. } in run {
      if days < recent.size {
        drift.wait(edit waiting, state, 1.0, recent[days])
      } else {
        drift.wait(edit waiting, state, 1.0, drift.tick_chances(days))
      }
    }
  }

  for one in @followed {
    tick_chances = drift.tick_chances(one.days)
    for (state, chance) in one.chances { drift.wait(edit waiting, state, chance, tick_chances) }
  }

  drift.after_waiting(waiting)
}

// A trail for each distant wagon, of both kinds.
fn Members.trails_to_leap(self, start_day: Int, scale: Scale) -> List<Trail> {
  var trails = copy @distant_trails
  for run in @distant_sightings {
    for seen in run { trails.push(seen.trail(start_day, scale)) }
  }

  trails
}

// One wagon on lease, and its chances at the start of the forecast.
pub data Leased { id: Text, months: Int, spread: Spread } where chances.are_chances(spread.wagons)

// Follows each wagon by itself. That takes far more time and memory than the cohorts do.
pub fn one_by_one(start_day: Int, wagons: [Named], rates: Rates) -> List<Leased> {
  claim result.size == wagons.size
    and every i, one in result { one.id == wagons[i].id and one.months == wagons[i].months }

  drift = Drift.new(rates)
  reach = Reach.new(drift, start_day, wagons.map(wagon => first_day(wagon.trail)))
  var spreads = follow_near(wagons, start_day, drift, reach)
  distant = List.filled_by(wagons.size, i => i).filter(i => spreads[i] is none)
  if not distant.is_empty() {
    trails = distant.map(i => wagons[i].trail)
    var by_leaps = Leaps.new(rates, trails, start_day).each(trails)
    for at, spread in take by_leaps { spreads[distant[at]] = spread }
  }

  var all = List<Leased>()
  for i, found in take spreads {
    spread = take found else panic("each wagon has taken one of the two ways")
    all.push(Leased { id: wagons[i].id, months: wagons[i].months, spread })
  }

  all
}

// This many wagons in a row reuse one follower's memory.
const wagons_per_job = 64

// Each wagon's chances at the start, by its own series, or none if it's distant.
fn follow_near(wagons: [Named], start_day: Int, drift: Drift, reach: Reach) -> List<Spread?> {
  var spreads = List<Spread?>.filled(wagons.size, none)
  spreads.parallel_chunks(wagons_per_job, (first, edit own) => {
    var follower = Follower.new(drift)
    for i, edit spread in own {
      trail = wagons[first + i].trail
      if reach.covers_trail(trail) { spread = follower.follow_until(trail, start_day, drift) }
    }
  })

  spreads
}
