// Follows wagons along their trails by drift's series. leaps.stet does the same by whole matrices.
part proofs/dealing

import parallel
import ./census { Trailed }
import ./condition { State }
import ./drift { Drift, Powers }
import ./spread { Spread }
import ./trails { Trail, first_condition, first_day, last_day }

// Follows one trail after another. Those that start alike can share their first stretch's powers.
pub type Follower {
  start: Spread,
  from_start: Powers = Powers.empty(),
  later: Powers = Powers.empty(),
}

pub fn Follower.new(drift: Drift) -> Follower { Follower { start: Spread.empty(drift.scale) } }

// Gets ready for the trails that start as this one does, and keeps the powers' memory.
fn Follower.start_like(edit self, trail: Trail, drift: Drift) {
  @start = Spread.one_wagon(drift.scale, drift.scale.state(first_condition(trail)))
  drift.restart(edit @from_start, @start)
}

// One wagon's chances on the last day of its trail.
fn Follower.follow(edit self, trail: Trail, drift: Drift) -> Spread {
  var wagon = copy @start, day = first_day(trail)
  for fact in trail {
    if fact.day == first_day(trail) { continue }
    if day == first_day(trail) {
      wagon = drift.after(edit @from_start, fact.day - day)
    } else if fact.day > day {
      drift.restart(edit @later, wagon)
      wagon = drift.after(edit @later, fact.day - day)
    }

    day = fact.day
    wagon.set_grade(fact.part, fact.grade)
  }

  wagon
}

// One wagon's chances on `end_day`, wherever the last trail started.
pub fn Follower.follow_until(edit self, trail: Trail, end_day: Int, drift: Drift) -> Spread {
  @start_like(trail, drift)
  wagon = @follow(trail, drift)
  drift.restart(edit @later, wagon)
  drift.after(edit @later, end_day - last_day(trail))
}

// A wagon's chances on the last day of its trail, which is this many days before the start.
pub data Followed { months: u32, days: u32, chances: List<(State, F64)> }

// The starting states are dealt out to this many jobs. It has no factor in common with any scale.
const job_count = 11

// Follows each trail to its last day, on all cores. They're listed by the state that they start in.
pub fn follow_all(by_start: [List<read Trailed>], start_day: Int, drift: Drift) -> List<Followed> {
  claim every months: Int {
    followed_with(months, result) == by_start.sum(trails => trails_with(months, trails))
  }

  var jobs = parallel.filled_by(job_count, job => follow_share(job, by_start, start_day, drift))
  var all = List<Followed>()
  for job, done in take jobs {
    invariant every months: Int {
      followed_with(months, all)
        == range_list(0, job).sum(past => dealt_to(past, months, by_start, by_start.size))
    }

    all.append(done)
  }

  prove every months: Int {
    followed_with(months, all) == by_start.sum(trails => trails_with(months, trails))
  } by {
    each_state_has_one_job(months, by_start, by_start.size)
  }

  all
}

fn follow_share(
  job: Int,
  by_start: [List<read Trailed>],
  start_day: Int,
  drift: Drift,
) -> List<Followed> {
  claim every months: Int {
    followed_with(months, result) == dealt_to(job, months, by_start, by_start.size)
  }

  var done = List<Followed>(), follower = Follower.new(drift)
  for state, trails in by_start {
    if state % job_count == job {
      done.append(follow_alike(trails, start_day, drift, edit follower))
    }
  }

  done
}

fn follow_alike(
  trails: [read Trailed],
  start_day: Int,
  drift: Drift,
  edit follower: Follower,
) -> List<Followed> {
  claim every months: Int { followed_with(months, result) == trails_with(months, trails) }

  first = trails.first() else return []
  follower.start_like(first.trail, drift)
  var done = List<Followed>()
  done.reserve(trails.size)
  for one in trails {
    done.push(Followed {
      months: one.months,
      days: u32(start_day - last_day(one.trail)),
      chances: chances_above_zero(follower.follow(one.trail, drift)),
    })
  }

  done
}

fn chances_above_zero(wagon: Spread) -> List<(State, F64)> {
  var likely = List<(State, F64)>()
  likely.reserve(wagon.wagons.count(chance => chance != 0.0))
  for state, chance in wagon.wagons {
    if chance != 0.0 { likely.push((state, chance)) }
  }

  likely
}
