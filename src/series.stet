// Works out what exposure.stet does, from only those cells of the exponentials that the pairs need.
//
// The chance of going from one state to another in a time t is that cell of exp(Q t). That's a
// polynomial in t, times a decay. Its coefficients are the same cell of the tick matrix's powers,
// which all of the gaps share. So each round multiplies a bundle's eight rows by the tick matrix,
// evaluates the polynomials at the gaps, and then retraces both to get the likelihood's slopes.
import ./bundle { Bundle }
import ./condition { Scale }
import ./evidence { Evidence }
import ./exposure { StateExposure }
import ./pass { Pass, Round }
import ./rates { Rates, days_per_year }

// The bundles are dealt into this many jobs, so the sums are the same on any number of cores.
const job_count = 16

// Each state's ticks of exposure, and then its moves.
type Totals = List<[F64; 4]>

// A job has no totals if one of its pairs may be too unlikely.
data Job {
  bundles: List<Bundle> = [],
  cost: Int = 0,
  totals: Totals? = none,
  log_likelihood: F64 = 0.0,
}

// A core gets the same worker in every round, so its memory stays in that core's caches.
data Worker { jobs: List<Job> = [], pass: Pass }

pub type Series {
  workers: List<Worker>,
  longest_days: F64,
  days: Int,  // In all of the used pairs.
  moves: Int,
}

// Roughly, in units of a block. A larger bundle has longer gaps, and so more terms in each stage.
fn cost_of(one: Bundle) -> Int {
  one.blocks.size + one.stages.size * (900 + one.stages.size) / 300
}

pub fn Series.new(scale: Scale, evidence: Evidence, core_count: Int) -> Series {
  var bundles = bundle.bundles(scale, evidence)
  longest_days = bundles.filter_map(one => one.longest_days.max()).max() else 1
  bundles.sort_by_int(one => -cost_of(one))
  var jobs = List.filled(min(job_count, bundles.size), Job {})
  for one in take bundles {
    edit lightest = jobs[jobs.find_min_by(job => job.cost) else panic("there's a job")]
    lightest.cost += cost_of(one)
    lightest.bundles.push(one)
  }

  count = jobs.size
  var workers = List.filled(min(core_count, count), Worker { pass: Pass.new() })
  for i, job in take jobs { workers[i * workers.size / count].jobs.push(job) }
  Series { workers, longest_days: F64(longest_days), days: evidence.days, moves: evidence.moves }
}

fn totals_of(bundles: [Bundle], round: Round, edit pass: Pass) -> Totals? {
  var totals = List.filled(round.by_state.size, [0.0; 4])
  for one in bundles {
    pass.forward(one, round)
    if not pass.backward(one, round, edit totals) { return none }
  }

  totals
}

// Returns none if the rates are too fast for a series, or if some pair may be too unlikely.
pub fn Series.exposure(edit self, rates: Rates) -> List<StateExposure>? {
  round = try Round.of(rates, @longest_days)
  @workers.parallel_each((_, edit worker) => {
    for edit job in worker.jobs { job.totals = totals_of(job.bundles, round, edit worker.pass) }
  })

  var by_state = List.filled(round.by_state.size - 1, StateExposure { years: 0.0, moves: [0.0; 3] })
  for worker in @workers {
    for job in worker.jobs {
      totals = try job.totals
      for state, edit sum in by_state {
        sum.years += totals[state][0]
        for part in 0..3 { sum.moves[part] += totals[state][1 + part] }
      }
    }
  }

  for edit sum in by_state { sum.years /= round.per_year }
  if not @is_explained_by(by_state) { panic("a round of the fit doesn't add up to its pairs") }
  by_state
}

// Whatever the rates, each day and each move of a pair is spent in some state. That fails if a pair
// is lost or repeated on its way into a bundle, or if its chance is taken wrongly from the terms.
fn Series.is_explained_by(self, by_state: [StateExposure]) -> Bool {
  days = by_state.sum(own => own.years) * days_per_year
  moves = by_state.sum(own => own.moves.sum())
  days.is_near(F64(@days), 1e-9 * F64(@days)) and moves.is_near(F64(@moves), 1e-9 * F64(@moves))
}

// Only for rates that `exposure` has an answer for.
pub fn Series.log_likelihood(edit self, rates: Rates) -> F64 {
  round = Round.of(rates, @longest_days) else panic("the rates suit a series")
  @workers.parallel_each((_, edit worker) => {
    for edit job in worker.jobs {
      job.log_likelihood = 0.0
      for one in job.bundles {
        worker.pass.forward(one, round)
        job.log_likelihood += worker.pass.log_likelihood(one, round)
      }
    }
  })

  @workers.flat_map(worker => worker.jobs.map(job => job.log_likelihood)).sum()
}
