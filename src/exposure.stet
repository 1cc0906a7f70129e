// What probably happened between inspections, given some rates: how long wagons spent in each
// state, and how often they made each move.
//
// Both come from the slope of the log-likelihood with respect to Q. The time in state i is the
// slope at (i, i), and the moves from i to j are the slope at (i, j) times that move's rate.
//
// This works on whole matrices, which suits any rates. The fit tries series.stet first.
import ./condition { Condition, Part, Scale, State }
import ./evidence { Observation }
import ./exponential { Exponential }
import ./matrix { Matrix }
import ./pairs { Wear }
import ./rates { Rates, days_per_year }

// A gap is split into whole blocks of this many days and the rest. A few dozen matrices then serve
// a thousand different gaps.
const block_days = 32

// Below this, a count divided by the chance could overflow.
pub const smallest_chance = 1e-250

// Under the rates, this wear is too unlikely for a float to hold its chance.
pub data TooUnlikely { wear: Wear }

pub data StateExposure { years: F64, moves: [F64; 3] }

pub data Exposure { by_state: List<StateExposure>, log_likelihood: F64 }

// This is fastest if the observations are in order of their gaps, which keeps the matrices in
// cache.
pub fn expected(rates: Rates, observations: [Observation]) -> Exposure {
  scale = rates.scale
  var daily = Exponential.new(rates, 1.0 / days_per_year)
  runs = observations.chunks_by(observation => observation.wear.days).list()
  var splits = List<(Size, Size)>()
  for run in runs {
    days = run[0].wear.days
    splits.push((daily.prepare(days - days % block_days), daily.prepare(days % block_days)))
  }

  var slopes = daily.zero_slopes(), log_likelihood = 0.0
  for i, run in runs {
    (blocks, rest) = splits[i]
    first = daily.at(blocks)
    second = daily.at(rest)
    for Observation { wear, count } in run {
      from = scale.state(wear.from)
      to = scale.state(wear.to)
      var chance = 0.0
      each_state_on_the_way(scale, wear, via => {
        chance += first.between(from, via) * second.between(via, to)
      })

      if chance < smallest_chance { fail TooUnlikely { wear } }
      log_likelihood += F64(count) * chance.ln()
      weight = F64(count) / chance
      each_state_on_the_way(scale, wear, via => {
        slopes[blocks].add(from, via, weight * second.between(via, to))
        slopes[rest].add(via, to, weight * first.between(from, via))
      })
    }
  }

  Exposure { by_state: exposure_by_state(rates, daily.slopes_of_rates(slopes)), log_likelihood }
}

// Most pairs are a grade or two apart, so this visits a few states where a dot product would visit
// a whole row.
inline fn each_state_on_the_way(scale: Scale, wear: Wear, visit: fn(State)) {
  for wheels in wear.from.wheels..=wear.to.wheels {
    for brakes in wear.from.brakes..=wear.to.brakes {
      for body in wear.from.body..=wear.to.body {
        visit(scale.state(Condition { wheels, brakes, body }))
      }
    }
  }
}

fn exposure_by_state(rates: Rates, slopes: Matrix) -> List<StateExposure> {
  var by_state = List<StateExposure>()
  for state, condition in rates.scale.conditions() {
    var moves = [0.0; 3]
    for part in Part.all {
      worn = rates.scale.worn(condition, part) else continue
      moves[Int(part)] = rates.per_year(state, part) * slopes.at(state, worn)
    }

    by_state.push(StateExposure { years: slopes.at(state, state), moves })
  }

  by_state
}
