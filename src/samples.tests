// Sample data that the tests of several modules share.
import random
import ./condition { Condition, Part, Scale, WorstGrade, widest }
import ./evidence { Evidence }
import ./exponential { Exponential }
import ./facts
import ./history { History }
import ./inspections { Inspection }
import ./ledger { Ledger }
import ./pairs { Tally }
import ./rates { Rates }
import ./records
import ./repairs { Repair }
import ./rules { Rules }
import ./spread { Spread }
import ./trails { Trail }

// The worst grade of a scale that's small enough for a test to make its whole matrices.
pub type WorstUpToFour = Int where 2 <= it <= 4

// Rates that differ for every state and part, from 0 up to `fastest`.
pub fn random_rates(worst: WorstGrade, fastest: F64, seed: Int) -> Rates {
  var rng = random.new(seed)
  Rates.new(Scale { worst }, (_, _) => rng.float() * fastest)
}

// Rates that are zero, `fastest`, or anywhere in the thirty powers of ten below that.
pub fn uneven_rates(worst: WorstGrade, fastest: F64, seed: Int) -> Rates {
  var rng = random.new(seed)
  Rates.new(Scale { worst }, (_, _) => {
    fastest * [0.0, 1.0, rng.float(), (-70.0 * rng.float()).exp()][rng.below(4)]
  })
}

// Simulates one wagon move by move, with no matrices. The part whose clock rings first wears.
pub fn wear_for(rates: Rates, start: Condition, years: F64, edit rng: random.Rng) -> Condition {
  var condition = start, years_left = years
  loop {
    var soonest = years_left, worn: Part? = none
    for part in Part.all {
      rate = rates.per_year(rates.scale.state(condition), part)
      wait = -(1.0 - rng.float()).ln() / rate
      if wait < soonest { (soonest, worn) = (wait, part) }
    }

    part = worn else return condition
    condition = condition.with_grade(part, condition.grade(part) + 1)
    years_left -= soonest
  }
}

// One wagon's chances on `end_day`, with a whole matrix for each stretch.
pub fn follow_plainly(trail: Trail, end_day: Int, scale: Scale, edit daily: Exponential) -> Spread {
  var wagon = Spread.one_wagon(scale, 0), day = trail[0].day
  for fact in trail {
    wagon.wear(daily.over(fact.day - day))
    day = fact.day
    wagon.set_grade(fact.part, fact.grade)
  }

  wagon.wear(daily.over(end_day - day))
  wagon
}

pub fn seen(day: Int, condition: Condition) -> Inspection {
  Inspection {
    day,
    line: 0,
    wheels: condition.wheels,
    brakes: condition.brakes,
    body: condition.body,
  }
}

pub const prices_csv = """
  part,grade,overhaul_cost,overhaul_hours,monthly_cost,handback_cost
  wheels,1,0,0,0,0
  wheels,2,900,6,10,300
  wheels,3,2500,14,200,2000
  brakes,1,0,0,1,0
  brakes,2,400,4,5,100
  brakes,3,1100,9,150,900
  body,1,0,0,0,7
  body,2,3000,30,0,500
  body,3,5000,55,90,4000
  """

// Takes each file's rows, with no header.
pub fn ledger_of(leases: Str, inspections: Str, repairs: Str, rules: Rules) -> Ledger {
  Ledger {
    inspections: records.pack(
      "wagon,date,wheels,brakes,body\n" + inspections,
      :inspections,
      widest,
    ),
    repairs: records.pack("wagon,date,part\n" + repairs, :repairs, widest),
    leases: records.pack("wagon,lease_end\n" + leases, :leases, widest),
    rules,
  }
}

// A wagon that's repaired after any inspection of the same date.
pub fn history_of(take inspections: List<Inspection>, take repairs: List<Repair> = []) -> History {
  History.new("A", inspections, repairs, Rules { same_day: :inspection_first, max_gap: 3650 })
}

pub fn tally(histories: [History]) -> Tally {
  var counts = Tally.with_room(0)
  for history in histories {
    counts.add_pairs(
      history.inspections.map(one => facts.of_inspection(one)),
      history.repairs,
      history.rules,
    )
  }

  counts
}

pub fn evidence_of(histories: [History]) -> Evidence { Evidence.of(tally(histories)) }

// Pairs between any two conditions, over gaps of a few days, weeks or years. Some repeat.
pub fn random_evidence(scale: Scale, kinds: Int, seed: Int, longest_days: Int = 3650) -> Evidence {
  var rng = random.new(seed), histories = List<History>()
  for _ in 0..kinds {
    from = scale.condition(rng.below(scale.state_count()))
    var to = from
    for part in Part.all {
      moves = rng.below([2, scale.worst][rng.below(2)])
      to = to.with_grade(part, min(from.grade(part) + moves, scale.worst))
    }

    days = 1 + rng.below(min([3, 64, 900, 3650][rng.below(4)], longest_days))
    histories.grow_by(1 + rng.below(3), history_of([seen(0, from), seen(days, to)]))
  }

  evidence_of(histories)
}
