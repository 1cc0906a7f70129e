// The pairs that a fit learns from, in four bytes each, grouped by the condition that they start
// in.
import sorted/numbers
import ./condition { Condition, widest }
import ./facts
import ./groups { Groups }
import ./ledger { Ledger, Shard, Wagon }
import ./pairs { Course, Reason, Tally, Verdict, Wear }
import ./rules { Rules }
import ./unseen { RepairCounts }

// How many pairs of inspections showed the same wear.
pub data Observation { wear: Wear, count: Int }

pub type Evidence {
  pages: List<Groups<Course>> = [],  // One for each tally, by starting state on the widest scale.
  excluded: [Int; 7] = [0; 7],
  pub readonly moves: Int = 0,  // In all of the used pairs.
  pub readonly days: Int = 0,
  pub readonly repairs: RepairCounts = RepairCounts.empty(),  // These only lead to warnings.
}

pub spec fn Evidence.total(self) -> Int { @pages.sum(page => page.items.size) + @excluded.sum() }

// How many of the pairs had this verdict.
pub spec fn Evidence.count_of(self, verdict: Verdict) -> Int {
  match verdict {
    :used(wear) => @pages.sum(page => count_on(page, wear))
    :excluded(reason) => @excluded[Int(reason)]
  }
}

spec fn count_on(page: Groups<Course>, wear: Wear) -> Int {
  start = pairs.digits_of(wear.from)
  page.members(start).count(course => pairs.stands_for(start, course, wear))
}

pub fn Evidence.of(tally: Tally) -> Evidence {
  claim result.total() == tally.total()
  claim every verdict: Verdict { result.count_of(verdict) == tally.count_of(verdict) }

  page = Groups.new(tally.used, widest.state_count(), Course(0))
  prove every wear: Wear { count_on(page, wear) == tally.count_of(:used(wear)) }
  (moves, days) = moves_and_days(page.items)
  Evidence { pages: [page], excluded: tally.excluded, moves, days }
}

simd fn moves_and_days(courses: [Course]) -> (Int, Int) {
  var moves = 0, days = 0
  for few in courses.chunks(1024) {
    // This many courses' days fit in 32 bits.
    var few_moves: u32 = 0, few_days: u32 = 0
    for course in few {
      few_moves += condition.moves_in(u16(course >> pairs.day_bits))
      few_days += u32(pairs.days_of(course))
    }

    moves += few_moves
    days += few_days
  }

  (moves, days)
}

spec fn pair_count(wagon: Wagon) -> Int { max(wagon.inspections.size - 1, 0) }

spec fn times_given(verdict: Verdict, wagon: Wagon, rules: Rules) -> Int {
  opaque
  pairs.verdicts_on(wagon.inspections, wagon.repairs, rules).count_of(verdict)
}

// Each pair of these wagons' consecutive inspections is counted once, under its own verdict.
spec fn Evidence.accounts_for(self, wagons: [Wagon], rules: Rules) -> Bool {
  @total() == wagons.sum(wagon => pair_count(wagon)) and every verdict: Verdict {
    @count_of(verdict) == wagons.sum(wagon => times_given(verdict, wagon, rules))
  }
}

// The wagon was seen to wear like this, and none of its repairs is dated in between.
spec fn shows_unrepaired(wagon: Wagon, wear: Wear) -> Bool {
  any i in 0..wagon.inspections.size - 1 {
    earlier = wagon.inspections[i]
    later = wagon.inspections[i + 1]
    earlier.condition() == wear.from
      and later.condition() == wear.to
      and later.day - earlier.day == wear.days
      and every repair in wagon.repairs { repair.day <= earlier.day or repair.day >= later.day }
  }
}

// The whole fleet's evidence, and the wagons that have repairs but no inspections.
pub fn of_fleet(ledger: Ledger) -> (Evidence, List<Text>) {
  spec rules = ledger.rules

  claim ledger.is_listed_by(ledger.wagons())
  claim result.0.accounts_for(ledger.wagons(), rules)
  claim result.0.repairs.are_of(ledger.wagons(), rules.same_day)

  // The harm: whatever the options, the fit is given no wear that a repair could explain.
  claim every wear: Wear {
    result.0.count_of(:used(wear)) == 0
      or any wagon in ledger.wagons() { shows_unrepaired(wagon, wear) }
  }

  sums = ledger.map_shards(shard => (Evidence.in_shard(shard), shard.strays()))
  spec shards = ledger.shards()
  prove every i, shard in shards { sums[i].0.accounts_for(shard.wagons(), rules) }
  prove every i, shard in shards { sums[i].0.repairs.are_of(shard.wagons(), rules.same_day) }
  var all = Evidence.empty(), strays = List<Text>()
  for at, (found, ids) in take sums {
    invariant all.accounts_for(shards[..at].flat_map(shard => shard.wagons()), rules)
    invariant all.repairs.are_of(shards[..at].flat_map(shard => shard.wagons()), rules.same_day)

    prove shards[..at + 1].flat_map(shard => shard.wagons())
      == shards[..at].flat_map(shard => shard.wagons()) + shards[at].wagons()
    all.add(found)
    strays.append(ids)
  }

  prove every wear: Wear {
    all.count_of(:used(wear)) == 0 or any wagon in ledger.wagons() { shows_unrepaired(wagon, wear) }
  } by {
    used_wear_was_seen(ledger.wagons(), wear, rules)
  }

  (all, strays)
}

proof fn used_wear_was_seen(wagons: [Wagon], wear: Wear, rules: Rules) {
  claim wagons.sum(wagon => times_given(:used(wear), wagon, rules)) == 0
    or any wagon in wagons { shows_unrepaired(wagon, wear) }

  prove every wagon in wagons {
    times_given(:used(wear), wagon, rules) == 0 or shows_unrepaired(wagon, wear)
  } by {
    verdicts = pairs.verdicts_on(wagon.inspections, wagon.repairs, rules)
    if verdicts.find_where(verdict => verdict == :used(wear)) is some(i) {
      prove pairs.verdict_on(wagon.inspections[i], wagon.inspections[i + 1], wagon.repairs, rules)
        == :used(wear)
    }
  }
}

fn Evidence.in_shard(shard: Shard) -> Evidence {
  claim result.accounts_for(shard.wagons(), shard.rules)
  claim result.repairs.are_of(shard.wagons(), shard.rules.same_day)

  rules = shard.rules
  var tally = Tally.with_room(shard.inspection_count()), counts = RepairCounts.empty()
  shard.each_wagon((wagon, inspections, repairs) => {
    invariant tally.total() == shard.wagons()[..wagon].sum(done => pair_count(done))
    invariant every verdict: Verdict {
      tally.count_of(verdict)
        == shard.wagons()[..wagon].sum(done => times_given(verdict, done, rules))
    }

    invariant counts.are_of(shard.wagons()[..wagon], rules.same_day)

    spec own = shard.wagons()[wagon]
    prove shard.wagons()[..wagon + 1] == shard.wagons()[..wagon] + [own]
    prove own.inspections == facts.inspections_said(inspections)
    proof pairs.verdicts_hold_for_shuffled_repairs(
      own.inspections, repairs.by_day, own.repairs, rules,
    )
    tally.add_pairs(inspections, repairs, rules)
    counts.add_wagon(inspections, repairs, rules.same_day)
  })

  Evidence { ..Evidence.of(tally), repairs: counts }
}

fn Evidence.empty() -> Evidence {
  claim result.total() == 0
  claim every verdict: Verdict { result.count_of(verdict) == 0 }

  Evidence {}
}

fn Evidence.add(edit self, take other: Evidence) {
  claim @total() == (old self).total() + (old other).total()
  claim every verdict: Verdict {
    @count_of(verdict) == (old self).count_of(verdict) + (old other).count_of(verdict)
  }

  claim @repairs.is_sum_of(old @repairs, (old other).repairs)

  for reason, count in other.excluded { @excluded[reason] += count }
  @moves += other.moves
  @days += other.days
  @repairs.add(other.repairs)
  @pages.append(take other.pages)
}

pub fn Evidence.used_count(self) -> Int {
  claim result + Reason.all.sum(reason => @count_of(:excluded(reason))) == @total()

  @pages.sum(page => page.items.size)
}

pub fn Evidence.excluded_count(self, reason: Reason) -> Int {
  claim result == @count_of(:excluded(reason))

  @excluded[Int(reason)]
}

pub fn Evidence.count_from(self, from: Condition) -> Int {
  start = widest.state(from)
  @pages.sum(page => page.of(start).size)
}

// In order of their advances and then their days, so the order of the records doesn't matter.
pub fn Evidence.courses_from(self, from: Condition) -> List<Course> {
  claim result.size == @pages.sum(page => page.members(pairs.digits_of(from)).size)
  claim every wear: Wear {
    if wear.from == from {
      result.count(course => pairs.stands_for(pairs.digits_of(from), course, wear))
        == @count_of(:used(wear))
    }
  }

  var courses = List<Course>()
  courses.reserve(@count_from(from))
  for at, page in @pages {
    invariant every wear: Wear {
      if wear.from == from {
        courses.count(course => pairs.stands_for(pairs.digits_of(from), course, wear))
          == @pages[..at].sum(done => count_on(done, wear))
      }
    }

    courses.extend(page.of(widest.state(from)))
  }

  numbers.sort_u32s(edit courses)
  courses
}

// In order of their days, and then of the states that they start and end in.
pub fn Evidence.observations(self) -> List<Observation> {
  var all = List<Observation>()
  for start, from in widest.conditions() {
    courses = @courses_from(from)
    for alike in courses.chunks_by(course => course) {
      to = widest.condition(start + pairs.advance_of(alike[0]))
      wear = Wear { from, to, days: pairs.days_of(alike[0]) }
      all.push(Observation { wear, count: alike.size })
    }
  }

  all.sort_by_int(seen => seen.wear.days)
  all
}
