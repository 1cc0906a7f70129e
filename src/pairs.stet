// Decides which pairs of consecutive inspections show wear and nothing else.
import time { DayNumber }
import ./batch { Fact }
import ./condition { Advance, Condition, widest }
import ./facts
import ./groups { Keyed }
import ./history { History }
import ./inspections { Inspection }
import ./repairs { Lull, Repair, Repairs }
import ./rules { Days, Rules, SameDay }

// Why a pair is excluded. If several reasons apply, the first of them is given.
pub type Reason =
  | same_day
  | repair_between
  | repair_order_unknown
  | conflicting_grades
  | missing_grade
  | improved_without_repair
  | gap_too_long

// A wagon went from one condition to another in this many days, with no repair.
pub data Wear { from: Condition, to: Condition, days: Days }

pub type Verdict = used(Wear) | excluded(Reason)

// Whether a repair may have come after one inspection and before the other.
spec fn may_be_between(
  repair: Repair,
  earlier: Inspection,
  later: Inspection,
  same_day: SameDay,
) -> Bool {
  may_follow = repair.day > earlier.day or (repair.day == earlier.day and same_day != :repair_first)
  may_precede =
    repair.day < later.day or (repair.day == later.day and same_day != :inspection_first)
  may_follow and may_precede
}

// Whether a verdict is the right one to give a pair, leaving aside the choice among reasons.
spec fn is_fair(
  verdict: Verdict,
  earlier: Inspection,
  later: Inspection,
  repairs: [Repair],
  rules: Rules,
) -> Bool {
  is_clean = every repair in repairs { not may_be_between(repair, earlier, later, rules.same_day) }
  is_usable = is_clean
    and 1 <= later.day - earlier.day <= rules.max_gap
    and not earlier.is_contradicted
    and not later.is_contradicted
    and earlier.condition() is some(from)
    and later.condition() is some(to)
    and from.wheels <= to.wheels
    and from.brakes <= to.brakes
    and from.body <= to.body
  match verdict {
    :excluded(_) => not is_usable
    :used(wear) => is_usable
      and earlier.condition() == wear.from
      and later.condition() == wear.to
      and wear.days == later.day - earlier.day
  }
}

// Whether a repair is known to have come after one inspection and before the other.
spec fn is_between(
  repair: Repair,
  earlier: Inspection,
  later: Inspection,
  same_day: SameDay,
) -> Bool {
  follows =
    repair.day > earlier.day or (repair.day == earlier.day and same_day == :inspection_first)
  precedes = repair.day < later.day or (repair.day == later.day and same_day == :repair_first)
  follows and precedes
}

// README.md's table of exclusions, row by row.
pub spec fn verdict_on(
  earlier: Inspection,
  later: Inspection,
  repairs: [Repair],
  rules: Rules,
) -> Verdict {
  days = later.day - earlier.day
  if days <= 0 { return :excluded(:same_day) }
  if any repair in repairs { is_between(repair, earlier, later, rules.same_day) } {
    return :excluded(:repair_between)
  }

  if any repair in repairs { may_be_between(repair, earlier, later, rules.same_day) } {
    return :excluded(:repair_order_unknown)
  }

  if earlier.is_contradicted or later.is_contradicted { return :excluded(:conflicting_grades) }
  from = earlier.condition() else return :excluded(:missing_grade)
  to = later.condition() else return :excluded(:missing_grade)
  if to.wheels < from.wheels or to.brakes < from.brakes or to.body < from.body {
    return :excluded(:improved_without_repair)
  }

  if days > rules.max_gap { :excluded(:gap_too_long) } else { :used(Wear { from, to, days }) }
}

// The verdict on each pair of one wagon's consecutive inspections.
pub spec fn verdicts_on(inspections: [Inspection], repairs: [Repair], rules: Rules) -> [Verdict] {
  range_list(0, max(inspections.size - 1, 0))
    .map(i => verdict_on(inspections[i], inspections[i + 1], repairs, rules))
}

pub proof fn verdicts_hold_for_shuffled_repairs(
  inspections: [Inspection],
  these: [Repair],
  those: [Repair],
  rules: Rules,
) {
  require is_permutation(these, those)

  claim verdicts_on(inspections, these, rules) == verdicts_on(inspections, those, rules)
}

inline fn judge(earlier: Inspection, later: Inspection, repairs: Repairs, rules: Rules) -> Verdict {
  claim result == verdict_on(earlier, later, repairs.by_day, rules)
  claim is_fair(result, earlier, later, repairs.by_day, rules)

  if later.day <= earlier.day { return :excluded(:same_day) }

  // A repair on any of these days is known to lie between the two.
  first_day = if rules.same_day == :inspection_first { earlier.day } else { earlier.day + 1 }
  last_day = if rules.same_day == :repair_first { later.day } else { later.day - 1 }
  if repairs.has_any(first_day, last_day) { return :excluded(:repair_between) }
  if rules.same_day == :unknown and repairs.has_any(earlier.day, later.day) {
    return :excluded(:repair_order_unknown)
  }

  judge_unrepaired(earlier, later, rules)
}

// The verdict on a pair that no repair can have come between.
inline fn judge_unrepaired(earlier: Inspection, later: Inspection, rules: Rules) -> Verdict {
  claim result == verdict_on(earlier, later, [], rules)
  claim is_fair(result, earlier, later, [], rules)

  days = Days.of(later.day - earlier.day) else return :excluded(:same_day)
  if earlier.is_contradicted or later.is_contradicted { return :excluded(:conflicting_grades) }
  from = earlier.condition() else return :excluded(:missing_grade)
  to = later.condition() else return :excluded(:missing_grade)
  if not from.can_wear_to(to) { return :excluded(:improved_without_repair) }
  if days > rules.max_gap { return :excluded(:gap_too_long) }
  :used(Wear { from, to, days })
}

// Most pairs are in the same lull between repairs as the pair before, and so need no search.
inline fn judge_next(
  earlier: Inspection,
  later: Inspection,
  repairs: Repairs,
  rules: Rules,
  edit lull: Lull,
) -> Verdict {
  proved require lull.has_none_of(repairs)

  claim lull.has_none_of(repairs)
  claim result == verdict_on(earlier, later, repairs.by_day, rules)
  claim is_fair(result, earlier, later, repairs.by_day, rules)

  // The harm: whatever the options, no repair is dated inside a stretch that's taken for wear.
  claim result is :excluded(_)
    or every repair in repairs.by_day { repair.day <= earlier.day or repair.day >= later.day }

  if lull.start <= earlier.day and later.day < lull.end {
    return judge_unrepaired(earlier, later, rules)
  }

  lull = repairs.lull_from(later.day)
  judge(earlier, later, repairs, rules)
}

// One verdict for each pair of consecutive inspections, in order.
pub fn verdicts(history: History) -> List<Verdict> {
  claim result == verdicts_on(history.inspections, history.repairs.by_day, history.rules)
  claim result.size == max(history.inspections.size - 1, 0)
  claim every i, verdict in result {
    is_fair(
      verdict,
      history.inspections[i],
      history.inspections[i + 1],
      history.repairs.by_day,
      history.rules,
    )
  }

  // The harm: whatever the options, no repair is dated inside a stretch that's taken for wear.
  claim every i, verdict in result {
    verdict is :excluded(_) or every repair in history.repairs.by_day {
      repair.day <= history.inspections[i].day or repair.day >= history.inspections[i + 1].day
    }
  }

  List.filled_by(max(history.inspections.size - 1, 0), first => {
    judge(
      history.inspections[first],
      history.inspections[first + 1],
      history.repairs,
      history.rules,
    )
  })
}

// A pair's advance, above its days. No two dates are 2^22 days apart.
pub type Course = u32

pub const day_bits = 22

pub inline fn advance_of(course: Course) -> Advance { course >> day_bits }

pub inline fn days_of(course: Course) -> Int { course % (1 << day_bits) }

// A Wear in eight bytes. Its key is the state of the widest scale that it starts in.
pub type PackedWear = Keyed<Course>

// Whether a pair that's packed like this has just this wear's grades and days.
pub spec fn stands_for(start: Int, course: Course, wear: Wear) -> Bool {
  start == digits_of(wear.from)
    and start + (course >> day_bits) == digits_of(wear.to)
    and course % (1 << day_bits) == wear.days
}

pub spec fn digits_of(condition: Condition) -> Int {
  100 * (condition.wheels - 1) + 10 * (condition.brakes - 1) + condition.body - 1
}

inline fn Wear.packed(self) -> PackedWear {
  proved require @days < 1 << day_bits

  claim every wear: Wear { stands_for(result.key, result.item, wear) == (wear == self) }

  start = widest.state(@from)
  Keyed { key: u32(start), item: u32(((widest.state(@to) - start) << day_bits) + @days) }
}

// The wear in each pair that was used, and how many were excluded for each reason.
pub type Tally {
  pub readonly used: List<PackedWear> = [],
  pub readonly excluded: [Int; 7] = [0; 7],
}

pub spec fn Tally.total(self) -> Int { @used.size + @excluded.sum() }

// How many of the pairs had this verdict.
pub spec fn Tally.count_of(self, verdict: Verdict) -> Int {
  match verdict {
    :used(wear) => @used.count(pair => stands_for(pair.key, pair.item, wear))
    :excluded(reason) => @excluded[Int(reason)]
  }
}

inline fn Tally.add(edit self, verdict: Verdict) {
  proved require if verdict is :used(wear) { wear.days < 1 << day_bits }

  claim @total() == (old self).total() + 1
  claim every other: Verdict {
    @count_of(other) == (old self).count_of(other) + Int(other == verdict)
  }

  match verdict {
    :used(wear) => @used.push(wear.packed())
    :excluded(reason) => @excluded[Int(reason)] += 1
  }
}

pub fn Tally.with_room(pair_count: Size) -> Tally {
  claim result.total() == 0
  claim every verdict: Verdict { result.count_of(verdict) == 0 }

  var used = List<PackedWear>()
  used.reserve(pair_count)
  Tally { used }
}

// Adds each pair of one wagon's consecutive inspections.
pub fn Tally.add_pairs(edit self, inspections: [Fact], repairs: Repairs, rules: Rules) {
  spec due = verdicts_on(facts.inspections_said(inspections), repairs.by_day, rules)

  // Every pair is counted, only once, and under its own verdict.
  claim @total() == (old self).total() + max(inspections.size - 1, 0)
  claim every verdict: Verdict {
    @count_of(verdict) == (old self).count_of(verdict) + due.count_of(verdict)
  }

  var earlier = facts.to_inspection(inspections.first() else return)
  var lull = repairs.lull_from(earlier.day)
  for second in 1..inspections.size {
    invariant @total() == (old self).total() + second - 1
    invariant every verdict: Verdict {
      @count_of(verdict) == (old self).count_of(verdict) + due[..second - 1].count_of(verdict)
    }

    invariant earlier == facts.inspection_said(inspections[second - 1])
    invariant lull.has_none_of(repairs)  // This is why a pair inside it needs no search.

    later = facts.to_inspection(inspections[second])
    prove due[..second] == due[..second - 1] + [verdict_on(earlier, later, repairs.by_day, rules)]
    @add(judge_next(earlier, later, repairs, rules, edit lull))
    earlier = later
  }
}
