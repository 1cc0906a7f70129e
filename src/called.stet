// Forecasts with wagons that are called home. A call makes one wagon's share 1, for one month.
part of forecast

// For each of some months in a row, what a wagon adds to it, by its state at the forecast's start.
type Outlook = List<List<Lanes>>

// A wagon that's never called, in each month of the forecast.
fn Forecaster.usual_outlook(self, policy: Policy) -> Outlook {
  overhauled = @overhauled_states(policy)
  var outlook: Outlook = [@before_wear(@amounts_after_wear(policy))]
  for month in 1..@cohorts[@cohorts.size - 1].months {
    outlook.push(@a_month_later(outlook[month - 1], overhauled))
  }

  outlook
}

// A wagon that's called in the first month. It then goes on as usual from the state it leaves in.
fn Forecaster.called_outlook(self, policy: Policy, usual: Outlook) -> Outlook {
  overhauled = @overhauled_states(policy)
  var outlook: Outlook = [@before_wear(@amounts_with_share(policy, 1.0))]
  for amounts in usual[..usual.size - 1] {
    outlook.push(@before_wear(overhauled.map(state => amounts[state])))
  }

  outlook
}

// Puts the call off by a month. A called wagon's outlook starts with the month of its call.
fn Forecaster.postponed(self, policy: Policy, called: Outlook) -> Outlook {
  overhauled = @overhauled_states(policy)
  parallel.map(called[..called.size - 1], amounts => @a_month_later(amounts, overhauled))
}

// The same amounts, if a usual month comes first.
fn Forecaster.a_month_later(self, amounts: [Lanes], overhauled: [u16]) -> List<Lanes> {
  var after_wear = List.filled(amounts.size, zeros)
  @before_returns(edit after_wear, amounts, overhauled, overhauled)
  @before_wear(after_wear)
}

fn Forecaster.before_wear(self, after_wear: [Lanes]) -> List<Lanes> {
  var amounts = List.filled(after_wear.size, zeros)
  @wear.multiply(edit amounts, after_wear)
  amounts
}

// `wagons` are the cohorts' wagons, and `calls` has the month in which each is called, from 0.
//
// A wagon has the usual outlook until its call, and that month's from then on. The months are added
// up afresh from those. Taking the calls' effects off the usual totals would leave a float's error
// where there's no work, and hours are rounded up.
pub fn Forecaster.months_with(
  self,
  policy: Policy,
  wagons: [Leased],
  calls: [Size?],
  call_cost: Amount,
) -> List<Month> {
  require calls.size == wagons.size

  claim if succeeds {
    result.size == @month_count() and every i, month in result {
      month.month == @start.plus_months(i) and month.wagons == on_lease_in(i, @cohorts)
    }
  }

  var months = @months(policy), before_calls = List<Stint>()
  var by_call = List.filled(months.size, List<Stint>())
  for i, wagon in wagons {
    before_calls.push(Stint { wagon, end: calls[i] else wagon.months })
    if calls[i] is some(month) { by_call[month].push(Stint { wagon, end: wagon.months }) }
  }

  last_call = by_call.find_last_where(stints => not stints.is_empty()) else return months
  usual = @usual_outlook(policy)
  var totals = List.filled(months.size, Totals { wagon_count: 0, on_lease: zeros, leaving: zeros })
  var outlook = @called_outlook(policy, usual)
  for month, stints in by_call[..last_call + 1] {
    if month > 0 { outlook = @postponed(policy, outlook) }
    @add_stints(edit totals, month, outlook, stints)
    totals[month].on_lease[Int(Measure.overhaul_cost)] += F64(stints.size) * call_cost
  }

  has_called_wagon = totals.map(total => total.wagon_count > 0)
  @add_stints(edit totals, 0, usual, before_calls)
  for i, total in totals {
    if total.wagon_count != months[i].wagons { panic("a wagon is lost, or counted twice") }

    // The other months keep their usual figures, to the last bit.
    if has_called_wagon[i] { months[i] = total.figures(months[i].month) }
  }

  months
}

// A wagon keeps to one outlook until just before the month `end`.
data Stint { wagon: read Leased, end: Int }

// Adds stints that start in the month `first`, as their outlook does.
fn Forecaster.add_stints(
  self,
  edit totals: [Totals],
  first: Size,
  outlook: Outlook,
  take stints: List<Stint>,
) {
  stints.sort_by_int(stint => -stint.end)
  longest = stints.first() else return
  var staying = Spread.empty(@scale), count = 0
  for month in reverse first..longest.end {
    var handed_back = Spread.empty(@scale)
    while stints.get(count) is some(stint) and stint.end > month {
      staying.add(stint.wagon.spread)
      if stint.wagon.months == month + 1 { handed_back.add(stint.wagon.spread) }
      count += 1
    }

    if not chances.are_chances_of(count, staying.wagons) {
      panic("the wagons' chances don't add up to their number")
    }

    (on_lease, leaving) = weigh(outlook[month - first], staying.wagons, handed_back.wagons)
    edit total = totals[month]
    total.wagon_count += count
    total.on_lease = add(total.on_lease, on_lease)
    total.leaving = add(total.leaving, leaving)
  }
}

// What a call in one month does, by a wagon's state at the forecast's start. The lists of lists
// have an entry for that month and each later one.
pub type CallEffect {
  at_call: List<Lanes>,
  extra_hours: List<List<F64>>,
  savings: List<List<F64>>,  // If the lease ends in that month.
}

// The effect of a call in each of the first months, as far as the forecast goes.
pub fn Forecaster.call_effects(self, policy: Policy, within: Size) -> List<CallEffect> {
  claim result.size <= within

  usual = @usual_outlook(policy)
  var outlook = @called_outlook(policy, usual), effects = List<CallEffect>()
  for month in 0..min(within, usual.size) {
    if month > 0 { outlook = @postponed(policy, outlook) }
    effects.push(CallEffect.of(outlook, usual[month..]))
  }

  effects
}

fn CallEffect.of(called: [List<Lanes>], usual: [List<Lanes>]) -> CallEffect {
  var effect = CallEffect { at_call: called[0], extra_hours: [], savings: [] }
  var saved_so_far = List.filled(called[0].size, 0.0)
  for month, amounts in called {
    var extra_hours = List<F64>(), savings = List<F64>()
    for state, edit saved in saved_so_far {
      extra = mul_add(splat(-1.0), usual[month][state], amounts[state])
      saved -= extra[Int(Measure.overhaul_cost)] + extra[Int(Measure.running_cost)]
      savings.push(saved - extra[Int(Measure.handback_cost)])
      extra_hours.push(extra[Int(Measure.hours)])
    }

    effect.extra_hours.push(extra_hours)
    effect.savings.push(savings)
  }

  effect
}

// Before the call's own cost. The wagon's lease ends this many months after the call's.
pub inline fn CallEffect.saving(self, wagon: Spread, months_later: Size) -> F64 {
  wagon.total(@savings[months_later])
}

// It's negative if the call takes work out of that month.
pub inline fn CallEffect.added_hours(self, wagon: Spread, months_later: Size) -> F64 {
  wagon.total(@extra_hours[months_later])
}

// All that a wagon is expected to need in the month of its call.
pub data Work { overhauls: [F64; 3], hours: Hours }

pub fn CallEffect.work(self, wagon: Spread) -> Work {
  (total, _) = weigh(@at_call, wagon.wagons, wagon.wagons)
  Work { overhauls: overhauls_in(total), hours: hours(total[Int(Measure.hours)]) }
}

// Each month's hours with no calls, before they're rounded up.
pub fn Forecaster.unrounded_hours(self, policy: Policy) -> List<F64> {
  overhauled = [@overhauled_states(policy), @overhauled_states(policy)]
  totals = @totals(@amounts_after_wear(policy), overhauled)
  totals.map(month => month.on_lease[Int(Measure.hours)])
}
