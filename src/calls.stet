// Chooses which wagons to call home, and when.
import parallel
import ./advice
import ./fleet { Leased }
import ./forecast { CallEffect, Forecaster, Hours, Money, Policy, TooLarge }
import ./prices { Amount }

// `wagon` is a position among the wagons on lease, and the forecast's first month is 0.
pub data Call { wagon: Size, month: Size, saving: Money }

// The call is in one of its wagon's months on lease, and among the first `within`. It saves a cent.
spec fn Call.is_allowed(self, wagons: [Leased], within: Int) -> Bool {
  @wagon < wagons.size and @month < min(wagons[@wagon].months, within) and @saving >= 0.01
}

spec fn are_allowed(calls: [Call], wagons: [Leased], within: Int) -> Bool {
  every call in calls { call.is_allowed(wagons, within) }
}

spec fn has_no_wagon_twice(calls: [Call]) -> Bool { calls.all_distinct(call => call.wagon) }

// The calls by month, and then in the order that they were taken. `wagons` are in order of their
// ids, `effects` has the months in which they may be called, and the policy fits with no calls.
pub fn choose(
  forecaster: Forecaster,
  policy: Policy,
  wagons: [Leased],
  effects: [CallEffect],
  call_cost: Amount,
  capacity: [Hours],
) -> List<Call> {
  claim if succeeds {
    has_no_wagon_twice(result) and are_allowed(result, wagons, effects.size)
  }

  // The harm: the workshop is never promised more hours than it has.
  claim if succeeds {
    advice.fits(
      forecaster.months_with(policy, wagons, by_wagon(result, wagons.size), call_cost)
        .map(month => month.bill.hours),
      capacity,
    )
  }

  offers = worth_making(wagons, effects, call_cost)
  usual_hours = forecaster.unrounded_hours(policy)
  for margin in margins {
    limits = capacity.map(hours => forecast.most_that_fits(hours) * (1.0 - margin))
    var taken = take_in_turn(offers, wagons, effects, Diary.new(usual_hours, limits, effects.size))
    taken.sort_by_int(call => call.month)
    months = forecaster.months_with(policy, wagons, by_wagon(taken, wagons.size), call_cost)
    if advice.first_overload(months.map(month => month.bill.hours), capacity) is none {
      return taken
    }
  }

  panic("the forecast of the calls disagrees with their effects")
}

// A diary adds up the hours in another order than a forecast does, so a month that it fills to the
// last bit may be over in the forecast. Then the calls are chosen again, with a share of the hours
// held back.
const margins = [0.0, 1e-14, 1e-13, 1e-12, 1e-11, 1e-10, 1e-9]

// The month in which each wagon is called.
fn by_wagon(chosen: [Call], wagon_count: Size) -> List<Size?> {
  claim result.size == wagon_count
  claim if has_no_wagon_twice(chosen) {
    every call in chosen { result[call.wagon] == call.month }
  }

  claim every wagon, month in result {
    month is none or any call in chosen { call.wagon == wagon }
  }

  var months = List<Size?>.filled(wagon_count, none)
  for call in chosen { months[call.wagon] = call.month }

  months
}

// Every call that saves a cent, from the largest saving. Ties go by month, and then by wagon.
fn worth_making(wagons: [Leased], effects: [CallEffect], call_cost: Amount) -> List<Call> {
  claim if succeeds { are_allowed(result, wagons, effects.size) }

  var by_month = parallel.filled_by(effects.size, month => {
    worth_making_in(month, wagons, effects[month], call_cost)
  })

  var all = List<Call>()
  prove every month in 0..by_month.size { are_allowed(by_month[month], wagons, month + 1) }
  for calls in take by_month { all.append(calls) }

  all.sort_by_int(call => -call.saving.units)
  all
}

simd fn worth_making_in(
  month: Size,
  wagons: [Leased],
  effect: CallEffect,
  call_cost: Amount,
) -> List<Call> {
  claim if succeeds { are_allowed(result, wagons, month + 1) }

  var calls = List<Call>()
  for position, wagon in wagons {
    if month >= wagon.months { continue }
    unrounded = effect.saving(wagon.spread, wagon.months - 1 - month) - call_cost

    // A loss may be too large to count in cents.
    if unrounded <= 0.0 { continue }
    saving = forecast.money(unrounded)
    if saving > 0 { calls.push(Call { wagon: position, month, saving }) }
  }

  calls
}

fn take_in_turn(
  offers: [Call],
  wagons: [Leased],
  effects: [CallEffect],
  take diary: Diary,
) -> List<Call> {
  claim has_no_wagon_twice(result) and every call in result { offers.has(call) }

  var taken = List<Call>(), is_called = List.filled(wagons.size, false)
  for call in offers {
    invariant has_no_wagon_twice(taken)
      and every one in taken { one.wagon < wagons.size and is_called[one.wagon] }

    if is_called[call.wagon] { continue }
    if diary.book(wagons[call.wagon], call.month, effects[call.month]) {
      is_called[call.wagon] = true
      taken.push(call)
    }
  }

  taken
}

// The workshop's unrounded hours in each month, with the calls so far.
type Diary {
  booked: List<F64>,
  limits: List<F64>,
  // For each month of a call, the months that have turned such a call down, from the latest to do
  // so. Trying those first spares most calls that don't fit a pass through their whole lease.
  full_months: List<List<Size>>,
  proposed: List<F64>,
}

fn Diary.new(take booked: List<F64>, take limits: List<F64>, call_months: Size) -> Diary {
  Diary { proposed: booked, booked, limits, full_months: List.filled(call_months, []) }
}

// Adds a call in the month `first`, unless that would overload any month.
simd fn Diary.book(edit self, wagon: Leased, first: Size, effect: CallEffect) -> Bool {
  edit full_months = @full_months[first]
  for at in 0..full_months.size {
    month = full_months[at]
    if month >= wagon.months { continue }
    if @booked[month] + effect.added_hours(wagon.spread, month - first) > @limits[month] {
      full_months.insert(0, full_months.remove(at))
      return false
    }
  }

  for month in first..wagon.months {
    @proposed[month] = @booked[month] + effect.added_hours(wagon.spread, month - first)
    if @proposed[month] > @limits[month] {
      full_months.insert(0, month)
      return false
    }
  }

  @booked[first..wagon.months].copy_from(@proposed[first..wagon.months])
  true
}
