// Chooses which wagons to call home, and when.
import parallel
import ./advice
import ./fleet { Leased }
import ./forecast { CallEffect, Forecaster, Hours, Money, Policy, TooLarge }
import ./prices { Amount }

// `wagon` is a position among the wagons on lease, and the forecast's first month is 0.
pub data Call { wagon: Size, month: Size, saving: Money }

// The agreed calls need these hours, which are too many in `month`, and no other call makes room.
pub data Overloaded { month: Size, hours: List<Hours> }

// The call is in one of its wagon's months on lease, and among the first `within`.
spec fn Call.is_in_time(self, wagons: [Leased], within: Int) -> Bool {
  @wagon < wagons.size and @month < min(wagons[@wagon].months, within)
}

// The program may pick this call, since it also saves a cent.
spec fn Call.is_allowed(self, wagons: [Leased], within: Int) -> Bool {
  @is_in_time(wagons, within) and @saving >= 0.01
}

spec fn Call.is_agreed(self, agreed: [Size?]) -> Bool {
  @wagon < agreed.size and agreed[@wagon] == @month
}

spec fn are_allowed(calls: [Call], wagons: [Leased], within: Int) -> Bool {
  every call in calls { call.is_allowed(wagons, within) }
}

spec fn has_all_agreed(calls: [Call], agreed: [Size?]) -> Bool {
  every wagon, month in agreed {
    month is none or any call in calls { call.wagon == wagon and month == call.month }
  }
}

spec fn has_no_wagon_twice(calls: [Call]) -> Bool { calls.all_distinct(call => call.wagon) }

// The calls by month, and then in the order that they were taken. `wagons` are in order of their
// ids, `agreed` has the month of each one's agreed call, `effects` has the months in which they may
// be called, and the policy fits with no calls.
pub fn choose(
  forecaster: Forecaster,
  policy: Policy,
  wagons: [Leased],
  agreed: [Size?],
  effects: [CallEffect],
  call_cost: Amount,
  capacity: [Hours],
) -> List<Call> {
  require agreed.size == wagons.size

  claim if succeeds {
    has_no_wagon_twice(result) and every call in result {
      call.is_in_time(wagons, effects.size) and (call.saving >= 0.01 or call.is_agreed(agreed))
    }
  }

  claim if succeeds { has_all_agreed(result, agreed) }

  // The harm: a customer who has agreed to one month is never asked for the wagon in another.
  claim if succeeds {
    every call in result {
      agreed[call.wagon] is none or agreed[call.wagon] == call.month
    }
  }

  // The harm: the workshop is never promised more hours than it has.
  claim if succeeds {
    advice.fits(
      forecaster.months_with(policy, wagons, by_wagon(result, wagons.size), call_cost)
        .map(month => month.bill.hours),
      capacity,
    )
  }

  promised = with_savings(agreed, wagons, effects, call_cost)
  offers = worth_making(wagons, effects, call_cost)
  usual_hours = forecaster.unrounded_hours(policy)
  for margin in margins {
    limits = capacity.map(hours => forecast.most_that_fits(hours) * (1.0 - margin))
    var diary = Diary.new(usual_hours, limits, effects.size)
    diary.book_agreed(promised, wagons, effects)
    var taken = take_in_turn(promised, offers, wagons, effects, diary)
    taken.sort_by_int(call => call.month)
    months = forecaster.months_with(policy, wagons, by_wagon(taken, wagons.size), call_cost)
    hours = months.map(month => month.bill.hours)
    over = advice.first_overload(hours, capacity) else return taken
    if taken.size == promised.size { fail Overloaded { month: over, hours } }
  }

  panic("the forecast of the calls disagrees with their effects")
}

// A diary adds up the hours in another order than a forecast does, so a month that it fills to the
// last bit may be over in the forecast. Then the calls are chosen again, with a share of the hours
// held back.
const margins = [0.0, 1e-14, 1e-13, 1e-12, 1e-11, 1e-10, 1e-9]

// The month in which each wagon is called.
fn by_wagon(chosen: [Call], wagon_count: Size) -> List<Size?> {
  claim result.size == wagon_count
  claim if has_no_wagon_twice(chosen) {
    every call in chosen { result[call.wagon] == call.month }
  }

  claim every wagon, month in result {
    month is none or any call in chosen { call.wagon == wagon }
  }

  var months = List<Size?>.filled(wagon_count, none)
  for call in chosen { months[call.wagon] = call.month }

  months
}

// The agreed calls in order of their wagons, whatever they save or lose.
fn with_savings(
  agreed: [Size?],
  wagons: [Leased],
  effects: [CallEffect],
  call_cost: Amount,
) -> List<Call> {
  require agreed.size == wagons.size

  claim if succeeds {
    has_no_wagon_twice(result) and has_all_agreed(result, agreed) and every call in result {
      call.is_in_time(wagons, effects.size) and call.is_agreed(agreed)
    }
  }

  var calls = List<Call>()
  for position, wagon in wagons {
    month = agreed[position] else continue
    unrounded = effects[month].saving(wagon.spread, wagon.months - 1 - month) - call_cost
    calls.push(Call { wagon: position, month, saving: forecast.money(unrounded) })
  }

  calls
}

// Every call that saves a cent, from the largest saving. Ties go by month, and then by wagon.
fn worth_making(wagons: [Leased], effects: [CallEffect], call_cost: Amount) -> List<Call> {
  claim if succeeds { are_allowed(result, wagons, effects.size) }

  var by_month = parallel.filled_by(effects.size, month => {
    worth_making_in(month, wagons, effects[month], call_cost)
  })

  var all = List<Call>()
  prove every month in 0..by_month.size { are_allowed(by_month[month], wagons, month + 1) }
  for calls in take by_month { all.append(calls) }

  all.sort_by_int(call => -call.saving.units)
  all
}

simd fn worth_making_in(
  month: Size,
  wagons: [Leased],
  effect: CallEffect,
  call_cost: Amount,
) -> List<Call> {
  claim if succeeds { are_allowed(result, wagons, month + 1) }

  var calls = List<Call>()
  for position, wagon in wagons {
    if month >= wagon.months { continue }
    unrounded = effect.saving(wagon.spread, wagon.months - 1 - month) - call_cost

    // A loss may be too large to count in cents.
    if unrounded <= 0.0 { continue }
    saving = forecast.money(unrounded)
    if saving > 0 { calls.push(Call { wagon: position, month, saving }) }
  }

  calls
}

// The promised calls, which are in the diary already, and then each offer that there's room for.
fn take_in_turn(
  promised: [Call],
  offers: [Call],
  wagons: [Leased],
  effects: [CallEffect],
  take diary: Diary,
) -> List<Call> {
  proved require has_no_wagon_twice(promised)

  claim has_no_wagon_twice(result)
    and every call in result { promised.has(call) or offers.has(call) }
  claim every call in promised { result.has(call) }

  var taken = copy promised, is_called = List.filled(wagons.size, false)
  for call in promised { is_called[call.wagon] = true }
  for call in offers {
    invariant has_no_wagon_twice(taken)
      and every one in taken { one.wagon < wagons.size and is_called[one.wagon] }

    if is_called[call.wagon] { continue }
    if diary.book(wagons[call.wagon], call.month, effects[call.month]) {
      is_called[call.wagon] = true
      taken.push(call)
    }
  }

  taken
}

// The workshop's unrounded hours in each month, with the calls so far.
type Diary {
  booked: List<F64>,
  limits: List<F64>,
  // For each month of a call, the months that have turned such a call down, from the latest to do
  // so. Trying those first spares most calls that don't fit a pass through their whole lease.
  full_months: List<List<Size>>,
  proposed: List<F64>,
  // The first and last months that the agreed calls overload, until another call makes room.
  overloaded: (Size, Size)? = none,
}

fn Diary.new(take booked: List<F64>, take limits: List<F64>, call_months: Size) -> Diary {
  Diary { proposed: booked, booked, limits, full_months: List.filled(call_months, []) }
}

// Adds the agreed calls, whether or not they fit. One of them may make room for another.
simd fn Diary.book_agreed(edit self, calls: [Call], wagons: [Leased], effects: [CallEffect]) {
  usual = @booked
  for call in calls {
    wagon = wagons[call.wagon]
    for month in call.month..wagon.months {
      @booked[month] += effects[call.month].added_hours(wagon.spread, month - call.month)
    }
  }

  for month, hours in @booked {
    if hours > @limits[month] and hours > usual[month] {
      @overloaded = (@overloaded?.0 else month, month)
    }
  }
}

// Adds a call in the month `first`, unless any month would then be overloaded.
simd fn Diary.book(edit self, wagon: Leased, first: Size, effect: CallEffect) -> Bool {
  // A call can't make room before its own month, or after its lease.
  if @overloaded is some((earliest, latest)) and (earliest < first or latest >= wagon.months) {
    return false
  }

  edit full_months = @full_months[first]
  for at in 0..full_months.size {
    month = full_months[at]
    if month >= wagon.months { continue }
    if @booked[month] + effect.added_hours(wagon.spread, month - first) > @limits[month] {
      full_months.insert(0, full_months.remove(at))
      return false
    }
  }

  for month in first..wagon.months {
    @proposed[month] = @booked[month] + effect.added_hours(wagon.spread, month - first)
    if @proposed[month] > @limits[month] {
      full_months.insert(0, month)
      return false
    }
  }

  @booked[first..wagon.months].copy_from(@proposed[first..wagon.months])
  @overloaded = none
  true
}
