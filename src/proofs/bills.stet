// One policy's forecast, an amount at a time, with its sums in the order that the vectors add them.
// Nothing here names a second policy.
part of forecast

// What a wagon that starts in each state adds to this month. `first` is what it adds by its state
// after a month's wear, and `overhauled` has the state that it leaves home in.
spec fn Forecaster.amounts_in(self, month: Int, first: [F64], overhauled: [u16]) -> [F64] {
  decreases month

  @wear.times(
    if month <= 0 {
      first
    } else {
      @mixed(@amounts_in(month - 1, first, overhauled), overhauled)
    }
  )
}

spec fn Forecaster.mixed(self, after: [F64], overhauled: [u16]) -> [F64] {
  opaque

  claim result.size == after.size

  range_list(0, after.size).map(state => {
    if_home = after.get(overhauled.get(state) else 0) else 0.0
    @share_home * if_home + (1.0 - @share_home) * after[state]
  })
}

// The sum of every fourth product from the kth on, among the first `end`.
spec fn fourth_sum(wagons: [F64], amounts: [F64], k: Int, end: Int) -> F64 {
  decreases end

  if not (0 <= k < 4 <= end <= min(wagons.size, amounts.size)) { return 0.0 }
  wagons[end - 4 + k].mul_add(amounts[end - 4 + k], fourth_sum(wagons, amounts, k, end - 4))
}

// The sum of the first `end` products.
spec fn weighed(wagons: [F64], amounts: [F64], end: Int) -> F64 {
  decreases end

  if not (0 <= end <= min(wagons.size, amounts.size)) { return 0.0 }
  if end % 4 != 0 {
    return wagons[end - 1].mul_add(amounts[end - 1], weighed(wagons, amounts, end - 1))
  }

  (fourth_sum(wagons, amounts, 0, end) + fourth_sum(wagons, amounts, 1, end))
    + (fourth_sum(wagons, amounts, 2, end) + fourth_sum(wagons, amounts, 3, end))
}

// One amount's total in a month: over the wagons on lease, and over those that leave after it.
spec fn Forecaster.total_in(self, month: Int, first: [F64], overhauled: [u16]) -> (F64, F64) {
  opaque
  next = @cohorts.find_where(cohort => cohort.months > month) else return (0.0, 0.0)
  amounts = @amounts_in(month, first, overhauled)
  leaving = @cohorts[next]
  (
    weighed(@on_lease[next].wagons, amounts, amounts.size),
    if leaving.months == month + 1 {
      weighed(leaving.spread.wagons, amounts, amounts.size)
    } else {
      0.0
    },
  )
}

// Each lane has the totals of its own amounts, under the policy of its own half.
spec fn Forecaster.are_totals(
  self,
  totals: [Totals],
  first: [Lanes],
  overhauled: [List<u16>; 2],
) -> Bool {
  every month in 0..totals.size {
    every lane in 0..lane_count {
      identical(
        (totals[month].on_lease[lane], totals[month].leaving[lane]),
        @total_in(month, column(first, lane), overhauled[lane / half]),
      )
    }
  }
}

spec fn Forecaster.is_bill(
  self,
  bill: Bill,
  month: Int,
  first: [Lanes],
  overhauled: [u16],
) -> Bool {
  needed = @total_in(month, column(first, Int(Measure.hours)), overhauled).0
  overhaul_cost = @total_in(month, column(first, Int(Measure.overhaul_cost)), overhauled).0
  running_cost = @total_in(month, column(first, Int(Measure.running_cost)), overhauled).0
  handback_cost = @total_in(month, column(first, Int(Measure.handback_cost)), overhauled).1
  Hours.from_float(needed * (1.0 - float_error), :up) == bill.hours
    and Money.from_float(overhaul_cost, :half_even) == bill.overhaul_cost
    and Money.from_float(running_cost, :half_even) == bill.running_cost
    and Money.from_float(handback_cost, :half_even) == bill.handback_cost
}

// A month's wear takes these amounts to the ones for that month.
spec fn Forecaster.lead_to(
  self,
  month: Int,
  after_wear: [Lanes],
  first: [Lanes],
  overhauled: [List<u16>; 2],
) -> Bool {
  every lane in 0..lane_count {
    identical(
      @wear.times(column(after_wear, lane)),
      @amounts_in(month, column(first, lane), overhauled[lane / half]),
    )
  }
}

spec fn are_fourths(sums: [Lanes; 4], wagons: [F64], amounts: [Lanes], end: Int) -> Bool {
  every k in 0..4 {
    every lane in 0..lane_count {
      identical(sums[k][lane], fourth_sum(wagons, column(amounts, lane), k, end))
    }
  }
}

spec fn is_weighed(total: Lanes, wagons: [F64], amounts: [Lanes], end: Int) -> Bool {
  every lane in 0..lane_count {
    identical(total[lane], weighed(wagons, column(amounts, lane), end))
  }
}

proof fn later_cohorts_stay(cohorts: [Cohort], next: Int, month: Int) {
  require fleet.are_in_order(cohorts), 0 <= next < cohorts.size, month < cohorts[next].months
  require next == 0 or cohorts[next - 1].months <= month

  claim cohorts.find_where(cohort => cohort.months > month) == next
  claim on_lease_in(month, cohorts) == cohorts[next..].sum(cohort => cohort.wagon_count)
}
