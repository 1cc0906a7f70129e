import random
import ./condition { Condition }
import ./forecast { Workshop }
import ./plain_forecast { PlainMonth, Sample, random_sample, scale }
import ./samples { random_rates }
import ./spread { Spread }

fn Sample.choose(self, within: Size, call_cost: Amount, capacity: [Hours]) -> List<Call> {
  @choose_around(@months_of([]), within, call_cost, capacity)
}

fn Sample.choose_around(
  self,
  agreed: [Size?],
  within: Size,
  call_cost: Amount,
  capacity: [Hours],
) -> List<Call> {
  forecaster = @forecaster()
  effects = forecaster.call_effects(@policy, within)
  choose(forecaster, @policy, @wagons, agreed, effects, call_cost, capacity)
}

fn Sample.months_of(self, chosen: [Call]) -> List<Size?> {
  List.filled_by(@wagons.size, i => chosen.first_where(call => call.wagon == i)?.month)
}

fn plain_hours(months: [PlainMonth]) -> List<Hours> {
  months.map(month => Hours.from_float(month.hours * (1.0 - 1e-10), :up) else panic("it's small"))
}

// README.md's rule, with a whole plain forecast for every saving and every trial.
fn Sample.plain_choice(
  self,
  agreed: [Size?],
  within: Size,
  call_cost: F64,
  capacity: [Hours],
) -> List<Call> {
  var offers = List<Call>(), taken = List<Call>()
  for i, wagon in @wagons {
    alone = Sample { ..self, wagons: [wagon] }
    without = alone.plain_months([], 0.0).sum(one => one.cost())
    for month in 0..min(within, wagon.months) {
      saved = without - alone.plain_months([month], call_cost).sum(one => one.cost())
      saving = Money.from_float(saved, :half_even) else panic("it's small")
      if agreed[i] == month { taken.push(Call { wagon: i, month, saving }) }
      if saving >= 0.01 { offers.push(Call { wagon: i, month, saving }) }
    }
  }

  for offer in offers.sorted_by(call => (-call.saving.units, call.month, call.wagon)) {
    if taken.any(call => call.wagon == offer.wagon) { continue }
    needed = plain_hours(@plain_months(@months_of(taken + [offer]), call_cost))
    if every month, hours in needed { hours <= capacity[month] } { taken.push(offer) }
  }

  taken.sorted_by(call => call.month)
}

// Each wagon has a twin, so every saving is tied. A month may have no hours to spare, or plenty.
test "the calls are those that a plain forecast of every trial picks" (seed: u32) {
  set_time_limit(120s)
  var rng = random.new(seed)
  drawn = random_sample(edit rng)
  few = drawn.wagons.first_items(3)
  sample = Sample { ..drawn, wagons: few + few }
  var capacity = plain_hours(sample.plain_months([], 0.0))
  for edit hours in capacity {
    hours += Hours.units(rng.below([1, 500, 5000, 50_000][rng.below(4)]))
  }

  (within, call_cost) = (1 + rng.below(5), [0.0, 30.0][rng.below(2)])
  expect sample.choose(within, call_cost, capacity)
    == sample.plain_choice(sample.months_of([]), within, call_cost, capacity)
}

// A month has room for the agreed calls, just enough, or a little or much too little.
test "around agreed calls, the list is the plain one, unless that doesn't fit" (seed: u32) {
  set_time_limit(120s)
  var rng = random.new(seed)
  drawn = random_sample(edit rng)
  few = drawn.wagons.first_items(3)
  sample = Sample { ..drawn, wagons: few + few }
  (within, call_cost) = (1 + rng.below(5), [0.0, 30.0, 900.0][rng.below(3)])
  var agreed = sample.months_of([])
  for i, wagon in sample.wagons {
    if rng.below(3) == 0 { agreed[i] = rng.below(min(within, wagon.months)) }
  }

  usual = plain_hours(sample.plain_months([], 0.0))
  var capacity = plain_hours(sample.plain_months(agreed, 0.0))
  for month, edit hours in capacity {
    spare = [-500, -5, 0, 500, 5000, 50_000, 50_000][rng.below(7)]
    hours = max(hours + Hours.units(spare), usual[month])
  }

  plain = sample.plain_choice(agreed, within, call_cost, capacity)
  needed = plain_hours(sample.plain_months(sample.months_of(plain), call_cost))
  for over, hours in needed {
    if hours <= capacity[over] { continue }
    chosen = sample.choose_around(agreed, within, call_cost, capacity) catch Overloaded(problem) {
      expect problem == Overloaded { month: over, hours: needed }
      return
    }

    panic("{chosen.size} calls were listed, though they overload the workshop")
  }

  expect sample.choose_around(agreed, within, call_cost, capacity) == plain
}

// A search for the longest visit that leaves room for every call ends where a float's error
// decides.
test "the forecast of the calls fits, even if they fill a month to the last bit" (seed: u32) {
  set_time_limit(120s)
  search_for_a_full_month(seed, [none, none, none])
}

test "agreed calls that fill a month to the last bit are only refused if it's over" (seed: u32) {
  set_time_limit(120s)
  search_for_a_full_month(seed, [0, none, 0])
  search_for_a_full_month(seed, [0, 0, 0])
}

fn search_for_a_full_month(seed: u32, agreed: [Size?]) {
  var rng = random.new(seed)
  var sample = Sample {
    rates: random_rates(3, 0.3, seed),
    wagons: List.filled_by(3, i => {
      Leased { id: "W{i}", months: 7, spread: Spread.one_wagon(scale, 24 + rng.below(2)) }
    }),
    policy: Condition { wheels: 3, brakes: 3, body: 3 },
    workshop: Workshop {
      days_between_returns: 100.0 + 100.0 * rng.float(),
      visit_cost: 0.0,
      visit_hours: 0.0,
    },
  }

  capacity: List<Hours> = [300, 1000, 1000, 1000, 1000, 1000, 1000]
  var short = 0.0, long = 100.0
  for _ in 0..56 {
    visit_hours = (short + long) / 2.0
    sample.workshop.visit_hours = visit_hours
    chosen = sample.choose_around(agreed, 1, 0.0, capacity) catch Overloaded(_) {
      alone = sample.forecaster().months_with(sample.policy, sample.wagons, agreed, 0.0)
      expect alone[0].bill.hours > capacity[0]
      long = visit_hours
      continue
    }

    months =
      sample.forecaster().months_with(sample.policy, sample.wagons, sample.months_of(chosen), 0.0)
    expect months[0].bill.hours <= capacity[0]
    if chosen.size == 3 { short = visit_hours } else { long = visit_hours }
  }

  expect 0.0 < short and long < 100.0
}
