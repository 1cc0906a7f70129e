// The command line. Only this module prints, only it and pieces.stet read files, and no command
// writes one.
import cli
import io
import system
import time { YearMonth }
import ./advice { Advice }
import ./batch { Batch }
import ./call_list
import ./calls { Overloaded }
import ./capacity { Capacity }
import ./census { Census }
import ./condition { Condition, Scale, WorstGrade }
import ./evidence { Evidence }
import ./exponential { Exponential }
import ./exposure { TooUnlikely }
import ./facts { Kind }
import ./fit { NoWear }
import ./fleet { Leased }
import ./forecast { Forecaster, Month, Policy, TooLarge, Workshop }
import ./gaps
import ./history
import ./input { InputError }
import ./ledger { Ledger }
import ./pieces
import ./prices { Amount, Prices }
import ./rates { Rates, days_per_year }
import ./records
import ./report
import ./rules { Days, Rules, SameDay }

// Learns how freight wagons wear, and forecasts their repairs.
type Command =
  | fit(FitOptions)          // print the rates of wear, with a summary on standard error
  | pairs(FitOptions)        // print which pairs of inspections are used, and why others aren't
  | chances(ChancesOptions)  // print the chance of each condition after some days
  // forecast each month under a policy, such as 4/4/5
  | forecast(policy: Policy, PlanOptions, ForecastOptions)
  | compare(PlanOptions)  // compare all policies, and recommend one
  // list the wagons to call home under a policy, and when
  | calls(policy: Policy, PlanOptions, CallsOptions)

const default_max_gap = 3650

data FitOptions {
  inspections: cli.File,            // CSV with wagon, date, wheels, brakes, body
  repairs: cli.File,                // CSV with wagon, date, part
  grades: WorstGrade,               // the worst grade, where 1 is as new
  same_day: SameDay = :unknown,     // which came first, if a repair and an inspection share a date
  max_gap: Days = default_max_gap,  // exclude inspections that are more days apart than this
}

data ChancesOptions {
  rates: cli.File,   // what fit printed
  start: Condition,  // the grades of wheels, brakes and body, such as 2/1/1
  days: Size,        // how long the wagon runs with no repair
}

data PlanOptions {
  rates: cli.File,        // what fit printed
  inspections: cli.File,  // CSV with wagon, date, wheels, brakes, body
  repairs: cli.File,      // CSV with wagon, date, part
  leases: cli.File,       // CSV with wagon, lease_end
  // CSV with part, grade, overhaul_cost, overhaul_hours, monthly_cost, handback_cost
  prices: cli.File,
  capacity: cli.File,  // CSV with month, hours
  from: YearMonth,  // the first month, such as 2027-01
  visit_cost: Amount = 0.0,  // the cost of taking a wagon into the workshop, on top of its parts
  visit_hours: Amount = 0.0,  // the hours for that
  return_days: Days?,  // the mean days between a wagon's returns, in place of what the records show
  same_day: SameDay = :unknown,  // which came first, if a repair and an inspection share a date
  max_gap: Days = default_max_gap,  // leave longer gaps out of the mean days between returns
}

data ForecastOptions {
  calls: cli.File?,         // CSV with wagon, month: the wagons to call home
  call_cost: Amount = 0.0,  // the cost of each of those calls
}

type CallMonths = Int where 1 <= it <= 24, "must be from 1 to 24"

data CallsOptions {
  call_cost: Amount = 0.0,  // the cost of calling a wagon home, even if nothing is overhauled
  within: CallMonths = 12,  // call wagons in this many months, from the first
  agreed: cli.File?,  // CSV with wagon, month: the calls to keep, and to plan the others around
}

Command is cli.Cli
CallsOptions is cli.Cli
ForecastOptions is cli.Cli
FitOptions is cli.Cli { same_day as "--same-day" }
PlanOptions is cli.Cli { from as "--from MONTH", same_day as "--same-day" }
ChancesOptions is cli.Cli { start as "--start GRADES" }

table Exit       | code: u8 {
  bad_data       | 1
  io_error       | 2  // A wrong command line exits with 2 as well.
  no_policy_fits | 3
}

// Why a command couldn't do its job.
data Stop { exit: Exit, message: Text }

fn refusal(take message: Text) -> Stop { Stop { exit: :bad_data, message } }

// Reads a file and parses it. If either fails, the message names the file.
fn load<T: Owned>(file: cli.File, parse: fn(Str) -> T fails InputError) -> T {
  text = io.read_text(file.path()) catch e { fail Stop { exit: :io_error, message: "{e}" } }
  parse(text) catch e { fail refusal("{file.text()}: {e.message}") }
}

fn print(text: Str) {
  io.with_stdout(add => add(text)) catch e {
    fail Stop { exit: :io_error, message: "the output is incomplete: {e}" }
  }
}

// Notes go to standard error, so that they can't end up in a file of rates.
fn note(text: Str) {
  if not text.is_empty() { io.print_error(text.trim_end()) }
}

fn load_rows(file: cli.File, kind: Kind, scale: Scale) -> List<Batch> {
  pieces.read(file.path(), kind, scale) else load(file, text => records.pack(text, kind, scale))
}

fn FitOptions.rules(self) -> Rules { Rules { same_day: @same_day, max_gap: @max_gap } }

fn load_evidence(options: FitOptions, scale: Scale) -> Evidence {
  ledger = Ledger {
    inspections: load_rows(options.inspections, :inspections, scale),
    repairs: load_rows(options.repairs, :repairs, scale),
    rules: options.rules(),
  }

  (all, strays) = evidence.of_fleet(ledger)
  note(report.stray_repairs_warning(strays))
  all
}

fn run_fit(options: FitOptions) {
  scale = Scale { worst: options.grades }
  tally = load_evidence(options, scale)
  note(report.tally_summary(tally))
  note(report.unseen_repairs_warnings(tally.repairs))
  fitted = fit.fit(scale, tally) catch e {
    message = match e {
      NoWear(_) => "no used pair shows any wear, so there's nothing to fit"
      TooUnlikely(problem) => report.too_unlikely(problem.wear)
    }

    fail refusal(message)
  }

  note("\n" + report.fit_summary(fitted))
  print(fitted.rates.to_csv())
}

fn run_pairs(options: FitOptions) {
  scale = Scale { worst: options.grades }
  histories = history.by_wagon(
    load(options.inspections, text => records.read_inspections(text, scale)),
    load(options.repairs, text => records.read_repairs(text)),
    options.rules(),
  )
  note(report.stray_repairs_warning(history.strays(histories)))
  print(report.pairs_csv(histories))
}

fn check_grades(condition: Condition, scale: Scale) {
  if not scale.has(condition) { fail refusal("the rates only go up to grade {scale.worst}") }
}

fn run_chances(options: ChancesOptions) {
  rates = load(options.rates, text => Rates.from_csv(text))
  check_grades(options.start, rates.scale)
  var daily = Exponential.new(rates, 1.0 / days_per_year)
  print(report.chances_csv(rates.scale, daily.over(options.days), options.start))
}

// All that's needed to forecast any policy.
type Plan { forecaster: Forecaster, capacity: Capacity, premises: Text }
  claim @capacity.start == @forecaster.start
    and @capacity.by_month.size == @forecaster.month_count()

fn take_census(take ledger: Ledger, start: YearMonth, scale: Scale) -> List<Census> {
  shards = census.of_fleet(ledger, start, scale)
  note(report.stray_repairs_warning(shards.flat_map(shard => shard.strays)))
  if shards.any(shard => shard.dates.has_unordered_repair) {
    note(report.unordered_repairs_warning)
  }

  note(report.old_records_warning("inspections", census.latest_inspection(shards), start))
  note(report.old_records_warning("repairs", census.latest_repair(shards), start))
  shards
}

data Inputs { rates: Rates, prices: Prices, ledger: Ledger }

fn load_inputs(options: PlanOptions) -> Inputs {
  rates = load(options.rates, text => Rates.from_csv(text))
  prices = load(options.prices, text => Prices.from_csv(text, rates.scale))
  leases = load_rows(options.leases, :leases, rates.scale)
  inspections = load_rows(options.inspections, :inspections, rates.scale)
  repairs = load_rows(options.repairs, :repairs, rates.scale)
  rules = Rules { same_day: options.same_day, max_gap: options.max_gap }
  Inputs { rates, prices, ledger: Ledger { inspections, repairs, leases, rules } }
}

fn load_plan(options: PlanOptions) -> Plan {
  Inputs { rates, prices, ledger } = load_inputs(options)
  plan_for(ledger, rates, prices, options)
}

// Calls need each wagon by itself too, in order of their ids.
fn load_plan_and_wagons(options: PlanOptions) -> (Plan, List<Leased>) {
  Inputs { rates, prices, ledger } = load_inputs(options)
  plan = plan_for(ledger, rates, prices, options)
  named = census.by_name(ledger, options.from)
  (plan, fleet.one_by_one(options.from.first_day().day_number(), named, rates))
}

fn plan_for(take ledger: Ledger, rates: Rates, take prices: Prices, options: PlanOptions) -> Plan {
  // No wagon in the files drops out of the forecast before its lease ends, or stays after it.
  claim if succeeds {
    (old ledger).is_listed_by((old ledger).wagons())
      and result.forecaster.start == options.from
      and fleet.follow_the_leases(result.forecaster.cohorts, (old ledger).wagons(), options.from)
  }

  start = options.from
  shards = take_census(ledger, start, rates.scale)
  cohorts = fleet.at_start(start.first_day().day_number(), shards, rates) catch e {
    fail refusal("{e.wagon} is on lease, but has no inspection of all three parts before {start}")
  }

  proof fleet.none_leaves_early(cohorts, (old ledger).wagons(), start)
  last = cohorts.last() else fail refusal("no wagon is on lease in {start}")
  if last.months > 12 * forecast.most_years {
    end = start.plus_months(last.months - 1) else panic("a lease ends in this month")
    fail refusal(report.lease_too_long(end))
  }

  days_between_returns = options.return_days.map(days => F64(days))
    else gaps.mean_days(census.all_gaps(shards), census.latest_inspection(shards))
    else fail refusal("the records don't show how often wagons come home, so give --return-days")
  workshop = Workshop {
    days_between_returns,
    visit_cost: options.visit_cost,
    visit_hours: options.visit_hours,
  }

  wagons = cohorts.sum(cohort => cohort.wagon_count)
  known_wagons = shards.sum(shard => shard.wagon_count)
  Plan {
    forecaster: Forecaster.new(rates, start, cohorts, prices, workshop),
    capacity: load(options.capacity, text => capacity.read(text, start, last.months)),
    premises: report.premises(start, wagons, known_wagons - wagons, days_between_returns),
  }
}

fn run_forecast(policy: Policy, options: PlanOptions, more: ForecastOptions) {
  if more.calls is some(file) {
    (plan, wagons) = load_plan_and_wagons(options)
    check_grades(policy, plan.forecaster.scale)
    listed = load(file, text => call_list.read(text, wagons, plan.forecaster.start))
    months = plan.forecaster.months_with(policy, wagons, listed, more.call_cost)
    print_forecast(plan, policy, months, listed.count(month => month is not none))
  } else {
    plan = load_plan(options)
    check_grades(policy, plan.forecaster.scale)
    print_forecast(plan, policy, plan.forecaster.months(policy), none)
  }
}

fn print_forecast(plan: Plan, policy: Policy, months: [Month], call_count: Int?) {
  outcome = advice.outcome(policy, months.map(month => month.bill))
  print(plan.premises + report.forecast_table(months, outcome, plan.capacity.by_month, call_count))
}

fn run_compare(options: PlanOptions) {
  plan = load_plan(options)
  advised = Advice.new(plan.forecaster, plan.capacity)
  print(plan.premises + report.comparison(advised))
  if advised.best is none {
    fail Stop { exit: :no_policy_fits, message: "no policy fits the workshop" }
  }
}

fn run_calls(policy: Policy, options: PlanOptions, more: CallsOptions) {
  (plan, wagons) = load_plan_and_wagons(options)
  Plan { forecaster, capacity: room, premises } = plan
  check_grades(policy, forecaster.scale)
  agreed = match more.agreed {
    some(file) => load(file, text => call_list.read(text, wagons, forecaster.start, more.within))
    none => List<Size?>.filled(wagons.size, none)
  }

  usual = advice.outcome(policy, forecaster.months(policy).map(month => month.bill))
  note(premises)
  if advice.first_overload(usual.hours, room.by_month) is some(over) {
    message = "{policy} doesn't fit even with no calls: {report.overload(over, usual.hours, room)}"
    fail Stop { exit: :no_policy_fits, message }
  }

  effects = forecaster.call_effects(policy, more.within)
  chosen = calls.choose(
    forecaster, policy, wagons, agreed, effects, more.call_cost, room.by_month,
  ) catch Overloaded(over) {
    needs = report.overload(over.month, over.hours, room)
    message = "{policy} doesn't fit with the agreed calls: {needs}"
    fail Stop { exit: :no_policy_fits, message }
  }

  saving = advice.sum(chosen.map(call => call.saving))
  print(report.calls_csv(chosen, wagons, effects, forecaster.start))
  note(report.calls_summary(chosen.size, saving))
}

// A second file for one of these would be meant to add rows, but the parser only keeps the last.
const one_file_options = ["--inspections", "--repairs", "--leases", "--calls", "--agreed"]

// The parser has accepted the arguments, so none that looks like an option is a value.
fn refuse_second_files() {
  args = Env.args()
  for option in one_file_options {
    if args.count(arg => arg.cut('=').0 == option) > 1 {
      fail Stop { exit: :io_error, message: "{option} was given twice, but takes one file" }
    }
  }
}

fn run(command: Command) {
  refuse_second_files()
  match command {
    :fit(options) => run_fit(options)
    :pairs(options) => run_pairs(options)
    :chances(options) => run_chances(options)
    :forecast(policy, options, more) => run_forecast(policy, options, more)
    :compare(options) => run_compare(options)
    :calls(policy, options, more) => run_calls(policy, options, more)
  }
}

fn main() -> u8 {
  command = cli.read<Command>("wagons") catch e { return cli.report(e) }
  run(command) catch e {
    stop = match e {
      Stop(given) => given
      TooLarge(_) => refusal("the costs or the hours add up to more than can be counted")
    }

    return io.report(stop.exit.code, "wagons: {system.unquoted_line(stop.message)}")
  }

  0
}
