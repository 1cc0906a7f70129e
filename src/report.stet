// The text that the commands print.
import csv
import printf
import time { Date, DayNumber, YearMonth }
import unicode
import ./advice { Advice, Outcome }
import ./calls { Call }
import ./capacity { Capacity }
import ./chances { Chances }
import ./condition { Condition, Part, Scale }
import ./evidence { Evidence }
import ./fit { Fit }
import ./fleet { Leased }
import ./forecast { CallEffect, Hours, Money, Month, Policy }
import ./history { History }
import ./pairs { Reason, Wear }
import ./unseen { RepairCounts }

// A CSV row for each condition that wear can lead to from `start`.
pub fn chances_csv(scale: Scale, chances: Chances, start: Condition) -> Text {
  var text = "wheels,brakes,body,chance\n"
  for state, end in scale.conditions() {
    if not start.can_wear_to(end) { continue }
    chance = chances.between(scale.state(start), state)
    text.add("{end.wheels},{end.brakes},{end.body},{chance.to_fixed(12)}\n")
  }

  text
}

// A CSV row for each pair of consecutive inspections, which says what becomes of it.
pub fn pairs_csv(histories: [History]) -> Text {
  var out = csv.Writer.for_people(',', line_ending: :lf)
  out.write_row(["wagon", "from", "to", "from_line", "to_line", "verdict"])
  for history in histories {
    for i, verdict in pairs.verdicts(history) {
      earlier = history.inspections[i]
      later = history.inspections[i + 1]
      out.write_row([
        history.wagon,
        "{Date.from_day_number(earlier.day)}",
        "{Date.from_day_number(later.day)}",
        "{earlier.line}",
        "{later.line}",
        if verdict is :excluded(reason) { reason.name } else { "used" },
      ])
    }
  }

  out.take_text()
}

// How many pairs were used and excluded, and what the user should know about that.
pub fn tally_summary(tally: Evidence) -> Text {
  var rows: List<List<Text>> = [["Pairs of inspections", "count"], ["used", "{tally.used_count()}"]]
  for reason in Reason.all {
    count = tally.excluded_count(reason)
    if count > 0 { rows.push(["excluded: {reason.name}", "{count}"]) }
  }

  var text = unicode.format_table(rows, [:left, :right])
  if tally.excluded_count(:repair_order_unknown) > 0 {
    text.add("warning: some repairs have the date of an inspection. Leaving those pairs out makes ")
    text.add("wear look slower than it is, so say which came first with --same-day.\n")
  }

  text
}

// A line for each part that had too many repairs that no inspection saw coming.
pub fn unseen_repairs_warnings(repairs: RepairCounts) -> Text {
  var text = ""
  for part in Part.all {
    warning = repairs.warning(part) else continue
    text.add("warning: unseen repairs to {part.name}: {warning.unseen} of {warning.counted}. ")
    text.add("Wear that no inspection saw is left out, so forecasts may be too low.\n")
  }

  text
}

// A repair whose wagon is misspelled would be missed in that wagon's pairs, so this points it out.
pub fn stray_repairs_warning(strays: [Text]) -> Text {
  first = strays.min() else return ""
  wagons = strays.size.with_noun("wagon has", "wagons have")
  id = printf.replace_control_chars(first)
  "warning: {wagons} repairs but no inspections. Check the spelling of \"{id}\".\n"
}

// How long each part stays at each grade, and how much evidence there is for that.
pub fn fit_summary(fitted: Fit) -> Text {
  scale = fitted.rates.scale
  var rows: List<List<Text>> = [["Part", "grade", "moves", "wagon-years", "years per move"]]
  var skipped = List<Text>()
  for part in Part.all {
    for grade in 1..scale.worst {
      seen = fit.at_grade(scale, fitted.exposure.by_state, part, grade)

      // The moves add up to a whole number, apart from rounding.
      stay = if seen.moves < 0.5 { "no evidence" } else { (seen.years / seen.moves).to_fixed(2) }
      move = "{grade} to {grade + 1}"
      rows.push([part.name, move, seen.moves.to_fixed(0), seen.years.to_fixed(1), stay])
      if seen.is_skipped() { skipped.push("{part.name} {grade}") }
    }
  }

  var text = unicode.format_table(rows, [:left, :left, :right, :right, :right])
  likelihood = fitted.exposure.log_likelihood.to_fixed(2)
  text.add("The log-likelihood is {likelihood} after {fitted.rounds} rounds.\n")
  if not skipped.is_empty() {
    text.add("warning: wagons seem to skip these grades: {skipped.join(", ")}. ")
    text.add("The fit keeps them in each for at least a day.\n")
  }

  if not fitted.is_settled {
    text.add("warning: the rates were still changing at the end.\n")
  }

  text
}

pub fn too_unlikely(wear: Wear) -> Text {
  "going from {wear.from} to {wear.to} in {wear.days} days is all but impossible beside the other "
    + "pairs, so check its dates or lower --max-gap"
}

pub fn lease_too_long(end: YearMonth) -> Text {
  "a lease ends in {end}, but a forecast covers at most {forecast.most_years} years. "
    + "If it's open-ended, give the date that you're planning for"
}

// What a forecast takes as given. `others` counts the wagons that have records or a past lease.
pub fn premises(start: YearMonth, wagons: Int, others: Int, days_between_returns: F64) -> Text {
  var text = "On lease in {start}: {wagons.with_noun("wagon", "wagons")}"
  text.add(", coming home every {days_between_returns.to_fixed(0)} days on average.\n")
  if others > 0 {
    text.add("Left out: {others.with_noun("wagon", "wagons")} not on lease.\n")
  }

  text
}

pub const unordered_repairs_warning =
  "warning: some repairs have the date of an inspection, and are taken to have come before it. "
    + "That may overstate demand, so say which came first with --same-day.\n"

// A file that ends more days than this before a forecast may be out of date.
const most_days_unrecorded = 31

// `latest` is the last date before the forecast in the file of these `rows`, if it has any.
pub fn old_records_warning(rows: Str, latest: DayNumber?, start: YearMonth) -> Text {
  last_day = latest else return ""
  days = start.first_day().day_number() - last_day
  if days <= most_days_unrecorded { return "" }
  "warning: the {rows} end on {Date.from_day_number(last_day)}, {days} days before {start}. "
    + "The forecast knows of none since.\n"
}

fn describe(policy: Policy) -> Text {
  "wheels from grade {policy.wheels}, brakes from {policy.brakes} and bodies from {policy.body}"
}

// A table of numbers, whose first and last columns are words.
fn figures(rows: [List<Text>]) -> Text {
  var alignments = List.filled(rows[0].size, unicode.Align.right)
  alignments[0] = :left
  alignments[alignments.size - 1] = :left
  unicode.format_table(rows, alignments)
}

fn header(names: Str) -> List<Text> { names.split('|').map(name => "{name}") }

// `call_count` is none if there's no list of calls.
pub fn forecast_table(
  months: [Month],
  outcome: Outcome,
  capacity: [Hours],
  call_count: Int?,
) -> Text {
  var rows: List<List<Text>> = [
    header(
      "Month|wagons|visits|wheels|brakes|bodies|overhauls|running|handback|hours|capacity|fits"
    ),
  ]
  for i, month in months {
    var row: List<Text> = ["{month.month}", "{month.wagons}", month.visits.to_fixed(1)]
    for count in month.overhauls { row.push(count.to_fixed(1)) }
    for cost in [month.bill.overhaul_cost, month.bill.running_cost, month.bill.handback_cost] {
      row.push("{cost}")
    }

    row.append([
      "{month.bill.hours}",
      "{capacity[i]}",
      if month.bill.hours > capacity[i] { "no" } else { "yes" },
    ])
    rows.push(row)
  }

  calls_line = if call_count is some(count) { "Calls home: {count}.\n" } else { "" }
  """
    Overhauling {describe(outcome.policy)}.
    {calls_line}
    {figures(rows)}
    The expected cost is {outcome.total_cost}: {outcome.overhaul_cost} for overhauls, {outcome.running_cost} for running and {outcome.handback_cost} at handback.

    """
}

// Every policy, and then the recommendation.
pub fn comparison(advised: Advice) -> Text {
  var rows: List<List<Text>> = [header("Policy|total|overhauls|running|handback|peak hours|fits")]
  for outcome in advised.outcomes {
    peak = outcome.hours.max() else panic("a forecast has at least one month")
    rows.push([
      "{outcome.policy}",
      "{outcome.total_cost}",
      "{outcome.overhaul_cost}",
      "{outcome.running_cost}",
      "{outcome.handback_cost}",
      "{peak}",
      fit_with_workshop(outcome.hours, advised.capacity),
    ])
  }

  verdict = match advised.best {
    some(position) => recommendation(advised.outcomes[position])
    none => "No policy fits the workshop in every month, so none is recommended."
  }

  "\n{figures(rows)}\n{verdict}\n"
}

fn fit_with_workshop(hours: [Hours], capacity: Capacity) -> Text {
  over = advice.first_overload(hours, capacity.by_month) else return "yes"
  "no: {overload(over, hours, capacity)}"
}

pub fn overload(over: Size, hours: [Hours], capacity: Capacity) -> Text {
  month = capacity.start.plus_months(over) else panic("it's a month of the forecast")
  "{month} needs {hours[over]} of {capacity.by_month[over]} hours"
}

fn recommendation(best: Outcome) -> Text {
  "Recommended: {best.policy}, at an expected cost of {best.total_cost}.\n"
    + "That overhauls {describe(best.policy)}."
}

// A CSV row for each call.
pub fn calls_csv(
  chosen: [Call],
  wagons: [Leased],
  effects: [CallEffect],
  start: YearMonth,
) -> Text {
  var out = csv.Writer.for_people(',', line_ending: :lf)
  out.write_row(header("wagon|month|wheels|brakes|body|hours|saving"))
  for call in chosen {
    wagon = wagons[call.wagon]
    month = start.plus_months(call.month) else panic("it's a month of the forecast")
    work = effects[call.month].work(wagon.spread)
    var row: List<Text> = [wagon.id, "{month}"]
    for chance in work.overhauls { row.push(chance.to_fixed(2)) }
    row.append(["{work.hours}", "{call.saving}"])
    out.write_row(row)
  }

  out.take_text()
}

pub fn calls_summary(count: Int, saving: Money) -> Text {
  "Calls home: {count}, saving {saving}.\n"
}
