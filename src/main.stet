// The command line. Only this module reads files or prints, and no command writes a file.
import cli
import io
import system
import ./condition { Condition, Scale, WorstGrade }
import ./exponential { Exponential }
import ./exposure { TooUnlikely }
import ./fit { NoWear }
import ./input { InputError }
import ./pairs { Days, Rules, SameDay }
import ./rates { Rates, days_per_year }
import ./records { History }
import ./report

// Learns how freight wagons wear, and forecasts their repairs.
type Command =
  | fit(FitOptions)          // print the rates of wear, with a summary on standard error
  | pairs(FitOptions)        // print which pairs of inspections are used, and why others aren't
  | chances(ChancesOptions)  // print the chance of each condition after some days

const default_max_gap = 3650

data FitOptions {
  inspections: cli.File,            // CSV with wagon, date, wheels, brakes, body
  repairs: cli.File,                // CSV with wagon, date, part
  grades: WorstGrade,               // the worst grade, where 1 is as new
  same_day: SameDay = :unknown,     // which came first, if a repair and an inspection share a date
  max_gap: Days = default_max_gap,  // exclude inspections that are more days apart than this
}

data ChancesOptions {
  rates: cli.File,   // what fit printed
  start: Condition,  // the grades of wheels, brakes and body, such as 2/1/1
  days: Size,        // how long the wagon runs with no repair
}

Command is cli.Cli
FitOptions is cli.Cli { same_day as "--same-day" }
ChancesOptions is cli.Cli { start as "--start GRADES" }

table Exit | code: u8 {
  bad_data | 1
  io_error | 2  // A wrong command line exits with 2 as well.
}

// Why a command couldn't do its job.
data Stop { exit: Exit, message: Text }

// Reads a file and parses it. If either fails, the message names the file.
fn load<T: Owned>(file: cli.File, parse: fn(Str) -> T fails InputError) -> T {
  text = io.read_text(file.path()) catch e { fail Stop { exit: :io_error, message: "{e}" } }
  parse(text) catch e {
    fail Stop { exit: :bad_data, message: "{file.text()}: {e.message}" }
  }
}

fn print(text: Str) {
  io.with_stdout(add => add(text)) catch e {
    fail Stop { exit: :io_error, message: "the output is incomplete: {e}" }
  }
}

// Notes go to standard error, so that they can't end up in a file of rates.
fn note(text: Str) {
  if not text.is_empty() { io.print_error(text.trim_end()) }
}

fn load_histories(inspections: cli.File, repairs: cli.File, scale: Scale) -> List<History> {
  histories = records.histories(
    load(inspections, text => records.read_inspections(text, scale)),
    load(repairs, text => records.read_repairs(text)),
  )
  note(report.stray_repairs_warning(histories))
  histories
}

fn FitOptions.rules(self) -> Rules { Rules { same_day: @same_day, max_gap: @max_gap } }

fn run_fit(options: FitOptions) {
  scale = Scale { worst: options.grades }
  tally = pairs.tally(load_histories(options.inspections, options.repairs, scale), options.rules())
  note(report.tally_summary(tally))
  fitted = fit.fit(scale, tally) catch e {
    message = match e {
      NoWear(_) => "no used pair shows any wear, so there's nothing to fit"
      TooUnlikely(problem) => report.too_unlikely(problem.wear)
    }

    fail Stop { exit: :bad_data, message }
  }

  note("\n" + report.fit_summary(fitted))
  print(fitted.rates.to_csv())
}

fn run_pairs(options: FitOptions) {
  histories = load_histories(options.inspections, options.repairs, Scale { worst: options.grades })
  print(report.pairs_csv(histories, options.rules()))
}

fn run_chances(options: ChancesOptions) {
  rates = load(options.rates, text => Rates.from_csv(text))
  if not rates.scale.has(options.start) {
    fail Stop { exit: :bad_data, message: "the rates only go up to grade {rates.scale.worst}" }
  }

  var daily = Exponential.new(rates, 1.0 / days_per_year)
  print(report.chances_csv(rates.scale, daily.over(options.days), options.start))
}

fn run(command: Command) {
  match command {
    :fit(options) => run_fit(options)
    :pairs(options) => run_pairs(options)
    :chances(options) => run_chances(options)
  }
}

fn main() -> u8 {
  command = cli.read<Command>("wagons") catch e { return cli.report(e) }
  run(command) catch stop {
    return io.report(stop.exit.code, "wagons: {system.unquoted_line(stop.message)}")
  }

  0
}
