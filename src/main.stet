// The command line. Only this module reads files or prints, and no command writes a file.
import cli
import io
import system
import ./condition { Condition }
import ./exponential { Exponential }
import ./input { InputError }
import ./rates { Rates, days_per_year }
import ./report

// Learns how freight wagons wear, and forecasts their repairs.
type Command =
  | chances(ChancesOptions)  // print the chance of each condition after some days

data ChancesOptions {
  rates: cli.File,   // what fit printed
  start: Condition,  // the grades of wheels, brakes and body, such as 2/1/1
  days: Size,        // how long the wagon runs with no repair
}

Command is cli.Cli
ChancesOptions is cli.Cli { start as "--start GRADES" }

table Exit | code: u8 {
  bad_data | 1
  io_error | 2  // A wrong command line exits with 2 as well.
}

// Why a command couldn't do its job.
data Stop { exit: Exit, message: Text }

// Reads a file and parses it. If either fails, the message names the file.
fn load<T: Owned>(file: cli.File, parse: fn(Str) -> T fails InputError) -> T {
  text = io.read_text(file.path()) catch e { fail Stop { exit: :io_error, message: "{e}" } }
  parse(text) catch e {
    fail Stop { exit: :bad_data, message: "{file.text()}: {e.message}" }
  }
}

fn print(text: Str) {
  io.with_stdout(add => add(text)) catch e {
    fail Stop { exit: :io_error, message: "the output is incomplete: {e}" }
  }
}

fn run_chances(options: ChancesOptions) {
  rates = load(options.rates, text => Rates.from_csv(text))
  if not rates.scale.has(options.start) {
    fail Stop { exit: :bad_data, message: "the rates only go up to grade {rates.scale.worst}" }
  }

  var daily = Exponential.new(rates, 1.0 / days_per_year)
  print(report.chances_csv(rates.scale, daily.over(options.days), options.start))
}

fn run(command: Command) {
  match command {
    :chances(options) => run_chances(options)
  }
}

fn main() -> u8 {
  command = cli.read<Command>("wagons") catch e { return cli.report(e) }
  run(command) catch stop {
    return io.report(stop.exit.code, "wagons: {system.unquoted_line(stop.message)}")
  }

  0
}
