// Runs the two commands that deal with calls, under the policy 3/3/3.
import server/scenarios { CommandResult, run_command, write_file }
import ./files { plan_with_visits }

pub fn calls_with(options: Str) -> CommandResult {
  run_command("calls 3/3/3 {plan_with_visits} {options}")
}

pub fn forecast_with(list: Str, options: Str) -> CommandResult {
  write_file("calls.csv", list)
  run_command("forecast 3/3/3 {plan_with_visits} --calls calls.csv {options}")
}
