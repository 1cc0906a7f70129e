// What the commands are expected to print, and how the tests read it back.
import csv
import server/scenarios { CommandResult }

// `notes` is what standard error has before the message.
pub fn refused(exit_code: u8, message: Str, notes: Str = "") -> CommandResult {
  CommandResult { exit_code, stderr: "{notes}wagons: {message}\n" }
}

// What `calls` prints if it has a list. `notes` is what standard error has before the summary.
pub fn list_of_calls(rows: [Str], summary: Str, notes: Str) -> CommandResult {
  CommandResult {
    stdout: "wagon,month,wheels,brakes,body,hours,saving\n" + rows.map(row => "{row}\n").join(""),
    stderr: "{notes}Calls home: {summary}.\n",
  }
}

pub fn premises(wagon_count: Int, return_days: Int) -> Text {
  wagons = wagon_count.with_noun("wagon", "wagons")
  "On lease in 2027-01: {wagons}, coming home every {return_days} days on average.\n"
}

pub fn old_records_warning(file: Str, date: Str, days: Int) -> Text {
  "warning: the {file} end on {date}, {days} days before 2027-01. The forecast knows of none since.\n"
}

// Every plan for the fleet `seven_wagons` has this warning and these premises.
pub const seven_warning = old_records_warning("repairs", "2026-11-01", 61)

pub fn seven_premises(return_days: Int) -> Text {
  premises(6, return_days) + "Left out: 1 wagon not on lease.\n"
}

pub const seven_notes = seven_warning + seven_premises(120)

// Some of their calls, if they come home every 120 days and a call costs 50.
pub const a_in_january = "A,2027-01,1.00,0.24,0.00,12.56,981.29"
pub const a_in_february = "A,2027-02,0.75,0.23,0.00,9.77,725.15"
pub const b_in_january = "B,2027-01,0.22,1.00,0.00,10.08,888.40"
pub const b_in_february = "B,2027-02,0.23,0.75,0.00,8.19,629.61"
pub const b_in_march = "B,2027-03,0.23,0.56,0.00,6.70,418.02"
pub const g_in_january = "G,2027-01,0.09,1.00,0.01,9.33,637.84"
pub const g_in_march = "G,2027-03,0.10,0.56,0.01,5.90,193.45"

// Their list, if the workshop has 29 hours in January and 14 in each month after it.
pub const three_calls =
  list_of_calls([a_in_january, b_in_february, g_in_march], "3, saving 1804.35", seven_notes)

// The words of each line that starts like this.
pub fn rows_in(text: Str, start: Str) -> List<List<Str>> {
  text.lines().filter(line => line.starts_with(start)).map(line => line.words().list())
}

pub fn first_cells(text: Str) -> List<Text> { csv.rows(text, ',')[1..].map(row => row[0]) }

pub fn hundredths(figure: Str) -> Int {
  figure.replace(".", "").to_int() else panic("it's a figure")
}

pub fn figure_of(units: Int) -> Text { "{units / 100}.{(units % 100).zero_pad(2)}" }
