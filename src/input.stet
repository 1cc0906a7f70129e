// What all of the CSV files that the program reads have in common.
import csv

// Something that's wrong with a file. The caller knows which file it is.
pub data InputError { message: Text }

pub fn invalid_line(line: Int, message: Str) -> InputError {
  InputError { message: "line {line}: {message}" }
}

// A reader that has read the header.
pub fn reader(text: Str) -> csv.Reader {
  var rows = csv.named_reader(text, ',')
  rows.rename_columns(name => name.trim().lower_ascii())
  rows
}

// Calls `handle` with each row and the line that it starts on. Columns are found by their names,
// other columns are ignored, and so are spaces around a cell.
pub fn each_row<T: csv.Csv + Owned>(text: Str, handle: fn(T, Int) fails InputError) {
  {
    var rows = reader(text)
    for name in csv.column_names<T>() {
      if not rows.names.has(name) { fail InputError { message: "there's no column \"{name}\"" } }
    }

    while rows.next() {
      handle(rows.decode<T>(csv.RecordOptions { trim_cells: true }), rows.line)
    }
  } catch e {
    match e {
      InputError(problem) => fail problem
      csv.ParseError(problem) => fail InputError { message: "{problem}" }
      csv.RecordError(problem) => fail InputError { message: "{problem}" }
    }
  }
}
