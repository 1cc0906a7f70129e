// Reads the commonest kind of CSV quickly: ASCII, with no quotes and no spaces around the cells.
//
// It never refuses a line. It stops at the first that it isn't sure of, and leaves that to the CSV
// library, which has the last word on what's valid.
import masks
import time { Date }
import ./batch { Fact, Row, have_ids }
import ./condition { Part, Scale }
import ./facts { Kind }

// A line is looked at through a window of this many bytes, so as many have to follow the last line.
pub const padding = 64

type Column = wagon | date | grade(Part) | repaired_part | ignored

fn column_named(name: Str, kind: Kind) -> Column {
  if name == "wagon" { return :wagon }
  if name == if kind == :leases { "lease_end" } else { "date" } { return :date }
  if kind == :repairs and name == "part" { return :repaired_part }
  if kind == :inspections and Part.from_name(name) is some(part) { return :grade(part) }
  :ignored
}

fn usual_columns(kind: Kind) -> List<Column> {
  match kind {
    :inspections => [:wagon, :date, :grade(:wheels), :grade(:brakes), :grade(:body)]
    :repairs => [:wagon, :date, :repaired_part]
    :leases => [:wagon, :date]
  }
}

pub type Layout { kind: Kind, worst: u64, columns: List<Column>, is_usual: Bool }

// Returns none unless the header names each column that's needed just once.
pub fn Layout.of(names: [Text], kind: Kind, scale: Scale) -> Layout? {
  columns = names.map(name => column_named(name, kind))
  usual = usual_columns(kind)
  if usual.any(needed => columns.count(column => column == needed) != 1) { return none }
  Layout { kind, worst: u64(scale.worst), is_usual: columns == usual, columns }
}

// Adds a row for each line from `start` to `end`, which follows a line feed. Returns where it
// stopped.
pub simd fn Layout.scan(self, text: [u8], start: Size, end: Size, edit rows: List<Row>) -> Size {
  require end + padding <= text.size

  claim if have_ids(text, old rows) { have_ids(text, rows) }

  var at = start, dates = Dates {}
  while at < end {
    if @is_usual {
      at = match @kind {
        :inspections => scan_inspections(text, at, end, @worst, edit dates, edit rows)
        :repairs => scan_repairs(text, at, end, edit dates, edit rows)
        :leases => scan_leases(text, at, end, edit dates, edit rows)
      }

      if at == end { break }
    }

    (row, next) = @scan_line(text, at, edit dates) else break
    rows.push(row)
    at = next
  }

  at
}

// The last date that was read, which in a file that's listed by date is nearly always the next too.
// It's kept as its first and last eight bytes.
data Dates {
  head: u64 = "1970-01-".bytes.load_le64(0),
  tail: u64 = "70-01-01".bytes.load_le64(0),
  fact: Fact = facts.of_day(0),
}

const date_size = 10

inline fn Dates.read(edit self, cell: [u8]) -> Fact? {
  require cell.size == date_size

  head = cell.load_le64(0)
  tail = cell.load_le64(2)
  if head != @head or tail != @tail {
    self = Dates { head, tail, fact: facts.of_day((try Date.parse(cell)).day_number()) }
  }

  @fact
}

// A bit for each of the first 32 bytes that's beyond ASCII, or up to a comma, which takes in
// spaces, quotes and line endings.
inline fn bytes_that_need_care(window: [u8]) -> u32 {
  require window.size >= 32

  claim every k in 0..32 { (result >> k) & 1 == 1 or window[k] != 0xff }

  masks.bitmask_x32(k => i8.wrap(window[k]) <= 0x2c)
}

inline fn ordinary_run(window: [u8]) -> Int {
  claim 0 <= result <= 32 and every k in 0..result { window[k] != 0xff }

  bytes_that_need_care(window).trailing_zeros()
}

// Reads lines that start with an id and a date, without a loop over their cells. `read_rest` gets
// the eight bytes after the date, and returns their fact and how many of them are in its
// cells.
//
// It stops at an id whose size isn't the first one's. So where a line starts doesn't wait for the
// last line's bytes, and the processor works on several at once.
inline fn scan_alike(
  text: [u8],
  start: Size,
  end: Size,
  edit dates: Dates,
  edit rows: List<Row>,
  read_rest: fn(u64) -> (Fact, RestSize)?,
) -> Size {
  require start < end, end + padding <= text.size

  claim if have_ids(text, old rows) { have_ids(text, rows) }

  id_size = ordinary_run(text[start..start + padding])
  if not (0 < id_size < 32) { return start }
  id_bits = (u32(1) << id_size) - 1
  var at = start
  while at < end {
    line = text[at..at + padding]
    if bytes_that_need_care(line) & id_bits != 0 { break }
    if line[id_size] != ',' { break }
    day = dates.read(line[id_size + 1..id_size + 11]) else break
    (rest, rest_size) = read_rest(line.load_le64(id_size + 11)) else break
    row = Row { fact: day | rest, id_start: at, id_size }
    size = id_size + 11 + rest_size
    if line[size] != '\n' {
      if line[size..size + 2] != "\r\n" { break }
      at += 1
    }

    at += size + 1
    rows.push(row)
  }

  at
}

type RestSize = Int where 0 <= it <= 8

// These lines end like 2,1,1.
simd fn scan_inspections(
  text: [u8],
  start: Size,
  end: Size,
  worst: u64,
  edit dates: Dates,
  edit rows: List<Row>,
) -> Size {
  require start < end, end + padding <= text.size

  claim if have_ids(text, old rows) { have_ids(text, rows) }

  ones: u64 = 0x01_0001_0001  // A one in the place of each grade.
  above_worst = ones * (15 - min(worst, 9))
  scan_alike(text, start, end, edit dates, edit rows, word => {
    if u8.wrap(word) != ',' { return none }
    cells = ((word >> 8) ^ "0,0,0\0\0\0".bytes.load_le64(0)) % (1 << 40)
    grades = cells & (ones * 15)

    // Each digit is tested by whether adding to it carries into its fifth bit.
    in_range = (grades + ones * 15) & ~(grades + above_worst) & (ones * 16)
    if cells != grades or in_range != ones * 16 { return none }
    ((grades | (grades >> 12) | (grades >> 24)) % (1 << 12), 6)
  })
}

simd fn scan_repairs(
  text: [u8],
  start: Size,
  end: Size,
  edit dates: Dates,
  edit rows: List<Row>,
) -> Size {
  require start < end, end + padding <= text.size

  claim if have_ids(text, old rows) { have_ids(text, rows) }

  scan_alike(text, start, end, edit dates, edit rows, word => {
    if u8.wrap(word) != ',' { return none }
    (part, size) = try part_in(word >> 8)
    (part, size + 1)
  })
}

simd fn scan_leases(
  text: [u8],
  start: Size,
  end: Size,
  edit dates: Dates,
  edit rows: List<Row>,
) -> Size {
  require start < end, end + padding <= text.size

  claim if have_ids(text, old rows) { have_ids(text, rows) }

  scan_alike(text, start, end, edit dates, edit rows, _ => (0, 0))
}

// Returns the line's row, and where the next line starts.
inline fn Layout.scan_line(self, text: [u8], start: Size, edit dates: Dates) -> (Row, Size)? {
  claim if result is some((row, _)) { row.has_id(text) }

  var at = start, row = Row { fact: 0, id_start: 0, id_size: 0 }
  for i, column in @columns {
    if i > 0 {
      if text[at] != ',' { return none }
      at += 1
    }

    match column {
      :ignored => at = end_of_cell(text, at)
      :wagon => {
        row.id_start = at
        at = end_of_cell(text, at)
        row.id_size = at - row.id_start
        if row.id_size == 0 or text[row.id_start] == ' ' or text[at - 1] == ' ' { return none }
      }
      :date => {
        row.fact |= try dates.read(text[at..at + date_size])
        at += date_size
      }
      :grade(part) => {
        if text[at] is not '1'..='9' { continue }
        is_ten = text[at..at + 2] == "10"
        grade: u64 = if is_ten { 10 } else { text[at] - '0' }
        if grade > @worst { return none }
        row.fact |= facts.of_grade(part, grade)
        at += 1 + Int(is_ten)
      }
      :repaired_part => {
        (part, size) = try part_in(text.load_le64(at))
        row.fact |= part
        at += size
      }
    }
  }

  if text[at] == '\r' { at += 1 }
  if text[at] == '\n' { (row, at + 1) } else { none }
}

// The part whose name these bytes start with, and that name's size. Parts come in no order, so this
// doesn't branch on them.
inline fn part_in(word: u64) -> (Fact, RestSize)? {
  is_wheels = word % (1 << 48) == "wheels\0\0".bytes.load_le64(0)
  is_brakes = word % (1 << 48) == "brakes\0\0".bytes.load_le64(0)
  is_body = word % (1 << 32) == "body".bytes.load_le32(0)
  if Int(is_wheels) + Int(is_brakes) + Int(is_body) == 0 { return none }
  (facts.of_part(Part.all[Int(is_brakes) + 2 * Int(is_body)]), 6 - 2 * Int(is_body))
}

// Stops at a comma, a quote, a control character or a byte that's beyond ASCII.
inline fn end_of_cell(text: [u8], start: Size) -> Size {
  claim start <= result < text.size and every k in start..result { text[k] != 0xff }

  var at = start
  loop {
    at += ordinary_run(text[at..at + 32])
    if text[at] is ',' | '"' or text[at] is not ' '..='~' { return at }
    at += 1
  }
}
