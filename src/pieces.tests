import random
import system { FakeDisk }
import ./batch { Fact, shard_count }

with Fs, Disk, FileInfo, FileControl = FakeDisk.new()

// Leases are put in order of rank, and then lose it, since the two readers' ranks may differ.
fn rows_in(batches: [Batch], kind: Kind) -> List<(List<u8>, Fact)> {
  var all = List<(List<u8>, Fact)>()
  for shard in 0..shard_count {
    for one in batches {
      for i in 0..one.row_count(shard) {
        row = one.rows_from(shard)[i * (one.fact_size + one.id_size)..]
        fact = one.least_fact + (row.load_le64(0) & batch.fact_mask(one.fact_size))
        all.push((copy row[one.fact_size..][..one.id_size], fact))
      }
    }
  }

  all.sort_by(row => row.0[..])
  if kind == :leases {
    all.sort_by(row => facts.to_lease(row.1).rank)
    for edit row in all { row.1 = facts.of_day(facts.to_lease(row.1).end) }
  }

  all
}

// Returns whether the pieces could be read.
fn expect_to_agree(text: [u8], kind: Kind, scale: Scale, size: Size) -> Bool {
  Fs.files["file.csv"] = copy text
  batches = read("file.csv", kind, scale, Cutting { size, overlap: 200 }) else return false
  whole = records.pack(text.utf8() else panic("it was accepted"), kind, scale)
  expect rows_in(batches, kind) == rows_in(whole, kind)
  true
}

fn pick(choices: [Str], edit rng: random.Rng) -> Text { choices[rng.below(choices.size)] }

fn any_cell(column: Str, row: Int, scale: Scale, edit rng: random.Rng) -> Text {
  cell = match column {
    "Wagon" =>
      pick(["", "W00", "31 80 0691 ", "a#b+", "x".repeat(31), "y".repeat(70)], edit rng) + "{row}"
    "date" | "lease_end" =>
      pick(["1970-01-01", "2024-02-29", "2024-02-28", "0000-01-01", "9999-12-31"], edit rng)
    "part" => pick(["wheels", "brakes", "body"], edit rng)
    "depot" => pick(["", "Hamm Ost", " Hamm ", "Hamm", "Hamm", "Köln"], edit rng)
    else => if rng.chance(0.1) { "" } else { "{1 + rng.below(scale.worst)}" }
  }

  if rng.chance(0.01) { pick([" {cell}", "{cell} ", "\"{cell}\""], edit rng) } else { cell }
}

fn any_file(kind: Kind, scale: Scale, edit rng: random.Rng) -> Text {
  header = ["Wagon,date,wheels,brakes,body", "Wagon,date,part", "Wagon,lease_end"][Int(kind)]
  var columns = header.split(',').list()
  if rng.chance(0.3) {
    columns.push("depot")
    rng.shuffle(edit columns)
  }

  var lines: List<Text> = [pick(["", "\u{feff}"], edit rng) + columns.join(",")]
  for row in 0..1 + rng.below(12) {
    lines.push(columns.map(column => any_cell(column, row, scale, edit rng)).join(","))
  }

  ending = pick(["\n", "\r\n"], edit rng)
  lines.join(ending) + ending.repeat(rng.below(3))
}

test "pieces give the rows that the CSV library does" (seed: u32, kind: Kind, scale: Scale) {
  var rng = random.new(seed)
  expect expect_to_agree(any_file(kind, scale, edit rng), kind, scale, 10 + rng.below(300))
}

test "pieces accept no damage that the library refuses" (seed: u32, kind: Kind, scale: Scale) {
  var rng = random.new(seed), text = any_file(kind, scale, edit rng).into_bytes()
  at = rng.below(text.size)
  byte = ",\n\r\"\t 019:/é".bytes[rng.below(13)]
  match rng.below(3) {
    0 => text[at] = byte
    1 => text.insert(at, byte)
    else => _ = text.remove(at)
  }

  _ = expect_to_agree(text, kind, scale, 10 + rng.below(300))
}

test "no changed byte in a usual line is misread" {
  set_time_limit(120s)
  (kind, worst, header, line) = each(
    (Kind.inspections, 5, "wagon,date,wheels,brakes,body\n", "W,1970-01-01,1,5,3\r\n"),
    (Kind.inspections, 10, "wagon,date,wheels,brakes,body\n", "W,1970-01-01,9,1,1\n"),
    (Kind.repairs, 5, "wagon,date,part\n", "W,1970-01-01,brakes\n"),
    (Kind.leases, 5, "wagon,lease_end\n", "W,1970-01-01\r\n"),
  )
  for at in 0..line.size {
    for byte in "\0\n\r \"+,-/01569:?Aq\u{7f}é".bytes {
      var text = concat([header, line])
      text[header.size + at] = byte
      _ = expect_to_agree(text, kind, Scale { worst }, 100)
    }
  }
}

test "a quoted cell that looks like rows isn't taken for them, wherever it's cut" {
  text = "wagon,date,part,note\nA,2020-01-01,body,\"\nB,2020-01-01,body,\n\"\nC,2020-01-01,body,\n"
  _ = expect_to_agree(text, :repairs, Scale { worst: 2 }, each(1..70))
}

test "a line that's longer than the overlap is left to the whole file's reader" {
  text = "wagon,date,part\n{"A".repeat(300)},2020-01-01,body\n"
  expect not expect_to_agree(text, :repairs, Scale { worst: 2 }, 50)
}

test "so is a wagon that has two leases" {
  text = "wagon,lease_end\nA,2027-01-01\nB,2027-01-01\nA,2028-01-01\n"
  expect not expect_to_agree(text, :leases, Scale { worst: 2 }, each(10, 100))
}
