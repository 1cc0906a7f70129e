// Reads a large file in pieces, on all cores, so that its text is never all in memory.
//
// This gives up at any problem, even one that may only come of the cutting, such as a quoted cell
// that's cut at a line feed. The caller then reads the file whole, which says what's wrong and
// where.
import cores
import io
import ./batch { Batch, Row }
import ./condition { Scale }
import ./facts { Kind, Lease }
import ./input
import ./ledger
import ./records
import ./scanner { Layout }

// A piece has the lines that start in `size` bytes of the file. `overlap` more are read to find
// the end of the last one.
pub data Cutting { size: Size = 152 * 1024, overlap: Size = 7 * 1024 }

data GaveUp {}

pub fn read(path: Path, kind: Kind, scale: Scale, cutting: Cutting = Cutting {}) -> List<Batch>? {
  {
    // A pipe can only be read once, so it's left unopened.
    if io.stat(path)?.kind != :file { return none }
    file = io.open(path)
    some(file.fail_if_changed(() => read_open(file, kind, scale, cutting)))
  } catch _ {
    none
  }
}

// What the pieces of one file have in common.
data Source { kind: Kind, scale: Scale, header: Text, layout: Layout }

fn read_open(file: io.File, kind: Kind, scale: Scale, cutting: Cutting) -> List<Batch> {
  file_size = file.size()
  top = file.read_exact(0, min(file_size, cutting.overlap)) else fail GaveUp {}
  header_end = top.find('\n') else fail GaveUp {}
  header = top[..header_end + 1].utf8() else fail GaveUp {}
  layout = Layout.of(input.reader(header).names, kind, scale) else fail GaveUp {}
  source = Source { kind, scale, header, layout }

  // Each piece's first line follows the first line feed in it, so the first starts on the header's.
  piece_count = (file_size - header_end).ceil_div(cutting.size)
  offsets = List.filled_by(piece_count, i => header_end + i * cutting.size)
  pieces = cores.map(offsets, offset => {
    size = min(cutting.size + cutting.overlap, file_size - offset)
    var text = List.filled(size + scanner.padding, u8(0))
    if file.read_at(offset, edit text[..size]) != size { fail GaveUp {} }
    is_last = offset + size == file_size
    start = next_line(text[..size], 0, is_last)
    end = next_line(text[..size], min(cutting.size, size), is_last)
    source.pack(text, start, end, offset + start)
  })

  var batches = List<Batch>()
  for piece in take pieces { batches.append(piece) }
  if kind == :leases and ledger.has_repeated_wagon(batches) { fail GaveUp {} }
  batches
}

// Where the line starts that follows the first line feed at or after `from`.
fn next_line(text: [u8], from: Size, ends_the_file: Bool) -> Size {
  if text[from..].find('\n') is some(found) { return from + found + 1 }
  if not ends_the_file { fail GaveUp {} }
  text.size
}

// A piece has more bytes than rows, so its place in the file serves as its first lease's rank.
fn Source.pack(self, text: [u8], start: Size, end: Size, first_rank: Size) -> List<Batch> {
  last_line = if text[start..end].find_last('\n') is some(found) {
    start + found + 1
  } else {
    start
  }

  var rows = List<Row>()
  rows.reserve((end - start) / "A,2026-03-31\n".size)
  stop = @layout.scan(text, start, last_line, edit rows)
  if @kind == :leases {
    for i, edit row in rows {
      row.fact = facts.of_lease(Lease { end: facts.day_in(row.fact), rank: first_rank + i })
    }
  }

  next_rank = first_rank + rows.size
  var batches = batch.batches_of(text, rows)
  if stop < end {
    rest = text[stop..end].utf8() else fail GaveUp {}
    batches.append(records.pack(@header + rest, @kind, @scale, next_rank))
  }

  batches
}
