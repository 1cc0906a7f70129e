// Some rows of a file, packed tightly and sorted into shards by their wagons' ids.
//
// All of a wagon's rows land in one shard, whichever batch they're in. So each shard can be put in
// order by itself, on any core, and within that core's cache.
part proofs/keys, proofs/packing

pub const shard_count = 128

pub type ShardId = Int where 0 <= it < shard_count

// All that a row says, apart from its wagon.
pub type Fact = u64

// A row whose wagon's id is at this place in some text.
pub data Row { fact: Fact, id_start: Size, id_size: Size }

// Ids are read and copied sixteen bytes at a time, so this many more have to follow the last one.
pub const padding = 16

// An id of up to sixteen bytes, filled out with 0xff, which is in no text. A longer id's key is a
// hash that starts with 0xff, so only other long ids can share it.
pub data IdKey { head: u64, tail: u64 }

pub const longest_exact_id = 16

pub spec fn can_be_id(id: [u8]) -> Bool {
  every byte in id { byte != 0xff }
}

spec fn filled_out(id: [u8]) -> [u8] { id + repeated_byte(0xff, longest_exact_id - id.size) }

pub spec fn key_of(id: [u8]) -> IdKey {
  opaque
  if longest_exact_id < id.size <= 1 << 48 { return hashed_key(id) }
  IdKey { head: filled_out(id).load_le64(0), tail: filled_out(id).load_le64(8) }
}

// Makes the keys of ids that have one size.
pub type KeyMaker { pub readonly id_size: Size, head_filler: u64, tail_filler: u64 }
  claim @head_filler == filler_after(@id_size)
    and @tail_filler == filler_after(max(@id_size - 8, 0))

pub inline fn KeyMaker.new(id_size: Size) -> KeyMaker {
  claim result.id_size == id_size

  KeyMaker {
    id_size,
    head_filler: filler_after(id_size),
    tail_filler: filler_after(max(id_size - 8, 0)),
  }
}

fn filler_after(bytes: Size) -> u64 {
  if bytes >= 8 { 0 } else { u64.max_value() <<% (8 * bytes) }
}

// `window` starts with the id.
pub inline fn KeyMaker.exact_key(self, window: [u8]) -> IdKey {
  require window.size == longest_exact_id
  proved require @id_size <= longest_exact_id

  claim result == key_of(window[..@id_size]) by { window_gives_key(window, @id_size) }

  IdKey { head: window.load_le64(0) | @head_filler, tail: window.load_le64(8) | @tail_filler }
}

pub fn hashed_key(id: [u8]) -> IdKey {
  require id.size > longest_exact_id

  claim never panics
  claim byte_of(result.head, 0) == 0xff and result.tail == id.load_le64(id.size - 8)

  var mixed = u64(id.size)
  for at in 0..id.size - 8 by 8 { mixed = scramble(mixed ^ id.load_le64(at)) }
  IdKey { head: mixed | 0xff, tail: id.load_le64(id.size - 8) }
}

pub inline fn KeyMaker.key(self, text: [u8], at: Size) -> IdKey {
  claim at + @id_size <= text.size and result == key_of(text[at..at + @id_size])

  if @id_size > longest_exact_id { return hashed_key(text[at..at + @id_size]) }
  @exact_key(text[at..at + longest_exact_id])
}

const golden_ratio: u64 = 0x9e37_79b9_7f4a_7c15

inline fn scramble(x: u64) -> u64 { (x *% golden_ratio) ^ x.mul_high(golden_ratio) }

// Its low bits choose the shard, and the rest a slot in that shard's roster.
pub inline fn IdKey.scrambled(self) -> u64 { scramble(@head ^ (@tail *% golden_ratio)) }

pub spec fn shard_of(id: [u8]) -> ShardId {
  opaque
  Int(key_of(id).scrambled() % shard_count)
}

// A row as claims see it, with its wagon's id spelled out.
pub spec data Entry { id: List<u8>, fact: Fact }

pub spec fn Row.id_in(self, text: [u8]) -> [u8] {
  if @id_start + @id_size <= text.size { text[@id_start..@id_start + @id_size] } else { [] }
}

pub spec fn have_ids(text: [u8], rows: [Row]) -> Bool {
  every row in rows { row.has_id(text) }
}

pub spec fn Row.has_id(self, text: [u8]) -> Bool {
  @id_start + @id_size <= text.size
    and every at in @id_start..@id_start + @id_size { text[at] != 0xff }
}

pub spec fn entries_of(text: [u8], rows: [Row]) -> [Entry] {
  rows.map(row => Entry { id: row.id_in(text), fact: row.fact })
}

pub spec fn entries_in(batches: [Batch]) -> [Entry] { batches.flat_map(one => one.entries) }

pub spec fn in_shard(entries: [Entry], shard: Int) -> [Entry] {
  entries.filter(entry => shard_of(entry.id) == shard)
}

// Each row is its fact, less the batch's least, and then its id. All of a batch's ids have the same
// size. Shard s starts at row `starts[s]`, and each shard is followed by padding.
pub type Batch {
  pub readonly fact_size: FactSize,
  pub readonly least_fact: Fact,
  pub readonly id_size: Size,
  bytes: List<u8>,
  starts: [u32; shard_count + 1],
  pub readonly entries: ProofOnly<List<Entry>>,  // The rows that it was made of.
}
  claim every entry in @entries { can_be_id(entry.id) }
  claim Format { least_fact: @least_fact, fact_size: @fact_size, id_size: @id_size }.suits(@entries)
  claim Format { least_fact: @least_fact, fact_size: @fact_size, id_size: @id_size }.is_laid_out(
    @bytes, @starts, @entries,
  )

// A batch for each size of id. A wagon's rows keep their order.
pub fn batches_of(text: [u8], take rows: List<Row>) -> List<Batch> {
  require if rows.last() is some(last) { last.id_start + last.id_size + padding <= text.size }
  proved require have_ids(text, rows)

  claim is_permutation(entries_in(result), entries_of(text, old rows))

  first = rows.first() else return []
  if rows.all(row => row.id_size == first.id_size) { return [Batch.of(text, rows)] }
  rows.sort_by_int(row => row.id_size)
  runs = rows.chunks_by(row => row.id_size)
  var batches = List<Batch>()
  for at, alike in runs {
    invariant entries_in(batches) == entries_of(text, runs[..at].flat_map(run => run))

    prove runs[..at + 1].flat_map(run => run) == runs[..at].flat_map(run => run) + alike
    batches.push(Batch.of(text, alike))
  }

  batches
}

fn Batch.of(text: [u8], rows: [Row]) -> Batch {
  proved require have_ids(text, rows), every row in rows { row.id_size == rows[0].id_size }

  claim result.entries == entries_of(text, rows)

  spec entries = entries_of(text, rows)
  var least_fact = rows[0].fact, most_fact = least_fact
  for at, row in rows {
    invariant least_fact <= most_fact
      and every i in 0..at { least_fact <= rows[i].fact <= most_fact }

    least_fact = min(least_fact, row.fact)
    most_fact = max(most_fact, row.fact)
  }

  fact_size = bytes_to_hold(most_fact - least_fact)
  id_size = rows[0].id_size
  var shards = List.filled(rows.size, u8(0))
  counts = choose_shards(edit shards, text, rows, id_size)
  spec format = Format { least_fact, fact_size, id_size }

  var starts = [u32(0); shard_count + 1], ends: [Size; 256] = [0; 256]
  for shard in 0..shard_count {
    invariant every done in 0..shard { starts[done] <= starts[shard] }

    starts[shard + 1] = starts[shard] + counts[shard]
    ends[shard] = starts[shard] * (fact_size + id_size) + shard * padding
  }

  proof starts_leave_room(format, starts, ends, entries)
  var bytes =
    List.filled(starts[shard_count] * (fact_size + id_size) + (shard_count + 1) * padding, u8(0))
  prove every shard in 0..shard_count { ends[shard] <= bytes.size }
  if id_size <= longest_exact_id {
    store_short_rows(edit bytes, ends, text, rows, shards, least_fact, fact_size, id_size)
  } else {
    store_long_rows(edit bytes, ends, text, rows, shards, least_fact, fact_size, id_size)
  }

  Batch { fact_size, least_fact, id_size, bytes, starts, entries: proof_only(entries) }
}

inline fn bytes_to_hold(number: u64) -> FactSize {
  claim number <= fact_mask(result)

  max(number.bit_width().ceil_div(8), 1)
}

// Returns how many rows each shard has.
simd fn choose_shards(
  edit shards: [u8],
  text: [u8],
  rows: [Row],
  id_size: Size,
) -> [u32; shard_count] {
  require shards.size == rows.size
  proved require every row in rows { row.id_size == id_size }

  spec entries = entries_of(text, rows)
  claim are_shards_of(shards, entries) and every entry in entries { entry.id.size == id_size }
  claim every shard in 0..shard_count { result[shard] == in_shard(entries, shard).size }

  keys = KeyMaker.new(id_size)
  var counts = [u32(0); shard_count]
  for i in 0..rows.size {
    invariant every done in 0..i {
      shards[done] == shard_of(entries[done].id) and entries[done].id.size == id_size
    }

    shard = u8(keys.key(text, rows[i].id_start).scrambled() % shard_count)
    prove shard == shard_of(entries[i].id)
    shards[i] = shard
    counts[shard] += 1
  }

  counts
}

pub type FactSize = Int where 1 <= it <= 8
pub type ShortSize = Int where 0 <= it <= longest_exact_id

// This many bytes hold any row that has a short id.
const row_window = 8 + longest_exact_id

// Each row is stored in whole words, and what runs over is replaced by the next row.
simd fn store_short_rows(
  edit bytes: [u8],
  take ends: [Size; 256],
  text: [u8],
  rows: [Row],
  shards: [u8],
  least_fact: Fact,
  fact_size: FactSize,
  id_size: ShortSize,
) {
  require shards.size == rows.size

  spec entries = entries_of(text, rows)
  spec format = Format { least_fact, fact_size, id_size }
  proved require format.is_ready(bytes, ends, shards, entries)
  claim format.is_stored(bytes, old ends, entries)

  for i in 0..rows.size {
    invariant format.is_filled(bytes, old ends, ends, entries[..i])

    spec before = bytes
    spec ends_before = ends
    id = text[rows[i].id_start..rows[i].id_start + longest_exact_id]
    (fact, head, tail) = (rows[i].fact - least_fact, id.load_le64(0), id.load_le64(8))
    at = ends[shards[i]]
    ends[shards[i]] = at + fact_size + id_size
    store_words(edit bytes[at..at + row_window], fact, fact_size, head, tail)
    proof one_more_row(format, before, bytes, old ends, ends_before, ends, entries, i)
  }
}

inline fn store_words(edit window: [u8], fact: u64, fact_size: FactSize, head: u64, tail: u64) {
  require window.size == row_window

  claim every k in 0..fact_size { window[k] == byte_of(fact, k) }
  claim every k in 0..8 { window[fact_size + k] == byte_of(head, k) }
  claim every k in 0..8 { window[fact_size + 8 + k] == byte_of(tail, k) }
  claim every k in fact_size + 16..row_window { window[k] == (old window)[k] }

  window.store_le64(0, fact)
  window.store_le64(fact_size, head)
  window.store_le64(fact_size + 8, tail)
}

fn store_long_rows(
  edit bytes: [u8],
  take ends: [Size; 256],
  text: [u8],
  rows: [Row],
  shards: [u8],
  least_fact: Fact,
  fact_size: FactSize,
  id_size: Size,
) {
  spec entries = entries_of(text, rows)
  spec format = Format { least_fact, fact_size, id_size }
  proved require format.is_ready(bytes, ends, shards, entries)
  claim format.is_stored(bytes, old ends, entries)

  for i, row in rows {
    // Each shard has just its own rows so far, in their order.
    invariant format.is_filled(bytes, old ends, ends, entries[..i])

    spec before = bytes
    spec ends_before = ends
    at = ends[shards[i]]
    bytes.store_le64(at, row.fact - least_fact)
    bytes[at + fact_size..][..id_size].copy_from(text[row.id_start..][..id_size])
    ends[shards[i]] = at + fact_size + id_size
    proof one_more_row(format, before, bytes, old ends, ends_before, ends, entries, i)
  }
}

pub inline fn Batch.row_count(self, shard: ShardId) -> Int {
  claim result == in_shard(@entries, shard).size

  @starts[shard + 1] - @starts[shard]
}

// Whether a reader finds this entry in the row that starts at `at`.
pub spec fn Batch.is_at(self, rows: [u8], at: Int, entry: Entry) -> Bool {
  0 <= at <= rows.size - @fact_size - @id_size
    and rows[at + @fact_size..at + @fact_size + @id_size] == entry.id
    and (at + 8 > rows.size
      or @least_fact + (rows.load_le64(at) & fact_mask(@fact_size)) == entry.fact)
}

pub spec fn Batch.are_at(self, rows: [u8], entries: [Entry]) -> Bool {
  every i in 0..entries.size { @is_at(rows, i * (@fact_size + @id_size), entries[i]) }
}

// The bytes from a shard's first row on.
pub inline fn Batch.rows_from(self, shard: ShardId) -> [u8] {
  claim @are_at(result, in_shard(@entries, shard))

  rows = @bytes[@starts[shard] * (@fact_size + @id_size) + shard * padding..]
  prove every i in 0..in_shard(@entries, shard).size {
    @is_at(rows, i * (@fact_size + @id_size), in_shard(@entries, shard)[i])
  } by {
    row_reads_back(self, shard, rows, i)
  }

  rows
}

pub inline fn fact_mask(fact_size: FactSize) -> u64 { u64.max_value() >> (64 - 8 * fact_size) }

// Makes batches of rows that come one at a time.
pub type Packer { ids: List<u8> = [], rows: List<Row> = [], batches: List<Batch> = [] }
  claim have_ids(@ids, @rows)

pub spec fn Packer.entries(self) -> [Entry] { entries_in(@batches) + entries_of(@ids, @rows) }

const rows_per_batch = 20_000

pub fn Packer.new() -> Packer {
  claim result.entries().is_empty()

  Packer {}
}

pub fn Packer.add(edit self, id: Str, fact: Fact) {
  claim is_permutation(@entries(), (old self).entries() + [Entry { id: id.bytes, fact }])

  if @rows.size == rows_per_batch { @close_batch() }
  spec before = self
  @rows.push(Row { fact, id_start: @ids.size, id_size: id.size })
  @ids.extend(id)
  proof text_can_be_id(id.bytes)
  prove entries_of(@ids, @rows)
    == entries_of(before.ids, before.rows) + [Entry { id: id.bytes, fact }]
}

fn Packer.close_batch(edit self) {
  claim @rows.is_empty() and is_permutation(@entries(), (old self).entries())

  @ids.grow_by(padding, 0)
  prove entries_of(@ids, @rows) == entries_of(old @ids, @rows)
  @batches.append(batches_of(@ids, replace(edit @rows, [])))
  @ids.clear()
}

pub fn Packer.finish(take self) -> List<Batch> {
  claim is_permutation(entries_in(result), (old self).entries())

  @close_batch()
  take @batches
}
