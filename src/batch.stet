// Some rows of a file, packed tightly and sorted into shards by their wagons' ids.
//
// All of a wagon's rows land in one shard, whichever batch they're in. So each shard can be put in
// order by itself, on any core, and within that core's cache.

pub const shard_count = 128

pub type ShardId = Int where 0 <= it < shard_count

// All that a row says, apart from its wagon.
pub type Fact = u64

// A row whose wagon's id is at this place in some text.
pub data Row { fact: Fact, id_start: Size, id_size: Size }

// Ids are read and copied eight bytes at a time, so this many more have to follow the last one.
pub const padding = 8

// A packed row starts with its fact, above the id's size. A size that's too large for those bits
// comes next, in eight bytes. The id is last.
const size_bits = 6
const long_size = (1 << size_bits) - 1

// Shard s starts at `bounds[s]`, and its padding ends at `bounds[s + 1]`.
pub type Batch { head_size: u8, bytes: List<u8>, bounds: List<Size>, counts: List<u32> }

// Ids that are shorter than this never share a fingerprint with another.
pub const exact_below = 8

pub inline fn fingerprint(text: [u8], row: Row) -> u64 {
  if row.id_size < exact_below {
    end_mark = u64(1) << (8 * row.id_size)
    return (text.load_le64(row.id_start) & (end_mark - 1)) | end_mark
  }

  last = row.id_start + row.id_size - 8
  var mixed = u64(row.id_size)
  for at in row.id_start..last by 8 { mixed = scramble(mixed ^ text.load_le64(at)) }
  (mixed ^ text.load_le64(last)) | (1 << 63)
}

pub inline fn scramble(x: u64) -> u64 {
  golden_ratio: u64 = 0x9e37_79b9_7f4a_7c15
  (x *% golden_ratio) ^ x.mul_high(golden_ratio)
}

// Rows keep their order within a shard.
pub simd fn Batch.of(text: [u8], rows: [Row], fact_bits: Int) -> Batch {
  head_size = u8((fact_bits + size_bits).ceil_div(8))
  var shards = List.filled(rows.size, u8(0))
  var sizes = [padding; shard_count], counts = [u32(0); shard_count]
  for i, row in rows {
    shard = u8(scramble(fingerprint(text, row)) % shard_count)
    shards[i] = shard
    sizes[shard] += row.id_size + head_size + if row.id_size < long_size { 0 } else { 8 }
    counts[shard] += 1
  }

  var bounds = List<Size>.filled(shard_count + 1, 0), ends: [Size; shard_count] = [0; shard_count]
  for shard, size in sizes {
    ends[shard] = bounds[shard]
    bounds[shard + 1] = bounds[shard] + size
  }

  var bytes = List.filled(bounds[shard_count], u8(0))
  for i, row in rows {
    var at = ends[shards[i]]
    bytes.store_le64(at, (row.fact << size_bits) | u64(min(row.id_size, long_size)))
    at += head_size
    if row.id_size >= long_size {
      bytes.store_le64(at, u64(row.id_size))
      at += 8
    }

    bytes.store_le64(at, text.load_le64(row.id_start))
    for done in 8..row.id_size by 8 {
      bytes.store_le64(at + done, text.load_le64(row.id_start + done))
    }

    ends[shards[i]] = at + row.id_size
  }

  Batch { head_size, bytes, bounds, counts: copy counts[..] }
}

pub fn Batch.row_count(self, shard: ShardId) -> Int { @counts[shard] }

// A shard's part of a batch is too short for the processor to notice that it's read in order.
pub inline fn Batch.prefetch(self, shard: ShardId) {
  for at in @bounds[shard]..@bounds[shard + 1] by 64 { @bytes.prefetch(at) }
}

// Passes each of a shard's rows, after the text that its id is in.
pub inline fn Batch.each_row(self, shard: ShardId, visit: fn([u8], Row)) {
  bytes = @bytes[..@bounds[shard + 1]]
  head_mask = u64.max_value() >> (64 - 8 * Int(@head_size))
  var at = @bounds[shard]
  while at + padding < bytes.size {
    head = bytes.load_le64(at) & head_mask
    at += @head_size
    var id_size: Size = Int(head & long_size)
    if id_size == long_size {
      id_size = Int(bytes.load_le64(at))
      at += 8
    }

    visit(bytes, Row { fact: head >> size_bits, id_start: at, id_size })
    at += id_size
  }
}

// Makes batches of rows that come one at a time.
pub type Packer {
  fact_bits: Int,
  ids: List<u8> = [],
  rows: List<Row> = [],
  batches: List<Batch> = [],
}

const rows_per_batch = 20_000

pub fn Packer.new(fact_bits: Int) -> Packer { Packer { fact_bits } }

pub fn Packer.add(edit self, id: Str, fact: Fact) {
  if @rows.size == rows_per_batch { @close_batch() }
  @rows.push(Row { fact, id_start: @ids.size, id_size: id.size })
  @ids.extend(id)
}

fn Packer.close_batch(edit self) {
  @ids.grow_by(padding, 0)
  @batches.push(Batch.of(@ids, @rows, @fact_bits))
  @ids.clear()
  @rows.clear()
}

pub fn Packer.finish(take self) -> List<Batch> {
  @close_batch()
  take @batches
}
