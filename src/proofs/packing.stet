// Why a batch's bytes hold its rows.
part of batch

// How one batch writes its rows.
spec data Format { least_fact: Fact, fact_size: Int, id_size: Int }

spec fn Format.row_size(self) -> Int { @fact_size + @id_size }

spec fn Format.suits(self, entries: [Entry]) -> Bool {
  1 <= @fact_size <= 8 and @id_size >= 0 and every entry in entries {
    entry.id.size == @id_size
      and @least_fact <= entry.fact
      and entry.fact -% @least_fact <= fact_mask(@fact_size)
  }
}

spec fn Format.row_bytes(self, entry: Entry) -> [u8] {
  bytes_of(entry.fact -% @least_fact)[..@fact_size.clamp(0, 8)] + entry.id
}

spec fn bytes_of(word: u64) -> [u8] {
  opaque

  claim result.size == 8 and every k in 0..8 { result[k] == byte_of(word, k) }

  range_list(0, 8).map(k => byte_of(word, k))
}

spec fn Format.bytes(self, entries: [Entry]) -> [u8] {
  entries.flat_map(entry => @row_bytes(entry))
}

spec fn Format.shard_bytes(self, entries: [Entry], shard: Int) -> [u8] {
  opaque
  @bytes(in_shard(entries, shard))
}

// Each shard's rows are from its first byte to its end.
spec fn Format.is_filled(
  self,
  bytes: [u8],
  firsts: [Size; 256],
  ends: [Size; 256],
  entries: [Entry],
) -> Bool {
  every shard in 0..shard_count {
    firsts[shard] <= ends[shard] <= bytes.size
      and bytes[firsts[shard]..ends[shard]] == @shard_bytes(entries, shard)
  }
}

// A shard's rows and its padding end before any later shard starts.
spec fn Format.has_room(self, firsts: [Size; 256], entries: [Entry]) -> Bool {
  every later in 0..shard_count {
    every shard in 0..later {
      firsts[shard] + @shard_bytes(entries, shard).size + padding <= firsts[later]
    }
  }
}

spec fn are_shards_of(shards: [u8], entries: [Entry]) -> Bool {
  shards.size == entries.size
    and every i in 0..entries.size { shards[i] == shard_of(entries[i].id) }
}

// The bytes differ in one row, and at most the padding's worth that follows it.
spec fn Format.is_written(self, before: [u8], after: [u8], at: Int, entry: Entry) -> Bool {
  after.size == before.size
    and 0 <= at <= at + @row_size() <= after.size
    and after[at..at + @row_size()] == @row_bytes(entry)
    and every k in 0..after.size {
      at <= k < at + @row_size() + padding or after[k] == before[k]
    }
}

proof fn rows_have_one_stride(format: Format, entries: [Entry]) {
  require format.suits(entries)
  decreases entries.size

  claim format.bytes(entries).size == entries.size * format.row_size()
  claim every i in 0..entries.size {
    0 <= i * format.row_size() <= (i + 1) * format.row_size() <= format.bytes(entries).size
      and format.bytes(entries)[i * format.row_size()..(i + 1) * format.row_size()]
        == format.row_bytes(entries[i])
  }

  if entries.last() is some(last) {
    others = entries[..entries.size - 1]
    rows_have_one_stride(format, others)
  }
}

proof fn shards_join(format: Format, a: [Entry], b: [Entry], shard: Int) {
  claim format.shard_bytes(a + b, shard)
    == format.shard_bytes(a, shard) + format.shard_bytes(b, shard)
}

proof fn one_more_row(
  format: Format,
  before: [u8],
  after: [u8],
  firsts: [Size; 256],
  ends: [Size; 256],
  new_ends: [Size; 256],
  entries: [Entry],
  done: Int,
) {
  require 0 <= done < entries.size, format.has_room(firsts, entries)
  require format.is_filled(before, firsts, ends, entries[..done])
  require format.is_written(before, after, ends[shard_of(entries[done].id)], entries[done])
  require every shard in 0..shard_count {
    new_ends[shard]
      == ends[shard] + if shard == shard_of(entries[done].id) { format.row_size() } else { 0 }
  }

  claim format.is_filled(after, firsts, new_ends, entries[..done + 1])

  entry = entries[done]
  own = shard_of(entry.id)
  prove every shard in 0..shard_count {
    format.shard_bytes(entries[..done + 1], shard)
      == format.shard_bytes(entries[..done], shard)
        + if shard == own { format.row_bytes(entry) } else { [] }
  } by {
    shards_join(format, entries[..done], [entry], shard)
    prove in_shard([entry], shard) == if shard == own { [entry] } else { [] }
  }

  prove every shard in 0..shard_count {
    new_ends[shard] <= firsts[shard] + format.shard_bytes(entries, shard).size
  } by {
    shards_join(format, entries[..done + 1], entries[done + 1..], shard)
  }
}

// A load gets a fact back, whatever follows it.
proof fn fact_loads(bytes: [u8], at: Int, size: FactSize, word: u64) {
  require 0 <= at <= bytes.size - 8, word <= fact_mask(size)
  require every k in 0..size { bytes[at + k] == byte_of(word, k) }

  claim bytes.load_le64(at) & fact_mask(size) == word
}

proof fn row_reads_back(one: Batch, shard: ShardId, rows: [u8], i: Int) {
  require 0 <= i < in_shard(one.entries, shard).size
  require one.format().shard_bytes(one.entries, shard).is_prefix_of(rows)

  claim one.is_at(rows, i * (one.fact_size + one.id_size), in_shard(one.entries, shard)[i])

  format = one.format()
  own = in_shard(one.entries, shard)
  at = i * format.row_size()
  rows_have_one_stride(format, own)
  if at + 8 <= rows.size {
    fact_loads(rows, at, one.fact_size, own[i].fact -% one.least_fact)
  }
}

spec fn Batch.format(self) -> Format {
  Format { least_fact: @least_fact, fact_size: @fact_size, id_size: @id_size }
}

spec fn Format.is_laid_out(
  self,
  bytes: [u8],
  starts: [u32; shard_count + 1],
  entries: [Entry],
) -> Bool {
  every shard in 0..shard_count {
    first = starts[shard] * @row_size() + shard * padding
    starts[shard + 1] == starts[shard] + in_shard(entries, shard).size
      and 0 <= first <= bytes.size
      and @shard_bytes(entries, shard).is_prefix_of(bytes[first..])
  }
}

proof fn starts_leave_room(
  format: Format,
  starts: [u32; shard_count + 1],
  firsts: [Size; 256],
  entries: [Entry],
) {
  require format.suits(entries)
  require every shard in 0..shard_count {
    starts[shard + 1] == starts[shard] + in_shard(entries, shard).size
      and firsts[shard] == starts[shard] * format.row_size() + shard * padding
  }

  claim format.has_room(firsts, entries)

  prove every shard in 0..shard_count - 1 {
    firsts[shard] + format.shard_bytes(entries, shard).size + padding == firsts[shard + 1]
  } by {
    rows_have_one_stride(format, in_shard(entries, shard))
  }
}

spec fn Format.is_ready(
  self,
  bytes: [u8],
  firsts: [Size; 256],
  shards: [u8],
  entries: [Entry],
) -> Bool {
  @suits(entries)
    and are_shards_of(shards, entries)
    and @has_room(firsts, entries)
    and every shard in 0..shard_count { firsts[shard] <= bytes.size }
}

spec fn Format.is_stored(self, bytes: [u8], firsts: [Size; 256], entries: [Entry]) -> Bool {
  every shard in 0..shard_count {
    firsts[shard] <= bytes.size
      and @shard_bytes(entries, shard).is_prefix_of(bytes[firsts[shard]..])
  }
}
