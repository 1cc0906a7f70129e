import ./batch { Row }

fn batches_of(rows: [(Text, Fact)]) -> List<Batch> {
  var text = List<u8>(), placed = List<Row>()
  for (id, fact) in rows {
    placed.push(Row { fact, id_start: text.size, id_size: id.size })
    text.extend(id)
  }

  text.grow_by(batch.padding, 7)
  batch.batches_of(text, placed)
}

fn expect_to_gather(rows: [(Text, Fact)]) {
  var plain = Map<Text, List<Fact>>(), found = Map<Text, List<Fact>>()
  for (id, fact) in rows { plain.get_or_insert(id, []).push(fact) }

  batches = rows.chunks(1 + rows.size / 4).map(some_rows => batches_of(some_rows)).flatten()
  for shard in 0..shard_count {
    var roster = Roster.new()
    facts = roster.gather(batches, shard)
    for wagon in 0..roster.size() { found[roster.id(wagon)] = copy facts.of(wagon) }
  }

  expect found == plain
}

test "each wagon gets its own facts in order, whatever its id" (rows: List<(u8, Text, u32)>) {
  named = rows.map(((size, end, fact)) => ("w".repeat(size % 70) + end, u64(fact) << 2))
  expect_to_gather(named + named.reversed())
}

test "the table grows" {
  expect_to_gather(List.filled_by(20_000, i => ("{i % 10_000 * 9973}", u64(i))))
}

test "ids that differ only in zeros or in one high bit are kept apart" {
  ids = ["a", "a\u{0}", "abcdefg", "abcdefg\u{0}", "abcdefg\u{0}\u{0}", "abcdef\u{e9}", "abcdefC)"]
  expect_to_gather(List.filled_by(ids.size, i => ("{ids[i]}", u64(i))))
}
