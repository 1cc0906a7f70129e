// Why the shards have each of the ledger's wagons once.
part of ledger

// The same as `is_listed_by`, for the shards from `first` to just before `end`.
spec fn Ledger.is_partly_listed_by(self, wagons: [Wagon], first: Int, end: Int) -> Bool {
  are_distinct(wagons.map(wagon => wagon.id))
    and (every wagon in wagons { first <= shard_of(wagon.id) < end and @has_rows_of(wagon) })
    and every entry in @entries() {
      not (first <= shard_of(entry.id) < end) or any wagon in wagons { wagon.id == entry.id }
    }
}

spec fn wagons_in(shards: [Shard?]) -> [Wagon] {
  shards.filter_map(shard => shard).flat_map(shard => shard.wagons())
}

spec fn wagons_if_any(shard: Shard?) -> [Wagon] {
  if shard is some(found) { found.wagons() } else { [] }
}

proof fn shards_list_every_wagon(ledger: Ledger, shards: [Shard?]) {
  require every id, shard in shards { ledger.is_partly_listed_by(wagons_if_any(shard), id, id + 1) }
  decreases shards.size

  claim ledger.is_partly_listed_by(wagons_in(shards), 0, shards.size)

  if shards.size > 0 {
    last = shards.size - 1
    shards_list_every_wagon(ledger, shards[..last])
    listings_join(ledger, wagons_in(shards[..last]), wagons_if_any(shards[last]), last)
  }
}

proof fn listings_join(ledger: Ledger, earlier: [Wagon], more: [Wagon], id: Int) {
  require id >= 0,
    ledger.is_partly_listed_by(earlier, 0, id),
    ledger.is_partly_listed_by(more, id, id + 1)

  claim ledger.is_partly_listed_by(earlier + more, 0, id + 1)
}

proof fn has_no_rows(id: [u8], names: [List<u8>], entries: [Entry]) {
  require not names.has(id),
    every entry in batch.in_shard(entries, shard_of(id)) { names.has(entry.id) }

  claim facts_of(id, entries).is_empty()
}
