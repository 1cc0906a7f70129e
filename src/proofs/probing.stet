// Why a roster finds each id that it has, and why gathering keeps each row with its wagon.
part of roster

// Whether probing from one slot passes another before it gets to a third.
spec fn is_on_the_way(from: Int, slot: Int, to: Int) -> Bool {
  if from <= to { from <= slot < to } else { from <= slot or slot < to }
}

// Probing from this slot finds the wagon at its place, before it meets a free slot.
spec fn leads_to(slots: [u32], from: Int, wagon: Int, place: Int) -> Bool {
  0 <= from < slots.size
    and 0 <= place < slots.size
    and slots[place] == wagon + 1
    and every slot in 0..slots.size { slots[slot] != 0 or not is_on_the_way(from, slot, place) }
}

spec fn is_table_size(size: Int) -> Bool {
  opaque

  claim not result or size >= 1

  1 <= size <= 1 << 56 and size & (size - 1) == 0
}

spec fn home_of(key: IdKey, size: Int) -> Int {
  opaque
  if 1 <= size <= 1 << 56 { Int(key.scrambled() / shard_count) & (size - 1) } else { 0 }
}

// Each of the first wagons can be found from its key.
spec fn is_table(slots: [u32], keys: [IdKey], places: [Int]) -> Bool {
  is_table_size(slots.size) and places.size <= keys.size and every wagon in 0..places.size {
    leads_to(slots, home_of(keys[wagon], slots.size), wagon, places[wagon])
  }
}

proof fn mask_wraps(slot: Size, size: Size) {
  require is_table_size(size), slot < size

  claim (slot + 1) & (size - 1) == if slot + 1 == size { 0 } else { slot + 1 }
}

// Each row has its entry's fact, and the number of its entry's wagon.
spec fn are_numbered(rows: [Numbered], entries: [Entry], names: [List<u8>]) -> Bool {
  rows.size == entries.size and every i in 0..rows.size {
    rows[i].item == entries[i].fact
      and rows[i].key < names.size
      and names[rows[i].key] == entries[i].id
  }
}

proof fn numbers_stand_for_ids(rows: [Numbered], entries: [Entry], names: [List<u8>], wagon: Int) {
  require are_numbered(rows, entries, names), are_distinct(names), 0 <= wagon < names.size
  decreases rows.size

  claim groups.items_with(wagon, rows) == facts_of(names[wagon], entries)

  if rows.size > 0 {
    last = rows.size - 1
    numbers_stand_for_ids(rows[..last], entries[..last], names, wagon)
  }
}

proof fn shard_has_all_of(id: [u8], entries: [Entry]) {
  claim facts_of(id, in_shard(entries, shard_of(id))) == facts_of(id, entries)
}

spec fn has_key_at(rows: [u8], at: Int, id_size: Int, keys: [IdKey], wagon: Int) -> Bool {
  0 <= at <= at + id_size <= rows.size
    and 0 <= wagon < keys.size
    and keys[wagon] == key_of(rows[at..at + id_size])
}

proof fn numbering_joins(
  rows: [Numbered],
  more_rows: [Numbered],
  entries: [Entry],
  more_entries: [Entry],
  first_names: [List<u8>],
  names: [List<u8>],
  more_names: [List<u8>],
) {
  require are_numbered(rows, entries, names), are_numbered(more_rows, more_entries, more_names)
  require adds_only_from(entries, first_names, names),
    adds_only_from(more_entries, names, more_names)

  claim are_numbered(rows + more_rows, entries + more_entries, more_names)
  claim adds_only_from(entries + more_entries, first_names, more_names)
}
