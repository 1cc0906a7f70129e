// Numbers one shard's wagons, and gathers each wagon's facts from the batches.
part proofs/probing

import ./batch {
  Batch, Entry, Fact, FactSize, IdKey, KeyMaker, ShardId, ShortSize, can_be_id, entries_in,
  in_shard, key_of, longest_exact_id, shard_count, shard_of,
}
import ./groups { Groups, Keyed }

pub spec fn are_distinct(names: [List<u8>]) -> Bool {
  every j in 0..names.size {
    every i in 0..j { names[i] != names[j] }
  }
}

// The facts in one wagon's rows, in their order.
pub spec fn facts_of(id: [u8], entries: [Entry]) -> [Fact] {
  entries.filter(entry => entry.id == id).map(entry => entry.fact)
}

// A hash table of ids. A slot has a wagon's number plus one, or zero if it's free.
pub type Roster {
  slots: List<u32>,
  keys: List<IdKey> = [],
  ids: List<u8> = [],
  id_bounds: List<Size> = [0],
  pub readonly names: ProofOnly<List<List<u8>>> = proof_only([]),  // Each wagon's id.
  places: ProofOnly<List<Int>> = proof_only([]),                   // Each wagon's slot.
}
  // No wagon has two numbers.
  claim are_distinct(@names)
  claim @keys.size == @names.size
    and @places.size == @names.size
    and @id_bounds.size == @names.size + 1
    and @id_bounds[@names.size] == @ids.size
    and every wagon in 0..@names.size {
      can_be_id(@names[wagon])
        and @keys[wagon] == key_of(@names[wagon])
        and @id_bounds[wagon] <= @id_bounds[wagon + 1] <= @ids.size
        and @ids[@id_bounds[wagon]..@id_bounds[wagon + 1]] == @names[wagon]
    }
  claim is_table(@slots, @keys, @places)

// A sparse table seldom takes a second probe, which is a branch that can't be predicted.
const slots_per_wagon = 8

pub fn Roster.new() -> Roster {
  claim result.names.is_empty()

  Roster { slots: List.filled(512, 0) }
}

pub inline fn Roster.size(self) -> Size {
  claim result == @names.size

  @keys.size
}

inline fn Roster.id_bytes(self, wagon: Size) -> [u8] {
  claim wagon < @names.size and result == @names[wagon]

  @ids[@id_bounds[wagon]..@id_bounds[wagon + 1]]
}

pub fn Roster.id(self, wagon: Size) -> Str {
  claim wagon < @names.size and result.bytes == @names[wagon]

  @id_bytes(wagon).utf8() else panic("ids are checked as they're read")
}

inline fn first_slot(key: IdKey, slots: [u32]) -> Int {
  claim if slots.size >= 1 {
    result == home_of(key, slots.size) and 0 <= result < slots.size
  }

  Int(key.scrambled() / shard_count) & (slots.size - 1)
}

inline fn Roster.number(edit self, key: IdKey, id: [u8]) -> u32 {
  proved require can_be_id(id), key == key_of(id)

  claim result < @names.size and @names[result] == id
  claim @names == old @names or @names == old @names + [id]

  var slot = first_slot(key, @slots)
  while @slots[slot] != 0 {
    invariant every passed in 0..@slots.size {
      @slots[passed] != 0 or not is_on_the_way(home_of(key, @slots.size), passed, slot)
    }

    // If the id has a number, its slot is still ahead. So a free slot shows that it has none.
    invariant every known in 0..@names.size {
      @names[known] != id or leads_to(@slots, slot, known, @places[known])
    }

    wagon = @slots[slot] - 1
    if @keys[wagon] == key and (id.size <= longest_exact_id or @id_bytes(wagon) == id) {
      if id.size <= longest_exact_id {
        proof batch.short_key_is_unique(id, @names[wagon])
      }

      return wagon
    }

    proof mask_wraps(slot, @slots.size)
    slot = (slot + 1) & (@slots.size - 1)
  }

  @slots[slot] = u32(@keys.size + 1)
  @keys.push(key)
  @ids.extend(id)
  @id_bounds.push(@ids.size)
  @names = proof_only(@names + [id])
  @places = proof_only(@places + [slot])
  if @size() * slots_per_wagon > @slots.size { @grow() }
  u32(@size() - 1)
}

fn Roster.grow(edit self) {
  claim @names == old @names

  var slots = List.filled(4 * @slots.size, u32(0))
  spec var places: List<Int> = []
  for wagon, key in @keys {
    // Filling a free slot can't cut off a wagon that's in the table already.
    invariant places.size == wagon and is_table(slots, @keys, places)

    var slot = first_slot(key, slots)
    while slots[slot] != 0 {
      invariant every passed in 0..slots.size {
        slots[passed] != 0 or not is_on_the_way(home_of(key, slots.size), passed, slot)
      }

      proof mask_wraps(slot, slots.size)
      slot = (slot + 1) & (slots.size - 1)
    }

    slots[slot] = u32(wagon + 1)
    spec places = places + [slot]
  }

  @slots = slots
  @places = proof_only(places)
}

// A row's fact, and its wagon's number.
type Numbered = Keyed<Fact>

// Numbers rows that have short ids until one's wagon is new, and returns how many that was. With no
// call in it, this loop keeps to registers.
simd fn number_known(
  slots: [u32],
  keys: [IdKey],
  rows: [u8],
  fact_size: FactSize,
  id_size: ShortSize,
  edit numbered: [Numbered],
) -> Size {
  claim result <= numbered.size
  claim every i in 0..numbered.size { numbered[i].item == (old numbered)[i].item }
  claim every i in 0..result {
    has_key_at(rows, i * (fact_size + id_size) + fact_size, id_size, keys, numbered[i].key)
  }

  maker = KeyMaker.new(id_size)
  var at: Size = fact_size
  for i in 0..numbered.size {
    invariant at == i * (fact_size + id_size) + fact_size

    key = maker.exact_key(rows[at..at + longest_exact_id])
    var slot = first_slot(key, slots)
    loop {
      if slots[slot] == 0 { return i }
      if keys[slots[slot] - 1] == key { break }
      slot = (slot + 1) & (slots.size - 1)
    }

    numbered[i].key = slots[slot] - 1
    at += fact_size + id_size
  }

  numbered.size
}

inline fn Roster.unpack(edit self, one: Batch, shard: ShardId, edit numbered: [Numbered]) {
  spec entries = in_shard(one.entries, shard)
  proved require numbered.size == entries.size

  claim are_numbered(numbered, entries, @names)
  claim adds_only_from(entries, old @names, @names)

  rows = one.rows_from(shard)
  row_size = one.fact_size + one.id_size
  least = one.least_fact
  mask = batch.fact_mask(one.fact_size)
  for i in 0..numbered.size {
    invariant every j in 0..i { numbered[j].item == entries[j].fact }

    numbered[i].item = least + (rows.load_le64(i * row_size) & mask)
  }

  prove every entry in entries { can_be_id(entry.id) }
  maker = KeyMaker.new(one.id_size)
  var done: Size = 0
  while done < numbered.size {
    invariant done <= numbered.size and adds_only_from(entries, old @names, @names)
    invariant every j in 0..done {
      numbered[j].key < @names.size and @names[numbered[j].key] == entries[j].id
    }

    known = @size()
    at = done * row_size + one.fact_size
    prove one.is_at(rows, done * row_size, entries[done])
    numbered[done].key = @number(maker.key(rows, at), rows[at..at + one.id_size])
    done += 1
    if @size() == known and one.id_size <= longest_exact_id {
      rest = rows[done * row_size..]
      count = number_known(@slots, @keys, rest, one.fact_size, one.id_size, edit numbered[done..])
      prove every j in done..done + count {
        numbered[j].key < @names.size and @names[numbered[j].key] == entries[j].id
      } by {
        start = (j - done) * row_size + one.fact_size
        prove has_key_at(rest, start, one.id_size, @keys, numbered[done..][j - done].key)
        prove one.is_at(rows, j * row_size, entries[j])
        prove done * row_size + start == j * row_size + one.fact_size
        prove rest[start..start + one.id_size] == entries[j].id
        batch.short_key_is_unique(entries[j].id, @names[numbered[j].key])
      }

      done += count
    }
  }
}

// The old wagons keep their numbers, and each new one has one of these rows.
pub spec fn adds_only_from(entries: [Entry], before: [List<u8>], after: [List<u8>]) -> Bool {
  before.is_prefix_of(after) and every wagon in before.size..after.size {
    any entry in entries { entry.id == after[wagon] }
  }
}

// One file's facts, by wagon. A wagon that was numbered after these were gathered has none.
pub type Gathered = Groups<Fact>

// Numbers any wagons that are new, too.
pub simd fn Roster.gather(edit self, batches: [Batch], shard: ShardId) -> Gathered {
  spec entries = in_shard(entries_in(batches), shard)
  proved require every name in @names { shard_of(name) == shard }

  claim adds_only_from(entries, old @names, @names)
  claim every name in @names { shard_of(name) == shard }
  claim result.count() == @names.size and result.items.size == entries.size

  // Each of the shard's rows has a wagon, and each wagon gets its own rows and no others.
  claim every entry in entries { @names.has(entry.id) }
  claim every wagon, name in @names { result.members(wagon) == facts_of(name, entries_in(batches)) }

  row_count = batches.sum(one => one.row_count(shard))
  var numbered = List.filled(row_count, Keyed { key: 0, item: Fact(0) }), done = 0
  for i, one in batches {
    invariant 0 <= done <= numbered.size
      and are_numbered(numbered[..done], in_shard(entries_in(batches[..i]), shard), @names)

    // A shard's part of a batch is too short for the processor to notice that it's read in order.
    if batches.get(i + 2) is some(later) {
      ahead = later.rows_from(shard)
      for at in 0..later.row_count(shard) * (later.fact_size + later.id_size) + 64 by 64 {
        ahead.prefetch(at)
      }
    }

    end = done + one.row_count(shard)
    spec earlier = numbered[..done]
    spec names = @names
    @unpack(one, shard, edit numbered[done..end])
    proof numbering_joins(
      earlier,
      numbered[done..end],
      in_shard(entries_in(batches[..i]), shard),
      in_shard(one.entries, shard),
      old @names,
      names,
      @names,
    )
    done = end
  }

  prove every name in @names { shard_of(name) == shard }
  prove every wagon, name in @names {
    groups.items_with(wagon, numbered[..done]) == facts_of(name, entries_in(batches))
  } by {
    numbers_stand_for_ids(numbered[..done], entries, @names, wagon)
    shard_has_all_of(name, entries_in(batches))
  }

  Groups.new(numbered[..done], @size(), Fact(0))
}
