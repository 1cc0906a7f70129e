// Numbers one shard's wagons, and gathers each wagon's facts from the batches.
import ./batch {
  Batch, Fact, FactSize, IdKey, KeyMaker, ShardId, ShortSize, longest_exact_id, shard_count,
}

// A hash table of ids. A slot has a wagon's number plus one, or zero if it's free.
pub type Roster {
  slots: List<u32>,
  keys: List<IdKey> = [],
  ids: List<u8> = [],
  id_bounds: List<Size> = [0],
}

// A sparse table seldom takes a second probe, which is a branch that can't be predicted.
const slots_per_wagon = 8

pub fn Roster.new() -> Roster { Roster { slots: List.filled(512, 0) } }

pub inline fn Roster.size(self) -> Size { @keys.size }

inline fn Roster.id_bytes(self, wagon: Size) -> [u8] {
  @ids[@id_bounds[wagon]..@id_bounds[wagon + 1]]
}

pub fn Roster.id(self, wagon: Size) -> Str {
  @id_bytes(wagon).utf8() else panic("ids are checked as they're read")
}

inline fn first_slot(key: IdKey, slots: [u32]) -> Int {
  Int(key.scrambled() / shard_count) & (slots.size - 1)
}

inline fn Roster.number(edit self, key: IdKey, id: [u8]) -> u32 {
  var slot = first_slot(key, @slots)
  while @slots[slot] != 0 {
    wagon = @slots[slot] - 1
    if @keys[wagon] == key and (id.size <= longest_exact_id or @id_bytes(wagon) == id) {
      return wagon
    }

    slot = (slot + 1) & (@slots.size - 1)
  }

  @keys.push(key)
  @ids.extend(id)
  @id_bounds.push(@ids.size)
  @slots[slot] = u32(@size())
  if @size() * slots_per_wagon > @slots.size { @grow() }
  u32(@size() - 1)
}

fn Roster.grow(edit self) {
  var slots = List.filled(4 * @slots.size, u32(0))
  for wagon, key in @keys {
    var slot = first_slot(key, slots)
    while slots[slot] != 0 { slot = (slot + 1) & (slots.size - 1) }
    slots[slot] = u32(wagon + 1)
  }

  @slots = slots
}

// Numbers rows that have short ids until one's wagon is new, and returns how many that was. With no
// call in it, this loop keeps to registers.
simd fn number_known(
  slots: [u32],
  keys: [IdKey],
  rows: [u8],
  fact_size: FactSize,
  id_size: ShortSize,
  edit wagons: [u32],
) -> Size {
  maker = KeyMaker.new(id_size)
  var at: Size = fact_size
  for i in 0..wagons.size {
    key = maker.exact_key(rows[at..at + longest_exact_id])
    var slot = first_slot(key, slots)
    loop {
      if slots[slot] == 0 { return i }
      if keys[slots[slot] - 1] == key { break }
      slot = (slot + 1) & (slots.size - 1)
    }

    wagons[i] = slots[slot] - 1
    at += fact_size + id_size
  }

  wagons.size
}

inline fn Roster.unpack(edit self, one: Batch, rows: [u8], edit wagons: [u32], edit facts: [Fact]) {
  row_size = one.fact_size + one.id_size
  least = one.least_fact
  mask = batch.fact_mask(one.fact_size)
  for i, edit fact in facts { fact = least + (rows.load_le64(i * row_size) & mask) }

  maker = KeyMaker.new(one.id_size)
  var done: Size = 0
  while done < wagons.size {
    known = @size()
    at = done * row_size + one.fact_size
    wagons[done] = @number(maker.key(rows, at), rows[at..at + one.id_size])
    done += 1
    if @size() == known and one.id_size <= longest_exact_id {
      done += number_known(
        @slots,
        @keys,
        rows[done * row_size..],
        one.fact_size,
        one.id_size,
        edit wagons[done..],
      )
    }
  }
}

// One file's facts, by wagon. Each wagon's are in the file's order.
pub type Gathered { facts: List<Fact>, bounds: List<Size> }

pub fn Gathered.size(self) -> Size { @facts.size }

// A wagon that was numbered after these were gathered has none.
pub inline fn Gathered.of(self, wagon: Size) -> edit [Fact] {
  if wagon + 1 < @bounds.size { @facts[@bounds[wagon]..@bounds[wagon + 1]] } else { @facts[..0] }
}

// Numbers any wagons that are new, too.
pub simd fn Roster.gather(edit self, batches: [Batch], shard: ShardId) -> Gathered {
  row_count = batches.sum(one => one.row_count(shard))
  var wagons = List.filled(row_count, u32(0)), in_order = List<Fact>.filled(row_count, 0), done = 0
  for i, one in batches {
    // A shard's part of a batch is too short for the processor to notice that it's read in order.
    if batches.get(i + 2) is some(later) {
      ahead = later.rows_from(shard)
      for at in 0..later.row_count(shard) * (later.fact_size + later.id_size) + 64 by 64 {
        ahead.prefetch(at)
      }
    }

    end = done + one.row_count(shard)
    @unpack(one, one.rows_from(shard), edit wagons[done..end], edit in_order[done..end])
    done = end
  }

  var bounds = List<Size>.filled(@size() + 1, 0), facts = List<Fact>.filled(row_count, 0)
  for wagon in wagons { bounds[wagon] += 1 }
  for wagon in 1..bounds.size { bounds[wagon] += bounds[wagon - 1] }
  for row in reverse 0..row_count {
    edit bound = bounds[wagons[row]]
    bound -= 1
    facts[bound] = in_order[row]
  }

  Gathered { facts, bounds }
}
