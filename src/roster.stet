// Numbers one shard's wagons, and gathers each wagon's facts from the batches.
import hint
import ./batch { Batch, Fact, Row, ShardId, shard_count }

// A hash table of ids. A slot has a wagon's number plus one, or zero if it's free.
pub type Roster {
  slots: List<u32>,
  fingerprints: List<u64> = [],
  ids: List<u8> = [],
  id_bounds: List<Size> = [0],
}

// A sparse table seldom takes a second probe, which is a branch that can't be predicted.
const slots_per_wagon = 8

pub fn Roster.new() -> Roster { Roster { slots: List.filled(512, 0) } }

pub inline fn Roster.size(self) -> Size { @fingerprints.size }

inline fn Roster.id_bytes(self, wagon: Size) -> [u8] {
  @ids[@id_bounds[wagon]..@id_bounds[wagon + 1]]
}

pub fn Roster.id(self, wagon: Size) -> Str {
  @id_bytes(wagon).utf8() else panic("ids are checked as they're read")
}

inline fn first_slot(fingerprint: u64) -> Int { Int(batch.scramble(fingerprint) / shard_count) }

inline fn Roster.number(edit self, text: [u8], row: Row) -> u32 {
  fingerprint = batch.fingerprint(text, row)
  var slot = first_slot(fingerprint)
  loop {
    slot &= @slots.size - 1
    if @slots[slot] == 0 {
      return @enroll(slot, fingerprint, text[row.id_start..][..row.id_size])
    }

    wagon = @slots[slot] - 1
    if @fingerprints[wagon] == fingerprint {
      if row.id_size < batch.exact_below { return wagon }
      if @id_bytes(wagon) == text[row.id_start..][..row.id_size] { return wagon }
    }

    slot += 1
  }
}

fn Roster.enroll(edit self, slot: Size, fingerprint: u64, id: [u8]) -> u32 {
  hint.no_inline()
  @fingerprints.push(fingerprint)
  @ids.extend(id)
  @id_bounds.push(@ids.size)
  @slots[slot] = u32(@size())
  if @size() * slots_per_wagon > @slots.size { @grow() }
  u32(@size() - 1)
}

fn Roster.grow(edit self) {
  var slots = List.filled(4 * @slots.size, u32(0))
  for wagon, fingerprint in @fingerprints {
    var slot = first_slot(fingerprint) & (slots.size - 1)
    while slots[slot] != 0 { slot = (slot + 1) & (slots.size - 1) }
    slots[slot] = u32(wagon + 1)
  }

  @slots = slots
}

// One file's facts, by wagon. Each wagon's are in the file's order.
pub type Gathered { facts: List<Fact>, bounds: List<Size> }

pub fn Gathered.size(self) -> Size { @facts.size }

// A wagon that was numbered after these were gathered has none.
pub inline fn Gathered.of(self, wagon: Size) -> [Fact] {
  if wagon + 1 < @bounds.size { @facts[@bounds[wagon]..@bounds[wagon + 1]] } else { @facts[..0] }
}

// Numbers any wagons that are new, too.
pub simd fn Roster.gather(edit self, batches: [Batch], shard: ShardId) -> Gathered {
  row_count = batches.sum(one => one.row_count(shard))
  var wagons = List.filled(row_count, u32(0)), in_order = List<Fact>.filled(row_count, 0), done = 0
  for i, one in batches {
    if i + 2 < batches.size { batches[i + 2].prefetch(shard) }
    one.each_row(shard, (text, row) => {
      wagons[done] = @number(text, row)
      in_order[done] = row.fact
      done += 1
    })
  }

  var bounds = List<Size>.filled(@size() + 1, 0), facts = List<Fact>.filled(row_count, 0)
  for wagon in wagons { bounds[wagon] += 1 }
  for wagon in 1..bounds.size { bounds[wagon] += bounds[wagon - 1] }
  for row in reverse 0..row_count {
    edit bound = bounds[wagons[row]]
    bound -= 1
    facts[bound] = in_order[row]
  }

  Gathered { facts, bounds }
}
