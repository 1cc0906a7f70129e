// The firm's large files, kept as packed rows. They're gathered by wagon one shard at a time.
part proofs/sharding

import parallel
import ./batch { Batch, Entry, Fact, ShardId, entries_in, shard_count, shard_of }
import ./facts { Lease, day_said, inspection_said, inspections_said, repairs_said }
import ./inspections { Inspection, are_in_order, are_the_same }
import ./ordering
import ./repairs { Repair, Repairs }
import ./roster { Gathered, Roster, are_distinct, facts_of }
import ./rules { Rules, SameDay }

pub data Ledger {
  inspections: List<Batch>,
  repairs: List<Batch>,
  leases: List<Batch> = [],
  rules: Rules,
}

// One wagon's records, as claims see them.
pub spec data Wagon {
  id: List<u8>,
  inspections: List<Inspection>,
  repairs: List<Repair>,
  leases: List<Fact>,
}

// The rows of all three files.
spec fn Ledger.entries(self) -> [Entry] {
  entries_in(@inspections) + entries_in(@repairs) + entries_in(@leases)
}

// The wagon has all of the rows that have its id and no others, with its inspections in order.
spec fn Ledger.has_rows_of(self, wagon: Wagon) -> Bool {
  opaque
  (any entry in @entries() { entry.id == wagon.id })
    and is_put_in_order(
      wagon.inspections,
      facts_of(wagon.id, entries_in(@inspections)),
      wagon.repairs,
      @rules.same_day,
    )
    and wagon.repairs == repairs_said(facts_of(wagon.id, entries_in(@repairs)))
    and wagon.leases == facts_of(wagon.id, entries_in(@leases))
}

spec fn is_put_in_order(
  inspections: [Inspection],
  given: [Fact],
  repairs: [Repair],
  same_day: SameDay,
) -> Bool {
  opaque
  are_in_order(inspections, repairs, same_day)
    and are_the_same(inspections, inspections_said(given))
}

// Each wagon that's in any of the files is listed once, with its own rows.
pub spec fn Ledger.is_listed_by(self, wagons: [Wagon]) -> Bool {
  opaque
  are_distinct(wagons.map(wagon => wagon.id))
    and (every wagon in wagons { @has_rows_of(wagon) })
    and every entry in @entries() {
      any wagon in wagons { wagon.id == entry.id }
    }
}

// Some of the wagons that are in any of the files, with all of their rows.
pub type Shard {
  roster: Roster,
  inspections: Gathered,
  repairs: Gathered,
  leases: Gathered,
  pub readonly rules: Rules,
}
  claim every wagon in @wagons() {
    are_in_order(wagon.inspections, wagon.repairs, @rules.same_day)
  }

pub spec fn Shard.wagons(self) -> [Wagon] {
  range_list(0, @roster.names.size).map(wagon => Wagon {
    id: @roster.names[wagon],
    inspections: inspections_said(@inspections.members(wagon)),
    repairs: repairs_said(@repairs.members(wagon)),
    leases: @leases.members(wagon),
  })
}

pub spec fn Ledger.shards(self) -> [Shard] {
  range_list(0, shard_count).map(id => @shard(id)).filter_map(shard => shard)
}

pub spec fn Ledger.wagons(self) -> [Wagon] { @shards().flat_map(shard => shard.wagons()) }

// Returns none if the shard has no wagons.
fn Ledger.shard(self, id: ShardId) -> Shard? {
  claim @is_partly_listed_by(wagons_if_any(result), id, id + 1)
  claim if result is some(shard) { shard.rules == @rules }

  var roster = Roster.new()
  var inspections = roster.gather(@inspections, id)
  spec inspected = roster.names
  repairs = roster.gather(@repairs, id)
  spec repaired = roster.names
  leases = roster.gather(@leases, id)
  put_each_in_order(edit inspections, repairs, @rules.same_day)

  // A wagon that's first seen in a later file has no rows in an earlier one.
  prove every wagon, name in roster.names {
    is_put_in_order(
      inspections_said(inspections.members(wagon)),
      facts_of(name, entries_in(@inspections)),
      repairs_said(repairs.members(wagon)),
      @rules.same_day,
    )
  } by {
    if wagon >= inspected.size { has_no_rows(name, inspected, entries_in(@inspections)) }
  }

  prove every wagon, name in roster.names {
    repairs.members(wagon) == facts_of(name, entries_in(@repairs))
  } by {
    if wagon >= repaired.size { has_no_rows(name, repaired, entries_in(@repairs)) }
  }

  prove every name in roster.names {
    any entry in @entries() { entry.id == name }
  }

  prove every entry in @entries() { shard_of(entry.id) != id or roster.names.has(entry.id) }
  shard = Shard { roster, inspections, repairs, leases, rules: @rules }
  prove shard.wagons().map(wagon => wagon.id) == shard.roster.names
  prove every wagon in shard.wagons() { @has_rows_of(wagon) }
  if shard.wagon_count() > 0 { shard } else { none }
}

inline fn put_each_in_order(edit inspections: Gathered, repairs: Gathered, same_day: SameDay) {
  claim inspections.count() == (old inspections).count()
  claim every wagon in 0..inspections.count() {
    is_put_in_order(
      inspections_said(inspections.members(wagon)),
      (old inspections).members(wagon),
      repairs_said(repairs.members(wagon)),
      same_day,
    )
  }

  for next in 0..inspections.count() {
    invariant every wagon in 0..next {
      is_put_in_order(
        inspections_said(inspections.members(wagon)),
        (old inspections).members(wagon),
        repairs_said(repairs.members(wagon)),
        same_day,
      )
    }

    invariant every wagon in next..inspections.count() {
      inspections.members(wagon) == (old inspections).members(wagon)
    }

    put_facts_in_order(edit inspections.of(next), repairs.of(next), same_day)
  }
}

inline fn put_facts_in_order(edit inspections: [Fact], repairs: [Fact], same_day: SameDay) {
  claim is_put_in_order(
    inspections_said(inspections),
    old inspections,
    repairs_said(repairs),
    same_day,
  )

  if have_rising_days(inspections) { return }

  var unpacked = inspections.map(fact => facts.to_inspection(fact))
  prove unpacked == inspections_said(inspections)
  mended = Repairs.new(repairs.map(fact => facts.to_repair(fact)))
  ordering.put_in_order(edit unpacked, mended, same_day)
  proof ordering.order_holds_for_shuffled_repairs(
    unpacked,
    mended.by_day,
    repairs_said(repairs),
    same_day,
  )
  prove every one in unpacked { one.line == 0 }
  for i, inspection in unpacked { inspections[i] = facts.of_inspection(inspection) }
  prove unpacked == inspections_said(inspections)
}

// Most wagons' inspections come like this, with nothing to sort or to mark.
inline fn have_rising_days(inspections: [Fact]) -> Bool {
  claim if result {
    every i in 0..inspections.size {
      not inspection_said(inspections[i]).is_contradicted
        and every j in 0..i { day_said(inspections[j]) < day_said(inspections[i]) }
    }
  }

  var last_day = Int.min_value()
  for fact in inspections {
    if facts.day_in(fact) <= last_day or facts.is_marked(fact) { return false }
    last_day = facts.day_in(fact)
  }

  true
}

// Sums up each shard that has any wagons, on all cores.
pub fn Ledger.map_shards<T: Owned>(self, sum_up: pure fn(Shard) -> T) -> List<T> {
  claim @is_listed_by(@wagons())
  claim result.size == @shards().size
  claim every i, shard in @shards() { identical(result[i], sum_up(shard)) }

  sums = parallel.filled_by(shard_count, id => @shard(id).map(shard => sum_up(shard)))
  spec shards = range_list(0, shard_count).map(id => @shard(id))
  proof shards_list_every_wagon(self, shards)

  var found = List<T>()
  for id, sum in take sums {
    invariant found.size == shards[..id].filter_map(shard => shard).size
    invariant every i, shard in shards[..id].filter_map(shard => shard) {
      identical(found[i], sum_up(shard))
    }

    prove identical(shards[..id + 1], shards[..id] + [shards[id]])
    if take sum is some(one) { found.push(one) }
  }

  found
}

pub fn has_repeated_wagon(leases: [Batch]) -> Bool {
  parallel
    .filled_by(shard_count, id => {
      var roster = Roster.new()
      row_count = roster.gather(leases, id).items.size
      row_count > roster.size()
    })
    .has(true)
}

pub fn Shard.wagon_count(self) -> Size {
  claim result == @wagons().size

  @roster.size()
}

pub fn Shard.inspection_count(self) -> Size { @inspections.items.size }

pub fn Shard.id(self, wagon: Size) -> Str { @roster.id(wagon) }

pub inline fn Shard.lease(self, wagon: Size) -> Lease? {
  own = @leases.of(wagon)
  if own.size > 1 { panic("both readers refuse a second lease") }
  facts.to_lease(try own.first())
}

// Passes each wagon's number, its inspections in order of date, and its repairs.
pub inline fn Shard.each_wagon(self, visit: fn(Int, [Fact], Repairs)) {
  var repairs = Repairs.new([])
  for wagon in 0..@wagon_count() {
    repairs.unpack(@repairs.of(wagon))
    visit(wagon, @inspections.of(wagon), repairs)
  }
}

// The wagons that have repairs but no inspections.
pub fn Shard.strays(self) -> List<Text> {
  var ids = List<Text>()
  for wagon in 0..@wagon_count() {
    if @inspections.of(wagon).is_empty() and not @repairs.of(wagon).is_empty() {
      ids.push(@id(wagon))
    }
  }

  ids
}
