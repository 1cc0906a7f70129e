// The firm's large files, kept as packed rows. They're gathered by wagon one shard at a time.
import parallel
import ./batch { Batch, Fact, ShardId, shard_count }
import ./facts { Lease }
import ./records { Repairs }
import ./roster { Gathered, Roster }

pub data Ledger { inspections: List<Batch>, repairs: List<Batch>, leases: List<Batch> = [] }

// Some of the wagons that are in any of the files, with all of their rows.
pub type Shard { roster: Roster, inspections: Gathered, repairs: Gathered, leases: Gathered }

fn Ledger.shard(self, id: ShardId) -> Shard {
  var roster = Roster.new()
  var inspections = roster.gather(@inspections, id)
  for wagon in 0..roster.size() { put_in_order(edit inspections.of(wagon)) }
  repairs = roster.gather(@repairs, id)
  leases = roster.gather(@leases, id)
  Shard { roster, inspections, repairs, leases }
}

inline fn put_in_order(edit inspections: [Fact]) {
  if every i in 1..inspections.size {
    facts.day_in(inspections[i - 1]) < facts.day_in(inspections[i])
  } {
    return
  }

  var unpacked = inspections.map(fact => facts.to_inspection(fact))
  records.put_in_order(edit unpacked)
  for i, inspection in unpacked { inspections[i] = facts.of_inspection(inspection) }
}

// Sums up each shard that has any wagons, on all cores.
pub fn Ledger.map_shards<T: Owned>(self, sum_up: pure fn(Shard) -> T) -> List<T> {
  var sums = parallel.filled_by(shard_count, id => {
    shard = @shard(id)
    if shard.wagon_count() > 0 { some(sum_up(shard)) } else { none }
  })

  var found = List<T>()
  for edit sum in sums {
    if sum.take() is some(one) { found.push(one) }
  }

  found
}

pub fn has_repeated_wagon(leases: [Batch]) -> Bool {
  parallel
    .filled_by(shard_count, id => {
      var roster = Roster.new()
      row_count = roster.gather(leases, id).size()
      row_count > roster.size()
    })
    .has(true)
}

pub fn Shard.wagon_count(self) -> Size { @roster.size() }

pub fn Shard.inspection_count(self) -> Size { @inspections.size() }

pub fn Shard.id(self, wagon: Size) -> Str { @roster.id(wagon) }

pub inline fn Shard.lease(self, wagon: Size) -> Lease? {
  facts.to_lease(try @leases.of(wagon).first())
}

// Passes each wagon's number, its inspections in order of date, and its repairs.
pub inline fn Shard.each_wagon(self, visit: fn(Size, [Fact], Repairs)) {
  var repairs = Repairs.new([])
  for wagon in 0..@wagon_count() {
    repairs.unpack(@repairs.of(wagon))
    visit(wagon, @inspections.of(wagon), repairs)
  }
}

// The wagons that have repairs but no inspections.
pub fn Shard.strays(self) -> List<Text> {
  var ids = List<Text>()
  for wagon in 0..@wagon_count() {
    if @inspections.of(wagon).is_empty() and not @repairs.of(wagon).is_empty() {
      ids.push(@id(wagon))
    }
  }

  ids
}
