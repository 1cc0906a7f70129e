// The firm's large files, kept as packed rows. They're gathered by wagon one shard at a time.
import parallel
import ./batch { Batch, Fact, ShardId, shard_count }
import ./facts { Lease, day_said, inspection_said, inspections_said }
import ./records { Repairs }
import ./roster { Gathered, Roster }

pub data Ledger { inspections: List<Batch>, repairs: List<Batch>, leases: List<Batch> = [] }

// Some of the wagons that are in any of the files, with all of their rows.
pub type Shard { roster: Roster, inspections: Gathered, repairs: Gathered, leases: Gathered }

fn Ledger.shard(self, id: ShardId) -> Shard {
  var roster = Roster.new()
  var inspections = roster.gather(@inspections, id)
  for wagon in 0..roster.size() { put_in_order(edit inspections.of(wagon)) }
  repairs = roster.gather(@repairs, id)
  leases = roster.gather(@leases, id)
  Shard { roster, inspections, repairs, leases }
}

inline fn put_in_order(edit inspections: [Fact]) {
  claim records.are_in_order(inspections_said(inspections))
  claim records.are_the_same(inspections_said(inspections), inspections_said(old inspections))

  if have_rising_days(inspections) { return }

  var unpacked = inspections.map(fact => facts.to_inspection(fact))
  prove unpacked == inspections_said(inspections)
  records.put_in_order(edit unpacked)
  prove every one in unpacked { one.line == 0 }
  for i, inspection in unpacked { inspections[i] = facts.of_inspection(inspection) }
  prove unpacked == inspections_said(inspections)
}

// Most wagons' inspections come like this, with nothing to sort or to mark.
inline fn have_rising_days(inspections: [Fact]) -> Bool {
  claim if result { records.are_in_order(inspections_said(inspections)) }

  var last_day = Int.min_value()
  for at, fact in inspections {
    invariant every i in 0..at {
      day_said(inspections[i]) <= last_day and not inspection_said(inspections[i]).is_contradicted
    }

    invariant every i in 0..at {
      every j in 0..i { day_said(inspections[j]) < day_said(inspections[i]) }
    }

    if facts.day_in(fact) <= last_day or facts.is_marked(fact) { return false }
    last_day = facts.day_in(fact)
  }

  true
}

// Sums up each shard that has any wagons, on all cores.
pub fn Ledger.map_shards<T: Owned>(self, sum_up: pure fn(Shard) -> T) -> List<T> {
  var sums = parallel.filled_by(shard_count, id => {
    shard = @shard(id)
    if shard.wagon_count() > 0 { some(sum_up(shard)) } else { none }
  })

  var found = List<T>()
  for edit sum in sums {
    if sum.take() is some(one) { found.push(one) }
  }

  found
}

pub fn has_repeated_wagon(leases: [Batch]) -> Bool {
  parallel
    .filled_by(shard_count, id => {
      var roster = Roster.new()
      row_count = roster.gather(leases, id).items.size
      row_count > roster.size()
    })
    .has(true)
}

pub fn Shard.wagon_count(self) -> Size { @roster.size() }

pub fn Shard.inspection_count(self) -> Size { @inspections.items.size }

pub fn Shard.id(self, wagon: Size) -> Str { @roster.id(wagon) }

pub inline fn Shard.lease(self, wagon: Size) -> Lease? {
  facts.to_lease(try @leases.of(wagon).first())
}

// Passes each wagon's number, its inspections in order of date, and its repairs.
pub inline fn Shard.each_wagon(self, visit: fn(Size, [Fact], Repairs)) {
  var repairs = Repairs.new([])
  for wagon in 0..@wagon_count() {
    repairs.unpack(@repairs.of(wagon))
    visit(wagon, @inspections.of(wagon), repairs)
  }
}

// The wagons that have repairs but no inspections.
pub fn Shard.strays(self) -> List<Text> {
  var ids = List<Text>()
  for wagon in 0..@wagon_count() {
    if @inspections.of(wagon).is_empty() and not @repairs.of(wagon).is_empty() {
      ids.push(@id(wagon))
    }
  }

  ids
}
