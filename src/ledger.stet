// The firm's large files, kept as packed rows. Histories are unpacked one wagon at a time, so a
// fleet's are never all in memory.
import parallel
import time { DayNumber }
import ./batch { Batch, ShardId, shard_count }
import ./facts { Lease }
import ./records { History }
import ./roster { Gathered, Roster }

pub data Ledger { inspections: List<Batch>, repairs: List<Batch>, leases: List<Batch> = [] }

// Some of the wagons that are in any of the files, with all of their rows.
pub type Shard { roster: Roster, inspections: Gathered, repairs: Gathered, leases: Gathered }

fn Ledger.shard(self, id: ShardId) -> Shard {
  var roster = Roster.new()
  inspections = roster.gather(@inspections, id)
  repairs = roster.gather(@repairs, id)
  leases = roster.gather(@leases, id)
  Shard { roster, inspections, repairs, leases }
}

// Sums up each shard that has any wagons, on all cores.
pub fn Ledger.map_shards<T: Owned>(self, sum_up: pure fn(Shard) -> T) -> List<T> {
  var sums = parallel.filled_by(shard_count, id => {
    shard = @shard(id)
    if shard.wagon_count() > 0 { some(sum_up(shard)) } else { none }
  })

  var found = List<T>()
  for edit sum in sums {
    if sum.take() is some(one) { found.push(one) }
  }

  found
}

pub fn has_repeated_wagon(leases: [Batch]) -> Bool {
  parallel
    .filled_by(shard_count, id => {
      var roster = Roster.new()
      row_count = roster.gather(leases, id).size()
      row_count > roster.size()
    })
    .has(true)
}

pub fn Shard.wagon_count(self) -> Size { @roster.size() }

pub fn Shard.inspection_count(self) -> Size { @inspections.size() }

pub fn Shard.id(self, wagon: Size) -> Str { @roster.id(wagon) }

pub inline fn Shard.lease(self, wagon: Size) -> Lease? {
  facts.to_lease(try @leases.of(wagon).first())
}

// The histories have no ids or lines, which only the list of pairs needs.
pub inline fn Shard.each_history(self, visit: fn(Size, History)) {
  var history = History.new("", [], [])
  for wagon in 0..@wagon_count() {
    history.unpack(@inspections.of(wagon), @repairs.of(wagon))
    visit(wagon, history)
  }
}

// The wagons that have repairs but no inspections.
pub fn Shard.strays(self) -> List<Text> {
  var ids = List<Text>()
  for wagon in 0..@wagon_count() {
    if @inspections.of(wagon).is_empty() and not @repairs.of(wagon).is_empty() {
      ids.push(@id(wagon))
    }
  }

  ids
}
