// What the records say of one shard's wagons when a forecast starts.
import time { Date, DayNumber, YearMonth }
import ./batch { Fact }
import ./condition { Scale }
import ./facts { day_in }
import ./gaps { Gaps }
import ./ledger { Ledger, Shard, Wagon }
import ./repairs { Repairs }
import ./trails { Trail, has_full_inspection }

// `months` is how many months of the forecast a wagon is in, counting the one in which it leaves.
// This wagon was in a known state, this many days before the start, and has no later record.
pub data Sighting { months: u32, days: u32, state: u16 }

pub fn Sighting.trail(self, start_day: Int, scale: Scale) -> Trail {
  trails.of_one_inspection(start_day - @days, scale.condition(@state))
}

pub data Trailed { months: u32, trail: Trail }

// This leased wagon has had no inspection of all three parts before the forecast starts.
pub data Uninspected { wagon: Text, lease_rank: Size }

// Each wagon on lease is in one of the first three lists.
pub data Census {
  sightings: List<Sighting> = [],  // In order of their months.
  trailed: List<Trailed> = [],
  uninspected: List<Uninspected> = [],
  gaps: Gaps,
  dates: Dates = Dates {},
  wagon_count: Int,  // Whether they're on lease or not.
  strays: List<Text>,
}

// What the dates show of all wagons, whether they're on lease or not.
pub data Dates {
  // Those of the last rows before the start.
  latest_inspection: DayNumber? = none,
  latest_repair: DayNumber? = none,
  // It has an inspection's date, and may be before or after it.
  has_unordered_repair: Bool = false,
}

// How many months of a forecast a wagon is on lease for, counting the one in which its lease ends.
pub spec fn months_on_lease(wagon: Wagon, start: YearMonth) -> Int {
  opaque

  claim 0 <= result <= 12 * 10_000

  lease = wagon.leases.first() else return 0
  end = Date.from_day_number(facts.lease_end_said(lease))
  max((end.year - start.year) * 12 + end.month - start.month + 1, 0)
}

// It's on lease, but no inspection before the start graded all three parts.
pub spec fn is_unknown(wagon: Wagon, start: YearMonth) -> Bool {
  opaque
  months_on_lease(wagon, start) > 0
    and not has_full_inspection(wagon.inspections, start.first_day().day_number())
}

// How many wagons whose condition is known are in this many months of the forecast.
pub spec fn Census.staying(self, months: Int) -> Int {
  @sightings.count(one => one.months == months) + @trailed.count(one => one.months == months)
}

// How many of the wagons are on lease for just this many months.
pub spec fn leased_for(months: Int, wagons: [Wagon], start: YearMonth) -> Int {
  wagons.count(wagon => months > 0 and months_on_lease(wagon, start) == months)
}

spec fn Census.accounts_for(self, wagons: [Wagon], start: YearMonth) -> Bool {
  @uninspected.size == wagons.count(wagon => is_unknown(wagon, start))
    and (@uninspected.size > 0
      or every months: Int { @staying(months) == leased_for(months, wagons, start) })
}

// A census of each shard.
pub fn of_fleet(ledger: Ledger, start: YearMonth, scale: Scale) -> List<Census> {
  claim ledger.is_listed_by(ledger.wagons())
  claim result.sum(one => one.uninspected.size)
    == ledger.wagons().count(wagon => is_unknown(wagon, start))
  claim if result.all(one => one.uninspected.is_empty()) {
    every months: Int {
      result.sum(one => one.staying(months)) == leased_for(months, ledger.wagons(), start)
    }
  }

  all = ledger.map_shards(shard => Census.of(shard, start, scale))
  proof censuses_add_up(all, ledger.shards(), start)
  all
}

proof fn censuses_add_up(all: [Census], shards: [Shard], start: YearMonth) {
  require all.size == shards.size,
    every i, shard in shards { all[i].accounts_for(shard.wagons(), start) }
  decreases all.size

  spec wagons = shards.flat_map(shard => shard.wagons())
  claim all.sum(one => one.uninspected.size) == wagons.count(wagon => is_unknown(wagon, start))
  claim if all.all(one => one.uninspected.is_empty()) {
    every months: Int {
      all.sum(one => one.staying(months)) == leased_for(months, wagons, start)
    }
  }

  if all.size > 0 {
    last = all.size - 1
    censuses_add_up(all[..last], shards[..last], start)
    prove wagons == shards[..last].flat_map(shard => shard.wagons()) + shards[last].wagons()
  }
}

// Records that are dated in the month `start` or later only count toward the warnings.
fn Census.of(shard: Shard, start: YearMonth, scale: Scale) -> Census {
  claim result.accounts_for(shard.wagons(), start)

  start_day = start.first_day().day_number()
  var census = Census {
    gaps: Gaps.new(shard.rules.max_gap),
    wagon_count: shard.wagon_count(),
    strays: shard.strays(),
  }

  census.sightings.reserve(shard.wagon_count())
  shard.each_wagon((wagon, inspections, repairs) => {
    invariant census.accounts_for(shard.wagons()[..wagon], start)

    spec own = shard.wagons()[wagon]
    prove shard.wagons()[..wagon + 1] == shard.wagons()[..wagon] + [own]
    prove own.inspections == facts.inspections_said(inspections)
    earlier = before(start_day, inspections)
    census.dates.note_latest(earlier, repairs, start_day)
    if shard.rules.same_day == :unknown { census.dates.note_unordered(inspections, repairs) }

    lease = lease_at(start, shard, wagon) else return
    prove is_unknown(own, start) == not has_full_inspection(own.inspections, start_day)
    census.gaps.add_wagon(earlier)
    match trails.latest(inspections, repairs, start_day, shard.rules.same_day) {
      :sighting(day, condition) => {
        state = u16(scale.state(condition))
        census.sightings.push(Sighting { months: lease.months, days: u32(start_day - day), state })
      }
      :trail(trail) => census.trailed.push(Trailed { months: lease.months, trail })
      :no_full_inspection => {
        census.uninspected.push(Uninspected { wagon: shard.id(wagon), lease_rank: lease.rank })
      }
    }
  })

  census.sightings.sort_by_int(sighting => sighting.months)
  census
}

// A lease that hasn't ended before the forecast starts.
data Running { months: u32, rank: Size }

inline fn lease_at(start: YearMonth, shard: Shard, wagon: Size) -> Running? {
  proved require wagon < shard.wagons().size

  claim match result {
    some(lease) => 0 < lease.months == months_on_lease(shard.wagons()[wagon], start)
    none => months_on_lease(shard.wagons()[wagon], start) == 0
  }

  lease = try shard.lease(wagon)
  months = start.months_until(Date.from_day_number(lease.end).year_month()) + 1
  if months > 0 { Running { months: u32(months), rank: lease.rank } } else { none }
}

// The inspections are in order of date, and few are on this day or after it.
inline fn before(day: Int, inspections: [Fact]) -> [Fact] {
  last = inspections.find_last_where(seen => day_in(seen) < day) else return []
  inspections[..last + 1]
}

// `earlier` has one wagon's inspections before the start.
inline fn Dates.note_latest(edit self, earlier: [Fact], repairs: Repairs, start_day: Int) {
  @latest_inspection = later(@latest_inspection, earlier.last().map(seen => day_in(seen)))
  last_repair = repairs.by_day.last_where(repair => repair.day < start_day)
  @latest_repair = later(@latest_repair, last_repair?.day)
}

inline fn Dates.note_unordered(edit self, inspections: [Fact], repairs: Repairs) {
  if @has_unordered_repair { return }
  @has_unordered_repair = inspections.any(seen => repairs.has_any(day_in(seen), day_in(seen)))
}

inline fn later(one: DayNumber?, other: DayNumber?) -> DayNumber? {
  max(one else return other, other else return one)
}

pub fn latest_inspection(shards: [Census]) -> DayNumber? {
  shards.filter_map(shard => shard.dates.latest_inspection).max()
}

pub fn latest_repair(shards: [Census]) -> DayNumber? {
  shards.filter_map(shard => shard.dates.latest_repair).max()
}

pub fn all_gaps(shards: [Census]) -> List<read Gaps> {
  var all = List<read Gaps>()
  for shard in shards { all.push(shard.gaps) }
  all
}

// A wagon on lease, for the commands that have to tell one from another.
pub data Named { id: Text, months: u32, trail: Trail }

// Each id is named as often as it's on lease, with just its own lease's months.
pub spec fn are_named(named: [Named], wagons: [Wagon], start: YearMonth) -> Bool {
  every id: List<u8> {
    every months: Int {
      named.count(one => one.id.bytes == id and one.months == months) == wagons.count(
        wagon => wagon.id == id and months > 0 and months_on_lease(wagon, start) == months
      )
    }
  }
}

// The wagons on lease, in order of their ids. Each has to have had a full inspection.
pub fn by_name(ledger: Ledger, start: YearMonth) -> List<Named> {
  claim ledger.is_listed_by(ledger.wagons()) and are_named(result, ledger.wagons(), start)

  var shards = ledger.map_shards(shard => named_in(shard, start)), all = List<Named>()
  for i, some_wagons in take shards {
    invariant are_named(all, ledger.shards()[..i].flat_map(shard => shard.wagons()), start)

    all.append(some_wagons)
  }

  all.sort_by(wagon => wagon.id[..])
  all
}

fn named_in(shard: Shard, start: YearMonth) -> List<Named> {
  claim are_named(result, shard.wagons(), start)

  start_day = start.first_day().day_number()
  var named = List<Named>()
  shard.each_wagon((wagon, inspections, repairs) => {
    invariant are_named(named, shard.wagons()[..wagon], start)

    lease = lease_at(start, shard, wagon) else return
    known = trails.of_records(inspections, repairs, start_day, shard.rules.same_day)
      else panic("a fleet is refused if a leased wagon has had no full inspection")
    named.push(Named { id: shard.id(wagon), months: lease.months, trail: known })
  })

  named
}
