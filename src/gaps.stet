// How often the leased wagons come home, going by the gaps between their inspections.
import time { DayNumber }
import ./batch { Fact }
import ./facts { day_in }
import ./rules { Days }

// One shard's gaps. An open gap runs to the latest inspection of any wagon, in any shard, so only
// its first day is known here.
pub type Gaps {
  max_gap: Days,  // Longer gaps of both kinds are left out.
  ended_count: Int = 0,
  ended_days: Int = 0,
  open_since: List<DayNumber> = [],
}

pub fn Gaps.new(max_gap: Days) -> Gaps { Gaps { max_gap } }

// Takes one wagon's inspections before the forecast, in order of date.
pub inline fn Gaps.add_wagon(edit self, inspections: [Fact]) {
  var count = 0, all_days = 0
  for i in 1..inspections.size {
    days = day_in(inspections[i]) - day_in(inspections[i - 1])
    if 1 <= days <= @max_gap {
      count += 1
      all_days += days
    }
  }

  @ended_count += count
  @ended_days += all_days
  if inspections.last() is some(last) { @open_since.push(day_in(last)) }
}

// The days of all gaps over the number that ended, or none if none did. Without the open gaps,
// short records would only show the wagons that came home soon.
pub fn mean_days(shards: [read Gaps], latest_inspection: DayNumber?) -> F64? {
  ended_count = shards.sum(shard => shard.ended_count)
  if ended_count == 0 { return none }

  latest = latest_inspection else panic("a gap ends in an inspection")
  var days = shards.sum(shard => shard.ended_days)
  for shard in shards {
    for since in shard.open_since {
      if latest - since <= shard.max_gap { days += latest - since }
    }
  }

  F64(days) / F64(ended_count)
}
