import random
import time { Date, YearMonth }
import ./census
import ./condition { widest }
import ./rules { Rules }
import ./samples { ledger_of }

const january = YearMonth { year: 2027, month: 1 }

fn mean_gap_days(leases: Str, inspections: Str, max_gap: Days) -> F64? {
  rules = Rules { same_day: :unknown, max_gap }
  shards = census.of_fleet(ledger_of(leases, inspections, "", rules), january, widest)
  mean_days(census.all_gaps(shards), census.latest_inspection(shards))
}

test "the mean gap leaves out repeats, gaps that are too long, and the forecast's own months" {
  dates = ["0226-01-01", "2026-01-01", "2026-01-11", "2026-01-11", "2026-01-31", "2027-01-01"]
  inspections = dates.map(date => "A,{date},1,1,1").join("\n")
  expect mean_gap_days("A,2027-01-01", inspections, 1000) == 15.0
}

test "open gaps alone give no mean" {
  inspections = "A,2026-01-01,1,1,1\nB,2026-02-01,1,1,1\nB,2026-03-01,1,1,1"
  expect mean_gap_days("A,2027-01-01", inspections, 1000) is none
}

type ReturnDays = Int where 30 <= it <= 400
type RecordDays = Int where 200 <= it <= 3000

// Each wagon has the same chance of coming home on any day. The fleet is large enough for some
// 2,500 gaps to end, so the mean is off by about 2% by chance.
test "wagons seem to come home as often as they do, however short the records" (
  seed: u32,
  true_mean: ReturnDays,
  record_days: RecordDays,
) {
  set_time_limit(120s)
  var rng = random.new(seed), leases = "", inspections = "", wagon = 0, gap_count = 0
  start_day = january.first_day().day_number()
  while gap_count < 2500 {
    homes = List
      .filled_by(record_days, back => start_day - 1 - back)
      .filter(_ => rng.below(true_mean) == 0)
    if homes.is_empty() { continue }
    for day in homes {
      inspections.add("{wagon},{Date.from_day_number(day)},1,1,1\n")
    }

    leases.add("{wagon},2027-01-01\n")
    gap_count += homes.size - 1
    wagon += 1
  }

  found = mean_gap_days(leases, inspections, 3650) else panic("some gaps have ended")
  expect (found / F64(true_mean)).is_near(1.0, 0.12)
}
