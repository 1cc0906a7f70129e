// Why each of a wagon's four ways leads to its cohort.
part of fleet

spec fn Members.size(self) -> Int {
  @sighted.sum(run => run.size)
    + @followed.size
    + @distant_sightings.sum(run => run.size)
    + @distant_trails.size
}

spec fn size_of(members: Map<Int, Members>, months: Int) -> Int {
  if members.get(months) is some(group) { group.size() } else { 0 }
}

spec fn has_no_empty_group(members: Map<Int, Members>) -> Bool {
  every _, group in members { group.size() > 0 }
}

pub proof fn none_leaves_early(cohorts: [Cohort], wagons: [Wagon], start: YearMonth) {
  require every months: Int {
    staying(months, cohorts) == census.leased_for(months, wagons, start)
  }

  claim follow_the_leases(cohorts, wagons, start)

  prove every month: Size {
    on_lease_in(month, cohorts)
      == wagons.count(wagon => census.months_on_lease(wagon, start) > month)
  } by {
    later_months_add_up(cohorts, wagons, start, month)
  }
}

proof fn later_months_add_up(cohorts: [Cohort], wagons: [Wagon], start: YearMonth, month: Int) {
  require every months: Int {
    staying(months, cohorts) == census.leased_for(months, wagons, start)
  }

  require 0 <= month <= Int.max_value()
  decreases Int.max_value() - month

  claim on_lease_in(month, cohorts)
    == wagons.count(wagon => census.months_on_lease(wagon, start) > month)

  if month < Int.max_value() {
    later_months_add_up(cohorts, wagons, start, month + 1)
    prove on_lease_in(month, cohorts)
      == on_lease_in(month + 1, cohorts) + staying(month + 1, cohorts)
  }
}
