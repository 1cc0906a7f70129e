// The firm's inspections and repairs, read from CSV and gathered into a history for each wagon.
import csv
import time { Date, DayNumber }
import ./batch { Batch, Fact, Packer }
import ./condition { Condition, Grade, Part, Scale }
import ./facts { Kind, Lease }
import ./input

pub type WagonId = Text where not it.is_empty(), "can't be blank"

pub data Inspection {
  day: DayNumber,
  line: Int,       // Its line in the file.
  wheels: Grade?,  // A part that wasn't graded is none.
  brakes: Grade?,
  body: Grade?,
  is_contradicted: Bool = false,  // Another inspection on the same day has other grades.
}

// A repair restores one part to grade 1.
pub data Repair { day: DayNumber, part: Part }

pub fn Inspection.grade(self, part: Part) -> Grade? {
  match part {
    :wheels => @wheels
    :brakes => @brakes
    :body => @body
  }
}

// Returns none unless all three parts were graded.
pub fn Inspection.condition(self) -> Condition? {
  claim match result {
    some(all) => @wheels == all.wheels and @brakes == all.brakes and @body == all.body
    none => @wheels is none or @brakes is none or @body is none
  }

  Condition { wheels: try @wheels, brakes: try @brakes, body: try @body }
}

// One wagon's repairs.
pub type Repairs { pub readonly by_day: List<Repair> }
  claim every i in 0..@by_day.size {
    every j in i..@by_day.size { @by_day[i].day <= @by_day[j].day }
  }

pub fn Repairs.new(take by_day: List<Repair>) -> Repairs {
  claim is_permutation(result.by_day, old by_day)

  by_day.sort_by(repair => repair.day)
  Repairs { by_day }
}

// Replaces the repairs, and keeps their memory.
pub inline fn Repairs.unpack(edit self, packed: [Fact]) {
  claim is_permutation(@by_day, facts.repairs_said(packed))

  @by_day.clear()
  for fact in packed { @by_day.push(facts.to_repair(fact)) }
  @by_day.sort_by(repair => repair.day)
}

// Whether any repair is dated from `first_day` to `last_day`, including both.
pub inline fn Repairs.has_any(self, first_day: Int, last_day: Int) -> Bool {
  claim result == any repair in @by_day { first_day <= repair.day <= last_day }

  next = @by_day.partition_point(repair => repair.day < first_day)
  next < @by_day.size and @by_day[next].day <= last_day
}

// The days from `start` to just before `end`.
pub data Lull { start: Int, end: Int }

pub spec fn Lull.has_none_of(self, repairs: Repairs) -> Bool {
  every repair in repairs.by_day { repair.day < @start or repair.day >= @end }
}

// The days from this one until the next repair.
pub inline fn Repairs.lull_from(self, start: Int) -> Lull {
  claim result.has_none_of(self)

  next = @by_day.partition_point(repair => repair.day < start)
  Lull { start, end: if next < @by_day.size { @by_day[next].day } else { Int.max_value() } }
}

pub spec fn Inspection.conflicts_with(self, other: Inspection) -> Bool {
  @day == other.day and (@wheels != other.wheels or @brakes != other.brakes or @body != other.body)
}

// The inspections go by date, and just those that conflict with another are marked.
pub spec fn are_in_order(inspections: [Inspection]) -> Bool {
  inspections.sorted((a, b) => a.day < b.day) and every one in inspections {
    one.is_contradicted == any other in inspections { one.conflicts_with(other) }
  }
}

pub spec fn Inspection.unmarked(self) -> Inspection {
  Inspection { ..self, is_contradicted: false }
}

// Apart from their order and their marks.
pub spec fn are_the_same(these: [Inspection], those: [Inspection]) -> Bool {
  is_permutation(these.map(one => one.unmarked()), those.map(one => one.unmarked()))
}

// One wagon's records, in order of date.
pub type History {
  pub readonly wagon: Text,
  pub readonly inspections: List<Inspection>,
  pub readonly repairs: Repairs,
}
  claim are_in_order(@inspections)

pub fn History.new(
  take wagon: Text,
  take inspections: List<Inspection>,
  take repairs: List<Repair>,
) -> History {
  claim result.wagon == old wagon
  claim are_the_same(result.inspections, old inspections)
  claim is_permutation(result.repairs.by_day, old repairs)

  put_in_order(edit inspections)
  History { wagon, inspections, repairs: Repairs.new(repairs) }
}

pub fn put_in_order(edit inspections: [Inspection]) {
  claim are_in_order(inspections)
  claim are_the_same(inspections, old inspections)

  inspections.sort_by(inspection => inspection.day)
  mark_contradictions(edit inspections)
}

fn mark_contradictions(edit inspections: [Inspection]) {
  proved require inspections.sorted((a, b) => a.day < b.day)

  claim are_in_order(inspections)
  claim inspections.map(one => one.unmarked()) == (old inspections).map(one => one.unmarked())

  spec given = inspections
  var start = 0
  while start < inspections.size {
    invariant if 0 < start < given.size { given[start - 1].day < given[start].day }

    first = inspections[start]
    var end = start + 1, agree = true
    while end < inspections.size and inspections[end].day == first.day {
      invariant every i in start..end { given[i].day == first.day }
      invariant agree == every i in start..end { not given[i].conflicts_with(first) }

      if Part.all.any(part => inspections[end].grade(part) != first.grade(part)) { agree = false }
      end += 1
    }

    for edit inspection in inspections[start..end] { inspection.is_contradicted = not agree }
    start = end
  }
}

data InspectionRow { wagon: WagonId, date: Date, wheels: Grade?, brakes: Grade?, body: Grade? }
data RepairRow { wagon: WagonId, date: Date, part: Part }

InspectionRow is csv.Csv
RepairRow is csv.Csv

fn each_inspection(text: Str, scale: Scale, handle: fn(Str, Inspection)) {
  input.each_row<InspectionRow>(text, (row, line) => {
    day = row.date.day_number()
    inspection = Inspection { day, line, wheels: row.wheels, brakes: row.brakes, body: row.body }
    for part in Part.all {
      if inspection.grade(part) is some(grade) and grade > scale.worst {
        fail input.invalid_line(
          line,
          "{part.name} is {grade}, but the worst grade is {scale.worst}",
        )
      }
    }

    handle(row.wagon, inspection)
  })
}

pub fn read_inspections(text: Str, scale: Scale) -> Map<Text, List<Inspection>> {
  var by_wagon = Map<Text, List<Inspection>>()
  each_inspection(text, scale, (wagon, seen) => by_wagon.get_or_insert(wagon, []).push(seen))
  by_wagon
}

pub fn read_repairs(text: Str) -> Map<Text, List<Repair>> {
  var by_wagon = Map<Text, List<Repair>>()
  input.each_row<RepairRow>(text, (row, _) => {
    by_wagon.get_or_insert(row.wagon, [])
      .push(Repair { day: row.date.day_number(), part: row.part })
  })

  by_wagon
}

data LeaseRow { wagon: WagonId, lease_end: Date }

LeaseRow is csv.Csv

// Returns the date on which each wagon's lease ends.
pub fn read_leases(text: Str) -> Map<Text, Date> {
  var leases = Map<Text, Date>()
  input.each_row<LeaseRow>(text, (row, line) => {
    if leases.has(row.wagon) {
      fail input.invalid_line(line, "{row.wagon} has a lease already")
    }

    leases[row.wagon] = row.lease_end
  })

  leases
}

// Reads any of the three files into packed rows.
pub fn pack(text: Str, kind: Kind, scale: Scale, first_rank: Size = 0) -> List<Batch> {
  var packer = Packer.new()
  match kind {
    :inspections => each_inspection(text, scale, (wagon, seen) => {
      packer.add(wagon, facts.of_inspection(seen))
    })
    :repairs => input.each_row<RepairRow>(text, (row, _) => {
      packer.add(row.wagon, facts.of_repair(Repair { day: row.date.day_number(), part: row.part }))
    })
    :leases => {
      var rank = first_rank
      for wagon, end in read_leases(text) {
        packer.add(wagon, facts.of_lease(Lease { end: end.day_number(), rank }))
        rank += 1
      }
    }
  }

  packer.finish()
}

// A history for each wagon that's in either file, in order of their ids.
pub fn histories(
  take inspections: Map<Text, List<Inspection>>,
  take repairs: Map<Text, List<Repair>>,
) -> List<History> {
  var all = List<History>()
  for wagon, inspected in take inspections {
    repaired = repairs.swap_remove(wagon) else []
    all.push(History.new(wagon, inspected, repaired))
  }

  for wagon, repaired in take repairs { all.push(History.new(wagon, [], repaired)) }
  all.sort_by(history => history.wagon[..])
  all
}

// The wagons that have repairs but no inspections.
pub fn strays(all: [History]) -> List<Text> {
  all.filter(history => history.inspections.is_empty()).map(history => history.wagon)
}
