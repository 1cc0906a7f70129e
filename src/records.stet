// The plain reader of the files of inspections, repairs and leases. It words the errors in them.
import csv
import time { Date }
import ./batch { Batch, Packer }
import ./condition { Grade, Part, Scale }
import ./facts { Kind, Lease }
import ./input
import ./inspections { Inspection }
import ./repairs { Repair }

pub type WagonId = Text where not it.is_empty(), "can't be blank"

data InspectionRow { wagon: WagonId, date: Date, wheels: Grade?, brakes: Grade?, body: Grade? }
data RepairRow { wagon: WagonId, date: Date, part: Part }

InspectionRow is csv.Csv
RepairRow is csv.Csv

fn each_inspection(text: Str, scale: Scale, handle: fn(Str, Inspection)) {
  input.each_row<InspectionRow>(text, (row, line) => {
    day = row.date.day_number()
    inspection = Inspection { day, line, wheels: row.wheels, brakes: row.brakes, body: row.body }
    for part in Part.all {
      if inspection.grade(part) is some(grade) and grade > scale.worst {
        fail input.invalid_line(
          line,
          "{part.name} is {grade}, but the worst grade is {scale.worst}",
        )
      }
    }

    handle(row.wagon, inspection)
  })
}

pub fn read_inspections(text: Str, scale: Scale) -> Map<Text, List<Inspection>> {
  var by_wagon = Map<Text, List<Inspection>>()
  each_inspection(text, scale, (wagon, seen) => by_wagon.get_or_insert(wagon, []).push(seen))
  by_wagon
}

pub fn read_repairs(text: Str) -> Map<Text, List<Repair>> {
  var by_wagon = Map<Text, List<Repair>>()
  input.each_row<RepairRow>(text, (row, _) => {
    by_wagon.get_or_insert(row.wagon, [])
      .push(Repair { day: row.date.day_number(), part: row.part })
  })

  by_wagon
}

data LeaseRow { wagon: WagonId, lease_end: Date }

LeaseRow is csv.Csv

// Returns the date on which each wagon's lease ends.
pub fn read_leases(text: Str) -> Map<Text, Date> {
  var leases = Map<Text, Date>()
  input.each_row<LeaseRow>(text, (row, line) => {
    if leases.has(row.wagon) {
      fail input.invalid_line(line, "{row.wagon} has a lease already")
    }

    leases[row.wagon] = row.lease_end
  })

  leases
}

// Reads any of the three files into packed rows.
pub fn pack(text: Str, kind: Kind, scale: Scale, first_rank: Size = 0) -> List<Batch> {
  var packer = Packer.new()
  match kind {
    :inspections => each_inspection(text, scale, (wagon, seen) => {
      packer.add(wagon, facts.of_inspection(seen))
    })
    :repairs => input.each_row<RepairRow>(text, (row, _) => {
      packer.add(row.wagon, facts.of_repair(Repair { day: row.date.day_number(), part: row.part }))
    })
    :leases => {
      var rank = first_rank
      for wagon, end in read_leases(text) {
        packer.add(wagon, facts.of_lease(Lease { end: end.day_number(), rank }))
        rank += 1
      }
    }
  }

  packer.finish()
}
