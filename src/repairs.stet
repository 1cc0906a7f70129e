// A wagon's repairs, and the searches of them by date.
import time { DayNumber }
import ./batch { Fact }
import ./condition { Part }
import ./facts

// A repair restores one part to grade 1.
pub data Repair { day: DayNumber, part: Part }

// One wagon's repairs.
pub type Repairs { pub readonly by_day: List<Repair> }
  claim every i in 0..@by_day.size {
    every j in i..@by_day.size { @by_day[i].day <= @by_day[j].day }
  }

pub fn Repairs.new(take by_day: List<Repair>) -> Repairs {
  claim is_permutation(result.by_day, old by_day)

  by_day.sort_by(repair => repair.day)
  Repairs { by_day }
}

// Replaces the repairs, and keeps their memory.
pub inline fn Repairs.unpack(edit self, packed: [Fact]) {
  claim is_permutation(@by_day, facts.repairs_said(packed))

  @by_day.clear()
  for fact in packed { @by_day.push(facts.to_repair(fact)) }
  @by_day.sort_by(repair => repair.day)
}

// Whether any repair is dated from `first_day` to `last_day`, including both.
pub inline fn Repairs.has_any(self, first_day: Int, last_day: Int) -> Bool {
  claim result == any repair in @by_day { first_day <= repair.day <= last_day }

  next = @by_day.partition_point(repair => repair.day < first_day)
  next < @by_day.size and @by_day[next].day <= last_day
}

// By part, whether it's repaired on this day.
pub fn Repairs.parts_on(self, day: Int) -> [Bool; 3] {
  claim every part: Part { result[Int(part)] == @by_day.has(Repair { day, part }) }

  first = @by_day.partition_point(repair => repair.day < day)
  end = @by_day.partition_point(repair => repair.day <= day)
  own = @by_day[first..end]
  var parts = [false; 3]
  for part in Part.all { parts[Int(part)] = own.has(Repair { day, part }) }
  parts
}

// The days from `start` to just before `end`.
pub data Lull { start: Int, end: Int }

pub spec fn Lull.has_none_of(self, repairs: Repairs) -> Bool {
  every repair in repairs.by_day { repair.day < @start or repair.day >= @end }
}

// The days from this one until the next repair.
pub inline fn Repairs.lull_from(self, start: Int) -> Lull {
  claim result.has_none_of(self)

  next = @by_day.partition_point(repair => repair.day < start)
  Lull { start, end: if next < @by_day.size { @by_day[next].day } else { Int.max_value() } }
}
