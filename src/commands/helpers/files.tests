// The files that the commands' tests put on the simulated machine, and the options that name them.
import server/scenarios { write_file }
import /src/condition { Scale, WorstGrade }
import /src/rates { Rates }

pub const record_files = "--inspections inspections.csv --repairs repairs.csv"

pub const plan_files = "{record_files} --rates rates.csv --leases leases.csv --prices prices.csv "
  + "--capacity capacity.csv --from 2027-01"

pub const plan_with_visits = "{plan_files} --visit-cost 300 --visit-hours 2"

// Takes the rows, and adds the headers.
pub fn write_records(inspections: Str, repairs: Str) {
  write_file("inspections.csv", "wagon,date,wheels,brakes,body\n{inspections}")
  write_file("repairs.csv", "wagon,date,part\n{repairs}")
}

// All that a plan reads. The rates and the prices are whole files, and the others have no header.
pub data Fleet {
  inspections: Text,
  repairs: Text = "",
  leases: Text,
  capacity: Text = "2027-01,200",
  rates: Text = no_wear(3),
  prices: Text = three_grade_prices,
}

pub fn write_plan(fleet: Fleet) {
  write_records(fleet.inspections, fleet.repairs)
  write_file("leases.csv", "wagon,lease_end\n{fleet.leases}")
  write_file("capacity.csv", "month,hours\n{fleet.capacity}")
  write_file("rates.csv", fleet.rates)
  write_file("prices.csv", fleet.prices)
}

pub fn no_wear(worst: WorstGrade) -> Text { Rates.new(Scale { worst }, (_, _) => 0.0).to_csv() }

// On three grades. Brakes at the worst double the wear on the wheels.
pub const steady_wear = Rates
  .new(Scale { worst: 3 }, (condition, part) => {
    if part == :wheels and condition.brakes == 3 { 1.2 } else { [0.6, 0.8, 0.25][Int(part)] }
  })
  .to_csv()

pub const two_grade_prices = """
  part,grade,overhaul_cost,overhaul_hours,monthly_cost,handback_cost
  wheels,1,0,0,1,20
  wheels,2,900,8,50,300
  brakes,1,0,0,0,0
  brakes,2,400,4,5,100
  body,1,0,0,0,0
  body,2,3000,30,0,500
  """

pub const three_grade_prices = """
  part,grade,overhaul_cost,overhaul_hours,monthly_cost,handback_cost
  wheels,1,0,0,0,0
  wheels,2,900,6,40,500
  wheels,3,2100,9,400,3000
  brakes,1,0,0,0,0
  brakes,2,450,4,20,200
  brakes,3,800,6,300,1200
  body,1,0,0,0,0
  body,2,2500,24,0,600
  body,3,5000,42,90,4500
  """

// A has worn wheels, and is always home. Nothing wears, so the figures can be checked by hand.
pub const one_wagon = Fleet {
  inspections: "A,2026-12-01,2,1,1\nA,2026-12-21,2,1,1",
  leases: "A,2027-02-01\nB,2026-12-31",
  capacity: "2027-01,9",
  rates: no_wear(2),
  prices: two_grade_prices,
}

pub const three_leases = "A,2027-04-30\nB,2027-03-31\nC,2027-04-15"

// F's lease has ended, and D and G have records after their last full inspections.
pub const seven_wagons = Fleet {
  inspections: """
    A,2026-10-01,3,2,1
    B,2026-11-15,2,3,1
    C,2026-12-20,1,1,1
    D,2026-09-01,3,3,1
    E,2026-12-01,1,1,3
    F,2026-08-01,3,3,3
    G,2026-06-01,1,1,1
    G,2026-12-10,,3,
    """,
  repairs: "D,2026-11-01,wheels\nD,2026-11-01,brakes",
  leases: "A,2027-06-30\nB,2027-05-01\nC,2027-06-15\nD,2027-06-30\nE,2027-01-31\n"
    + "F,2026-12-31\nG,2027-04-30",
  rates: steady_wear,
}

// Each of these wagons has worn wheels, and is worth calling in the first month.
pub fn worn_wagons(ids: [Text]) -> Fleet {
  cells = ids.map(id => `"` + id.replace(`"`, `""`) + `"`)
  Fleet {
    inspections: cells.map(id => "{id},2026-11-01,3,1,1\n{id},2026-12-01,3,1,1").join("\n"),
    leases: cells.map(id => "{id},2027-02-01").join("\n"),
    capacity: "2027-01,1000",
  }
}
