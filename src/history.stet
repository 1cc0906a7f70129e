// Each wagon's records, as the plain reader's rows. ledger.stet gathers the packed ones.
import ./inspections { Inspection, are_in_order, are_the_same }
import ./ordering { put_in_order }
import ./repairs { Repair, Repairs }
import ./rules { Rules }

// One wagon's records, in order of date.
pub type History {
  pub readonly wagon: Text,
  pub readonly inspections: List<Inspection>,
  pub readonly repairs: Repairs,
  pub readonly rules: Rules,
}
  claim are_in_order(@inspections, @repairs.by_day, @rules.same_day)

pub fn History.new(
  take wagon: Text,
  take inspections: List<Inspection>,
  take repairs: List<Repair>,
  rules: Rules,
) -> History {
  claim result.wagon == old wagon and result.rules == rules
  claim are_the_same(result.inspections, old inspections)
  claim is_permutation(result.repairs.by_day, old repairs)

  by_day = Repairs.new(repairs)
  put_in_order(edit inspections, by_day, rules.same_day)
  History { wagon, inspections, repairs: by_day, rules }
}

// A history for each wagon that's in either file, in order of their ids.
pub fn by_wagon(
  take inspections: Map<Text, List<Inspection>>,
  take repairs: Map<Text, List<Repair>>,
  rules: Rules,
) -> List<History> {
  var all = List<History>()
  for wagon, inspected in take inspections {
    repaired = repairs.swap_remove(wagon) else []
    all.push(History.new(wagon, inspected, repaired, rules))
  }

  for wagon, repaired in take repairs { all.push(History.new(wagon, [], repaired, rules)) }
  all.sort_by(history => history.wagon[..])
  all
}

// The wagons that have repairs but no inspections.
pub fn strays(all: [History]) -> List<Text> {
  all.filter(history => history.inspections.is_empty()).map(history => history.wagon)
}
