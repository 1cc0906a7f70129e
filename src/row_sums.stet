// Checks eight rows of a fit's exponential, though the fit only works out some of their cells.
//
// The rest of a row is one lump: the chance that a tick takes a wagon to a cell or a term that
// isn't worked out. The rows are those for the longest gap. Every other gap's are mixed from the
// same terms, and are less likely to reach any of them.
import ./chances
import ./lanes { Lanes, add, lane_count, mul_add, splat, zeros }

// Chances here are yet to be multiplied by the decay.
pub type RowSums {
  mean_ticks: F64,
  pub readonly pace: Lanes,  // The share of the ticks that each lane's own clock makes.
  at_least: List<Lanes>,     // By ticks, the weight of a term that counts however many more follow.
  sums: Lanes = zeros,
  lowest: Lanes = zeros,
}

// `weights` has the weight of just so many ticks.
pub inline fn RowSums.new(weights: [F64], mean_ticks: F64, slack: Lanes) -> RowSums {
  pace = mul_add(slack, splat(-1.0), splat(1.0))
  var at_least = List.filled(weights.size + 1, zeros), rest = zeros
  for ticks in reverse 0..weights.size {
    rest = mul_add(pace, rest, splat(weights[ticks]))
    at_least[ticks] = rest
  }

  RowSums { mean_ticks, pace, at_least }
}

// One cell's terms, as they're added up.
pub data Cell {
  chance: Lanes = zeros,
  ticking_on: Lanes = zeros,  // That a wagon is here, with another tick to come.
  lowest: Lanes = zeros,
}

pub inline fn Cell.add(edit self, term: Lanes, weight: F64, weight_of_more: Lanes) {
  @chance = mul_add(term, splat(weight), @chance)
  @ticking_on = mul_add(term, weight_of_more, @ticking_on)
  @lowest = lanes.lower(term, @lowest)
}

// The weights of more ticks than this, than one more, and so on.
pub inline fn RowSums.more_than(self, ticks: Size) -> [Lanes] { @at_least[ticks + 1..] }

// `leaving` is the chance that a tick takes a wagon from this cell to one that isn't worked out.
pub inline fn RowSums.add_cell(edit self, cell: Cell, leaving: Lanes) {
  @sums = add(@sums, mul_add(cell.ticking_on, leaving, cell.chance))
  @lowest = lanes.lower(cell.lowest, @lowest)
}

// Adds a step that these terms can take, to a series that has stopped. The first is for this many
// ticks.
pub inline fn RowSums.add_cut_off(edit self, terms: [Lanes], ticks: Size, step: Lanes) {
  weights = @more_than(ticks)[..terms.size]
  var ticking_on = zeros
  for j, term in terms { ticking_on = mul_add(term, weights[j], ticking_on) }
  @sums = mul_add(ticking_on, step, @sums)
}

pub inline fn RowSums.are_chances(self) -> Bool {
  every lane in 0..lane_count {
    @lowest[lane] >= 0.0 and chances.is_one(@sums[lane] * (-@mean_ticks * @pace[lane]).exp())
  }
}
