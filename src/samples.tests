// Sample data that the tests of several modules share.
import random
import ./condition { Scale, WorstGrade }
import ./rates { Rates }

// Rates that differ for every state and part, from 0 up to `fastest`.
pub fn random_rates(worst: WorstGrade, fastest: F64, seed: Int) -> Rates {
  var rng = random.new(seed)
  Rates.new(Scale { worst }, (_, _) => rng.float() * fastest)
}
