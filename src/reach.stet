// Decides which wagons are distant. A distant wagon's records go back so many ticks that it's worn
// up to the start by whole matrices, and not by a series.
import ./drift { Drift }
import ./ticks { most_mean_ticks }
import ./trails { Trail, first_day }

// Past this, whole matrices follow one wagon faster than a series does, once they've been made.
const most_quick_ticks = 40.0

// Making them takes about as long as the series of this many such wagons for each state.
const slow_wagons_per_state = 10

pub type Reach { start_day: Int, ticks_per_day: F64, most_trail_ticks: F64 }

// `first_days` has the first day of each trail that's to be followed.
pub fn Reach.new(drift: Drift, start_day: Int, first_days: [Int]) -> Reach {
  ticks_per_day = drift.ticks_per_day
  slow_count = first_days.count(day => ticks_per_day * F64(start_day - day) > most_quick_ticks)
  are_matrices_quicker = slow_count > slow_wagons_per_state * drift.scale.state_count()
  most_trail_ticks = if are_matrices_quicker { most_quick_ticks } else { most_mean_ticks }
  Reach { start_day, ticks_per_day, most_trail_ticks }
}

// Sightings share one series for their whole cohort, so it's used as far as a series can go.
pub inline fn Reach.covers_sighting(self, days: Int) -> Bool {
  @ticks_per_day * F64(days) <= most_mean_ticks
}

// Each trail needs a series of its own, so a fleet with many long ones has a shorter reach.
pub fn Reach.covers_trail(self, trail: Trail) -> Bool {
  @ticks_per_day * F64(@start_day - first_day(trail)) <= @most_trail_ticks
}
