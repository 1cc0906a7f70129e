// Lays the used pairs out for vector code, once for all of a fit's rounds.
//
// A bundle has eight starting states, one in each lane. It has a stage for each advance that any of
// their pairs made or passed through. States that are about as common are bundled together, so that
// a stage has about as many gaps in each lane.
import parallel
import ./condition { Advance, Condition, Scale, widest }
import ./evidence { Evidence }
import ./lanes { lane_count }
import ./pairs { Course, day_bits }

// A number of pairs, above the days that each of them lasted. Padding is zero.
pub type Gap = u32

const one_pair: Gap = 1 << day_bits
const most_pairs = 512

// Rows of gaps are worked on together, which hides the latency of a multiply-add.
pub const block_height = 4

pub type Block = [[Gap; lane_count]; block_height]

// A position among a bundle's stages. The first stage is empty, and stands for a missing neighbor.
pub type StageId = u16

pub data Stage {
  moves: u8 = 0,
  // Where the advance leads. It's one past the scale's last state in a lane that doesn't need it.
  states: [u16; lane_count],
  before: [StageId; 3] = [0; 3],  // With one move fewer, by part.
  after: [StageId; 3] = [0; 3],   // With one move more.
  first_block: Size = 0,
  end_block: Size = 0,
}

pub data Bundle {
  stages: List<Stage>,      // In order of their advances.
  blocks: List<Block>,      // In each lane of a stage, the longest gap comes first.
  longest_days: List<u32>,  // By block.
}

// What one move of each part adds to an advance.
const steps = [100, 10, 1]

pub fn bundles(scale: Scale, evidence: Evidence) -> List<Bundle> {
  var starts = parallel.map(scale.conditions(), from => (from, evidence.count_from(from)))
  starts.retain(((_, count)) => count > 0)
  starts.sort_by_int(((_, count)) => -count)
  var all = List<Bundle>()
  groups = parallel.map(starts.chunks(lane_count).list(), group => {
    bundles_from(scale, evidence, group.map(((from, _)) => from))
  })

  for group in take groups { all.append(group) }
  all
}

// Pairs with few moves get a bundle of their own if they have this many gaps for each of its
// stages. Fewer states allow a slower clock and so shorter series, and the cores get more even
// shares.
const gaps_per_extra_stage = 24

fn bundles_from(scale: Scale, evidence: Evidence, starts: [Condition]) -> List<Bundle> {
  all = starts.map(from => Lane.of(evidence.courses_from(from)))
  var gaps_by_moves = List<Int>()
  for advance in 0..widest.state_count() {
    var most_gaps = 0
    for lane in all { most_gaps = max(most_gaps, lane.gaps_of(advance).size) }
    if most_gaps == 0 { continue }
    moves = Int(condition.moves_in(u16(advance)))
    gaps_by_moves.grow_to(moves + 1, 0)
    gaps_by_moves[moves] += most_gaps
  }

  var made = List<Bundle>(), fewest_moves = 0, gap_count = 0
  for moves, more in gaps_by_moves {
    gap_count += more
    stage_count = (moves + 1) * (moves + 2) * (moves + 3) / 6
    if gap_count >= gaps_per_extra_stage * stage_count or moves + 1 == gaps_by_moves.size {
      made.push(bundle_of(scale, starts, all, MoveRange { fewest: fewest_moves, most: moves }))
      (fewest_moves, gap_count) = (moves + 1, 0)
    }
  }

  made
}

data MoveRange { fewest: Int, most: Int }

inline fn MoveRange.has(self, advance: Advance) -> Bool {
  @fewest <= condition.moves_in(u16(advance)) <= @most
}

// One starting state's gaps. Those of advance a are from `bounds[a]` to just before
// `bounds[a + 1]`.
data Lane { gaps: List<Gap>, bounds: List<Size> }

fn Lane.of(take courses: List<Course>) -> Lane {
  var bounds = List<Size>.filled(widest.state_count() + 1, 0)
  var previous: Course = 0, run_start = 0, size: Size = 0

  // The gaps take the place of the courses. Repeats can't be predicted, so they aren't a branch.
  for i in 0..courses.size {
    course = courses[i]
    is_new = (course != previous) | (i % most_pairs == 0)
    run_start = max(run_start, Int(is_new) * i)
    size += Int(is_new)
    courses[size - 1] = u32(i + 1 - run_start) * one_pair + course % one_pair
    bounds[pairs.advance_of(course) + 1] = size
    previous = course
  }

  for advance in 1..bounds.size { bounds[advance] = max(bounds[advance], bounds[advance - 1]) }
  Lane { gaps: courses, bounds }
}

inline fn Lane.gaps_of(self, advance: Advance) -> [Gap] {
  @gaps[@bounds[advance]..@bounds[advance + 1]]
}

// For each advance, a bit for each lane that has a pair which made it or may have passed through
// it.
fn lanes_by_advance(all: [Lane], range: MoveRange) -> List<u8> {
  var needed = List.filled(widest.state_count(), u8(0))
  for advance, edit bits in needed {
    if not range.has(advance) { continue }
    for i, lane in all {
      bits |= u8(Int(lane.bounds[advance + 1] > lane.bounds[advance]) << i)
    }
  }

  for advance in reverse 0..needed.size {
    if needed[advance] == 0 { continue }
    for step in steps {
      if advance / step % 10 > 0 { needed[advance - step] |= needed[advance] }
    }
  }

  needed
}

fn bundle_of(scale: Scale, starts: [Condition], all: [Lane], range: MoveRange) -> Bundle {
  empty = Stage { states: [u16(scale.state_count()); lane_count] }
  var stages: List<Stage> = [empty], ids = List<StageId>.filled(widest.state_count(), 0)
  var block_count: Size = 0
  for advance, needed in lanes_by_advance(all, range) {
    if needed == 0 { continue }
    ids[advance] = u16(stages.size)
    var stage = Stage { ..empty, moves: u8(condition.moves_in(u16(advance))) }, most_gaps = 0
    for i, lane in all {
      if (needed >> i) & 1 == 0 { continue }
      stage.states[i] = u16(scale.state(widest.condition(widest.state(starts[i]) + advance)))
      most_gaps = max(most_gaps, lane.gaps_of(advance).size)
    }

    for part, step in steps {
      if advance / step % 10 == 0 { continue }
      stage.before[part] = ids[advance - step]
      stages[stage.before[part]].after[part] = ids[advance]
    }

    stage.first_block = block_count
    if range.has(advance) { block_count += most_gaps.ceil_div(block_height) }
    stage.end_block = block_count
    stages.push(stage)
  }

  var blocks = List<Block>.filled(block_count, [[0; lane_count]; block_height])
  for advance, id in ids {
    if id == 0 or not range.has(advance) { continue }
    edit own = blocks[stages[id].first_block..stages[id].end_block]
    for i, lane in all { fill_lane(edit own, i, lane.gaps_of(advance)) }
  }

  longest_days = blocks.map(block => {
    var longest: u32 = 0
    for gap in block[0] { longest = max(longest, gap % one_pair) }
    longest
  })

  Bundle { stages, blocks, longest_days }
}

fn fill_lane(edit blocks: [Block], lane: Size, shortest_first: [Gap]) {
  for row in 0..shortest_first.size {
    gap = shortest_first[shortest_first.size - 1 - row]
    blocks[row / block_height][row % block_height][lane] = gap
  }
}
