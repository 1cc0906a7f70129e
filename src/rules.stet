// The options that say how the records are read.

// Which came first, when a repair and an inspection have the same date.
pub type SameDay = unknown | inspection_first | repair_first

pub type Days = Int where it >= 1, "must be at least 1"

// A Ledger, a Shard and a History each keep the rules that they were made with. Their inspections'
// order depends on `same_day`, so whatever judges them takes the rules from them.
pub data Rules { same_day: SameDay, max_gap: Days }
