// Items that are sorted into numbered groups by counting, and kept end to end.

// Group g is from `bounds[g]` to just before `bounds[g + 1]`.
pub type Groups<T> { pub readonly items: List<T>, bounds: List<u32> }
  claim @bounds.size >= 1 and @bounds[0] == 0 and @bounds[@bounds.size - 1] == @items.size
  claim every j in 0..@bounds.size {
    every i in 0..j { @bounds[i] <= @bounds[j] }
  }

pub inline fn Groups.count<T>(self) -> Size { @bounds.size - 1 }

// A group that's beyond the last one has no items.
pub spec fn Groups.members<T>(self, group: Int) -> [T] {
  if 0 <= group < @bounds.size - 1 { @items[@bounds[group]..@bounds[group + 1]] } else { [] }
}

pub inline fn Groups.of<T: Plain>(self, group: Size) -> edit [T] {
  if group < @count() { @items[@bounds[group]..@bounds[group + 1]] } else { @items[..0] }
}

// An item, and the number of its group.
pub data Keyed<T> { key: u32, item: T }

pub spec fn items_with<T>(key: Int, rows: [Keyed<T>]) -> [T] {
  rows.filter(row => row.key == key).map(row => row.item)
}

// Each group's items keep their order. `blank` is only a placeholder.
pub inline fn Groups.new<T: Plain + Equal>(rows: [Keyed<T>], count: Size, blank: T) -> Groups<T> {
  claim result.count() == count and result.items.size == rows.size
  claim every group: Int { result.members(group) == items_with(group, rows) }

  spec keys = rows.map(row => Int(row.key))
  var bounds = List<u32>.filled(count + 1, 0), items = List.filled(rows.size, blank)
  for at, row in rows {
    invariant every i in 0..at { keys[i] < count }
    invariant every group in 0..count + 1 { bounds[group] == keys[..at].count(k => k == group) }

    prove keys[..at + 1] == keys[..at] + [Int(row.key)]
    bounds[..count][row.key] += 1
  }

  proof starts_rise(keys, count)
  for next in 1..bounds.size {
    invariant every group in 0..next { bounds[group] == start_of(keys, group + 1) }
    invariant every group in next..count + 1 { bounds[group] == keys.count(k => k == group) }

    bounds[next] += bounds[next - 1]
  }

  // Each group is filled from its end, which leaves its bound at its start.
  for at, row in reverse rows {
    invariant every group in 0..count + 1 {
      bounds[group] == start_of(keys, group) + keys[..at].count(k => k == group)
    }

    invariant every group in 0..count + 1 { bounds[group] <= start_of(keys, group + 1) }
    invariant every group in 0..count {
      items[bounds[group]..start_of(keys, group + 1)] == items_with(group, rows[at..])
    }

    prove keys[..at + 1] == keys[..at] + [Int(row.key)]
    prove rows[at..] == [row] + rows[at + 1..]
    spec before = items
    spec ends = bounds
    edit bound = bounds[row.key]
    bound -= 1
    items[bound] = row.item
    prove every group in 0..count {
      items[bounds[group]..start_of(keys, group + 1)]
        == (if group == row.key { [row.item] } else { [] })
          + before[ends[group]..start_of(keys, group + 1)]
    }
  }

  Groups { items, bounds }
}

spec fn start_of(keys: [Int], group: Int) -> Int {
  opaque

  claim 0 <= result <= keys.size

  keys.count(key => key < group)
}

proof fn starts_rise(keys: [Int], count: Int) {
  require count >= 0, every key in keys { 0 <= key < count }

  claim start_of(keys, 0) == 0 and start_of(keys, count) == keys.size
  claim every group in 0..count + 1 {
    start_of(keys, group + 1) == start_of(keys, group) + keys.count(key => key == group)
  }

  claim every j in 0..count + 2 {
    every i in 0..j { start_of(keys, i) <= start_of(keys, j) }
  }
}
