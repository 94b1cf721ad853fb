fn trail_of(items: [u16]) -> Trail {
  var trail = Trail()
  for item in items { trail.push(item) }
  trail
}

// Each change pushes or pops many items, so that it splits and joins runs.
type Change = push(u8) | pop(u8)
type Changes = List<Change> where it.size <= 30

test "a trail agrees with a list, and how it was made doesn't show" (changes: Changes) {
  var trail = Trail(), model = List<u16>(), next: u16 = 0
  for change in changes {
    (before, items_before) = (trail, model)
    match change {
      :push(count) => for _ in 0..count {
        trail.push(next)
        model.push(next)
        next += 1
      }
      :pop(count) => for _ in 0..count { expect trail.pop() == model.pop() }
    }

    expect trail.items() == model and trail.size == model.size and trail.last() == model.last()
    expect trail == trail_of(model) and (trail == before) == (model == items_before)
    expect before.items() == items_before
  }
}

test "a very long trail can be a key" {
  items = List.filled_by(1_000_000, i => u16(i % 1000))
  trails = Set.of([trail_of(items)])
  expect trails.has(trail_of(items)) and not trails.has(trail_of([u16(1)].list() + items[1..]))
}
