// What list a trail stands for, and that the list decides its layout.

part of trail

// The list that a trail stands for.
pub spec fn Trail.listed(self) -> [u16] { joined(@earlier) + @latest }

spec fn joined(runs: [Frozen<Run>]) -> [u16] {
  last = runs.last() else return []
  joined(runs[..runs.size - 1]) + last.value.listed()
}

spec fn Run.listed(self) -> [u16] {
  match self {
    :block(items) => items
    :pair(first, second) => first.value.listed() + second.value.listed()
  }
}

spec data Layout { earlier: [Frozen<Run>], latest: [u16] }

spec fn Trail.layout(self) -> Layout { Layout { earlier: @earlier, latest: @latest } }

// Returns the layout that pushing these items would give.
spec fn layout_of(items: [u16]) -> Layout {
  claim result.latest.size <= block_size and result.latest.is_empty() == items.is_empty()

  last = items.last() else return Layout { earlier: [], latest: [] }
  before = layout_of(items[..items.size - 1])
  if before.latest.size < block_size {
    return Layout { earlier: before.earlier, latest: before.latest + [last] }
  }

  block = Frozen.of(Run.block(before.latest))
  Layout { earlier: merged(before.earlier, block, (items.size - 1) / block_size), latest: [last] }
}

// This is push's loop.
spec fn merged(runs: [Frozen<Run>], run: Frozen<Run>, count: Int) -> [Frozen<Run>] {
  claim not result.is_empty() and reopened(result) == split(runs, run.value)

  if count % 2 != 0 or runs.is_empty() { return runs + [run] }
  merged(runs[..runs.size - 1], Frozen.of(Run.pair(runs[runs.size - 1], run)), count / 2)
}

// This is pop's loop.
spec fn reopened(runs: [Frozen<Run>]) -> Layout {
  last = runs.last() else return Layout { earlier: [], latest: [] }
  split(runs[..runs.size - 1], last.value)
}

spec fn split(runs: [Frozen<Run>], run: Run) -> Layout {
  match run {
    :block(items) => Layout { earlier: runs, latest: items }
    :pair(first, second) => split(runs + [first], second.value)
  }
}

pub proof fn same_items_are_equal(a: Trail, b: Trail) {
  require a.listed() == b.listed()

  claim a == b
}
