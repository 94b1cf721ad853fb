// A stack that's cheap to copy however long it is, since copies share all but their latest items.
//
// A list of the tiles around a far one would otherwise hold the whole way home once for each. A
// linked list would share it too, but comparing a long one would use up the call stack.

must only panic explicitly

part trail_layout

const block_size = 32

// A full block of items, or two runs of the same size.
type Run = block(List<u16>) | pair(Frozen<Run>, Frozen<Run>)

// The layout depends only on the size, so trails are equal exactly when their items are.
pub type Trail {
  pub readonly size: Size = 0,
  earlier: List<Frozen<Run>> = [],  // There's a run for each 1 in the count of blocks, in binary.
  latest: List<u16> = [],
}
  claim @size == @listed().size
  claim if @latest.is_empty() { @earlier.is_empty() }
  claim @layout() == layout_of(@listed())

Trail is Equal

pub fn Trail.new() -> Trail {
  claim result.listed() == []

  Trail {}
}

pub fn Trail.last(self) -> u16? {
  claim result == @listed().last()

  try @latest.last()
}

pub fn Trail.push(edit self, item: u16) {
  claim @listed() == (old self).listed() + [item]

  if @latest.size == block_size {
    var run = Frozen.of(Run.block(replace(edit @latest, []))), count = @size / block_size
    spec goal = merged(@earlier, run, count)
    while count % 2 == 0 and @earlier.pop() is some(previous) {
      invariant joined(@earlier) + run.value.listed() == (old self).listed()
      invariant merged(@earlier, run, count) == goal

      run = Frozen.of(Run.pair(previous, run))
      count /= 2
    }

    @earlier.push(run)
  }

  @latest.push(item)
  @size += 1
}

pub fn Trail.pop(edit self) -> u16? {
  claim result == (old self).listed().last()
  claim @listed() == (old self).listed()[..max((old @size) - 1, 0)]

  item = try @latest.pop()
  @size -= 1
  spec goal = layout_of((old self).listed()[..@size])
  while @latest.is_empty() and @earlier.pop() is some(run) {
    invariant joined(@earlier) + @latest + [item] == (old self).listed()
    invariant goal == if @latest.is_empty() { reopened(@earlier) } else { @layout() }

    match run {
      :block(items) => @latest = items
      :pair(first, second) => @earlier.extend([first, second])
    }
  }

  item
}

// Returns the items, oldest first.
pub fn Trail.items(self) -> List<u16> {
  claim result == @listed()

  var items = List<u16>()
  for at, run in @earlier {
    invariant items == joined(@earlier[..at])

    run.value.add_to(edit items)
  }

  items + @latest
}

// This only recurses as deep as the logarithm of the run's size.
fn Run.add_to(self, edit items: List<u16>) {
  claim items == old items + @listed()

  match self {
    :block(block) => items.extend(block)
    :pair(first, second) => {
      first.value.add_to(edit items)
      second.value.add_to(edit items)
    }
  }
}
