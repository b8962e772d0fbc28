// The priorities that have released work on one processor, as a bitmap.

pub type ReadySet {
  words: List<u64>,
  count: Int = 0,
  lowest: Size = 0,  // the lowest member, if there's any
}

pub fn ReadySet.new(capacity: Size) -> ReadySet {
  ReadySet { words: List.filled(capacity.ceil_div(64), u64(0)) }
}

pub fn ReadySet.first(self) -> Size? {
  if @count == 0 { none } else { @lowest }
}

// `priority` mustn't be in the set already.
pub fn ReadySet.add(edit self, priority: Size) {
  @words[priority / 64] |= u64(1) << (priority % 64)
  @lowest = if @count == 0 { priority } else { min(@lowest, priority) }
  @count += 1
}

pub fn ReadySet.remove_first(edit self) {
  var at = @lowest / 64
  @words[at] &= @words[at] - 1
  @count -= 1
  if @count == 0 { return }

  while @words[at] == 0 { at += 1 }
  @lowest = at * 64 + @words[at].trailing_zeros()
}

test "agrees with a sorted list, across several words" (steps: List<u8?>) {
  var ready = ReadySet(256), model = List<Int>()
  for step in steps {
    if step is some(priority) {
      if model.has(priority) { continue }
      ready.add(priority)
      model.push(priority)
      model.sort()
    } else if not model.is_empty() {
      ready.remove_first()
      model.remove(0)
    }

    expect ready.first() == model.first()
  }
}
