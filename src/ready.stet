// The priorities that have released work on one processor, as a bitmap.

pub type ReadySet {
  words: List<u64>,
  count: Int = 0,
  lowest: Size = 0,                             // the lowest member, if there's any
  pub readonly members: ProofOnly<List<Bool>>,  // by priority
}
  claim @members.size <= 64 * @words.size
  claim every at, word in @words {
    every bit in 0..64 { has_bit(word, bit) == (@members.get(64 * at + bit) == true) }
  }
  claim @count == @members.count(is_member => is_member)
  claim if @count > 0 { is_lowest(@members, @lowest) }

pub spec fn is_lowest(members: [Bool], priority: Int) -> Bool {
  0 <= priority < members.size
    and members[priority]
    and every higher in 0..priority { not members[higher] }
}

pub fn ReadySet.new(capacity: Size) -> ReadySet {
  claim result.members.size == capacity and every is_member in result.members { not is_member }

  ReadySet {
    words: List.filled(capacity.ceil_div(64), u64(0)),
    members: proof_only(range_list(0, capacity).map(_ => false)),
  }
}

pub fn ReadySet.first(self) -> Size? {
  claim if result is some(priority) {
    is_lowest(@members, priority)
  } else {
    every is_member in @members { not is_member }
  }

  if @count == 0 { none } else { @lowest }
}

pub fn ReadySet.add(edit self, priority: Size) {
  proved require @members.get(priority) == false
  claim @members == (old @members).with_item_at(priority, true)

  @words[priority / 64] |= u64(1) << (priority % 64)
  @lowest = if @count == 0 { priority } else { min(@lowest, priority) }
  @count += 1
  @members = proof_only(@members.with_item_at(priority, true))
}

pub fn ReadySet.remove(edit self, member: Size) {
  proved require @members.get(member) == true
  claim @members == (old @members).with_item_at(member, false)

  var at = member / 64
  @words[at] &= ~(u64(1) << (member % 64))
  @count -= 1
  @members = proof_only(@members.with_item_at(member, false))
  if @count == 0 or member != @lowest { return }

  while @words[at] == 0 {
    invariant every priority in 0..64 * at { @members.get(priority) != true }

    at += 1
  }

  proof lowest_bit(@words[at])

  @lowest = at * 64 + @words[at].trailing_zeros()
}

proof fn lowest_bit(word: u64) {
  require word != 0
  claim has_bit(word, word.trailing_zeros())
  claim every bit in 0..64 { bit >= word.trailing_zeros() or not has_bit(word, bit) }
}

test "agrees with a sorted list, across several words" (steps: List<u8?>) {
  var ready = ReadySet(256), model = List<Size>()
  for step in steps {
    if step is some(priority) {
      if model.find(priority) is some(at) {
        ready.remove(model.remove(at))
      } else {
        ready.add(priority)
        model.push(priority)
        model.sort()
      }
    } else if not model.is_empty() {
      ready.remove(model.remove(0))
    }

    expect ready.first() == model.first()
  }
}
