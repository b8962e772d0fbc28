// A fixed number of alarms, kept in a tournament tree. Unlike in a heap, any of them can be reset,
// and neither that nor finding the next one takes a branch that depends on the times.
import ./gate { Time }

pub const off = Int.max_value()

// Node n holds the earlier of nodes 2n and 2n + 1. The root is node 1, and alarm i is node
// `leaves + i`.
pub type Alarms { nodes: List<Time>, leaves: Size }

pub fn Alarms.new(count: Size) -> Alarms {
  var leaves = 1
  while leaves < count { leaves *= 2 }
  Alarms { nodes: List.filled(2 * leaves, off), leaves }
}

pub fn Alarms.next_time(self) -> Time { @nodes[1] }

// The lowest of the alarms that are set for `next_time()`.
pub fn Alarms.next_alarm(self) -> Size {
  time = @next_time()
  var node = 1
  while node < @leaves { node = 2 * node + Int(@nodes[2 * node] != time) }
  node - @leaves
}

pub fn Alarms.set(edit self, alarm: Size, time: Time) {
  var node = @leaves + alarm, earliest = time
  @nodes[node] = time
  while node > 1 {
    earliest = min(earliest, @nodes[node ^ 1])
    node >>= 1
    @nodes[node] = earliest
  }
}

test "agrees with a search of all the alarms" (last: u8, steps: List<(u8, u8?)>) {
  count = Int(last) + 1
  var alarms = Alarms(count), model = List.filled(count, off)
  for (pick, setting) in steps {
    time = if setting is some(small) { Int(small) } else { off }
    alarms.set(pick % count, time)
    model[pick % count] = time
    expect model.min() == alarms.next_time()
    expect model.find(alarms.next_time()) == alarms.next_alarm()
  }
}
