// A fixed number of alarms, kept in a tournament tree. Unlike in a heap, any of them can be reset,
// and neither that nor finding the next one takes a branch that depends on the times.
import ./gate { Time }

pub const off = Int.max_value()

// Node n holds the earlier of nodes 2n and 2n + 1. The root is node 1, and alarm i is node
// `leaves + i`.
pub type Alarms { nodes: List<Time>, leaves: Size }
  claim @leaves >= 1 and @nodes.size == 2 * @leaves
  claim every node in 1..@leaves { holds_earlier(@nodes, node) }

spec fn holds_earlier(nodes: [Time], node: Int) -> Bool {
  0 <= 2 * node < nodes.size - 1 and nodes[node] == min(nodes[2 * node], nodes[2 * node + 1])
}

// When each alarm is set for. There may be more than were asked for.
pub spec fn Alarms.times(self) -> [Time] { @nodes[@leaves..] }

proof fn comes_from_an_alarm(alarms: Alarms, node: Int) {
  require 1 <= node < alarms.nodes.size
  decreases alarms.nodes.size - node
  claim any time in alarms.times() { alarms.nodes[node] == time }

  if node < alarms.leaves {
    comes_from_an_alarm(alarms, 2 * node)
    comes_from_an_alarm(alarms, 2 * node + 1)
  }
}

pub fn Alarms.new(count: Size) -> Alarms {
  claim result.times().size >= count and every time in result.times() { time == off }

  var leaves = 1
  while leaves < count { leaves *= 2 }
  Alarms { nodes: List.filled(2 * leaves, off), leaves }
}

pub fn Alarms.next_time(self) -> Time {
  claim every time in @times() { result <= time }
  claim any time in @times() { result == time }

  prove every node in 1..@nodes.size { @nodes[1] <= @nodes[node] }

  proof comes_from_an_alarm(self, 1)
  @nodes[1]
}

// The lowest of the alarms that are set for `next_time()`.
pub fn Alarms.next_alarm(self) -> Size {
  claim @times().get(result) == @next_time()

  time = @next_time()
  var node = 1
  while node < @leaves {
    invariant 1 <= node < @nodes.size and @nodes[node] == time

    node = 2 * node + Int(@nodes[2 * node] != time)
  }

  node - @leaves
}

pub fn Alarms.set(edit self, alarm: Size, time: Time) {
  claim @times() == (old self).times().with_item_at(alarm, time)

  var node = @leaves + alarm, earliest = time
  @nodes[node] = time
  while node > 1 {
    invariant 1 <= node < @nodes.size and @nodes[node] == earliest
    invariant every other in 1..@leaves { other == node / 2 or holds_earlier(@nodes, other) }

    earliest = min(earliest, @nodes[node ^ 1])
    node >>= 1
    @nodes[node] = earliest
  }
}

test "agrees with a search of all the alarms" (last: u8, steps: List<(u8, u8?)>) {
  count = Int(last) + 1
  var alarms = Alarms(count), model = List.filled(count, off)
  for (pick, setting) in steps {
    time = if setting is some(small) { Int(small) } else { off }
    alarms.set(pick % count, time)
    model[pick % count] = time
    expect model.min() == alarms.next_time()
    expect model.find(alarms.next_time()) == alarms.next_alarm()
  }
}
