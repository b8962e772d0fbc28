// Returns the priority and round of each job that's released.
fn Kernel.released_at(edit self, now: Time) -> List<(Int, Int)> {
  var jobs = List<(Int, Int)>()
  while @release_next(now) is some(release) { jobs.push((release.job.priority, release.job.round)) }
  jobs.sorted()
}

test "a more urgent release preempts, and the other job resumes" {
  var kernel = Kernel(each(Policy.all), [10, 10], ceilings: [0, 1])
  expect kernel.running() is none
  kernel.hand_off(1)
  expect kernel.released_at(0) == [(1, 0)]
  kernel.hand_off(0)
  expect kernel.released_at(1) == [(0, 0)]
  expect kernel.running() == Job { priority: 0, round: 0 }
  kernel.finish(0, now: 2)
  expect kernel.running() == Job { priority: 1, round: 0 }
  kernel.finish(1, now: 3)
  expect kernel.running() is none
}

test "a busy processor lets a burst through one period at a time" {
  var kernel = Kernel(:guarded, [10, 100], ceilings: [0, 1])
  for priority in [0, 0, 0, 1] { kernel.hand_off(priority) }
  expect kernel.released_at(0) == [(0, 0), (1, 0)]
  kernel.finish(0, now: 2)
  expect kernel.released_at(2) == [] and kernel.next_timer() == 10
  expect kernel.released_at(10) == [(0, 1)] and kernel.next_timer() == 20
  expect kernel.released_at(20) == [(0, 2)] and kernel.next_timer() is none
}

test "going idle releases one round of every held stage" {
  var kernel = Kernel(:guarded, [10, 20], ceilings: [0, 1])
  for priority in [0, 0, 0, 1, 1] { kernel.hand_off(priority) }
  expect kernel.released_at(0) == [(0, 0), (1, 0)]
  kernel.finish(0, now: 1)
  expect kernel.released_at(1) == []
  kernel.finish(1, now: 2)
  expect kernel.released_at(2) == [(0, 1), (1, 1)] and kernel.next_timer() == 12
}

test "without guards, a burst is released at once and runs in order" {
  var kernel = Kernel(:immediate, [10], ceilings: [0])
  for _ in 0..3 { kernel.hand_off(0) }
  expect kernel.released_at(0) == [(0, 0), (0, 1), (0, 2)] and kernel.next_timer() is none
  for round in 0..3 {
    expect kernel.running() == Job { priority: 0, round }
    kernel.finish(0, now: round + 1)
  }

  expect kernel.running() is none
}

// Releases a round of this stage, and returns the priority that then runs.
fn Kernel.running_after(edit self, priority: Size, now: Time) -> Size? {
  @hand_off(priority)
  expect @released_at(now) == [(priority, 0)]
  @running()?.priority
}

test "only a stage above the ceiling preempts a holder, which resumes ahead of the others" {
  var kernel = Kernel(each(Policy.all), [10, 10, 10, 10], ceilings: [0, 1, 2, 1])
  expect kernel.running_after(3, now: 0) == 3 and kernel.lock()
  expect kernel.running_after(2, now: 1) == 3
  expect kernel.running_after(1, now: 2) == 3
  expect kernel.running_after(0, now: 3) == 0 and kernel.lock()
  kernel.unlock()
  kernel.finish(0, now: 4)
  expect kernel.running()?.priority == 3 and not kernel.lock()
  kernel.unlock()
  expect kernel.running()?.priority == 1
}

test "a holder can finish while a more urgent stage waits, and that isn't an idle moment" {
  var kernel = Kernel(each(Policy.all), [10, 10], ceilings: [0, 0])
  expect kernel.running_after(1, now: 0) == 1 and kernel.lock()
  expect kernel.running_after(0, now: 1) == 1
  kernel.unlock()
  kernel.finish(1, now: 2)
  expect kernel.running() == Job { priority: 0, round: 0 } and kernel.idle_at == 0
}
