// A gate with a period of 10, which released one round at time 5 and has two more waiting.
fn after_a_burst(policy: Policy) -> Gate {
  var gate = Gate(policy, 10)
  for _ in 0..3 { gate.hand_off() }
  _ = gate.try_release(5, 0)
  gate
}

fn next_verdict(policy: Policy, now: Time, idle_at: Time) -> Verdict {
  var gate = after_a_burst(policy)
  gate.try_release(now, idle_at)
}

test next_verdict {
  :guarded, 14, 0   => :held
  :guarded, 15, 0   => :released
  :guarded, 6, 6    => :released
  :guarded, 6, 5    => :held
  :immediate, 14, 0 => :bunched
  :immediate, 15, 0 => :released
  :immediate, 6, 6  => :released
}

test "going idle lets just one round through" {
  var gate = after_a_burst(:guarded)
  expect gate.try_release(7, 7) == :released
  expect gate.try_release(7, 7) == :held
  expect gate.guard == 17
}

test "a round isn't released before its handoff" {
  var gate = Gate(each(Policy.all), 10)
  expect gate.try_release(0, 0) == :nothing_waiting
  gate.hand_off()
  expect gate.try_release(0, 0) == :released
  expect gate.try_release(100, 50) == :nothing_waiting
}
