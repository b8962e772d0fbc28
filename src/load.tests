import ./workload { max_ticks }

fn load_of(stages: [(Span, Span)]) -> Load {
  var load = Load()
  for (cost, period) in stages { load.add(cost, period) }
  load
}

test "a processor that's exactly full isn't overloaded" {
  load = load_of([(1, 2), (1, 3), (1, 6)])
  expect not load.is_overload() and load.spare() is none and load.percentage() == "100.0%"
}

test "an overload of one part in 10^30 is seen" {
  load = load_of([(max_ticks - 1, max_ticks), (1, max_ticks - 1)])
  expect load.is_overload() and load.spare() is none and load.percentage() == "100.1%"
  expect not load_of([(max_ticks - 2, max_ticks - 1), (1, max_ticks)]).is_overload()
}

test "what's spare is rounded down, and the load up" {
  expect load_of([]).spare() == whole and load_of([]).percentage() == "0.0%"
  expect load_of([(1, 3), (2, 6)]).spare() == whole / 3
  expect load_of([(1, 3)]).percentage() == "33.4%"
  expect load_of([(max_ticks - 1, max_ticks)]).spare() == whole / max_ticks
}
