test "every part of the format" {
  text = "\u{feff}# a crane\r\nprocessor a\r\nbus b\n\n"
    + "chain sway offset 3 period 20 deadline 35  # in any order\n"
    + "  stage sense on b cost 2..4\n\tstage drive on a cost 5\n"
    + "chain lamp period 7\nstage sense on a cost 1"
  workload = parse(text)
  expect workload.processors == [Processor { name: "a" }, Processor { name: "b", is_bus: true }]
  expect workload.chains == [
    Chain {
      name: "sway",
      period: 20,
      deadline: 35,
      offset: 3,
      stages: [
        Stage { name: "sense", processor: 1, cost: Cost { best: 2, worst: 4 } },
        Stage { name: "drive", processor: 0, cost: Cost { best: 5, worst: 5 } },
      ],
    },
    Chain {
      name: "lamp",
      period: 7,
      deadline: 7,
      offset: 0,
      stages: [Stage { name: "sense", processor: 0, cost: Cost { best: 1, worst: 1 } }],
    },
  ]
}

fn complaint(input: [u8]) -> Text {
  _ = parse(input) catch e { return "{e.line_number}: {e.message}" }
  "accepted"
}

fn after_a_chain(line: Str) -> Text {
  complaint("processor p\nchain c period 9\nstage s on p cost 1\n{line}")
}

test after_a_chain {
  "processor p"                        => "4: there's already a processor named p"
  "processor q r"                      => "4: expected: processor NAME"
  "bus p"                              => "4: there's already a processor named p"
  "bus"                                => "4: expected: bus NAME"
  "chain c period 1"                   => "4: there's already a chain named c"
  "chain d deadline 1"                 => "4: chain d needs a period"
  "chain d period"                     => "4: expected: chain NAME period TICKS [deadline TICKS] [offset TICKS]"
  "chain d period 1 period 2"          => "4: expected: chain NAME period TICKS [deadline TICKS] [offset TICKS]"
  "chain d period 1\n"                 => "4: chain d has no stages"
  "chain d period 1\nchain e period 1" => "4: chain d has no stages"
  "stage s on p cost 1"                => "4: this chain already has a stage named s"
  "stage t on q cost 1"                => "4: no processor named q is declared above"
  "stage t on p cost 3..2"             => "4: a cost range goes from low to high"
  "stage t on p"                       => "4: expected: stage NAME on PROCESSOR cost TICKS[..TICKS] [uses LOCK for TICKS] [share TICKS]"
  "stage t\u{1b} on p cost 1"          => "4: the line has a control character"
  "task t"                             => "4: expected processor, bus, lock, chain or stage, and then a name"
  "stage t on p cost 1000000000000000" => "accepted"
}

const with_locks =
  "processor p\nprocessor q\nbus can\nlock file on q\nlock map on p\nchain c period 9\n"

test "a stage's lock is one of its own processor's, and a lock needn't be used" {
  workload = parse("{with_locks}lock log on p\nstage s on p cost 2..4 uses log for 3")
  expect workload.processors.map(processor => processor.locks) == [["map", "log"], ["file"], []]
  expect workload.chains[0].stages[0].lock_use == LockUse { lock: 1, ticks: 3 }
}

fn after_locks(line: Str) -> Text { complaint("{with_locks}{line}") }

test after_locks {
  "lock map on p"                                 => "7: there's already a lock named map"
  "lock map on q"                                 => "7: there's already a lock named map"
  "lock log on can"                               => "7: can is a bus, and a bus can't have a lock"
  "lock log on r\nprocessor r"                    => "7: no processor named r is declared above"
  "lock log"                                      => "7: expected: lock NAME on PROCESSOR"
  "stage s on p cost 1 uses log for 1\nlock log on p" => "7: no lock named log is declared above"
  "stage s on q cost 1 uses map for 1"            => "7: lock map is on another processor"
  "stage s on can cost 1 uses map for 1"          => "7: lock map is on another processor"
  "stage s on p cost 2..4 uses map for 0"         => "7: a lock's time is a whole number of ticks from 1 to 4"
  "stage s on p cost 2..4 uses map for 5"         => "7: a lock's time is a whole number of ticks from 1 to 4"
  "stage s on p cost 2..4 uses map for 4"         => "accepted"
  "lock p on p\nstage s on p cost 1 uses p for 1" => "accepted"
}

test "a stage uses one lock, for a stated time" {
  ending = each("uses map", "uses map for", "uses map for 1 uses map for 1")
  expect after_locks("stage s on p cost 1 {ending}").starts_with("7: expected: stage NAME")
}

test "a share comes before or after a stage's lock, which may itself be named share" {
  ending = each("share 3 uses share for 2", "uses share for 2 share 3")
  workload = parse("{with_locks}lock share on p\nstage s on p cost 4 {ending}\nstage t on p cost 1")
  expect workload.chains[0].stages[0].lock_use == LockUse { lock: 1, ticks: 2 }
  expect workload.chains[0].stages.map(stage => stage.share) == [3, none]
}

test "a stage has one share, after its cost" {
  ending = each(
    "cost 1 share",
    "cost 1 share 9 share 9",
    "cost 1 share 9 uses map for 1 share 9",
    "cost 1 uses map share 9 for 1",
    "share 9 cost 1",
  )
  expect after_locks("stage s on p {ending}").starts_with("7: expected: stage NAME")
}

// Each case mends the mistake that the one before it was refused for.
test "a stage with several mistakes is refused for the same one, whichever option comes first" {
  (start, lock, share, message) = each(
    ("s on r cost 0", "uses log for 5", "share", "expected: stage NAME"),
    ("s on r cost 0", "uses log for 5", "share 0", "this chain already has a stage named s"),
    ("t on r cost 0", "uses log for 5", "share 0", "no processor named r"),
    ("t on p cost 0", "uses log for 5", "share 0", "a cost is"),
    ("t on p cost 4", "uses log for 5", "share 0", "no lock named log"),
    ("t on p cost 4", "uses file for 5", "share 0", "lock file is on another processor"),
    ("t on p cost 4", "uses map for 5", "share 0", "a lock's time is"),
    ("t on p cost 4", "uses map for 4", "share 0", "a share is"),
  )
  ending = each("{lock} {share}", "{share} {lock}")
  expect after_locks("stage s on p cost 1\nstage {start} {ending}").starts_with("8: {message}")
}

// A chain with a stage for each share, where 0 stands for none. Another chain may follow it.
fn with_shares(deadline: Int, shares: [Int]) -> Text {
  var text = "processor p\nchain c period 5 deadline {deadline}\n"
  for at, share in shares {
    text.add("stage s{at} on p cost 3{if share == 0 { "" } else { " share {share}" }}\n")
  }

  complaint(text + each("", "chain d period 5\nstage s on p cost 1"))
}

test with_shares {
  9, [9]                 => "accepted"
  9, [1, 8]              => "accepted"
  9, [8, 0]              => "accepted"
  9, [0, 4, 5, 0]        => "accepted"
  max_ticks, [max_ticks] => "accepted"
  9, [8]                 => "2: chain c's given shares add up to 8, but its deadline is 9"
  9, [4, 4]              => "2: chain c's given shares add up to 8, but its deadline is 9"
  9, [5, 5]              => "2: chain c's given shares add up to 10, but its deadline is 9"
  9, [0, 10]             => "2: chain c's given shares add up to 10, but its deadline is 9"
  9, [5, 0, 5]           => "2: chain c's given shares add up to 10, but its deadline is 9"
}

test "shares that add up to more than 64 bits are refused like any others" {
  expect with_shares(9, List.filled(10_000, max_ticks))
    == "2: chain c's given shares add up to 10000000000000000000, but its deadline is 9"
}

test "a number has to be in range" {
  word = each("0", "-1", "1.5", "2..", "1000000000000001", "99999999999999999999")
  range = "is a whole number of ticks from 1 to 1,000,000,000,000,000"
  expect after_a_chain("stage t on p cost {word}") == "4: a cost {range}"
  expect after_a_chain("chain d period {word}") == "4: a period {range}"
  expect after_a_chain("chain d period 1 deadline {word}") == "4: a deadline {range}"
  expect after_a_chain("stage t on p cost 1 share {word}") == "4: a share {range}"
}

test "input that has no chain, or isn't text" {
  expect complaint("") == "1: the input ends without a chain"
  expect complaint("stage s on p cost 1") == "1: a stage needs a chain above it"
  expect complaint([0xff]) == "1: the line isn't UTF-8"
}

test "a carriage return doesn't hide the next stage in a comment" {
  expect after_a_chain("# the hoist\rstage t on p cost 8\r")
    == "4: the comment has a line break that isn't LF or CR LF"
}

test "whatever ends a line, the next one is read or else the input is refused" {
  ending = each("\n", "\r\n", "\r\r\n", "\r", "\u{b}", "\u{c}", "\u{85}", "\u{2028}", "\u{2029}")
  comment = each("", "#", " # a note ")
  lines = ["processor p", "chain c period 9", "stage s on p cost 1", "", "stage t on p cost 8"]
  odd = each(0..lines.size)
  var text = ""
  for at, line in lines {
    text.add(if at == odd { "{line}{comment}{ending}" } else { "{line}\n" })
  }

  if complaint(text) == "accepted" {
    expect parse(text) == parse(lines.join("\n"))
  } else {
    expect not ending.ends_with("\n")
  }
}
