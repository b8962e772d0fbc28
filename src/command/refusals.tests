// What the command refuses, and what it then says.
import server/scenarios { CommandResult, run_command }
import ../main { with_tool }
import ../workload { max_ticks }

const shorten = "the run could overflow the 64-bit clock, so shorten --for"

const larger_unit =
  "the first rounds alone could overflow the 64-bit clock, so use a larger unit of time"

fn refusal(message: Str) -> CommandResult {
  CommandResult { exit_code: 2, stderr: "guarded: {message}\n" }
}

fn costly_chain(name: Str, stages: Int, offset: Int = 0) -> Text {
  var text = "chain {name} period {max_ticks} offset {offset}\n"
  for n in 0..stages { text.add("stage s{n} on p cost {max_ticks}\n") }
  text
}

test "input that can't be used is refused" with scenarios {
  with_tool(() => {
    expect run_command("x") == refusal("\"x\": no such file or folder")
    expect run_command("", input: "\nchain c") == refusal("line 2: chain c needs a period")
    expect run_command("bunching --for 0").exit_code == 2
    expect run_command("bunching --for {Int.max_value()}") == refusal(shorten)
  })
}

test "a lock that can't be used is refused, by its line" with scenarios {
  elsewhere = "processor a\nprocessor b\nlock map on a\nchain c period 10\n"
    + "stage s on b cost 3 uses map for 2\n"
  too_long = "processor a\nlock map on a\nchain c period 10\n"
    + "stage s on a cost 2..4 uses map for 4\nstage t on a cost 2..4 uses map for 5\n"
  with_tool(() => {
    expect run_command("", input: elsewhere) == refusal("line 5: lock map is on another processor")
    expect run_command("", input: too_long)
      == refusal("line 5: a lock's time is a whole number of ticks from 1 to 4")
  })
}

test "a share that can't be used is refused, by its line" with scenarios {
  chain = "processor drives\nchain sway period 40\n"
  zero = "{chain}  stage plan on drives cost 3\n  stage drive on drives cost 12 share 0\n"
  twice = "{chain}  stage plan on drives cost 3 share 5 share 5\n  stage drive on drives cost 12\n"
  too_much = "{chain}  stage plan on drives cost 3\n  stage drive on drives cost 12 share 41\n"
  with_tool(() => {
    expect run_command("", input: zero)
      == refusal("line 4: a share is a whole number of ticks from 1 to 1,000,000,000,000,000")
    expect run_command("", input: twice) == refusal(
      "line 3: expected: stage NAME on PROCESSOR cost TICKS[..TICKS] [uses LOCK for TICKS] [share TICKS]"
    )
    expect run_command(each("", "--trace guarded"), input: too_much)
      == refusal("line 2: chain sway's given shares add up to 41, but its deadline is 40")
  })
}

test "shares that are all given, and fall short of the deadline, are refused" with scenarios {
  input = """
    processor p
    chain sway period 40
      stage plan on p cost 3 share 20
      stage drive on p cost 12 share 19
    chain lamp period 7
      stage show on p cost 1
    """
  with_tool(() => {
    expect run_command("", input: input)
      == refusal("line 2: chain sway's given shares add up to 39, but its deadline is 40")
  })
}

test "a stage's lock is refused before its share, even if the share comes first" with scenarios {
  input = """
    processor p
    chain sway period 40
      stage drive on p cost 12 share 0 uses setpoint for 1
    """
  with_tool(() => {
    expect run_command("", input: input)
      == refusal("line 3: no lock named setpoint is declared above")
  })
}

test "if no run is short enough, the advice is to change the unit" with scenarios {
  options = each("", "--for 1", "--for 99999999", "--trace guarded", "--for 1 --trace immediate")
  with_tool(() => {
    expect run_command(options, input: "processor p\n{costly_chain("c", 9300)}")
      == refusal(larger_unit)
  })
}

test "if a shorter run would do, the advice is to shorten it" with scenarios {
  input = "processor p\nchain c period 1\n  stage s on p cost {max_ticks}\n"
  with_tool(() => {
    expect run_command("--for 10000", input: input) == refusal(shorten)
  })
}

// The clock has room for 9,222 of these stages. Those of `later` may start after the first tick.
test "a refusal advises a shorter run just when the shortest one works" with scenarios {
  input = "processor p\n"
    + costly_chain("first", stages: each(9220..9224))
    + costly_chain("later", stages: 1, offset: each(0, 1))
  trace = each("", "--trace guarded")
  with_tool(() => {
    shortest = run_command("--for 1 {trace}", input: input)
    expect shortest.exit_code == 0 or shortest == refusal(larger_unit)
    expect run_command("--for {2 * max_ticks} {trace}", input: input)
      == refusal(if shortest.exit_code == 0 { shorten } else { larger_unit })
  })
}
