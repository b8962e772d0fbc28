// The command line: reads a workload, and prints what was asked for.
import cli
import io
import parallel
import system
import ./gate { Policy, Time }
import ./machine { Run }
import ./outcome
import ./parse
import ./plan { Plan }
import ./report
import ./run_length
import ./workload { Workload }

// Runs periodic task chains across processors, with release guards and without.
data Options {
  file: cli.File?,       // the processors and chains, or else standard input
  duration: RunLength?,  // start rounds for this long, by default up to 1,000 of the longest period
  seed: Int = 1,         // picks each round's costs from their ranges
  trace: Policy?,        // list the events of one run, in place of the report
}

type RunLength = Int where it >= 1

Options is cli.Cli {
  file as "FILE", duration as "--for TICKS", trace as "--trace"
}

fn execute(options: Options) {
  workload = parse.parse(io.reader_or_stdin(options.file?.path()).read_all())
  plan = Plan(workload)
  duration = options.duration else run_length.default_duration(plan)
  if options.trace is some(policy) {
    print_trace(workload, plan, Run { policy, duration, seed: options.seed })
  } else {
    print_report(workload, plan, duration, options)
  }
}

fn print_trace(workload: Workload, plan: Plan, run: Run) {
  io.with_stdout(add => {
    machine.simulate(plan, run, event => add(report.trace_line(workload, plan, event)))
  })
}

fn print_report(workload: Workload, plan: Plan, duration: Time, options: Options) {
  findings = parallel.map([Policy.guarded, :immediate], policy => {
    outcome.measure(workload, plan, Run { policy, duration, seed: options.seed })
  })

  setup = report.Setup { duration, is_default: options.duration is none, seed: options.seed }
  text = report.report(workload, plan, setup, guarded: findings[0], immediate: findings[1])
  io.with_stdout(add => add(text))
}

fn refuse(message: Str) -> u8 { io.report(2, "guarded: {system.unquoted_line(message)}") }

fn main() -> u8 {
  options = cli.read<Options>("guarded") catch e { return cli.report(e) }
  execute(options) catch e {
    return match e {
      parse.Invalid(invalid) => refuse("line {invalid.line_number}: {invalid.message}")
      run_length.TooLong(run) => refuse(
        if run.could_be_shortened {
          "the run could overflow the 64-bit clock, so shorten --for"
        } else {
          "the first rounds alone could overflow the 64-bit clock, so use a larger unit of time"
        }
      )
      io.Error(reason) => refuse("{reason}")
    }
  }

  0
}
