// The command line: reads a workload, and prints what was asked for.
import cli
import io
import system
import ./parse

// Runs periodic task chains across processors, with release guards and without.
data Options {
  file: cli.File?,  // the processors and chains, or else standard input
}

Options is cli.Cli { file as "FILE" }

fn run(options: Options) {
  workload = parse.parse(io.reader_or_stdin(options.file?.path()).read_all())
  for chain in workload.chains {
    Console.print("{chain.name}: {chain.stages.map(stage => stage.name).join(" ")}")
  }
}

fn refuse(message: Str) -> u8 { io.report(2, "guarded: {system.unquoted_line(message)}") }

fn main() -> u8 {
  options = cli.read<Options>("guarded") catch e { return cli.report(e) }
  run(options) catch e {
    return match e {
      parse.Invalid(invalid) => refuse("line {invalid.line_number}: {invalid.message}")
      io.Error(reason) => refuse("{reason}")
    }
  }

  0
}
