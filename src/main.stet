// downround [--json] [FILE]
import cli
import down_round { Terms, Unworkable }
import io
import json
import system
import ./report

const unworkable = 1
const bad_input = 2
const output_lost = 3

// Prices a funding round from its terms in JSON, which come from FILE or standard input.
data Options {
  file: cli.File?,
  as_json: Bool,  // print the outcome as JSON
}

Options is cli.Cli { file as "FILE", as_json as "--json" }

fn main() -> u8 {
  options = cli.read<Options>("downround", prints_help: false) catch e {
    if e.reason is :help { return write_output(e.help.map(line => "{line}\n").join("")) }
    return cli.report(e)
  }

  round = read_terms(options.file) catch e {
    return match e {
      // The error's own text is meant for logs, and hides which holder it's about.
      json.Error(bad) if not bad.path.is_empty() =>
        report_error(bad_input, "\"{bad.path}\": {bad.reason}")
      else => report_error(bad_input, "{e}")
    }
  }

  outcome = down_round.resolve(round) catch e {
    return match e {
      Unworkable(why) => report_error(unworkable, "unworkable: {why}")
      else => report_error(bad_input, "{e}")
    }
  }

  output = if options.as_json {
    json.pretty(json.encode(outcome)) + "\n"
  } else {
    report.text(outcome)
  }

  write_output(output)
}

// Returns the exit code.
fn write_output(output: Str) -> u8 {
  io.with_stdout(add => add(output)) catch e {
    return report_error(output_lost, "the output is incomplete: {e}")
  }

  0
}

// Reading is strict, since a misspelled "waivers" would otherwise be skipped and change the answer.
fn read_terms(file: cli.File?) -> Terms {
  json.decode_strict<Terms>(io.reader_or_stdin(file?.path()).read_all())
}

fn report_error(exit_code: u8, message: Str) -> u8 {
  io.report(exit_code, "downround: {system.unquoted_line(message)}")
}
