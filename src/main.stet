// impact-fees [FILE] --as-of DATE [--json]
import cli
import io
import json
import system
import time { Date }
import ./impact_fees { reconcile }
import ./records { Records }
import ./summary { summarize }

// Lists a school district's extra charges, refunds and next money at risk.
data Options {
  file: cli.File?,  // the district's records, as JSON (standard input if it's left out)
  as_of: Date,      // the day to report on, such as 2027-01-08
  as_json: Bool,    // print the whole report as JSON
}

Options is cli.Cli { file as "FILE", as_of as "--as-of DATE", as_json as "--json" }

fn report_on(input: [u8], options: Options) -> Text {
  report = reconcile(json.decode_strict<Records>(input), options.as_of)
  if options.as_json { json.pretty(json.encode(report)) + "\n" } else { summarize(report) }
}

fn complain(exit_code: u8, message: Str) -> u8 {
  io.report(exit_code, "impact-fees: {system.unquoted_line(message)}")
}

fn main() -> u8 {
  options = cli.read<Options>("impact-fees") catch e { return cli.report(e) }
  input = io.reader_or_stdin(options.file?.path()).read_all() catch e { return complain(2, "{e}") }
  output = report_on(input, options) catch e { return complain(1, "{e}") }
  io.with_stdout(add => add(output)) catch e { return complain(3, "the output is incomplete: {e}") }
  0
}
