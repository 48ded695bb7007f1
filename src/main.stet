// retile [--json] [--wrap] [--align N] [FILE]
//
// Reads a desktop's screens and windows, and prints where each window should go.
import cli
import io
import json
import ./desktop
import ./geometry { Step }
import ./plan
import ./report

// Retiles windows after monitors come or go. Reads JSON from FILE, or from standard input.
data Options {
  file: cli.File?,
  json: Bool,       // print JSON in place of a table
  wrap: Bool,       // wrap windows into rows, in reading order, where that shows more of them
  align: Step = 1,  // move the edges between windows to multiples of N, if there's room
}

Options is cli.Cli { file as "FILE", align as "--align N" }

// Nothing is printed until the input has been read, and none that was read has a parked frame.
claim before io.write_stdout(_) {
  read_desktop returned _ and every json.decode_strict<desktop.Desktop>(_, _, _) returned given {
    every window in given.windows { window.frame.x != -32000 or window.frame.y != -32000 }
  }
}

// cli only prints the help.
claim never uses Stdout except [io.write_stdout, cli.read, cli.report]

fn read_desktop(file: cli.File?) -> desktop.Desktop {
  desktop.parse(io.reader_or_stdin(file?.path()).read_all())
}

fn main() -> u8 {
  options = cli.read<Options>("retile") catch e { return cli.report(e) }
  input = read_desktop(options.file) catch e { return io.report(2, "retile: {e}") }
  plans = plan.for_desktop(input, options.wrap, options.align)
  output = if options.json { report.as_json(plans, options.wrap) } else { report.as_text(plans) }
  io.write_stdout(output) catch e { return io.report(3, "retile: the output is incomplete: {e}") }
  0
}
