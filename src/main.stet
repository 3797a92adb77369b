// chainage FILE
//
// Prints the paving quantities that a file asks for, or else its mistakes.
import cli
import io
import ./report
import ./source

// Works out road lengths, areas, volumes and weights from stations, allowing for chainage breaks.
data Options {
  file: cli.FileOrDash,  // the estimate to work out, or - for standard input
}

Options is cli.Cli { file as "FILE" }

const has_mistakes = 1
const unreadable = 2
const output_lost = 3

fn main() -> u8 {
  // Nothing but a whole report, or the help, goes to standard output.
  claim before io.with_stdout(_) { report.run returned _ }
  claim never uses Stdout except [io.with_stdout, cli.read, cli.report]
  claim if report.run failed _ { result == has_mistakes }
  claim every report.run(_) returned output {
    result == output_lost or (result == 0 and io.printed() == output.bytes)
  }

  options = cli.read<Options>("chainage") catch e { return cli.report(e) }
  bytes = io.reader_or_stdin(options.file.path()).read_all() catch e {
    return io.report(unreadable, "chainage: {e}")
  }

  text = bytes.utf8() else return io.report(unreadable, "chainage: the file isn't UTF-8 text")

  lines = source.split_lines(text)
  output = report.run(lines) catch mistakes {
    file_name = if options.file.file() is none { "<stdin>" } else { options.file.text() }
    for mistake in mistakes.found { io.print_error(mistake.show(file_name, lines)) }
    return has_mistakes
  }

  io.with_stdout(add => add(output)) catch e {
    return io.report(output_lost, "chainage: the output is incomplete: {e}")
  }

  0
}
