// lighten FILE
//
// Reads a description of a client's hair, and prints a timing sheet for lightening it.
import cli
import io
import system
import ./forecast
import ./job
import ./planner
import ./report
import ./sheet { Sheet }

// Plans when to apply and rinse lightener, so that each section's bands reach one shade together.
data Options {
  file: cli.FileOrDash,  // the job as JSON, or - for standard input
}

Options is cli.Cli { file as "FILE" }

// Prints the message on standard error, with any control characters escaped, and returns the code.
fn report_error(exit_code: u8, message: Str) -> u8 {
  io.report(exit_code, "lighten: {system.unquoted_line(message)}")
}

fn main() -> u8 {
  // The only sheet that's written is a checked one, for the job that was read.
  claim before io.write_stdout(bytes) {
    any job.read(_) returned request {
      any report.render(checked) returned text {
        identical(checked.request, request) and bytes == text.bytes
      }
    }
  }

  claim never uses Stdout except [io.write_stdout, cli.read, cli.report]

  options = cli.read<Options>("lighten") catch e { return cli.report(e) }
  source = io.reader_or_stdin(options.file.path()).read_all() catch e {
    return report_error(2, "{e}")
  }

  request = job.read(source) catch e { return report_error(1, e.message) }
  bands = forecast.model_bands(request)
  steps = planner.plan(request, bands)

  io.write_stdout(report.render(Sheet(request, bands, steps))) catch e {
    return report_error(3, "the sheet is incomplete: {e}")
  }

  0
}
