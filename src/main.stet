// icetime FILE [--only SECTION]
import cli
import io
import system
import ./make_up
import ./plan
import ./report { Section }
import ./rink_file
import ./week

// Divides a season of rink time among clubs.
data Options {
  file: cli.File,  // the rink's hours, closures and groups
  only: Section?,  // print just this section
}

Options is cli.Cli { file as "FILE", only as "--only" }

fn report_error(exit_code: u8, message: Str) -> u8 {
  io.report(exit_code, "icetime: {system.unquoted_line(message)}")
}

fn main() -> u8 {
  options = cli.read<Options>("icetime") catch e { return cli.report(e) }
  text = io.read_text(options.file.path()) catch e { return report_error(2, "{e}") }
  rink = rink_file.parse(text) catch e {
    return report_error(
      1,
      if e.line is some(line) { "line {line}: {e.message}" } else { e.message },
    )
  }

  repeated = plan.repeat_weeks(week.build(rink, week.usual_effort))
  completed = make_up.trade_for_better_hours(rink, make_up.complete(rink, repeated))
  sections = Section.all.filter(section => options.only is none or options.only == section)
  output = report.sections_text(completed, sections)
  io.with_stdout(print => print(output)) catch e {
    return report_error(3, "the output is incomplete: {e}")
  }

  0
}
