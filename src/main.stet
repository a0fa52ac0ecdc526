// icetime FILE [--revise REPORT --from DATE] [--only SECTION]
import cli
import io
import system
import time
import ./changes
import ./make_up
import ./plan
import ./report { Section }
import ./report_file
import ./revision { AlreadyOver }
import ./rink { Rink }
import ./rink_file { FileError }
import ./season
import ./week

// Divides a season of rink time among clubs.
data Options {
  file: cli.File,     // the rink's hours, closures and groups
  revise: cli.File?,  // revise this whole report, which was printed earlier
  from: time.Date?,   // the first date on which a revision may give out ice
  only: Section?,     // print just this section
}
  where (revise is none) == (from is none), "--revise and --from go together",
    revise is not none or only != :changes, "--only changes needs --revise"

Options is cli.Cli {
  file as "FILE", revise as "--revise REPORT", from as "--from DATE", only as "--only"
}

fn Options.chosen_from(self, sections: [Section]) -> List<Section> {
  sections.filter(section => @only is none or @only == section)
}

fn report_error(exit_code: u8, message: Str) -> u8 {
  io.report(exit_code, "icetime: {system.unquoted_line(message)}")
}

fn report_mistake(error: FileError) -> u8 {
  report_error(
    1,
    if error.line is some(line) { "line {line}: {error.message}" } else { error.message },
  )
}

fn main() -> u8 {
  options = cli.read<Options>("icetime") catch e { return cli.report(e) }
  text = io.read_text(options.file.path()) catch e { return report_error(2, "{e}") }
  rink = rink_file.parse(text) catch e { return report_mistake(e) }

  if options.revise is some(sent) and options.from is some(date) {
    return print_revision(rink, sent.path(), date, options.chosen_from(Section.all))
  }

  repeated = plan.repeat_weeks(week.build(rink, week.usual_effort))
  completed = make_up.trade_for_better_hours(rink, make_up.complete(rink, repeated))
  print_report(report.sections_text(completed, options.chosen_from(report.usual_sections)))
}

// This and the next return the exit code.
fn print_revision(rink: Rink, sent: Path, date: time.Date, sections: [Section]) -> u8 {
  from = season.index_of(rink, date.day_number())
    else return report_error(2, "--from {date} isn't in the season")
  text = io.read_text(sent) catch e { return report_error(2, "{e}") }
  published = report_file.parse(rink, text) catch e {
    return report_error(1, "the report's line {e.line}: {e.message}")
  }

  revised = revision.revise(published, from) catch e {
    return match e {
      FileError(mistake) => report_mistake(mistake)
      AlreadyOver(over) => {
        name = rink.groups[over.group].name
        report_error(1, "the sessions of {name} before {date} exceed its entitlement")
      }
    }
  }

  changed = changes.between(published.sessions, revised.season)
  print_report(report.sections_text(revised, sections, changed))
}

fn print_report(text: Str) -> u8 {
  io.with_stdout(print => print(text)) catch e {
    return report_error(3, "the output is incomplete: {e}")
  }

  0
}
