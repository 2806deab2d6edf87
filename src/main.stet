// The command: reads the two files, runs the audit and prints its report.
import cli
import cores
import io
import logging
import ./audit
import ./checkpoints { Problem }
import ./explaining
import ./forms
import ./judging
import ./report
import ./shares { Workers }
import ./suspects

// Replays a map's mutation log, and reports the first published root that disagrees with it.
data Options {
  log: cli.File,  // the mutation log
  roots: cli.File,  // the roots that the operator published
  workers: Workers?,  // a power of two up to 128 (default: as many as the cores allow)
  explain: Bool,  // look for the entries behind a false root
  max_listed: report.MaxListed?,  // with --explain, list this many entries of a finding, not 20
  log_level: logging.Level = :info,  // the least severe lines to log on standard error
}

Options is cli.Cli {
  log as "LOG",
  roots as "ROOTS",
  workers as "-w --workers N",
  max_listed as "--max-listed N",
  log_level as "--log-level"
}

fn Options.listed(self) -> report.MaxListed { @max_listed else report.usual_max_listed }

// A write between two reads would void all that's claimed about what the log holds.
claim never uses files except [files.read]

fn run(options: Options) -> u8 {
  // The one audit is of the log that was named, against the roots file up to its first bad line.
  claim audit.run.calls.size <= 1
  claim before audit.run(log, _, roots, _, _) {
    log.name == options.log.path().display() and every file: List<u8> {
      if io.holds(options.roots.path().display(), file) { forms.lists(file, roots) }
    }
  }

  // It's only explained if that was asked for, and then it's that audit's outcome that is.
  claim before explaining.explain(log, _, roots, outcome, workers) {
    options.explain and any audit.run(audited, _, against, used, _) returned found {
      audited.name == log.name
        and against == roots
        and used == workers
        and identical(found, outcome)
    }
  }

  // The roots are only refused if they have no sound first line.
  claim every file: List<u8> {
    if fails Problem(_) and io.holds(options.roots.path().display(), file) {
      not forms.is_sound(forms.lines_of(file), 0)
    }
  }

  // Explaining begins by reading the suspects. By then the verdict has been logged and printed.
  claim before suspects.read(_, _, _) {
    judging.log_verdict called and any audit.run(_, _, roots, _, _) returned outcome {
      io.printed() == report.opening(roots, outcome).bytes
    }
  }

  // Unless it's lost, all that's printed is the report of that audit's outcome.
  claim if succeeds {
    any audit.run(_, _, roots, _, _) returned outcome {
      result == report.exit_code(outcome)
        and if options.explain and outcome.verdict is :disagrees(_) {
          any explaining.explain returned findings {
            io.printed()
              == report.opening(roots, outcome).bytes
                + report.closing(roots, outcome, findings, options.listed()).bytes
          }
        } else {
          io.printed() == report.text(roots, outcome).bytes
        }
    }
  }

  published = checkpoints.read(options.roots.path())
  log = io.open(options.log.path())
  at_start = log.stat()

  // Every worker reads the log at its own pace, which a pipe doesn't allow.
  if at_start.kind != :file { fail log.error(:not_file) }

  workers = options.workers else shares.workers_for(cores.count())
  with Log = logging.JsonLogger.new(min_level: options.log_level) {
    outcome = audit.run(log, at_start, published, workers)
    if options.explain and outcome.verdict is :disagrees(_) {
      // Explaining takes more time and memory than the audit did, and may never finish.
      print(report.opening(published, outcome))
      findings = explaining.explain(log, at_start, published, outcome, workers)
      print(report.closing(published, outcome, findings, options.listed()))
    } else {
      print(report.text(published, outcome))
    }

    report.exit_code(outcome)
  }
}

data ReportLost { error: io.Error }

fn print(text: Str) {
  io.write_stdout(text) catch error { fail ReportLost { error } }
}

// No failure may leave main, since that would exit with 1, which accuses the operator.
fn main() -> u8 {
  claim every audit.run returned outcome { result == report.exit_code(outcome) or result == 3 }
  claim result != 3 or io.write_stdout failed _

  claim if result == 1 {
    any audit.run returned outcome { outcome.verdict is :disagrees(_) }
  }

  claim if result == 0 {
    cli.read<Options> failed _
      or any audit.run returned outcome { outcome.verdict is :all_agree(_) }
  }

  options = cli.read<Options>("map-audit") catch e { return cli.report(e) }

  // As a `where` on Options, this would keep `stet needs` from seeing which arguments name files.
  if options.max_listed is not none and not options.explain {
    return cli.report(cli.invalid("map-audit", "--max-listed needs --explain"))
  }

  run(options) catch e {
    match e {
      io.Error(reason) => io.report(2, "map-audit: {reason}")
      Problem(problem) => io.report(2, "map-audit: line 1 of the roots: {problem.message}")
      ReportLost(lost) => io.report(3, "map-audit: the report was lost: {lost.error}")
      audit.Stopped(_) => panic("nothing cancels main")
    }
  }
}
