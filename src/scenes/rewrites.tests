// A file that's written over during the audit is never judged as a mixture of its two versions.
import codec
import sim
import server/scenarios { run_command, write_file }
import ../main { audits_during_rewrite, with_files }
import ../model { Entry }
import ../operator { FewEntries, SmallDepth, log_text }
import ./samples { Sample, roots_line, tiny }

const filler_entry = Entry { name: :half, value: none }

const filler_lines = 100

// Lines that change no root, and are too many for a worker to get in one read.
fn filler() -> Text { filler_entry.line().repeat(filler_lines) }

test "two false logs don't pass as one honest log" with scenarios {
  (first, last) = (tiny.lines[0], tiny.lines[1])
  ends_false = first + filler() + last.replace("two", "ten")
  starts_false = first.replace("red", "tan") + filler() + last
  with_files(ends_false, roots_line(filler_lines + 2, [tiny.first(2).root()]), () => {
    for result in audits_during_rewrite("log", ends_false, starts_false, "-w 2") {
      expect result.exit_code != 0
    }
  })
}

// A log with some entries on each side of the filler.
data Version { early: FewEntries, late: FewEntries }

fn Version.text(self) -> Text { log_text(@early) + filler() + log_text(@late) }

fn Version.honest_roots(self) -> Text {
  log = @early + List.filled(filler_lines, filler_entry) + @late
  Sample.of(log).honest_lines([@early.size, log.size])
}

test "whenever the log is written over, a verdict is about one whole version of it" (
  before: Version,
  after: Version,
  roots_are_older: Bool,
  share_depth: SmallDepth,
) with scenarios {
  options = "-w {1 << share_depth}{each("", " --explain")}"
  with_files("", (if roots_are_older { before } else { after }).honest_roots(), () => {
    var allowed: List<(Int, Text)> = [(2, "")]
    for version in [before, after] {
      write_file("log", version.text())
      undisturbed = run_command("log roots {options}")
      allowed.push((undisturbed.exit_code, undisturbed.stdout))
    }

    write_file("log", before.text())
    unexplained = run_command("log roots -w {1 << share_depth}")
    for result in audits_during_rewrite("log", before.text(), after.text(), options) {
      if result.stderr.contains("checkpoint can't be explained") {
        expect result.exit_code == unexplained.exit_code == 1
        expect result.stdout == unexplained.stdout
      } else {
        expect allowed.has((result.exit_code, result.stdout))
      }

      expect result.stderr.contains("checkpoint disagrees") == (result.exit_code == 1)
    }
  })
}

test "roots that are written over while they're read don't pass as a mixture" with scenarios {
  (honest, lie) = (tiny.honest_line(4), tiny.false_line(4, without: 4))
  (ends_false, starts_false) = (honest.repeat(100) + lie, lie + honest.repeat(100))
  with_files(tiny.text(), ends_false, () => {
    undisturbed = run_command("log roots -w 1")
    for result in [undisturbed] + audits_during_rewrite("roots", ends_false, starts_false, "-w 1") {
      expect result.exit_code == 1
    }
  })
}
