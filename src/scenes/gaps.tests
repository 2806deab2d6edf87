// Zeros in place of part of a download accuse nobody, hide no earlier lie and take no memory.
import codec
import sim
import server/scenarios { CommandResult, run_command, write_file }
import ../main { does_not_end, expect_output, expect_report, with_files }
import ../model { Entry }
import ../operator { Epoch, FewEntries, ShortEpochs, SmallDepth, log_text }
import ./samples { Sample, cat_changed, downloaded, six_sets, tiny, with_gap }

fn padded(download: Str) -> Text { download + "\0".repeat(200) }

test "a gap that begins inside a value accuses nobody" with scenarios {
  log = with_gap(downloaded.text(), downloaded.first(2).text().size + 72, 30)
  expect_report(log, downloaded.honest_lines([2, 4], depth: 1), 4, 2, [
    "checkpoint 2 can't be checked: line 3 of the log has a zero byte in its value, so the download may have a gap",
    "verified 1 of 2 checkpoints, covering 2 entries",
  ])
}

test "a gap from inside a key, after which the log resumes, makes a bad line" with scenarios {
  log = with_gap(six_sets.text(), six_sets.first(2).text().size + 30, 115)
  expect_output(log, six_sets.honest_lines([2, 4, 6], depth: 1), "--workers 4", 2, [
    "checkpoint 2 can't be checked: line 3 of the log isn't `set KEY VALUE` or `delete KEY`",
    "verified 1 of 3 checkpoints, covering 2 entries",
  ])
}

test "a gap from inside a value, after which the log resumes, is said to be one" with scenarios {
  log = with_gap(six_sets.text(), six_sets.first(2).text().size + 71, 24)
  expect_output(log, six_sets.honest_lines([2, 4, 6], depth: 1), "--workers 2", 2, [
    "checkpoint 2 can't be checked: line 3 of the log has a zero byte in its value, so the download may have a gap",
    "verified 1 of 3 checkpoints, covering 2 entries",
  ])
}

test "an honest log that's cut inside a key and padded may have been cut short" with scenarios {
  log = padded(six_sets.first(4).text() + six_sets.lines[4][..30])
  expect_output(log, six_sets.honest_lines([2, 4, 6], depth: 1), "--workers 4", 2, [
    "checkpoint 3 can't be checked: line 5 of the log doesn't end, so it may have been cut short",
    "verified 2 of 3 checkpoints, covering 4 entries",
  ])
}

test "an honest log that's cut inside a value and padded has nothing to explain" with scenarios {
  log = padded(six_sets.text().trim_suffix("ix\n"))
  expect_output(log, six_sets.honest_lines([2, 4, 6], depth: 1), "--workers 2 --explain", 2, [
    "checkpoint 3 can't be checked: line 6 of the log doesn't end, so it may have been cut short",
    "verified 2 of 3 checkpoints, covering 4 entries",
  ])
}

test "a gap that joins two lines of the roots makes one bad line" with scenarios {
  whole = cat_changed.honest_lines([1, 2, 3]) + cat_changed.false_line(4, without: 4)
  roots = with_gap(whole, 100, 60)
  expect_output(cat_changed.text(), roots, "--workers 2", 2, [
    "checkpoint 2 can't be checked: line 2 of the roots: expected each root to be 64 hex digits",
    "verified 1 of 3 checkpoints, covering 1 entry",
  ])
}

// Zeros over a stretch of a file, which may be longer than a line. Its start is counted from the
// end of a line, so that the small numbers which are drawn most often land in a value.
data Gap { line: u8, before_its_end: u8, size: u8 }

type Gaps = List<Gap> where it.size <= 2

// Where it begins and ends in the file that has these lines.
fn Gap.bounds(self, lines: [Text]) -> (Int, Int) {
  from = max(lines[..Int(@line) % (lines.size + 1)].join("").size - Int(@before_its_end), 0)
  (from, min(from + @size, lines.join("").size))
}

fn with_gaps(lines: [Text], gaps: [Gap]) -> Text {
  var file = lines.join("")
  for gap in gaps {
    (from, to) = gap.bounds(lines)
    file = with_gap(file, from, to - from)
  }

  file
}

test "zeros over any stretches of either file never make an honest checkpoint disagree" (
  epochs: ShortEpochs,
  log_gaps: Gaps,
  roots_gaps: Gaps,
  share_depth: SmallDepth,
) with scenarios {
  var log = List<Entry>(), lines = List<Text>()
  for epoch in epochs {
    log.extend(epoch.added)
    lines.push(Epoch { ..epoch, lie: none }.line(log))
  }

  log_file = with_gaps(log.map(entry => entry.line()), log_gaps)
  roots_file = with_gaps(lines, roots_gaps)
  is_whole = log_file == log_text(log) and roots_file == lines.join("")
  with_files(log_file, roots_file, () => {
    expect run_command("log roots -w {1 << share_depth}").exit_code == if is_whole { 0 } else { 2 }
  })
}

test "a gap doesn't hide a lie before it" with scenarios {
  roots = downloaded.honest_line(2, depth: 1)
    + downloaded.false_line(4, depth: 1, without: 3)
    + downloaded.false_line(6, depth: 1, without: 3)
  expect_report(downloaded.text().replace("pk-c2", "p\0\0c2"), roots, 2, 1, [
    "checkpoint 2 disagrees, after 4 entries",
    "  published c02533451ed6be29cc108bad46dd4619c1c053ebf13478711d9f7cc159f85902",
    "  rebuilt   c006d2e05614a4f3687ad1809c3be59d7fa761904a3c15523dceb2ed63e97853",
    "subtree 1* differs",
    "  published 6459c4b42f24c54aee911231d23ac0aebe414db2e87a934aedb0247ffbd8d586",
    "  rebuilt   b3b0be366502d32391e16e5ab458512a2fad3fc86a5f971bf2ffecc7c92ef648",
    "verified 1 of 3 checkpoints, covering 2 entries",
  ])
}

const false_at_4 = six_sets.honest_line(2, depth: 1)
  + six_sets.false_line(4, depth: 1, without: 3)
  + six_sets.honest_line(6, depth: 1)

test "padding from inside a later value doesn't hide a lie" with scenarios {
  log = padded(six_sets.text().trim_suffix("ix\n"))
  expect_output(log, false_at_4, "--workers 4", 1, [
    "checkpoint 2 disagrees, after 4 entries",
    "  published 4acd76b181315e0d1abb3ae793555d1becf790958d83e00e70f2a523f42ac6a2",
    "  rebuilt   f6071f618e904854dcda52496aacdf516ce5eea142456141d4e4fde52739e99b",
    "subtree 1* differs",
    "  published 070016c6bbb77acaa9ab7f82e8e6f133cd3a4915f5acb701aa49caf4749532f9",
    "  rebuilt   3545f0ba2d80f7bfd0e7ccec8e3b76d41d397bc74b0e813cd035f333c0448108",
    "verified 1 of 3 checkpoints, covering 2 entries",
  ])
}

test "padding after a false checkpoint's last line doesn't hide its findings" with scenarios {
  log = padded(six_sets.first(4).text())
  expect_output(log, false_at_4, "--workers 1 --explain", 1, [
    "checkpoint 2 disagrees, after 4 entries",
    "  published 4acd76b181315e0d1abb3ae793555d1becf790958d83e00e70f2a523f42ac6a2",
    "  rebuilt   f6071f618e904854dcda52496aacdf516ce5eea142456141d4e4fde52739e99b",
    "subtree 1* differs",
    "  published 070016c6bbb77acaa9ab7f82e8e6f133cd3a4915f5acb701aa49caf4749532f9",
    "  rebuilt   3545f0ba2d80f7bfd0e7ccec8e3b76d41d397bc74b0e813cd035f333c0448108",
    "subtree 1* has the published root without entry 3",
    "  entry 3: set aaaaaaaaaaaaaaaaaaaaaaaaaaaaaaaaaaaaaaaaaaaaaaaaaaaaaaaaaaaaaaaa",
    "verified 1 of 3 checkpoints, covering 2 entries",
  ])
}

// Returns the exit code and the report for these files, and how much the audit asks the heap for.
fn measured_audit(log: Str, roots: Str, options: Str) -> ((Int, Text), Int) {
  write_file("log", log)
  write_file("roots", roots)
  var result = CommandResult {}
  memory = sim.bytes_allocated(() => { result = run_command("log roots {options}") })
  ((result.exit_code, result.stdout), memory)
}

test "a download that's cut inside a key takes no more memory for being padded" with scenarios {
  run_as_written()  // Damage to so large a log takes long, and shows nothing new.

  cut = downloaded.first(2).text() + downloaded.lines[2][..40]
  roots = downloaded.honest_lines([2, 4], depth: 1)
  with_files("", "", () => {
    (_, unpadded) = measured_audit(cut, roots, "-w 2")
    (told, memory) = measured_audit(cut + "\0".repeat(4_000_000), roots, "-w 2")
    expect told.0 == 2
    expect told.1
      == "checkpoint 2 can't be checked: {does_not_end(3)}\n"
        + "verified 1 of 2 checkpoints, covering 2 entries\n"
    expect memory < unpadded + 1_000_000
  })
}

// The file with `size` zeros in place of the gap's bytes. Unless it resumes, it ends there.
fn Gap.lengthened(self, lines: [Text], size: Size, resumes: Bool) -> Text {
  file = lines.join("")
  (from, to) = @bounds(lines)
  file[..from] + "\0".repeat(size) + if resumes { file[to..] } else { "" }
}

test "the length of a gap in either file changes neither the report nor the memory" (
  log: FewEntries,
  gap: Gap,
  resumes: Bool,
  share_depth: SmallDepth,
) with scenarios {
  is_in_log = each(true, false)
  log_lines = tiny.lines + Sample.of(log).lines
  roots_lines =
    [2, 4, log_lines.size].map(count => Sample { lines: log_lines }.honest_line(count, depth: 2))

  with_files("", "", () => {
    audits = [1, 2_000_000].map(
      size => measured_audit(
        if is_in_log { gap.lengthened(log_lines, size, resumes) } else { log_lines.join("") },
        if is_in_log { roots_lines.join("") } else { gap.lengthened(roots_lines, size, resumes) },
        "--explain -w {1 << share_depth}",
      )
    )

    // A reader's buffer grows to about 128 KB.
    ((short_told, short_memory), (long_told, long_memory)) = (audits[0], audits[1])
    expect long_told == short_told
    expect long_memory < short_memory + 150_000 * (1 + (1 << share_depth))
  })
}
