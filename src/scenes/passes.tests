// Honest roots pass, and the report says whether the log goes on after them.
import codec
import sim
import server/scenarios { run_command, write_file }
import ../main { expect_report, goes_on, with_files }
import ../model
import ../operator { FewEntries, SmallDepth, log_text }
import ./samples { Sample, downloaded, tiny }

test "honest roots pass, and what follows the last one isn't judged" with scenarios {
  roots = tiny.honest_lines([0, 2, 2, 4])
  expect_report(tiny.text() + "set 00", roots, each(1, 2, 128), 0, [
    "every checkpoint agrees",
    "the log goes on after 4 entries, and no checkpoint covers the rest",
    "verified 4 of 4 checkpoints, covering 4 entries",
  ])
}

test "a pass says that the log goes on, even by part of a line" with scenarios {
  roots = downloaded.honest_line(1, depth: 1)
  expect_report(downloaded.lines[0] + "se", roots, 8, 0, [
    "every checkpoint agrees",
    "the log goes on after 1 entry, and no checkpoint covers the rest",
    "verified 1 of 1 checkpoint, covering 1 entry",
  ])
}

test "a checkpoint of no entries doesn't vouch for the log" with scenarios {
  expect_report(downloaded.text(), downloaded.honest_line(0), 4, 0, [
    "every checkpoint agrees",
    "the log goes on after 0 entries, and no checkpoint covers the rest",
    "verified 1 of 1 checkpoint, covering 0 entries",
  ])
}

test "a log doesn't go on by the CR LF that ends its last entry" with scenarios {
  roots = downloaded.honest_lines([2, 4, 6], depth: 1)
  expect_report(downloaded.text().replace("\n", "\r\n"), roots, 4, 0, [
    "every checkpoint agrees",
    "verified 3 of 3 checkpoints, covering 6 entries",
  ])
}

test "a pass says that the log goes on exactly when it does, whatever the rest is" (
  covered: FewEntries,
  rest: List<u8>,
  share_depth: SmallDepth,
) with scenarios {
  with_files("", Sample.of(covered).honest_line(covered.size), () => {
    write_file("log", concat([log_text(covered), rest]))
    result = run_command("log roots -w {1 << share_depth}")
    expect result.exit_code == 0
    expect result.stdout.lines().has(goes_on(covered.size)) == (not rest.is_empty())
  })
}
