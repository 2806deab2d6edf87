// A line of either file that's bad or missing accuses nobody, and hides no lie before it.
import codec
import sim
import server/scenarios { CommandResult, run_command, write_file }
import ../main { expect_output, expect_report, with_files }
import ../model
import ../operator { SmallDepth }
import ./samples { cat_changed, downloaded, roots_line, tiny }

test "a damaged log accuses nobody" with scenarios {
  (rest, reason) = each(
    ("", "the log ends after 2 entries"),
    ("set ff", "line 3 of the log doesn't end, so it may have been cut short"),
    (
      tiny.lines[2].replace("\n", "\0\0"),
      "line 3 of the log doesn't end, so it may have been cut short",
    ),
    ("delete ff\njunk\n", "line 3 of the log isn't `set KEY VALUE` or `delete KEY`"),
  )
  expect_report(tiny.first(2).text() + rest, tiny.honest_lines([2, 4]), each(1, 4), 2, [
    "checkpoint 2 can't be checked: {reason}",
    "verified 1 of 2 checkpoints, covering 2 entries",
  ])
}

test "an empty log verifies only a checkpoint of no entries" with scenarios {
  roots = cat_changed.honest_lines([0, 1], depth: 1)
  expect_output("", roots, "--workers 2", 2, [
    "checkpoint 2 can't be checked: the log ends after 0 entries",
    "verified 1 of 2 checkpoints, covering 0 entries",
  ])
}

test "honest roots are verified up to a bad line, and nothing after it is judged" with scenarios {
  roots = downloaded.honest_line(2, depth: 1)
    + downloaded.honest_line(4)
    + downloaded.honest_line(3, depth: 1)
    + downloaded.false_line(6, depth: 1, without: 5)
    + "6 ab"
  expect_report(downloaded.text(), roots, 1, 2, [
    "checkpoint 3 can't be checked: line 3 of the roots: the checkpoint has fewer entries than the one before",
    "verified 2 of 5 checkpoints, covering 4 entries",
  ])
}

test "three subtree roots make a bad line, even if they're right" with scenarios {
  three_entries = cat_changed.first(3)
  roots = cat_changed.honest_line(2, depth: 2)
    + roots_line(3, [three_entries.root()] + three_entries.subtrees(2)[..3])
    + cat_changed.honest_line(4, depth: 2)
  expect_output(cat_changed.text(), roots, "--workers 4", 2, [
    "checkpoint 2 can't be checked: line 2 of the roots: expected the number of subtree roots to be 2, 4, 8 or a higher power of two",
    "verified 1 of 3 checkpoints, covering 2 entries",
  ])
}

test "roots that are empty or begin with a bad line get no report" with scenarios {
  (roots, reason) = each(
    ("", "expected a checkpoint"),
    (
      "entries root\n" + downloaded.honest_lines([2, 4], depth: 1).trim(),
      "expected a number of entries and a root",
    ),
    (
      downloaded.honest_line(2, depth: 1).trim(),
      "the line doesn't end, so the file may have been cut short",
    ),
  )
  with_files(downloaded.text(), roots, () => {
    expect run_command("log roots --workers 2")
      == CommandResult { exit_code: 2, stderr: "map-audit: line 1 of the roots: {reason}\n" }
  })
}

test "a lone subtree root is a bad line, and not a lie" with scenarios {
  with_files(tiny.text(), roots_line(4, [tiny.root(), tiny.subtrees(2)[0]]), () => {
    result = run_command("log roots")
    expect result.exit_code == 2 and result.stdout == ""
    expect result.stderr.starts_with("map-audit: line 1 of the roots: expected the number of")
  })
}

test "roots that are cut short don't hide a lie before the cut" with scenarios {
  last_line = downloaded.false_line(6, depth: 1, without: 4)
  roots = downloaded.honest_line(2, depth: 1)
    + downloaded.false_line(4, depth: 1, without: 4)
    + last_line[..last_line.size - 10]
  expect_report(downloaded.text(), roots, 4, 1, [
    "checkpoint 2 disagrees, after 4 entries",
    "  published 95f714c3b4beb7c89f2ed96f001406451fcef79f9c9985196e3da562a9d32579",
    "  rebuilt   c006d2e05614a4f3687ad1809c3be59d7fa761904a3c15523dceb2ed63e97853",
    "subtree 0* differs",
    "  published 001837fb6f6e1c03f899254eb37796621a350631baefc560076b457735a35a81",
    "  rebuilt   ded5d521cc3615ca3e809c91df67234f04e108c0671cff8dbb8f9d325ccbe647",
    "verified 1 of 3 checkpoints, covering 2 entries",
  ])
}

test "whatever bytes follow a false checkpoint's line, the lie is reported" (
  rest: List<u8>,
  share_depth: SmallDepth,
) with scenarios {
  with_files(downloaded.text(), "", () => {
    write_file("roots", concat([
      downloaded.honest_line(2, depth: 1),
      downloaded.false_line(4, without: 4),
      rest,
    ]))
    result = run_command("log roots -w {1 << share_depth}")
    expect result.exit_code == 1 and result.stdout.starts_with("checkpoint 2 disagrees")

    lines = 2 + rest.count(byte => byte == '\n') + Int(rest.last() is not (none | some('\n')))
    expect result.stdout.ends_with(
      "verified 1 of {lines.with_commas()} checkpoints, covering 2 entries\n"
    )
  })
}
