// These tests run the real main on a simulated machine.
import sim
import server/scenarios { CommandResult, run_command, start_command, write_file }
import ./operator { Epoch, FewEntries, Lie, ShortEpochs, SmallDepth, log_text }
import ./scenes/samples {
  Sample, ann, bob, downloaded, exported, nothing, rolled_back_roots, roots_line, rotated, six_sets,
  tiny, with_gap,
}

pub fn with_files(log: Str, roots: Str, scene: fn()) {
  scenarios.run(main, autostart: false, () => {
    write_file("log", log)
    write_file("roots", roots)
    scene()
  })
}

pub fn expect_report(log: Str, roots: Str, workers: Int, exit_code: u8, lines: [Str]) {
  expect_output(log, roots, "--workers {workers}", exit_code, lines)
}

pub fn expect_output(log: Str, roots: Str, options: Str, exit_code: u8, lines: [Str]) {
  with_files(log, roots, () => {
    result = run_command("log roots {options}")
    expect result.stdout == lines.join("\n") + "\n"
    expect result.exit_code == exit_code
    expect result.stderr.contains("every checkpoint agrees") == (exit_code == 0)
  })
}

// Returns what each of several audits gave, each of which starts after `prepare`. `interrupt` is
// given the first one's process just ahead of its first file operation, the next one's just ahead
// of its second, and so on.
pub fn interrupted_audits(
  options: Str,
  prepare: fn(),
  interrupt: concurrent fn(Int),
) -> List<CommandResult> {
  var results = List<CommandResult>()
  loop {
    prepare()
    (result, interruption) = sim.pause_at_file_operation(
      results.size + 1,
      1m,
      () => run_command("log roots {options}"),
      interrupt,
    )
    if interruption is none { return results }
    results.push(result)
  }
}

// The audits start with `before` in the file, and another program writes `after` over it.
pub fn audits_during_rewrite(
  name: Str,
  before: Str,
  after: Str,
  options: Str,
) -> List<CommandResult> {
  interrupted_audits(
    "{options} --log-level warn",
    () => write_file(name, before),
    _ => write_file(name, after),
  )
}

pub fn does_not_end(line_number: Int) -> Text {
  "line {line_number} of the log doesn't end, so it may have been cut short"
}

pub fn goes_on(covered: Int) -> Text {
  "the log goes on after {covered.with_noun("entry", "entries")}, and no checkpoint covers the rest"
}

test "honest roots pass, and what follows the last one isn't judged" with scenarios {
  roots = tiny.honest_lines([0, 2, 2, 4])
  expect_report(tiny.text() + "set 00", roots, each(1, 2, 128), 0, [
    "every checkpoint agrees",
    "the log goes on after 4 entries, and no checkpoint covers the rest",
    "verified 4 of 4 checkpoints, covering 4 entries",
  ])
}

test "the first false root is reported with its subtrees, despite later damage" with scenarios {
  roots = tiny.honest_line(1) + tiny.false_line(4, depth: 2, without: 4) + roots_line(9, [nothing])
  expect_report(tiny.text() + "junk\n", roots, each(1, 2, 4, 8), 1, [
    "checkpoint 2 disagrees, after 4 entries",
    "  published {tiny.first(3).root()}",
    "  rebuilt   {tiny.root()}",
    "subtree 00* differs",
    "  published {tiny.first(3).subtrees(2)[0]}",
    "  rebuilt   {tiny.subtrees(2)[0]}",
    "verified 1 of 3 checkpoints, covering 1 entry",
  ])
}

test "a false root with no subtrees is reported with the shares that changed" with scenarios {
  roots = tiny.honest_line(3) + tiny.false_line(4, without: 4)
  expect_report(tiny.text(), roots, 4, 1, [
    "checkpoint 2 disagrees, after 4 entries",
    "  published {tiny.first(3).root()}",
    "  rebuilt   {tiny.root()}",
    "it has no subtree roots, so the fault could be in any subtree",
    "subtree 00* has changed since the checkpoint before",
    "  before    {tiny.first(3).subtrees(2)[0]}",
    "  rebuilt   {tiny.subtrees(2)[0]}",
    "verified 1 of 2 checkpoints, covering 3 entries",
  ])
}

test "a false root above honest subtrees is reported as that" with scenarios {
  roots = roots_line(4, [tiny.first(3).root()] + tiny.subtrees(2))
  expect_report(tiny.text(), roots, 2, 1, [
    "checkpoint 1 disagrees, after 4 entries",
    "  published {tiny.first(3).root()}",
    "  rebuilt   {tiny.root()}",
    "its subtree roots are all right, but its root isn't the one that they make",
    "verified 0 of 1 checkpoint, covering 0 entries",
  ])
}

test "a damaged log accuses nobody" with scenarios {
  (rest, reason) = each(
    ("", "the log ends after 2 entries"),
    ("set ff", "line 3 of the log doesn't end, so it may have been cut short"),
    (
      tiny.lines[2].replace("\n", "\0\0"),
      "line 3 of the log doesn't end, so it may have been cut short",
    ),
    ("delete ff\njunk\n", "line 3 of the log isn't `set KEY VALUE` or `delete KEY`"),
  )
  expect_report(tiny.first(2).text() + rest, tiny.honest_lines([2, 4]), each(1, 4), 2, [
    "checkpoint 2 can't be checked: {reason}",
    "verified 1 of 2 checkpoints, covering 2 entries",
  ])
}

test "a lone subtree root is a bad line, and not a lie" with scenarios {
  with_files(tiny.text(), roots_line(4, [tiny.root(), tiny.subtrees(2)[0]]), () => {
    result = run_command("log roots")
    expect result.exit_code == 2 and result.stdout == ""
    expect result.stderr.starts_with("map-audit: line 1 of the roots: expected the number of")
  })
}

test "the log has each worker's timings and the disagreeing checkpoint as fields" with scenarios {
  with_files(tiny.text(), tiny.honest_line(3) + tiny.false_line(4, without: 4), () => {
    logged = run_command("log roots -w 2").stderr
    expect logged.contains(`"msg":"worker finished","worker":0,"read":4,"of":4,"applied":3,`)
    expect logged.contains(`"msg":"worker finished","worker":1,"read":4,"of":4,"applied":1,`)
    expect logged.contains(`"rebuilt":"` + tiny.root() + `","checkpoint":2,"entries":4}`)
    expect run_command("log roots --log-level error").stderr == ""
  })
}

test "wrong arguments and files are refused with 2" with scenarios {
  with_files(tiny.text(), tiny.honest_lines([4, 2]), () => {
    out_of_order = run_command("log roots --log-level error")
    expect out_of_order.exit_code == 2
    expect out_of_order.stderr.ends_with(
      `"msg":"checkpoint can't be checked","checkpoint":2}` + "\n"
    )

    expect run_command("log x")
      == CommandResult { exit_code: 2, stderr: "map-audit: \"x\": no such file or folder\n" }
    for workers in [0, 3, 256] {
      result = run_command("log roots -w {workers}")
      expect result.exit_code == 2 and result.stderr.contains("has to be 1, 2, 4")
    }
  })
}

test "a report that nobody gets isn't a pass" with scenarios {
  with_files(tiny.text(), tiny.honest_line(4), () => {
    process = start_command("log roots")
    process.close_output()
    expect process.wait_for_exit(1m) == 3
  })
}

test "a verdict that nobody gets is lost with --explain too" with scenarios {
  with_files(tiny.text(), tiny.false_line(4, without: 4), () => {
    process = start_command("log roots --explain")
    process.close_output()
    expect process.wait_for_exit(1m) == 3
  })
}

test "roots that are cut short don't hide a lie before the cut" with scenarios {
  last_line = downloaded.false_line(6, depth: 1, without: 4)
  roots = downloaded.honest_line(2, depth: 1)
    + downloaded.false_line(4, depth: 1, without: 4)
    + last_line[..last_line.size - 10]
  expect_report(downloaded.text(), roots, 4, 1, [
    "checkpoint 2 disagrees, after 4 entries",
    "  published 95f714c3b4beb7c89f2ed96f001406451fcef79f9c9985196e3da562a9d32579",
    "  rebuilt   c006d2e05614a4f3687ad1809c3be59d7fa761904a3c15523dceb2ed63e97853",
    "subtree 0* differs",
    "  published 001837fb6f6e1c03f899254eb37796621a350631baefc560076b457735a35a81",
    "  rebuilt   ded5d521cc3615ca3e809c91df67234f04e108c0671cff8dbb8f9d325ccbe647",
    "verified 1 of 3 checkpoints, covering 2 entries",
  ])
}

test "honest roots are verified up to a bad line, and nothing after it is judged" with scenarios {
  roots = downloaded.honest_line(2, depth: 1)
    + downloaded.honest_line(4)
    + downloaded.honest_line(3, depth: 1)
    + downloaded.false_line(6, depth: 1, without: 5)
    + "6 ab"
  expect_report(downloaded.text(), roots, 1, 2, [
    "checkpoint 3 can't be checked: line 3 of the roots: the checkpoint has fewer entries than the one before",
    "verified 2 of 5 checkpoints, covering 4 entries",
  ])
}

test "roots that are empty or begin with a bad line get no report" with scenarios {
  (roots, reason) = each(
    ("", "expected a checkpoint"),
    (
      "entries root\n" + downloaded.honest_lines([2, 4], depth: 1).trim(),
      "expected a number of entries and a root",
    ),
    (
      downloaded.honest_line(2, depth: 1).trim(),
      "the line doesn't end, so the file may have been cut short",
    ),
  )
  with_files(downloaded.text(), roots, () => {
    expect run_command("log roots --workers 2")
      == CommandResult { exit_code: 2, stderr: "map-audit: line 1 of the roots: {reason}\n" }
  })
}

test "whatever bytes follow a false checkpoint's line, the lie is reported" (
  rest: List<u8>,
  share_depth: SmallDepth,
) with scenarios {
  with_files(downloaded.text(), "", () => {
    write_file("roots", concat([
      downloaded.honest_line(2, depth: 1),
      downloaded.false_line(4, without: 4),
      rest,
    ]))
    result = run_command("log roots -w {1 << share_depth}")
    expect result.exit_code == 1 and result.stdout.starts_with("checkpoint 2 disagrees")

    lines = 2 + rest.count(byte => byte == '\n') + Int(rest.last() is not (none | some('\n')))
    expect result.stdout.ends_with(
      "verified 1 of {lines.with_commas()} checkpoints, covering 2 entries\n"
    )
  })
}

test "a pass says that the log goes on, even by part of a line" with scenarios {
  roots = downloaded.honest_line(1, depth: 1)
  expect_report(downloaded.lines[0] + "se", roots, 8, 0, [
    "every checkpoint agrees",
    "the log goes on after 1 entry, and no checkpoint covers the rest",
    "verified 1 of 1 checkpoint, covering 1 entry",
  ])
}

test "a checkpoint of no entries doesn't vouch for the log" with scenarios {
  expect_report(downloaded.text(), downloaded.honest_line(0), 4, 0, [
    "every checkpoint agrees",
    "the log goes on after 0 entries, and no checkpoint covers the rest",
    "verified 1 of 1 checkpoint, covering 0 entries",
  ])
}

test "a log doesn't go on by the CR LF that ends its last entry" with scenarios {
  roots = downloaded.honest_lines([2, 4, 6], depth: 1)
  expect_report(downloaded.text().replace("\n", "\r\n"), roots, 4, 0, [
    "every checkpoint agrees",
    "verified 3 of 3 checkpoints, covering 6 entries",
  ])
}

test "a pass says that the log goes on exactly when it does, whatever the rest is" (
  covered: FewEntries,
  rest: List<u8>,
  share_depth: SmallDepth,
) with scenarios {
  with_files("", Sample.of(covered).honest_line(covered.size), () => {
    write_file("log", concat([log_text(covered), rest]))
    result = run_command("log roots -w {1 << share_depth}")
    expect result.exit_code == 0
    expect result.stdout.lines().has(goes_on(covered.size)) == (not rest.is_empty())
  })
}

test "a lie is found among close checkpoints, with every key in one share" with scenarios {
  log = [
    "set 0000000000000000000000000000000000000000000000000000000000000001 a\n",
    "set 0000000000000000000000000000000000000000000000000000000000000002 b\n",
    "set 0000000000000000000000000000000000000000000000000000000000000003 c\n",
    "delete 0000000000000000000000000000000000000000000000000000000000000002\n",
    "set 0000000000000000000000000000000000000000000000000000000000000001 d\n",
  ].join("")
  roots = roots_line(1, ["c25df34c0a70ad75eab38cc393e1265ce80ebda0bd94d717aaa52227691b5dc0"])
    + roots_line(2, ["bb31710db0262e901500b69c1fbc8c0ff59d6905925159a3f506e879ce3701ee"])
    + roots_line(3, ["711f5bdcbd49a595dfa93697dc59309478cb3e6148b4cb40f8376a8a53337f68"])
    + roots_line(4, ["711f5bdcbd49a595dfa93697dc59309478cb3e6148b4cb40f8376a8a53337f68"])
    + roots_line(5, ["fbcf9fc65cc803bd73c37550f10574c9a0db787cd2fccbc93b63668f32c188cd"])
  expect_output(log, roots, "--workers 16", 1, [
    "checkpoint 4 disagrees, after 4 entries",
    "  published 711f5bdcbd49a595dfa93697dc59309478cb3e6148b4cb40f8376a8a53337f68",
    "  rebuilt   110918f829e9e71ed99c1c59dac2401195c85b5f59a6cad9a383c55ca288e27c",
    "it has no subtree roots, so the fault could be in any subtree",
    "subtree 0000* has changed since the checkpoint before",
    "  before    711f5bdcbd49a595dfa93697dc59309478cb3e6148b4cb40f8376a8a53337f68",
    "  rebuilt   110918f829e9e71ed99c1c59dac2401195c85b5f59a6cad9a383c55ca288e27c",
    "verified 3 of 5 checkpoints, covering 3 entries",
  ])
}
