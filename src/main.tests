// These tests run the real main on a simulated machine.
import sim
import server/scenarios { CommandResult, run_command, start_command, write_file }
import ./model { Cheat, Entry }
import ./operator { Epoch, FewEntries, Lie, ShortEpochs, SmallDepth, log_text }
import ./scenes/samples {
  Sample, ann, bob, downloaded, exported, nothing, rolled_back_roots, roots_line, rotated, six_sets,
  tiny, with_gap,
}

pub fn with_files(log: Str, roots: Str, scene: fn()) {
  scenarios.run(main, autostart: false, () => {
    write_file("log", log)
    write_file("roots", roots)
    scene()
  })
}

pub fn expect_report(log: Str, roots: Str, workers: Int, exit_code: u8, lines: [Str]) {
  expect_output(log, roots, "--workers {workers}", exit_code, lines)
}

pub fn expect_output(log: Str, roots: Str, options: Str, exit_code: u8, lines: [Str]) {
  with_files(log, roots, () => {
    result = run_command("log roots {options}")
    expect result.stdout == lines.join("\n") + "\n"
    expect result.exit_code == exit_code
    expect result.stderr.contains("every checkpoint agrees") == (exit_code == 0)
  })
}

pub fn does_not_end(line_number: Int) -> Text {
  "line {line_number} of the log doesn't end, so it may have been cut short"
}

pub fn goes_on(covered: Int) -> Text {
  "the log goes on after {covered.with_noun("entry", "entries")}, and no checkpoint covers the rest"
}

test "honest roots pass, and what follows the last one isn't judged" with scenarios {
  roots = tiny.honest_lines([0, 2, 2, 4])
  expect_report(tiny.text() + "set 00", roots, each(1, 2, 128), 0, [
    "every checkpoint agrees",
    "the log goes on after 4 entries, and no checkpoint covers the rest",
    "verified 4 of 4 checkpoints, covering 4 entries",
  ])
}

test "the first false root is reported with its subtrees, despite later damage" with scenarios {
  roots = tiny.honest_line(1) + tiny.false_line(4, depth: 2, without: 4) + roots_line(9, [nothing])
  expect_report(tiny.text() + "junk\n", roots, each(1, 2, 4, 8), 1, [
    "checkpoint 2 disagrees, after 4 entries",
    "  published {tiny.first(3).root()}",
    "  rebuilt   {tiny.root()}",
    "subtree 00* differs",
    "  published {tiny.first(3).subtrees(2)[0]}",
    "  rebuilt   {tiny.subtrees(2)[0]}",
    "verified 1 of 3 checkpoints, covering 1 entry",
  ])
}

test "a false root with no subtrees is reported with the shares that changed" with scenarios {
  roots = tiny.honest_line(3) + tiny.false_line(4, without: 4)
  expect_report(tiny.text(), roots, 4, 1, [
    "checkpoint 2 disagrees, after 4 entries",
    "  published {tiny.first(3).root()}",
    "  rebuilt   {tiny.root()}",
    "it has no subtree roots, so the fault could be in any subtree",
    "subtree 00* has changed since the checkpoint before",
    "  before    {tiny.first(3).subtrees(2)[0]}",
    "  rebuilt   {tiny.subtrees(2)[0]}",
    "verified 1 of 2 checkpoints, covering 3 entries",
  ])
}

test "a false root above honest subtrees is reported as that" with scenarios {
  roots = roots_line(4, [tiny.first(3).root()] + tiny.subtrees(2))
  expect_report(tiny.text(), roots, 2, 1, [
    "checkpoint 1 disagrees, after 4 entries",
    "  published {tiny.first(3).root()}",
    "  rebuilt   {tiny.root()}",
    "its subtree roots are all right, but its root isn't the one that they make",
    "verified 0 of 1 checkpoint, covering 0 entries",
  ])
}

test "a damaged log accuses nobody" with scenarios {
  (rest, reason) = each(
    ("", "the log ends after 2 entries"),
    ("set ff", "line 3 of the log doesn't end, so it may have been cut short"),
    (
      tiny.lines[2].replace("\n", "\0\0"),
      "line 3 of the log doesn't end, so it may have been cut short",
    ),
    ("delete ff\njunk\n", "line 3 of the log isn't `set KEY VALUE` or `delete KEY`"),
  )
  expect_report(tiny.first(2).text() + rest, tiny.honest_lines([2, 4]), each(1, 4), 2, [
    "checkpoint 2 can't be checked: {reason}",
    "verified 1 of 2 checkpoints, covering 2 entries",
  ])
}

test "a lone subtree root is a bad line, and not a lie" with scenarios {
  with_files(tiny.text(), roots_line(4, [tiny.root(), tiny.subtrees(2)[0]]), () => {
    result = run_command("log roots")
    expect result.exit_code == 2 and result.stdout == ""
    expect result.stderr.starts_with("map-audit: line 1 of the roots: expected the number of")
  })
}

test "the log has each worker's timings and the disagreeing checkpoint as fields" with scenarios {
  with_files(tiny.text(), tiny.honest_line(3) + tiny.false_line(4, without: 4), () => {
    logged = run_command("log roots -w 2").stderr
    expect logged.contains(`"msg":"worker finished","worker":0,"read":4,"of":4,"applied":3,`)
    expect logged.contains(`"msg":"worker finished","worker":1,"read":4,"of":4,"applied":1,`)
    expect logged.contains(`"rebuilt":"` + tiny.root() + `","checkpoint":2,"entries":4}`)
    expect run_command("log roots --log-level error").stderr == ""
  })
}

test "wrong arguments and files are refused with 2" with scenarios {
  with_files(tiny.text(), tiny.honest_lines([4, 2]), () => {
    out_of_order = run_command("log roots --log-level error")
    expect out_of_order.exit_code == 2
    expect out_of_order.stderr.ends_with(
      `"msg":"checkpoint can't be checked","checkpoint":2}` + "\n"
    )

    expect run_command("log x")
      == CommandResult { exit_code: 2, stderr: "map-audit: \"x\": no such file or folder\n" }
    for workers in [0, 3, 256] {
      result = run_command("log roots -w {workers}")
      expect result.exit_code == 2 and result.stderr.contains("has to be 1, 2, 4")
    }
  })
}

test "a report that nobody gets isn't a pass" with scenarios {
  with_files(tiny.text(), tiny.honest_line(4), () => {
    process = start_command("log roots")
    process.close_output()
    expect process.wait_for_exit(1m) == 3
  })
}

test "a verdict that nobody gets is lost with --explain too" with scenarios {
  with_files(tiny.text(), tiny.false_line(4, without: 4), () => {
    process = start_command("log roots --explain")
    process.close_output()
    expect process.wait_for_exit(1m) == 3
  })
}

// Returns what each of several audits of the log `before` gave. Another program writes `after` over
// it, just ahead of the first file operation of the first audit, the second of the next, and so on.
fn audits_during_rewrite(before: Str, after: Str, options: Str) -> List<CommandResult> {
  var results = List<CommandResult>()
  loop {
    write_file("log", before)
    (result, rewrite) = sim.pause_at_file_operation(
      results.size + 1,
      1m,
      () => run_command("log roots {options} --log-level warn"),
      _ => write_file("log", after),
    )
    if rewrite is none { return results }
    results.push(result)
  }
}

// Lines that change no root, and are too many for a worker to get in one read.
fn filler() -> Text { filler_entry.line().repeat(filler_lines) }

const filler_entry = Entry { name: :half, value: none }
const filler_lines = 100

test "two false logs don't pass as one honest log" with scenarios {
  (first, last) = (tiny.lines[0], tiny.lines[1])
  ends_false = first + filler() + last.replace("two", "ten")
  starts_false = first.replace("red", "tan") + filler() + last
  with_files(ends_false, roots_line(filler_lines + 2, [tiny.first(2).root()]), () => {
    for result in audits_during_rewrite(ends_false, starts_false, "-w 2") {
      expect result.exit_code != 0
    }
  })
}

// A log with some entries on each side of the filler.
data Version { early: FewEntries, late: FewEntries }

fn Version.text(self) -> Text { log_text(@early) + filler() + log_text(@late) }

fn Version.honest_roots(self) -> Text {
  log = @early + List.filled(filler_lines, filler_entry) + @late
  Sample.of(log).honest_lines([@early.size, log.size])
}

test "whenever the log is written over, a verdict is about one whole version of it" (
  before: Version,
  after: Version,
  roots_are_older: Bool,
  share_depth: SmallDepth,
) with scenarios {
  options = "-w {1 << share_depth}{each("", " --explain")}"
  with_files("", (if roots_are_older { before } else { after }).honest_roots(), () => {
    var allowed: List<(Int, Text)> = [(2, "")]
    for version in [before, after] {
      write_file("log", version.text())
      undisturbed = run_command("log roots {options}")
      allowed.push((undisturbed.exit_code, undisturbed.stdout))
    }

    write_file("log", before.text())
    unexplained = run_command("log roots -w {1 << share_depth}")
    for result in audits_during_rewrite(before.text(), after.text(), options) {
      if result.stderr.contains("checkpoint can't be explained") {
        expect result.exit_code == unexplained.exit_code == 1
        expect result.stdout == unexplained.stdout
      } else {
        expect allowed.has((result.exit_code, result.stdout))
      }

      expect result.stderr.contains("checkpoint disagrees") == (result.exit_code == 1)
    }
  })
}

test "roots that are cut short don't hide a lie before the cut" with scenarios {
  last_line = downloaded.false_line(6, depth: 1, without: 4)
  roots = downloaded.honest_line(2, depth: 1)
    + downloaded.false_line(4, depth: 1, without: 4)
    + last_line[..last_line.size - 10]
  expect_report(downloaded.text(), roots, 4, 1, [
    "checkpoint 2 disagrees, after 4 entries",
    "  published 95f714c3b4beb7c89f2ed96f001406451fcef79f9c9985196e3da562a9d32579",
    "  rebuilt   c006d2e05614a4f3687ad1809c3be59d7fa761904a3c15523dceb2ed63e97853",
    "subtree 0* differs",
    "  published 001837fb6f6e1c03f899254eb37796621a350631baefc560076b457735a35a81",
    "  rebuilt   ded5d521cc3615ca3e809c91df67234f04e108c0671cff8dbb8f9d325ccbe647",
    "verified 1 of 3 checkpoints, covering 2 entries",
  ])
}

test "honest roots are verified up to a bad line, and nothing after it is judged" with scenarios {
  roots = downloaded.honest_line(2, depth: 1)
    + downloaded.honest_line(4)
    + downloaded.honest_line(3, depth: 1)
    + downloaded.false_line(6, depth: 1, without: 5)
    + "6 ab"
  expect_report(downloaded.text(), roots, 1, 2, [
    "checkpoint 3 can't be checked: line 3 of the roots: the checkpoint has fewer entries than the one before",
    "verified 2 of 5 checkpoints, covering 4 entries",
  ])
}

test "roots that are empty or begin with a bad line get no report" with scenarios {
  (roots, reason) = each(
    ("", "expected a checkpoint"),
    (
      "entries root\n" + downloaded.honest_lines([2, 4], depth: 1).trim(),
      "expected a number of entries and a root",
    ),
    (
      downloaded.honest_line(2, depth: 1).trim(),
      "the line doesn't end, so the file may have been cut short",
    ),
  )
  with_files(downloaded.text(), roots, () => {
    expect run_command("log roots --workers 2")
      == CommandResult { exit_code: 2, stderr: "map-audit: line 1 of the roots: {reason}\n" }
  })
}

test "whatever bytes follow a false checkpoint's line, the lie is reported" (
  rest: List<u8>,
  share_depth: SmallDepth,
) with scenarios {
  with_files(downloaded.text(), "", () => {
    write_file("roots", concat([
      downloaded.honest_line(2, depth: 1),
      downloaded.false_line(4, without: 4),
      rest,
    ]))
    result = run_command("log roots -w {1 << share_depth}")
    expect result.exit_code == 1 and result.stdout.starts_with("checkpoint 2 disagrees")

    lines = 2 + rest.count(byte => byte == '\n') + Int(rest.last() is not (none | some('\n')))
    expect result.stdout.ends_with(
      "verified 1 of {lines.with_commas()} checkpoints, covering 2 entries\n"
    )
  })
}

test "a pass says that the log goes on, even by part of a line" with scenarios {
  roots = downloaded.honest_line(1, depth: 1)
  expect_report(downloaded.lines[0] + "se", roots, 8, 0, [
    "every checkpoint agrees",
    "the log goes on after 1 entry, and no checkpoint covers the rest",
    "verified 1 of 1 checkpoint, covering 1 entry",
  ])
}

test "a checkpoint of no entries doesn't vouch for the log" with scenarios {
  expect_report(downloaded.text(), downloaded.honest_line(0), 4, 0, [
    "every checkpoint agrees",
    "the log goes on after 0 entries, and no checkpoint covers the rest",
    "verified 1 of 1 checkpoint, covering 0 entries",
  ])
}

test "a log doesn't go on by the CR LF that ends its last entry" with scenarios {
  roots = downloaded.honest_lines([2, 4, 6], depth: 1)
  expect_report(downloaded.text().replace("\n", "\r\n"), roots, 4, 0, [
    "every checkpoint agrees",
    "verified 3 of 3 checkpoints, covering 6 entries",
  ])
}

test "a pass says that the log goes on exactly when it does, whatever the rest is" (
  covered: FewEntries,
  rest: List<u8>,
  share_depth: SmallDepth,
) with scenarios {
  with_files("", Sample.of(covered).honest_line(covered.size), () => {
    write_file("log", concat([log_text(covered), rest]))
    result = run_command("log roots -w {1 << share_depth}")
    expect result.exit_code == 0
    expect result.stdout.lines().has(goes_on(covered.size)) == (not rest.is_empty())
  })
}

test "a log that changes while it's explained keeps its verdict, with no findings" with scenarios {
  before = rotated.text()
  after = each(before.replace("bob 3", "bob 4"), before[..100], before + "more")
  with_files(rotated.text(), rolled_back_roots, () => {
    unexplained = run_command("log roots -w 1").stdout
    plain = audits_during_rewrite(before, after, "-w 1")
    explained = audits_during_rewrite(before, after, "-w 1 --explain")
    while_explaining = explained[plain.size..]
    expect while_explaining.size >= 2
    for result in while_explaining {
      expect result.exit_code == 1 and result.stdout == unexplained
      [verdict, why] = result.stderr.lines() else panic("expected two lines: {result.stderr}")
      expect verdict.contains(`"msg":"checkpoint disagrees"`)
      expect why.contains(`"level":"error","msg":"checkpoint can't be explained"`)
      expect why.contains("it has changed since it was read")
    }
  })
}

// Returns what each of several audits had written when it was killed, as for lack of memory. That's
// just ahead of the first file operation of the first audit, the second of the next, and so on.
fn killed_audits(options: Str) -> List<CommandResult> {
  var results = List<CommandResult>()
  loop {
    (result, killed) = sim.pause_at_file_operation(
      results.size + 1,
      1m,
      () => run_command("log roots {options}"),
      caller => sim.kill(caller),
    )
    if killed is none { return results }
    results.push(result)
  }
}

test "an audit that dies while it's explaining has already given its verdict" with scenarios {
  with_files(rotated.text(), rolled_back_roots, () => {
    (before_findings, _) = run_command("log roots -w 1").stdout.cut_text("verified ")
    while_explaining = killed_audits("-w 1 --explain")[killed_audits("-w 1").size..]
    expect while_explaining.size >= 2
    for result in while_explaining {
      expect result.stdout == before_findings
      expect result.stderr.contains(`"msg":"checkpoint disagrees"`)
    }
  })
}

// Runs the command on a disk that fails one call, after `passed` others.
fn run_with_failing_call(arguments: Str, passed: Int) -> CommandResult {
  scenarios.main_host().edit_disk(disk => { disk.failing_calls = [passed] })
  run_command(arguments)
}

test "a read that fails only while explaining costs just the findings" with scenarios {
  with_files(rotated.text(), rolled_back_roots, () => {
    arguments = "log roots -w 1 --log-level error"
    var unexplained = 0
    for passed in 0..20 {
      plain = run_with_failing_call(arguments, passed)
      result = run_with_failing_call("{arguments} --explain", passed)
      expect result.exit_code == plain.exit_code
      if result.stderr.contains(`"msg":"checkpoint can't be explained","reason":"`) {
        expect result.exit_code == 1 and result.stdout == plain.stdout
        unexplained += 1
      } else {
        expect result.stdout.contains("without entry 7") == (result.exit_code == 1)
      }
    }

    // The fake never fails a look at the log's size and time, so audit.tests tries that.
    expect unexplained == 1
  })
}

test "explaining logs its progress at the level info, after the verdict" with scenarios {
  with_files(rotated.text(), rolled_back_roots, () => {
    logged = run_command("log roots -w 2 --explain").stderr
    (_, some(after_verdict)) = logged.cut_text("disagrees") else panic("no verdict: {logged}")
    for fields in [
      `"reading","worker":0,"reached":8,"of":8,`,
      `"searching","worker":0,"reached":5,"of":5,`,
      `"searching","worker":1,"reached":5,"of":5,`,
    ] {
      expect after_verdict.contains(`"level":"info","msg":"explaining","stage":` + fields)
    }

    expect not run_command("log roots").stderr.contains("explaining")
    expect run_command("log roots --explain --log-level error").stderr == ""
  })
}

test "roots that are written over while they're read don't pass as a mixture" with scenarios {
  (honest, lie) = (tiny.honest_line(4), tiny.false_line(4, without: 4))
  (ends_false, starts_false) = (honest.repeat(100) + lie, lie + honest.repeat(100))
  with_files(tiny.text(), "", () => {
    for operation in 1..20 {
      write_file("roots", ends_false)
      (result, _) = sim.pause_at_file_operation(
        operation,
        1m,
        () => run_command("log roots -w 1"),
        _ => write_file("roots", starts_false),
      )
      expect result.exit_code == 1
    }
  })
}

test "a lie is found among close checkpoints, with every key in one share" with scenarios {
  log = [
    "set 0000000000000000000000000000000000000000000000000000000000000001 a\n",
    "set 0000000000000000000000000000000000000000000000000000000000000002 b\n",
    "set 0000000000000000000000000000000000000000000000000000000000000003 c\n",
    "delete 0000000000000000000000000000000000000000000000000000000000000002\n",
    "set 0000000000000000000000000000000000000000000000000000000000000001 d\n",
  ].join("")
  roots = roots_line(1, ["c25df34c0a70ad75eab38cc393e1265ce80ebda0bd94d717aaa52227691b5dc0"])
    + roots_line(2, ["bb31710db0262e901500b69c1fbc8c0ff59d6905925159a3f506e879ce3701ee"])
    + roots_line(3, ["711f5bdcbd49a595dfa93697dc59309478cb3e6148b4cb40f8376a8a53337f68"])
    + roots_line(4, ["711f5bdcbd49a595dfa93697dc59309478cb3e6148b4cb40f8376a8a53337f68"])
    + roots_line(5, ["fbcf9fc65cc803bd73c37550f10574c9a0db787cd2fccbc93b63668f32c188cd"])
  expect_output(log, roots, "--workers 16", 1, [
    "checkpoint 4 disagrees, after 4 entries",
    "  published 711f5bdcbd49a595dfa93697dc59309478cb3e6148b4cb40f8376a8a53337f68",
    "  rebuilt   110918f829e9e71ed99c1c59dac2401195c85b5f59a6cad9a383c55ca288e27c",
    "it has no subtree roots, so the fault could be in any subtree",
    "subtree 0000* has changed since the checkpoint before",
    "  before    711f5bdcbd49a595dfa93697dc59309478cb3e6148b4cb40f8376a8a53337f68",
    "  rebuilt   110918f829e9e71ed99c1c59dac2401195c85b5f59a6cad9a383c55ca288e27c",
    "verified 3 of 5 checkpoints, covering 3 entries",
  ])
}
