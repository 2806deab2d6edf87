// The verdict is given before explaining starts, and stands whatever goes wrong after that.
import codec
import sim
import server/scenarios { CommandResult, run_command }
import ../main { audits_during_rewrite, interrupted_audits, with_files }
import ../model
import ../operator
import ./samples { rolled_back_roots, rotated }

test "explaining logs its progress at the level info, after the verdict" with scenarios {
  with_files(rotated.text(), rolled_back_roots, () => {
    logged = run_command("log roots -w 2 --explain").stderr
    (_, some(after_verdict)) = logged.cut_text("disagrees") else panic("no verdict: {logged}")
    for fields in [
      `"reading","worker":0,"reached":8,"of":8,`,
      `"searching","worker":0,"reached":5,"of":5,`,
      `"searching","worker":1,"reached":5,"of":5,`,
    ] {
      expect after_verdict.contains(`"level":"info","msg":"explaining","stage":` + fields)
    }

    expect not run_command("log roots").stderr.contains("explaining")
    expect run_command("log roots --explain --log-level error").stderr == ""
  })
}

// Returns what each of several audits had written when it was killed, as for lack of memory.
fn killed_audits(options: Str) -> List<CommandResult> {
  interrupted_audits(options, () => {}, process => sim.kill(process))
}

test "an audit that dies while it's explaining has already given its verdict" with scenarios {
  with_files(rotated.text(), rolled_back_roots, () => {
    (before_findings, _) = run_command("log roots -w 1").stdout.cut_text("verified ")
    while_explaining = killed_audits("-w 1 --explain")[killed_audits("-w 1").size..]
    expect while_explaining.size >= 2
    for result in while_explaining {
      expect result.stdout == before_findings
      expect result.stderr.contains(`"msg":"checkpoint disagrees"`)
    }
  })
}

test "a log that changes while it's explained keeps its verdict, with no findings" with scenarios {
  before = rotated.text()
  after = each(before.replace("bob 3", "bob 4"), before[..100], before + "more")
  with_files(rotated.text(), rolled_back_roots, () => {
    unexplained = run_command("log roots -w 1").stdout
    plain = audits_during_rewrite("log", before, after, "-w 1")
    explained = audits_during_rewrite("log", before, after, "-w 1 --explain")
    while_explaining = explained[plain.size..]
    expect while_explaining.size >= 2
    for result in while_explaining {
      expect result.exit_code == 1 and result.stdout == unexplained
      [verdict, why] = result.stderr.lines() else panic("expected two lines: {result.stderr}")
      expect verdict.contains(`"msg":"checkpoint disagrees"`)
      expect why.contains(`"level":"error","msg":"checkpoint can't be explained"`)
      expect why.contains("it has changed since it was read")
    }
  })
}

// Runs the command on a disk that fails one call, after `passed` others.
fn run_with_failing_call(arguments: Str, passed: Int) -> CommandResult {
  scenarios.main_host().edit_disk(disk => { disk.failing_calls = [passed] })
  run_command(arguments)
}

test "a read that fails only while explaining costs just the findings" with scenarios {
  with_files(rotated.text(), rolled_back_roots, () => {
    arguments = "log roots -w 1 --log-level error"
    var unexplained = 0
    for passed in 0..20 {
      plain = run_with_failing_call(arguments, passed)
      result = run_with_failing_call("{arguments} --explain", passed)
      expect result.exit_code == plain.exit_code
      if result.stderr.contains(`"msg":"checkpoint can't be explained","reason":"`) {
        expect result.exit_code == 1 and result.stdout == plain.stdout
        unexplained += 1
      } else {
        expect result.stdout.contains("without entry 7") == (result.exit_code == 1)
      }
    }

    // The fake never fails a look at the log's size and time, so audit.tests tries that.
    expect unexplained == 1
  })
}
