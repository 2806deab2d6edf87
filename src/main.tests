// A scene runs the real main on a simulated machine. This file has the ways to do that, and the
// scenes about the command line and the output streams. scenes/ has a file for each other rule.
import sim
import server/scenarios { CommandResult, run_command, start_command, write_file }
import ./scenes/samples { cat_changed, tiny }

pub fn with_files(log: Str, roots: Str, scene: fn()) {
  scenarios.run(main, autostart: false, () => {
    write_file("log", log)
    write_file("roots", roots)
    scene()
  })
}

pub fn expect_report(log: Str, roots: Str, workers: Int, exit_code: u8, lines: [Str]) {
  expect_output(log, roots, "--workers {workers}", exit_code, lines)
}

pub fn expect_output(log: Str, roots: Str, options: Str, exit_code: u8, lines: [Str]) {
  with_files(log, roots, () => {
    result = run_command("log roots {options}")
    expect result.stdout == lines.join("\n") + "\n"
    expect result.exit_code == exit_code
    expect result.stderr.contains("every checkpoint agrees") == (exit_code == 0)
  })
}

// Returns what each of several audits gave, each of which starts after `prepare`. `interrupt` is
// given the first one's process just ahead of its first file operation, the next one's just ahead
// of its second, and so on.
pub fn interrupted_audits(
  options: Str,
  prepare: fn(),
  interrupt: concurrent fn(Int),
) -> List<CommandResult> {
  var results = List<CommandResult>()
  loop {
    prepare()
    (result, interruption) = sim.pause_at_file_operation(
      results.size + 1,
      1m,
      () => run_command("log roots {options}"),
      interrupt,
    )
    if interruption is none { return results }
    results.push(result)
  }
}

// The audits start with `before` in the file, and another program writes `after` over it.
pub fn audits_during_rewrite(
  name: Str,
  before: Str,
  after: Str,
  options: Str,
) -> List<CommandResult> {
  interrupted_audits(
    "{options} --log-level warn",
    () => write_file(name, before),
    _ => write_file(name, after),
  )
}

pub fn does_not_end(line_number: Int) -> Text {
  "line {line_number} of the log doesn't end, so it may have been cut short"
}

pub fn goes_on(covered: Int) -> Text {
  "the log goes on after {covered.with_noun("entry", "entries")}, and no checkpoint covers the rest"
}

test "the log has each worker's timings and the disagreeing checkpoint as fields" with scenarios {
  with_files(tiny.text(), tiny.honest_line(3) + tiny.false_line(4, without: 4), () => {
    logged = run_command("log roots -w 2").stderr
    expect logged.contains(`"msg":"worker finished","worker":0,"read":4,"of":4,"applied":3,`)
    expect logged.contains(`"msg":"worker finished","worker":1,"read":4,"of":4,"applied":1,`)
    expect logged.contains(`"rebuilt":"` + tiny.root() + `","checkpoint":2,"entries":4}`)
    expect run_command("log roots --log-level error").stderr == ""
  })
}

test "wrong arguments and files are refused with 2" with scenarios {
  with_files(tiny.text(), tiny.honest_lines([4, 2]), () => {
    out_of_order = run_command("log roots --log-level error")
    expect out_of_order.exit_code == 2
    expect out_of_order.stderr.ends_with(
      `"msg":"checkpoint can't be checked","checkpoint":2}` + "\n"
    )

    expect run_command("log x")
      == CommandResult { exit_code: 2, stderr: "map-audit: \"x\": no such file or folder\n" }
    for workers in [0, 3, 256] {
      result = run_command("log roots -w {workers}")
      expect result.exit_code == 2 and result.stderr.contains("has to be 1, 2, 4")
    }
  })
}

test "honest files get no report with a number of workers that isn't allowed" with scenarios {
  with_files(cat_changed.text(), cat_changed.honest_line(4), () => {
    result = run_command("log roots --workers 3")
    expect result.exit_code == 2 and result.stdout == "" and result.stderr.contains("128")
  })
}

test "a report that nobody gets isn't a pass" with scenarios {
  with_files(tiny.text(), tiny.honest_line(4), () => {
    process = start_command("log roots")
    process.close_output()
    expect process.wait_for_exit(1m) == 3
  })
}

test "a verdict that nobody gets is lost with --explain too" with scenarios {
  with_files(tiny.text(), tiny.false_line(4, without: 4), () => {
    process = start_command("log roots --explain")
    process.close_output()
    expect process.wait_for_exit(1m) == 3
  })
}
