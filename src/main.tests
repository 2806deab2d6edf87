// These tests run the real main on a simulated machine.
import sim
import server/scenarios { CommandResult, run_command, start_command, write_file }
import ./model { Cheat, Entry }
import ./operator { Epoch, FewEntries, Lie, ShortEpochs, SmallDepth, log_text }
import ./scenes/samples {
  Sample, ann, bob, downloaded, exported, nothing, rolled_back_roots, roots_line, rotated, six_sets,
  tiny, with_gap,
}

pub fn with_files(log: Str, roots: Str, scene: fn()) {
  scenarios.run(main, autostart: false, () => {
    write_file("log", log)
    write_file("roots", roots)
    scene()
  })
}

pub fn expect_report(log: Str, roots: Str, workers: Int, exit_code: u8, lines: [Str]) {
  expect_output(log, roots, "--workers {workers}", exit_code, lines)
}

pub fn expect_output(log: Str, roots: Str, options: Str, exit_code: u8, lines: [Str]) {
  with_files(log, roots, () => {
    result = run_command("log roots {options}")
    expect result.stdout == lines.join("\n") + "\n"
    expect result.exit_code == exit_code
    expect result.stderr.contains("every checkpoint agrees") == (exit_code == 0)
  })
}

pub fn does_not_end(line_number: Int) -> Text {
  "line {line_number} of the log doesn't end, so it may have been cut short"
}

pub fn goes_on(covered: Int) -> Text {
  "the log goes on after {covered.with_noun("entry", "entries")}, and no checkpoint covers the rest"
}

test "honest roots pass, and what follows the last one isn't judged" with scenarios {
  roots = tiny.honest_lines([0, 2, 2, 4])
  expect_report(tiny.text() + "set 00", roots, each(1, 2, 128), 0, [
    "every checkpoint agrees",
    "the log goes on after 4 entries, and no checkpoint covers the rest",
    "verified 4 of 4 checkpoints, covering 4 entries",
  ])
}

test "the first false root is reported with its subtrees, despite later damage" with scenarios {
  roots = tiny.honest_line(1) + tiny.false_line(4, depth: 2, without: 4) + roots_line(9, [nothing])
  expect_report(tiny.text() + "junk\n", roots, each(1, 2, 4, 8), 1, [
    "checkpoint 2 disagrees, after 4 entries",
    "  published {tiny.first(3).root()}",
    "  rebuilt   {tiny.root()}",
    "subtree 00* differs",
    "  published {tiny.first(3).subtrees(2)[0]}",
    "  rebuilt   {tiny.subtrees(2)[0]}",
    "verified 1 of 3 checkpoints, covering 1 entry",
  ])
}

test "a false root with no subtrees is reported with the shares that changed" with scenarios {
  roots = tiny.honest_line(3) + tiny.false_line(4, without: 4)
  expect_report(tiny.text(), roots, 4, 1, [
    "checkpoint 2 disagrees, after 4 entries",
    "  published {tiny.first(3).root()}",
    "  rebuilt   {tiny.root()}",
    "it has no subtree roots, so the fault could be in any subtree",
    "subtree 00* has changed since the checkpoint before",
    "  before    {tiny.first(3).subtrees(2)[0]}",
    "  rebuilt   {tiny.subtrees(2)[0]}",
    "verified 1 of 2 checkpoints, covering 3 entries",
  ])
}

test "a false root above honest subtrees is reported as that" with scenarios {
  roots = roots_line(4, [tiny.first(3).root()] + tiny.subtrees(2))
  expect_report(tiny.text(), roots, 2, 1, [
    "checkpoint 1 disagrees, after 4 entries",
    "  published {tiny.first(3).root()}",
    "  rebuilt   {tiny.root()}",
    "its subtree roots are all right, but its root isn't the one that they make",
    "verified 0 of 1 checkpoint, covering 0 entries",
  ])
}

test "a damaged log accuses nobody" with scenarios {
  (rest, reason) = each(
    ("", "the log ends after 2 entries"),
    ("set ff", "line 3 of the log doesn't end, so it may have been cut short"),
    (
      tiny.lines[2].replace("\n", "\0\0"),
      "line 3 of the log doesn't end, so it may have been cut short",
    ),
    ("delete ff\njunk\n", "line 3 of the log isn't `set KEY VALUE` or `delete KEY`"),
  )
  expect_report(tiny.first(2).text() + rest, tiny.honest_lines([2, 4]), each(1, 4), 2, [
    "checkpoint 2 can't be checked: {reason}",
    "verified 1 of 2 checkpoints, covering 2 entries",
  ])
}

test "a lone subtree root is a bad line, and not a lie" with scenarios {
  with_files(tiny.text(), roots_line(4, [tiny.root(), tiny.subtrees(2)[0]]), () => {
    result = run_command("log roots")
    expect result.exit_code == 2 and result.stdout == ""
    expect result.stderr.starts_with("map-audit: line 1 of the roots: expected the number of")
  })
}

test "the log has each worker's timings and the disagreeing checkpoint as fields" with scenarios {
  with_files(tiny.text(), tiny.honest_line(3) + tiny.false_line(4, without: 4), () => {
    logged = run_command("log roots -w 2").stderr
    expect logged.contains(`"msg":"worker finished","worker":0,"read":4,"of":4,"applied":3,`)
    expect logged.contains(`"msg":"worker finished","worker":1,"read":4,"of":4,"applied":1,`)
    expect logged.contains(`"rebuilt":"` + tiny.root() + `","checkpoint":2,"entries":4}`)
    expect run_command("log roots --log-level error").stderr == ""
  })
}

test "wrong arguments and files are refused with 2" with scenarios {
  with_files(tiny.text(), tiny.honest_lines([4, 2]), () => {
    out_of_order = run_command("log roots --log-level error")
    expect out_of_order.exit_code == 2
    expect out_of_order.stderr.ends_with(
      `"msg":"checkpoint can't be checked","checkpoint":2}` + "\n"
    )

    expect run_command("log x")
      == CommandResult { exit_code: 2, stderr: "map-audit: \"x\": no such file or folder\n" }
    for workers in [0, 3, 256] {
      result = run_command("log roots -w {workers}")
      expect result.exit_code == 2 and result.stderr.contains("has to be 1, 2, 4")
    }
  })
}

test "a report that nobody gets isn't a pass" with scenarios {
  with_files(tiny.text(), tiny.honest_line(4), () => {
    process = start_command("log roots")
    process.close_output()
    expect process.wait_for_exit(1m) == 3
  })
}

test "a verdict that nobody gets is lost with --explain too" with scenarios {
  with_files(tiny.text(), tiny.false_line(4, without: 4), () => {
    process = start_command("log roots --explain")
    process.close_output()
    expect process.wait_for_exit(1m) == 3
  })
}

// Returns what each of several audits of the log `before` gave. Another program writes `after` over
// it, just ahead of the first file operation of the first audit, the second of the next, and so on.
fn audits_during_rewrite(before: Str, after: Str, options: Str) -> List<CommandResult> {
  var results = List<CommandResult>()
  loop {
    write_file("log", before)
    (result, rewrite) = sim.pause_at_file_operation(
      results.size + 1,
      1m,
      () => run_command("log roots {options} --log-level warn"),
      _ => write_file("log", after),
    )
    if rewrite is none { return results }
    results.push(result)
  }
}

// Lines that change no root, and are too many for a worker to get in one read.
fn filler() -> Text { filler_entry.line().repeat(filler_lines) }

const filler_entry = Entry { name: :half, value: none }
const filler_lines = 100

test "two false logs don't pass as one honest log" with scenarios {
  (first, last) = (tiny.lines[0], tiny.lines[1])
  ends_false = first + filler() + last.replace("two", "ten")
  starts_false = first.replace("red", "tan") + filler() + last
  with_files(ends_false, roots_line(filler_lines + 2, [tiny.first(2).root()]), () => {
    for result in audits_during_rewrite(ends_false, starts_false, "-w 2") {
      expect result.exit_code != 0
    }
  })
}

// A log with some entries on each side of the filler.
data Version { early: FewEntries, late: FewEntries }

fn Version.text(self) -> Text { log_text(@early) + filler() + log_text(@late) }

fn Version.honest_roots(self) -> Text {
  log = @early + List.filled(filler_lines, filler_entry) + @late
  Sample.of(log).honest_lines([@early.size, log.size])
}

test "whenever the log is written over, a verdict is about one whole version of it" (
  before: Version,
  after: Version,
  roots_are_older: Bool,
  share_depth: SmallDepth,
) with scenarios {
  options = "-w {1 << share_depth}{each("", " --explain")}"
  with_files("", (if roots_are_older { before } else { after }).honest_roots(), () => {
    var allowed: List<(Int, Text)> = [(2, "")]
    for version in [before, after] {
      write_file("log", version.text())
      undisturbed = run_command("log roots {options}")
      allowed.push((undisturbed.exit_code, undisturbed.stdout))
    }

    write_file("log", before.text())
    unexplained = run_command("log roots -w {1 << share_depth}")
    for result in audits_during_rewrite(before.text(), after.text(), options) {
      if result.stderr.contains("checkpoint can't be explained") {
        expect result.exit_code == unexplained.exit_code == 1
        expect result.stdout == unexplained.stdout
      } else {
        expect allowed.has((result.exit_code, result.stdout))
      }

      expect result.stderr.contains("checkpoint disagrees") == (result.exit_code == 1)
    }
  })
}

test "roots that are cut short don't hide a lie before the cut" with scenarios {
  last_line = downloaded.false_line(6, depth: 1, without: 4)
  roots = downloaded.honest_line(2, depth: 1)
    + downloaded.false_line(4, depth: 1, without: 4)
    + last_line[..last_line.size - 10]
  expect_report(downloaded.text(), roots, 4, 1, [
    "checkpoint 2 disagrees, after 4 entries",
    "  published 95f714c3b4beb7c89f2ed96f001406451fcef79f9c9985196e3da562a9d32579",
    "  rebuilt   c006d2e05614a4f3687ad1809c3be59d7fa761904a3c15523dceb2ed63e97853",
    "subtree 0* differs",
    "  published 001837fb6f6e1c03f899254eb37796621a350631baefc560076b457735a35a81",
    "  rebuilt   ded5d521cc3615ca3e809c91df67234f04e108c0671cff8dbb8f9d325ccbe647",
    "verified 1 of 3 checkpoints, covering 2 entries",
  ])
}

test "honest roots are verified up to a bad line, and nothing after it is judged" with scenarios {
  roots = downloaded.honest_line(2, depth: 1)
    + downloaded.honest_line(4)
    + downloaded.honest_line(3, depth: 1)
    + downloaded.false_line(6, depth: 1, without: 5)
    + "6 ab"
  expect_report(downloaded.text(), roots, 1, 2, [
    "checkpoint 3 can't be checked: line 3 of the roots: the checkpoint has fewer entries than the one before",
    "verified 2 of 5 checkpoints, covering 4 entries",
  ])
}

test "roots that are empty or begin with a bad line get no report" with scenarios {
  (roots, reason) = each(
    ("", "expected a checkpoint"),
    (
      "entries root\n" + downloaded.honest_lines([2, 4], depth: 1).trim(),
      "expected a number of entries and a root",
    ),
    (
      downloaded.honest_line(2, depth: 1).trim(),
      "the line doesn't end, so the file may have been cut short",
    ),
  )
  with_files(downloaded.text(), roots, () => {
    expect run_command("log roots --workers 2")
      == CommandResult { exit_code: 2, stderr: "map-audit: line 1 of the roots: {reason}\n" }
  })
}

test "whatever bytes follow a false checkpoint's line, the lie is reported" (
  rest: List<u8>,
  share_depth: SmallDepth,
) with scenarios {
  with_files(downloaded.text(), "", () => {
    write_file("roots", concat([
      downloaded.honest_line(2, depth: 1),
      downloaded.false_line(4, without: 4),
      rest,
    ]))
    result = run_command("log roots -w {1 << share_depth}")
    expect result.exit_code == 1 and result.stdout.starts_with("checkpoint 2 disagrees")

    lines = 2 + rest.count(byte => byte == '\n') + Int(rest.last() is not (none | some('\n')))
    expect result.stdout.ends_with(
      "verified 1 of {lines.with_commas()} checkpoints, covering 2 entries\n"
    )
  })
}

test "a pass says that the log goes on, even by part of a line" with scenarios {
  roots = downloaded.honest_line(1, depth: 1)
  expect_report(downloaded.lines[0] + "se", roots, 8, 0, [
    "every checkpoint agrees",
    "the log goes on after 1 entry, and no checkpoint covers the rest",
    "verified 1 of 1 checkpoint, covering 1 entry",
  ])
}

test "a checkpoint of no entries doesn't vouch for the log" with scenarios {
  expect_report(downloaded.text(), downloaded.honest_line(0), 4, 0, [
    "every checkpoint agrees",
    "the log goes on after 0 entries, and no checkpoint covers the rest",
    "verified 1 of 1 checkpoint, covering 0 entries",
  ])
}

test "a log doesn't go on by the CR LF that ends its last entry" with scenarios {
  roots = downloaded.honest_lines([2, 4, 6], depth: 1)
  expect_report(downloaded.text().replace("\n", "\r\n"), roots, 4, 0, [
    "every checkpoint agrees",
    "verified 3 of 3 checkpoints, covering 6 entries",
  ])
}

test "a pass says that the log goes on exactly when it does, whatever the rest is" (
  covered: FewEntries,
  rest: List<u8>,
  share_depth: SmallDepth,
) with scenarios {
  with_files("", Sample.of(covered).honest_line(covered.size), () => {
    write_file("log", concat([log_text(covered), rest]))
    result = run_command("log roots -w {1 << share_depth}")
    expect result.exit_code == 0
    expect result.stdout.lines().has(goes_on(covered.size)) == (not rest.is_empty())
  })
}

test "a key that was rolled back is explained by its last entry" with scenarios {
  expect_output(rotated.text(), rolled_back_roots, "--explain --workers 4", 1, [
    "checkpoint 2 disagrees, after 8 entries",
    "  published 4717feb1dca96f7e24c9ffb6e5ff440b457e59f3085a78a5301a4d7d0c6c12be",
    "  rebuilt   811d2d4854f027f19eb5ebe7e75c3856b41c441978651bfc0b29189c65d5d2d2",
    "subtree 11* differs",
    "  published eb5f6fdc33dfc9ecb60d5a490b0236a5d57a81c7084f14a6b7839cdb96257e70",
    "  rebuilt   386f5b95e82449639db7402e3019d1fb2c9a554108200b11e068b39f43b40d7e",
    "subtree 11* has the published root without entry 7",
    "  entry 7: set c1f631ca1ddba8db3bcfcb9e057cdc98d0379f1bee00e75a545147a27dadd982",
    "verified 1 of 2 checkpoints, covering 4 entries",
  ])
}

test "each subtree that differs has a finding, from left to right" with scenarios {
  log = [
    "set 1044dc15364204a80fe80e9039455cc1608281820fe2b24f1e5233ade6af1dd5 ann 1\n",
    "set 20ca38f748a1d6eaf726b8a42fb575c3c71f1864a8143301782de13da2d9202b bob 1\n",
    "set 506562590ef19d1045d06c4055742d38288e9e6dcd71ccde5cee80f1d5a774eb cat 1\n",
    "set 90f59c273b6e669ac32a6dd5e1b2cb63333d8b004f9696447aee2d422ce63763 dan 1\n",
    "set 90f59c273b6e669ac32a6dd5e1b2cb63333d8b004f9696447aee2d422ce63763 dan 2\n",
    "set c02c597083bd438b7f6d72af75d025948899647711b806bdd2cd82fa69713db3 eve 1\n",
    "delete 1044dc15364204a80fe80e9039455cc1608281820fe2b24f1e5233ade6af1dd5\n",
    "set d0d52e338662c923b15fd45a73c6e97336efccf28a7aef9449443cc6dd7415fb fay 1\n",
    "set 304b60c58c9d8bfb6ff1886c2fd605d2adeb6ea4da576068201b6c6958ce93f4 gus 1\n",
    "set a01195df020de59e0d65a33a4279f1183e7ae4e5d980e309f8b55adff2e61c3e hal 1\n",
    "set c02c597083bd438b7f6d72af75d025948899647711b806bdd2cd82fa69713db3 eve 2\n",
  ].join("")
  roots = roots_line(6, [
    "c881175e2d67d934d08996c3c46e9b1fe61958837cc45dfacdbd8a3bd1e6ccfd",
    "03e2696c587a73960344f4df1dd777434e79104af5ff28dfbadba0cc9d36cd26",
    "10cd95a57e5a99fa8c519358138fdb273f54a9797426d8646a6e5cb72ee129b6",
    "d55421384381755b0bbd0c8d1b4afccd540062ddeb8594a05d64690ef46f1868",
    "5d21c1328327fd8c5e93fa986e0d51ca3bd89b05f46886964fd6a88cfd0f7ae7",
  ])
    + roots_line(11, [
      "a6e574d03a221d37e8666f43a8141fceedefeb88eeb5ebd8c6c06fc6c113d1bc",
      "00458b1aa5f16a5cafb2004b23dc1add963556affb47df303c1ec554bace3b6e",
      "53e22593efd9eb999091ba6786a4d247f6ee562f7cc587f12dbd476a8ed02762",
      "c93aeb21393b540ec813bd680deb3792c7cc535ba9cb1b5d25bcef5d074f050d",
      "5d21c1328327fd8c5e93fa986e0d51ca3bd89b05f46886964fd6a88cfd0f7ae7",
    ])
  expect_output(log, roots, "--explain --workers 2", 1, [
    "checkpoint 2 disagrees, after 11 entries",
    "  published a6e574d03a221d37e8666f43a8141fceedefeb88eeb5ebd8c6c06fc6c113d1bc",
    "  rebuilt   08d8aa58dedcf94fadbf0c347da9c9ce20d30a2253986c435045c51b030a8d79",
    "subtree 00* differs",
    "  published 00458b1aa5f16a5cafb2004b23dc1add963556affb47df303c1ec554bace3b6e",
    "  rebuilt   80f65840455c7edbc147169106ad46287c426a52f2ce4b8ca12faab2c351e450",
    "subtree 01* differs",
    "  published 53e22593efd9eb999091ba6786a4d247f6ee562f7cc587f12dbd476a8ed02762",
    "  rebuilt   10cd95a57e5a99fa8c519358138fdb273f54a9797426d8646a6e5cb72ee129b6",
    "subtree 10* differs",
    "  published c93aeb21393b540ec813bd680deb3792c7cc535ba9cb1b5d25bcef5d074f050d",
    "  rebuilt   ab549eaf502b76dbbe7dcc3ff620da87d28acc6985b861ee8bdc957819034112",
    "subtree 11* differs",
    "  published 5d21c1328327fd8c5e93fa986e0d51ca3bd89b05f46886964fd6a88cfd0f7ae7",
    "  rebuilt   120a26168ea590c1b2be7772e87d82f8333bbc1f664d3000605f5600f271cb9c",
    "subtree 00* has the published root without entry 7",
    "  entry 7: delete 1044dc15364204a80fe80e9039455cc1608281820fe2b24f1e5233ade6af1dd5",
    "subtree 01* isn't explained, and has 0 new entries",
    "subtree 10* has the published root without entry 5",
    "  entry 5: set 90f59c273b6e669ac32a6dd5e1b2cb63333d8b004f9696447aee2d422ce63763",
    "subtree 11* has the published root without its last 2 entries",
    "  entry 8: set d0d52e338662c923b15fd45a73c6e97336efccf28a7aef9449443cc6dd7415fb",
    "  entry 11: set c02c597083bd438b7f6d72af75d025948899647711b806bdd2cd82fa69713db3",
    "verified 1 of 2 checkpoints, covering 6 entries",
  ])
}

test "a false root above honest subtrees has a finding for the map" with scenarios {
  log = [
    "set 1044dc15364204a80fe80e9039455cc1608281820fe2b24f1e5233ade6af1dd5 ann 1\n",
    "set 90f59c273b6e669ac32a6dd5e1b2cb63333d8b004f9696447aee2d422ce63763 bob 1\n",
    "set c02c597083bd438b7f6d72af75d025948899647711b806bdd2cd82fa69713db3 cat 1\n",
    "set 506562590ef19d1045d06c4055742d38288e9e6dcd71ccde5cee80f1d5a774eb dan 1\n",
    "delete 506562590ef19d1045d06c4055742d38288e9e6dcd71ccde5cee80f1d5a774eb\n",
  ].join("")
  roots = roots_line(5, [
    "e865d61d71b93cd5379c5272fd9f48bfe97bb2eaaebe5d4ac6d6c87c5ad3d433",
    "1810cec61fa396d17909a20c6ca360db41c7a59f019844e3d6fceae7f872aeba",
    "699e632db7879511cd62dd908c58cedbd08ca2f9b6bc3ec6d1b55b00dc3e5d48",
  ])
  expect_output(log, roots, "--explain --workers 8", 1, [
    "checkpoint 1 disagrees, after 5 entries",
    "  published e865d61d71b93cd5379c5272fd9f48bfe97bb2eaaebe5d4ac6d6c87c5ad3d433",
    "  rebuilt   4c75015f4dd8660e8d254f12c1c77ca5eaeb815ff80b1298e76827e5f3e61fa5",
    "its subtree roots are all right, but its root isn't the one that they make",
    "the map has the published root without entry 3",
    "  entry 3: set c02c597083bd438b7f6d72af75d025948899647711b806bdd2cd82fa69713db3",
    "verified 0 of 1 checkpoint, covering 0 entries",
  ])
}

test "a finding lists 20 entries, and later damage plays no part" with scenarios {
  log = [
    "set 80449a14a4ff7d79bb7a1b6f3d488eba397c36ef25634c111b49baf362511afc old\n",
    "set 1044dc15364204a80fe80e9039455cc1608281820fe2b24f1e5233ade6af1dd5 old\n",
    "set 8116ca1c5ddca8e6ceccfce58f3b8540e540ee22f6180fb89492904051b3d531 v0\n",
    "set 864c9b5ae514646bbd91b50032ca579efec8f22bf0b4aac12e65997c418e0dd6 v1\n",
    "set 8b5333447afa224b08daf1b79d0c3c19a749f98eb0dd5dd632f6a1733053a467 v2\n",
    "set 90f59c273b6e669ac32a6dd5e1b2cb63333d8b004f9696447aee2d422ce63763 v3\n",
    "set 9548ff99415b2f007dc35b7eb553fd1eb35ebfa2f2f308acd9488eeb86f71fa8 v4\n",
    "set 9ae23d5fd298f615e9c790abb337ba0482e69c682b0024ed0267bf74b8b86d34 v5\n",
    "set 9f5477820c31b61e67c414a24a887bfad644aa0ac025a5fa5bcd8c471af03910 v6\n",
    "set a439e4b4889079c2a00afeae0bfc1439840ef2379a1fb81c8ba27361ad476d6b v7\n",
    "set a912242f306cde1c5f3670f1ea20dd4d6390316bd23102f2cb9d640f48b174d7 v8\n",
    "set aea00f43e97e3966bb846e76b6795e11512c3bbfa787e6b70e0310c7b9346b98 v9\n",
    "set b3a8277347f52530e1cf979175a178980b3a180d176165c985d85f7e142f1eed v10\n",
    "set 20ca38f748a1d6eaf726b8a42fb575c3c71f1864a8143301782de13da2d9202b left\n",
    "delete ffa9bf223fedf80a9d0da5f73f5c191a665bf4a0a4a3e608f2f9e7d5ff23959c\n",
    "set c02c597083bd438b7f6d72af75d025948899647711b806bdd2cd82fa69713db3 w0\n",
    "set c5bf3e6ee1d668de18c9ca200a4f152062f345283ee68cadfe41204f215d75e9 w1\n",
    "set ca59097001d10501ac7d54c0bdb8db61420f658f2922cc26e46d536119a31126 w2\n",
    "set cf0f7d03509cce2ddaed4203d62baac9b68d92824a9bafbe14c0214c82bf7fb4 w3\n",
    "set d4327a6478537246e0d9f0c589986d5f067d2e2351a1ca5a0a4962424da0e408 w4\n",
    "set d9b8e894c1e3d99ab31459d3e0398a19918cca6da124ddcd3d948aef901f2ca6 w5\n",
    "set de9a45d44e6fcf58361ed004681556fe50129f2109e817dec098c00c9e5d2578 w6\n",
    "set e3f7fc13a38180936ffa2635489088778e059f07a5d1beda53f1719d35577631 w7\n",
    "set e83352e36a529830a19080a8f145ca61be645a9395570e0b1c692c71d27bc392 w8\n",
    "set ed1623f0d38e28e9594f2ef31a7ec909291c4fdb05a777dccd2e936a7f406011 w9\n",
    "not an entry\n",
  ].join("")
  roots = roots_line(2, [
    "325743ba9f9ec41ed528fad0a888df7a3d93eabf5ad59545130c8793cdfb5dfc",
    "7f6e1e4e45a3b497c5cb6c9e9da428b11cc767e25d3671d2c7344ac85e8bda84",
    "d8fc6a849fce8d20107f7aacba2f6b6d5a853b3d6767a6bdfbadef7594c24d78",
  ])
    + roots_line(25, [
      "4945fc0208a694439566d201f24fcb2c15013803214e52640392997e8edb6bad",
      "36c754480537488fe8a5b8c7aa87006b5e68ef320a55bbb23b9d37c51574810c",
      "9b7e450e6e408cab894545f9f6f449ea371509768102bc0de8360410fc0c9295",
    ])
    + "26 bad\n"
  expect_output(log, roots, "--explain --workers 1", 1, [
    "checkpoint 2 disagrees, after 25 entries",
    "  published 4945fc0208a694439566d201f24fcb2c15013803214e52640392997e8edb6bad",
    "  rebuilt   cecab8f4fd1bc7ab4777d42706af1548705c8601b21173cfbb3e507937665f93",
    "subtree 1* differs",
    "  published 9b7e450e6e408cab894545f9f6f449ea371509768102bc0de8360410fc0c9295",
    "  rebuilt   5892d8fee3751451d0256ce30cf87ee7d76e38f126b0810d8cf14dbcf87cb104",
    "subtree 1* isn't explained, and has 22 new entries",
    "  entry 3: set 8116ca1c5ddca8e6ceccfce58f3b8540e540ee22f6180fb89492904051b3d531",
    "  entry 4: set 864c9b5ae514646bbd91b50032ca579efec8f22bf0b4aac12e65997c418e0dd6",
    "  entry 5: set 8b5333447afa224b08daf1b79d0c3c19a749f98eb0dd5dd632f6a1733053a467",
    "  entry 6: set 90f59c273b6e669ac32a6dd5e1b2cb63333d8b004f9696447aee2d422ce63763",
    "  entry 7: set 9548ff99415b2f007dc35b7eb553fd1eb35ebfa2f2f308acd9488eeb86f71fa8",
    "  entry 8: set 9ae23d5fd298f615e9c790abb337ba0482e69c682b0024ed0267bf74b8b86d34",
    "  entry 9: set 9f5477820c31b61e67c414a24a887bfad644aa0ac025a5fa5bcd8c471af03910",
    "  entry 10: set a439e4b4889079c2a00afeae0bfc1439840ef2379a1fb81c8ba27361ad476d6b",
    "  entry 11: set a912242f306cde1c5f3670f1ea20dd4d6390316bd23102f2cb9d640f48b174d7",
    "  entry 12: set aea00f43e97e3966bb846e76b6795e11512c3bbfa787e6b70e0310c7b9346b98",
    "  entry 13: set b3a8277347f52530e1cf979175a178980b3a180d176165c985d85f7e142f1eed",
    "  entry 15: delete ffa9bf223fedf80a9d0da5f73f5c191a665bf4a0a4a3e608f2f9e7d5ff23959c",
    "  entry 16: set c02c597083bd438b7f6d72af75d025948899647711b806bdd2cd82fa69713db3",
    "  entry 17: set c5bf3e6ee1d668de18c9ca200a4f152062f345283ee68cadfe41204f215d75e9",
    "  entry 18: set ca59097001d10501ac7d54c0bdb8db61420f658f2922cc26e46d536119a31126",
    "  entry 19: set cf0f7d03509cce2ddaed4203d62baac9b68d92824a9bafbe14c0214c82bf7fb4",
    "  entry 20: set d4327a6478537246e0d9f0c589986d5f067d2e2351a1ca5a0a4962424da0e408",
    "  entry 21: set d9b8e894c1e3d99ab31459d3e0398a19918cca6da124ddcd3d948aef901f2ca6",
    "  entry 22: set de9a45d44e6fcf58361ed004681556fe50129f2109e817dec098c00c9e5d2578",
    "  entry 23: set e3f7fc13a38180936ffa2635489088778e059f07a5d1beda53f1719d35577631",
    "  and 2 more",
    "verified 1 of 3 checkpoints, covering 2 entries",
  ])
}

test "a pass has no findings" with scenarios {
  roots = rotated.honest_line(4, depth: 2) + rotated.honest_line(6)
  expect_output(rotated.text(), roots, "--explain --workers 4", 0, [
    "every checkpoint agrees",
    "the log goes on after 6 entries, and no checkpoint covers the rest",
    "verified 2 of 2 checkpoints, covering 6 entries",
  ])
}

test "--max-listed cuts a finding's list short" with scenarios {
  log = [
    "set 1044dc15364204a80fe80e9039455cc1608281820fe2b24f1e5233ade6af1dd5 ann 1\n",
    "set 90f59c273b6e669ac32a6dd5e1b2cb63333d8b004f9696447aee2d422ce63763 bob 1\n",
    "set 506562590ef19d1045d06c4055742d38288e9e6dcd71ccde5cee80f1d5a774eb cat 1\n",
    "delete 506562590ef19d1045d06c4055742d38288e9e6dcd71ccde5cee80f1d5a774eb\n",
    "set AB8E20FC2E4C3F248C60C39BD652F3C1347298BB977B8B4D5903B85055620603 dan 1\r\n",
    "delete 1044dc15364204a80fe80e9039455cc1608281820fe2b24f1e5233ade6af1dd5\n",
    "set e088e7a226e11ad1204cb8d30cd5d6ff6cba69bc32da73134928e17c90c54086 eve 1\n",
  ].join("")
  roots = roots_line(1, ["1810cec61fa396d17909a20c6ca360db41c7a59f019844e3d6fceae7f872aeba"])
    + roots_line(7, ["e865d61d71b93cd5379c5272fd9f48bfe97bb2eaaebe5d4ac6d6c87c5ad3d433"])
  expect_output(log, roots, "--explain --max-listed 2 --workers 2", 1, [
    "checkpoint 2 disagrees, after 7 entries",
    "  published e865d61d71b93cd5379c5272fd9f48bfe97bb2eaaebe5d4ac6d6c87c5ad3d433",
    "  rebuilt   fdf9b1b75ef7e61d1d9671384c1da5475acd39ccc7a683aae3b96a0ce9aab90e",
    "it has no subtree roots, so the fault could be in any subtree",
    "subtree 0* has changed since the checkpoint before",
    "  before    1810cec61fa396d17909a20c6ca360db41c7a59f019844e3d6fceae7f872aeba",
    "  rebuilt   0000000000000000000000000000000000000000000000000000000000000000",
    "subtree 1* has changed since the checkpoint before",
    "  before    0000000000000000000000000000000000000000000000000000000000000000",
    "  rebuilt   fdf9b1b75ef7e61d1d9671384c1da5475acd39ccc7a683aae3b96a0ce9aab90e",
    "the map has the published root without its last 3 entries",
    "  entry 5: set ab8e20fc2e4c3f248c60c39bd652f3c1347298bb977b8b4d5903b85055620603",
    "  entry 6: delete 1044dc15364204a80fe80e9039455cc1608281820fe2b24f1e5233ade6af1dd5",
    "  and 1 more",
    "verified 1 of 2 checkpoints, covering 1 entry",
  ])
}

test "--max-listed 0 leaves only the counts" with scenarios {
  log = [
    "set 1044dc15364204a80fe80e9039455cc1608281820fe2b24f1e5233ade6af1dd5 ann 1\n",
    "set 20ca38f748a1d6eaf726b8a42fb575c3c71f1864a8143301782de13da2d9202b bob 1\n",
    "set 90f59c273b6e669ac32a6dd5e1b2cb63333d8b004f9696447aee2d422ce63763 cat 1\n",
    "set 304b60c58c9d8bfb6ff1886c2fd605d2adeb6ea4da576068201b6c6958ce93f4 dan 1\n",
    "set 1044dc15364204a80fe80e9039455cc1608281820fe2b24f1e5233ade6af1dd5 ann 2\n",
    "set a01195df020de59e0d65a33a4279f1183e7ae4e5d980e309f8b55adff2e61c3e eve 1\n",
  ].join("")
  roots = roots_line(2, [
    "03e2696c587a73960344f4df1dd777434e79104af5ff28dfbadba0cc9d36cd26",
    "03e2696c587a73960344f4df1dd777434e79104af5ff28dfbadba0cc9d36cd26",
    "0000000000000000000000000000000000000000000000000000000000000000",
  ])
    + roots_line(5, [
      "db7c3054eb4ea89ac3a15330d94ed98d3424a972c2ce199f3b6979cb62faccf0",
      "35166484d7e5541c5549a739f9e8393356949640c2fb6a4f8c9ddf1010b81ebe",
      "9ede210672b70dffef03b59c3d511ea63b0895ba381274574124184918716571",
    ])
    + roots_line(6, [
      "3f4afc600096a2e1a751b515c1f5dc0563a464ea34d9f9295f85b0c123dc4a18",
      "03e2696c587a73960344f4df1dd777434e79104af5ff28dfbadba0cc9d36cd26",
      "35d7b4162e87f5c76aea67a894c3cf598f4ef209f4830486c1c9d5d8e037ad2a",
    ])
  expect_output(log, roots, "--explain --max-listed 0 --workers 4", 1, [
    "checkpoint 3 disagrees, after 6 entries",
    "  published 3f4afc600096a2e1a751b515c1f5dc0563a464ea34d9f9295f85b0c123dc4a18",
    "  rebuilt   3f4afc600096a2e1a751b515c1f5dc0563a464ea34d9f9295f85b0c123dc4a18",
    "subtree 0* differs",
    "  published 03e2696c587a73960344f4df1dd777434e79104af5ff28dfbadba0cc9d36cd26",
    "  rebuilt   35166484d7e5541c5549a739f9e8393356949640c2fb6a4f8c9ddf1010b81ebe",
    "subtree 1* differs",
    "  published 35d7b4162e87f5c76aea67a894c3cf598f4ef209f4830486c1c9d5d8e037ad2a",
    "  rebuilt   f9506856d99511c0cfe88d99e599b5e0150851c347535a71bbb1f27d8bd434a0",
    "subtree 0* has the published root without its last 2 entries",
    "  and 2 more",
    "subtree 1* isn't explained, and has 1 new entry",
    "  and 1 more",
    "verified 2 of 3 checkpoints, covering 5 entries",
  ])
}

test "--max-listed is refused without --explain, or below 0" with scenarios {
  (options, named) = each(
    ("--max-listed 5 --workers 4", "--explain"),
    ("--max-listed 20", "--explain"),
    ("--explain --max-listed -1", "--max-listed"),
  )
  with_files(rotated.text(), rolled_back_roots, () => {
    result = run_command("log roots {options}")
    expect result.exit_code == 2 and result.stdout == "" and result.stderr.contains(named)
  })
}

test "a log that changes while it's explained keeps its verdict, with no findings" with scenarios {
  before = rotated.text()
  after = each(before.replace("bob 3", "bob 4"), before[..100], before + "more")
  with_files(rotated.text(), rolled_back_roots, () => {
    unexplained = run_command("log roots -w 1").stdout
    plain = audits_during_rewrite(before, after, "-w 1")
    explained = audits_during_rewrite(before, after, "-w 1 --explain")
    while_explaining = explained[plain.size..]
    expect while_explaining.size >= 2
    for result in while_explaining {
      expect result.exit_code == 1 and result.stdout == unexplained
      [verdict, why] = result.stderr.lines() else panic("expected two lines: {result.stderr}")
      expect verdict.contains(`"msg":"checkpoint disagrees"`)
      expect why.contains(`"level":"error","msg":"checkpoint can't be explained"`)
      expect why.contains("it has changed since it was read")
    }
  })
}

// Returns what each of several audits had written when it was killed, as for lack of memory. That's
// just ahead of the first file operation of the first audit, the second of the next, and so on.
fn killed_audits(options: Str) -> List<CommandResult> {
  var results = List<CommandResult>()
  loop {
    (result, killed) = sim.pause_at_file_operation(
      results.size + 1,
      1m,
      () => run_command("log roots {options}"),
      caller => sim.kill(caller),
    )
    if killed is none { return results }
    results.push(result)
  }
}

test "an audit that dies while it's explaining has already given its verdict" with scenarios {
  with_files(rotated.text(), rolled_back_roots, () => {
    (before_findings, _) = run_command("log roots -w 1").stdout.cut_text("verified ")
    while_explaining = killed_audits("-w 1 --explain")[killed_audits("-w 1").size..]
    expect while_explaining.size >= 2
    for result in while_explaining {
      expect result.stdout == before_findings
      expect result.stderr.contains(`"msg":"checkpoint disagrees"`)
    }
  })
}

// Runs the command on a disk that fails one call, after `passed` others.
fn run_with_failing_call(arguments: Str, passed: Int) -> CommandResult {
  scenarios.main_host().edit_disk(disk => { disk.failing_calls = [passed] })
  run_command(arguments)
}

test "a read that fails only while explaining costs just the findings" with scenarios {
  with_files(rotated.text(), rolled_back_roots, () => {
    arguments = "log roots -w 1 --log-level error"
    var unexplained = 0
    for passed in 0..20 {
      plain = run_with_failing_call(arguments, passed)
      result = run_with_failing_call("{arguments} --explain", passed)
      expect result.exit_code == plain.exit_code
      if result.stderr.contains(`"msg":"checkpoint can't be explained","reason":"`) {
        expect result.exit_code == 1 and result.stdout == plain.stdout
        unexplained += 1
      } else {
        expect result.stdout.contains("without entry 7") == (result.exit_code == 1)
      }
    }

    // The fake never fails a look at the log's size and time, so audit.tests tries that.
    expect unexplained == 1
  })
}

test "explaining logs its progress at the level info, after the verdict" with scenarios {
  with_files(rotated.text(), rolled_back_roots, () => {
    logged = run_command("log roots -w 2 --explain").stderr
    (_, some(after_verdict)) = logged.cut_text("disagrees") else panic("no verdict: {logged}")
    for fields in [
      `"reading","worker":0,"reached":8,"of":8,`,
      `"searching","worker":0,"reached":5,"of":5,`,
      `"searching","worker":1,"reached":5,"of":5,`,
    ] {
      expect after_verdict.contains(`"level":"info","msg":"explaining","stage":` + fields)
    }

    expect not run_command("log roots").stderr.contains("explaining")
    expect run_command("log roots --explain --log-level error").stderr == ""
  })
}

test "roots that are written over while they're read don't pass as a mixture" with scenarios {
  (honest, lie) = (tiny.honest_line(4), tiny.false_line(4, without: 4))
  (ends_false, starts_false) = (honest.repeat(100) + lie, lie + honest.repeat(100))
  with_files(tiny.text(), "", () => {
    for operation in 1..20 {
      write_file("roots", ends_false)
      (result, _) = sim.pause_at_file_operation(
        operation,
        1m,
        () => run_command("log roots -w 1"),
        _ => write_file("roots", starts_false),
      )
      expect result.exit_code == 1
    }
  })
}

test "a lie is found among close checkpoints, with every key in one share" with scenarios {
  log = [
    "set 0000000000000000000000000000000000000000000000000000000000000001 a\n",
    "set 0000000000000000000000000000000000000000000000000000000000000002 b\n",
    "set 0000000000000000000000000000000000000000000000000000000000000003 c\n",
    "delete 0000000000000000000000000000000000000000000000000000000000000002\n",
    "set 0000000000000000000000000000000000000000000000000000000000000001 d\n",
  ].join("")
  roots = roots_line(1, ["c25df34c0a70ad75eab38cc393e1265ce80ebda0bd94d717aaa52227691b5dc0"])
    + roots_line(2, ["bb31710db0262e901500b69c1fbc8c0ff59d6905925159a3f506e879ce3701ee"])
    + roots_line(3, ["711f5bdcbd49a595dfa93697dc59309478cb3e6148b4cb40f8376a8a53337f68"])
    + roots_line(4, ["711f5bdcbd49a595dfa93697dc59309478cb3e6148b4cb40f8376a8a53337f68"])
    + roots_line(5, ["fbcf9fc65cc803bd73c37550f10574c9a0db787cd2fccbc93b63668f32c188cd"])
  expect_output(log, roots, "--workers 16", 1, [
    "checkpoint 4 disagrees, after 4 entries",
    "  published 711f5bdcbd49a595dfa93697dc59309478cb3e6148b4cb40f8376a8a53337f68",
    "  rebuilt   110918f829e9e71ed99c1c59dac2401195c85b5f59a6cad9a383c55ca288e27c",
    "it has no subtree roots, so the fault could be in any subtree",
    "subtree 0000* has changed since the checkpoint before",
    "  before    711f5bdcbd49a595dfa93697dc59309478cb3e6148b4cb40f8376a8a53337f68",
    "  rebuilt   110918f829e9e71ed99c1c59dac2401195c85b5f59a6cad9a383c55ca288e27c",
    "verified 3 of 5 checkpoints, covering 3 entries",
  ])
}

test "a lie is explained among close checkpoints of several depths, with the most workers"
    with scenarios {
  log = [
    "set 1111111111111111111111111111111111111111111111111111111111111111 one\n",
    "set eeeeeeeeeeeeeeeeeeeeeeeeeeeeeeeeeeeeeeeeeeeeeeeeeeeeeeeeeeeeeeee four\n",
    "delete 1111111111111111111111111111111111111111111111111111111111111111\n",
    "delete 5555555555555555555555555555555555555555555555555555555555555555\n",
  ].join("")
  roots = roots_line(1, ["a9fb3e1533805a3c14024261fe20e819b7aa75151fa11b9dbca1400de4e036ae"])
    + roots_line(2, [
      "c15eaf573baef8440c639c2604ff3fcb4ca32b2144988f6bc33cafdb8cd0e263",
      "a9fb3e1533805a3c14024261fe20e819b7aa75151fa11b9dbca1400de4e036ae",
      "070016c6bbb77acaa9ab7f82e8e6f133cd3a4915f5acb701aa49caf4749532f9",
    ])
    + roots_line(2, [
      "c15eaf573baef8440c639c2604ff3fcb4ca32b2144988f6bc33cafdb8cd0e263",
      "a9fb3e1533805a3c14024261fe20e819b7aa75151fa11b9dbca1400de4e036ae",
      nothing,
      nothing,
      "070016c6bbb77acaa9ab7f82e8e6f133cd3a4915f5acb701aa49caf4749532f9",
    ])
    + roots_line(3, ["070016c6bbb77acaa9ab7f82e8e6f133cd3a4915f5acb701aa49caf4749532f9"])
    + roots_line(4, [
      "c15eaf573baef8440c639c2604ff3fcb4ca32b2144988f6bc33cafdb8cd0e263",
      "a9fb3e1533805a3c14024261fe20e819b7aa75151fa11b9dbca1400de4e036ae",
      "070016c6bbb77acaa9ab7f82e8e6f133cd3a4915f5acb701aa49caf4749532f9",
    ])
  expect_output(log, roots, "--workers 128 --explain", 1, [
    "checkpoint 5 disagrees, after 4 entries",
    "  published c15eaf573baef8440c639c2604ff3fcb4ca32b2144988f6bc33cafdb8cd0e263",
    "  rebuilt   070016c6bbb77acaa9ab7f82e8e6f133cd3a4915f5acb701aa49caf4749532f9",
    "subtree 0* differs",
    "  published a9fb3e1533805a3c14024261fe20e819b7aa75151fa11b9dbca1400de4e036ae",
    "  rebuilt   0000000000000000000000000000000000000000000000000000000000000000",
    "subtree 0* has the published root without entry 3",
    "  entry 3: delete 1111111111111111111111111111111111111111111111111111111111111111",
    "verified 4 of 5 checkpoints, covering 3 entries",
  ])
}
