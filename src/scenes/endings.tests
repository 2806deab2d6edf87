// The log's last line needn't have an ending, but a value that has none may have been cut short.
import codec
import sim
import server/scenarios { run_command, write_file }
import ../main { does_not_end, expect_output, with_files }
import ../model { Entry }
import ../operator { Epoch, FewEntries, Lie, SmallDepth, log_text }
import ./samples { ann, bob, cat_changed, exported, nothing, roots_line }

const ann_changed = exported.then("set {ann} ann 2\n")

test "a last set with no ending is verified" with scenarios {
  log = exported.text() + "set {ann} ann 2"
  roots = ann_changed.honest_lines([3, 5], depth: 2)
  expect_output(log, roots, "--workers 4", 0, [
    "every checkpoint agrees",
    "verified 2 of 2 checkpoints, covering 5 entries",
  ])
}

test "a last delete with no ending is verified" with scenarios {
  whole = exported.then("delete {bob}\n")
  log = exported.text().replace("\n", "\r\n") + "delete {bob}"
  roots = whole.honest_line(2) + whole.honest_line(5, depth: 1) + whole.honest_line(5)
  expect_output(log, roots, "--workers 2", 0, [
    "every checkpoint agrees",
    "verified 3 of 3 checkpoints, covering 5 entries",
  ])
}

test "an only line with no ending may have an empty value" with scenarios {
  log = "set {ann} "
  roots = roots_line(1, ["359314bb698dfa4717ff4ca5b47895d4ffb31ec8ceac52d99dd198ca87d61de3"])
  expect_output(log, roots, "--workers 8", 0, [
    "every checkpoint agrees",
    "verified 1 of 1 checkpoint, covering 1 entry",
  ])
}

test "a CR at the end of the log is part of the value" with scenarios {
  log = exported.text()
    + "set 85262adf74518bbb70c7cb94cd6159d91669e5a81edf1efebd543eadbda9fa2b eve 1\r"
  roots = roots_line(5, [
    "fc1fe950ac60db76beb9358ed4920ecd35ffa12c064343c04f3560842ed6ad71",
    "f18f57856ea1e73b6db77f61405f3271b340687e77de03cb3cabd63e68d47dc4",
    "cdd7940e7b29c4af6e43b8ae56a3be9ff9c13539ed10de084960210aee339b4d",
  ])
  expect_output(log, roots, "--explain --workers 1", 0, [
    "every checkpoint agrees",
    "verified 1 of 1 checkpoint, covering 5 entries",
  ])
}

test "an ignored delete with no ending is reported and named" with scenarios {
  whole = exported.then("delete {bob}\n")
  log = whole.text().trim_suffix("\n")
  roots = whole.honest_line(3, depth: 2) + whole.false_line(5, depth: 2, without: 5)
  expect_output(log, roots, "--explain --workers 4", 1, [
    "checkpoint 2 disagrees, after 5 entries",
    "  published 5e732c22d598d9eb1d55b13713525e0f6f08a987bed9d93f16e390e6256b1076",
    "  rebuilt   e1c89952da05f56eb2d5b35d6409f199f32e773f5f36ea845b9c3747ca2ae230",
    "subtree 10* differs",
    "  published 28cf98c1efaa19b80fb9c21f4a30aead8acd7fd4b25f3c9fc6e68c7a02d4e3a7",
    "  rebuilt   0000000000000000000000000000000000000000000000000000000000000000",
    "subtree 10* has the published root without entry 5",
    "  entry 5: delete 81b637d8fcd2c6da6359e6963113a1170de795e4b725b84d1e0b4cfd9ec58ce9",
    "verified 1 of 2 checkpoints, covering 3 entries",
  ])
}

test "a last line with no ending counts as an entry" with scenarios {
  log = exported.text() + "set {ann} ann 2"
  roots = exported.honest_line(3) + ann_changed.honest_line(5, depth: 2) + roots_line(7, [
    "ea277278d26b3f73417bf7e0606240547997553bd9148eef2a0dee56ef8cac2b",
    nothing,
    "f0aafda528e87d7fe7f55262ebe02adda7dbc50864663019f2c2f70d99a40731",
    "58b4d038e0adef4c1caeebb059baaa7028e09c8a6b4d85984dcac401ae3e008d",
    "140518ff37e5f3d95fcf9d3fb7d179753f9813f988385ccae0e9e8ef22759158",
  ])
  expect_output(log, roots, "--workers 2", 2, [
    "checkpoint 3 can't be checked: the log ends after 5 entries",
    "verified 2 of 3 checkpoints, covering 5 entries",
  ])
}

test "a last line with no ending that isn't an entry may have been cut short" with scenarios {
  log = exported.text()
    + each("delete {bob[..54]}", "delete {bob}\r", "set {ann}", "set {ann} ann 2\0")
  roots = exported.then("delete {bob}\n").honest_lines([4, 5], depth: 1)
  expect_output(log, roots, "--workers 4", 2, [
    "checkpoint 2 can't be checked: line 5 of the log doesn't end, so it may have been cut short",
    "verified 1 of 2 checkpoints, covering 4 entries",
  ])
}

test "a last line with no ending that no checkpoint covers isn't judged" with scenarios {
  log = exported.text() + "set {ann} ann 2"
  roots = exported.honest_line(4, depth: 2)
  expect_output(log, roots, "--workers 4", 0, [
    "every checkpoint agrees",
    "the log goes on after 4 entries, and no checkpoint covers the rest",
    "verified 1 of 1 checkpoint, covering 4 entries",
  ])
}

test "a last value that's cut short accuses nobody" with scenarios {
  log = exported.text() + "set {ann} " + each("", "ann ", "ann 2\r")
  roots = exported.honest_line(4) + ann_changed.honest_line(5, depth: each(0, 2))
  expect_output(log, roots, "--explain --workers {each(1, 8)}", 2, [
    "checkpoint 2 can't be checked: line 5 of the log doesn't end, so it may have been cut short",
    "verified 1 of 2 checkpoints, covering 4 entries",
  ])
}

test "a last value that's lost one digit has nothing to explain" with scenarios {
  roots = cat_changed.honest_lines([2, 4], depth: 1)
  expect_output(cat_changed.text().trim_suffix("0\n"), roots, "--explain --workers 2", 2, [
    "checkpoint 2 can't be checked: line 4 of the log doesn't end, so it may have been cut short",
    "verified 1 of 2 checkpoints, covering 2 entries",
  ])
}

test "a last set with no ending hides no lie elsewhere, if its subtree matches" with scenarios {
  var subtrees = ann_changed.subtrees(2)
  subtrees[2] = nothing
  roots = roots_line(5, [ann_changed.root()] + subtrees)
  expect_output(
    exported.text() + "set {ann} ann 2",
    roots,
    "--explain --workers {each(1, 2, 8)}",
    1,
    [
      "checkpoint 1 disagrees, after 5 entries",
      "  published 42a156d2f483d4de9db163726cf43f6532fd98bd67c034c54376c97d886a7be3",
      "  rebuilt   42a156d2f483d4de9db163726cf43f6532fd98bd67c034c54376c97d886a7be3",
      "subtree 10* differs",
      "  published 0000000000000000000000000000000000000000000000000000000000000000",
      "  rebuilt   28cf98c1efaa19b80fb9c21f4a30aead8acd7fd4b25f3c9fc6e68c7a02d4e3a7",
      "subtree 10* has the published root without entry 2",
      "  entry 2: set {bob}",
      "verified 0 of 1 checkpoint, covering 0 entries",
    ],
  )
}

test "a last set with no ending doesn't keep a lie elsewhere from being explained" with scenarios {
  roots = cat_changed.honest_line(2, depth: 1) + cat_changed.false_line(4, depth: 1, without: 3)
  expect_output(cat_changed.text().trim_suffix("\n"), roots, "--explain --workers 4", 1, [
    "checkpoint 2 disagrees, after 4 entries",
    "  published 4537da39b4941c77b8678fa9cfebfc773fd9cd375854b841fddb1185430b0be7",
    "  rebuilt   21345c77aaa10a7521e4cce0defb1646bd7e3c5a3c21580f0647cc2307108817",
    "subtree 0* differs",
    "  published 9c6b47ad1cbd3e4d747f99e30aeaa4a85dc9e01d1f5162d028cafe2636d0c36e",
    "  rebuilt   f1450ec24827e43780ffef4e882faa7c50351110a9de4aee9dd0b35f11b1bb1e",
    "subtree 0* has the published root without entry 3",
    "  entry 3: set 6666666666666666666666666666666666666666666666666666666666666666",
    "verified 1 of 2 checkpoints, covering 2 entries",
  ])
}

test "a last line's ending makes no difference, except to a lie over a set's key" (
  earlier: FewEntries,
  last: Entry,
  published: (SmallDepth, Lie?),
  has_crlf: Bool,
  share_depth: SmallDepth,
) with scenarios {
  (log, ending) = (earlier + [last], if has_crlf { "\r\n" } else { "\n" })
  epoch = Epoch { added: [], depth: published.0, lie: published.1 }
  roots = epoch.line(log)
  file = log_text(log).replace("\n", ending)
  with_files(file, roots, () => {
    arguments = "log roots --explain -w {1 << share_depth}"
    ended = run_command(arguments)
    write_file("log", file.trim_suffix(ending))
    unended = run_command(arguments)
    if last.value is not none and epoch.lies_about(last.name) {
      expect unended.exit_code == 2 and unended.stdout.contains(does_not_end(log.size))
    } else {
      expect (unended.exit_code, unended.stdout) == (ended.exit_code, ended.stdout)
    }
  })
}
