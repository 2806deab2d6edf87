// The first false checkpoint is reported, with the subtrees that differ.
import codec
import sim
import server/scenarios
import ../main { expect_output, expect_report }
import ../model
import ../operator
import ./samples { nothing, roots_line, tiny }

test "the first false root is reported with its subtrees, despite later damage" with scenarios {
  roots = tiny.honest_line(1) + tiny.false_line(4, depth: 2, without: 4) + roots_line(9, [nothing])
  expect_report(tiny.text() + "junk\n", roots, each(1, 2, 4, 8), 1, [
    "checkpoint 2 disagrees, after 4 entries",
    "  published {tiny.first(3).root()}",
    "  rebuilt   {tiny.root()}",
    "subtree 00* differs",
    "  published {tiny.first(3).subtrees(2)[0]}",
    "  rebuilt   {tiny.subtrees(2)[0]}",
    "verified 1 of 3 checkpoints, covering 1 entry",
  ])
}

test "a false root with no subtrees is reported with the shares that changed" with scenarios {
  roots = tiny.honest_line(3) + tiny.false_line(4, without: 4)
  expect_report(tiny.text(), roots, 4, 1, [
    "checkpoint 2 disagrees, after 4 entries",
    "  published {tiny.first(3).root()}",
    "  rebuilt   {tiny.root()}",
    "it has no subtree roots, so the fault could be in any subtree",
    "subtree 00* has changed since the checkpoint before",
    "  before    {tiny.first(3).subtrees(2)[0]}",
    "  rebuilt   {tiny.subtrees(2)[0]}",
    "verified 1 of 2 checkpoints, covering 3 entries",
  ])
}

test "a false root above honest subtrees is reported as that" with scenarios {
  roots = roots_line(4, [tiny.first(3).root()] + tiny.subtrees(2))
  expect_report(tiny.text(), roots, 2, 1, [
    "checkpoint 1 disagrees, after 4 entries",
    "  published {tiny.first(3).root()}",
    "  rebuilt   {tiny.root()}",
    "its subtree roots are all right, but its root isn't the one that they make",
    "verified 0 of 1 checkpoint, covering 0 entries",
  ])
}

test "a lie is found among close checkpoints, with every key in one share" with scenarios {
  log = [
    "set 0000000000000000000000000000000000000000000000000000000000000001 a\n",
    "set 0000000000000000000000000000000000000000000000000000000000000002 b\n",
    "set 0000000000000000000000000000000000000000000000000000000000000003 c\n",
    "delete 0000000000000000000000000000000000000000000000000000000000000002\n",
    "set 0000000000000000000000000000000000000000000000000000000000000001 d\n",
  ].join("")
  roots = roots_line(1, ["c25df34c0a70ad75eab38cc393e1265ce80ebda0bd94d717aaa52227691b5dc0"])
    + roots_line(2, ["bb31710db0262e901500b69c1fbc8c0ff59d6905925159a3f506e879ce3701ee"])
    + roots_line(3, ["711f5bdcbd49a595dfa93697dc59309478cb3e6148b4cb40f8376a8a53337f68"])
    + roots_line(4, ["711f5bdcbd49a595dfa93697dc59309478cb3e6148b4cb40f8376a8a53337f68"])
    + roots_line(5, ["fbcf9fc65cc803bd73c37550f10574c9a0db787cd2fccbc93b63668f32c188cd"])
  expect_output(log, roots, "--workers 16", 1, [
    "checkpoint 4 disagrees, after 4 entries",
    "  published 711f5bdcbd49a595dfa93697dc59309478cb3e6148b4cb40f8376a8a53337f68",
    "  rebuilt   110918f829e9e71ed99c1c59dac2401195c85b5f59a6cad9a383c55ca288e27c",
    "it has no subtree roots, so the fault could be in any subtree",
    "subtree 0000* has changed since the checkpoint before",
    "  before    711f5bdcbd49a595dfa93697dc59309478cb3e6148b4cb40f8376a8a53337f68",
    "  rebuilt   110918f829e9e71ed99c1c59dac2401195c85b5f59a6cad9a383c55ca288e27c",
    "verified 3 of 5 checkpoints, covering 3 entries",
  ])
}
