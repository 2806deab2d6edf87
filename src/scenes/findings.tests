// What --explain says of a false root. whole_report.tests compares that with a model too.
import codec
import sim
import server/scenarios { run_command }
import ../main { expect_output, with_files }
import ../model
import ../operator
import ./samples { cat_changed, nothing, rolled_back_roots, roots_line, rotated }

test "a key that was rolled back is explained by its last entry" with scenarios {
  expect_output(rotated.text(), rolled_back_roots, "--explain --workers 4", 1, [
    "checkpoint 2 disagrees, after 8 entries",
    "  published 4717feb1dca96f7e24c9ffb6e5ff440b457e59f3085a78a5301a4d7d0c6c12be",
    "  rebuilt   811d2d4854f027f19eb5ebe7e75c3856b41c441978651bfc0b29189c65d5d2d2",
    "subtree 11* differs",
    "  published eb5f6fdc33dfc9ecb60d5a490b0236a5d57a81c7084f14a6b7839cdb96257e70",
    "  rebuilt   386f5b95e82449639db7402e3019d1fb2c9a554108200b11e068b39f43b40d7e",
    "subtree 11* has the published root without entry 7",
    "  entry 7: set c1f631ca1ddba8db3bcfcb9e057cdc98d0379f1bee00e75a545147a27dadd982",
    "verified 1 of 2 checkpoints, covering 4 entries",
  ])
}

test "each subtree that differs has a finding, from left to right" with scenarios {
  log = [
    "set 1044dc15364204a80fe80e9039455cc1608281820fe2b24f1e5233ade6af1dd5 ann 1\n",
    "set 20ca38f748a1d6eaf726b8a42fb575c3c71f1864a8143301782de13da2d9202b bob 1\n",
    "set 506562590ef19d1045d06c4055742d38288e9e6dcd71ccde5cee80f1d5a774eb cat 1\n",
    "set 90f59c273b6e669ac32a6dd5e1b2cb63333d8b004f9696447aee2d422ce63763 dan 1\n",
    "set 90f59c273b6e669ac32a6dd5e1b2cb63333d8b004f9696447aee2d422ce63763 dan 2\n",
    "set c02c597083bd438b7f6d72af75d025948899647711b806bdd2cd82fa69713db3 eve 1\n",
    "delete 1044dc15364204a80fe80e9039455cc1608281820fe2b24f1e5233ade6af1dd5\n",
    "set d0d52e338662c923b15fd45a73c6e97336efccf28a7aef9449443cc6dd7415fb fay 1\n",
    "set 304b60c58c9d8bfb6ff1886c2fd605d2adeb6ea4da576068201b6c6958ce93f4 gus 1\n",
    "set a01195df020de59e0d65a33a4279f1183e7ae4e5d980e309f8b55adff2e61c3e hal 1\n",
    "set c02c597083bd438b7f6d72af75d025948899647711b806bdd2cd82fa69713db3 eve 2\n",
  ].join("")
  roots = roots_line(6, [
    "c881175e2d67d934d08996c3c46e9b1fe61958837cc45dfacdbd8a3bd1e6ccfd",
    "03e2696c587a73960344f4df1dd777434e79104af5ff28dfbadba0cc9d36cd26",
    "10cd95a57e5a99fa8c519358138fdb273f54a9797426d8646a6e5cb72ee129b6",
    "d55421384381755b0bbd0c8d1b4afccd540062ddeb8594a05d64690ef46f1868",
    "5d21c1328327fd8c5e93fa986e0d51ca3bd89b05f46886964fd6a88cfd0f7ae7",
  ])
    + roots_line(11, [
      "a6e574d03a221d37e8666f43a8141fceedefeb88eeb5ebd8c6c06fc6c113d1bc",
      "00458b1aa5f16a5cafb2004b23dc1add963556affb47df303c1ec554bace3b6e",
      "53e22593efd9eb999091ba6786a4d247f6ee562f7cc587f12dbd476a8ed02762",
      "c93aeb21393b540ec813bd680deb3792c7cc535ba9cb1b5d25bcef5d074f050d",
      "5d21c1328327fd8c5e93fa986e0d51ca3bd89b05f46886964fd6a88cfd0f7ae7",
    ])
  expect_output(log, roots, "--explain --workers 2", 1, [
    "checkpoint 2 disagrees, after 11 entries",
    "  published a6e574d03a221d37e8666f43a8141fceedefeb88eeb5ebd8c6c06fc6c113d1bc",
    "  rebuilt   08d8aa58dedcf94fadbf0c347da9c9ce20d30a2253986c435045c51b030a8d79",
    "subtree 00* differs",
    "  published 00458b1aa5f16a5cafb2004b23dc1add963556affb47df303c1ec554bace3b6e",
    "  rebuilt   80f65840455c7edbc147169106ad46287c426a52f2ce4b8ca12faab2c351e450",
    "subtree 01* differs",
    "  published 53e22593efd9eb999091ba6786a4d247f6ee562f7cc587f12dbd476a8ed02762",
    "  rebuilt   10cd95a57e5a99fa8c519358138fdb273f54a9797426d8646a6e5cb72ee129b6",
    "subtree 10* differs",
    "  published c93aeb21393b540ec813bd680deb3792c7cc535ba9cb1b5d25bcef5d074f050d",
    "  rebuilt   ab549eaf502b76dbbe7dcc3ff620da87d28acc6985b861ee8bdc957819034112",
    "subtree 11* differs",
    "  published 5d21c1328327fd8c5e93fa986e0d51ca3bd89b05f46886964fd6a88cfd0f7ae7",
    "  rebuilt   120a26168ea590c1b2be7772e87d82f8333bbc1f664d3000605f5600f271cb9c",
    "subtree 00* has the published root without entry 7",
    "  entry 7: delete 1044dc15364204a80fe80e9039455cc1608281820fe2b24f1e5233ade6af1dd5",
    "subtree 01* isn't explained, and has 0 new entries",
    "subtree 10* has the published root without entry 5",
    "  entry 5: set 90f59c273b6e669ac32a6dd5e1b2cb63333d8b004f9696447aee2d422ce63763",
    "subtree 11* has the published root without its last 2 entries",
    "  entry 8: set d0d52e338662c923b15fd45a73c6e97336efccf28a7aef9449443cc6dd7415fb",
    "  entry 11: set c02c597083bd438b7f6d72af75d025948899647711b806bdd2cd82fa69713db3",
    "verified 1 of 2 checkpoints, covering 6 entries",
  ])
}

test "a false root above honest subtrees has a finding for the map" with scenarios {
  log = [
    "set 1044dc15364204a80fe80e9039455cc1608281820fe2b24f1e5233ade6af1dd5 ann 1\n",
    "set 90f59c273b6e669ac32a6dd5e1b2cb63333d8b004f9696447aee2d422ce63763 bob 1\n",
    "set c02c597083bd438b7f6d72af75d025948899647711b806bdd2cd82fa69713db3 cat 1\n",
    "set 506562590ef19d1045d06c4055742d38288e9e6dcd71ccde5cee80f1d5a774eb dan 1\n",
    "delete 506562590ef19d1045d06c4055742d38288e9e6dcd71ccde5cee80f1d5a774eb\n",
  ].join("")
  roots = roots_line(5, [
    "e865d61d71b93cd5379c5272fd9f48bfe97bb2eaaebe5d4ac6d6c87c5ad3d433",
    "1810cec61fa396d17909a20c6ca360db41c7a59f019844e3d6fceae7f872aeba",
    "699e632db7879511cd62dd908c58cedbd08ca2f9b6bc3ec6d1b55b00dc3e5d48",
  ])
  expect_output(log, roots, "--explain --workers 8", 1, [
    "checkpoint 1 disagrees, after 5 entries",
    "  published e865d61d71b93cd5379c5272fd9f48bfe97bb2eaaebe5d4ac6d6c87c5ad3d433",
    "  rebuilt   4c75015f4dd8660e8d254f12c1c77ca5eaeb815ff80b1298e76827e5f3e61fa5",
    "its subtree roots are all right, but its root isn't the one that they make",
    "the map has the published root without entry 3",
    "  entry 3: set c02c597083bd438b7f6d72af75d025948899647711b806bdd2cd82fa69713db3",
    "verified 0 of 1 checkpoint, covering 0 entries",
  ])
}

test "a made-up root with no subtrees lists the map's new entries" with scenarios {
  roots = cat_changed.honest_line(2)
    + roots_line(4, ["58cdf21e31c36e11e494155cd7e9960e83c366cf52348eda8f364bf741fd4d3d"])
  expect_output(cat_changed.text(), roots, "--explain --workers 1", 1, [
    "checkpoint 2 disagrees, after 4 entries",
    "  published 58cdf21e31c36e11e494155cd7e9960e83c366cf52348eda8f364bf741fd4d3d",
    "  rebuilt   21345c77aaa10a7521e4cce0defb1646bd7e3c5a3c21580f0647cc2307108817",
    "it has no subtree roots, so the fault could be in any subtree",
    "subtree * has changed since the checkpoint before",
    "  before    22d54c5bfd4ce9c738878b8ac2e52b24e7aca420f62e69a51fc3603b2ab437ee",
    "  rebuilt   21345c77aaa10a7521e4cce0defb1646bd7e3c5a3c21580f0647cc2307108817",
    "the map isn't explained, and has 2 new entries",
    "  entry 3: set 6666666666666666666666666666666666666666666666666666666666666666",
    "  entry 4: set 9999999999999999999999999999999999999999999999999999999999999999",
    "verified 1 of 2 checkpoints, covering 2 entries",
  ])
}

test "a key that's left out is explained by all its entries, even the old ones" with scenarios {
  log = cat_changed.first(1).then("set {"d".repeat(64)} dan 1\n").then("set {"d".repeat(64)} \n")
  roots =
    log.honest_line(2, depth: 1) + roots_line(3, [log.first(1).root()] + log.first(1).subtrees(1))
  expect_output(log.text(), roots, "--explain --workers 8", 1, [
    "checkpoint 2 disagrees, after 3 entries",
    "  published 9c6b47ad1cbd3e4d747f99e30aeaa4a85dc9e01d1f5162d028cafe2636d0c36e",
    "  rebuilt   c42483e6d4831d697588db4192a901f265fa50bfee0f41325c16a3b5a04e0d2d",
    "subtree 1* differs",
    "  published 0000000000000000000000000000000000000000000000000000000000000000",
    "  rebuilt   2c1df846b1e96765f3c2b1bc6fbd819f2954ec4a8b480910bd791195fd70a0e9",
    "subtree 1* has the published root without its last 2 entries",
    "  entry 2: set dddddddddddddddddddddddddddddddddddddddddddddddddddddddddddddddd",
    "  entry 3: set dddddddddddddddddddddddddddddddddddddddddddddddddddddddddddddddd",
    "verified 1 of 2 checkpoints, covering 2 entries",
  ])
}

test "a lie is explained among close checkpoints of several depths, with the most workers"
    with scenarios {
  log = [
    "set 1111111111111111111111111111111111111111111111111111111111111111 one\n",
    "set eeeeeeeeeeeeeeeeeeeeeeeeeeeeeeeeeeeeeeeeeeeeeeeeeeeeeeeeeeeeeeee four\n",
    "delete 1111111111111111111111111111111111111111111111111111111111111111\n",
    "delete 5555555555555555555555555555555555555555555555555555555555555555\n",
  ].join("")
  roots = roots_line(1, ["a9fb3e1533805a3c14024261fe20e819b7aa75151fa11b9dbca1400de4e036ae"])
    + roots_line(2, [
      "c15eaf573baef8440c639c2604ff3fcb4ca32b2144988f6bc33cafdb8cd0e263",
      "a9fb3e1533805a3c14024261fe20e819b7aa75151fa11b9dbca1400de4e036ae",
      "070016c6bbb77acaa9ab7f82e8e6f133cd3a4915f5acb701aa49caf4749532f9",
    ])
    + roots_line(2, [
      "c15eaf573baef8440c639c2604ff3fcb4ca32b2144988f6bc33cafdb8cd0e263",
      "a9fb3e1533805a3c14024261fe20e819b7aa75151fa11b9dbca1400de4e036ae",
      nothing,
      nothing,
      "070016c6bbb77acaa9ab7f82e8e6f133cd3a4915f5acb701aa49caf4749532f9",
    ])
    + roots_line(3, ["070016c6bbb77acaa9ab7f82e8e6f133cd3a4915f5acb701aa49caf4749532f9"])
    + roots_line(4, [
      "c15eaf573baef8440c639c2604ff3fcb4ca32b2144988f6bc33cafdb8cd0e263",
      "a9fb3e1533805a3c14024261fe20e819b7aa75151fa11b9dbca1400de4e036ae",
      "070016c6bbb77acaa9ab7f82e8e6f133cd3a4915f5acb701aa49caf4749532f9",
    ])
  expect_output(log, roots, "--workers 128 --explain", 1, [
    "checkpoint 5 disagrees, after 4 entries",
    "  published c15eaf573baef8440c639c2604ff3fcb4ca32b2144988f6bc33cafdb8cd0e263",
    "  rebuilt   070016c6bbb77acaa9ab7f82e8e6f133cd3a4915f5acb701aa49caf4749532f9",
    "subtree 0* differs",
    "  published a9fb3e1533805a3c14024261fe20e819b7aa75151fa11b9dbca1400de4e036ae",
    "  rebuilt   0000000000000000000000000000000000000000000000000000000000000000",
    "subtree 0* has the published root without entry 3",
    "  entry 3: delete 1111111111111111111111111111111111111111111111111111111111111111",
    "verified 4 of 5 checkpoints, covering 3 entries",
  ])
}

test "a pass has no findings" with scenarios {
  roots = rotated.honest_line(4, depth: 2) + rotated.honest_line(6)
  expect_output(rotated.text(), roots, "--explain --workers 4", 0, [
    "every checkpoint agrees",
    "the log goes on after 6 entries, and no checkpoint covers the rest",
    "verified 2 of 2 checkpoints, covering 6 entries",
  ])
}

test "a finding lists 20 entries, and later damage plays no part" with scenarios {
  log = [
    "set 80449a14a4ff7d79bb7a1b6f3d488eba397c36ef25634c111b49baf362511afc old\n",
    "set 1044dc15364204a80fe80e9039455cc1608281820fe2b24f1e5233ade6af1dd5 old\n",
    "set 8116ca1c5ddca8e6ceccfce58f3b8540e540ee22f6180fb89492904051b3d531 v0\n",
    "set 864c9b5ae514646bbd91b50032ca579efec8f22bf0b4aac12e65997c418e0dd6 v1\n",
    "set 8b5333447afa224b08daf1b79d0c3c19a749f98eb0dd5dd632f6a1733053a467 v2\n",
    "set 90f59c273b6e669ac32a6dd5e1b2cb63333d8b004f9696447aee2d422ce63763 v3\n",
    "set 9548ff99415b2f007dc35b7eb553fd1eb35ebfa2f2f308acd9488eeb86f71fa8 v4\n",
    "set 9ae23d5fd298f615e9c790abb337ba0482e69c682b0024ed0267bf74b8b86d34 v5\n",
    "set 9f5477820c31b61e67c414a24a887bfad644aa0ac025a5fa5bcd8c471af03910 v6\n",
    "set a439e4b4889079c2a00afeae0bfc1439840ef2379a1fb81c8ba27361ad476d6b v7\n",
    "set a912242f306cde1c5f3670f1ea20dd4d6390316bd23102f2cb9d640f48b174d7 v8\n",
    "set aea00f43e97e3966bb846e76b6795e11512c3bbfa787e6b70e0310c7b9346b98 v9\n",
    "set b3a8277347f52530e1cf979175a178980b3a180d176165c985d85f7e142f1eed v10\n",
    "set 20ca38f748a1d6eaf726b8a42fb575c3c71f1864a8143301782de13da2d9202b left\n",
    "delete ffa9bf223fedf80a9d0da5f73f5c191a665bf4a0a4a3e608f2f9e7d5ff23959c\n",
    "set c02c597083bd438b7f6d72af75d025948899647711b806bdd2cd82fa69713db3 w0\n",
    "set c5bf3e6ee1d668de18c9ca200a4f152062f345283ee68cadfe41204f215d75e9 w1\n",
    "set ca59097001d10501ac7d54c0bdb8db61420f658f2922cc26e46d536119a31126 w2\n",
    "set cf0f7d03509cce2ddaed4203d62baac9b68d92824a9bafbe14c0214c82bf7fb4 w3\n",
    "set d4327a6478537246e0d9f0c589986d5f067d2e2351a1ca5a0a4962424da0e408 w4\n",
    "set d9b8e894c1e3d99ab31459d3e0398a19918cca6da124ddcd3d948aef901f2ca6 w5\n",
    "set de9a45d44e6fcf58361ed004681556fe50129f2109e817dec098c00c9e5d2578 w6\n",
    "set e3f7fc13a38180936ffa2635489088778e059f07a5d1beda53f1719d35577631 w7\n",
    "set e83352e36a529830a19080a8f145ca61be645a9395570e0b1c692c71d27bc392 w8\n",
    "set ed1623f0d38e28e9594f2ef31a7ec909291c4fdb05a777dccd2e936a7f406011 w9\n",
    "not an entry\n",
  ].join("")
  roots = roots_line(2, [
    "325743ba9f9ec41ed528fad0a888df7a3d93eabf5ad59545130c8793cdfb5dfc",
    "7f6e1e4e45a3b497c5cb6c9e9da428b11cc767e25d3671d2c7344ac85e8bda84",
    "d8fc6a849fce8d20107f7aacba2f6b6d5a853b3d6767a6bdfbadef7594c24d78",
  ])
    + roots_line(25, [
      "4945fc0208a694439566d201f24fcb2c15013803214e52640392997e8edb6bad",
      "36c754480537488fe8a5b8c7aa87006b5e68ef320a55bbb23b9d37c51574810c",
      "9b7e450e6e408cab894545f9f6f449ea371509768102bc0de8360410fc0c9295",
    ])
    + "26 bad\n"
  expect_output(log, roots, "--explain --workers 1", 1, [
    "checkpoint 2 disagrees, after 25 entries",
    "  published 4945fc0208a694439566d201f24fcb2c15013803214e52640392997e8edb6bad",
    "  rebuilt   cecab8f4fd1bc7ab4777d42706af1548705c8601b21173cfbb3e507937665f93",
    "subtree 1* differs",
    "  published 9b7e450e6e408cab894545f9f6f449ea371509768102bc0de8360410fc0c9295",
    "  rebuilt   5892d8fee3751451d0256ce30cf87ee7d76e38f126b0810d8cf14dbcf87cb104",
    "subtree 1* isn't explained, and has 22 new entries",
    "  entry 3: set 8116ca1c5ddca8e6ceccfce58f3b8540e540ee22f6180fb89492904051b3d531",
    "  entry 4: set 864c9b5ae514646bbd91b50032ca579efec8f22bf0b4aac12e65997c418e0dd6",
    "  entry 5: set 8b5333447afa224b08daf1b79d0c3c19a749f98eb0dd5dd632f6a1733053a467",
    "  entry 6: set 90f59c273b6e669ac32a6dd5e1b2cb63333d8b004f9696447aee2d422ce63763",
    "  entry 7: set 9548ff99415b2f007dc35b7eb553fd1eb35ebfa2f2f308acd9488eeb86f71fa8",
    "  entry 8: set 9ae23d5fd298f615e9c790abb337ba0482e69c682b0024ed0267bf74b8b86d34",
    "  entry 9: set 9f5477820c31b61e67c414a24a887bfad644aa0ac025a5fa5bcd8c471af03910",
    "  entry 10: set a439e4b4889079c2a00afeae0bfc1439840ef2379a1fb81c8ba27361ad476d6b",
    "  entry 11: set a912242f306cde1c5f3670f1ea20dd4d6390316bd23102f2cb9d640f48b174d7",
    "  entry 12: set aea00f43e97e3966bb846e76b6795e11512c3bbfa787e6b70e0310c7b9346b98",
    "  entry 13: set b3a8277347f52530e1cf979175a178980b3a180d176165c985d85f7e142f1eed",
    "  entry 15: delete ffa9bf223fedf80a9d0da5f73f5c191a665bf4a0a4a3e608f2f9e7d5ff23959c",
    "  entry 16: set c02c597083bd438b7f6d72af75d025948899647711b806bdd2cd82fa69713db3",
    "  entry 17: set c5bf3e6ee1d668de18c9ca200a4f152062f345283ee68cadfe41204f215d75e9",
    "  entry 18: set ca59097001d10501ac7d54c0bdb8db61420f658f2922cc26e46d536119a31126",
    "  entry 19: set cf0f7d03509cce2ddaed4203d62baac9b68d92824a9bafbe14c0214c82bf7fb4",
    "  entry 20: set d4327a6478537246e0d9f0c589986d5f067d2e2351a1ca5a0a4962424da0e408",
    "  entry 21: set d9b8e894c1e3d99ab31459d3e0398a19918cca6da124ddcd3d948aef901f2ca6",
    "  entry 22: set de9a45d44e6fcf58361ed004681556fe50129f2109e817dec098c00c9e5d2578",
    "  entry 23: set e3f7fc13a38180936ffa2635489088778e059f07a5d1beda53f1719d35577631",
    "  and 2 more",
    "verified 1 of 3 checkpoints, covering 2 entries",
  ])
}

test "--max-listed cuts a finding's list short" with scenarios {
  log = [
    "set 1044dc15364204a80fe80e9039455cc1608281820fe2b24f1e5233ade6af1dd5 ann 1\n",
    "set 90f59c273b6e669ac32a6dd5e1b2cb63333d8b004f9696447aee2d422ce63763 bob 1\n",
    "set 506562590ef19d1045d06c4055742d38288e9e6dcd71ccde5cee80f1d5a774eb cat 1\n",
    "delete 506562590ef19d1045d06c4055742d38288e9e6dcd71ccde5cee80f1d5a774eb\n",
    "set AB8E20FC2E4C3F248C60C39BD652F3C1347298BB977B8B4D5903B85055620603 dan 1\r\n",
    "delete 1044dc15364204a80fe80e9039455cc1608281820fe2b24f1e5233ade6af1dd5\n",
    "set e088e7a226e11ad1204cb8d30cd5d6ff6cba69bc32da73134928e17c90c54086 eve 1\n",
  ].join("")
  roots = roots_line(1, ["1810cec61fa396d17909a20c6ca360db41c7a59f019844e3d6fceae7f872aeba"])
    + roots_line(7, ["e865d61d71b93cd5379c5272fd9f48bfe97bb2eaaebe5d4ac6d6c87c5ad3d433"])
  expect_output(log, roots, "--explain --max-listed 2 --workers 2", 1, [
    "checkpoint 2 disagrees, after 7 entries",
    "  published e865d61d71b93cd5379c5272fd9f48bfe97bb2eaaebe5d4ac6d6c87c5ad3d433",
    "  rebuilt   fdf9b1b75ef7e61d1d9671384c1da5475acd39ccc7a683aae3b96a0ce9aab90e",
    "it has no subtree roots, so the fault could be in any subtree",
    "subtree 0* has changed since the checkpoint before",
    "  before    1810cec61fa396d17909a20c6ca360db41c7a59f019844e3d6fceae7f872aeba",
    "  rebuilt   0000000000000000000000000000000000000000000000000000000000000000",
    "subtree 1* has changed since the checkpoint before",
    "  before    0000000000000000000000000000000000000000000000000000000000000000",
    "  rebuilt   fdf9b1b75ef7e61d1d9671384c1da5475acd39ccc7a683aae3b96a0ce9aab90e",
    "the map has the published root without its last 3 entries",
    "  entry 5: set ab8e20fc2e4c3f248c60c39bd652f3c1347298bb977b8b4d5903b85055620603",
    "  entry 6: delete 1044dc15364204a80fe80e9039455cc1608281820fe2b24f1e5233ade6af1dd5",
    "  and 1 more",
    "verified 1 of 2 checkpoints, covering 1 entry",
  ])
}

test "--max-listed 0 leaves only the counts" with scenarios {
  log = [
    "set 1044dc15364204a80fe80e9039455cc1608281820fe2b24f1e5233ade6af1dd5 ann 1\n",
    "set 20ca38f748a1d6eaf726b8a42fb575c3c71f1864a8143301782de13da2d9202b bob 1\n",
    "set 90f59c273b6e669ac32a6dd5e1b2cb63333d8b004f9696447aee2d422ce63763 cat 1\n",
    "set 304b60c58c9d8bfb6ff1886c2fd605d2adeb6ea4da576068201b6c6958ce93f4 dan 1\n",
    "set 1044dc15364204a80fe80e9039455cc1608281820fe2b24f1e5233ade6af1dd5 ann 2\n",
    "set a01195df020de59e0d65a33a4279f1183e7ae4e5d980e309f8b55adff2e61c3e eve 1\n",
  ].join("")
  roots = roots_line(2, [
    "03e2696c587a73960344f4df1dd777434e79104af5ff28dfbadba0cc9d36cd26",
    "03e2696c587a73960344f4df1dd777434e79104af5ff28dfbadba0cc9d36cd26",
    "0000000000000000000000000000000000000000000000000000000000000000",
  ])
    + roots_line(5, [
      "db7c3054eb4ea89ac3a15330d94ed98d3424a972c2ce199f3b6979cb62faccf0",
      "35166484d7e5541c5549a739f9e8393356949640c2fb6a4f8c9ddf1010b81ebe",
      "9ede210672b70dffef03b59c3d511ea63b0895ba381274574124184918716571",
    ])
    + roots_line(6, [
      "3f4afc600096a2e1a751b515c1f5dc0563a464ea34d9f9295f85b0c123dc4a18",
      "03e2696c587a73960344f4df1dd777434e79104af5ff28dfbadba0cc9d36cd26",
      "35d7b4162e87f5c76aea67a894c3cf598f4ef209f4830486c1c9d5d8e037ad2a",
    ])
  expect_output(log, roots, "--explain --max-listed 0 --workers 4", 1, [
    "checkpoint 3 disagrees, after 6 entries",
    "  published 3f4afc600096a2e1a751b515c1f5dc0563a464ea34d9f9295f85b0c123dc4a18",
    "  rebuilt   3f4afc600096a2e1a751b515c1f5dc0563a464ea34d9f9295f85b0c123dc4a18",
    "subtree 0* differs",
    "  published 03e2696c587a73960344f4df1dd777434e79104af5ff28dfbadba0cc9d36cd26",
    "  rebuilt   35166484d7e5541c5549a739f9e8393356949640c2fb6a4f8c9ddf1010b81ebe",
    "subtree 1* differs",
    "  published 35d7b4162e87f5c76aea67a894c3cf598f4ef209f4830486c1c9d5d8e037ad2a",
    "  rebuilt   f9506856d99511c0cfe88d99e599b5e0150851c347535a71bbb1f27d8bd434a0",
    "subtree 0* has the published root without its last 2 entries",
    "  and 2 more",
    "subtree 1* isn't explained, and has 1 new entry",
    "  and 1 more",
    "verified 2 of 3 checkpoints, covering 5 entries",
  ])
}

test "--max-listed is refused without --explain, or below 0" with scenarios {
  (options, named) = each(
    ("--max-listed 5 --workers 4", "--explain"),
    ("--max-listed 20", "--explain"),
    ("--explain --max-listed -1", "--max-listed"),
  )
  with_files(rotated.text(), rolled_back_roots, () => {
    result = run_command("log roots {options}")
    expect result.exit_code == 2 and result.stdout == "" and result.stderr.contains(named)
  })
}
