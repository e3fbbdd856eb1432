test "a label can't pass for a part of the tree" {
  expect printed("skip") == `"skip"` and printed("loop") == `"loop"`
  expect printed("") == `""` and printed("a, b") == `"a, b"`
  expect printed("say \"hi\"\n") == `"say \"hi\"\n"`
}
