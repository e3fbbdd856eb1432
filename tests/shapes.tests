// The trees that small logs give. Each word is a trace, and each of its letters is an event.

import discovery { discover }

fn shape(words: Str) -> Text {
  traces = words.split(' ').map(word => word.char_list())
  "{discover(traces, letter => letter).tree()}"
}

test "the smallest logs" {
  expect shape("") == "skip"
  expect shape("a") == "a"
  expect shape("a ") == "choice(a, skip)"
  expect shape("a aaa") == "loop(a, skip)"
}

test "sequences and choices" {
  expect shape("cab") == "sequence(c, a, b)"
  expect shape("c ab d") == "choice(sequence(a, b), c, d)"
  expect shape("abd acd") == "sequence(a, choice(b, c), d)"
  expect shape("abce ade") == "sequence(a, choice(sequence(b, c), d), e)"
}

test "stages that are skipped together stay together" {
  expect shape("a abc") == "sequence(a, choice(sequence(b, c), skip))"
  expect shape("c abc") == "sequence(choice(sequence(a, b), skip), c)"
  expect shape("a ab abc") == "sequence(a, choice(sequence(b, choice(c, skip)), skip))"
  expect shape("a ab ac abc") == "sequence(a, choice(b, skip), choice(c, skip))"
  expect shape("a c abc") == "sequence(choice(sequence(a, choice(b, skip)), skip), choice(c, skip))"
}

test "stages stay together even if their skip overlaps an earlier one" {
  expect shape("abcdef adef abf")
    == "sequence(a, choice(sequence(b, choice(c, skip)), skip), choice(sequence(d, e), skip), f)"
}

test "what can already be skipped isn't made optional again" {
  expect shape("a b ab ") == "sequence(choice(a, skip), choice(b, skip))"
}

test "concurrent branches" {
  expect shape("ab ba") == "concurrent(a, b)"
  expect shape("abc acb cab") == "concurrent(sequence(a, b), c)"
  expect shape("abcd acbd aed") == "sequence(a, choice(concurrent(b, c), e), d)"
  expect shape("a ab ba") == "concurrent(a, choice(b, skip))"
}

test "loops" {
  expect shape("a aba") == "loop(a, b)"
  expect shape("ab abcdab abeab") == "loop(sequence(a, b), choice(sequence(c, d), e))"
  expect shape("abc abcdabc") == "loop(sequence(a, b, c), d)"
  expect shape("a b aca acb bca bcb") == "loop(choice(a, b), c)"
}

test "the textbook log of a request for compensation" {
  expect shape("abdeh adceg acdefbdeg adbeh acdefdcefcdeh acdeg")
    == "sequence(a, loop(sequence(concurrent(choice(b, c), d), e), f), choice(g, h))"
}

test "a loop with a silent way back" {
  expect shape("abc abcabc") == "loop(sequence(a, b, c), skip)"
  expect shape("acbc bcac") == "loop(sequence(choice(a, b), c), skip)"
}

test "an activity with no fixed place runs beside the rest" {
  expect shape("xabcd abxcd abcdx") == "concurrent(sequence(a, b, c, d), x)"
  expect shape("xabxcd abcd abcdx")
    == "concurrent(sequence(a, b, c, d), choice(loop(x, skip), skip))"
}

// Its graph is a ring, which stays in one piece without any one activity.
const tangle = "ae be bf cf cg dg dh ah"

test "a log that no split fits gets the permissive loop" {
  expect shape(tangle) == "loop(choice(a, b, c, d, e, f, g, h), skip)"
}

test "an activity that every trace has once is kept out of the permissive loop" {
  expect shape("xae bex xbf cfx xcg dgx xdh ahx")
    == "concurrent(loop(choice(a, b, c, d, e, f, g, h), skip), x)"
}

test "a silent loop isn't put straight around another" {
  expect shape(tangle + " aebf") == "loop(choice(a, b, c, d, e, f, g, h), skip)"
}

test "a verdict can be printed" {
  model = discover([[1, 2, 3]], activity => activity)
  expect "{model.check([1, 2, 3], activity => activity)}" == "fits"
  expect "{model.check([1], activity => activity)}" == "is unfinished, and could end with [2, 3]"
  expect "{model.check([1, 3], activity => activity)}" == "deviates at position 1, which allows [2]"
}

test "branches that are skipped together are each optional, which is looser than the log" {
  expect shape("x xab xba axb bxa abx bax") == "concurrent(choice(a, skip), choice(b, skip), x)"
}

test "stages that are skipped together but aren't neighbors are each optional" {
  expect shape("abcde ace") == "sequence(a, choice(b, skip), c, choice(d, skip), e)"
}

// The two logs differ only in the name of one activity.
test "a way back that runs beside another branch stays in its loop" {
  expect shape("xb bx xbcb bxcb bcxb bcbx") == "concurrent(loop(b, c), x)"
  expect shape("ab ba abcb bacb bcab bcba") == "concurrent(a, loop(b, c))"
}

// A limit that README.md gives. Sometimes a surrounds c and sometimes b does, and the two logs
// differ only in the name of one activity.
test "an activity that no branch qualifies for goes with the first by name" {
  expect shape("ab ba acab abcb")
    == "concurrent(loop(sequence(a, choice(c, skip)), skip), loop(b, skip))"
  expect shape("xb bx xcxb xbcb")
    == "concurrent(loop(sequence(choice(c, skip), b), skip), loop(x, skip))"
}
