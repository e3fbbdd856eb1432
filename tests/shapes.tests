// The trees that small logs give. Each word is a trace, and each of its letters is an event.

import discovery { discover }

import ./words { model_of_letters }

fn letter_tree(words: Str) -> Text { "{model_of_letters(words).tree()}" }

test "the smallest logs" {
  expect letter_tree("") == "skip"
  expect letter_tree("a") == "a"
  expect letter_tree("a ") == "choice(a, skip)"
  expect letter_tree("a aaa") == "loop(a, skip)"
}

test "sequences and choices" {
  expect letter_tree("cab") == "sequence(c, a, b)"
  expect letter_tree("c ab d") == "choice(sequence(a, b), c, d)"
  expect letter_tree("abd acd") == "sequence(a, choice(b, c), d)"
  expect letter_tree("abce ade") == "sequence(a, choice(sequence(b, c), d), e)"
}

test "stages that are skipped together stay together" {
  expect letter_tree("a abc") == "sequence(a, choice(sequence(b, c), skip))"
  expect letter_tree("c abc") == "sequence(choice(sequence(a, b), skip), c)"
  expect letter_tree("a ab abc") == "sequence(a, choice(sequence(b, choice(c, skip)), skip))"
  expect letter_tree("a ab ac abc") == "sequence(a, choice(b, skip), choice(c, skip))"
  expect letter_tree("a c abc")
    == "sequence(choice(sequence(a, choice(b, skip)), skip), choice(c, skip))"
}

test "stages stay together even if their skip overlaps an earlier one" {
  expect letter_tree("abcdef adef abf")
    == "sequence(a, choice(sequence(b, choice(c, skip)), skip), choice(sequence(d, e), skip), f)"
}

test "what can already be skipped isn't made optional again" {
  expect letter_tree("a b ab ") == "sequence(choice(a, skip), choice(b, skip))"
}

test "concurrent branches" {
  expect letter_tree("ab ba") == "concurrent(a, b)"
  expect letter_tree("abc acb cab") == "concurrent(sequence(a, b), c)"
  expect letter_tree("abcd acbd aed") == "sequence(a, choice(concurrent(b, c), e), d)"
  expect letter_tree("a ab ba") == "concurrent(a, choice(b, skip))"
}

test "loops" {
  expect letter_tree("a aba") == "loop(a, b)"
  expect letter_tree("ab abcdab abeab") == "loop(sequence(a, b), choice(sequence(c, d), e))"
  expect letter_tree("abc abcdabc") == "loop(sequence(a, b, c), d)"
  expect letter_tree("a b aca acb bca bcb") == "loop(choice(a, b), c)"
}

test "the textbook log of a request for compensation" {
  expect letter_tree("abdeh adceg acdefbdeg adbeh acdefdcefcdeh acdeg")
    == "sequence(a, loop(sequence(concurrent(choice(b, c), d), e), f), choice(g, h))"
}

test "a loop with a silent way back" {
  expect letter_tree("abc abcabc") == "loop(sequence(a, b, c), skip)"
  expect letter_tree("acbc bcac") == "loop(sequence(choice(a, b), c), skip)"
}

test "an activity with no fixed place runs beside the rest" {
  expect letter_tree("xabcd abxcd abcdx") == "concurrent(sequence(a, b, c, d), x)"
  expect letter_tree("xabxcd abcd abcdx")
    == "concurrent(sequence(a, b, c, d), choice(loop(x, skip), skip))"
}

// Its graph is a ring, which stays in one piece without any one activity.
const tangle = "ae be bf cf cg dg dh ah"

test "a log that no split fits gets the permissive loop" {
  expect letter_tree(tangle) == "loop(choice(a, b, c, d, e, f, g, h), skip)"
}

test "an activity that every trace has once is kept out of the permissive loop" {
  expect letter_tree("xae bex xbf cfx xcg dgx xdh ahx")
    == "concurrent(loop(choice(a, b, c, d, e, f, g, h), skip), x)"
}

test "of the activities that are set apart, the first to go is the last child" {
  expect letter_tree("abcdefghij dhaeibfjcg ejdichbgaf")
    == "concurrent(sequence(d, concurrent(h, i, g, f)), j, e, c, b, a)"
}

test "a silent loop isn't put straight around another" {
  expect letter_tree(tangle + " aebf") == "loop(choice(a, b, c, d, e, f, g, h), skip)"
}

test "a verdict can be printed" {
  model = discover([[1, 2, 3]], activity => activity)
  expect "{model.check([1, 2, 3], activity => activity)}" == "fits"
  expect "{model.check([1], activity => activity)}" == "is unfinished, and could end with [2, 3]"
  expect "{model.check([1, 3], activity => activity)}" == "deviates at position 1, which allows [2]"
}

test "branches that are skipped together are each optional, which is looser than the log" {
  expect letter_tree("x xab xba axb bxa abx bax")
    == "concurrent(choice(a, skip), choice(b, skip), x)"
}

test "stages that are skipped together but aren't neighbors are each optional" {
  expect letter_tree("abcde ace") == "sequence(a, choice(b, skip), c, choice(d, skip), e)"
}

// The two logs differ only in the name of one activity.
test "a way back that runs beside another branch stays in its loop" {
  expect letter_tree("xb bx xbcb bxcb bcxb bcbx") == "concurrent(loop(b, c), x)"
  expect letter_tree("ab ba abcb bacb bcab bcba") == "concurrent(a, loop(b, c))"
}

// A limit that README.md gives. Sometimes a surrounds c and sometimes b does, and the two logs
// differ only in the name of one activity.
test "an activity that no branch qualifies for goes with the first by name" {
  expect letter_tree("ab ba acab abcb")
    == "concurrent(loop(sequence(a, choice(c, skip)), skip), loop(b, skip))"
  expect letter_tree("xb bx xcxb xbcb")
    == "concurrent(loop(sequence(choice(c, skip), b), skip), loop(x, skip))"
}
