import ./steps { Step }

// Each word is a trace, and each of its letters is an activity.
fn tally_of(words: [(Str, Int)]) -> Tally<Char> {
  log = words.flat_map(((word, number)) => List.filled(number, word.char_list()))
  Tally.of(Grouped.of(log, letter => letter))
}

test "repeated traces each count, and a trace counts once for a habit" {
  tally = tally_of([("ab", 7), ("aaaab", 2)])
  expect tally.score("ab".char_list()) == 7
  expect tally.score("aaaab".char_list()) == 2
  expect tally.rare_habits("aaaab".char_list(), 2)
    == [:step(Step { from: 'a', to: 'a' }), :repeated('a')]
}

test "a trace can be rare just for what it lacks" {
  tally = tally_of([("brx", 10), ("bxr", 10), ("xbr", 10), ("bx", 1)])
  expect tally.score("bx".char_list()) == 1
  expect tally.rare_habits("bx".char_list(), 1) == [:absent('r')]
}
