const labels: List<Text> = ["admit", "blood test", "treat"]

test "nested operators of one kind are merged, but loops aren't" {
  (a, b, c) = (Process.activity(0), Process.activity(1), Process.activity(2))
  expect tree_of(join(:sequence, join(:sequence, a, b), c), Alphabet.of([[7, 8, 9]]))
    == :sequence([:activity(7), :activity(8), :activity(9)])
  expect tree_of(join(:loop, join(:loop, a, b), c), Alphabet.of([[7, 8, 9]]))
    == :loop(:loop(:activity(7), :activity(8)), :activity(9))
}

test "a tree prints on one line, or as an outline" {
  test_or_not = join(:choice, :activity(1), :skip)
  care = join(:concurrent, test_or_not, join(:loop, :activity(2), :skip))
  tree = tree_of(join(:sequence, :activity(0), care), Alphabet.of([labels]))
  expect "{tree}" == `sequence(admit, concurrent(choice("blood test", skip), loop(treat, skip)))`
  expect tree.outline() == """
    sequence
      admit
      concurrent
        choice
          "blood test"
          skip
        loop
          treat
          skip
    """
}
