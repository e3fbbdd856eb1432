import ../tests/words { events }

fn said(trace: Str) -> List<Text> { shown_by(events(trace)).map(habit => "{habit}") }

test "an empty trace has one step" {
  expect said("") == ["the step from the beginning to the end"]
}

test "a trace has each habit once, however often it shows it" {
  expect said("a a a b") == [
    "the step from the beginning to a",
    "the step from a to a",
    "the step from a to b",
    "the step from b to the end",
    "a more than once",
    "b once",
  ]
}

test "a label can't pass for a habit's own words" {
  expect "{Habit<Text>.absent("treat")}" == "never treat"
  expect "{Habit<Text>.absent("a once")}" == `never "a once"`
  expect "{Habit<Text>.once("never a")}" == `"never a" once`
  expect "{Habit<Text>.repeated("")}" == `"" more than once`
}
