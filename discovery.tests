import random

// Few activities, so that generated traces have some in common.
type Activity = Int where 0 <= it <= 5

fn itself(activity: Activity) -> Int { activity }

fn letter(c: Char) -> Char { c }

// Each word is a trace, and each of its letters is an event.
fn model_from(words: [Str]) -> Model<Char> { discover(words.map(word => word.char_list()), letter) }

fn takes(model: Model<Char>, word: Str) -> Bool { model.accepts(word.char_list(), letter) }

test "the model replays every trace that it was given" (traces: List<List<Activity>>) {
  model = discover(traces, itself)
  for trace in traces { expect model.accepts(trace, itself) }
}

test "shuffling or repeating the traces gives the same model" (
  traces: List<List<Activity>>,
  seed: u64,
) {
  var others = traces + traces.first_items(3), rng = random.new(seed)
  rng.shuffle(edit others)
  expect discover(others, itself) == discover(traces, itself)
}

test "an empty trace in the log makes the model optional" {
  expect takes(model_from(["", "a"]), "")
  expect not takes(model_from(["a"]), "")
}

test "parts that were each skipped can all be skipped, though no trace was empty" {
  model = model_from(["a", "b", "ab", "ba", "aa", "bb"])
  expect "{model.tree()}" == "concurrent(choice(loop(a, skip), skip), choice(loop(b, skip), skip))"
  expect takes(model, "")
  expect takes(model_from(["a", "b", "ab"]), "")
}

test "a log with no events gives a model that does nothing" {
  expect model_from([]) == model_from([""])
  expect takes(model_from([]), "") and not takes(model_from([]), "a")
}

test "an activity that was never seen is refused" {
  model = model_from(["ba", "ab"])
  expect model.activities() == ['a', 'b']
  expect not takes(model, "abc")
}

test "a check says why a trace doesn't fit" {
  model = model_from(["b", "a"])
  expect model.check(['a'], letter) == :fits
  expect model.check([], letter) == :unfinished(['a'])
  expect model.check(['c'], letter) == :deviates(Deviation { at: 0, expected: ['a', 'b'] })
  expect model.check(['a', 'b'], letter) == :deviates(Deviation { at: 1, expected: [] })
}

test "labels that are pairs come in their own order, and not as they print" {
  open = (10, "open")
  put = (2, "put")
  get = (2, "get")
  traces: List<List<(Int, Text)>> = [[open, put], [open, get]]
  model = discover(traces, label => copy label)
  expect model.activities() == [get, put, open]

  wrong: List<(Int, Text)> = [open, (10, "get")]
  expect model.check(wrong, label => copy label)
    == :deviates(Deviation { at: 1, expected: [get, put] })
}

test "a refused step leaves a run as it was, and a copy goes on by itself" {
  var run = model_from(["a"]).start()
  earlier = run
  expect not run.step('b')
  expect run.step('a') and run.can_finish()
  expect not earlier.can_finish() and earlier.next_activities() == ['a']
}
