// Activities that can't be a concurrent branch by themselves go where the traces show that they
// belong. Each word is an event.

import ./words { Traces, events, every_mix, every_naming, log_of, model_of, shape, verdict }

const reviews: List<Text> = ["review", "review treat review"]
const samples: List<Text> = ["sample", "sample redo sample"]
const asks: List<Text> = ["ask", "ask reply ask"]
const files: List<Text> = ["open close", "open close open close"]
const locks: List<Text> = ["lock unlock", "lock unlock lock unlock"]

test "a loop survives beside another activity, whatever that's named" {
  traces = every_mix([reviews, ["bill"]])
  expect traces.size == 6
  expect shape(traces) == "concurrent(bill, loop(review, treat))"
  expect verdict(model_of(traces), "treat bill review")
    == `deviates at position 0, which allows ["bill", "review"]`
  expect shape(every_mix([reviews, ["xray"]])) == "concurrent(loop(review, treat), xray)"
}

test "two loops side by side each keep their own way back" {
  traces = every_mix([reviews, samples])
  expect traces.size == 30
  expect shape(traces) == "concurrent(loop(review, treat), loop(sample, redo))"
  expect verdict(model_of(traces), "review sample treat")
    == `is unfinished, and could end with ["review"]`
}

test "a choice of ways back stays in its loop" {
  traces = every_mix([reviews + ["review wait review"], ["bloods results"]])
  expect traces.size == 23
  expect shape(traces) == "concurrent(sequence(bloods, results), loop(review, choice(treat, wait)))"
}

test "a way back keeps together all the branches that it lies within" {
  rounds = every_mix([["ping"], ["review"]])
  traces = rounds + rounds.flat_map(first => rounds.map(second => first + events("treat") + second))
  expect traces.size == 6
  expect shape(traces) == "loop(concurrent(ping, review), treat)"
}

test "two repeating pairs that overlap each keep their order" {
  traces = every_mix([files, locks])
  expect traces.size == 106
  expect shape(traces)
    == "concurrent(loop(sequence(open, close), skip), loop(sequence(lock, unlock), skip))"
  expect verdict(model_of(traces), "lock close")
    == `deviates at position 1, which allows ["open", "unlock"]`
}

test "the traces say which end goes with which beginning, and not the names" {
  traces =
    every_mix([["open unlock", "open unlock open unlock"], ["lock close", "lock close lock close"]])
  expect shape(traces)
    == "concurrent(loop(sequence(lock, close), skip), loop(sequence(open, unlock), skip))"
}

test "repeating pairs keep their order beside a third branch, inside a sequence" {
  traces = every_mix([files, locks, ["auth"]]).map(mix => events("hello") + mix + events("quit"))
  expect traces.size == 870
  pairs = "loop(sequence(open, close), skip), loop(sequence(lock, unlock), skip)"
  expect shape(traces) == "sequence(hello, concurrent(auth, {pairs}), quit)"
}

test "pairs that wait for each other in every turn stay in one loop" {
  (starts, ends) = (every_mix([["lock"], ["open"]]), every_mix([["close"], ["unlock"]]))
  turns = starts.flat_map(start => ends.map(end => start + end))
  traces = turns + turns.flat_map(first => turns.map(second => first + second))
  expect traces.size == 20
  expect shape(traces) == "loop(sequence(concurrent(lock, open), concurrent(close, unlock)), skip)"
}

// Neither open nor close surrounds every note, but the pair does.
test "an activity goes with a branch that was itself put together" {
  noted: List<Text> = [
    "open note close open close",
    "open close note open close",
    "open close open note close",
  ]
  alone = shape(every_mix([files + noted]))
  expect shape(every_mix([files + noted, ["bill"]])) == "concurrent(bill, {alone})"
  expect shape(every_mix([files + noted, ["xray"]])) == "concurrent(xray, {alone})"
}

test "a branch that's sometimes skipped still keeps its own activities" {
  expect shape(every_mix([reviews + [""], ["bill"]]))
    == "concurrent(bill, choice(loop(review, treat), skip))"
  expect shape(every_mix([files + [""], ["bill"]]))
    == "concurrent(bill, choice(loop(sequence(open, close), skip), skip))"
}

// Rare activities are the last to be seen side by side. No branch surrounds both of these.
test "ways back that weren't seen both ways round still go to their own loops" {
  loops = "loop(review, treat), loop(sample, redo)"
  expect shape(without_treat_then_redo("bill")) == "concurrent(bill, {loops})"
  expect shape(without_treat_then_redo("xray")) == "concurrent({loops}, xray)"
}

fn without_treat_then_redo(third: Text) -> Traces {
  every_mix([reviews, samples, [third]]).filter(mix => not mix.join(" ").contains("treat redo"))
}

// No branch takes both save and reply. Only edit and save together surround every preview.
test "an activity goes with a branch that took in another by itself, whatever their names" {
  edits: List<Text> = ["edit edit", "edit preview save", "edit save preview edit", "edit save edit"]
  traces = every_mix([edits, asks]).filter(mix => not mix.join(" ").contains("save reply"))
  expect traces.size == 88
  for model in every_naming(traces) {
    :concurrent([first, second]) = model.tree() else panic("{model.tree()} hasn't two branches")
    expect ["{first}", "{second}"].has("loop(ask, reply)")
    expect model.verdict("edit ask preview") == `is unfinished, and could end with ["save"]`
  }
}

test "what ends traces isn't run beside the branch that has always begun before it" {
  for model in every_naming(log_of(["ask reply", "ask reply ask"])) {
    expect "{model.tree()}" == "loop(sequence(ask, choice(reply, skip)), skip)"
    expect model.verdict("reply ask") == `deviates at position 0, which allows ["ask"]`
  }
}

test "what begins traces isn't run beside the branch that always goes on after it" {
  for model in every_naming(log_of(["sign review", "review sign review"])) {
    expect "{model.tree()}" == "loop(sequence(choice(sign, skip), review), skip)"
    expect model.verdict("review sign") == `is unfinished, and could end with ["review"]`
  }
}

test "a branch isn't run beside the activities that belong with it" {
  for model in every_naming(log_of(["ask reply", "ask reply ask", "ask deny", "ask deny ask"])) {
    expect "{model.tree()}" == "loop(sequence(ask, choice(deny, reply, skip)), skip)"
  }

  for model in every_naming(log_of(["ask reply", "ask reply ask", "beg reply", "beg reply beg"])) {
    expect model.verdict("reply") == `deviates at position 0, which allows ["ask", "beg"]`
  }
}

// Note is in the branch that surrounds reply, but that branch would do so without it.
test "an activity that nothing needs still runs beside the rest" {
  rounds = log_of(["ask reply ask", "beg reply beg"])
  for model in every_naming(rounds + log_of(["ask note reply beg", "beg reply note ask"])) {
    expect "{model.tree()}" == "concurrent(choice(note, skip), loop(choice(ask, beg), reply))"
  }
}

// Pack or ship always comes after pay. Only a loop could keep to that, and it would let a job be
// dropped or done twice.
test "activities that every trace has once aren't put in a loop to keep a branch whole" {
  for model in every_naming(log_of(["pay pack ship", "pack pay ship", "ship pay pack"])) {
    expect "{model.tree()}" == "concurrent(pack, pay, ship)"
  }
}
