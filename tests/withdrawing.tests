// Withdraws activities from a hospital's model, and from a few small ones.

import discovery { CannotWithdraw, Finding, Model, Step, Summary }

import ./words { Traces, events, itself, log_of, model_of, model_of_letters, verdict }

fn hospital() -> Model<Text> {
  var stays: Traces = []
  for scan in ["ct", "xray", ""] {
    for tests in ["{scan} bloods results", "bloods {scan} results", "bloods results {scan}"] {
      for care in ["review", "review treat review"] {
        for ending in [
          "admit ward release",
          "admit ward release bill",
          "discharge",
          "discharge bill",
        ] {
          stays.push(events("register triage {tests} {care} {ending}"))
        }
      }
    }
  }

  model_of(stays)
}

// The hospital's tree as it prints, with any of these parts changed.
fn hospital_tree(
  tests: Str = "concurrent(sequence(bloods, results), choice(ct, xray, skip))",
  care: Str = "loop(review, treat)",
  ending: Str = "choice(sequence(admit, ward, release), discharge)",
) -> Text {
  "sequence(register, triage, {tests}, {care}, {ending}, choice(bill, skip))"
}

test "a withdrawn alternative deviates, and the old model stays as it was" {
  before = hospital()
  model = before.withdraw("ct")
  expect "{model.tree()}"
    == hospital_tree(tests: "concurrent(sequence(bloods, results), choice(xray, skip))")
  expect model.activities() == before.activities().filter(activity => activity != "ct")

  stay = "register triage bloods ct results review discharge"
  expect verdict(model, stay) == `deviates at position 3, which allows ["results", "xray"]`
  expect verdict(before, stay) == "fits"
  expect "{before.tree()}" == hospital_tree()
}

test "a branch with nothing left to do goes, whichever activity is withdrawn first" {
  (first, second) = each(("ct", "xray"), ("xray", "ct"))
  model = hospital().withdraw(first).withdraw(second)
  expect "{model.tree()}" == hospital_tree(tests: "bloods, results")
  expect verdict(model, "register triage bloods results review discharge") == "fits"
}

test "a loop that has lost its way back becomes its body" {
  model = hospital().withdraw("treat")
  expect "{model.tree()}" == hospital_tree(care: "review")
  expect verdict(model, "register triage bloods results review treat review discharge")
    == `deviates at position 5, which allows ["admit", "discharge"]`
}

test "a choice with one alternative left becomes that alternative" {
  model = hospital().withdraw("discharge")
  expect "{model.tree()}" == hospital_tree(ending: "admit, ward, release")
  expect verdict(model, "register triage bloods results review")
    == `is unfinished, and could end with ["admit", "ward", "release"]`
}

test "a summary finds a withdrawn activity" {
  model = model_of(log_of(["hello get quit", "hello put quit", "hello list quit"])).withdraw("put")
  expect "{model.tree()}" == "sequence(hello, choice(get, list), quit)"
  expect model.activities() == events("get hello list quit")

  log = log_of(["hello put quit", "hello get quit", "hello", "hello put", "put"])
  expect model.summarize(log, itself) == Summary<Text> {
    fitting: 1,
    unfinished: 1,
    deviating: 3,
    findings: [
      Finding { step: Step { from: "hello", to: "put" }, positions: [0, 3] },
      Finding { step: Step { from: "hello", to: none }, positions: [2] },
      Finding { step: Step { from: none, to: "put" }, positions: [4] },
    ],
  }
}

test "withdrawing the last activity leaves a model that does nothing" {
  model = model_of(log_of(["ping", ""])).withdraw("ping")
  expect model.tree() == :skip and model.activities().is_empty()
  expect verdict(model, "") == "fits"
  expect verdict(model, "ping") == "deviates at position 0, which allows []"
}

test "an activity that the model doesn't have is refused" {
  expect hospital().withdraw("mri") fails :unknown("mri")
  expect hospital().withdraw("ct").withdraw("ct") fails :unknown("ct")
}

test "an activity that every accepted trace has is refused" {
  expect hospital().withdraw("register") fails :required("register")
  expect hospital().withdraw("results") fails :required("results")
  expect hospital().withdraw("review") fails :required("review")
  expect hospital().withdraw("discharge").withdraw("ward") fails :required("ward")
  expect model_of(log_of(["ping"])).withdraw("ping") fails :required("ping")
}

test "activities that only came with the withdrawn one go too, so no run gets stuck" {
  model = hospital().withdraw("ward")
  expect "{model.tree()}" == hospital_tree(ending: "discharge")
  expect model.activities()
    == events("bill bloods ct discharge register results review treat triage xray")
  expect model.withdraw("admit") fails :unknown("admit")

  var run = model.start()
  for activity in events("register triage bloods results review") { expect run.step(activity) }
  expect run.next_activities() == events("discharge treat")
  expect not run.step("admit")
  expect run.completion() == events("discharge")
}

// The tree of a log of words, each of whose letters is an event, without some of those letters.
fn tree_without(words: Str, withdrawn: Str) -> Text {
  var model = model_of_letters(words)
  for letter in withdrawn.chars { model = model.withdraw(letter) }
  "{model.tree()}"
}

test "a choice keeps one skip at most, and none if another alternative can be empty" {
  log = "a b ab c d cd"
  expect tree_without(log, "")
    == "choice(sequence(choice(a, skip), choice(b, skip)), sequence(choice(c, skip), choice(d, skip)))"
  expect tree_without(log, "a") == "choice(b, sequence(choice(c, skip), choice(d, skip)))"
  expect tree_without(log, "ab") == "sequence(choice(c, skip), choice(d, skip))"
  expect tree_without(log, "ac") == "choice(b, d, skip)"
  expect tree_without(log, "abcd") == "skip"
  expect tree_without("a b ab c", "a") == "choice(b, c, skip)"
}

test "a loop goes with its body, and keeps a way back that can still be taken" {
  expect tree_without("a aba c", "a") == "c"
  expect tree_without("a aba aca", "b") == "loop(a, c)"
  expect tree_without("a abca", "c") == "a"
}

test "a refusal prints with the activity's name" {
  expect "{CannotWithdraw<Text>.unknown("mri")}"
    == "can't withdraw mri, since the model doesn't have it"
  expect "{CannotWithdraw<Text>.required("sign in")}"
    == `can't withdraw "sign in", since every trace that the model accepts has it`
}

test "a label that isn't a plain word is quoted, in the tree and in a refusal" {
  model = model_of(log_of(["café x-ray ward_2"]))
  expect "{model.tree()}" == `sequence("café", "x-ray", ward_2)`
  _ = model.withdraw("café") catch refusal {
    expect "{refusal}" == `can't withdraw "café", since every trace that the model accepts has it`
    return
  }

  panic("it was withdrawn")
}
