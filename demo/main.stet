// Maps the pathways of an emergency department's patients, and checks new stays against the map.

import discovery { Model, discover }

data Event { patient: Text, step: Text }

fn step_of(event: Event) -> Text { event.step }

fn stay(patient: Str, steps: Str) -> List<Event> {
  steps.words().map(step => Event { patient, step })
}

fn report(model: Model<Text>, events: [Event]) {
  finding = match model.check(events, step_of) {
    :fits => "followed a known pathway"
    :unfinished(rest) => "still needs {rest.join(", ")}"
    :deviates(deviation) => {
      expected = if deviation.expected.is_empty() {
        "nothing"
      } else {
        deviation.expected.join(" or ")
      }

      "had {events[deviation.at].step} where {expected} was expected"
    }
  }

  Console.print("{events[0].patient} {finding}")
}

fn main() {
  stays = [
    stay("Ada", "triage bloods xray review discharge"),
    stay("Ben", "triage xray bloods review admit"),
    stay("Cy", "triage bloods xray review treat review treat review discharge"),
    stay("Di", "triage xray bloods review treat review admit"),
  ]

  model = discover(stays, step_of)
  Console.print(model.tree().outline())

  // Nobody took just this path, but the model allows it.
  report(model, stay("Eve", "triage xray bloods review treat review discharge"))
  report(model, stay("Flo", "triage xray"))
  report(model, stay("Gus", "triage bloods xray review treat discharge"))

  // A patient can also be followed as the events come in.
  var run = model.start()
  for step in ["triage", "review", "bloods"] {
    if not run.step(step) { Console.print("Hal isn't ready for {step}") }
  }

  Console.print("Next for Hal: {run.next_activities().join(" or ")}")
}
