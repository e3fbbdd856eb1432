// Discovers a readable model of a process from recordings of how it ran, and checks new recordings
// against that model.

pub module

import ./src/alphabet { Alphabet }
import ./src/logs { Log }
import ./src/miner
import ./src/process { Process, optional_allows_empty }
import ./src/stepping
import ./src/tree
import ./src/variants { variants_of }

pub type Tree<Label: Owned> = tree.Tree<Label>

// A process tree that was discovered from traces.
pub type Model<Label: Key + Owned> { alphabet: Frozen<Alphabet<Label>>, process: Process }

Model is Equal

// Whether a list of activities is a complete run of the model.
pub spec fn Model.allows(self, activities: [Label]) -> Bool {
  @process.allows(@alphabet.numbered(activities))
}

// Discovers a model of the traces. `label_of` says which activity an event is.
pub fn discover<Event, Label: Ordered + Key + Copy + Owned>(
  traces: [List<Event>],
  label_of: fn(Event) -> Label,
) -> Model<Label> {
  // The model replays every trace that it was given.
  claim every trace in traces { result.allows(trace.map(label_of)) }

  // Only their variants matter, so neither their order nor their repeats can affect it.
  claim identical(result, model_of(variants_of(traces, label_of)))

  model_of(variants_of(traces, label_of))
}

fn model_of<Label: Ordered + Key + Copy + Owned>(variants: [List<Label>]) -> Model<Label> {
  claim every variant in variants { result.allows(variant) }

  alphabet = Alphabet.of(variants)
  var log: Log = Set()
  for variant in variants { log.add(alphabet.numbers_of(variant)) }
  Model { process: miner.mine(log), alphabet: Frozen.of(alphabet) }
}

// The activities that the model's traces had, in order.
pub fn Model.activities(self) -> [Label] { @alphabet.labels }

// The model as a tree to inspect or print. Each activity is in it once.
pub fn Model.tree<Label: Key + Copy + Owned>(self) -> Tree<Label> {
  tree.tree_of(@process, @alphabet.labels)
}

// Whether the trace is a complete run of the model.
pub fn Model.accepts<Label: Key + Owned, Event>(
  self,
  trace: [Event],
  label_of: fn(Event) -> Label,
) -> Bool {
  claim result == @allows(trace.map(label_of))

  var rest = @process
  for at, event in trace {
    invariant @allows(trace.map(label_of))
      == rest.allows(@alphabet.numbered(trace.map(label_of))[at..])

    rest = stepping.after(rest, @alphabet.number_of(label_of(event))) else return false
  }

  proof optional_allows_empty(rest)
  rest.is_optional()
}
