// Helps to write logs in words, each of which is an event.

import discovery { Deviation, Model, Tree, Verdict, discover }
import random

pub type Traces = List<List<Text>>

pub fn events(words: Str) -> List<Text> { words.words().map(word => copy word) }

pub fn log_of(lines: [Str]) -> Traces { lines.map(events) }

// Each line is a number of copies, and a trace.
pub fn log_with_copies(lines: [(Int, Str)]) -> Traces {
  lines.flat_map(((copies, line)) => List.filled(copies, events(line)))
}

pub fn itself<Label: Copy>(activity: Label) -> Label { activity }

pub fn model_of(traces: Traces) -> Model<Text> { discover(traces, itself) }

// A shorter way to write a small log: each word is a trace, and each of its letters is an event.
pub fn model_of_letters(words: Str) -> Model<Char> {
  discover(words.split(' ').map(word => word.char_list()), itself)
}

// The tree that a log gives, as it prints.
pub fn shape(traces: Traces) -> Text { "{model_of(traces).tree()}" }

// What a model makes of a trace, as it prints.
pub fn verdict(model: Model<Text>, words: Str) -> Text { "{model.check(events(words), itself)}" }

// Every interleaving of one trace from each group.
pub fn every_mix(groups: [List<Text>]) -> Traces {
  var mixes: Traces = [[]]
  for group in groups {
    mixes = mixes.flat_map(mix => group.flat_map(words => weaves(mix, events(words))))
  }

  mixes
}

fn weaves(first: [Text], second: [Text]) -> Traces {
  if first.is_empty() or second.is_empty() { return [first + second] }
  weaves(first[1..], second).map(rest => first[..1] + rest)
    + weaves(first, second[1..]).map(rest => second[..1] + rest)
}

// A model whose labels are the words' positions in `names`. It answers in the words themselves.
pub type Renamed { names: List<Text>, model: Model<Int> }

// A model for each order that the activities' names could have.
pub fn every_naming(traces: Traces) -> List<Renamed> {
  orders(Set.of(traces.join([])).keys()).map(names => renamed(traces, names))
}

// Models for a few of those orders, where there are too many to try.
pub fn some_namings(traces: Traces) -> List<Renamed> {
  var rng = random.new(1), names = Set.of(traces.join([])).keys()
  List.filled_by(20, _ => {
    rng.shuffle(edit names)
    renamed(traces, names)
  })
}

fn renamed(traces: Traces, names: [Text]) -> Renamed {
  Renamed { names, model: discover(traces, word => label_in(names, word)) }
}

fn label_in(names: [Text], word: Text) -> Int { names.find(word) else panic("{word} has no label") }

fn orders(names: [Text]) -> List<List<Text>> {
  if names.is_empty() { return [[]] }
  names.flat_map(first => {
    orders(names.filter(name => name != first)).map(rest => [copy first] + rest)
  })
}

// The children of a choice or a concurrent node are sorted as they print.
pub fn Renamed.tree(self) -> Tree<Text> { @in_words(@model.tree()) }

fn Renamed.in_words(self, tree: Tree<Int>) -> Tree<Text> {
  match tree {
    :skip => :skip
    :activity(label) => :activity(@names[label])
    :sequence(all) => :sequence(all.map(child => @in_words(child)))
    :choice(all) => :choice(sorted(all.map(child => @in_words(child))))
    :concurrent(all) => :concurrent(sorted(all.map(child => @in_words(child))))
    :loop(body, way_back) => :loop(@in_words(body), @in_words(way_back))
  }
}

fn sorted(trees: [Tree<Text>]) -> List<Tree<Text>> { trees.sorted_by(tree => "{tree}") }

pub fn Renamed.verdict(self, words: Str) -> Text {
  in_words: Verdict<Text> = match @model.check(events(words), word => label_in(@names, word)) {
    :fits => :fits
    :unfinished(rest) => :unfinished(rest.map(label => @names[label]))
    :deviates(Deviation { at, expected }) =>
      :deviates(Deviation { at, expected: expected.map(label => @names[label]).sorted() })
  }

  "{in_words}"
}
