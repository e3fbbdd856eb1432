// The process tree that users see, with their own labels in it.

part proofs/tree, proofs/weaving

import ./alphabet { Alphabet }
import ./process { Operator, Process, interleaves, join, max_events, woven_with_nothing }
import ./quoting { printed }

pub type Tree<Label: Owned> =
  // Does nothing. A choice with this in it is optional.
  | skip
  | activity(Label)
  // Runs each child in turn.
  | sequence(List<Tree<Label>>)
  // Runs exactly one child.
  | choice(List<Tree<Label>>)
  // Runs all the children, with their activities interleaved in any way.
  | concurrent(List<Tree<Label>>)
  // Runs the first child, and then any number of times the second followed by the first.
  | loop(Tree<Label>, Tree<Label>)

// Whether `trace` is a complete run of the tree.
pub spec fn Tree.allows<Label: Key + Owned>(self, trace: [Label]) -> Bool {
  decreases (@node_count(), 0, trace.size)

  match self {
    :skip => trace.size == 0
    :activity(label) => trace.size == 1 and trace[0] == label
    :sequence(children) => allow_in_turn(children, trace)
    :choice(children) => allow_one(children, trace)
    :concurrent(children) => allow_woven(children, trace)
    :loop(body, way_back) => body.allows(trace) or any again in 1..=trace.size {
      any at in 0..=again {
        body.allows(trace[..at]) and way_back.allows(trace[at..again]) and @allows(trace[again..])
      }
    }
  }
}

spec fn allow_in_turn<Label: Key + Owned>(children: [Tree<Label>], trace: [Label]) -> Bool {
  decreases (children.sum(child => child.node_count()), 1, 0)

  if children.size == 0 { return trace.size == 0 }
  any at in 0..=trace.size {
    children[0].allows(trace[..at]) and allow_in_turn(children[1..], trace[at..])
  }
}

spec fn allow_one<Label: Key + Owned>(children: [Tree<Label>], trace: [Label]) -> Bool {
  decreases (children.sum(child => child.node_count()), 1, 0)

  children.size > 0 and (children[0].allows(trace) or allow_one(children[1..], trace))
}

spec fn allow_woven<Label: Key + Owned>(children: [Tree<Label>], trace: [Label]) -> Bool {
  decreases (children.sum(child => child.node_count()), 1, 0)

  if children.size == 0 { return trace.size == 0 }
  any first: List<Label> {
    any rest: List<Label> {
      interleaves(trace, first, rest)
        and children[0].allows(first)
        and allow_woven(children[1..], rest)
    }
  }
}

// How many of the tree's leaves have that label.
pub spec fn Tree.count_of<Label: Key + Owned>(self, label: Label) -> Int {
  match self {
    :skip => 0
    :activity(own) => Int(own == label)
    :sequence(all) | :choice(all) | :concurrent(all) => all.sum(child => child.count_of(label))
    :loop(body, way_back) => body.count_of(label) + way_back.count_of(label)
  }
}

spec fn Tree.node_count(self) -> Int {
  claim result >= 1

  match self {
    :skip | :activity(_) => 1
    :sequence(all) | :choice(all) | :concurrent(all) => 1 + all.sum(child => child.node_count())
    :loop(body, way_back) => 1 + body.node_count() + way_back.node_count()
  }
}

// Spells out a process with the alphabet's labels. An operator that's nested in the same one is
// merged with it, except for a loop.
// allow(deep-input): the miner has already recursed as deep as the process goes.
pub fn tree_of<Label: Key + Copy + Owned>(
  process: Process,
  alphabet: Alphabet<Label>,
) -> Tree<Label> {
  claim every trace: List<Label> {
    result.allows(trace) == process.allows(alphabet.numbered(trace))
  }

  claim every label: Label {
    result.count_of(label) == process.count_of(alphabet.number_of(label))
  }

  claim terminates
  decreases (process.node_count(), 0)

  branch = match process {
    :skip => return :skip
    :activity(number) => return :activity(alphabet.labels[number])
    :branch(branch) => branch
  }

  (left, right) = (branch.left, branch.right)
  match branch.operator {
    :sequence => :sequence(children_of(:sequence, left, right, alphabet))
    :choice => :choice(children_of(:choice, left, right, alphabet))
    :concurrent => :concurrent(children_of(:concurrent, left, right, alphabet))
    :loop => {
      (body, way_back) = (tree_of(left, alphabet), tree_of(right, alphabet))
      proof loops_agree(body, way_back, left, right, alphabet)
      :loop(body, way_back)
    }
  }
}

fn children_of<Label: Key + Copy + Owned>(
  operator: Operator,
  left: Process,
  right: Process,
  alphabet: Alphabet<Label>,
) -> List<Tree<Label>> {
  require operator != :loop
  claim stand_for(operator, result, join(operator, left, right), alphabet)
  claim every label: Label {
    number = alphabet.number_of(label)
    result.sum(child => child.count_of(label)) == left.count_of(number) + right.count_of(number)
  }

  decreases (left.node_count() + right.node_count(), 1)

  first = children_in(operator, left, alphabet)
  second = children_in(operator, right, alphabet)
  proof joined_lists_agree(operator, first, second, left, right, alphabet)
  first + second
}

// The children that one operand gives to a node.
fn children_in<Label: Key + Copy + Owned>(
  operator: Operator,
  operand: Process,
  alphabet: Alphabet<Label>,
) -> List<Tree<Label>> {
  require operator != :loop
  claim stand_for(operator, result, operand, alphabet)
  claim every label: Label {
    result.sum(child => child.count_of(label)) == operand.count_of(alphabet.number_of(label))
  }

  decreases (operand.node_count(), 1)

  if operand is :branch(branch) and branch.operator == operator {
    return children_of(operator, branch.left, branch.right, alphabet)
  }

  child = tree_of(operand, alphabet)
  proof only_child(operator, child)
  [child]
}

// Prints on one line, as in `sequence(admit, choice("blood test", skip))`.
pub Tree<Label: Owned + Shown> is Shown {
  fn text(self) -> Text {
    children = match self {
      :skip | :activity(_) => return @heading()
      :sequence(all) | :choice(all) | :concurrent(all) => all.map(child => "{child}").join(", ")
      :loop(body, way_back) => "{body}, {way_back}"
    }

    "{@heading()}({children})"
  }
}

// Prints a line for each node, with its children indented below it.
pub fn Tree.outline<Label: Owned + Shown>(self) -> Text {
  var lines = List<Text>()
  @add_outline(edit lines, "")
  lines.join("\n")
}

fn Tree.add_outline<Label: Owned + Shown>(self, edit lines: List<Text>, indent: Str) {
  lines.push(indent + @heading())
  deeper = indent + "  "
  match self {
    :skip | :activity(_) => {}
    :sequence(all) | :choice(all) | :concurrent(all) => {
      for child in all { child.add_outline(edit lines, deeper) }
    }
    :loop(body, way_back) => {
      body.add_outline(edit lines, deeper)
      way_back.add_outline(edit lines, deeper)
    }
  }
}

fn Tree.heading<Label: Owned + Shown>(self) -> Text {
  match self {
    :skip => "skip"
    :activity(label) => printed(label)
    :sequence(_) => "sequence"
    :choice(_) => "choice"
    :concurrent(_) => "concurrent"
    :loop(_, _) => "loop"
  }
}
