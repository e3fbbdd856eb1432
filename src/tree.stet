// The process tree that users see, with their own labels in it.

import json

import ./process { Operator, Process }

pub type Tree<Label: Owned> =
  // Does nothing. A choice with this in it is optional.
  | skip
  | activity(Label)
  // Runs each child in turn.
  | sequence(List<Tree<Label>>)
  // Runs exactly one child.
  | choice(List<Tree<Label>>)
  // Runs all the children, with their activities interleaved in any way.
  | concurrent(List<Tree<Label>>)
  // Runs the first child, and then any number of times the second followed by the first.
  | loop(Tree<Label>, Tree<Label>)

// Spells out a process, whose activities are positions in `labels`. An operator that's nested in
// the same one is merged with it, except for a loop.
// allow(deep-input): the miner has already recursed as deep as the process goes.
pub fn tree_of<Label: Copy + Owned>(process: Process, labels: [Label]) -> Tree<Label> {
  claim terminates
  decreases process.node_count()

  branch = match process {
    :skip => return :skip
    :activity(number) => return :activity(labels[number])
    :branch(branch) => branch
  }

  (left, right) = (branch.left, branch.right)
  match branch.operator {
    :sequence => :sequence(children_of(:sequence, left, right, labels))
    :choice => :choice(children_of(:choice, left, right, labels))
    :concurrent => :concurrent(children_of(:concurrent, left, right, labels))
    :loop => :loop(tree_of(left, labels), tree_of(right, labels))
  }
}

fn children_of<Label: Copy + Owned>(
  operator: Operator,
  left: Process,
  right: Process,
  labels: [Label],
) -> List<Tree<Label>> {
  decreases left.node_count() + right.node_count()

  var children = List<Tree<Label>>()
  for operand in [left, right] {
    if operand is :branch(branch) and branch.operator == operator {
      children.append(children_of(operator, branch.left, branch.right, labels))
    } else {
      children.push(tree_of(operand, labels))
    }
  }

  children
}

// Prints on one line, as in `sequence(admit, choice("blood test", skip))`.
pub Tree<Label: Owned + Shown> is Shown {
  fn text(self) -> Text {
    children = match self {
      :skip | :activity(_) => return @heading()
      :sequence(all) | :choice(all) | :concurrent(all) => all.map(child => "{child}").join(", ")
      :loop(body, way_back) => "{body}, {way_back}"
    }

    "{@heading()}({children})"
  }
}

// Prints a line for each node, with its children indented below it.
pub fn Tree.outline<Label: Owned + Shown>(self) -> Text {
  var lines = List<Text>()
  @add_outline(edit lines, "")
  lines.join("\n")
}

fn Tree.add_outline<Label: Owned + Shown>(self, edit lines: List<Text>, indent: Str) {
  lines.push(indent + @heading())
  deeper = indent + "  "
  match self {
    :skip | :activity(_) => {}
    :sequence(all) | :choice(all) | :concurrent(all) => {
      for child in all { child.add_outline(edit lines, deeper) }
    }
    :loop(body, way_back) => {
      body.add_outline(edit lines, deeper)
      way_back.add_outline(edit lines, deeper)
    }
  }
}

fn Tree.heading<Label: Owned + Shown>(self) -> Text {
  match self {
    :skip => "skip"
    :activity(label) => spelled("{label}")
    :sequence(_) => "sequence"
    :choice(_) => "choice"
    :concurrent(_) => "concurrent"
    :loop(_, _) => "loop"
  }
}

// A label is quoted unless it's a plain word, so that it can't pass for a part of the tree.
fn spelled(label: Str) -> Text {
  is_word = not label.is_empty() and label.bytes.all(b => b.is_letter() or b.is_digit() or b == '_')
  is_reserved = label == "skip" or Operator.from_name(label) is not none
  if is_word and not is_reserved { label } else { json.encode(label) }
}
