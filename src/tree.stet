// The process tree that users see, with their own labels in it.

import json

import ./process { Operator, Process }

pub type Tree<Label: Owned> =
  // Does nothing. A choice with this in it is optional.
  | skip
  | activity(Label)
  // Runs each child in turn.
  | sequence(List<Tree<Label>>)
  // Runs exactly one child.
  | choice(List<Tree<Label>>)
  // Runs all the children, with their activities interleaved in any way.
  | concurrent(List<Tree<Label>>)
  // Runs the first child, and then any number of times the second followed by the first.
  | loop(Tree<Label>, Tree<Label>)

// Spells out a process, whose activities are positions in `labels`. An operator that's nested in
// the same one is merged with it, except for a loop.
pub fn tree_of<Label: Copy + Owned>(process: Process, labels: [Label]) -> Tree<Label> {
  match process {
    :skip => :skip
    :activity(number) => :activity(labels[number])
    :branch(branch) => match branch.operator {
      :sequence => :sequence(operands(process, :sequence, labels))
      :choice => :choice(operands(process, :choice, labels))
      :concurrent => :concurrent(operands(process, :concurrent, labels))
      :loop => :loop(tree_of(branch.left, labels), tree_of(branch.right, labels))
    }
  }
}

fn operands<Label: Copy + Owned>(
  process: Process,
  operator: Operator,
  labels: [Label],
) -> List<Tree<Label>> {
  var found = List<Tree<Label>>(), pending: List<Process> = [process]
  while pending.pop() is some(next) {
    if next is :branch(branch) and branch.operator == operator {
      pending.push(branch.right)
      pending.push(branch.left)
    } else {
      found.push(tree_of(next, labels))
    }
  }

  found
}

// Prints on one line, as in `sequence(admit, choice("blood test", skip))`.
pub Tree<Label: Owned + Shown> is Shown {
  fn text(self) -> Text {
    children = match self {
      :skip | :activity(_) => return @heading()
      :sequence(all) | :choice(all) | :concurrent(all) => all.map(child => "{child}").join(", ")
      :loop(body, way_back) => "{body}, {way_back}"
    }

    "{@heading()}({children})"
  }
}

// Prints a line for each node, with its children indented below it.
pub fn Tree.outline<Label: Owned + Shown>(self) -> Text {
  var lines = List<Text>()
  @add_outline(edit lines, "")
  lines.join("\n")
}

fn Tree.add_outline<Label: Owned + Shown>(self, edit lines: List<Text>, indent: Str) {
  lines.push(indent + @heading())
  deeper = indent + "  "
  match self {
    :skip | :activity(_) => {}
    :sequence(all) | :choice(all) | :concurrent(all) => {
      for child in all { child.add_outline(edit lines, deeper) }
    }
    :loop(body, way_back) => {
      body.add_outline(edit lines, deeper)
      way_back.add_outline(edit lines, deeper)
    }
  }
}

fn Tree.heading<Label: Owned + Shown>(self) -> Text {
  match self {
    :skip => "skip"
    :activity(label) => spelled("{label}")
    :sequence(_) => "sequence"
    :choice(_) => "choice"
    :concurrent(_) => "concurrent"
    :loop(_, _) => "loop"
  }
}

// A label is quoted unless it's a plain word, so that it can't pass for a part of the tree.
fn spelled(label: Str) -> Text {
  is_word = not label.is_empty() and label.bytes.all(b => b.is_letter() or b.is_digit() or b == '_')
  is_reserved = label == "skip" or Operator.from_name(label) is not none
  if is_word and not is_reserved { label } else { json.encode(label) }
}
