// Reads a printed tree back, since the proofs stop at the tree itself.

import discovery { Tree }
import random

import ./samples

fn node(heading: Str, take children: List<Tree<Int>>) -> Tree<Int> {
  match (heading, children.size) {
    ("skip", 0) => :skip
    ("sequence", _) => :sequence(children)
    ("choice", _) => :choice(children)
    ("concurrent", _) => :concurrent(children)
    ("loop", 2) => :loop(children[0], children[1])
    (_, 0) => :activity(heading.to_int() else panic("not a label"))
    else => panic("not a node")
  }
}

// Takes one node from the end of the words, which are in reverse.
fn read_words(edit words: List<Text>) -> Tree<Int> {
  heading = words.pop() else panic("it ends too soon")
  var children = List<Tree<Int>>()
  if words.last() == "(" {
    while words.pop() != ")" { children.push(read_words(edit words)) }
  }

  node(heading, children)
}

// Takes one node from the end of the lines, which are in reverse.
fn read_lines(edit lines: List<Text>, indent: Str) -> Tree<Int> {
  line = lines.pop() else panic("it ends too soon")
  var children = List<Tree<Int>>()
  while lines.last() is some(next) and next.starts_with(indent + "  ") {
    children.push(read_lines(edit lines, indent + "  "))
  }

  node(line.trim_prefix(indent), children)
}

test "a printed tree reads back as the same tree" (seed: u64) {
  var rng = random.new(seed)
  log = samples.noisy_log(1 + rng.below(40), edit rng)
  tree = discovery.discover(log, label => label).tree()

  spaced = "{tree}".replace("(", " ( ").replace(")", " ) ").replace(",", " ,")
  var words: List<Text> = spaced.words().map(word => copy word).reversed()
  expect read_words(edit words) == tree
  expect words.is_empty()

  var lines: List<Text> = tree.outline().lines().map(line => copy line).reversed()
  expect read_lines(edit lines, "") == tree
  expect lines.is_empty()
}
