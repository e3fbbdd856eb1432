# Notes

## Open questions about the spec
- It doesn't say what a log with no traces gives. Every process tree allows some run, so it gives
  the tree that does nothing, as a log of empty traces does.
- It doesn't say whether a label may be a float. It may not, since NaN has no place in an order, and
  the tree would then depend on the order of the traces.
- It doesn't say whether a concurrent split "fits" when the miner would have to guess which of the
  activities that only begin traces go with which of those that only end them. It doesn't guess, since
  a wrong pair loses their order, and goes on to try a loop. So two repeating pairs that overlap,
  such as open-close and lock-unlock, give a model that allows a close before any open.
- It doesn't say which concurrent branch gets an activity that neither begins nor ends a trace. The
  miner usually puts it in the first by label, so a label's name can change what the model allows.
  The runs of `concurrent(loop(b, c), x)` give that tree back, but with `x` named `a` they give
  `concurrent(a, choice(c, skip), loop(b, skip))`, which allows `c` before any `b`. It could instead
  look at what comes between an activity's repeats, which would change some users' trees.
- It sets no limit on a tree's depth, but the stack does, so rule 5 fails beyond that (README.md has
  the depths). Past some depth the miner could give the permissive loop in place of a panic.

## Rules that must always hold
1. The model replays every trace that I gave it, even an empty one.
2. A run never gets stuck: whatever steps the model has allowed, I can carry on to a proper finish.
3. Shuffling or repeating my traces gives me the same tree.
4. A new trace is accepted exactly when the tree that I'm shown allows it.
5. I get a tree for any log, and each of my activities is in it exactly once.

## Other rules
- An activity that the log never had is a deviation, like any other event that's out of place.
- A refused step leaves a run as it was, so the caller can ignore that event and carry on.
- A model may accept the empty trace though the log had none, if each of its parts was skipped in
  some trace. The log `a`, `b`, `ab` gives an optional `a` and then an optional `b`.
- Neighboring stages of a sequence that are only ever skipped together are optional together.
- A sequence, a choice or a concurrent node never has a child of its own kind, and what can already
  be skipped isn't made optional again.
- When looking for an activity whose removal lets the rest be split, the miner tries only the eight
  with the most neighbors. After those, it takes any that every trace has exactly once.
- A label prints in quotes, with JSON's escapes, unless it's a word of ASCII letters, digits and
  underscores that isn't `skip` or an operator's name.
