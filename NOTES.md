# Notes

## Open questions about the spec
- How far does rule 6 go in a log that doesn't show every overlap? The miner only moves activities
  that can't be a branch by themselves. It does part two of those that weren't seen both ways round,
  if no one branch qualifies for both, as with the rare ways back of two loops. It doesn't part one
  from a branch that's already complete (README.md has an example). It could, but in a small log that
  would break up real sequences by chance.

## Rules that must always hold
1. The model replays every trace that I gave it, even an empty one.
2. A run never gets stuck: whatever steps the model has allowed, I can carry on to a proper finish.
3. Shuffling or repeating my traces gives me the same tree.
4. A new trace is accepted exactly when the tree that I'm shown allows it.
5. Short of running out of stack, I get a tree for any log, and each of my activities is in it
   exactly once.
6. Where my traces show which branch an activity belongs to, it's in that branch, whatever the
   activities are named.

## Other rules
- A log with no traces gives the tree that does nothing, as a log of empty traces does.
- A float can't be a label, since NaN has no place in an order.
- The miner has no depth limit, so it never loosens a tree for being deep. README.md has the depths
  at which the stack runs out.
- An activity that the log never had is a deviation, like any other event that's out of place.
- A refused step leaves a run as it was, so the caller can ignore that event and carry on.
- A model may accept the empty trace though the log had none, if each of its parts was skipped in
  some trace. The log `a`, `b`, `ab` gives an optional `a` and then an optional `b`.
- Neighboring stages of a sequence that are only ever skipped together are optional together.
- A sequence, a choice or a concurrent node never has a child of its own kind, and what can already
  be skipped isn't made optional again.
- Activities that were put together count as one branch for the others. So what always comes between
  some open and some close goes with that pair. A branch that was made by the rule for what the
  traces don't settle draws in nothing more.
- When looking for an activity whose removal lets the rest be split, the miner tries only the eight
  with the most neighbors. After those, it takes any that every trace has exactly once.
- A label prints in quotes, with JSON's escapes, unless it's a word of ASCII letters, digits and
  underscores that isn't `skip` or an operator's name.
