# Notes

## Open questions about the spec
- It doesn't say what a log with no traces gives. Every process tree allows some run, so it gives
  the tree that does nothing, as a log of empty traces does.
- It doesn't say whether a label may be a float. It may not, since NaN has no place in an order, and
  the tree would then depend on the order of the traces.

## Rules that must always hold
1. The model replays every trace that I gave it, even an empty one.
2. A run never gets stuck: whatever steps the model has allowed, I can carry on to a proper finish.
3. Shuffling or repeating my traces gives me the same tree.
4. A new trace is accepted exactly when the tree that I'm shown allows it.
5. I get a tree for any log, and each of my activities is in it exactly once.
