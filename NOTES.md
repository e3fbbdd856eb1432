# Notes

## Rules that must always hold
1. The model replays every trace that I gave it, even an empty one, except those that a noise level
   set aside. At a level of p, those are no more than p percent of my traces.
2. A run never gets stuck: whatever steps the model has allowed, I can carry on to a proper finish.
3. Shuffling or repeating my traces gives me the same tree. With a noise level, that holds for
   shuffling them and for repeating the whole log, and whether a trace is set aside never depends on
   the order of my log or on the activities' names.
4. A new trace is accepted exactly when the tree that I'm shown allows it.
5. Short of running out of stack, I get a tree for any log, and each of my activities is in it
   exactly once. With a noise level, those are the activities of the traces that are left.
6. Where my traces show which branch or round an activity belongs to, it's there, whatever the
   activities are named. They have to show the overlap: an activity that wasn't seen to overlap with
   a branch stays where it is, and no concurrent split parts it from that branch. This outranks the
   fallbacks, so an activity that's shown to belong with a branch is never run beside the rest.
7. A summary counts each trace once, just as checking it alone would judge it, and each trace that
   doesn't fit is in exactly one finding.
8. When I withdraw an activity, the new model accepts just those traces that the old one accepts and
   that don't have it. Its tree has their activities once each, and loses any other. If no trace
   would be left, or the model doesn't list the activity, even because of an earlier withdrawal, I
   get a failure that names it.

## Other rules
- A log with no traces gives the tree that does nothing, as a log of empty traces does.
- The miner has no depth limit, so it never loosens a tree for being deep.
- An activity that the log never had is a deviation, like any other event that's out of place.
- A refused step leaves a run as it was, so the caller can ignore that event and carry on.
- A model may accept the empty trace though the log had none, if each of its parts was skipped in
  some trace. The log `a`, `b`, `ab` gives an optional `a` and then an optional `b`.
- Neighboring stages of a sequence that are only ever skipped together are optional together.
- A tree is tidy. No sequence, choice or concurrent node has just one child, a child of its own kind
  or a skip that adds nothing, so what can already be skipped isn't made optional again.
- A withdrawal changes the rest of the tree only to keep it tidy. A loop that has lost its way back
  becomes its body, a loop of nothing but skips becomes a skip, and a silent loop straight around
  another is dropped.
- Activities that were put together count as one branch for the others, even if one of them was
  placed by itself. So what always comes between some open and some close goes with that pair. A
  branch that was made by the rule for what the traces don't settle draws in nothing more.
- Each way back is judged by itself. So if every redo has a test on both sides and a fix needn't,
  redo makes the loop around the test, and fix stays in an inner loop beside it.
- A trace that skips a loop altogether has no rounds, so the loop is kept whole, and is optional.
- When looking for an activity whose removal lets the rest be split, the miner tries only the eight
  with the most neighbors. After those, it takes any that every trace has exactly once. One that
  rule 6 keeps in its branch still counts among the eight.
- A label prints in quotes, with JSON's escapes, unless it's a word of ASCII letters, digits and
  underscores that isn't `skip` or an operator's name. That goes for habits, findings and refused
  withdrawals too, so no label can pass for "the beginning" or "the end".
- A printed summary has its three counts on the first line, and each finding's line has all of its
  positions, however many there are.
