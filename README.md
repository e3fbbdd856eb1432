# discovery
This package turns recordings of how a process ran into a readable model of it. A hospital could map
its patients' pathways, or a tester could recover a protocol from session logs.

You bring traces, which are lists of events of any type, and a function that says which activity an
event is. You get a tree of sequences, choices, loops and concurrent branches that replays every
trace. It often allows runs that nobody recorded, too.

## Discovering a model and checking traces
Add the package with `stet add PATH/TO/THIS/FOLDER local/discovery`, and then run this:

```stet
import local/discovery

fn itself(step: Text) -> Text { step }

fn stay(steps: Str) -> List<Text> { steps.words().map(step => copy step) }

fn main() {
  var stays = List.filled(10, stay("triage ct review")) + List.filled(9, stay("triage xray review"))
  model = discovery.discover(stays, itself)
  Console.print("{model.tree()}")
  Console.print("{model.check(stay("triage ct review"), itself)}")
  Console.print("{model.check(stay("triage review"), itself)}")

  // A noise level keeps a slip out of the model, and a summary finds it.
  stays.push(stay("triage ct"))
  usual = discovery.discover_usual(stays, itself, noise_level: 5)
  for trace in usual.set_aside { Console.print("{trace}") }
  Console.print("{usual.model.summarize(stays, itself)}")

  // When you stop doing something, withdraw it.
  Console.print("{model.withdraw("ct").tree()}")
}
```
```text
sequence(triage, choice(ct, xray), review)
fits
deviates at position 1, which allows ["ct", "xray"]
trace 19 has score 1, for the step from ct to the end, never review
19 fitting, 1 unfinished, 0 deviating
1 trace went from ct to the end, at position 19
sequence(triage, xray, review)
```

Positions count from 0. demo/main.stet has events that are records, and follows a case as it
happens.

| Call | What it gives |
|-|-|
| `discover(traces, label_of)` | A `Model`. A label is any ordered value but a float, such as a Text, an Int or a tuple. For a variant, use its `name` as a Text. |
| `discover_usual(traces, label_of, noise_level)` | The `model` of the usual traces, and those `set_aside`, each with its `position`, `score` and `habits`. It can fail with `BadNoiseLevel`. |
| `model.tree()` | A `Tree` to match on or print. `outline()` prints it on several lines. |
| `model.activities()` | The labels in its tree, in order |
| `model.accepts(trace, label_of)` | Whether the trace is a complete run |
| `model.check(trace, label_of)` | `:fits`, `:unfinished` with a way to finish, or `:deviates` with where it did (`at`) and what was `expected` |
| `model.summarize(traces, label_of)` | How many traces are `fitting`, `unfinished` and `deviating`, and the `findings`, each with a wrong `step` and the `positions` of its traces |
| `model.start()` | A `Run`, with `step(activity)`, `next_activities()`, `can_finish()` and `completion()` |
| `model.withdraw(activity)` | A new `Model` without the activity, or any that only ever came with it. It needs no log, leaves the old one as it was, and can fail with `CannotWithdraw`. |

| A tree | What it does |
|-|-|
| `:activity(label)`, `:skip` | That activity, or nothing |
| `:sequence(children)` | Each child in turn |
| `:choice(children)` | Exactly one child |
| `:concurrent(children)` | All the children, interleaved in any way |
| `:loop(body, way_back)` | The body, and then any number of times the way back and the body again |

## What's proved
- The model from `discover` replays every trace that it was given, even an empty one. Shuffling or
  repeating the traces gives the same model.
- A trace is accepted exactly when the tree allows it, as `Tree.allows` in src/tree.stet defines
  that. `accepts`, `check` and a `Run` agree, and `next_activities()` has just what `step` would
  take.
- No model can deadlock. After any steps that a `Run` took, `completion()` is a shortest way to
  finish, and so is the ending that `:unfinished` gives.
- `:deviates` gives the first event that no accepted trace could have there, and just the activities
  that one could.
- The tree has each of `activities()` once, and no other. Until a withdrawal, they're just those of
  the traces that weren't set aside.
- A noise level is refused exactly when it isn't from 0 to 99. At level p, at most p percent of the
  traces are set aside, and the model replays the rest.
- A trace is set aside exactly when those that score no higher are within the level, as
  src/habits.stet defines a score, whatever the log's order or the activities' names. They come in
  the log's order, each with its score and just the habits that are that rare, once each.
- A summary counts each trace once, as `check` would judge it. Each trace that doesn't fit, and no
  other, is in exactly one finding, at the step where it first went wrong. Findings with more traces
  come first, ties go by their first position, and positions are in order.
- After a withdrawal, a model accepts just the traces that it did before and that don't have the
  activity. It no longer lists that activity, and lists no new one.
- A withdrawal fails exactly when the model doesn't list the activity, with `:unknown(activity)`, or
  when every accepted trace has it, with `:required(activity)`.
- `discover`, `discover_usual`, `withdraw`, `tree()`, `accepts`, `check` and `summarize` always end.
  `accepts`, `check` and a `Run`'s methods don't panic, unless they run out of stack.

The proofs are checked for Text labels and a `label_of` that reads a field (proved.stet), and yours
has to return too. They hold whenever a call returns, and set no limit on time, memory or stack. The
search for a split isn't proved. Its answer is checked on every call, and is dropped if it would put
an activity in two parts, lose one or make no progress.

## What's only tested
- `discover`, `discover_usual`, `withdraw`, `summarize` and `tree()` don't panic, short of the
  stack.
- The tree is a good one. Random trees of up to 16 activities are rediscovered from their runs, as
  are short loops beside other branches, and loops around concurrent work, under random names. That
  leaves out shapes that may come back looser, such as concurrent branches that are skipped
  together.
- The miner keeps the rules below. Its splits, branches, rounds and choice of an activity to set
  apart are compared with plain models on up to nine activities, and its shortcut with the plain way
  on up to 63. Its other fallbacks are tried on examples.
- A noise level gives the model that `discover` gives for the traces that are left, even if the log
  is shuffled or repeated as a whole. From 5,000 hospital stays with 100 slips, the model at level 5
  accepts at least 99% of fresh stays, and refuses at least 95% of wrong ones.
- Trees are tidy, as NOTES.md defines that, though one may have a loop that adds nothing. A
  withdrawal leaves the rest as it was, by a plain model of up to 21 activities.
- Everything prints as it should, and lists of activities are in order and have no repeats.
- Labels other than Text work. With Ints, verdicts match two plain readings of the tree, on up to 30
  activities.
- A run's state stays within ten times the model's size on 100 noisy logs. On 12 logs of long
  sessions, the part that a step works on stays within twice that size.
- The scripts in test/ bound costs. A deep tree is mined in little memory, a wide model is about as
  quick to check as a narrow one, and an activity is set apart in a few readings of the log.
  Checking long sessions takes at most five times as long as mining them. A noise level and a
  summary take at most five times as long as mining and replay, with up to 5,000 activities. A
  withdrawal costs less than mining, with up to 100,000.

## Limits
A very deep tree uses up the stack, and the call panics. These depths were measured by hand, by
mining a log, printing its tree, replaying a trace and withdrawing an activity.

| Build | Nested loops | Steps of a sequence, from a log of all its prefixes |
|-|-|-|
| Native | 56,000 work, and 72,000 don't | 2,000 work, and no more were tried |
| JavaScript | 1,550 work, and 1,600 don't | 800 work, and 850 don't |
| Wasm | 1,100 work, and 1,150 don't | 650 work, and 700 don't (700 and 750 in a release) |

These times are from bench/main.stet. Replay costs the same in `accepts`, `check`, `summarize` and a
`Run`. A noise level and a summary take up to about four times as long as mining and replay.

| Log | Mining | Replay |
|-|-|-|
| A million noisy events of 30 activities | 0.3 s | 0.4 s |
| 2.5 million noisy events of 600 activities | 10 s | 4 s |
| 20 sessions of 1,000 events over 2,000 pages, a few of them popular | 1 s | 0.5 s |
| 20 such sessions of 2,000 events over 5,000 pages | 3 s | 4 s |
| 50 runs of 2,000 parallel jobs | 3 s | 0.1 s |
| Three shuffles of 1,000 activities | 0.1 s | under 0.01 s |

- Mining takes the square of the number of activities if each adds a level to the tree, or is set
  apart in its turn. 5,000 nested loops take 4 s.
- A deeper activity takes longer to check: about 0.2 ms in those loops.
- A run keeps each reading of its events that it can't tell another includes, and no bound on those
  is known. They pile up where loops with silent ways back lie around many concurrent branches that
  may stop halfway. With 100 such branches in three loops, an event takes 1.4 ms.
- Withdrawing one of a million activities takes 0.3 s.

## The rule for noise
`discover` counts a rare trace as much as any other, so a few slips can make its model very loose.
`discover_usual` first sets aside the traces with the rarest habits.

A trace's habits are the steps that it takes (`:step`), and whether it has each of the log's
activities never, once or more often (`:absent`, `:once`, `:repeated`). A `Step` goes `from` one
activity `to` the next, and has `none` for a trace's beginning or end. A trace's score is how many
traces have its rarest habit. The lowest scores go first, until one would take the total over the
level, so traces with equal scores all go or all stay.

Rare isn't the same as wrong:
- A slip with only common habits stays in. If patients have a ct or an xray, before or after their
  bloods, then `ct bloods xray` has no rare habit.
- A rare but proper path may go, even from a log with no slips. So read what was set aside.
- The model may still accept a trace that was set aside.
- Repeating only some of the traces may change the tree.

## How it mines
The miner looks at which activities directly follow which, splits them into a choice, a sequence,
concurrent branches or a loop, and mines each part in the same way. If no split fits, it falls back
on a loop with a silent way back, or sets one activity apart to run beside the rest. Last comes the
permissive loop, which allows the remaining activities in any order.

### Where an activity belongs
Among activities that overlap as concurrent branches do, some can't be a branch by themselves. At
every level of the tree, those that never begin a trace go with a branch that has always begun
before they first come. Those that never end one go with a branch that always goes on after they
last come, and those that do neither need both. "Always" means in every trace that has them.
- If several branches qualify, they all stay together, even if that leaves no concurrent split. A
  branch that has grown may qualify for more.
- Activities that weren't seen next to each other both ways round are placed as one. If no branch
  qualifies for them all, and nothing goes with them, each is placed by itself.
- A fallback never sets apart an activity that goes with a branch. So `ask reply` and
  `ask reply ask` give `loop(sequence(ask, choice(reply, skip)), skip)`. Nor does it take one
  without which that branch wouldn't qualify, unless every trace has it exactly once.
- Activities for which no branch qualifies make one branch if together they can begin and end a
  trace. Otherwise they join the first branch by label. So a name can change the tree there, as it
  can in the fallbacks, which break ties by label.
- The log has to show the overlap. If treat was never seen both just before and just after bill, it
  stays in bill's branch, even if it always lies between two reviews.

### Rounds of a loop
A round is a stretch before, between or after a loop's ways back. If some concurrent branches
together split as a loop with a way back, and every round has an activity of each, they're that
loop, as in `loop(concurrent(sequence(build, ship), test), redo)`. Other branches stay beside it.
- A branch that some round lacks is left out. One round with no test gives
  `concurrent(loop(sequence(build, ship), redo), loop(test, skip))`.
- A branch that's in every round of two loops stays beside both.
- If ways back only split a round between them, the loop gets the one with the most events in the
  different traces, or none if they tie.
- This needs a concurrent split to start from. Without one, as in the runs of
  `loop(concurrent(loop(a, b), loop(c, d)), redo)`, an inner way back may be taken for the outer
  one, and a round may lack a branch.
- Of the branches that are in every round, the miner tries all, all but one, and those that each
  make a loop with the way back's own branch. With five or more, a small log can hide a loop of just
  a few.
