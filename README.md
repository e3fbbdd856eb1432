# discovery
Turns recordings of how a process ran into a readable model of it, with an inductive miner. You bring
traces of any event type, and a function that says which activity an event is. You get a process tree
of sequences, choices, loops and concurrent branches, to print, inspect and check new traces against.

Add it with `stet add PATH/TO/THIS/FOLDER local/discovery`, and then:

```stet
import local/discovery

data Message { verb: Text, size: Int }

fn verb_of(message: Message) -> Text { message.verb }

fn session(verbs: Str) -> List<Message> { verbs.words().map(verb => Message { verb, size: 0 }) }

fn main() {
  sessions = [session("hello quit"), session("hello get put get quit")]
  model = discovery.discover(sessions, verb_of)

  // sequence(hello, choice(loop(get, put), skip), quit)
  Console.print("{model.tree()}")
  // true
  Console.print("{model.accepts(session("hello get quit"), verb_of)}")
  // deviates at position 3, which allows ["get"]
  Console.print("{model.check(session("hello get put quit"), verb_of)}")
}
```

demo/main.stet maps a hospital's patient pathways, and follows a patient as the events come in.

| Call | What it gives |
|-|-|
| `discover(traces, label_of)` | A `Model`. A label is any ordered value but a float, such as a Text, an Int or a tuple. For a variant, return its `name` as a Text. |
| `discover_usual(traces, label_of, noise_level)` | A `Usual`, with the `model` of the usual traces and those that were `set_aside`. It fails with `BadNoiseLevel` unless the level is from 0 to 99. |
| `model.tree()` | A `Tree` to match on. `"{tree}"` prints it on one line, and `tree.outline()` on several. |
| `model.activities()` | The labels in its tree, in order. Until one is withdrawn, they're those that the traces had. |
| `model.withdraw(activity)` | A new `Model` that doesn't allow the activity. It fails with `CannotWithdraw` if the model doesn't have it, or can't do without it. |
| `model.accepts(trace, label_of)` | Whether the trace is a complete run. |
| `model.check(trace, label_of)` | `:fits`, `:unfinished` with a shortest way to finish, or `:deviates` with the first wrong event's position and what was expected there. |
| `model.summarize(traces, label_of)` | A `Summary`, with how many traces are `fitting`, `unfinished` and `deviating`, and its `findings`. |
| `model.start()` | A `Run`, with `step(activity)`, `next_activities()`, `can_finish()` and `completion()`. |

| A tree | What it does |
|-|-|
| `:activity(label)`, `:skip` | That activity, or nothing |
| `:sequence(children)` | Each child in turn |
| `:choice(children)` | Exactly one child |
| `:concurrent(children)` | All the children, interleaved in any way |
| `:loop(body, way_back)` | The body, and then any number of times the way back and the body again |

## From a noisy log to its findings
`discover` honors every trace, so a few slips can make its model very loose. `discover_usual` first
sets aside the traces with the rarest habits. Its noise level is the most that may go, as a whole
percentage of the traces.

```stet
import local/discovery

fn itself(step: Text) -> Text { step }

fn stay(steps: Str) -> List<Text> { steps.words().map(step => copy step) }

fn main() {
  var stays = List.filled(18, stay("register triage treat discharge"))
  stays.push(stay("register treat triage discharge"))
  stays.push(stay("register triage"))

  usual = discovery.discover_usual(stays, itself, noise_level: 10)
  Console.print("{usual.model.tree()}")
  for trace in usual.set_aside { Console.print("{trace}") }
  Console.print("{usual.model.summarize(stays, itself)}")
}
```
```text
sequence(register, triage, treat, discharge)
trace 18 has score 1, for the step from register to treat, the step from treat to triage, the step from triage to discharge
trace 19 has score 1, for the step from triage to the end, never treat, never discharge
18 fitting, 1 unfinished, 1 deviating
1 trace went from register to treat, at position 18
1 trace went from triage to the end, at position 19
```

A trace's habits are the steps that it takes, and whether it has each of the log's activities never,
once or more than once. A habit's count is how many traces have it, and a trace's score is the lowest
count among its habits. The traces with the lowest score go first, then those with the next, until a
score would take the total over the level. Traces with equal scores all go or all stay, so at level 9
both slips above stay in.

| To inspect | What it holds |
|-|-|
| `SetAside` | The trace's `position`, its `score`, and each of its `habits` with that count. They come in the log's order, and positions count from 0. |
| `Habit` | `:step(step)`, `:absent(label)`, `:once(label)` or `:repeated(label)` |
| `Step` | `from` an activity, or none for the beginning, and `to` an activity, or none for the end |
| `Finding` | The `step` at which some traces first went wrong, and their `positions`. Findings with more traces come first, and ties go by their first position. |

Rare isn't the same as wrong:
- A slip with only common habits stays in, and loosens the model. If patients have a ct or an xray,
  either before or after their bloods, then `ct bloods xray` has no habit that's rare.
- A rare but proper path may go, even from a log with no slips at all. So read what was set aside.
- The model is an ordinary one of the traces that are left. It has only their activities, and it may
  well accept a trace that was set aside.
- Shuffling the traces or repeating the whole log gives the same tree. Repeating only some may not.

## Withdrawing an activity
When you stop doing something, `withdraw` gives a model that flags it. It needs no log, and the old
model stays as it was.

```stet
import local/discovery

fn itself(step: Text) -> Text { step }

fn stay(steps: Str) -> List<Text> { steps.words().map(step => copy step) }

fn main() {
  agreed = discovery.discover([stay("triage ct review"), stay("triage xray review")], itself)
  model = agreed.withdraw("ct") catch refusal {
    Console.print("{refusal}")
    return
  }

  // sequence(triage, xray, review)
  Console.print("{model.tree()}")
  // deviates at position 1, which allows ["xray"]
  Console.print("{model.check(stay("triage ct review"), itself)}")
}
```

The new model accepts just the traces that the old one accepts and that don't have the activity. So:
- An activity that only ever came with it goes too. Withdrawing ward from
  `choice(sequence(admit, ward, release), discharge)` leaves `discharge`.
- One that every accepted trace has, like triage above, fails with `:required(activity)`, since no
  run could finish without it. One that the model doesn't have fails with `:unknown(activity)`.

## How it mines
It looks at which activities directly follow which, splits them into a choice, a sequence, concurrent
branches or a loop, and mines each part in the same way. If no split fits, it tries a loop with a
silent way back, or running one activity beside the rest. Last comes the permissive loop, which
allows the remaining activities in any order.

Among activities that overlap as concurrent branches do, some can't be a branch by themselves. They
go where the traces show that they belong, at every level of the tree:
- Those that end traces but never begin one go with a branch that has always begun before they first
  come.
- Those that begin traces but never end one go with a branch that always goes on after they last
  come.
- Those that neither begin nor end one go with a branch of which both are true.

"Always" means in every trace that has them. If several branches qualify, they all stay together,
and if that leaves just one, there's no concurrent split. Activities that weren't seen next to each
other both ways round are placed as one. If no branch qualifies for them all, and nothing goes with
them, each is placed by itself. A branch that has grown may then qualify for others.

The fallbacks keep to this. An activity that goes with a branch is never the one that's run beside
the rest. So `ask reply` and `ask reply ask` give `loop(sequence(ask, choice(reply, skip)), skip)`.
Nor is one without which that branch wouldn't qualify, unless every trace has it exactly once.

Where some concurrent branches, taken together, split as a loop with a way back, and every round of
every trace has an activity of each of them, they're that loop. A round is a stretch before, between
or after the ways back. Other branches stay beside it. So if test runs beside build and ship in every
round, the tree is `loop(concurrent(sequence(build, ship), test), redo)`.

This has limits:
- If no branch qualifies, the traces don't settle it. All such activities make one branch if together
  they can begin and end a trace, and otherwise they join the first branch by label. So there a name
  can still change the tree, as it can in the fallbacks, which break ties by label.
- The log has to show the overlap. If `treat` was never seen both just before and just after `bill`,
  it stays in bill's branch, even if it always lies between two reviews.
- If some round lacks a branch, the traces don't settle it, and that branch stays beside the loop.
  One round with no test gives `concurrent(loop(sequence(build, ship), redo), loop(test, skip))`.
- Nor do they settle it for a branch that's in every round of two loops, which stays beside both. If
  ways back only split a round between them, the loop gets the one with the most events in the
  different traces, or none if they tie.
- Rounds are only kept whole where there's a concurrent split to start from. Without one, an inner
  loop's way back may be taken for the outer loop's, as it is for the runs of
  `loop(concurrent(loop(a, b), loop(c, d)), redo)`, and then a round may lack a branch.
- The miner can't try every set of branches. Of those that are in all the rounds, it tries them all,
  all but one, and those that each make a loop with the way back's own branch. If there are five or
  more, a small log can hide a loop of just a few of them.

The model often allows runs that nobody recorded. To the miner, a trace that was seen once counts as
much as any other.

## How long it takes
bench/main.stet has these logs.

| Log | Mining | Replay |
|-|-|-|
| A million noisy events of 30 activities | 0.3 s | 0.4 s |
| 2.5 million noisy events of 600 activities | 10 s | 4 s |
| 20 sessions of 1,000 events over 2,000 pages, of which a few are popular | 1 s | 0.5 s |
| 20 such sessions of 2,000 events over 5,000 pages | 3 s | 4 s |
| 50 runs of 2,000 parallel jobs | 3 s | 0.1 s |
| Three shuffles of 1,000 activities | 0.1 s | under 0.01 s |

Replay costs the same in `accepts`, `check`, `summarize` and a `Run`. Discovering with a noise level
and summing up the log take up to about four times as long as mining and replaying it.

Some logs and models are still slow:
- Mining takes the square of the number of activities if each adds a level to the tree, or is run
  beside the rest in its turn. 5,000 nested loops take 4 s.
- An event takes longer to check the deeper its activity is: about 0.2 ms in those 5,000 loops.
- A run keeps each reading of the events so far that it can't tell another one includes. Those pile
  up where loops with silent ways back lie around many concurrent branches that may each stop
  halfway. With 100 such branches inside three loops, an event takes 1.4 ms. No bound is known for
  every model.

## What's proved
- The model from `discover` replays every trace that it was given, including empty ones.
- It can't deadlock. After any steps that a `Run` took, its `completion()` makes a trace that the
  model accepts, and no completion is shorter.
- Shuffling or repeating the traces gives `discover` the same model.
- A trace is accepted exactly when the `Tree` from `tree()` allows it, as `Tree.allows` in
  src/tree.stet defines that. `accepts`, `:fits` and a `Run` all agree on it, and
  `next_activities()` has just the activities that `step` would take.
- Each activity of the traces is in the tree exactly once, and no other is in it. With a noise level,
  those are the traces that are left. After a withdrawal, the tree has each of `activities()` once,
  and no other.
- `:unfinished` gives an ending that finishes the trace, and no ending is shorter.
- `:deviates` is at the first wrong event: an accepted trace begins with the events before it, and
  none goes on with that one. It expects just the activities that an accepted trace could have there.
- A noise level is refused exactly when it isn't from 0 to 99. At a level of p, no more than p percent
  of the traces are set aside, and the model replays all the rest.
- A trace is set aside exactly when those that score no higher than it does are within the level, as
  src/habits.stet defines a score. That depends on neither the log's order nor the activities' names.
- The traces set aside are in the log's order. Each comes with its score, and with just those of its
  habits that are that rare, once each.
- A summary counts each trace once, as `check` would judge it. Each trace that doesn't fit is in
  exactly one finding, at the place where `check` says that it went wrong, and no other trace is in
  any. The findings and their positions are in order.
- After a withdrawal, the new model accepts just the traces that the old one accepts and that don't
  have the activity. It no longer lists that activity, and lists no new one. It can't deadlock either.
- A withdrawal is refused exactly when the model doesn't list the activity, or every trace that it
  accepts has it. The failure says which, and names the activity.
- `discover`, `discover_usual`, `withdraw`, `tree()`, `accepts`, `check` and `summarize` come to an
  end, on any log or trace.
- `accepts`, `check` and a `Run`'s methods don't panic, unless they run out of stack.

Where the proofs stop:
- They're checked for Text labels (proved.stet), and a `label_of` that reads a field. Yours has to
  return too.
- `discover`, `discover_usual`, `withdraw`, `summarize` and `tree()` aren't proved never to panic.
  What's proved of their results holds whenever they return one.
- They set no limit on time, memory or stack.
- The search for a choice, a sequence, concurrent branches or a loop isn't proved. What it proposes
  is checked on every call, by proved code. A split that would put an activity in two parts, lose
  one or make no progress is dropped, and the miner goes on to the next kind.

## What's only tested
- That `discover`, `discover_usual`, `withdraw`, `summarize` and `tree()` don't panic, unless the tree
  is too deep for the stack. By hand, 30,000 nested loops were mined, printed and replayed, and 60,000
  made `discover` panic. Built as JavaScript, 800 worked and 1,600 panicked.
- That the tree is a good one. Random trees of up to 16 activities, with skips and loops, are
  rediscovered from their runs, and so are loops of one or two stages beside other branches, under
  random names, and loops around concurrent work. That leaves out shapes that may come back looser,
  such as concurrent branches that are skipped together. Splits are compared with their textbook
  definitions on up to nine activities, and the fallbacks are tried on examples.
- That an activity is in the branch or the round that the traces show, and that no fallback takes it
  out. That's compared with a plain reading of the rules above, on up to nine activities.
- That setting many activities apart at once gives what one at a time would, on up to 63 activities,
  and costs a few readings of the log for each (test/mining_speed.stet).
- That a noise level gives just the model that `discover` gives for the traces that are left, and the
  same one when the log is shuffled or repeated as a whole.
- That a noise level finds the usual process. From 5,000 hospital stays with 100 slips, the model at
  level 5 accepts at least 99% of fresh stays, and refuses at least 95% of wrong ones.
- That a noise level and a summary take at most five times as long as mining and replay, with up to
  5,000 activities (test/noise_speed.stet).
- That a withdrawal leaves the rest of the tree as it was, and tidy. That's compared with a plain
  model, on up to 21 activities.
- That a withdrawal costs less than mining did, with up to 100,000 activities
  (test/withdrawal_speed.stet). By hand, it took 0.3 s with a million.
- How habits, the traces set aside, summaries and refused withdrawals print.
- How a tree prints, that nested sequences, choices and concurrent nodes are merged, and that
  nothing is made optional twice. A tree may still have a loop that adds nothing.
- That lists of activities are in order and have no repeats.
- That labels other than Text work. With Ints, verdicts are compared with two plain readings of the
  tree, on models of up to 30 activities.
- That mining a deep tree takes little memory (test/memory.stet).
- That an event takes about as long to check on a wide model as on a narrow one (test/width_speed.stet).
- That long sessions take at most five times as long to check as to mine (test/replay_speed.stet).
- That a run's state stays small. On 100 models mined from noisy logs, it's within ten times the size
  of the model. On 12 from long sessions, the part that a step works on is within twice that size.
