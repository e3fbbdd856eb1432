# discovery
Turns recordings of how a process ran into a readable model of it, with an inductive miner. You bring
traces of any event type, and a function that says which activity an event is. You get a process tree
of sequences, choices, loops and concurrent branches, to print, inspect and check new traces against.

Add it with `stet add PATH/TO/THIS/FOLDER local/discovery`, and then:

```stet
import local/discovery

data Message { verb: Text, size: Int }

fn verb_of(message: Message) -> Text { message.verb }

fn session(verbs: Str) -> List<Message> { verbs.words().map(verb => Message { verb, size: 0 }) }

fn main() {
  sessions = [session("hello quit"), session("hello get put get quit")]
  model = discovery.discover(sessions, verb_of)

  // sequence(hello, choice(loop(get, put), skip), quit)
  Console.print("{model.tree()}")
  // true
  Console.print("{model.accepts(session("hello get quit"), verb_of)}")
  // deviates at position 3, which allows ["get"]
  Console.print("{model.check(session("hello get put quit"), verb_of)}")
}
```

demo/main.stet maps a hospital's patient pathways, and follows a patient as the events come in.

| Call | What it gives |
|-|-|
| `discover(traces, label_of)` | A `Model`. A label is any ordered value but a float, such as a Text, an Int or a tuple. For a variant, return its `name` as a Text. |
| `model.tree()` | A `Tree` to match on. `"{tree}"` prints it on one line, and `tree.outline()` on several. |
| `model.activities()` | The labels that the traces had, in order. |
| `model.accepts(trace, label_of)` | Whether the trace is a complete run. |
| `model.check(trace, label_of)` | `:fits`, `:unfinished` with a shortest way to finish, or `:deviates` with the first wrong event's position and what was expected there. |
| `model.start()` | A `Run`, with `step(activity)`, `next_activities()`, `can_finish()` and `completion()`. |

| A tree | What it does |
|-|-|
| `:activity(label)`, `:skip` | That activity, or nothing |
| `:sequence(children)` | Each child in turn |
| `:choice(children)` | Exactly one child |
| `:concurrent(children)` | All the children, interleaved in any way |
| `:loop(body, way_back)` | The body, and then any number of times the way back and the body again |

## How it mines
It looks at which activities directly follow which, splits them into a choice, a sequence, concurrent
branches or a loop, and mines each part in the same way. If no split fits, it tries a loop with a
silent way back, or running one activity beside the rest. Last comes the permissive loop, which
allows the remaining activities in any order.

The model often allows runs that nobody recorded. A trace that was seen once counts as much as any
other, so noise can make the model very loose. Filter out the traces that you don't believe first.

A million events of 30 activities take about 0.3 s to mine and 0.5 s to replay. Both slow down as
the tree gets larger and deeper: 2.5 million events of 600 activities take about 5 s and 10 s.
bench/main.stet has these logs.

## What's proved
- The model replays every trace that it was given, including empty ones.
- It can't deadlock. After any steps that a `Run` took, its `completion()` makes a trace that the
  model accepts.
- Shuffling or repeating the traces gives the same model.
- Replay is exact. `accepts`, `:fits` and a `Run` agree with the definition of the four operators in
  src/process.stet, and `next_activities()` has just the activities that `step` would take.
- The ending that `:unfinished` gives does finish the trace, and nothing can finish a trace that
  `:deviates`.

The proofs are checked for Text labels (proved.stet), and are about calls that return.

## What's only tested
- That calls do return, with no panic, and how long they take.
- That `tree()` means the same as the model that replay uses, which has numbers for its labels and two
  children for each operator. Tests compare replay with a plain listing of the tree's runs.
- That each activity is in the tree exactly once, and how the tree prints.
- That a completion is a shortest one, and that a deviation has the first wrong event and the right
  expected activities.
- That the tree is a good one. Random trees are rediscovered from their runs, and small logs are
  compared with the trees that they should give.
