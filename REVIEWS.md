# Reviews

## 2027-01-06, at f020c0d
One bug, of speed. No wrong verdict, lost trace or panic was seen.

### Bug: checking 20,000 events against their own model takes minutes
The input is a few long sessions over many pages, of which some are popular and most are rare. Build
this with `stet build`, from a subfolder:

```stet
import discovery { discover }
import random

fn itself(page: Int) -> Int { page }

fn main() {
  (pages, events, seed) = (2000, 1000, u64(5))
  var rng = random.new(seed)
  log = List.filled_by(20, _ => {
    List.filled_by(events, _ => F64(pages).pow(rng.float()).to_int_clamped(1, pages))
  })

  start = Clock.monotonic()
  model = discover(log, itself)
  mined = Clock.monotonic()
  fitting = model.summarize(log, itself).fitting
  Console.print("mined in {mined - start}, and {fitting} fit in {Clock.monotonic() - mined}")
}
```

**The right answer** is that all 20 fit, in seconds. Checking traces is what a model is for, and
README.md has 2.5 million events of 600 activities replayed in 4 s. It says that a deeper tree slows
both mining and replay, but in none of its figures is replay the slower.

**The program** says that all 20 fit, after this long:

| `pages`, `events`, `seed` | Events in all | Activities | `discover` | `summarize` |
|-|-|-|-|-|
| 1000, 500, 3, with 10 traces | 5,000 | 770 | 0.2 s | 8 s |
| 2000, 1000, 5 | 20,000 | 1,810 | 1.4 s | 107 s |
| 5000, 2000, 1 | 40,000 | 4,180 | 3.3 s | 131 s |
| 5000, 2000, 2 | 40,000 | 4,175 | 5.0 s | 816 s |

- Other runs shared the machine. Alone, the program above mined in 0.9 s and summed up in 71 s.
- It isn't one unlucky seed: with 5000 and 2000, each of seeds 1 to 6 ran for over a minute.
- For the second row, `accepts` on each trace takes 104 s in all, and `check` on the first takes 5 s.
- Ordinary text does it too. With each line of src/*.stet and of Stet's guide to libraries as a trace
  of words, 26,000 events took 6 s to mine and 56 s to sum up.
- README.md says that the worst state that a search found for a run was 41 times the size of its
  model. Counted as src/stepping.tests does, the first three rows reach 550, 1,039 and 1,217 times.

### For the owner to decide
README.md or NOTES.md allows each of these, but they could hurt a user.
- **A rework loop around concurrent work comes back too loose, even from a full log.** Take all 39
  runs of up to three rounds of `loop(concurrent(test, sequence(build, ship)), redo)`. The tree is
  `concurrent(loop(sequence(build, ship), redo), loop(test, skip))`. So a round with no test, as in
  `build test ship redo build ship`, fits, though every recorded round had one.
- **A withdrawal doesn't say what else it took.** Withdrawing ward from
  `choice(sequence(admit, ward, release), discharge)` succeeds, and from then on every admission
  deviates. The caller only learns that by comparing `activities()`. This and the refusal of a
  required activity are the open questions in NOTES.md.
- **Names can change verdicts on a small log.** With a letter for each event, `cbac` and `a` give
  `concurrent(choice(loop(c, b), skip), a)`. Swap the names a and c, and the tree is
  `concurrent(sequence(choice(b, skip), c), choice(loop(a, skip), skip))`. Renaming changed the tree
  for 255 of 20,000 tiny random logs, and for none of 3,000 ample ones.
- **A case in which nothing happened can fit,** though the log had none: `a`, `b` and `ab` accept it.
- **One slip with common habits stays in.** Among 100 stays with a ct or an xray, before or after
  bloods, one `ct bloods xray` isn't set aside at level 5, and the model then allows both scans.

### What was tried
- 30,000 logs of up to 14 activities, random or played from random trees, against a separate model:
  replay, tidiness, withdrawing every activity in turn, refusals, and what a noise level sets aside.
- 3,000 known trees of up to 7 activities, rediscovered from ample logs under two sets of names.
- Empty, reserved, non-ASCII and control-character labels; tuples, lists, Bools and the extreme Ints;
  empty logs; the edges of the noise level; and README.md's three examples.
- Times on uniform, skewed, state-machine and text logs of up to 5,000 activities, and long runs of
  the models from 1,500 seeds for loop-heavy trees of up to 50 activities.
- Not tried: a JavaScript build, and trees deep enough to use up the stack.

## 2027-01-06, again, at bacd4d0
This looked where the review above didn't. One new bug, in where an activity is placed. The slow
replay above is still open.

### Bug: a name decides whether an activity stays in its branch
Take every interleaving of one trace from each of these groups, as `every_mix` in
tests/branches.tests does. Leave out those in which reply comes straight after save. That gives 88
traces.
- `edit edit`, `edit preview save`, `edit save preview edit`, `edit save edit`
- `ask`, `ask reply ask`

**The right answer** has preview in one branch with edit and save, whatever ask is called, by rule 6
of NOTES.md. No branch qualifies for both save and reply, so README.md places each by itself: save
with edit, and reply with ask. NOTES.md says that activities that were put together count as one
branch for the others. The branch of edit and save has always begun before preview, and always goes
on after it, which isn't so of ask's branch. The log shows the overlap, since preview is seen just
before and just after each of the other four.

**The program** parts preview from that branch:

```text
concurrent(loop(ask, reply), choice(preview, skip), loop(sequence(edit, choice(save, skip)), skip))
```

Rename ask to query, and it stays there:

```text
concurrent(loop(concurrent(choice(concurrent(choice(preview, skip), save), skip), loop(edit, skip)), skip), loop(query, reply))
```

- Verdicts change too. `edit ask preview` fits, though no recorded trace ends in preview or has it
  without save. `edit query preview` is unfinished, and could end with save.
- With all 101 interleavings, both names give the second shape.
- A small log can lack such a step by chance. Of 500 random logs of 30 interleavings, 66 had save and
  reply as the only pair that wasn't seen both ways round. The renaming changed the tree for 65 of
  those.

### For the owner to decide
README.md allows each of these, but they could hurt a user.
- **A fallback can part an activity from the branch that the traces show.** The log `ask reply` and
  `ask reply ask` gives `concurrent(loop(ask, skip), reply)`, so `reply ask` fits. Rule 6 as it's
  worded puts reply with ask. This isn't counted as a bug only because README.md gives that fallback,
  and the ticket that brought rule 6 said to leave the fallbacks alone.
- **One unseen step loses the order of two repeating pairs.** Take every interleaving of one or two
  `open close` with one or two `lock unlock`, less those in which unlock comes straight after close.
  The model of those 56 traces accepts `close` alone, and `lock close`.
- **Mining a log of parallel jobs can take minutes.** In each of 50 runs, 2,000 jobs finish in the
  order of their number plus a random delay below 100. Those 100,000 events took 88 s to mine, with
  the machine otherwise idle, and 4 s to replay. It's in line with README.md's 7 s for three
  shuffles, but README.md puts that cost down to depth, and this tree is only 20 levels deep. The
  model also lets 1,661 of the jobs come anywhere at all.
- **Cases that stop at every stage use up a Wasm build's stack.** The 800 prefixes of a plain sequence
  of 800 steps make `discover` panic there, and 600 work. As JavaScript, 800 work. README.md gives
  depths only for nested loops, and none for Wasm.

### What was tried
- JavaScript and Wasm builds against a native one, on 2,000 random logs with labels such as
  `__proto__`, digits, combining marks and emoji. Trees, verdicts, summaries, withdrawals and how many
  traces a noise level sets aside were all the same.
- Deep trees. Natively, 10,000 nested loops were mined, printed, outlined and summed up, and had an
  activity withdrawn. As JavaScript and as Wasm, 800 worked and 1,600 made `discover` panic, which is
  what README.md says for JavaScript.
- All 231 pairs of 21 small shapes, most of them loops, run side by side for 3,000 traces under two
  sets of names. Each branch came back just as it does alone.
- Random runs of up to 20,000 steps on 1,000 small noisy models, with a withdrawal tried first on
  half. None got stuck or took over 0.2 s.
- Times on 21 logs: prefixes, suffixes, windows, walks, rings, shuffles and interleaved workers.
- Not tried: using up the native stack, and hosts in languages other than JavaScript.
