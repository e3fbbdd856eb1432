// Finds a hospital's process in 5,000 stays, of which 100 have a slip.

import discovery { Tree, discover_usual }
import random { Rng }

import ./plain

type Activity =
  | register
  | triage
  | bloods
  | results
  | ct
  | xray
  | review
  | treat
  | admit
  | ward
  | release
  | discharge
  | bill

fn itself(activity: Int) -> Int { activity }

fn leaf(activity: Activity) -> Tree<Int> { :activity(Int(activity)) }

fn true_tree() -> Tree<Int> {
  :sequence([
    leaf(:register),
    leaf(:triage),
    :concurrent([
      :sequence([leaf(:bloods), leaf(:results)]),
      :choice([leaf(:ct), leaf(:xray), :skip]),
    ]),
    :loop(leaf(:review), leaf(:treat)),
    :choice([:sequence([leaf(:admit), leaf(:ward), leaf(:release)]), leaf(:discharge)]),
    :choice([leaf(:bill), :skip]),
  ])
}

// The choices are even, and the loop goes round again one time in three.
fn stay(edit rng: Rng) -> List<Int> {
  var events: List<Activity> = [:register, :triage, :bloods, :results]
  match rng.below(3) {
    0 => events.insert(2 + rng.below(3), :ct)
    1 => events.insert(2 + rng.below(3), :xray)
    else => {}
  }

  events.push(:review)
  while rng.below(3) == 0 { events.extend([:treat, :review]) }
  if rng.below(2) == 0 { events.extend([:admit, :ward, :release]) } else { events.push(:discharge) }
  if rng.below(2) == 0 { events.push(:bill) }
  events.map(activity => Int(activity))
}

// An event is dropped, two neighbors are swapped, the stay is cut short or an activity is inserted.
fn disturbed_stay(edit rng: Rng) -> List<Int> {
  var trace = stay(edit rng)
  match rng.below(4) {
    0 => _ = trace.remove(rng.below(trace.size))
    1 => {
      at = rng.below(trace.size - 1)
      trace.swap(at, at + 1)
    }
    2 => trace.truncate(rng.below(trace.size))
    else => trace.insert(rng.below(trace.size + 1), rng.below(Activity.all.size))
  }

  trace
}

test "at level 5, the model accepts 99% of fresh stays and refuses 95% of wrong ones" {
  var rng = random.new(u64(each(1..=5)))
  var log =
    List.filled_by(5000, at => if at < 100 { disturbed_stay(edit rng) } else { stay(edit rng) })
  rng.shuffle(edit log)
  model = discover_usual(log, itself, 5).model

  tree = true_tree()
  fresh = List.filled_by(1000, _ => stay(edit rng))
  expect fresh.all(trace => plain.is_run(tree, trace))
  expect fresh.count(trace => model.accepts(trace, itself)) * 100 >= 99 * fresh.size

  wrong = List
    .filled_by(1000, _ => disturbed_stay(edit rng))
    .filter(trace => not plain.is_run(tree, trace))
  expect wrong.size >= 500
  expect wrong.count(trace => not model.accepts(trace, itself)) * 100 >= 95 * wrong.size
}
