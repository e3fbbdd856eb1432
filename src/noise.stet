// Sets aside the traces with the rarest habits, as far as a noise level allows.

import ./grouped { Grouped }
import ./habits { Habit }
import ./tally { Tally }

// The most that may be set aside, as a percentage of the traces.
pub type NoiseLevel = Int where 0 <= it <= 99

pub data BadNoiseLevel { level: Int }

// A trace that was set aside. Its score is the lowest count among its habits, and `habits` has each
// one with that count.
pub data SetAside<Label: Owned> { position: Int, score: Int, habits: List<Habit<Label>> }

// `kept` has each different trace that's left, and `set_aside` is in the log's order.
pub data Sifted<Label: Owned> { kept: List<List<Label>>, set_aside: List<SetAside<Label>> }

pub fn sift<Label: Key + Copy + Owned>(
  grouped: Grouped<Label>,
  level: NoiseLevel,
) -> Sifted<Label> {
  tally = Tally.of(grouped)
  scores = grouped.variants.map(trace => tally.score(trace))
  cutoff = lowest_kept(grouped.variant_of.map(variant => scores[variant]), level)

  var kept = List<List<Label>>(), reasons = Map<Int, List<Habit<Label>>>()
  for variant, trace in grouped.variants {
    if scores[variant] < cutoff {
      reasons[variant] = tally.rare_habits(trace, scores[variant])
    } else {
      kept.push(trace)
    }
  }

  var set_aside = List<SetAside<Label>>()
  for position, variant in grouped.variant_of {
    if reasons.get(variant) is some(habits) {
      set_aside.push(SetAside { position, score: scores[variant], habits })
    }
  }

  Sifted { kept, set_aside }
}

// The first score that would take the total over the level. Every lower one is set aside.
fn lowest_kept(take scores: List<Int>, level: NoiseLevel) -> Int {
  if scores.is_empty() { return 0 }
  scores.sort_by_int(score => score)
  scores[scores.size * level / 100]
}

pub BadNoiseLevel is Shown {
  fn text(self) -> LogLine {
    "a noise level is a percentage from 0 to 99, and {@level} isn't one"
  }
}

// Prints as in `trace 19 has score 1, for never treat, the step from triage to the end`.
pub SetAside<Label: Owned + Shown> is Shown {
  fn text(self) -> Text {
    "trace {@position} has score {@score}, for {@habits.map(habit => "{habit}").join(", ")}"
  }
}
