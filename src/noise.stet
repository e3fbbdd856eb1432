// Sets aside the traces with the rarest habits, as far as a noise level allows.

import ./grouped { Grouped }
import ./habits { Habit, count_in, has_habit, score_in }
import ./tally { Tally }

// The most that may be set aside, as a percentage of the traces.
pub type NoiseLevel = Int where 0 <= it <= 99

pub data BadNoiseLevel { level: Int }

// A trace that was set aside. Its score is the lowest count among its habits, and `habits` has each
// one with that count.
pub data SetAside<Label: Owned> { position: Int, score: Int, habits: List<Habit<Label>> }

// `kept` has each different trace that's left, and `set_aside` is in the log's order.
pub data Sifted<Label: Owned> { kept: List<List<Label>>, set_aside: List<SetAside<Label>> }

// Whether a trace is set aside: those that score no higher than it does are within the level.
pub spec fn is_noise<Label: Key + Owned>(log: [List<Label>], level: Int, trace: [Label]) -> Bool {
  log.count(other => score_in(log, other) <= score_in(log, trace)) * 100 <= level * log.size
}

// Whether it has the score of the trace at its position, and each habit with that count once.
pub spec fn SetAside.is_explained<Label: Key + Owned>(self, log: [List<Label>]) -> Bool {
  0 <= @position < log.size
    and @score == score_in(log, log[@position])
    and are_rarest(@habits, log, log[@position])
}

spec fn are_rarest<Label: Key + Owned>(
  habits: [Habit<Label>],
  log: [List<Label>],
  trace: [Label],
) -> Bool {
  habits.all_distinct(habit => habit) and every habit: Habit<Label> {
    habits.has(habit) == (has_habit(trace, habit) and count_in(log, habit) == score_in(log, trace))
  }
}

pub fn sift<Label: Key + Copy + Owned>(
  grouped: Grouped<Label>,
  level: NoiseLevel,
) -> Sifted<Label> {
  spec log = grouped.log()

  claim result.set_aside.size * 100 <= level * log.size
  claim result.set_aside.strictly_sorted((a, b) => a.position < b.position)
  claim every trace in result.set_aside { trace.is_explained(log) }
  claim every position, trace in log {
    is_noise(log, level, trace) == any gone in result.set_aside { gone.position == position }
  }

  claim every trace: List<Label> {
    result.kept.has(trace) == (log.has(trace) and not is_noise(log, level, trace))
  }

  tally = Tally.of(grouped)
  scores = grouped.variants.map(trace => tally.score(trace))
  in_log_order = grouped.variant_of.map(variant => scores[variant])
  cutoff = lowest_kept(in_log_order, level)
  prove every variant, trace in grouped.variants { scores[variant] == score_in(log, trace) }
  prove every trace in grouped.variants { log.has(trace) }
  proof noise_is_below(log, level, in_log_order, cutoff)

  var kept = List<List<Label>>(), reasons = Map<Int, List<Habit<Label>>>()
  for variant, trace in grouped.variants {
    invariant every other: List<Label> {
      kept.has(other)
        == any done in 0..variant { grouped.variants[done] == other and scores[done] >= cutoff }
    }

    invariant every done: Int {
      reasons.has(done) == (0 <= done < variant and scores[done] < cutoff)
    }

    invariant every done, habits in reasons {
      0 <= done < variant and are_rarest(habits, log, grouped.variants[done])
    }

    if scores[variant] < cutoff {
      reasons[variant] = tally.rare_habits(trace, scores[variant])
    } else {
      kept.push(trace)
    }
  }

  var set_aside = List<SetAside<Label>>()
  for position, variant in grouped.variant_of {
    invariant set_aside.size == grouped.variant_of[..position].count(own => scores[own] < cutoff)
    invariant set_aside.strictly_sorted((a, b) => a.position < b.position)
    invariant every gone in set_aside { gone.position < position and gone.is_explained(log) }
    invariant every done in 0..position {
      (scores[grouped.variant_of[done]] < cutoff) == any gone in set_aside { gone.position == done }
    }

    if reasons.get(variant) is some(habits) {
      set_aside.push(SetAside { position, score: scores[variant], habits })
    }
  }

  Sifted { kept, set_aside }
}

spec fn is_cutoff(scores: [Int], level: Int, cutoff: Int) -> Bool {
  (scores.size == 0 or scores.has(cutoff)) and every limit in scores {
    (limit < cutoff) == (scores.count(score => score <= limit) * 100 <= level * scores.size)
  }
}

proof fn noise_is_below<Label: Key + Owned>(
  log: [List<Label>],
  level: Int,
  scores: [Int],
  cutoff: Int,
) {
  require scores.size == log.size, is_cutoff(scores, level, cutoff)
  require every position, trace in log { scores[position] == score_in(log, trace) }
  claim log.size == 0 or cutoff <= log.size
  claim every trace in log {
    is_noise(log, level, trace) == (score_in(log, trace) < cutoff)
  }
}

// The first score that would take the total over the level. Every lower one is set aside.
fn lowest_kept(scores: [Int], level: NoiseLevel) -> Int {
  claim is_cutoff(scores, level, result)
  claim scores.count(score => score < result) * 100 <= level * scores.size

  if scores.is_empty() { return 0 }
  var sorted = copy scores
  sorted.sort_by_int(score => score)
  sorted[scores.size * level / 100]
}

pub BadNoiseLevel is Shown {
  fn text(self) -> LogLine {
    "a noise level is a percentage from 0 to 99, and {@level} isn't one"
  }
}

// Prints as in `trace 19 has score 1, for never treat, the step from triage to the end`.
pub SetAside<Label: Owned + Shown> is Shown {
  fn text(self) -> Text {
    "trace {@position} has score {@score}, for {@habits.map(habit => "{habit}").join(", ")}"
  }
}
