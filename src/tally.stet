// Counts the habits of a log, and scores its traces by them. The work for a trace follows its own
// length, and not the number of activities in the log.

import ./grouped { Grouped }
import ./habits { Habit, count_in, has_habit, having, score_in, shown_by, times_in }
import ./steps { Step, step_to }

// `counts` has the habits that some trace shows. `absences` has each activity with the count of
// never having it, from the lowest count to the highest. `grouped` is only there for the claims.
pub type Tally<Label: Key + Owned> {
  pub readonly grouped: ProofOnly<Grouped<Label>>,
  counts: Map<Habit<Label>, Int>,
  absences: List<(Label, Int)>,
}
  claim every habit, count in @counts { count == count_in(@grouped.log(), habit) }
  claim are_absences(@absences, @grouped.log())

spec fn are_absences<Label: Key + Owned>(absences: [(Label, Int)], log: [List<Label>]) -> Bool {
  absences.sorted((a, b) => a.1 < b.1)
    and absences.all_distinct(absence => absence.0)
    and (every absence in absences { absence.1 == count_in(log, :absent(absence.0)) })
    and every activity: Label {
      count_in(log, :absent(activity)) == log.size
        or any absence in absences { absence.0 == activity }
    }
}

spec fn are_counts<Label: Key + Owned>(counts: Map<Habit<Label>, Int>, log: [List<Label>]) -> Bool {
  (every habit, _ in counts { habit is not :absent(_) }) and every habit: Habit<Label> {
    habit is :absent(_) or (counts.get(habit) else 0) == count_in(log, habit)
  }
}

pub fn Tally.of<Label: Key + Copy + Owned>(grouped: Grouped<Label>) -> Tally<Label> {
  claim identical(result.grouped, grouped)

  counts = counts_of(grouped)
  Tally {
    grouped: proof_only(grouped),
    absences: absences_of(counts, grouped.variant_of.size),
    counts,
  }
}

fn counts_of<Label: Key + Copy + Owned>(grouped: Grouped<Label>) -> Map<Habit<Label>, Int> {
  claim are_counts(result, grouped.log())

  var counts = Map<Habit<Label>, Int>()
  for variant, trace in grouped.variants {
    invariant every habit: Habit<Label> {
      habit is :absent(_) or (counts.get(habit) else 0) == count_before(grouped, variant, habit)
    }

    add_each(edit counts, shown_by(trace), grouped.copies[variant])
  }

  counts
}

// A habit's count among the traces whose variant comes before `end`.
spec fn count_before<Label: Key + Owned>(
  grouped: Grouped<Label>,
  end: Int,
  habit: Habit<Label>,
) -> Int {
  grouped.variant_of.count(variant => variant < end and has_habit(grouped.variants[variant], habit))
}

fn add_each<T: Key + Copy + Owned>(edit counts: Map<T, Int>, items: Set<T>, number: Int) {
  claim every item: T {
    counts.get(item)
      == if items.has(item) {
        ((old counts).get(item) else 0) + number
      } else {
        (old counts).get(item)
      }
  }

  for item in items { counts.get_or_insert(item, 0) += number }
}

fn absences_of<Label: Key + Copy + Owned>(
  counts: Map<Habit<Label>, Int>,
  total: Int,
) -> List<(Label, Int)> {
  claim result.sorted((a, b) => a.1 < b.1) and result.all_distinct(absence => absence.0)
  claim every absence in result {
    absence.1
      == total - (counts.get(:once(absence.0)) else 0) - (counts.get(:repeated(absence.0)) else 0)
  }

  claim every activity: Label {
    if counts.has(:once(activity)) or counts.has(:repeated(activity)) {
      any absence in result { absence.0 == activity }
    }
  }

  var lacking = Map<Label, Int>()
  for habit, count in counts {
    invariant every activity: Label {
      (once, repeated) = (Habit<Label>.once(activity), Habit<Label>.repeated(activity))
      has_once = counts.has(once) and not _rest.has(once)
      has_repeated = counts.has(repeated) and not _rest.has(repeated)
      lacking.has(activity) == (has_once or has_repeated)
        and (lacking.get(activity) else total)
          == total
            - (if has_once { counts[once] } else { 0 })
            - (if has_repeated { counts[repeated] } else { 0 })
    }

    if habit is :once(activity) | :repeated(activity) {
      lacking.get_or_insert(activity, total) -= count
    }
  }

  var absences = lacking.into_list()
  absences.sort_by_int(absence => absence.1)
  absences
}

// The lowest count among the habits of one of the log's traces.
pub fn Tally.score<Label: Key + Copy + Owned>(self, trace: [Label]) -> Int {
  claim result == score_in(@grouped.log(), trace)

  times = times_in(trace)
  var lowest = @lowest_step_count(trace)
  for activity, count in times {
    invariant any habit: Habit<Label> {
      has_habit(trace, habit) and lowest == count_in(@grouped.log(), habit)
    }

    invariant every habit: Habit<Label> {
      is_done =
        habit is :step(_) or (habit is :once(label) | :repeated(label) and not _rest.has(label))
      if has_habit(trace, habit) and is_done { lowest <= count_in(@grouped.log(), habit) }
    }

    lowest = min(lowest, @counts[having(activity, count)])
  }

  // This only passes over activities that the trace has.
  for at, (activity, count) in @absences {
    invariant every absence in @absences[..at] { not has_habit(trace, :absent(absence.0)) }

    if count >= lowest or not times.has(activity) { return min(lowest, count) }
  }

  lowest
}

// A step that's taken twice does no harm here, so this saves the time of making a set of them.
fn Tally.lowest_step_count<Label: Key + Copy + Owned>(self, trace: [Label]) -> Int {
  claim any step: Step<Label> {
    has_habit(trace, :step(step)) and result == count_in(@grouped.log(), :step(step))
  }

  claim every step: Step<Label> {
    if has_habit(trace, :step(step)) { result <= count_in(@grouped.log(), :step(step)) }
  }

  var lowest = @counts[:step(step_to(trace, trace.size))]
  for at in 0..trace.size {
    invariant every step: Step<Label> {
      is_done = any done in 0..=trace.size {
        (done < at or done == trace.size)
          and step.from == trace.get(done - 1)
          and step.to == trace.get(done)
      }

      if is_done { lowest <= count_in(@grouped.log(), :step(step)) }
    }

    lowest = min(lowest, @counts[:step(step_to(trace, at))])
  }

  lowest
}

// The habits of one of the log's traces whose count is at most `limit`.
pub fn Tally.rare_habits<Label: Key + Copy + Owned>(
  self,
  trace: [Label],
  limit: Int,
) -> List<Habit<Label>> {
  claim result.all_distinct(habit => habit)
  claim if limit < @grouped.log().size {
    every habit: Habit<Label> {
      result.has(habit) == (has_habit(trace, habit) and count_in(@grouped.log(), habit) <= limit)
    }
  }

  shown = shown_by(trace)
  var rare = shown.filter_map(habit => if @counts[habit] <= limit { copy habit } else { none })
  for at, (activity, count) in @absences {
    invariant rare.all_distinct(habit => habit)
    invariant every habit: Habit<Label> {
      rare.has(habit)
        == (has_habit(trace, habit)
          and count_in(@grouped.log(), habit) <= limit
          and if habit is :absent(label) {
            any absence in @absences[..at] { absence.0 == label }
          })
    }

    if count > limit { break }
    if is_absent(shown, activity) { rare.push(:absent(activity)) }
  }

  rare
}

fn is_absent<Label: Key + Copy + Owned>(shown: Set<Habit<Label>>, activity: Label) -> Bool {
  not shown.has(:once(activity)) and not shown.has(:repeated(activity))
}
