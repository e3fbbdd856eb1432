// Counts the habits of a log, and scores its traces by them. The work for a trace follows its own
// length, and not the number of activities in the log.

import ./habits { Habit, shown_by }

// `counts` has the habits that some trace shows. `absences` has each activity with the count of
// never having it, from the lowest count to the highest.
pub type Tally<Label: Key + Owned> { counts: Map<Habit<Label>, Int>, absences: List<(Label, Int)> }

// `copies` has each different trace, and how many times it's in the log.
pub fn Tally.of<Label: Key + Copy + Owned>(copies: Map<List<Label>, Int>) -> Tally<Label> {
  var counts = Map<Habit<Label>, Int>(), present = Map<Label, Int>(), total = 0
  for trace, number in copies {
    total += number
    for habit in shown_by(trace) {
      counts.get_or_insert(habit, 0) += number
      if habit is :once(activity) | :repeated(activity) {
        present.get_or_insert(activity, 0) += number
      }
    }
  }

  var absences = present.map((activity, count) => (copy activity, total - count))
  absences.sort_by_int(absence => absence.1)
  Tally { counts, absences }
}

// The lowest count among the habits of one of the log's traces.
pub fn Tally.score<Label: Key + Copy + Owned>(self, trace: [Label]) -> Int {
  shown = shown_by(trace)
  var lowest = Int.max_value()
  for habit in shown { lowest = min(lowest, @counts[habit]) }

  // This only passes over activities that the trace has.
  for (activity, count) in @absences {
    if count >= lowest or is_absent(shown, activity) { return min(lowest, count) }
  }

  lowest
}

// The habits of one of the log's traces whose count is at most `limit`.
pub fn Tally.rare_habits<Label: Key + Copy + Owned>(
  self,
  trace: [Label],
  limit: Int,
) -> List<Habit<Label>> {
  shown = shown_by(trace)
  var rare = shown.keys().filter(habit => @counts[habit] <= limit)
  for (activity, count) in @absences {
    if count > limit { break }
    if is_absent(shown, activity) { rare.push(:absent(activity)) }
  }

  rare
}

fn is_absent<Label: Key + Copy + Owned>(shown: Set<Habit<Label>>, activity: Label) -> Bool {
  not shown.has(:once(activity)) and not shown.has(:repeated(activity))
}
