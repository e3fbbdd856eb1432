// Laws about several calls. This file is only here for its proofs, and users can't import it.
//
// Generic code is proved for the types that it's given, so these use a record for an event and text
// for its label.

import ./discovery { discover }
import ./src/variants { variants_of }

pub data Event { activity: Text, time: Int }

fn activity_of(event: Event) -> Text { event.activity }

// The model replays every supplied trace, including empty ones.
pub fn replays_every_trace(traces: [List<Event>]) -> Bool {
  claim result

  model = discover(traces, activity_of)
  traces.all(trace => model.accepts(trace, activity_of))
}

// Shuffling or repeating the traces gives the same model.
pub proof fn ignores_order_and_repeats(traces: [List<Event>], others: [List<Event>]) {
  require every trace in traces { others.has(trace) }
  require every trace in others { traces.has(trace) }
  claim identical(discover(traces, activity_of), discover(others, activity_of))

  same_members_sorted(
    variants_of(traces, activity_of),
    variants_of(others, activity_of),
    (a, b) => a < b,
  )
}
