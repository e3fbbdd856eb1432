// Reduces traces to their variants: each different list of activities, once and in order.

pub fn variants_of<Event, Label: Ordered + Key + Copy + Owned>(
  traces: [List<Event>],
  label_of: fn(Event) -> Label,
) -> List<List<Label>> {
  claim every trace in traces { result.has(trace.map(label_of)) }
  claim every variant in result {
    any trace in traces { variant == trace.map(label_of) }
  }

  claim result.strictly_sorted((a, b) => a < b)

  var variants = Set<List<Label>>()
  for trace in traces { variants.add(trace.map(label_of)) }
  in_order(variants)
}

fn in_order<T: Ordered + Key + Copy + Owned>(items: Set<T>) -> List<T> {
  claim every item in items { result.has(item) }
  claim every item in result { items.has(item) }
  claim result.strictly_sorted((a, b) => a < b)

  sorted = items.keys().sorted()
  prove every j in 0..sorted.size {
    every i in 0..j { sorted[i] != sorted[j] }
  }

  prove every j in 0..sorted.size {
    every i in 0..j { not sorted[j] < sorted[i] }
  }

  sorted
}
