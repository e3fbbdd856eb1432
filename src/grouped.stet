// A log that holds each different trace once. Most logs repeat some traces many times, and each
// needs to be judged only once.

// `variant_of` says which variant is at each position, and `copies` how many positions each has.
pub type Grouped<Label: Key + Owned> {
  pub readonly variants: List<List<Label>>,
  pub readonly variant_of: List<Int>,
  pub readonly copies: List<Int>,
}
  claim every variant in @variant_of { 0 <= variant < @variants.size }
  claim @copies.size == @variants.size
  claim every variant, number in @copies { number > 0 and number == @variant_of.count_of(variant) }

pub spec fn Grouped.log(self) -> [List<Label>] { @variant_of.map(variant => @variants[variant]) }

pub fn Grouped.of<Label: Key + Copy + Owned, Event>(
  traces: [List<Event>],
  label_of: fn(Event) -> Label,
) -> Grouped<Label> {
  claim result.log() == traces.map(trace => trace.map(label_of))

  var seen = Map<List<Label>, Int>(), variant_of = List<Int>()
  for at, trace in traces {
    invariant variant_of.size == at
    invariant every done, variant in variant_of {
      0 <= variant < seen.size and seen.key_at(variant) == traces[done].map(label_of)
    }

    invariant every variant in 0..seen.size {
      seen.value_at(variant) > 0 and seen.value_at(variant) == variant_of.count_of(variant)
    }

    // A new variant gets the next number, which no position has yet.
    prove variant_of.count_of(seen.size) == 0
    variant = seen.position_or_insert(trace.map(label_of), 0)
    seen.value_at(variant) += 1
    variant_of.push(variant)
  }

  Grouped { variants: seen.keys(), variant_of, copies: seen.values() }
}
