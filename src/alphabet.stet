// Numbers a log's activities, so that mining and replay needn't copy or compare labels.

import ./process { Process }

// The number of a label that isn't in the alphabet. No process has such an activity.
const unknown = -1

pub type Alphabet<Label: Key + Owned> { pub readonly labels: List<Label>, numbers: Map<Label, Int> }
  claim every number, label in @labels { @numbers.get(label) == number }
  claim every label, number in @numbers { 0 <= number < @labels.size and @labels[number] == label }

Alphabet is Equal

// Numbers the traces' labels in their own order.
pub fn Alphabet.of<Label: Ordered + Key + Copy + Owned>(traces: [List<Label>]) -> Alphabet<Label> {
  claim every label: Label {
    result.labels.has(label) == any trace in traces { trace.has(label) }
  }

  var seen = Set<Label>()
  for at, trace in traces {
    invariant every label: Label {
      seen.has(label) == any done in traces[..at] { done.has(label) }
    }

    seen.extend(trace)
  }

  in_order = seen.keys().sorted()
  var labels = List<Label>(), numbers = Map<Label, Int>()
  for at, label in in_order {
    invariant labels == in_order[..at]

    numbers[label] = labels.size
    labels.push(label)
  }

  Alphabet { labels, numbers }
}

pub fn Alphabet.number_of(self, label: Label) -> Int {
  claim every number, own in @labels { (result == number) == (label == own) }

  @numbers.get(label) else unknown
}

pub spec fn Alphabet.numbered(self, trace: [Label]) -> [Int] {
  trace.map(label => @number_of(label))
}

pub fn Alphabet.numbers_of(self, trace: [Label]) -> List<Int> {
  claim result == @numbered(trace)

  trace.map(label => @number_of(label))
}

// Whether each of the process's activities has a label.
pub spec fn Alphabet.names_all(self, process: Process) -> Bool {
  every number: Int {
    if process.has(number) { 0 <= number < @labels.size }
  }
}

pub fn Alphabet.labels_of<Label: Key + Copy + Owned>(self, numbers: [Int]) -> List<Label> {
  claim @numbered(result) == numbers
  claim every label: Label { result.has(label) == numbers.has(@number_of(label)) }

  numbers.map(number => @labels[number])
}
