// Numbers a log's activities, so that mining and replay needn't copy or compare labels.

import ./process { Process }

// The number of a label that isn't in the alphabet. No process has such an activity.
const unknown = -1

// `ranks` says where each label comes in the labels' own order.
pub type Alphabet<Label: Key + Owned> {
  pub readonly labels: List<Label>,
  numbers: Map<Label, Int>,
  ranks: List<Int>,
}
  claim @ranks.size == @labels.size
  claim every number, label in @labels { @numbers.get(label) == number }
  claim every label, number in @numbers { 0 <= number < @labels.size and @labels[number] == label }

Alphabet is Equal

// Numbers the traces' labels in their own order.
pub fn Alphabet.of<Label: Ordered + Key + Copy + Owned>(traces: [List<Label>]) -> Alphabet<Label> {
  claim every label: Label {
    result.labels.has(label) == any trace in traces { trace.has(label) }
  }

  var seen = Set<Label>()
  for at, trace in traces {
    invariant every label: Label {
      seen.has(label) == any done in traces[..at] { done.has(label) }
    }

    seen.extend(trace)
  }

  Alphabet.new(seen.keys().sorted(), List.filled_by(seen.size, rank => rank))
}

// Numbers the labels afresh, in the order in which their present numbers are given.
pub fn Alphabet.reordered<Label: Key + Copy + Owned>(self, order: Set<Int>) -> Alphabet<Label> {
  claim every label: Label { result.labels.has(label) == order.has(@number_of(label)) }

  Alphabet.new(@labels_of(order.keys()), order.keys().map(number => @ranks[number]))
}

fn Alphabet.new<Label: Key + Copy + Owned>(
  take labels: List<Label>,
  take ranks: List<Int>,
) -> Alphabet<Label> {
  require ranks.size == labels.size
  claim result.labels == old labels

  var numbers = Map<Label, Int>()
  for number, label in labels {
    if numbers.has(label) { panic("a label was given twice") }
    numbers[label] = number
  }

  Alphabet { labels, numbers, ranks }
}

pub fn Alphabet.has(self, label: Label) -> Bool { @numbers.has(label) }

pub fn Alphabet.number_of(self, label: Label) -> Int {
  claim every number, own in @labels { (result == number) == (label == own) }

  @numbers.get(label) else unknown
}

pub spec fn Alphabet.numbered(self, trace: [Label]) -> [Int] {
  trace.map(label => @number_of(label))
}

pub fn Alphabet.numbers_of(self, trace: [Label]) -> List<Int> {
  claim result == @numbered(trace)

  trace.map(label => @number_of(label))
}

// Whether each of the process's activities has a label.
pub spec fn Alphabet.names_all(self, process: Process) -> Bool {
  every number: Int {
    if process.has(number) { 0 <= number < @labels.size }
  }
}

// Whether the process has each label's number once, and no other.
pub spec fn Alphabet.is_used_once_by(self, process: Process) -> Bool {
  every number: Int { process.count_of(number) == Int(0 <= number < @labels.size) }
}

pub fn Alphabet.labels_of<Label: Key + Copy + Owned>(self, numbers: [Int]) -> List<Label> {
  claim @numbered(result) == numbers
  claim every label: Label { result.has(label) == numbers.has(@number_of(label)) }

  numbers.map(number => @labels[number])
}

// Sorts numbers into their labels' own order.
pub fn Alphabet.sort(self, edit numbers: [Int]) { numbers.sort_by_int(number => @ranks[number]) }
