// Follows one case through a model, an activity at a time.

import ./alphabet { Alphabet }
import ./mined { Mined }
import ./process { Process, optional_allows_empty }
import ./stepping

// A case that's under way. A copy goes on by itself, and costs little.
pub type Run<Label: Key + Owned> { alphabet: Frozen<Alphabet<Label>>, rest: Process }
  claim @alphabet.names_all(@rest)

// Whether a list of activities would take the run from where it is to a proper finish.
pub spec fn Run.allows(self, activities: [Label]) -> Bool {
  @rest.allows(@alphabet.numbered(activities))
}

pub fn start<Label: Key + Owned>(mined: Mined<Label>) -> Run<Label> {
  Run { alphabet: mined.alphabet, rest: mined.process }
}

// Takes a step, if the model allows that activity next. If not, it returns false and stays put.
pub fn Run.step(edit self, activity: Label) -> Bool {
  claim every activities: List<Label> {
    if activities.size > 0 and activities[0] == activity {
      (old self).allows(activities) == (result and @allows(activities[1..]))
    }
  }

  claim result or identical(self, old self)
  claim never panics except ["deep recursion", "deep values"]

  @rest = stepping.after(@rest, @alphabet.number_of(activity)) else return false
  true
}

// Whether the run could properly stop here. It may also be able to go on.
pub fn Run.can_finish(self) -> Bool {
  claim result == @allows([])

  proof optional_allows_empty(@rest)
  @rest.is_optional()
}

// The activities that `step` would take now, in order.
pub fn Run.next_activities<Label: Key + Copy + Owned>(self) -> List<Label> {
  claim every activity: Label {
    result.has(activity) == stepping.can_begin(@rest, @alphabet.number_of(activity))
  }

  claim every activities: List<Label> {
    if activities.size > 0 and @allows(activities) { result.has(activities[0]) }
  } by {
    stepping.begins_as_its_runs_do(@rest, @alphabet.numbered(activities))
  }

  claim never panics except ["deep recursion"]

  var numbers = List<Int>()
  stepping.add_first_activities(@rest, edit numbers)
  @alphabet.sort(edit numbers)
  numbers.dedup()
  prove every number: Int { numbers.has(number) == stepping.can_begin(@rest, number) }
  @alphabet.labels_of(numbers)
}

// Returns one of the shortest ways to finish the run. There always is one.
pub fn Run.completion<Label: Key + Copy + Owned>(self) -> List<Label> {
  claim @allows(result)
  claim every activities: List<Label> {
    if @allows(activities) { result.size <= activities.size }
  }

  claim never panics except ["deep recursion"]

  @alphabet.labels_of(@rest.shortest_run())
}
