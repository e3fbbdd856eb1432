// Looks in a directly-follows graph for the mark of an operator.

import ./follows { Follows }
import ./process { Operator }
import ./sequence_cut

// An operator, and the activities of each of its operands.
pub data Cut { operator: Operator, parts: List<List<Int>> } where parts.size >= 2

pub fn find(follows: Follows) -> Cut? {
  cut_of(follows, :choice, alternatives(follows))
    else cut_of(follows, :sequence, sequence_cut.stages(follows))
}

fn cut_of(follows: Follows, operator: Operator, groups: [List<Int>]) -> Cut? {
  if groups.size < 2 { return none }
  Cut { operator, parts: groups.map(nodes => follows.activities_at(nodes)) }
}

// No edge joins two alternatives of a choice.
fn alternatives(follows: Follows) -> List<List<Int>> {
  follows.graph().connected_components().to_lists()
}
