// A plain reading of README.md's rules for loops around concurrent work. It tries every set of
// branches, with every way back.

import ./plain_cuts { ways_back }
import ./plain_facts { divisions, facts_of }

// Some branches that together split as a loop, with an activity of each in every round.
pub data Rework { branches: List<List<Int>>, way_back: List<Int> }

pub fn Rework.activities(self) -> List<Int> { @branches.join([]).sorted() }

pub fn reworks(traces: [List<Int>], branches: [List<Int>]) -> List<Rework> {
  var found = List<Rework>()
  for (chosen, _) in divisions(List.filled_by(branches.size, at => at)) {
    if chosen.size < 2 { continue }
    own = chosen.map(at => copy branches[at])
    activities = own.join([]).sorted()
    pieces = traces
      .map(trace => trace.filter(activity => activities.has(activity)))
      .filter(piece => not piece.is_empty())
    for way_back in ways_back(facts_of(pieces)) {
      rounds = pieces.flat_map(piece => rounds_of(piece, way_back))
      if rounds.all(round => own.all(branch => round.any(activity => branch.has(activity)))) {
        found.push(Rework { branches: own, way_back })
      }
    }
  }

  found
}

fn rounds_of(trace: [Int], way_back: [Int]) -> List<List<Int>> {
  var rounds: List<List<Int>> = [[]]
  for activity in trace {
    if way_back.has(activity) { rounds.push([]) } else { rounds[rounds.size - 1].push(activity) }
  }

  rounds.filter(round => not round.is_empty())
}

// README.md gives this limit: the miner can't try every set of branches.
pub fn is_tried(rework: Rework, all: [Rework], branch_count: Int) -> Bool {
  owner = rework.branches.first_where(branch => branch.has(rework.way_back[0]))
  rework.branches.size >= branch_count - 1 or rework.branches.all(branch => {
    all.any(pair => {
      pair.branches.size == 2
        and pair.branches.has(branch)
        and pair.branches.any(own => own == owner)
    })
  })
}

// A loop is taken if each of the others is apart from it or lies within it.
pub fn is_settled(rework: Rework, all: [Rework]) -> Bool {
  rivals = all.filter(other => other.branches.any(branch => rework.branches.has(branch)))
  rivals.all(other => {
    other.branches.all(branch => rework.branches.has(branch))
      and (other.branches != rework.branches
        or other.way_back.all(activity => rework.way_back.has(activity)))
  })
}
