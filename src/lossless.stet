// Searches for a way to meet a budget that loses no parallelism. Merging a pair of locks at a time
// can miss one, since a merge that's free may rule out two others. This is graph coloring, so the
// search backtracks, and has a limit on its work.
import bitset { BitSet }
import ./conflicts { Graph, Need }

// Each group is the variables of one lock.
pub type Groups = List<List<Size>>

pub type Answer = found(Groups) | impossible | cut_short

// About a third of a second. It also keeps the recursion to some 5,000 levels.
pub const max_work = 25_000_000

// The routines that take a lock, and those that its writers could safely overlap. The lock loses
// parallelism if a routine is in both.
data Footprint { users: BitSet = BitSet.new(), bystanders: BitSet = BitSet.new() }

fn Footprint.add(edit self, graph: Graph, needs: [Need]) {
  for need in needs {
    @users.add(need.use.routine)
    if need.use.mode == :write { @bystanders.add_all(graph.independent[need.use.routine]) }
  }
}

fn Footprint.of(graph: Graph, group: [Size]) -> Footprint {
  var footprint = Footprint {}
  for variable in group { footprint.add(graph, graph.needs[variable]) }
  footprint
}

pub fn loses_nothing(graph: Graph, groups: [List<Size>]) -> Bool {
  groups.all(group => {
    footprint = Footprint.of(graph, group)
    not footprint.bystanders.has_any(footprint.users)
  })
}

// Returns the other variables that can't share a lock with this one for free.
fn rivals_of(footprints: [Footprint], variable: Size) -> BitSet {
  own = footprints[variable]
  var rivals = BitSet.new()
  for at, other in footprints {
    if own.bystanders.has_any(other.users) or other.bystanders.has_any(own.users) {
      if at != variable { rivals.add(at) }
    }
  }

  rivals
}

// Chooses the variable to place next. That decides how soon the search ends, but not its answer.
type Ranking {
  barred: List<BitSet>,  // for each lock, the variables that can't join it
  scores: List<Int>,     // for each variable
}

// Being barred from a lock counts for more than any number of bystanders, which only break ties.
const barred_score = 1 << 32

fn Ranking.new(footprints: [Footprint]) -> Ranking {
  // A variable that's just like an earlier one can always join it, so it goes last.
  var seen = Set<(List<u64>, List<u64>)>(), scores = List<Int>()
  for footprint in footprints {
    is_new = seen.put((copy footprint.users.key(), copy footprint.bystanders.key()))
    scores.push(if is_new { footprint.bystanders.count() } else { Int.min_value() })
  }

  Ranking { barred: List.filled(footprints.size, BitSet.new()), scores }
}

// Bars these variables from a lock, and returns those that weren't barred already.
fn Ranking.bar(edit self, lock: Size, take variables: BitSet) -> BitSet {
  variables.remove_all(@barred[lock])
  @barred[lock].add_all(variables)
  for variable in variables.iter() { @scores[variable] += barred_score }
  variables
}

fn Ranking.unbar(edit self, lock: Size, variables: BitSet) {
  @barred[lock].remove_all(variables)
  for variable in variables.iter() { @scores[variable] -= barred_score }
}

type Search {
  footprints: [Footprint],  // for each variable
  budget: Int,
  work_left: Int,
  ranking: Ranking,
  waiting: BitSet,  // the variables that need a lock, and aren't in a group yet
  groups: Groups = [],
}

// A unit of work is comparing one variable with another.
pub fn find(graph: Graph, budget: Int, work: Int = max_work) -> Answer {
  require budget >= 0
  claim if result is :found(groups) { groups.size <= budget }

  footprints = List.filled_by(graph.needs.size, variable => Footprint.of(graph, [variable]))
  var waiting = BitSet.new()
  for variable, needs in graph.needs {
    if not needs.is_empty() { waiting.add(variable) }
  }

  ranking = Ranking.new(footprints)
  var search = Search { footprints, budget, work_left: work, ranking, waiting }
  search.place_rest()
}

// Tries the hardest variable in each lock that it can join, and then in a new one.
fn Search.place_rest(edit self) -> Answer {
  proved require @groups.size <= @budget
  claim @budget == old @budget
  claim if result is :found(groups) { groups.size <= @budget }
  claim if result is :impossible { @groups.size == (old @groups).size }

  variable = @waiting.list().max_by(other => @ranking.scores[other]) else return :found(@groups)
  if @work_left < @footprints.size { return :cut_short }
  @work_left -= @footprints.size

  rivals = rivals_of(@footprints, variable)
  for lock in 0..min(@groups.size + 1, @budget) {
    is_new = lock == @groups.size
    if not is_new and @groups[lock].any(other => rivals.has(other)) { continue }

    if is_new { @groups.push([variable]) } else { @groups[lock].push(variable) }
    @waiting.remove(variable)
    barred = @ranking.bar(lock, rivals)
    answer = @place_rest()
    if answer is not :impossible { return answer }

    @ranking.unbar(lock, barred)
    @waiting.add(variable)
    if is_new { _ = @groups.pop() } else { _ = @groups[lock].pop() }
  }

  :impossible
}
