// Searches for a way to meet a budget that loses no parallelism. Merging a pair of locks at a time
// can miss one, since a merge that's free may rule out two others. This is graph coloring, so the
// search backtracks, and has a limit on its work.
part proofs/lossless

import bitset { BitSet }
import ./conflicts { Graph }
import ./groups { Best, Groups, are_started, lock_in, needs_lock }
import ./kept { extends, keeps }

pub type Answer = found(Groups) | impossible | cut_short

// About a third of a second. It also keeps the recursion to some 5,000 levels.
pub const max_work = 25_000_000

spec fn is_user(graph: Graph, variable: Int, routine: Int) -> Bool {
  0 <= variable < graph.needs.size
    and any need in graph.needs[variable] { need.use.routine == routine }
}

spec fn is_bystander(graph: Graph, variable: Int, routine: Int) -> Bool {
  0 <= variable < graph.needs.size and any need in graph.needs[variable] {
    need.use.mode == :write
      and need.use.routine < graph.independent.size
      and graph.independent[need.use.routine].has(routine)
  }
}

// If these two variables shared a lock, a writer of the first would hold up a user of the second
// for no reason.
pub spec fn holds_up(graph: Graph, first: Int, second: Int) -> Bool {
  first != second and any routine: Int {
    is_bystander(graph, first, routine) and is_user(graph, second, routine)
  }
}

pub spec fn are_lossless(graph: Graph, groups: [List<Size>]) -> Bool {
  every group in groups {
    every first in group {
      every second in group { not holds_up(graph, first, second) }
    }
  }
}

// Each variable that needs a lock has one within the budget, and shares it for free.
pub spec fn is_solution(graph: Graph, lock_of: [Size?], budget: Int) -> Bool {
  lock_of.size == graph.needs.size
    and (every variable, needs in graph.needs {
      needs.is_empty() or (lock_of[variable] is some(lock) and lock < budget)
    })
    and every first in 0..lock_of.size {
      every second in 0..lock_of.size {
        if holds_up(graph, first, second) { lock_of[first] != lock_of[second] }
      }
    }
}

pub spec fn has_no_solution(graph: Graph, kept: [List<Size>], budget: Int) -> Bool {
  every lock_of: List<Size?> {
    not (is_solution(graph, lock_of, budget) and keeps(lock_of, kept))
  }
}

// What a search needs of its graph and of the kept locks, which `Graph.beyond` makes free.
pub spec fn is_searchable(graph: Graph, kept: [List<Size>]) -> Bool {
  is_each_free_alone(graph) and are_started(graph.needs, kept) and are_lossless(graph, kept)
}

// The routines that take a lock, and those that its writers could safely overlap. The lock loses
// parallelism if a routine is in both.
data Footprint { users: BitSet = BitSet.new(), bystanders: BitSet = BitSet.new() }

fn Footprint.add(edit self, graph: Graph, variable: Size) {
  claim every routine: Int {
    @users.has(routine) == ((old @users).has(routine) or is_user(graph, variable, routine))
  }

  claim every routine: Int {
    @bystanders.has(routine)
      == ((old @bystanders).has(routine) or is_bystander(graph, variable, routine))
  }

  for need in graph.needs[variable] {
    @users.add(need.use.routine)
    if need.use.mode == :write { @bystanders.add_all(graph.independent[need.use.routine]) }
  }
}

fn Footprint.of(graph: Graph, group: [Size]) -> Footprint {
  claim every routine: Int {
    result.users.has(routine) == any variable in group { is_user(graph, variable, routine) }
  }

  claim every routine: Int {
    result.bystanders.has(routine)
      == any variable in group { is_bystander(graph, variable, routine) }
  }

  var footprint = Footprint {}
  for variable in group { footprint.add(graph, variable) }
  footprint
}

fn Footprint.clashes_with(self, other: Footprint) -> Bool {
  @bystanders.has_any(other.users) or other.bystanders.has_any(@users)
}

fn Footprint.key(self) -> (List<u64>, List<u64>) { (copy @users.key(), copy @bystanders.key()) }

pub fn loses_nothing(graph: Graph, groups: [List<Size>]) -> Bool {
  claim if result { are_lossless(graph, groups) }

  for group in groups {
    footprint = Footprint.of(graph, group)
    if footprint.bystanders.has_any(footprint.users) { return false }
  }

  true
}

// Tells which variables can share a lock for free.
type Rivalry { graph: read Graph, footprints: List<Footprint> }
  claim @footprints.size == @graph.needs.size
  claim every variable, footprint in @footprints {
    every routine: Int {
      footprint.users.has(routine) == is_user(@graph, variable, routine)
        and footprint.bystanders.has(routine) == is_bystander(@graph, variable, routine)
    }
  }

fn Rivalry.new(graph: Graph) -> Rivalry {
  claim identical(result.graph, graph)

  var footprints = List<Footprint>()
  for variable in 0..graph.needs.size { footprints.push(Footprint.of(graph, [variable])) }
  Rivalry { graph, footprints }
}

// Returns the variables that can't share a lock with this one for free.
fn Rivalry.rivals_of(self, variable: Size) -> BitSet {
  claim every other: Int {
    result.has(other) == (holds_up(@graph, variable, other) or holds_up(@graph, other, variable))
  }

  own = @footprints[variable]
  var rivals = BitSet.new()
  for at, other in @footprints {
    invariant every done: Int {
      rivals.has(done)
        == (done < at and (holds_up(@graph, variable, done) or holds_up(@graph, done, variable)))
    }

    if own.clashes_with(other) and at != variable { rivals.add(at) }
  }

  rivals
}

// Chooses the variable to place next. That decides how soon the search ends, but not its answer.
type Ranking {
  barred: List<BitSet>,  // for each lock, the variables that can't join it
  scores: List<Int>,     // for each variable
}

// Being barred from a lock counts for more than any number of bystanders, which only break ties.
const barred_score = 1 << 32

// The first `kept_count` variables have each been placed in a lock of its own.
fn Ranking.new(footprints: [Footprint], kept_count: Size) -> Ranking {
  scores = footprints.map(footprint => Int(footprint.bystanders.count()))
  var ranking = Ranking { barred: List.filled(footprints.size, BitSet.new()), scores }
  for lock in 0..kept_count {
    var rivals = BitSet.new()
    for at in kept_count..footprints.size {
      if footprints[lock].clashes_with(footprints[at]) { rivals.add(at) }
    }

    _ = ranking.bar(lock, rivals)
  }

  ranking
}

// Bars these variables from a lock, and returns those that weren't barred already.
fn Ranking.bar(edit self, lock: Size, take variables: BitSet) -> BitSet {
  variables.remove_all(@barred[lock])
  @barred[lock].add_all(variables)
  for variable in variables.iter() { @scores[variable] += barred_score }
  variables
}

fn Ranking.unbar(edit self, lock: Size, variables: BitSet) {
  @barred[lock].remove_all(variables)
  for variable in variables.iter() { @scores[variable] -= barred_score }
}

type Search {
  work_left: Int,
  ranking: Ranking,
  waiting: BitSet,  // the variables that need a lock, and aren't in a group yet
  groups: Groups,
}

// No variable loses anything by having a lock to itself.
pub spec fn is_each_free_alone(graph: Graph) -> Bool {
  every variable in 0..graph.needs.size {
    every routine: Int {
      not (is_bystander(graph, variable, routine) and is_user(graph, variable, routine))
    }
  }
}

spec fn are_alike(graph: Graph, first: Int, second: Int) -> Bool {
  every routine: Int {
    is_user(graph, first, routine) == is_user(graph, second, routine)
      and is_bystander(graph, first, routine) == is_bystander(graph, second, routine)
  }
}

// Sorts the variables that need a lock, and have no kept one, into kinds by their footprints.
fn kinds_of(graph: Graph, kept: [List<Size>]) -> Groups {
  claim are_started(graph.needs, result)
  claim every kind in result {
    every variable in kind { are_alike(graph, variable, kind[0]) }
  }

  rivalry = Rivalry.new(graph)
  fixed = Set.of(kept.flatten())
  var kinds = Map<(List<u64>, List<u64>), List<Size>>()
  for variable, footprint in rivalry.footprints {
    invariant every key, kind in kinds {
      kind.size > 0 and every member in kind {
        needs_lock(graph.needs, member) and rivalry.footprints[member].key() == key
      }
    }

    if not graph.needs[variable].is_empty() and not fixed.has(variable) {
      kinds.get_or_insert(footprint.key(), []).push(variable)
    }
  }

  prove every _, kind in kinds {
    every variable in kind { are_alike(graph, variable, kind[0]) }
  } by {
    one_key_is_one_set(rivalry.footprints[variable].users, rivalry.footprints[kind[0]].users)
    one_key_is_one_set(
      rivalry.footprints[variable].bystanders,
      rivalry.footprints[kind[0]].bystanders,
    )
  }

  kinds.values()
}

// Variables of one kind can go wherever the first of them does, so only that one is searched for.
// Each kept lock comes ahead of those, as one variable that has all of its needs.
type Kinds { graph: read Graph, kept: Groups, members: Groups, firsts: Graph }
  claim is_searchable(@graph, @kept) and stands_for(@firsts, @graph, @kept, @members)

fn Kinds.new(graph: Graph, kept: [List<Size>]) -> Kinds {
  proved require is_searchable(graph, kept)
  claim identical(result.graph, graph) and result.kept == kept

  kinds = kinds_of(graph, kept)
  needs = kept.map(group => graph.needs_of(group)) + kinds.map(kind => copy graph.needs[kind[0]])
  Kinds { graph, kept: copy kept, members: kept + kinds, firsts: Graph { ..graph, needs } }
}

fn Kinds.find(self, budget: Int, edit work_left: Int) -> Answer {
  require budget >= @kept.size
  claim if result is :found(groups) {
    groups.size <= budget and are_lossless(@graph, groups) and extends(groups, @kept)
  }

  claim if result is :impossible { has_no_solution(@graph, @kept, budget) }

  placed = List.filled_by(@kept.size, at => List<Size>.filled(1, at))
  prove every at in 0..@kept.size { needs_lock(@firsts.needs, at) } by {
    prove is_user(@graph, @kept[at][0], @graph.needs[@kept[at][0]][0].use.routine)
  }

  match place_all(@firsts, placed, budget, edit work_left) {
    :found(groups) => :found(groups.map(group => group.flat_map(kind => copy @members[kind])))
    :impossible => {
      prove every lock_of: List<Size?> {
        not (is_solution(@graph, lock_of, budget) and keeps(lock_of, @kept))
      } by {
        if is_solution(@graph, lock_of, budget) and keeps(lock_of, @kept) {
          firsts_keep_a_solution(@firsts, @graph, @kept, @members, lock_of, budget)
        }
      }

      :impossible
    }
    :cut_short => :cut_short
  }
}

pub fn find(
  graph: Graph,
  budget: Int,
  take work: Int = max_work,
  kept: [List<Size>] = [],
) -> Answer {
  require budget >= kept.size
  proved require is_searchable(graph, kept)
  claim if result is :found(groups) {
    groups.size <= budget and are_lossless(graph, groups) and extends(groups, kept)
  }

  claim if result is :impossible { has_no_solution(graph, kept, budget) }

  Kinds.new(graph, kept).find(budget, edit work)
}

// The searches for the fewest locks share three times the work of one, which is under a second and
// some 8,500 levels. Comparing two variables scans sets of routines, and each 640 routines can add
// as much time again, so a design that has many gets fewer comparisons.
fn work_for_fewest(work: Int, routine_count: Size) -> Int { 3 * work * 640 / (640 + routine_count) }

// Starts from groups that lose nothing, and asks for one lock fewer until that can't be done. If
// it's settled, any fewer groups would lose something.
pub fn find_fewest(
  graph: Graph,
  take known: Groups,
  work: Int = max_work,
  kept: [List<Size>] = [],
) -> Best {
  proved require is_searchable(graph, kept) and are_lossless(graph, known) and extends(known, kept)
  claim result.groups.size <= known.size and are_lossless(graph, result.groups)
  claim extends(result.groups, kept)
  claim if result.is_settled and result.groups.size > kept.size {
    has_no_solution(graph, kept, result.groups.size - 1)
  }

  kinds = Kinds.new(graph, kept)
  var groups = known, work_left = work_for_fewest(work, graph.independent.size)
  while groups.size > kept.size {
    match kinds.find(groups.size - 1, edit work_left) {
      :found(fewer) => groups = fewer
      :impossible => break
      :cut_short => return Best { groups, is_settled: false }
    }
  }

  Best { groups, is_settled: true }
}

// A unit of work is comparing one variable with another. `placed` has each of the first variables
// in a group of its own.
fn place_all(graph: Graph, placed: Groups, budget: Int, edit work_left: Int) -> Answer {
  require budget >= placed.size
  proved require are_started(graph.needs, placed) and are_lossless(graph, placed)
  claim if result is :found(groups) {
    groups.size <= budget and are_lossless(graph, groups) and extends(groups, placed)
  }

  claim if result is :impossible { has_no_solution(graph, placed, budget) }

  var waiting = BitSet.new()
  for variable in placed.size..graph.needs.size {
    if not graph.needs[variable].is_empty() { waiting.add(variable) }
  }

  ranking_work = placed.size * waiting.count()
  if work_left < ranking_work { return :cut_short }
  work_left -= ranking_work

  rivalry = Rivalry.new(graph)
  ranking = Ranking.new(rivalry.footprints, placed.size)
  var search = Search { work_left, ranking, waiting, groups: placed }
  answer = search.place_rest(rivalry, budget)
  work_left = search.work_left
  answer
}

spec fn lock_of_group(lock_of: [Size?], group: [Size]) -> Int {
  if group.size == 0 { -1 } else { lock_in(lock_of, group[0]) }
}

// A solution puts these variables together just as the groups do, though it may number its locks
// differently.
spec fn agrees(lock_of: [Size?], groups: [List<Size>]) -> Bool {
  (every group in groups {
    every variable in group { lock_in(lock_of, variable) == lock_of_group(lock_of, group) }
  })
    and every j in 0..groups.size {
      every i in 0..j {
        lock_of_group(lock_of, groups[i]) != lock_of_group(lock_of, groups[j])
      }
    }
}

spec fn completes(graph: Graph, lock_of: [Size?], budget: Int, groups: [List<Size>]) -> Bool {
  is_solution(graph, lock_of, budget) and agrees(lock_of, groups)
}

// A solution that gives a variable a lock that no group has must have had one to spare.
proof fn has_room(
  graph: Graph,
  lock_of: [Size?],
  budget: Int,
  groups: [List<Size>],
  variable: Int,
) {
  require completes(graph, lock_of, budget, groups), are_started(graph.needs, groups)
  require needs_lock(graph.needs, variable)
  require every group in groups { lock_of_group(lock_of, group) != lock_in(lock_of, variable) }
  claim groups.size < budget

  locks = groups.map(group => lock_of_group(lock_of, group)) + [lock_in(lock_of, variable)]
  pigeonhole_in_range(locks, lock => lock, 0, budget)
}

// Tries the hardest variable in each group that it can join, and then in a new one.
fn Search.place_rest(edit self, rivalry: Rivalry, budget: Int) -> Answer {
  proved require @groups.size <= budget
  proved require are_started(rivalry.graph.needs, @groups) and are_lossless(rivalry.graph, @groups)
  proved require every variable: Int {
    if @waiting.has(variable) { needs_lock(rivalry.graph.needs, variable) }
  }

  claim if result is :found(groups) {
    groups.size <= budget and are_lossless(rivalry.graph, groups) and extends(groups, old @groups)
  }

  claim if result is :impossible {
    @groups == old @groups
      and (every variable: Int { @waiting.has(variable) == (old @waiting).has(variable) })
      and every lock_of: List<Size?> { not completes(rivalry.graph, lock_of, budget, old @groups) }
  }

  variable = @waiting.list().max_by(other => @ranking.scores[other]) else return :found(@groups)
  if @work_left < rivalry.footprints.size { return :cut_short }
  @work_left -= rivalry.footprints.size

  @waiting.remove(variable)
  rivals = rivalry.rivals_of(variable)
  for lock in 0..@groups.size {
    invariant @groups == old @groups
    invariant every other: Int {
      @waiting.has(other) == (other != variable and (old @waiting).has(other))
    }

    invariant every lock_of: List<Size?> {
      if completes(rivalry.graph, lock_of, budget, @groups) {
        every tried in 0..lock {
          lock_of_group(lock_of, @groups[tried]) != lock_in(lock_of, variable)
        }
      }
    }

    if @groups[lock].any(other => rivals.has(other)) { continue }
    @groups[lock].push(variable)
    barred = @ranking.bar(lock, rivals)
    answer = @place_rest(rivalry, budget)
    if answer is not :impossible { return answer }
    @ranking.unbar(lock, barred)
    _ = @groups[lock].pop()
  }

  prove every lock_of: List<Size?> {
    if completes(rivalry.graph, lock_of, budget, @groups) { @groups.size < budget }
  } by {
    has_room(rivalry.graph, lock_of, budget, @groups, variable)
  }

  if @groups.size < budget {
    lock = @groups.size
    @groups.push([variable])
    barred = @ranking.bar(lock, rivals)
    answer = @place_rest(rivalry, budget)
    if answer is not :impossible { return answer }
    @ranking.unbar(lock, barred)
    _ = @groups.pop()
  }

  @waiting.add(variable)
  :impossible
}
