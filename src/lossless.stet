// Searches for a way to meet a budget that loses no parallelism. Merging a pair of locks at a time
// can miss one, since a merge that's free may rule out two others. This is graph coloring, so the
// search backtracks, and has a limit on its work.
part proofs/lossless

import bitset { BitSet }
import ./groups { Best, Groups, are_started, lock_in, needs_lock }
import ./kept { extends, keeps }
import ./problem { Problem }

pub type Answer = found(Groups) | impossible | cut_short

// About a third of a second. It also keeps the recursion to some 5,000 levels.
pub const max_work = 25_000_000

spec fn is_user(problem: Problem, variable: Int, routine: Int) -> Bool {
  0 <= variable < problem.needs.size
    and any need in problem.needs[variable] { need.use.routine == routine }
}

spec fn is_bystander(problem: Problem, variable: Int, routine: Int) -> Bool {
  0 <= variable < problem.needs.size and any need in problem.needs[variable] {
    need.use.mode == :write
      and need.use.routine < problem.free.size
      and problem.free[need.use.routine].has(routine)
  }
}

// If these two variables shared a lock, a writer of the first would hold up a user of the second
// for no reason.
pub spec fn holds_up(problem: Problem, first: Int, second: Int) -> Bool {
  first != second and any routine: Int {
    is_bystander(problem, first, routine) and is_user(problem, second, routine)
  }
}

pub spec fn are_lossless(problem: Problem, groups: [List<Size>]) -> Bool {
  every group in groups {
    every first in group {
      every second in group { not holds_up(problem, first, second) }
    }
  }
}

// Each variable that needs a lock has one within the budget, and shares it for free.
pub spec fn is_solution(problem: Problem, lock_of: [Size?], budget: Int) -> Bool {
  lock_of.size == problem.needs.size
    and (every variable, needs in problem.needs {
      needs.is_empty() or (lock_of[variable] is some(lock) and lock < budget)
    })
    and every first in 0..lock_of.size {
      every second in 0..lock_of.size {
        if holds_up(problem, first, second) { lock_of[first] != lock_of[second] }
      }
    }
}

pub spec fn has_no_solution(problem: Problem, budget: Int) -> Bool {
  every lock_of: List<Size?> {
    not (is_solution(problem, lock_of, budget) and keeps(lock_of, problem.kept))
  }
}

// No variable loses anything by itself, and nor does any kept lock. `Problem.new` sees to that.
pub spec fn is_searchable(problem: Problem) -> Bool {
  is_each_free_alone(problem)
    and are_started(problem.needs, problem.kept)
    and are_lossless(problem, problem.kept)
}

// The routines that take a lock, and those that its writers could safely overlap. The lock loses
// parallelism if a routine is in both.
data Footprint { users: BitSet = BitSet.new(), bystanders: BitSet = BitSet.new() }

fn Footprint.add(edit self, problem: Problem, variable: Size) {
  claim every routine: Int {
    @users.has(routine) == ((old @users).has(routine) or is_user(problem, variable, routine))
  }

  claim every routine: Int {
    @bystanders.has(routine)
      == ((old @bystanders).has(routine) or is_bystander(problem, variable, routine))
  }

  for need in problem.needs[variable] {
    @users.add(need.use.routine)
    if need.use.mode == :write { @bystanders.add_all(problem.free[need.use.routine]) }
  }
}

fn Footprint.of(problem: Problem, group: [Size]) -> Footprint {
  claim every routine: Int {
    result.users.has(routine) == any variable in group { is_user(problem, variable, routine) }
  }

  claim every routine: Int {
    result.bystanders.has(routine)
      == any variable in group { is_bystander(problem, variable, routine) }
  }

  var footprint = Footprint {}
  for variable in group { footprint.add(problem, variable) }
  footprint
}

fn Footprint.clashes_with(self, other: Footprint) -> Bool {
  @bystanders.has_any(other.users) or other.bystanders.has_any(@users)
}

fn Footprint.key(self) -> (List<u64>, List<u64>) { (copy @users.key(), copy @bystanders.key()) }

pub fn loses_nothing(problem: Problem, groups: [List<Size>]) -> Bool {
  claim if result { are_lossless(problem, groups) }

  for group in groups {
    footprint = Footprint.of(problem, group)
    if footprint.bystanders.has_any(footprint.users) { return false }
  }

  true
}

// Tells which variables clash, which means that they can't share a lock for free.
type Clashes { problem: read Problem, footprints: List<Footprint> }
  claim @footprints.size == @problem.needs.size
  claim every variable, footprint in @footprints {
    every routine: Int {
      footprint.users.has(routine) == is_user(@problem, variable, routine)
        and footprint.bystanders.has(routine) == is_bystander(@problem, variable, routine)
    }
  }

fn Clashes.new(problem: Problem) -> Clashes {
  claim identical(result.problem, problem)

  var footprints = List<Footprint>()
  for variable in 0..problem.needs.size { footprints.push(Footprint.of(problem, [variable])) }
  Clashes { problem, footprints }
}

fn Clashes.clashing_with(self, variable: Size) -> BitSet {
  claim every other: Int {
    result.has(other)
      == (holds_up(@problem, variable, other) or holds_up(@problem, other, variable))
  }

  own = @footprints[variable]
  var clashing = BitSet.new()
  for at, other in @footprints {
    invariant every done: Int {
      clashing.has(done)
        == (done < at
          and (holds_up(@problem, variable, done) or holds_up(@problem, done, variable)))
    }

    if own.clashes_with(other) and at != variable { clashing.add(at) }
  }

  clashing
}

// Chooses the variable to place next. That decides how soon the search ends, but not its answer.
type Ranking {
  barred: List<BitSet>,  // for each lock, the variables that can't join it
  scores: List<Int>,     // for each variable
}

// Being barred from a lock counts for more than any number of bystanders, which only break ties.
const barred_score = 1 << 32

// The first `kept_count` variables have each been placed in a lock of its own.
fn Ranking.new(footprints: [Footprint], kept_count: Size) -> Ranking {
  scores = footprints.map(footprint => Int(footprint.bystanders.count()))
  var ranking = Ranking { barred: List.filled(footprints.size, BitSet.new()), scores }
  for lock in 0..kept_count {
    var clashing = BitSet.new()
    for at in kept_count..footprints.size {
      if footprints[lock].clashes_with(footprints[at]) { clashing.add(at) }
    }

    _ = ranking.bar(lock, clashing)
  }

  ranking
}

// Bars these variables from a lock, and returns those that weren't barred already.
fn Ranking.bar(edit self, lock: Size, take variables: BitSet) -> BitSet {
  variables.remove_all(@barred[lock])
  @barred[lock].add_all(variables)
  for variable in variables.iter() { @scores[variable] += barred_score }
  variables
}

fn Ranking.unbar(edit self, lock: Size, variables: BitSet) {
  @barred[lock].remove_all(variables)
  for variable in variables.iter() { @scores[variable] -= barred_score }
}

type Search {
  work_left: Int,
  ranking: Ranking,
  waiting: BitSet,  // the variables that need a lock, and aren't in a group yet
  groups: Groups,
}

// No variable loses anything by having a lock to itself.
pub spec fn is_each_free_alone(problem: Problem) -> Bool {
  every variable in 0..problem.needs.size {
    every routine: Int {
      not (is_bystander(problem, variable, routine) and is_user(problem, variable, routine))
    }
  }
}

spec fn are_alike(problem: Problem, first: Int, second: Int) -> Bool {
  every routine: Int {
    is_user(problem, first, routine) == is_user(problem, second, routine)
      and is_bystander(problem, first, routine) == is_bystander(problem, second, routine)
  }
}

// Sorts the variables that need a lock, and have no kept one, into kinds by their footprints.
fn kinds_of(problem: Problem) -> Groups {
  claim are_started(problem.needs, result)
  claim every kind in result {
    every variable in kind { are_alike(problem, variable, kind[0]) }
  }

  clashes = Clashes.new(problem)
  var kinds = Map<(List<u64>, List<u64>), List<Size>>()
  for variable in problem.variables_to_place() {
    invariant every key, kind in kinds {
      kind.size > 0 and every member in kind {
        needs_lock(problem.needs, member) and clashes.footprints[member].key() == key
      }
    }

    kinds.get_or_insert(clashes.footprints[variable].key(), []).push(variable)
  }

  prove every _, kind in kinds {
    every variable in kind { are_alike(problem, variable, kind[0]) }
  } by {
    one_key_is_one_set(clashes.footprints[variable].users, clashes.footprints[kind[0]].users)
    one_key_is_one_set(
      clashes.footprints[variable].bystanders,
      clashes.footprints[kind[0]].bystanders,
    )
  }

  kinds.values()
}

// Variables of one kind can go wherever the first of them does, so only that one is searched for.
// In `firsts`, each kept lock comes ahead of those, as one variable that has all of its needs.
type Kinds { problem: read Problem, members: Groups, firsts: Problem }
  claim is_searchable(@problem) and stands_for(@firsts, @problem, @members)

fn Kinds.new(problem: Problem) -> Kinds {
  proved require is_searchable(problem)
  claim identical(result.problem, problem)

  kept = problem.kept
  kinds = kinds_of(problem)
  needs =
    kept.map(group => problem.needs_of(group)) + kinds.map(kind => copy problem.needs[kind[0]])
  alone = List.filled_by(kept.size, at => List<Size>.filled(1, at))
  Kinds { problem, members: kept + kinds, firsts: Problem { ..problem, needs, kept: alone } }
}

fn Kinds.find(self, budget: Int, edit work_left: Int) -> Answer {
  require budget >= @problem.kept.size
  claim if result is :found(groups) {
    groups.size <= budget and are_lossless(@problem, groups) and extends(groups, @problem.kept)
  }

  claim if result is :impossible { has_no_solution(@problem, budget) }

  prove every at in 0..@problem.kept.size { needs_lock(@firsts.needs, at) } by {
    spec first = @problem.kept[at][0]
    prove is_user(@problem, first, @problem.needs[first][0].use.routine)
  }

  match place_all(@firsts, budget, edit work_left) {
    :found(groups) => :found(groups.map(group => group.flat_map(kind => copy @members[kind])))
    :impossible => {
      prove every lock_of: List<Size?> {
        not (is_solution(@problem, lock_of, budget) and keeps(lock_of, @problem.kept))
      } by {
        if is_solution(@problem, lock_of, budget) and keeps(lock_of, @problem.kept) {
          firsts_keep_a_solution(@firsts, @problem, @members, lock_of, budget)
        }
      }

      :impossible
    }
    :cut_short => :cut_short
  }
}

pub fn find(problem: Problem, budget: Int, take work: Int = max_work) -> Answer {
  require budget >= problem.kept.size
  proved require is_searchable(problem)
  claim if result is :found(groups) {
    groups.size <= budget and are_lossless(problem, groups) and extends(groups, problem.kept)
  }

  claim if result is :impossible { has_no_solution(problem, budget) }

  Kinds.new(problem).find(budget, edit work)
}

// The searches for the fewest locks share three times the work of one, which is under a second and
// some 8,500 levels. Comparing two variables scans sets of routines, and each 640 routines can add
// as much time again, so a design that has many gets fewer comparisons.
fn work_for_fewest(work: Int, routine_count: Size) -> Int { 3 * work * 640 / (640 + routine_count) }

// Starts from groups that lose nothing, and asks for one lock fewer until that can't be done. If
// it's settled, any fewer groups would lose something.
pub fn find_fewest(problem: Problem, take known: Groups, work: Int = max_work) -> Best {
  proved require is_searchable(problem)
    and are_lossless(problem, known)
    and extends(known, problem.kept)
  claim result.groups.size <= known.size and are_lossless(problem, result.groups)
  claim extends(result.groups, problem.kept)
  claim if result.is_settled and result.groups.size > problem.kept.size {
    has_no_solution(problem, result.groups.size - 1)
  }

  kinds = Kinds.new(problem)
  var groups = known, work_left = work_for_fewest(work, problem.free.size)
  while groups.size > problem.kept.size {
    match kinds.find(groups.size - 1, edit work_left) {
      :found(fewer) => groups = fewer
      :impossible => break
      :cut_short => return Best { groups, is_settled: false }
    }
  }

  Best { groups, is_settled: true }
}

// A unit of work is comparing one variable with another. The kept locks have to be the first
// variables, one in each.
fn place_all(problem: Problem, budget: Int, edit work_left: Int) -> Answer {
  require budget >= problem.kept.size
  proved require are_started(problem.needs, problem.kept) and are_lossless(problem, problem.kept)
  claim if result is :found(groups) {
    groups.size <= budget and are_lossless(problem, groups) and extends(groups, problem.kept)
  }

  claim if result is :impossible { has_no_solution(problem, budget) }

  var waiting = BitSet.new()
  for variable in problem.kept.size..problem.needs.size {
    if not problem.needs[variable].is_empty() { waiting.add(variable) }
  }

  ranking_work = problem.kept.size * waiting.count()
  if work_left < ranking_work { return :cut_short }
  work_left -= ranking_work

  clashes = Clashes.new(problem)
  ranking = Ranking.new(clashes.footprints, problem.kept.size)
  var search = Search { work_left, ranking, waiting, groups: problem.kept }
  answer = search.place_rest(clashes, budget)
  work_left = search.work_left
  answer
}

spec fn lock_of_group(lock_of: [Size?], group: [Size]) -> Int {
  if group.size == 0 { -1 } else { lock_in(lock_of, group[0]) }
}

// A solution puts these variables together just as the groups do, though it may number its locks
// differently.
spec fn agrees(lock_of: [Size?], groups: [List<Size>]) -> Bool {
  (every group in groups {
    every variable in group { lock_in(lock_of, variable) == lock_of_group(lock_of, group) }
  })
    and every j in 0..groups.size {
      every i in 0..j {
        lock_of_group(lock_of, groups[i]) != lock_of_group(lock_of, groups[j])
      }
    }
}

spec fn completes(problem: Problem, lock_of: [Size?], budget: Int, groups: [List<Size>]) -> Bool {
  is_solution(problem, lock_of, budget) and agrees(lock_of, groups)
}

// A solution that gives a variable a lock that no group has must have had one to spare.
proof fn has_room(
  problem: Problem,
  lock_of: [Size?],
  budget: Int,
  groups: [List<Size>],
  variable: Int,
) {
  require completes(problem, lock_of, budget, groups), are_started(problem.needs, groups)
  require needs_lock(problem.needs, variable)
  require every group in groups { lock_of_group(lock_of, group) != lock_in(lock_of, variable) }
  claim groups.size < budget

  locks = groups.map(group => lock_of_group(lock_of, group)) + [lock_in(lock_of, variable)]
  pigeonhole_in_range(locks, lock => lock, 0, budget)
}

// Tries the hardest variable in each group that it can join, and then in a new one.
fn Search.place_rest(edit self, clashes: Clashes, budget: Int) -> Answer {
  proved require @groups.size <= budget
  proved require are_started(clashes.problem.needs, @groups)
    and are_lossless(clashes.problem, @groups)
  proved require every variable: Int {
    if @waiting.has(variable) { needs_lock(clashes.problem.needs, variable) }
  }

  claim if result is :found(groups) {
    groups.size <= budget and are_lossless(clashes.problem, groups) and extends(groups, old @groups)
  }

  claim if result is :impossible {
    @groups == old @groups
      and (every variable: Int { @waiting.has(variable) == (old @waiting).has(variable) })
      and every lock_of: List<Size?> {
        not completes(clashes.problem, lock_of, budget, old @groups)
      }
  }

  variable = @waiting.list().max_by(other => @ranking.scores[other]) else return :found(@groups)
  if @work_left < clashes.footprints.size { return :cut_short }
  @work_left -= clashes.footprints.size

  @waiting.remove(variable)
  clashing = clashes.clashing_with(variable)
  for lock in 0..@groups.size {
    invariant @groups == old @groups
    invariant every other: Int {
      @waiting.has(other) == (other != variable and (old @waiting).has(other))
    }

    invariant every lock_of: List<Size?> {
      if completes(clashes.problem, lock_of, budget, @groups) {
        every tried in 0..lock {
          lock_of_group(lock_of, @groups[tried]) != lock_in(lock_of, variable)
        }
      }
    }

    if @groups[lock].any(other => clashing.has(other)) { continue }
    @groups[lock].push(variable)
    barred = @ranking.bar(lock, clashing)
    answer = @place_rest(clashes, budget)
    if answer is not :impossible { return answer }
    @ranking.unbar(lock, barred)
    _ = @groups[lock].pop()
  }

  prove every lock_of: List<Size?> {
    if completes(clashes.problem, lock_of, budget, @groups) { @groups.size < budget }
  } by {
    has_room(clashes.problem, lock_of, budget, @groups, variable)
  }

  if @groups.size < budget {
    lock = @groups.size
    @groups.push([variable])
    barred = @ranking.bar(lock, clashing)
    answer = @place_rest(clashes, budget)
    if answer is not :impossible { return answer }
    @ranking.unbar(lock, barred)
    _ = @groups.pop()
  }

  @waiting.add(variable)
  :impossible
}
