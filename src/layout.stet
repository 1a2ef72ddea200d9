// A draft of which variables share a lock, which can quickly price a change to itself.
import ./conflicts { Members }
import ./groups { Groups }
import ./kept { extends }
import ./overlap { Overlaps }
import ./problem { Problem }

// A change has to cost less than this part of staying, so that rounding can't pass for a gain.
pub const max_cost_ratio = 0.999_999

// How many of a lock's variables a routine has to lock, and how many of those it writes.
data Tally { uses: Size = 0, writes: Size = 0 }

// `tallies` has the same routines as `members`, in a form that's quick to visit when they're few.
pub type Lock {
  pub readonly variables: Set<Size> = Set(),
  pub readonly members: Members = Members {},
  tallies: Map<Size, Tally> = Map(),
}

// Locks keep their numbers, so one that has lost its variables stays here, empty. Kept locks are
// numbered after the variables. Their own variables count among their members, but aren't in
// `variables` or `lock_of`, so no change can move them.
pub type Layout {
  pub readonly problem: read Problem,
  overlaps: read Overlaps,
  held: List<Set<Size>>,  // for each routine, its locks
  pub readonly locks: List<Lock>,
  pub readonly lock_of: List<Size?>,       // for each variable
  pub readonly in_use: Set<Size> = Set(),  // the new locks that have variables
}
  claim every variable, guard in @lock_of {
    if guard is some(lock) {
      lock < @locks.size
        and (lock >= @lock_of.size or @in_use.has(lock))
        and @locks[lock].variables.has(variable)
    }
  }

// For each routine, the overlap that it still has with a group's writers, and with its readers.
pub type Prices { with_writers: List<F64>, with_readers: List<F64> }

pub data Offer { lock: Size, cost: F64 }

// Gives each variable that needs a lock, and has no kept one, a lock of its own. That loses no more
// parallelism.
pub fn Layout.new(problem: Problem, overlaps: Overlaps) -> Layout {
  claim identical(result.problem, problem)

  var layout = Layout {
    problem,
    overlaps,
    held: List.filled(problem.free.size, Set()),
    locks: List.filled(problem.needs.size + problem.kept.size, Lock {}),
    lock_of: List.filled(problem.needs.size, none),
  }

  for at, lock in layout.kept_locks() {
    for variable in problem.kept[at] { layout.add_members(variable, lock) }
  }

  for variable in problem.variables_to_place() { layout.place(variable, variable) }
  layout
}

pub fn Layout.is_kept(self, lock: Size) -> Bool { lock >= @lock_of.size }

pub fn Layout.kept_locks(self) -> List<Size> {
  List.filled_by(@problem.kept.size, at => @lock_of.size + at)
}

pub fn Layout.lock_count(self) -> Int { @problem.kept.size + @in_use.size }

// Returns all the variables of each kept lock, and then of each of these new ones.
pub fn Layout.groups(self, added: [Size]) -> Groups {
  claim result.size == @problem.kept.size + added.size and extends(result, @problem.kept)

  joined = @kept_locks().map(lock => @locks[lock].variables.keys())
  List.filled_by(@problem.kept.size, at => @problem.kept[at] + joined[at])
    + added.map(lock => @locks[lock].variables.keys())
}

pub fn Layout.all_groups(self) -> Groups { @groups(@in_use.keys().sorted()) }

// Has a lock guard a variable that has none.
pub fn Layout.place(edit self, variable: Size, lock: Size) {
  require @lock_of[variable] is none
  claim every other in @in_use {
    (other == lock and not @is_kept(lock)) or (old @in_use).has(other)
  }

  if not @is_kept(lock) { @in_use.add(lock) }
  @lock_of[variable] = lock
  @locks[lock].variables.add(variable)
  @add_members(variable, lock)
}

fn Layout.add_members(edit self, variable: Size, lock: Size) {
  for need in @problem.needs[variable] {
    @locks[lock].members.add(need.use.routine, need.use.mode)
    @held[need.use.routine].add(lock)
    edit tally = @locks[lock].tallies.get_or_insert(need.use.routine, Tally {})
    tally.uses += 1
    if need.use.mode == :write { tally.writes += 1 }
  }
}

// Takes a variable out of its lock.
pub fn Layout.lift(edit self, variable: Size) {
  claim (old @in_use).has_all(@in_use)

  lock = @lock_of[variable].take() else panic("only a variable that has a lock is lifted")
  @locks[lock].variables.swap_remove(variable)
  if @locks[lock].variables.is_empty() { @in_use.swap_remove(lock) }

  for need in @problem.needs[variable] {
    routine = need.use.routine
    edit tally = @locks[lock].tallies.get(routine) else panic("`place` counted this use")
    tally.uses -= 1
    if need.use.mode == :write { tally.writes -= 1 }
    if tally.writes == 0 { @locks[lock].members.writers.remove(routine) }
    if tally.uses == 0 {
      @locks[lock].members.users.remove(routine)
      @locks[lock].tallies.swap_remove(routine)
      @held[routine].swap_remove(lock)
    }
  }
}

pub fn Layout.merge(edit self, from: Size, into: Size) {
  claim every lock in @in_use {
    (lock == into and not @is_kept(into)) or (old @in_use).has(lock)
  }

  for variable in @locks[from].variables.keys() {
    @lift(variable)
    @place(variable, into)
  }
}

// Works out, once, what it would cost for any routine to share a lock with this group. Each of the
// group's writers must already be kept apart from its users, by a lock or because they conflict.
pub fn Layout.prices(self, group: Members) -> Prices {
  var with_writers = List.filled(@held.size, 0.0), with_readers = List.filled(@held.size, 0.0)
  for routine in group.users.iter() {
    // A pair that some lock already keeps apart has nothing more to lose.
    var free = copy @problem.free[routine]
    for lock in @held[routine] { free.remove_all(@locks[lock].members.excluded_by(routine)) }

    edit prices = if group.writers.has(routine) { with_writers } else { with_readers }
    add_where(edit prices, @overlaps.rows[routine], free.key())
  }

  Prices { with_writers, with_readers }
}

// Adds the items of `row` whose bits are set. Planning spends most of its time here.
simd fn add_where(edit totals: [F64], row: [F64], bits: [u64]) {
  require totals.size == row.size

  for at, word in bits {
    if word == 0 { continue }
    from = at * 64
    to = min(from + 64, row.size)
    edit sums = totals[from..to]
    items = row[from..to]
    for k in 0..items.size {
      sums[k] += if (word >> k) & 1 == 1 { items[k] } else { 0.0 }
    }
  }
}

// The overlap that's lost if the priced group joins this lock, or none if that's `limit` or more.
// No pair is counted twice, since a pair that could be has a writer and a user on one side, and so
// is already apart.
pub fn Prices.cost(self, lock: Lock, limit: F64 = F64.infinity()) -> F64? {
  var cost = 0.0
  for routine, tally in lock.tallies {
    cost += @with_writers[routine]
    if tally.writes > 0 { cost += @with_readers[routine] }
    if cost >= limit { return none }
  }

  cost
}

// Returns the lock that's cheapest for the priced group to join, other than its own, if any costs
// less than `limit`.
pub fn Layout.best_offer(self, prices: Prices, own: Size, limit: F64) -> Offer? {
  claim if result is some(offer) { @is_kept(offer.lock) or @in_use.has(offer.lock) }

  var best: Offer? = none
  for lock in @kept_locks() + @in_use.keys() {
    if lock == own { continue }
    cost = prices.cost(@locks[lock], best?.cost else limit) else continue
    best = Offer { lock, cost }
    if cost == 0.0 { break }
  }

  best
}

pub fn Layout.best_merge(self, lock: Size, limit: F64) -> Offer? {
  @best_offer(@prices(@locks[lock].members), lock, limit)
}
