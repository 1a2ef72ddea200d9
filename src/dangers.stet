// Judges the lock lists that a controller already has against today's description.
import ./conflicts { Graph, Members, are_in_conflict, has_conflicts_of }
import ./design { Design }
import ./locking { Locking }
import ./plan { Hold, are_in_order, share_a_write_lock }
import ./reach { reaches_of }

// Two routines that nothing keeps apart, and all that they conflict on. They may be one routine.
pub data UnguardedPair { first: Size, second: Size, variables: List<Size> }

pub data Dangers { unguarded: List<UnguardedPair>, out_of_order: List<Size> }

// Under the file's lists, two routines that conflict can't overlap, and every routine that's called
// takes its locks in the one order, which is what rules out a deadlock.
pub spec fn is_safe(design: Design, locking: Locking) -> Bool {
  every a, first in design.routines {
    (first.callers.is_empty() or are_in_order(locking.list_of(first.name)))
      and every b, second in design.routines {
        if are_in_conflict(design, a, b) {
          share_a_write_lock(locking.list_of(first.name), locking.list_of(second.name))
        }
      }
  }
}

pub fn Dangers.is_empty(self) -> Bool { @unguarded.is_empty() and @out_of_order.is_empty() }

pub fn find(design: Design, graph: Graph, locking: Locking) -> Dangers {
  proved require has_conflicts_of(design, graph)
  claim result.is_empty() == is_safe(design, locking)

  lists = locking.lists_for(design)
  var out_of_order = List<Size>()
  for at, routine in design.routines {
    invariant out_of_order.is_empty() == every done in 0..at {
      design.routines[done].callers.is_empty() or are_in_order(lists[done])
    }

    if not routine.callers.is_empty() and not is_in_order(lists[at]) { out_of_order.push(at) }
  }

  reaches = reaches_of(design)
  unguarded = unguarded_pairs(graph, lists, locking.locks.size).map(((first, second)) => {
    UnguardedPair { first, second, variables: reaches[first].hazards_with(reaches[second]).list() }
  })

  Dangers { unguarded, out_of_order }
}

fn is_in_order(holds: [Hold]) -> Bool {
  claim result == are_in_order(holds)

  for at in 1..holds.size {
    if holds[at - 1].lock >= holds[at].lock { return false }
  }

  true
}

// Returns each two routines that conflict, and that no lock in their lists keeps apart.
fn unguarded_pairs(graph: Graph, lists: [List<Hold>], lock_count: Size) -> List<(Size, Size)> {
  claim every pair in result { is_unguarded(graph, lists, pair.0, pair.1) }
  claim every b in 0..lists.size {
    every a in 0..=b {
      if is_unguarded(graph, lists, a, b) { not result.is_empty() }
    }
  }

  holders = holders_of(lists, lock_count)
  var pairs = List<(Size, Size)>()
  for first, list in lists {
    invariant every a in 0..first {
      every b in a..lists.size {
        if is_unguarded(graph, lists, a, b) { not pairs.is_empty() }
      }
    }

    var unguarded = copy graph.conflicting[first]
    for at, hold in list {
      invariant every b: Int {
        unguarded.has(b)
          == (graph.conflicting[first].has(b)
            and every done in 0..at { not holders[list[done].lock].excluded_by(first).has(b) })
      }

      unguarded.remove_all(holders[hold.lock].excluded_by(first))
    }

    prove every b: Int { unguarded.has(b) == is_unguarded(graph, lists, first, b) }
    seconds = unguarded.list().filter(second => second >= first)
    pairs.append(seconds.map(second => (first, second)))
  }

  pairs
}

spec fn is_unguarded(graph: Graph, lists: [List<Hold>], a: Int, b: Int) -> Bool {
  0 <= a < lists.size
    and a < graph.conflicting.size
    and graph.conflicting[a].has(b)
    and not (0 <= b < lists.size and share_a_write_lock(lists[a], lists[b]))
}

spec fn takes(lists: [List<Hold>], routine: Int, lock: Int, is_write: Bool) -> Bool {
  0 <= routine < lists.size
    and any hold in lists[routine] { hold.lock == lock and (hold.mode == :write or not is_write) }
}

// Returns the routines that take each lock.
fn holders_of(lists: [List<Hold>], lock_count: Size) -> List<Members> {
  claim result.size == lock_count and every lock, members in result {
    every routine: Int {
      members.users.has(routine) == takes(lists, routine, lock, false)
        and members.writers.has(routine) == takes(lists, routine, lock, true)
    }
  }

  var holders = List.filled(lock_count, Members {})
  for routine, list in lists { add_holder(edit holders, routine, list) }
  holders
}

fn add_holder(edit holders: [Members], routine: Size, list: [Hold]) {
  claim every lock, members in holders {
    every other: Int {
      members.users.has(other)
          == ((old holders)[lock].users.has(other)
            or (other == routine and any hold in list { hold.lock == lock }))
        and members.writers.has(other)
          == ((old holders)[lock].writers.has(other)
            or (other == routine
              and any hold in list { hold.lock == lock and hold.mode == :write }))
    }
  }

  for hold in list { holders[hold.lock].add(routine, hold.mode) }
}
