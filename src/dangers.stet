// Judges the lock lists that a controller already has against today's description.
import bitset { BitSet }
import ./conflicts { Graph, Members, are_in_conflict, has_conflicts_of }
import ./design { Design }
import ./locking { Locking }
import ./plan { Hold, are_in_order, share_a_write_lock }

// Two routines that nothing keeps apart, and all that they conflict on. They may be one routine.
pub data Collision { first: Size, second: Size, variables: List<Size> }

pub data Dangers { collisions: List<Collision>, out_of_order: List<Size> }

// Under the file's lists, two routines that conflict can't overlap, and every routine that's called
// takes its locks in the one order, which is what rules out a deadlock.
pub spec fn is_safe(design: Design, locking: Locking) -> Bool {
  every a, first in design.routines {
    (first.callers.is_empty() or are_in_order(locking.list_of(first.name)))
      and every b, second in design.routines {
        if are_in_conflict(design, a, b) {
          share_a_write_lock(locking.list_of(first.name), locking.list_of(second.name))
        }
      }
  }
}

pub fn Dangers.is_empty(self) -> Bool { @collisions.is_empty() and @out_of_order.is_empty() }

pub fn find(design: Design, graph: Graph, locking: Locking) -> Dangers {
  proved require has_conflicts_of(design, graph)
  claim result.is_empty() == is_safe(design, locking)

  lists = design.routines.map(routine => copy locking.list_of(routine.name))
  var out_of_order = List<Size>()
  for at, routine in design.routines {
    if not routine.callers.is_empty() and not is_in_order(lists[at]) { out_of_order.push(at) }
  }

  reaches = reaches_of(design)
  collisions = unguarded_pairs(graph, lists, locking.locks.size).map(((first, second)) => {
    Collision { first, second, variables: reaches[first].contested_with(reaches[second]) }
  })

  Dangers { collisions, out_of_order }
}

fn is_in_order(holds: [Hold]) -> Bool {
  claim result == are_in_order(holds)

  for at in 1..holds.size {
    if holds[at - 1].lock >= holds[at].lock { return false }
  }

  true
}

// Returns each two routines that conflict, and that no lock in their lists keeps apart.
fn unguarded_pairs(graph: Graph, lists: [List<Hold>], lock_count: Size) -> List<(Size, Size)> {
  var holders = List.filled(lock_count, Members {})
  for routine, list in lists {
    for hold in list { holders[hold.lock].add(routine, hold.mode) }
  }

  var pairs = List<(Size, Size)>()
  for first, list in lists {
    var unguarded = copy graph.conflicting[first]
    for hold in list { unguarded.remove_all(holders[hold.lock].rivals_of(first)) }
    for second in unguarded.list() {
      if second >= first { pairs.push((first, second)) }
    }
  }

  pairs
}

// The variables that a routine uses, and those of them that it writes.
data Reach { used: BitSet = BitSet.new(), written: BitSet = BitSet.new() }

fn reaches_of(design: Design) -> List<Reach> {
  var reaches = List.filled(design.routines.size, Reach {})
  for at, variable in design.variables {
    for use in variable.uses {
      reaches[use.routine].used.add(at)
      if use.mode == :write { reaches[use.routine].written.add(at) }
    }
  }

  reaches
}

// The variables that both routines use, and that either of them writes.
fn Reach.contested_with(self, other: Reach) -> List<Size> {
  var contested = copy @written
  contested.add_all(other.written)
  contested.retain_all(@used)
  contested.retain_all(other.used)
  contested.list()
}
