// Estimates parallelism. A thread is in a routine for `takes / period` of its time, and threads are
// taken to be independent, so two calls overlap for the product of their shares.
import ./conflicts { Graph, Members }
import ./design { Caller, Design, Routine }
import ./plan { Plan }

// For each two routines, how much of the time they would overlap if there were no locks. That's
// above zero exactly when they can run together, since nothing is subtracted and even the least
// product, about 1e-36, is far from underflow.
pub type Overlaps { pub readonly rows: List<List<F64>> }

// Two routines that don't conflict, but that a lock keeps apart. `share` is their part of all the
// parallelism that's safe.
pub data Loss { first: Size, second: Size, lock: Size, share: F64 }

fn call_load(routine: Routine, caller: Caller) -> F64 {
  routine.takes.float_seconds() / caller.period.float_seconds()
}

// How many threads are in this routine, on average.
pub fn load(routine: Routine) -> F64 { routine.callers.sum(caller => call_load(routine, caller)) }

pub fn Overlaps.new(design: Design) -> Overlaps {
  loads = design.routines.map(routine => {
    routine.callers.map(caller => (caller.thread, call_load(routine, caller)))
  })

  rows = loads.map(own => {
    // This routine's load on all threads but one.
    apart_from = List.filled_by(design.threads.size, skipped => {
      own.sum(((thread, share)) => if thread == skipped { 0.0 } else { share })
    })

    loads.map(other => other.sum(((thread, share)) => share * apart_from[thread]))
  })

  Overlaps { rows }
}

pub fn Overlaps.losses(self, graph: Graph, plan: Plan) -> List<Loss> {
  var holders = List.filled(plan.lock_count(), Members {}), safe = 0.0
  for routine, list in plan.lists {
    for hold in list.holds { holders[hold.lock].add(routine, hold.mode) }
    for other in graph.independent[routine].iter() { safe += @rows[routine][other] }
  }

  var losses = List<Loss>()
  for first, list in plan.lists {
    var free = copy graph.independent[first]
    for hold in list.holds {
      excluded = holders[hold.lock].excluded_by(first)
      for second in excluded.iter_from(first + 1) {
        // `safe` has each pair in both orders.
        if free.remove(second) {
          losses.push(Loss {
            first,
            second,
            lock: hold.lock,
            share: 2.0 * @rows[first][second] / safe,
          })
        }
      }
    }
  }

  losses
}
