// Notices when two threads really are on one variable at once. It knows nothing of locks or of the
// conflict graph, so it can catch a mistake in either.
//
// A call is on all of its variables from start to end, so it's enough to watch whole calls. That
// happens under the call's locks, and mustn't take longer with more variables. Which variables
// collided can be worked out after the locks are released.
import bitset { BitSet }
import ./design { Design }
import ./reach { Reach, reaches_of }

pub locked port Watch = Watcher

// How many calls of each routine are under way, if any are.
pub port type Watcher { calls: Map<Size, Size> = Map() }

pub fn Watcher.new() -> Watcher { Watcher {} }

// Returns those of the routine's sharers that already have a call under way.
pub fn Watcher.enter(edit self, routine: Size, sharers: BitSet) -> List<Size> {
  met = @calls.filter_map((other, _) => if sharers.has(other) { other } else { none })
  @calls.get_or_insert(routine, 0) += 1
  met
}

pub fn Watcher.leave(edit self, routine: Size) {
  edit count = @calls.get(routine) else panic("a call enters before it leaves")
  count -= 1
  if count == 0 { @calls.swap_remove(routine) }
}

// A routine's sharers are those that have a variable in common with it, which either of them
// writes.
pub type Hazards { pub readonly sharers: List<BitSet>, reaches: List<Reach> }

pub fn Hazards.new(design: Design) -> Hazards {
  var sharers = List.filled(design.routines.size, BitSet.new())
  for variable in design.variables {
    users = BitSet.of(variable.uses.map(use => use.routine))
    writers = BitSet.of(variable.uses.filter(use => use.mode == :write).map(use => use.routine))
    for use in variable.uses {
      sharers[use.routine].add_all(if use.mode == :write { users } else { writers })
    }
  }

  Hazards { sharers, reaches: reaches_of(design) }
}

// On how many of its variables a call collided, if it met these sharers.
pub fn Hazards.collisions(self, routine: Size, met: [Size]) -> Size {
  var variables = BitSet.new()
  for sharer in met {
    variables.add_all(@reaches[routine].hazards_with(@reaches[sharer]))
  }

  variables.count()
}
