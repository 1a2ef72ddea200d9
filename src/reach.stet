// Each routine's variables, as sets that are quick to compare.
import bitset { BitSet }
import ./design { Design }

// The variables that a routine uses, and those of them that it writes.
pub type Reach { used: BitSet = BitSet.new(), written: BitSet = BitSet.new() }

pub fn reaches_of(design: Design) -> List<Reach> {
  var reaches = List.filled(design.routines.size, Reach {})
  for at, variable in design.variables {
    for use in variable.uses {
      reaches[use.routine].used.add(at)
      if use.mode == :write { reaches[use.routine].written.add(at) }
    }
  }

  reaches
}

// The variables that both routines use, and that either of them writes. These are only conflicts if
// the two can run together, which this doesn't consider.
pub fn Reach.hazards_with(self, other: Reach) -> BitSet {
  var hazards = copy @written
  hazards.add_all(other.written)
  hazards.retain_all(@used)
  hazards.retain_all(other.used)
  hazards
}
