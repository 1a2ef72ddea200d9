// Each routine's variables, as sets that are quick to compare.
import bitset { BitSet }
import ./design { Design }

// The variables that a routine uses, and those of them that it writes.
pub type Reach { used: BitSet = BitSet.new(), written: BitSet = BitSet.new() }

pub fn reaches_of(design: Design) -> List<Reach> {
  var reaches = List.filled(design.routines.size, Reach {})
  for at, variable in design.variables {
    for use in variable.uses {
      reaches[use.routine].used.add(at)
      if use.mode == :write { reaches[use.routine].written.add(at) }
    }
  }

  reaches
}

// The variables that both routines use, and that either of them writes.
pub fn Reach.contested_with(self, other: Reach) -> BitSet {
  var contested = copy @written
  contested.add_all(other.written)
  contested.retain_all(@used)
  contested.retain_all(other.used)
  contested
}
