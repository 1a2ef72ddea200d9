// What the planner's heuristic and searches choose: which variables share a lock.
import ./conflicts { Need }

// Each group is the variables of one lock.
pub type Groups = List<List<Size>>

// The best groups that a search found. If it's settled, it has also ruled out any better ones.
pub data Best { groups: Groups, is_settled: Bool }

pub spec fn needs_lock(needs: [List<Need>], variable: Int) -> Bool {
  0 <= variable < needs.size and not needs[variable].is_empty()
}

// Each group has some variables, which all need a lock.
pub spec fn are_started(needs: [List<Need>], groups: [List<Size>]) -> Bool {
  every group in groups {
    group.size > 0 and every variable in group { needs_lock(needs, variable) }
  }
}

pub spec fn are_disjoint(groups: [List<Size>]) -> Bool {
  every i, first in groups {
    every j, second in groups {
      every variable in first { i == j or not second.has(variable) }
    }
  }
}

// The lock that `lock_of` gives a variable, or -1.
pub spec fn lock_in(lock_of: [Size?], variable: Int) -> Int {
  if lock_of.get(variable) is some(some(lock)) { lock } else { -1 }
}
