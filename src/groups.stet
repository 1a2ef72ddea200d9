// What the planner's heuristic and searches choose: which variables share a lock.

// Each group is the variables of one lock.
pub type Groups = List<List<Size>>

// The best groups that a search found. If it's settled, it has also ruled out any better ones.
pub data Best { groups: Groups, is_settled: Bool }
