// Why it's enough to search for one variable of each kind.
part of lossless

proof fn one_key_is_one_set(a: BitSet, b: BitSet) {
  require a.key() == b.key()
  claim every routine: Int { a.has(routine) == b.has(routine) }
}

// The graph `firsts` has one variable for each kept lock, and then the first of each kind.
spec fn stands_for(firsts: Graph, graph: Graph, kept: [List<Size>], members: [List<Size>]) -> Bool {
  firsts.needs.size == members.size
    and kept.is_prefix_of(members)
    and are_started(graph.needs, members)
    and (every at, group in kept {
      every routine: Int {
        is_user(firsts, at, routine)
            == (any variable in group { is_user(graph, variable, routine) })
          and is_bystander(firsts, at, routine)
            == any variable in group { is_bystander(graph, variable, routine) }
      }
    })
    and every at in kept.size..members.size {
      every variable in members[at] {
        every routine: Int {
          is_user(firsts, at, routine) == is_user(graph, variable, routine)
            and is_bystander(firsts, at, routine) == is_bystander(graph, variable, routine)
        }
      }
    }
}

proof fn firsts_keep_a_solution(
  firsts: Graph,
  graph: Graph,
  kept: [List<Size>],
  members: [List<Size>],
  lock_of: [Size?],
  budget: Int,
) {
  require stands_for(firsts, graph, kept, members), is_each_free_alone(graph)
  require is_solution(graph, lock_of, budget), keeps(lock_of, kept)
  claim is_solution(firsts, members.map(group => lock_of[group[0]]), budget)
}
