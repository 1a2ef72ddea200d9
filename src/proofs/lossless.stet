// Why it's enough to search for one variable of each kind.
part of lossless

proof fn one_key_is_one_set(a: BitSet, b: BitSet) {
  require a.key() == b.key()
  claim every routine: Int { a.has(routine) == b.has(routine) }
}

// The graph `firsts` has just the first variable of each kind.
spec fn stands_for(firsts: Graph, graph: Graph, kinds: [List<Size>]) -> Bool {
  firsts.needs.size == kinds.size and are_started(graph, kinds) and every at, kind in kinds {
    every variable in kind {
      every routine: Int {
        is_user(firsts, at, routine) == is_user(graph, variable, routine)
          and is_bystander(firsts, at, routine) == is_bystander(graph, variable, routine)
      }
    }
  }
}

proof fn firsts_keep_a_solution(
  firsts: Graph,
  graph: Graph,
  kinds: [List<Size>],
  lock_of: [Size?],
  budget: Int,
) {
  require stands_for(firsts, graph, kinds),
    is_each_free_alone(graph),
    is_solution(graph, lock_of, budget)
  claim is_solution(firsts, kinds.map(kind => lock_of[kind[0]]), budget)
}
