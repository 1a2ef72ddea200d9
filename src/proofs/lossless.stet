// Why it's enough to search for one variable of each kind.
part of lossless

proof fn one_key_is_one_set(a: BitSet, b: BitSet) {
  require a.key() == b.key()
  claim every routine: Int { a.has(routine) == b.has(routine) }
}

// The problem `firsts` has one variable for each kept lock, and then the first of each kind.
spec fn stands_for(firsts: Problem, problem: Problem, members: [List<Size>]) -> Bool {
  firsts.needs.size == members.size
    and firsts.kept.size == problem.kept.size
    and (every at, group in firsts.kept { group == [at] })
    and problem.kept.is_prefix_of(members)
    and are_started(problem.needs, members)
    and (every at, group in problem.kept {
      every routine: Int {
        is_user(firsts, at, routine)
            == (any variable in group { is_user(problem, variable, routine) })
          and is_bystander(firsts, at, routine)
            == any variable in group { is_bystander(problem, variable, routine) }
      }
    })
    and every at in problem.kept.size..members.size {
      every variable in members[at] {
        every routine: Int {
          is_user(firsts, at, routine) == is_user(problem, variable, routine)
            and is_bystander(firsts, at, routine) == is_bystander(problem, variable, routine)
        }
      }
    }
}

proof fn firsts_keep_a_solution(
  firsts: Problem,
  problem: Problem,
  members: [List<Size>],
  lock_of: [Size?],
  budget: Int,
) {
  require stands_for(firsts, problem, members), is_each_free_alone(problem)
  require is_solution(problem, lock_of, budget), keeps(lock_of, problem.kept)
  claim is_solution(firsts, members.map(group => lock_of[group[0]]), budget)
}
