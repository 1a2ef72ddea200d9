import ./design { Design, Use, Variable }
import ./model
import ./setup { problem_of }

fn expect_fewest(design: Design) {
  problem = problem_of(design)
  fewest = model.fewest_locks(design)
  if fewest > 0 { expect find(problem, fewest - 1) == :impossible }

  :found(groups) = find(problem, fewest) else panic("{fewest} locks are enough")
  expect groups.size == fewest and not groups.any(group => model.is_wasteful(design, group))
  expect groups.flatten().sorted() == model.shared_variables(design)
}

test "it finds the fewest locks that lose nothing, and no fewer" (seed: u64) {
  expect_fewest(model.random_design(seed, 7, 9))
}

test "it works down to the fewest locks, or says that it ran out of work" (seed: u64, work: u8) {
  design = model.busy_design(seed, 6, 9)
  problem = problem_of(design)
  fewest = model.fewest_locks(design)
  one_each = model.shared_variables(design).map(variable => List.filled(1, variable))
  for limit in [Int(work), max_work] {
    Best { groups, is_settled } = find_fewest(problem, one_each, limit)
    expect not groups.any(group => model.is_wasteful(design, group))
    expect groups.flatten().sorted() == model.shared_variables(design)
    if is_settled {
      expect groups.size == fewest
    } else {
      expect limit < max_work and groups.size <= one_each.size
    }
  }
}

test "it adds the fewest locks to kept ones, and holds up no pair that they don't" (seed: u64) {
  design = if each(true, false) {
    model.random_design(seed, 7, 9)
  } else {
    model.busy_design(seed, 6, 9)
  }

  kept = model.random_kept(seed, design)
  problem = problem_of(design, kept)
  fewest = model.fewest_locks(design, kept)
  if fewest > kept.size { expect find(problem, fewest - 1) == :impossible }

  :found(within) = find(problem, fewest) else panic("{fewest} locks are enough")
  others = model.shared_variables(design).filter(variable => not kept.flatten().has(variable))
  least = find_fewest(problem, kept + others.map(variable => List.filled(1, variable)))
  expect least.is_settled
  for groups in [within, least.groups] {
    model.expect_extension(design, groups, kept)
    expect groups.size == fewest and not groups.any(group => model.is_wasteful(design, group, kept))
  }
}

test "it takes no work to keep every lock" (seed: u64) {
  design = model.busy_design(seed, 6, 4)
  kept: Groups = [[3, 0], [1], [2]]
  problem = problem_of(design, kept)
  expect find(problem, 3, 0) == :found(kept)
  expect find_fewest(problem, kept, 0) == Best { groups: kept, is_settled: true }
}

test "a group loses nothing just when the model says so" (seed: u64, picks: List<u8>) {
  design = model.random_design(seed, 7, 9)
  group = picks.first_items(3).map(pick => Size(pick % 9))
  expect loses_nothing(problem_of(design), [[], group]) == not model.is_wasteful(design, group)
}

// Adds variables that bring no new choice: copies of those that it has, and constants.
fn padded(design: Design, picks: [u8]) -> Design {
  extras = picks.map(pick => {
    constant = Variable { name: "k", uses: [Use { routine: 0, mode: :read }] }
    copy design.variables.get(pick % 16) else constant
  })

  Design { ..design, variables: design.variables + extras }
}

test "variables that bring no new choice don't use up the search's work" (
  seed: u64,
  picks: List<u8>,
  work: u8,
) {
  design = model.random_design(seed, 7, 9)
  larger = padded(design, picks)
  fewest = model.fewest_locks(design)
  for budget in max(fewest - 1, 0)..=fewest {
    answer = find(problem_of(design), budget, work)
    match find(problem_of(larger), budget, work) {
      :found(groups) => {
        expect answer is :found(_) and groups.size == fewest
        expect not groups.any(group => model.is_wasteful(larger, group))
        expect groups.flatten().sorted() == model.shared_variables(larger)
      }
      :impossible => expect answer == :impossible
      :cut_short => expect answer == :cut_short
    }
  }
}
