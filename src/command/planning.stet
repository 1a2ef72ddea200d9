// Works out the plan and prints it. With a `--keep` file, it also prints the dangers and changes.
import ../changes
import ../conflicts { Graph }
import ../dangers
import ../design { Design }
import ../kept { find_kept, honors, is_kept_from, name_locks }
import ../locking { Locking }
import ../overlap { Overlaps }
import ../plan {
  Plan, guards_every_conflict, is_within, locks_only_shared_variables, takes_only_needed_locks,
}
import ../planner { Budget, Planned, has_no_spare_lock, is_loss_forced, is_lossless }
import ../report
import ./output { print }
import ./refusals { check_budget }

pub data NamedPlan { plan: Plan, lock_names: List<Text> }

// The plan guards every conflict, has no lock that the design doesn't call for, and meets the
// budget.
spec fn is_sound(design: Design, budget: Budget?, plan: Plan) -> Bool {
  guards_every_conflict(design, plan)
    and locks_only_shared_variables(design, plan)
    and takes_only_needed_locks(design, plan)
    and (budget is not some(limit) or is_within(plan, limit))
}

// Beyond what the kept locks hold up, the plan only holds up routines that don't conflict if the
// budget forces that, or else it owns up.
spec fn owns_up_to_loss(
  design: Design,
  kept: [List<Size>],
  budget: Budget?,
  shown: Planned,
) -> Bool {
  is_lossless(design, kept, shown.plan)
    or (budget is some(limit)
      and (shown.doubt == :needless_loss or is_loss_forced(design, kept, limit)))
}

// The plan has no more locks than it needs, or else it owns up.
spec fn owns_up_to_spare_locks(design: Design, kept: [List<Size>], shown: Planned) -> Bool {
  shown.doubt is some(:needless_loss | :spare_locks) or has_no_spare_lock(design, kept, shown.plan)
}

pub fn print_plan(design: Design, existing: Locking?, budget: Budget?) -> NamedPlan {
  // The plan that's reported is right for this design, its graph and the locks in this file.
  claim before report.describe(described, drawn, shown, _, names, _) {
    identical(described, design)
      and is_sound(design, budget, shown.plan)
      and honors(design, existing, shown.plan, names)
      and (any Graph.new(given) returned made {
        identical(given, design) and identical(made, drawn)
      })
      and find_kept returned _
      and every find_kept(_, _, _) returned kept {
        is_kept_from(design, existing, kept)
          and owns_up_to_loss(design, kept, budget, shown)
          and owns_up_to_spare_locks(design, kept, shown)
      }
  }

  // The dangers that are reported are none just if the file's lists are safe for this design.
  claim before changes.describe_dangers(described, found) {
    identical(described, design)
      and existing is some(file)
      and found.is_empty() == dangers.is_safe(design, file)
  }

  // It returns the plan that it reported, under the same names.
  claim if succeeds {
    any report.describe(_, _, shown, _, names, _) returned _ {
      identical(shown.plan, result.plan) and names == result.lock_names
    }
  }

  graph = Graph.new(design)
  kept = find_kept(design, graph, existing)
  check_budget(budget, kept.size)

  overlaps = Overlaps.new(design)
  planned = planner.make_plan(design, graph, overlaps, budget, kept: kept)
  lock_names = name_locks(design, existing, kept, planned.plan)
  losses = overlaps.losses(graph, planned.plan)
  print(report.describe(design, graph, planned, losses, lock_names, existing))
  if existing is some(file) {
    print(changes.describe_dangers(design, dangers.find(design, graph, file)))
    print(changes.describe(design, file, planned.plan, lock_names))
  }

  NamedPlan { plan: take planned.plan, lock_names }
}
