// Draws a locking for a design, with the faults that one written by hand may have.
import random { Rng }
import ./design { Design, Mode }
import ./locking { Locking }
import ./plan { Hold }

// Some of these are also the names of routines and variables, or are the file's own words.
const lock_names: List<Text> = ["L1", "L2", "L07", "L10", "it", "read", "guards", "no", "a"]

pub fn draw(seed: u64, design: Design) -> Locking {
  var rng = random.new(~seed), locks = copy lock_names
  rng.shuffle(edit locks)
  locks.truncate(rng.below(5))

  // Each lock has a variable that's no longer described, and perhaps nothing else.
  var guards = List<(Text, Size)>.filled_by(locks.size, lock => ("old{lock}", lock))
  for variable in design.variables {
    lock = rng.below(locks.size + 2)
    if lock < locks.size { guards.push((variable.name, lock)) }
  }

  rng.shuffle(edit guards)

  var routines = design.routines.map(routine => routine.name) + ["gone", "also_gone"]
  rng.shuffle(edit routines)
  var lists = Map<Text, List<Hold>>()
  for routine in routines {
    if rng.chance(0.9) { lists[routine] = draw_list(edit rng, locks.size) }
  }

  Locking { locks, lock_of: Map.of_pairs(guards), lists }
}

fn draw_list(edit rng: Rng, lock_count: Size) -> List<Hold> {
  var list = List<Hold>()
  for lock in 0..lock_count {
    mode: Mode = if rng.chance(0.6) { :write } else { :read }
    if rng.chance(0.6) { list.push(Hold { lock, mode }) }
  }

  if rng.chance(0.2) { rng.shuffle(edit list) }
  list
}

pub fn list_text(list: [Hold], names: [Text]) -> Text {
  if list.is_empty() { return "no locks" }
  list.map(hold => "{hold.mode.name} {names[hold.lock]}").join(", ")
}

pub fn file_of(locking: Locking) -> Text {
  var out = "Locks, in the order that they are taken\n"
  for at, name in locking.locks {
    variables = locking.lock_of.keys().filter(variable => locking.lock_of.get(variable) == at)
    out.add("  {name} guards {variables.join(", ")}\n")
  }

  out.add("\nRoutines, with the locks to take from left to right\n")
  for routine, list in locking.lists { out.add("  {routine}: {list_text(list, locking.locks)}\n") }
  out
}
