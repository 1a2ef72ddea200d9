import ./locking as reader
import ./model
import ./parser

fn names_after(locks: List<Text>) -> List<Text> { new_names(locks, 2) }

test "new locks are numbered on from the highest L number" {
  expect names_after([]) == ["L1", "L2"]
  expect names_after(["L9", "L10", "L2"]) == ["L11", "L12"]
  expect names_after(["L007", "L6"]) == ["L8", "L9"]
  expect names_after(["L", "L0", "l5", "L5a", "L1_0", "LL5", "5", "M5"]) == ["L1", "L2"]
  expect names_after(["L{"9".repeat(6000)}"])[0] == "L1{"0".repeat(6000)}"
}

test "a lock keeps the variables that need one, and is retired if it has none" {
  design = parser.parse("routine a\nreads limit\nwrites x y z\nthread t u\ncalls a every 1s")
  locking = reader.parse("""
    Locks, in the order that they are taken
    gone guards old
    second guards z, limit, x
    first guards y

    Routines, with the locks to take from left to right
    """)

  kept = find_kept(design, Graph.new(design), locking)
  expect kept == [[1, 3], [2]]
  expect name_locks(design, locking, kept, model.plan_of(design, kept)) == ["second", "first"]
}
