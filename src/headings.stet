// The headings that a report can have. Its writers take them from here, so that the reader of a
// saved report knows them all.
import time
import ./design { Span }
import ./parser { words_of }

pub table Heading | title: Str {
  conflicts       | "Conflicts: the routines that each one must not overlap"
  locks           | "Locks, in the order that they are taken"
  unlocked        | "Variables with no lock"
  routines        | "Routines, with the locks to take from left to right"
  budget_costs    | "What the budget costs: pairs that wait though they don't conflict"
  sharing_costs   | "What sharing locks costs: pairs that wait though they don't conflict"
  dangers         | "Dangers in the locking that you have"
  changes         | "What to change"
  comparison      | "The same calls under other locking"
}

// The one heading that varies.
pub fn trial_title(thread_count: Size, length: Span) -> Text {
  "Trial: {thread_count.with_noun("thread", "threads")} for {time.format_duration(length)}"
}

// A routine may be named `Trial`, so every word counts.
pub fn is_heading(words: [Str]) -> Bool {
  if words is ["Trial:", count, "thread" | "threads", "for", length] {
    return count.to_u64() is not none and time.parse_duration(length) is not none
  }

  Heading.all.any(heading => words == words_of(heading.title))
}
