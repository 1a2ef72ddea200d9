// What the technician tells us: the routines, what they read and write, and who calls them.
// Threads, routines and variables refer to each other by their positions in a Design's lists.

// How a routine uses a variable, or holds a lock. Writing includes reading.
pub type Mode = read | write

pub type Span = Duration where it > 0s

pub data Caller { thread: Size, period: Span }
pub data Routine { name: Text, takes: Span, callers: List<Caller> }
pub data Use { routine: Size, mode: Mode }
pub data Variable { name: Text, uses: List<Use> }

pub data Design { threads: List<Text>, routines: List<Routine>, variables: List<Variable> }
  where variables.all(variable => variable.uses.all(use => use.routine < routines.size))
