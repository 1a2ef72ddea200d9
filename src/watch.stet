// Notices when two threads really are on one variable at once. It knows nothing of locks or of the
// conflict graph, so it can catch a mistake in either.
import ./design { Mode }

// The first argument of each operation picks the variable from a list of watchers.
pub port Watch {
  // Returns true if this use collides with one that's under way.
  enter(variable: Int, mode: Mode) -> Bool
  leave(variable: Int, mode: Mode)
}

pub locked type Watcher { users: Size = 0, writers: Size = 0 }

pub fn Watcher.new() -> Watcher { Watcher {} }

pub Watcher is Watch {
  fn enter(edit self, _variable: Int, mode: Mode) -> Bool {
    collides = if mode == :write { @users > 0 } else { @writers > 0 }
    @users += 1
    if mode == :write { @writers += 1 }
    collides
  }

  fn leave(edit self, _variable: Int, mode: Mode) {
    @users -= 1
    if mode == :write { @writers -= 1 }
  }
}

test "only a use that overlaps a write collides" (first: Mode, second: Mode) {
  with Watch = Watcher.new() {
    expect not Watch.enter(0, first)
    expect Watch.enter(0, second) == (first == :write or second == :write)
    Watch.leave(0, first)
    Watch.leave(0, second)
    expect not Watch.enter(0, :write)
  }
}
