import cores
import ./deadlock { StallList }

// These threads wait with no limit on their patience, so they never stall.
with Stalls = StallList.new(0)

locked port Room = Occupants

port type Occupants { readers: Int = 0, writers: Int = 0, visits: Int = 0 }

pub fn Occupants.enter(edit self, mode: Mode) -> Bool {
  if mode == :write { @writers += 1 } else { @readers += 1 }
  @visits += 1
  @writers == 0 or (@writers == 1 and @readers == 0)
}

pub fn Occupants.leave(edit self, mode: Mode) {
  if mode == :write { @writers -= 1 } else { @readers -= 1 }
}

pub fn Occupants.visit_count(self) -> Int { @visits }

test "a writer is alone, and everyone gets a turn" (modes: [Mode; 4]) {
  with Locks = RwLock.new(), Room = Occupants {} {
    simulate(only: [], () => {
      were_safe = cores.map(modes, mode => {
        _ = acquire(0, mode)
        is_safe = Room.enter(mode)
        _ = tasks.sleep(1ms)
        Room.leave(mode)
        Locks.release(0, mode)
        is_safe
      })

      expect were_safe.all(is_safe => is_safe)
    })

    expect Room.visit_count() == 4
  }
}

test "readers share, and a waiting writer isn't overtaken" {
  with Locks = RwLock.new() {
    modes: [Mode; 5] = [:read, :read, :write, :read, :read]
    waits = tasks.map_index(5, at => {
      _ = tasks.sleep(1ms * at)
      wait = acquire(0, modes[at])
      _ = tasks.sleep(10ms)
      Locks.release(0, modes[at])
      wait
    })

    // The first readers are done at 11ms, and the writer at 21ms.
    expect waits == [none, none, 9ms, 18ms, 17ms]
  }
}

test "in any order of threads, nobody is left waiting after many turns" (modes: [[Mode; 3]; 3]) {
  with Locks = RwLock.new(), Room = Occupants {} {
    simulate(only: [], () => {
      // Nothing sleeps here, so a release can fall between a request and its wait.
      were_safe = cores.map(modes, turns => {
        turns.all(mode => {
          _ = acquire(0, mode)
          is_safe = Room.enter(mode)
          Room.leave(mode)
          Locks.release(0, mode)
          is_safe
        })
      })

      expect were_safe.all(is_safe => is_safe)
    })

    expect Room.visit_count() == 9
  }
}

test "a ticket is still granted after its release" (first: Mode, second: Mode) {
  with Locks = RwLock.new() {
    _ = Locks.request(0, :write)
    :later(ticket, _) = Locks.request(0, first) else panic("a writer has the lock")
    _ = Locks.request(0, second)
    for mode in [Mode.write, first, second] {
      Locks.release(0, mode)
      expect Locks.is_granted(0, ticket)
    }
  }
}

type Step = request(Mode) | release(u8)

test "a request is granted just when no earlier one is in its way" (steps: List<Step>) {
  with Locks = RwLock.new() {
    var line = List<(Mode, Turn)>()
    for step in steps {
      match step {
        :request(mode) => line.push((mode, Locks.request(0, mode)))
        :release(pick) => if Int(pick) % 4 < line.size and may_enter(line, Int(pick) % 4) {
          Locks.release(0, line.remove(Int(pick) % 4).0)
        }
      }

      for at, (_, turn) in line {
        is_granted = turn is not :later(ticket, _) or Locks.is_granted(0, ticket)
        expect is_granted == may_enter(line, at)
      }
    }
  }
}

fn may_enter(line: [(Mode, Turn)], at: Int) -> Bool {
  at == 0 or line[..at + 1].all(((mode, _)) => mode == :read)
}

// Every look at the lock takes a processor from the thread whose turn it is, and the trial would
// report that delay as the plan's.
test "a long line of writers gets through without each release waking them all" {
  with Locks = RwLock.new() {
    _ = tasks.map_index(256, _ => {
      _ = acquire(0, :write)
      _ = tasks.sleep(50us)
      Locks.release(0, :write)
    })

    // Each of those that wait looks once as it begins to, and once when it's woken.
    expect Locks.is_granted.calls.size == 2 * 255
  }
}

data Visit { mode: Mode, arrival_ms: u8, stay_ms: u8 }

test "a waiting thread is woken once, when its turn has come" (visits: List<Visit>) {
  with Locks = RwLock.new() {
    waits = tasks.map_index(visits.size, at => {
      _ = tasks.sleep(1ms * visits[at].arrival_ms)
      wait = acquire(0, visits[at].mode)
      _ = tasks.sleep(1ms * visits[at].stay_ms)
      Locks.release(0, visits[at].mode)
      wait
    })

    expect Locks.is_granted.calls.size == 2 * waits.count(wait => wait is not none)
  }
}
