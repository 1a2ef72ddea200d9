// What the parser has noted so far, in the terms that `has_line` uses of the finished design.
part of parser

spec fn Parser.has_use(self, routine: [u8], name: [u8], is_write: Bool) -> Bool {
  any variable, uses in @uses {
    variable == name and lists_use(@routines, uses, routine, is_write)
  }
}

spec fn Parser.lists_thread(self, threads: [Size], name: [u8]) -> Bool {
  any thread in threads { thread < @threads.size and @threads.keys()[thread] == name }
}

spec fn Parser.has_call(self, thread: [u8], routine: [u8]) -> Bool {
  any call in @calls {
    call.routine == routine and @lists_thread(call.threads, thread)
  }
}

spec fn Parser.has_line(self, opener: [Str], words: [Str]) -> Bool {
  if words.size < 2 { return true }
  if words[0] == "reads" or words[0] == "writes" {
    return opener.size == 2
      and opener[0] == "routine"
      and every at in 1..words.size { @has_use(opener[1], words[at], words[0] == "writes") }
  }

  words[0] != "calls"
    or (opener.size > 1
      and opener[0] == "thread"
      and every at in 1..opener.size { @has_call(opener[at], words[1]) })
}

spec fn Parser.is_in_routine(self, name: [u8]) -> Bool {
  @block is :routine(at) and at < @routines.size and @routines[at].name == name
}

spec fn Parser.is_in_threads(self, names: [Str]) -> Bool {
  @block is :threads(threads)
    and names.size > 0
    and every name in names { @lists_thread(threads, name) }
}

spec fn Parser.is_under(self, opener: [Str]) -> Bool {
  if opener.size == 0 { return @block is :start }
  if opener[0] == "routine" { return opener.size == 2 and @is_in_routine(opener[1]) }
  opener[0] == "thread" and @is_in_threads(opener[1..])
}

spec fn Parser.has_same_block(self, before: Parser) -> Bool { @block == before.block }

// Nothing that was noted before has been renamed, dropped or weakened.
spec fn Parser.keeps(self, before: Parser) -> Bool {
  before.threads.keys().is_prefix_of(@threads.keys())
    and before.calls.is_prefix_of(@calls)
    and before.routines.size <= @routines.size
    and (every at, routine in before.routines { @routines[at].name == routine.name })
    and every variable, uses in before.uses {
      @uses.get(variable) is some(now) and uses.size <= now.size and every at, use in uses {
        now[at].routine == use.routine and (use.mode == :read or now[at].mode == :write)
      }
    }
}
