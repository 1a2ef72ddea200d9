import ./design { Mode, Routine, Use, Variable }

test "only a use that overlaps a write collides" (first: Mode, second: Mode) {
  modes: List<Mode> = [first, second, :write]
  uses = List.filled_by(3, routine => Use { routine, mode: modes[routine] })
  hazards = Hazards.new(Design {
    threads: [],
    routines: List.filled(3, Routine { name: "r", takes: 1us, callers: [] }),
    variables: [Variable { name: "x", uses }],
  })

  with Watch = Watcher.new() {
    expect Watch.enter(0, hazards.sharers[0]).is_empty()
    met = Watch.enter(1, hazards.sharers[1])
    expect hazards.collisions(1, met) == Int(first == :write or second == :write)
    Watch.leave(0)
    Watch.leave(1)
    expect Watch.enter(2, hazards.sharers[2]).is_empty()
  }
}
