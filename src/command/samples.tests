// Descriptions and `--keep` files that the tests of the whole command share.

// Replaces some words, which the text has to have just once.
pub fn edited(text: Str, from: Str, to: Str) -> Text {
  expect text.count(from) == 1
  text.replace(from, to)
}

pub const crossing = """
  routine advance
    reads timing demand
    writes phase
  routine log_phase
    reads phase
    writes history
  routine sense
    writes demand
  routine show
    reads phase timing
  routine self_test
    writes timing

  thread sequencer
    calls advance every 10ms
    calls log_phase every 1s
  thread north south
    calls sense every 5ms
  thread lamps
    calls show every 20ms
  """

// The smallest design that needs a lock. Many tests add to it, or change a line of it.
pub const two_routines = """
  routine advance_phase
    writes phase
  routine drive_lamps
    reads phase
  thread sequencer
    calls advance_phase every 10ms
  thread outputs
    calls drive_lamps every 2ms

  """

// A `--keep` file for those two, whose last section has no list for drive_lamps.
pub const phase_locking = """
  Locks, in the order that they are taken
    phase_lock guards phase

  Routines, with the locks to take from left to right
    advance_phase: write phase_lock

  """

pub const small_junction = """
  routine advance_phase
    reads timing_plan
    writes phase
  routine drive_lamps
    reads phase
    takes 150us
  routine load_timing
    writes timing_plan
    takes 1ms
  thread sequencer
    calls advance_phase every 10ms
  thread outputs
    calls drive_lamps every 2ms
  thread office_link
    calls load_timing every 100ms

  """

pub fn with_bus_sensor() -> Text {
  edited(small_junction, "reads timing_plan", "reads timing_plan, bus_priority")
    + "routine sense_bus\n  writes bus_priority\nthread bus_radio\n  calls sense_bus every 100ms\n"
}
