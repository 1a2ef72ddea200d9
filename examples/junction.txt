# A four-way junction with loop detectors, pedestrian buttons and an emergency vehicle receiver.

routine sense_vehicle
  reads  loop_settings
  writes vehicle_calls, vehicle_counts
  takes  80us

routine sense_button
  writes walk_calls
  takes  40us

routine sense_siren
  writes preemption
  takes  60us

routine advance_phase
  reads  timing_plan, preemption, safe_pairs
  writes phase, phase_timer, vehicle_calls, walk_calls
  takes  300us

routine remember_phase
  reads  phase
  writes phase_history

routine drive_lamps
  reads  phase
  writes lamps
  takes  150us

routine check_lamps
  reads  lamps, safe_pairs
  writes faults
  takes  200us

routine send_status
  reads  faults, vehicle_counts
  takes  2ms

routine load_timing
  writes timing_plan
  takes  1ms

thread north_south_loops east_west_loops
  calls sense_vehicle every 2ms

thread inputs
  calls sense_button every 10ms
  calls sense_siren every 5ms

thread sequencer
  calls advance_phase every 10ms
  calls remember_phase every 100ms

thread outputs
  calls drive_lamps every 2ms

thread monitor
  calls check_lamps every 2ms

thread office_link
  calls send_status every 100ms
  calls load_timing every 1s
