// Why what holds in each cycle of one frame holds in every cycle.
part of cadence

proof fn one_frame_is_enough(cycles: [Size], demands: [Demand], frame: Int) {
  require frame > 0, every demand in demands { frame % demand.cadence.period == 0 }
  require every cycle in 0..frame {
    any busier in cycles { has_all_of(busier, cycle, demands) }
  }

  claim are_critical(cycles, demands)

  prove every cycle: Int {
    any busier in cycles { has_all_of(busier, cycle, demands) }
  } by {
    prove every demand in demands {
      demand.cadence.falls_on(cycle) == demand.cadence.falls_on(cycle.floor_mod(frame))
    }

    prove any busier in cycles { has_all_of(busier, cycle.floor_mod(frame), demands) }
  }
}
