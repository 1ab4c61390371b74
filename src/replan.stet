// Looks for the best plan that today's settings, the holds and `max_turns` leave open.
part of search

// Returns none if it finds no plan within the limits.
fn best_from(network: Network, limits: Limits, today: Plan) -> Plan? {
  proved require limits.gas >= 0, limits.highest.size == network.platform.wells.size

  plans = every_outcome(network, limits.gas, limits.highest, limits.leeway)
    else climbs_from(network, limits, today)
  best_fit(network, limits, [today] + plans)
}

// Where the climbs end that start from today's settings, and from the plan that ignores them.
fn climbs_from(network: Network, limits: Limits, today: Plan) -> List<Plan> {
  proved require limits.gas >= 0, limits.highest.size == network.platform.wells.size

  afresh = best_within(network, Limits { ..limits, leeway: unbound })
  var surveyor = Surveyor(limits.highest, limits.leeway), ends = List<Plan>()
  for start in [today, afresh] {
    if fits(network, limits, start) {
      ends.push(climb(network, limits, edit surveyor, start, none))
    }
  }

  ends
}
