// Looks for the best plan that today's settings, the holds and `max_turns` leave open.
part of search

// Returns none if it finds no plan within the limits.
fn best_from(network: Network, limits: Limits, today: Plan) -> Plan? {
  proved require limits.gas >= 0, limits.highest.size == network.platform.wells.size

  plans = every_outcome(network, limits.gas, limits.highest, limits.leeway)
    else climbs_from(network, limits, today)
  best_fit(network, limits, [today] + plans)
}

// Where the climbs end that start from today's settings, and from the plan that ignores them.
fn climbs_from(network: Network, limits: Limits, today: Plan) -> List<Plan> {
  proved require limits.gas >= 0, limits.highest.size == network.platform.wells.size

  afresh = best_within(network, Limits { ..limits, leeway: unbound })
  var surveyor = Surveyor(limits.highest, limits.leeway), ends = List<Plan>()
  for wanted in [today, afresh] {
    if climb_near(network, limits, edit surveyor, wanted) is some(end) { ends.push(end) }
  }

  // Weak wells can drag each other down, so that shutting any but the last looks like no help.
  if ends.is_empty()
      and climb_near(network, limits, edit surveyor, all_shut(network)) is some(end) {
    ends.push(end)
  }

  ends
}

// Climbs from this plan, or if it doesn't fit, from one near it that does.
fn climb_near(network: Network, limits: Limits, edit surveyor: Surveyor, wanted: Plan) -> Plan? {
  if fits(network, limits, wanted) { return climb(network, limits, edit surveyor, wanted, none) }
  start = try repaired(network, edit surveyor, limits.gas, wanted.steps())
  if fits(network, limits, start) {
    climb(network, limits, edit surveyor, start, none)
  } else {
    none
  }
}
