// Looks for the best plan that today's settings, the holds and `max_turns` leave open.
part of search

// Returns none if it finds no plan within the limits.
fn best_from(network: Network, limits: Limits, today: Plan) -> Plan? {
  proved require limits.gas >= 0, limits.highest.size == network.platform.wells.size

  plans = every_outcome(network, limits.gas, limits.highest, limits.leeway)
    else [best_within(network, Limits { ..limits, leeway: unbound })]
  best_fit(network, limits, [today] + plans)
}
