// Looks for the best plan that today's settings, the holds and `max_turns` leave open.
part of search

// If no start is found there's no plan, so the search for one goes on for this many fruitless
// tries.
const patience_for_a_start = 30_000

// Returns none if it finds no plan within the limits.
fn best_from(network: Network, limits: Limits, today: Plan) -> Plan? {
  proved require limits.gas >= 0, limits.highest.size == network.platform.wells.size
  claim if result is some(best) {
    is_within(network, limits, best)
      and is_unbeaten(network, limits.gas, limits.highest, limits.leeway, best)
  } else {
    has_no_plan(network, limits.gas, limits.highest, limits.leeway)
  }

  claim if is_within(network, limits, today) {
    result is some(best) and is_as_good(network.platform, limits.leeway, best, today)
  }

  plans = every_outcome(network, limits.gas, limits.highest, limits.leeway)
    else [climbs_from(network, limits, today) else copy today]
  best_fit(network, limits, [today] + plans)
}

// Climbs from today's settings, and from the plan that ignores them.
fn climbs_from(network: Network, limits: Limits, today: Plan) -> Plan? {
  proved require limits.gas >= 0, limits.highest.size == network.platform.wells.size

  afresh = best_within(network, Limits { ..limits, leeway: unbound })
  var surveyor = Surveyor(limits.highest, limits.leeway), ends = List<Plan>()
  for wanted in [today, afresh] {
    if climb_near(network, limits, edit surveyor, wanted) is some(end) { ends.push(end) }
  }

  // Weak wells can drag each other down, so that shutting any but the last looks like no help.
  found = best_fit(network, limits, ends)
    else climb_near(network, limits, edit surveyor, all_shut(network))
  retry_valves(network, limits, edit surveyor, today, try found)
}

// Climbs from this plan, or if it doesn't fit, from one near it that does.
fn climb_near(network: Network, limits: Limits, edit surveyor: Surveyor, wanted: Plan) -> Plan? {
  claim if result is some(end) { is_within(network, limits, end) }

  if fits(network, limits, wanted) { return climb(network, limits, edit surveyor, wanted, none) }
  start = try fit_near(network, limits, edit surveyor, wanted.steps(), patience_for_a_start)
  climb(network, limits, edit surveyor, start, none)
}

fn fit_near(
  network: Network,
  limits: Limits,
  edit surveyor: Surveyor,
  wanted: [Size],
  patience: Int,
) -> Plan? {
  claim if result is some(near) { is_within(network, limits, near) }

  near = try repaired(network, edit surveyor, limits.gas, wanted, patience)
  if fits(network, limits, near) { near } else { none }
}

// A climb adds up the effects of its moves, so it can miss a better use for a turn that it has
// spent, or keep open a well that crowds out a better one. Nor does it take back a turn that gained
// nothing. This puts each valve back to today's setting, then shuts it, and climbs again from each.
fn retry_valves(
  network: Network,
  limits: Limits,
  edit surveyor: Surveyor,
  today: Plan,
  take found: Plan,
) -> Plan {
  proved require is_within(network, limits, found)

  wells = today.points.size
  var best = found, tries = 0, last_gain = 0
  while tries < last_gain + wells and surveyor.moves_listed < effort_limit {
    well = tries % wells
    tries += 1
    if limits.leeway.is_held(well) { continue }
    for steps in Set.of([today.points[well].steps, 0]) {
      if best.points[well].steps == steps { continue }
      wanted = turned_to(network, today.steps(), best.steps(), Setting { well, steps })
      start = fit_near(network, limits, edit surveyor, wanted, patience: 1) else continue
      pin = Pin { well, is_open: start.points[well].steps > 0, is_fixed: true }
      adjusted = climb(network, limits, edit surveyor, start, pin)
      next = climb(network, limits, edit surveyor, adjusted, none)
      if beats(network.platform, limits.leeway, next, best) { (best, last_gain) = (next, tries) }
    }
  }

  best
}

// If a like well has been turned to the same steps, the two swap, which may cost no oil.
fn turned_to(
  network: Network,
  today: [Size],
  take steps: List<Size>,
  setting: Setting,
) -> List<Size> {
  for other, model in network.models {
    if steps[other] == setting.steps
        and steps[other] != today[other]
        and model == network.models[setting.well] {
      steps[other] = steps[setting.well]
      break
    }
  }

  steps[setting.well] = setting.steps
  steps
}

// Rule 9 follows from these two: today's settings are among the candidates if they keep the rules,
// and no others take as few turns.
proof fn today_is_within(network: Network, limits: Limits, today: Plan) {
  require today.points.size == limits.highest.size == network.platform.wells.size
  require every index, well in network.platform.wells {
    most = min(well.max_injection_sm3d else limits.gas, limits.gas)
    most < (limits.highest[index] + 1) * network.platform.valve_step_sm3d
  }

  claim if obeys_rules(network, limits.gas, today) {
    every well, point in today.points { point.steps <= limits.highest[well] }
  }

  prove every point in today.points { point.steps <= today.points.sum(each => each.steps) }
}

proof fn only_today_has_no_turns(platform: Platform, steps: [Size]) {
  require steps.size == platform.wells.size
  claim (valves_turned(platform, steps) == 0)
    == every index, well in platform.wells { well.steps_now == steps[index] }
}
