// Looks for the plan with the most oil. It only ever moves to a plan that has passed the check of
// the rules. Where it can, it tries every combination of settings.
part replan

import parallel
import ./balance { Setting }
import ./combinations { combination_count, every_choice, every_outcome, outcome }
import ./company { openings_in_company }
import ./knapsack { rearrangements }
import ./leeway { Leeway, keeps_to_today, leeway_of, unbound, valves_turned }
import ./network { Network, System }
import ./plan { Plan, all_shut, exact_oil, is_allowed, obeys_rules, shut }
import ./platform { Platform }
import ./propose { Proposal, Room, room_left, small_changes }
import ./repair { repaired }
import ./rough { rough_plans }
import ./survey { Menu, Surveyor, highest_steps }
import ./today { todays_plan }

const rearrangements_tried = 40

// How many combinations a rough look tries, between all of a platform's systems.
const rough_budget = 1000

// No more climbs are started once surveys have listed this many moves. It's a count and not a time,
// so that a file gives the same plan on any machine.
const effort_limit = 200_000

// The gas that there is, in Sm3/d, the most steps that each well may get, and the valves that may
// be turned.
data Limits { gas: Int, highest: List<Size>, leeway: Leeway = unbound }

// The holds and `max_turns` leave no plan that the search can find.
pub data NoPlan { platform: Platform }

// Rule 6: with few enough combinations up to these steps, none leads to an allowed plan that has
// more oil than this one, or as much with fewer turns.
pub spec fn is_unbeaten(
  network: Network,
  gas: Int,
  highest: [Size],
  leeway: Leeway,
  plan: Plan,
) -> Bool {
  opaque

  combination_count(network.platform, highest, leeway) > 5000 or every steps: List<Size> {
    if outcome(network, gas, highest, leeway, steps) is some(rival)
        and is_eligible(network, gas, highest, leeway, rival) {
      is_as_good(network.platform, leeway, plan, rival)
    }
  }
}

// With few enough combinations, none leads to an allowed plan.
spec fn has_no_plan(network: Network, gas: Int, highest: [Size], leeway: Leeway) -> Bool {
  opaque

  combination_count(network.platform, highest, leeway) > 5000 or every steps: List<Size> {
    if outcome(network, gas, highest, leeway, steps) is some(plan) {
      not is_eligible(network, gas, highest, leeway, plan)
    }
  }
}

spec fn is_eligible(
  network: Network,
  gas: Int,
  highest: [Size],
  leeway: Leeway,
  plan: Plan,
) -> Bool {
  obeys_rules(network, gas, plan)
    and plan.points.size == highest.size
    and (every well, point in plan.points { point.steps <= highest[well] })
    and leeway.allows(plan.steps())
}

spec fn is_as_good(platform: Platform, leeway: Leeway, plan: Plan, rival: Plan) -> Bool {
  exact_oil(platform, plan) > exact_oil(platform, rival)
    or (exact_oil(platform, plan) == exact_oil(platform, rival)
      and leeway.turns(plan.steps()) <= leeway.turns(rival.steps()))
}

fn beats(platform: Platform, leeway: Leeway, plan: Plan, rival: Plan) -> Bool {
  claim result == not is_as_good(platform, leeway, rival, plan)

  (oil, rival_oil) = (plan.oil(platform), rival.oil(platform))
  oil > rival_oil or (oil == rival_oil and leeway.turns(plan.steps()) < leeway.turns(rival.steps()))
}

pub fn best_plan(network: Network) -> Plan {
  spec gas = network.platform.gas_capacity()
  spec highest = highest_steps(network.platform)
  spec leeway = leeway_of(network.platform)
  claim if succeeds { obeys_rules(network, gas, result) }
  claim if succeeds { is_unbeaten(network, gas, highest, leeway, result) }

  // Rule 8
  claim if succeeds and todays_plan(network) is not none {
    keeps_to_today(network.platform, result.steps())
  }

  // Rule 9
  claim if todays_plan(network) is some(today) and obeys_rules(network, gas, today) {
    succeeds
      and (exact_oil(network.platform, result) > exact_oil(network.platform, today)
        or result.steps() == today.steps())
  }

  claim if fails {
    todays_plan(network) is not none and has_no_plan(network, gas, highest, leeway)
  }

  // A cutback with nothing to cut ends at the plan itself, and may be within the limit when the
  // plan isn't.
  claim if succeeds
      and combination_count(network.platform, highest, leeway) > 5000
      and can_spare_a_compressor(network.platform, result) {
    is_unbeaten(network, gas, result.steps(), leeway, result)
  }

  platform = network.platform
  limits = Limits {
    gas: platform.gas_capacity(),
    highest: highest_steps(platform),
    leeway: leeway_of(platform),
  }

  found = if todays_plan(network) is some(today) {
    proof today_is_within(network, limits, today)
    proof only_today_has_no_turns(platform, today.steps())
    prove limits.leeway.turns(today.steps()) == 0 and limits.leeway.allows(today.steps())
    best_from(network, limits, today) else fail NoPlan { platform }
  } else {
    best_within(network, limits)
  }

  best = if every_choice(platform, limits.highest, limits.leeway) is none
      and can_spare_a_compressor(platform, found) {
    unbeaten_from_below(network, limits, found)
  } else {
    found
  }

  proof only_today_has_no_turns(platform, best.steps())
  best
}

fn can_spare_a_compressor(platform: Platform, plan: Plan) -> Bool {
  unused = platform.gas_capacity() - plan.gas(platform)
  platform.compressors.any(compressor => compressor.capacity_sm3d <= unused)
}

// Improves the plan until the ways to turn it down are too many to try, or none has more oil.
fn unbeaten_from_below(network: Network, limits: Limits, take found: Plan) -> Plan {
  proved require is_within(network, limits, found)
  claim is_within(network, limits, result)
  claim is_as_good(network.platform, limits.leeway, result, found)
  claim is_unbeaten(network, limits.gas, result.steps(), limits.leeway, result)

  var surveyor = Surveyor(limits.highest, limits.leeway), best = found
  loop {
    below = Limits { ..limits, highest: best.steps() }
    plans = every_outcome(network, below.gas, below.highest, below.leeway) else return best
    lower = best_of(network, below, plans, best)
    if lower == best { return best }
    best = climb(network, limits, edit surveyor, lower, none)
  }
}

// The best plan for less gas that can be reached without opening any valve further.
pub fn best_reduction(network: Network, plan: Plan, gas: Int) -> Plan {
  proved require gas >= 0, plan.points.size == network.platform.wells.size
  claim obeys_rules(network, gas, result)
  claim every index, point in result.points { point.steps <= plan.points[index].steps }
  claim is_unbeaten(network, gas, plan.steps(), unbound, result)

  best_within(network, Limits { gas, highest: plan.steps() })
}

spec fn is_within(network: Network, limits: Limits, plan: Plan) -> Bool {
  is_eligible(network, limits.gas, limits.highest, limits.leeway, plan)
}

fn fits(network: Network, limits: Limits, plan: Plan) -> Bool {
  claim result == is_within(network, limits, plan)

  plan.points.size == limits.highest.size
    and (every index, point in plan.points { point.steps <= limits.highest[index] })
    and limits.leeway.allows(plan.steps())
    and is_allowed(network, limits.gas, plan)
}

// Trying every combination finds the most oil by itself. The climbs go first all the same, so that
// a tie is settled in the same way on a small platform as on a large one.
fn best_within(network: Network, limits: Limits) -> Plan {
  proved require limits.gas >= 0, limits.highest.size == network.platform.wells.size
  proved require limits.leeway == unbound
  claim is_within(network, limits, result)
  claim is_unbeaten(network, limits.gas, limits.highest, unbound, result)

  var surveyor = Surveyor(limits.highest)
  found = explore(network, limits, edit surveyor)
  if every_outcome(network, limits.gas, limits.highest, unbound) is some(plans) {
    best_of(network, limits, plans, found)
  } else {
    regroup(network, limits, edit surveyor, found)
  }
}

// The best of these plans that fits and beats `found`, or else `found`.
fn best_of(network: Network, limits: Limits, plans: [Plan], found: Plan) -> Plan {
  proved require is_within(network, limits, found)
  claim is_within(network, limits, result)
  claim is_as_good(network.platform, limits.leeway, result, found)
  claim every plan in plans {
    if is_within(network, limits, plan) {
      is_as_good(network.platform, limits.leeway, result, plan)
    }
  }

  better = plans.filter(plan => beats(network.platform, limits.leeway, plan, found))
  best_fit(network, limits, better) else found
}

// The plan that fits with the most oil, then the fewest turns, and then the least gas.
fn best_fit(network: Network, limits: Limits, plans: [Plan]) -> Plan? {
  claim if result is some(best) { is_within(network, limits, best) and plans.has(best) }
  claim every plan in plans {
    if is_within(network, limits, plan) {
      result is some(best) and is_as_good(network.platform, limits.leeway, best, plan)
    }
  }

  platform = network.platform
  ranked = plans.sorted_by(plan => {
    (-plan.oil(platform), limits.leeway.turns(plan.steps()), plan.gas(platform))
  })

  prove every plan in plans { ranked.has(plan) }
  prove every i in 0..ranked.size {
    every j in i..ranked.size { is_as_good(platform, limits.leeway, ranked[i], ranked[j]) }
  }

  for at, plan in ranked {
    invariant every earlier in 0..at { not is_within(network, limits, ranked[earlier]) }

    if fits(network, limits, plan) { return plan }
  }

  none
}

// A well that has to stay open, or stay shut, for one climb. If it's fixed, its valve isn't turned
// at all.
data Pin { well: Size, is_open: Bool, is_fixed: Bool = false }

// Wells on one pipeline can crowd each other out, so a plan that no proposal improves may still
// have the wrong ones open. This pins each well the other way in turn, and lets the rest adjust to
// that.
fn explore(network: Network, limits: Limits, edit surveyor: Surveyor) -> Plan {
  proved require limits.gas >= 0, limits.highest.size == network.platform.wells.size
  proved require limits.leeway == unbound
  claim is_within(network, limits, result)

  start = all_shut(network)
  wells = pinning_order(network, edit surveyor)
  var best = climb(network, limits, edit surveyor, start, none), turn = 0, last_gain = 0
  while turn < last_gain + wells.size and surveyor.moves_listed < effort_limit {
    well = wells[turn % wells.size]
    pin = Pin { well, is_open: best.points[well].steps == 0 }
    turn += 1
    for fresh in fresh_starts(network, limits, edit surveyor, best, pin) {
      adjusted = climb(network, limits, edit surveyor, fresh, pin)
      next = climb(network, limits, edit surveyor, adjusted, none)
      if next.oil(network.platform) > best.oil(network.platform) {
        best = next
        last_gain = turn
      }
    }
  }

  best
}

// The wells that can flow at all, by the most oil that each would give alone. Those that need
// company come last, unless all of their neighbors do too, since then only a pin will open any.
fn pinning_order(network: Network, edit surveyor: Surveyor) -> List<Size> {
  menus = surveyor.survey(network, all_shut(network))
  List
    .filled_by(menus.size, well => Size(well))
    .filter(well => not surveyor.live_settings(network, well).is_empty())
    .sorted_by(well => {
      members = network.systems[network.system_of[well]].members
      has_a_start = members.any(member => not menus[member.well].is_empty())
      (has_a_start, menus[well].is_empty(), -(menus[well].max_by(move => move.oil)?.oil else 0.0))
    })
}

// Plans in which the pinned well's neighbors are shut, so that they can be chosen again. A well
// that's pinned open starts once with the least gas that it can, and once with the most. If it
// can't flow alone, it starts in the company that gives the most oil.
fn fresh_starts(
  network: Network,
  limits: Limits,
  edit surveyor: Surveyor,
  plan: Plan,
  pin: Pin,
) -> List<Plan> {
  claim every fresh in result { is_within(network, limits, fresh) }

  cleared = without_system(plan, network.systems[network.system_of[pin.well]])
  if not pin.is_open { return [cleared].filter(each => fits(network, limits, each)) }

  // If the other systems leave the well no room, they have to start again too.
  for base in [cleared, all_shut(network)] {
    menu = copy surveyor.survey(network, base)[pin.well]
    if menu.is_empty() {
      for opening in openings_in_company(network, edit surveyor, limits.gas, base, pin.well) {
        if fits(network, limits, opening) { return [opening] }
      }
    }

    openings = menu
      .filter_map(move => surveyor.turned(network, base, [move.setting]))
      .filter(each => fits(network, limits, each))
    if openings.size > 0 { return [openings[0], openings[openings.size - 1]] }
  }

  []
}

fn without_system(take plan: Plan, system: System) -> Plan {
  for member in system.members { plan.points[member.well] = shut }
  plan
}

// Climbs again from the best rough plan for each system of several wells: once with what the other
// systems leave it, and once with the first call on the gas and the water handling.
fn regroup(network: Network, limits: Limits, edit surveyor: Surveyor, take found: Plan) -> Plan {
  proved require limits.gas >= 0, limits.leeway == unbound, is_within(network, limits, found)
  claim is_within(network, limits, result)

  systems = network.systems.filter(system => system.members.size > 1)
  closed = all_shut(network)
  var best = found
  for system in systems {
    var bases: List<Plan> = [without_system(best, system), closed]
    bases.dedup()
    for base in bases {
      if surveyor.moves_listed >= effort_limit { return best }
      plans =
        rough_plans(network, edit surveyor, limits.gas, base, system, rough_budget / systems.size)
      if plans.is_empty() { continue }
      next = climb(network, limits, edit surveyor, best_of(network, limits, plans, closed), none)
      if next.oil(network.platform) > best.oil(network.platform) { best = next }
    }
  }

  best
}

// Improves the plan until no proposal does.
fn climb(
  network: Network,
  limits: Limits,
  edit surveyor: Surveyor,
  take start: Plan,
  pin: Pin?,
) -> Plan {
  proved require is_within(network, limits, start)
  claim is_within(network, limits, result)
  claim is_as_good(network.platform, limits.leeway, result, start)

  var best = start
  loop {
    invariant is_as_good(network.platform, limits.leeway, best, old start)

    var menus = surveyor.survey(network, best)
    if pin is some(held) {
      menus[held.well].retain(
        move => not held.is_fixed and (move.setting.steps > 0) == held.is_open
      )
    }

    var moved = Set<Size>()
    turns = limits.leeway.max_turns - limits.leeway.turns(best.steps())
    room = Room { ..room_left(network.platform, limits.gas, best), turns }
    (large, small) = parallel.both_complete(
      () => rearrangements(menus, room, rearrangements_tried),
      () => small_changes(menus, room),
    )

    var proposals = large + small
    proposals.sort_by(proposal => -proposal.oil)
    while parallel.find_where(
      proposals,
      each => attempt(network, limits, surveyor, best, pin, each) is not none,
    ) is some(at) {
      best =
        attempt(network, limits, surveyor, best, pin, proposals[at]) else panic("it just worked")

      // A well's menu is out of date once it has moved.
      moved.extend(proposals[at].moves.map(move => move.setting.well))
      proposals = proposals[at + 1..].filter(each => {
        not each.moves.any(move => moved.has(move.setting.well))
      })
    }

    if moved.is_empty() { return best }
  }
}

// The plan that a proposal leads to, if that's allowed and has more oil.
fn attempt(
  network: Network,
  limits: Limits,
  surveyor: Surveyor,
  plan: Plan,
  pin: Pin?,
  proposal: Proposal,
) -> Plan? {
  claim if result is some(next) {
    is_within(network, limits, next)
      and exact_oil(network.platform, next) > exact_oil(network.platform, plan)
  }

  next = try surveyor.turned(network, plan, proposal.moves.map(move => move.setting))
  if pin is some(held) and (next.points[held.well].steps > 0) != held.is_open { return none }
  if next.oil(network.platform) <= plan.oil(network.platform) { return none }
  if fits(network, limits, next) { next } else { none }
}
