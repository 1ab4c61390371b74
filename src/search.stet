// Looks for the plan with the most oil. It starts with every well shut, and only ever moves to a
// plan that has passed the check of the rules.
import ./knapsack { rearrangements }
import ./network { Network }
import ./plan { Plan, all_shut, is_allowed, obeys_rules, units_per_sm3 }
import ./propose { Room, small_changes }
import ./survey { Surveyor, sm3 }

const rearrangements_tried = 40

pub fn best_plan(network: Network) -> Plan {
  claim obeys_rules(network, network.platform.gas_capacity(), result)

  platform = network.platform
  gas = platform.gas_capacity()
  highest = platform.wells.map(well => {
    Size(min(well.max_injection_sm3d else gas, gas) / platform.valve_step_sm3d)
  })

  var surveyor = Surveyor(highest)
  climb(network, gas, edit surveyor, all_shut(network))
}

// Improves the plan until no proposal does.
fn climb(network: Network, gas: Int, edit surveyor: Surveyor, take start: Plan) -> Plan {
  proved require obeys_rules(network, gas, start)
  claim obeys_rules(network, gas, result)

  var best = start
  loop {
    menus = surveyor.survey(network, best)
    var moved = Set<Size>()
    room = room_left(network, gas, best)
    var proposals = rearrangements(menus, room, rearrangements_tried) + small_changes(menus, room)
    proposals.sort_by(proposal => -proposal.oil)
    for proposal in proposals {
      // A well's menu is out of date once it has moved.
      if proposal.moves.any(move => moved.has(move.setting.well)) { continue }
      settings = proposal.moves.map(move => move.setting)
      next = surveyor.turned(network, best, settings) else continue
      if is_better(network, gas, next, best) {
        best = next
        moved.extend(settings.map(setting => setting.well))
      }
    }

    if moved.is_empty() { return best }
  }
}

fn is_better(network: Network, gas: Int, next: Plan, best: Plan) -> Bool {
  next.oil(network.platform) > best.oil(network.platform) and is_allowed(network, gas, next)
}

fn room_left(network: Network, gas: Int, plan: Plan) -> Room {
  platform = network.platform
  Room {
    steps: (gas - plan.gas(platform)).floor_div(platform.valve_step_sm3d),
    water: sm3(platform.water_limit_sm3d * units_per_sm3 - plan.water(platform)),
  }
}
