// What the platform gives with its valves where they are today, and which rules that breaks.
import ./balance { Curves, Setting, steady_points }
import ./network { Network }
import ./plan { Plan, Point, is_in_range, is_steady, obeys_rules, units_per_sm3 }

// Returns none if the file doesn't give today's settings. In a system that has no stable flow, the
// wells keep their steps and have no liters.
pub fn todays_plan(network: Network) -> Plan? {
  claim (result is none)
    == (network.platform.wells.is_empty()
      or network.platform.wells.any(well => well.steps_now is none))
  claim if result is some(today) {
    today.points.size == network.platform.wells.size
      and every index, well in network.platform.wells {
        well.steps_now == today.points[index].steps
      }
  }

  wells = network.platform.wells
  if wells.is_empty() or wells.any(well => well.steps_now is none) { return none }
  steps = wells.map(well => well.steps_now else panic("every well has it"))

  var curves = Curves(), liters = List.filled(steps.size, Size(0))
  curves.prepare(network, List.filled_by(steps.size, well => Setting { well, steps: steps[well] }))
  for system in network.systems {
    own = system.members.map(member => steps[member.well])
    points = steady_points(network, curves, system, own) else continue
    for at, member in system.members { liters[member.well] = points[at].liters }
  }

  Plan {
    points: List.filled_by(steps.size, well => Point { steps: steps[well], liters: liters[well] }),
  }
}

pub table Rule | text: Str {
  gas          | "gas"
  injection    | "injection range"
  stable_flow  | "stable flow"
  water        | "water"
}

// Without stable flow there's no telling how much water there is, so that isn't judged.
pub fn broken_rules(network: Network, today: Plan) -> List<Rule> {
  proved require today.points.size == network.platform.wells.size
  claim result.is_empty() == obeys_rules(network, network.platform.gas_capacity(), today)

  platform = network.platform
  var broken = List<Rule>()
  if today.gas(platform) > platform.gas_capacity() { broken.push(:gas) }
  if any index, point in today.points {
    point.steps > 0 and not is_in_range(platform, platform.wells[index], point.steps)
  } {
    broken.push(:injection)
  }

  if today.points.any(point => (point.steps == 0) != (point.liters == 0))
      or not is_steady(network, today) {
    broken.push(:stable_flow)
  } else if today.water(platform) > platform.water_limit_sm3d * units_per_sm3 {
    broken.push(:water)
  }

  broken
}
