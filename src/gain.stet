// Whether the best plan adds enough oil to be worth turning valves for.
import ./network { Network }
import ./plan { Plan, is_allowed, to_tenths }
import ./today { todays_plan }

// If the best plan is passed up, `plan` is today's settings.
pub data Decision { plan: Plan, passed_up: Plan? = none }

pub fn weigh_gain(network: Network, take best: Plan) -> Decision {
  platform = network.platform
  if platform.min_gain_sm3d is some(minimum)
      and todays_plan(network) is some(today)
      and best.steps() != today.steps()
      and printed_change(today.oil(platform), best.oil(platform)) < 10 * minimum
      // Settings that break a rule can't be the plan, however little there is to gain.
      and is_allowed(network, platform.gas_capacity(), today) {
    return Decision { plan: today, passed_up: best }
  }

  Decision { plan: best }
}

// In tenths of a Sm3. It's the difference of the two volumes as they're printed, so that the
// figures add up for a reader.
pub fn printed_change(from: Int, to: Int) -> Int { to_tenths(to) - to_tenths(from) }
