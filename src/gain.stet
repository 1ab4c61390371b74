// Whether the best plan adds enough oil to be worth turning valves for.
import ./leeway { keeps_to_today }
import ./network { Network }
import ./plan { Plan, exact_oil, is_allowed, obeys_rules, to_tenths }
import ./platform { Platform }
import ./today { todays_plan }

// If the best plan is passed up, `plan` is today's settings.
pub data Decision { plan: Plan, passed_up: Plan? = none }

// Rule 10
pub spec fn is_passed_up(network: Network, best: Plan) -> Bool {
  platform = network.platform
  platform.min_gain_sm3d is some(minimum)
    and todays_plan(network) is some(today)
    and obeys_rules(network, platform.gas_capacity(), today)
    and best.steps() != today.steps()
    and gain_in_tenths(platform, today, best) < 10 * minimum
}

// Each plan's oil is rounded to a tenth of a Sm3 first.
pub spec fn gain_in_tenths(platform: Platform, today: Plan, best: Plan) -> Int {
  (exact_oil(platform, best) + 500_000) / 1_000_000
    - (exact_oil(platform, today) + 500_000) / 1_000_000
}

pub fn weigh_gain(network: Network, take best: Plan) -> Decision {
  spec gas = network.platform.gas_capacity()
  proved require obeys_rules(network, gas, best)
  claim if is_passed_up(network, best) {
    result.plan == todays_plan(network) and result.passed_up == best
  } else {
    result.plan == best and result.passed_up is none
  }

  // No minimum lets a plan break rules 1 to 4, or rule 8.
  claim obeys_rules(network, gas, result.plan)
  claim if keeps_to_today(network.platform, best.steps()) {
    keeps_to_today(network.platform, result.plan.steps())
  }

  // Rounding never costs as much oil as the minimum, and never upsets a well for a tenth less.
  spec least = (network.platform.min_gain_sm3d else 0) * 10_000_000
  spec oil = exact_oil(network.platform, result.plan)
  claim result.plan == best or exact_oil(network.platform, best) - oil < least
  claim if least > 0 and todays_plan(network) is some(today) and obeys_rules(network, gas, today) {
    result.plan.steps() == today.steps()
      or oil - exact_oil(network.platform, today) > least - 1_000_000
  }

  platform = network.platform
  if platform.min_gain_sm3d is some(minimum)
      and todays_plan(network) is some(today)
      and best.steps() != today.steps()
      and printed_change(today.oil(platform), best.oil(platform)) < 10 * minimum
      // Settings that break a rule can't be the plan, however little there is to gain.
      and is_allowed(network, platform.gas_capacity(), today) {
    return Decision { plan: today, passed_up: best }
  }

  Decision { plan: best }
}

// In tenths of a Sm3. It's the difference of the two volumes as they're printed, so that the
// figures add up for a reader.
pub fn printed_change(from: Int, to: Int) -> Int { to_tenths(to) - to_tenths(from) }
