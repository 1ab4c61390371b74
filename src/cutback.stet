// What to turn down, and in what order, when a compressor is lost.
//
// Cutting one well lowers the back pressure on its neighbors, which then give more water. So it
// isn't enough for the last stage to be allowed: each one on the way is solved and checked too.
import ./balance { Curves, Setting, rebalance }
import ./network { Network }
import ./plan { Plan, is_allowed, obeys_rules }
import ./search { best_reduction }

// The plans to pass through, in order. There are none if the other compressors are enough.
pub data Cutback { stages: List<Plan> }

// Where the stages end takes no more gas than is left.
pub spec fn is_safe(network: Network, plan: Plan, gas_left: Int, cutback: Cutback) -> Bool {
  descends(network, plan, cutback.stages)
    and obeys_rules(network, gas_left, cutback.stages.last() else plan)
}

// Every stage obeys the rules, and opens no valve further than the one before it.
spec fn descends(network: Network, plan: Plan, stages: [Plan]) -> Bool {
  every index, stage in stages {
    obeys_rules(network, network.platform.gas_capacity(), stage)
      and opens_nothing(if index == 0 { plan } else { stages[index - 1] }, stage)
  }
}

spec fn opens_nothing(before: Plan, after: Plan) -> Bool {
  before.points.size == after.points.size
    and every index, point in after.points { point.steps <= before.points[index].steps }
}

// There's a safe cutback for the loss of each compressor, in the platform's order.
pub spec fn covers_every_loss(network: Network, plan: Plan, cutbacks: [Cutback]) -> Bool {
  compressors = network.platform.compressors
  cutbacks.size == compressors.size and every index, cutback in cutbacks {
    gas_left = compressors.without(index).sum(other => other.capacity_sm3d)
    is_safe(network, plan, gas_left, cutback)
  }
}

pub fn cutbacks(network: Network, plan: Plan) -> List<Cutback> {
  proved require obeys_rules(network, network.platform.gas_capacity(), plan)
  claim covers_every_loss(network, plan, result)

  compressors = network.platform.compressors
  var found = List<Cutback>()
  for index, lost in compressors {
    twin = compressors[..index].find_where(other => other.capacity_sm3d == lost.capacity_sm3d)
    found.push(
      if twin is some(at) {
        copy found[at]
      } else {
        cut_back(network, plan, network.platform.gas_capacity() - lost.capacity_sm3d)
      }
    )
  }

  found
}

fn cut_back(network: Network, plan: Plan, gas_left: Int) -> Cutback {
  proved require obeys_rules(network, network.platform.gas_capacity(), plan)
  proved require 0 <= gas_left <= network.platform.gas_capacity()
  claim is_safe(network, plan, gas_left, result)

  if plan.gas(network.platform) <= gas_left { return Cutback { stages: [] } }
  target = best_reduction(network, plan, gas_left)
  var curves = Curves(), stages = List<Plan>(), now = copy plan
  curves.prepare(network, settings_of(plan))
  curves.prepare(network, settings_of(target))

  // The target is the last stage. If no cut can be made alone, the rest are made together there.
  while cheapest_cut(network, curves, now, target) is some(next) {
    invariant now == (stages.last() else plan) and opens_nothing(now, target)

    stages.push(next)
    now = next
  }

  stages.push(target)
  Cutback { stages }
}

// Takes one more well to its target: of those that can go now, the one that loses the least oil for
// the gas that it frees. Returns none if none can, or if only one is left.
fn cheapest_cut(network: Network, curves: Curves, now: Plan, target: Plan) -> Plan? {
  claim if result is some(next) {
    obeys_rules(network, network.platform.gas_capacity(), next)
      and opens_nothing(now, next)
      and opens_nothing(next, target)
  }

  platform = network.platform
  cuts = settings_of(target).filter(cut => cut.steps < now.points[cut.well].steps)
  if cuts.size <= 1 { return none }
  outcomes = cuts.filter_map(cut => rebalance(network, curves, now, [cut])).sorted_by(next => {
    F64(now.oil(platform) - next.oil(platform)) / F64(now.gas(platform) - next.gas(platform))
  })

  for next in outcomes {
    if is_on_the_way(now, next, target) and is_allowed(network, platform.gas_capacity(), next) {
      return next
    }
  }

  none
}

// A cut can take a well past its target, if it can't flow until its neighbors have been cut too.
fn is_on_the_way(now: Plan, next: Plan, target: Plan) -> Bool {
  claim result == (opens_nothing(now, next) and opens_nothing(next, target))

  now.points.size == next.points.size == target.points.size and every index, point in next.points {
    target.points[index].steps <= point.steps <= now.points[index].steps
  }
}

fn settings_of(plan: Plan) -> List<Setting> {
  List.filled_by(plan.points.size, well => Setting { well, steps: plan.points[well].steps })
}
