// What to turn down, and in what order, when a compressor is lost.
//
// Cutting one well lowers the back pressure on its neighbors, which then give more water. So it
// isn't enough for the last stage to be allowed: each one on the way is solved and checked too.
import ./balance { Curves, rebalance, settings_of }
import ./leeway { unbound }
import ./network { Network }
import ./plan { Plan, is_allowed, obeys_rules }
import ./search { best_reduction, is_unbeaten }

// The plans to pass through, in order. There are none if the other compressors are enough.
pub data Cutback { stages: List<Plan> }

// The stages end within the gas that's left, and there are none unless the plan takes more.
pub spec fn is_safe(network: Network, plan: Plan, gas_left: Int, cutback: Cutback) -> Bool {
  opaque

  stages = cutback.stages
  gas = plan.points.sum(point => point.steps) * network.platform.valve_step_sm3d
  descends(network, plan, stages)
    and obeys_rules(network, gas_left, stages.last() else plan)
    and (stages.size == 0) == (gas <= gas_left)
    // Only the last stage may have several cuts.
    and every index in 0..stages.size - 1 {
      turns_one_at_most(before_stage(plan, stages, index), stages[index])
    }
}

// Every stage obeys the rules, and is reached by turning valves down.
spec fn descends(network: Network, plan: Plan, stages: [Plan]) -> Bool {
  turns_down(plan, stages)
    and every stage in stages { obeys_rules(network, network.platform.gas_capacity(), stage) }
}

// Every stage turns down some valve that no earlier stage has turned, and opens none.
pub spec fn turns_down(plan: Plan, stages: [Plan]) -> Bool {
  every index, stage in stages {
    before = before_stage(plan, stages, index)
    opens_nothing(before, stage)
      and closes_something(before, stage)
      and turns_none_again(plan, before, stage)
  }
}

pub spec fn before_stage(plan: Plan, stages: [Plan], index: Int) -> Plan {
  stages.get(index - 1) else plan
}

pub spec fn steps_at(plan: Plan, well: Int) -> Int { plan.points.get(well)?.steps else 0 }

spec fn opens_nothing(before: Plan, after: Plan) -> Bool {
  before.points.size == after.points.size
    and every index, point in after.points { point.steps <= before.points[index].steps }
}

spec fn closes_something(before: Plan, after: Plan) -> Bool {
  any well, point in after.points { point.steps < steps_at(before, well) }
}

// A valve that's turned was still where the plan had it.
pub spec fn turns_none_again(plan: Plan, before: Plan, after: Plan) -> Bool {
  every well, point in before.points {
    steps_at(after, well) == point.steps or point.steps == steps_at(plan, well)
  }
}

spec fn turns_one_at_most(before: Plan, after: Plan) -> Bool {
  every well, point in after.points {
    every other in 0..well {
      point.steps == steps_at(before, well) or steps_at(after, other) == steps_at(before, other)
    }
  }
}

// Rule 6, for a cutback that has something to cut. `best_plan` claims it for one that hasn't,
// unless its plan is passed up.
spec fn keeps_the_most(network: Network, plan: Plan, gas_left: Int, cutback: Cutback) -> Bool {
  opaque

  if cutback.stages.last() is some(end) {
    is_unbeaten(network, gas_left, plan.points.map(point => point.steps), unbound, end)
  } else {
    true
  }
}

// There's a safe cutback for the loss of each compressor, in the platform's order.
pub spec fn covers_every_loss(network: Network, plan: Plan, cutbacks: [Cutback]) -> Bool {
  compressors = network.platform.compressors
  cutbacks.size == compressors.size and every index, cutback in cutbacks {
    gas_left = compressors.without(index).sum(other => other.capacity_sm3d)
    is_safe(network, plan, gas_left, cutback) and keeps_the_most(network, plan, gas_left, cutback)
  }
}

pub fn cutbacks(network: Network, plan: Plan) -> List<Cutback> {
  proved require obeys_rules(network, network.platform.gas_capacity(), plan)
  claim covers_every_loss(network, plan, result)

  compressors = network.platform.compressors
  var found = List<Cutback>()
  for index, lost in compressors {
    invariant found.size == index and every at, cutback in found {
      gas_left = network.platform.gas_capacity() - compressors[at].capacity_sm3d
      is_safe(network, plan, gas_left, cutback) and keeps_the_most(network, plan, gas_left, cutback)
    }

    twin = compressors[..index].find_where(other => other.capacity_sm3d == lost.capacity_sm3d)
    found.push(
      if twin is some(at) {
        copy found[at]
      } else {
        cut_back(network, plan, network.platform.gas_capacity() - lost.capacity_sm3d)
      }
    )
  }

  found
}

fn cut_back(network: Network, plan: Plan, gas_left: Int) -> Cutback {
  proved require obeys_rules(network, network.platform.gas_capacity(), plan)
  proved require 0 <= gas_left <= network.platform.gas_capacity()
  claim is_safe(network, plan, gas_left, result)
  claim keeps_the_most(network, plan, gas_left, result)

  if plan.gas(network.platform) <= gas_left { return Cutback { stages: [] } }
  target = best_reduction(network, plan, gas_left)
  var curves = Curves(), stages = List<Plan>(), now = copy plan
  curves.prepare(network, settings_of(plan))
  curves.prepare(network, settings_of(target))

  // The target is the last stage. If no cut can be made alone, the rest are made together there.
  while cheapest_cut(network, curves, now, target) is some(next) {
    invariant now == (stages.last() else plan) and opens_nothing(now, target)
    invariant closes_something(now, target) and turns_none_again(plan, now, target)
    invariant descends(network, plan, stages)
    invariant every index, stage in stages {
      turns_one_at_most(before_stage(plan, stages, index), stage)
    }

    stages.push(next)
    now = next
  }

  stages.push(target)
  Cutback { stages }
}

// Takes one more well to its target: of those that can go now, the one that loses the least oil for
// the gas that it frees. Returns none if none can, or if only one is left.
fn cheapest_cut(network: Network, curves: Curves, now: Plan, target: Plan) -> Plan? {
  claim if result is some(next) {
    obeys_rules(network, network.platform.gas_capacity(), next) and is_one_cut(now, next, target)
  }

  platform = network.platform
  cuts = settings_of(target).filter(cut => cut.steps < now.points[cut.well].steps)
  if cuts.size <= 1 { return none }
  outcomes = cuts.filter_map(cut => rebalance(network, curves, now, [cut])).sorted_by(next => {
    F64(now.oil(platform) - next.oil(platform)) / F64(now.gas(platform) - next.gas(platform))
  })

  for next in outcomes {
    if is_on_the_way(now, next, target) and is_allowed(network, platform.gas_capacity(), next) {
      return next
    }
  }

  none
}

// One valve has gone all the way to its target, and some other still has to.
spec fn is_one_cut(now: Plan, next: Plan, target: Plan) -> Bool {
  opens_nothing(now, next)
    and opens_nothing(next, target)
    and closes_something(now, next)
    and closes_something(next, target)
    and turns_one_at_most(now, next)
    and turns_none_again(now, next, target)
}

// A cut can kill its own well, if that can't flow until its neighbors have been cut too. It can
// also kill a neighbor that needs its gas to lighten their riser. Either way, it has to wait.
fn is_on_the_way(now: Plan, next: Plan, target: Plan) -> Bool {
  claim result == is_one_cut(now, next, target)

  if not (now.points.size == next.points.size == target.points.size) { return false }
  turned = first_cut(now, next) else return false
  first_cut(next, target) is not none and every well, point in next.points {
    point.steps == (if well == turned { target } else { now }).points[well].steps
      and point.steps >= target.points[well].steps
  }
}

// The first well whose valve is turned down.
fn first_cut(before: Plan, after: Plan) -> Size? {
  for well, point in after.points {
    if point.steps < before.points[well].steps { return well }
  }

  none
}
