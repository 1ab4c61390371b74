// The order in which to turn the valves, from today's settings to the plan.
//
// Today's settings may break the rules, so a stage is solved afresh, and not from the one before.
import parallel
import ./balance { Curves, Setting, all_flowing_after, settings_of }
import ./cutback { steps_at }
import ./network { Network }
import ./plan { Plan, is_allowed, obeys_rules }
import ./turns { turns_each_once }

// The plans to pass through, in order. There are none if the plan is today's settings.
pub data Route { today: Plan, stages: List<Plan> }

// Rule 7
pub spec fn leads_to(network: Network, route: Route, plan: Plan) -> Bool {
  route.today.points.size == plan.points.size
    and turns_each_once(route.today, route.stages)
    and every stage in route.stages { obeys_rules(network, network.platform.gas_capacity(), stage) }
    and if route.stages.last() is some(end) { end == plan } else { is_set_as(route.today, plan) }
}

spec fn is_set_as(now: Plan, plan: Plan) -> Bool {
  every well, point in plan.points { steps_at(now, well) == point.steps }
}

// It keeps the rules. Some valves have gone straight to the plan's settings, and the others haven't
// moved.
spec fn is_a_stage(network: Network, now: Plan, next: Plan, plan: Plan) -> Bool {
  next.points.size == plan.points.size
    and obeys_rules(network, network.platform.gas_capacity(), next)
    and (any well, point in next.points { point.steps != steps_at(now, well) })
    and every well, point in next.points {
      point.steps == steps_at(now, well) or point.steps == steps_at(plan, well)
    }
}

pub fn route_to(network: Network, today: Plan, plan: Plan) -> Route {
  proved require obeys_rules(network, network.platform.gas_capacity(), plan)
  proved require today.points.size == plan.points.size
  claim result.today == today and leads_to(network, result, plan)

  var curves = Curves(), stages = List<Plan>(), now = copy today
  curves.prepare(network, settings_of(today))
  curves.prepare(network, settings_of(plan))
  while not turns_left(now, plan).is_empty() {
    invariant now == (stages.last() else today) and now.points.size == plan.points.size
    invariant every well, point in now.points {
      point.steps == steps_at(today, well) or point.steps == steps_at(plan, well)
    }

    invariant turns_each_once(today, stages)
    invariant every stage in stages { obeys_rules(network, network.platform.gas_capacity(), stage) }
    invariant if stages.size > 0 and is_set_as(now, plan) { now == plan }

    next = best_single_turn(network, curves, now, plan) else gathered(network, curves, now, plan)
    now = if turns_left(next, plan).is_empty() { copy plan } else { next }
    stages.push(now)
  }

  Route { today, stages }
}

fn turns_left(now: Plan, plan: Plan) -> List<Setting> {
  proved require now.points.size == plan.points.size
  claim result.is_empty() == is_set_as(now, plan)

  settings_of(plan).filter(turn => turn.steps != now.points[turn.well].steps)
}

// The allowed stage with the most oil that one turn leads to. The sort is stable, so a tie goes to
// the first in the file.
fn best_single_turn(network: Network, curves: Curves, now: Plan, plan: Plan) -> Plan? {
  proved require now.points.size == plan.points.size
  claim if result is some(next) { is_a_stage(network, now, next, plan) }

  parallel
    .map(turns_left(now, plan), turn => all_flowing_after(network, curves, now, [turn]))
    .filter_map(next => copy next)
    .sorted_by(next => -next.oil(network.platform))
    .first_where(next => can_come_next(network, now, next, plan))
}

// Gathers turns until they lead to an allowed stage, which all of them together do.
fn gathered(network: Network, curves: Curves, now: Plan, plan: Plan) -> Plan {
  proved require now.points.size == plan.points.size, not is_set_as(now, plan)
  proved require obeys_rules(network, network.platform.gas_capacity(), plan)
  claim is_a_stage(network, now, result, plan)

  downs_first = turns_left(now, plan).sorted_by(turn => turn.steps > now.points[turn.well].steps)
  for count in 2..downs_first.size {
    next = all_flowing_after(network, curves, now, downs_first[..count]) else continue
    if can_come_next(network, now, next, plan) { return next }
  }

  copy plan
}

fn can_come_next(network: Network, now: Plan, next: Plan, plan: Plan) -> Bool {
  proved require now.points.size == plan.points.size
  claim result == is_a_stage(network, now, next, plan)

  next.points.size == plan.points.size
    and (any well, point in next.points { point.steps != now.points[well].steps })
    and (every well, point in next.points {
      point.steps == now.points[well].steps or point.steps == plan.points[well].steps
    })
    and is_allowed(network, network.platform.gas_capacity(), next)
}
