// Looks for a plan that keeps the rules, starting from settings that don't.
//
// A climb has to start from an allowed plan, and the holds or `max_turns` may rule out shutting
// every well. So this turns one valve at a time, and always goes on from the settings that are
// nearest to being allowed. It pays little heed to the oil, which the climb wins back.
import parallel
import ./balance { Curves, Setting, overloaded_points, steady_points }
import ./leeway { Leeway }
import ./network { Network }
import ./plan { Plan, all_shut, is_in_range }
import ./survey { Surveyor, sm3 }

const trials_kept = 1000

// Each system has an overload, which is 0 if all of its open wells flow. The strain is about how
// many more turns it would take to keep the rules.
data Trial { plan: Plan, overloads: List<F64>, strain: F64, is_checked: Bool = false }

// What stays the same through one repair. `settings` has all that the valves may be turned to.
type Repair {
  network: read Network,
  gas: Int,
  leeway: read Leeway,
  curves: read Curves,
  settings: List<Setting>,
}

// Held valves start at today's setting, and the others at their `wanted` steps, or shut if those
// can't be used. It gives up after solving `patience` settings without getting any nearer. The plan
// hasn't been checked against the rules.
pub fn repaired(
  network: Network,
  edit surveyor: Surveyor,
  gas: Int,
  wanted: [Size],
  patience: Int,
) -> Plan? {
  leeway = copy surveyor.leeway
  var settings = List<Setting>(), steps = List<Size>()
  for well, valve in leeway.valves {
    first = Setting { well, steps: if valve.is_held { valve.steps_now } else { wanted[well] } }
    surveyor.prepare(network, [first])
    steps.push(if is_usable(network, surveyor.curves, first) { first.steps } else { 0 })
    if valve.is_held {
      if steps[well] != valve.steps_now { return none }
    } else {
      settings.push(Setting { well, steps: 0 })
      settings.extend(surveyor.live_settings(network, well))
    }
  }

  repair = Repair { network, gas, leeway, curves: surveyor.curves, settings }
  var start = Trial {
    plan: all_shut(network),
    overloads: List.filled(network.systems.size, 0.0),
    strain: 0.0,
  }

  for index in 0..network.systems.size { start = repair.with_system(start, index, steps) }
  repair.search(start, patience)
}

// Whether the setting is shut, or in range and able to flow against the separator alone.
fn is_usable(network: Network, curves: Curves, setting: Setting) -> Bool {
  platform = network.platform
  setting.steps == 0
    or (is_in_range(platform, platform.wells[setting.well], setting.steps)
      and curves.has_curve(setting))
}

fn Repair.search(self, start: Trial, patience: Int) -> Plan? {
  var trials: List<Trial> = [start], seen = Set<List<Size>>()
  var least = F64.infinity(), fruitless = 0
  while fruitless < patience {
    trials.sort_by(trial => (-trial.strain, trial.plan.oil(@network.platform)))
    trials.remove_range(0, max(trials.size - trials_kept, 0))
    trial = try trials.pop()

    // The check for stable flow is slow, so it's put off until a trial comes up.
    if not trial.is_checked {
      trials.push(Trial {
        ..trial,
        strain: trial.strain + F64(@unsteady_systems(trial)),
        is_checked: true,
      })

      continue
    }

    if trial.strain == 0.0 { return trial.plan }

    // It can only go round in circles while it gets no nearer, so that's all that it has to
    // remember.
    if trial.strain < least { seen.clear() }
    next = @neighbors(trial, edit seen)
    fruitless = if trial.strain < least { 0 } else { fruitless + next.size }
    least = min(least, trial.strain)
    trials.append(next)
  }

  none
}

// The trials that one turn leads to. None adds a turn past `max_turns`.
fn Repair.neighbors(self, trial: Trial, edit seen: Set<List<Size>>) -> List<Trial> {
  now = trial.plan.steps()
  most_turns = max(@leeway.max_turns, @leeway.turns(now))
  var fresh = List<(Size, List<Size>)>()
  for setting in @settings {
    var steps = copy now
    steps[setting.well] = setting.steps
    if @leeway.turns(steps) > most_turns or seen.has(steps) { continue }
    seen.add(steps)
    fresh.push((@network.system_of[setting.well], steps))
  }

  parallel.map(fresh, ((system, steps)) => @with_system(trial, system, steps))
}

// The trial with one system solved again, at its members' `steps`.
fn Repair.with_system(self, trial: Trial, index: Size, steps: [Size]) -> Trial {
  system = @network.systems[index]
  own = system.members.map(member => steps[member.well])
  var plan = copy trial.plan, overloads = copy trial.overloads
  (points, bars_over) = overloaded_points(@network, @curves, system, own)
  for at, member in system.members { plan.points[member.well] = points[at] }

  // One turn would shut an overloaded well, so it counts for less than 1 however bad it is.
  overloads[index] = bars_over.sum(bar => 1.0 - 5.0 / (bar + 10.0))
  Trial { strain: overloads.sum() + @excess(plan), plan, overloads }
}

// How far the plan is over its limits. Gas and water are counted in one well's even share of them.
fn Repair.excess(self, plan: Plan) -> F64 {
  platform = @network.platform
  gas = part_over(F64(plan.gas(platform)), F64(@gas))
  water = part_over(sm3(plan.water(platform)), F64(platform.water_limit_sm3d))
  turns = max(@leeway.turns(plan.steps()) - @leeway.max_turns, 0)
  (gas + water) * F64(plan.points.size) + F64(turns)
}

fn part_over(amount: F64, limit: F64) -> F64 { max(amount - limit, 0.0) / max(limit, 1.0) }

// Of those whose wells all flow.
fn Repair.unsteady_systems(self, trial: Trial) -> Int {
  var count = 0
  for index, system in @network.systems {
    steps = trial.plan.steps_in(system)
    if trial.overloads[index] == 0.0 and steady_points(@network, @curves, system, steps) is none {
      count += 1
    }
  }

  count
}
