// Measures what turning each valve would do to the whole platform, if the others stayed as they
// are.
import parallel
import ./balance { Curves, Setting, balance, rebalance }
import ./leeway { Leeway, unbound }
import ./network { Network, System }
import ./plan { Plan, Point, units_per_sm3 }
import ./platform { Platform, Well }

// A valve with more settings than this is tried at this many, and at some where those are too far
// apart.
const spread = 16

// One valve's new setting, and what that adds to the platform's totals. Oil and water are in Sm3/d,
// and count what the well's neighbors lose or gain. Going back to today's setting gives back a
// turn.
pub data Move { setting: Setting, steps: Int, oil: F64, water: F64, turns: Int = 0 }

// The moves that are open to one well, from the least gas to the most.
pub type Menu = List<Move>

// `highest` has the most steps that each well may get.
pub type Surveyor {
  highest: List<Size>,
  pub readonly leeway: Leeway,
  pub readonly curves: Curves,
  pub readonly moves_listed: Int = 0,
  // The members' menus, by a system's index and their steps. A search comes back to many of these.
  known: Map<(Size, List<Size>), List<Menu>>,
}

pub fn Surveyor.new(take highest: List<Size>, take leeway: Leeway = unbound) -> Surveyor {
  Surveyor { highest, leeway, curves: Curves(), known: Map() }
}

// Returns a menu for each well.
pub fn Surveyor.survey(edit self, network: Network, plan: Plan) -> List<Menu> {
  var menus = List.filled(plan.points.size, List<Move>())
  for index, system in network.systems {
    key = (index, plan.steps_in(system))
    if not @known.has(key) { @known[key] = @measure(network, system, plan) }
    known = @known.get(key) else panic("it was just measured")
    for at, member in system.members { menus[member.well] = known[at] }
  }

  @moves_listed += menus.sum(menu => menu.size)
  menus
}

fn Surveyor.measure(edit self, network: Network, system: System, plan: Plan) -> List<Menu> {
  steps = plan.steps_in(system)
  choices = system.members.map(member => {
    @settings_to_try(network.platform, member.well, plan.points[member.well].steps)
  })

  @curves.prepare(network, choices.flat_map(settings => copy settings))
  @curves.prepare(network, system.members.map(member => {
    Setting { well: member.well, steps: plan.points[member.well].steps }
  }))

  var menus = parallel.filled_by(choices.size, at => {
    choices[at].filter_map(setting => @try_move(network, system, plan, at, setting))
  })

  for at, edit menu in menus {
    if steps[at] == 0
        and menu.first()?.setting is some(flowing)
        and choices[at].last_where(each => each.steps < flowing.steps) is some(dead) {
      menu = @toward_least_gas(network, system, plan, at, dead.steps, flowing) + menu
    }
  }

  menus
}

fn Surveyor.settings_to_try(self, platform: Platform, well: Size, now: Size) -> List<Setting> {
  if @leeway.is_held(well) { return [] }
  lowest = lowest_steps(platform, platform.wells[well])
  today = @leeway.valves.get(well)?.steps_now else 0
  steps_to_try(lowest, @highest[well], now, today).map(steps => Setting { well, steps })
}

// Closes in on the least gas that makes a shut well flow, as that may be all that there's gas or
// water handling for. Returns the moves that it finds on the way.
fn Surveyor.toward_least_gas(
  edit self,
  network: Network,
  system: System,
  plan: Plan,
  at: Size,
  dead_steps: Size,
  flowing: Setting,
) -> Menu {
  var moves = List<Move>(), low = dead_steps, high = flowing.steps
  while high - low > 1 {
    middle = Setting { ..flowing, steps: (low + high) / 2 }
    @curves.prepare(network, [middle])
    if @try_move(network, system, plan, at, middle) is some(move) {
      moves.insert(0, move)
      high = middle.steps
    } else {
      low = middle.steps
    }
  }

  moves
}

// Turns the valve of the system's member `at`. Returns none if the well can't flow there, or if
// that would kill one that's held.
fn Surveyor.try_move(
  self,
  network: Network,
  system: System,
  plan: Plan,
  at: Size,
  setting: Setting,
) -> Move? {
  var steps = plan.steps_in(system)
  steps[at] = setting.steps
  points = try balance(network, @curves, system, steps)
  if points[at].steps != setting.steps { return none }
  @move_to(network, system, plan, setting, points)
}

fn Surveyor.move_to(
  self,
  network: Network,
  system: System,
  plan: Plan,
  setting: Setting,
  points: [Point],
) -> Move? {
  var steps = 0, oil = 0, water = 0, turns = 0
  for at, member in system.members {
    well = network.platform.wells[member.well]
    before = plan.points[member.well]
    if points[at].steps != before.steps and @leeway.is_held(member.well) { return none }
    if @leeway.is_turn(member.well, points[at].steps) { turns += 1 }
    if @leeway.is_turn(member.well, before.steps) { turns -= 1 }
    steps += points[at].steps - before.steps
    oil += points[at].oil(well) - before.oil(well)
    water += points[at].water(well) - before.water(well)
  }

  Move { setting, steps, oil: sm3(oil), water: sm3(water), turns }
}

pub fn sm3(units: Int) -> F64 { F64(units) / F64(units_per_sm3) }

// The first step that's above the well's minimum injection.
pub fn lowest_steps(platform: Platform, well: Well) -> Int {
  well.min_injection_sm3d / platform.valve_step_sm3d + 1
}

// For each well, the last step that's within its maximum injection and the compressors' capacity.
pub fn highest_steps(platform: Platform) -> List<Size> {
  claim result.size == platform.wells.size and every index, well in platform.wells {
    capacity = platform.compressors.sum(compressor => compressor.capacity_sm3d)
    most = min(well.max_injection_sm3d else capacity, capacity)
    result[index] * platform.valve_step_sm3d
      <= most
      < (result[index] + 1) * platform.valve_step_sm3d
  }

  gas = platform.gas_capacity()
  platform.wells.map(well => {
    Size(min(well.max_injection_sm3d else gas, gas) / platform.valve_step_sm3d)
  })
}

// Shut, today's, settings spread from `lowest` to `highest`, and settings at doubling distances
// from `now`, by which repeated surveys close in on the best of a fine valve's.
//
// `highest` may be all of the compressors' gas, of which the well can use only a sliver. So a shut
// well is also tried at settings that grow by a quarter from `lowest`.
fn steps_to_try(lowest: Int, highest: Size, now: Size, today: Size = 0) -> List<Size> {
  var steps: List<Int> = [0]
  if lowest <= today <= highest { steps.push(today) }
  if lowest <= highest {
    width = highest - lowest
    for part in 0..spread { steps.push(lowest + width * part / (spread - 1)) }
    var distance = 1
    while now > 0 and distance * (spread - 1) < width {
      steps.extend([now - distance, now + distance].filter(each => lowest <= each <= highest))
      distance *= 2
    }

    var rung = lowest
    while now == 0 and rung / 4 * (spread - 1) < width and rung < highest {
      steps.push(rung)
      rung += max(rung / 4, 1)
    }
  }

  steps.sort()
  steps.dedup()
  steps.filter(each => each != now).map(each => Size(each))
}

pub fn Surveyor.prepare(edit self, network: Network, settings: [Setting]) {
  @curves.prepare(network, settings)
}

// The settings have to be prepared, or to come from surveys or from plans that were surveyed.
pub fn Surveyor.turned(self, network: Network, plan: Plan, settings: [Setting]) -> Plan? {
  rebalance(network, @curves, plan, settings)
}

// The settings at which a shut well is tried, of those at which it could flow straight into the
// separator. No pipeline makes it easier than that.
pub fn Surveyor.live_settings(edit self, network: Network, well: Size) -> List<Setting> {
  settings = @settings_to_try(network.platform, well, 0)
  @curves.prepare(network, settings)
  settings.filter(setting => @curves.has_curve(setting))
}
