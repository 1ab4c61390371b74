// A plan, and the rules that every plan has to meet.
//
// The check here works from the wells' and pipes' own equations. It doesn't use the curves or the
// solver that proposed the plan, so a slip in those can cost oil, but can misstate a rate only by
// what `balance_bar` allows.
import ./feedback { come_back_together, hold_together }
import ./flow { Stream }
import ./network { Network, System }
import ./platform { Platform, Well }
import ./well { disturbance }

// How closely a well's pressure has to match its pipeline's.
const balance_bar = 0.05

// Oil and water are whole liters times a fraction with four places, so they're exact in these
// units.
pub const units_per_sm3 = 10_000_000

// To the nearest tenth of a Sm3, as a report prints it.
pub fn to_tenths(units: Int) -> Int { (units + units_per_sm3 / 20) / (units_per_sm3 / 10) }

// One well's valve setting, and the liquid that it then gives in a day.
pub data Point { steps: Size, liters: Size }

pub const shut = Point { steps: 0, liters: 0 }

// It has a point for each of the platform's wells.
pub data Plan { points: List<Point> }

pub fn Point.sm3d(self) -> F64 { F64(@liters) / 1000.0 }
pub fn Point.gas(self, platform: Platform) -> Int { @steps * platform.valve_step_sm3d }
pub fn Point.water(self, well: Well) -> Int { @liters * well.water_fraction.units }
pub fn Point.oil(self, well: Well) -> Int { @liters * (10_000 - well.water_fraction.units) }

pub fn Plan.gas(self, platform: Platform) -> Int {
  claim result == @points.sum(point => point.steps) * platform.valve_step_sm3d

  @points.sum(point => Int(point.steps)) * platform.valve_step_sm3d
}

pub fn Plan.water(self, platform: Platform) -> Int {
  claim result == exact_water(platform, self)

  var total = 0
  for index, point in @points { total += point.water(platform.wells[index]) }
  total
}

pub fn Plan.oil(self, platform: Platform) -> Int {
  claim result == exact_oil(platform, self)

  var total = 0
  for index, point in @points { total += point.oil(platform.wells[index]) }
  total
}

// In ten-millionths of a Sm3 a day.
spec fn exact_water(platform: Platform, plan: Plan) -> Int {
  range_list(0, min(plan.points.size, platform.wells.size)).sum(index => {
    plan.points[index].liters * platform.wells[index].water_fraction.units
  })
}

// Whatever of the liquid isn't water, in the same units.
pub spec fn exact_oil(platform: Platform, plan: Plan) -> Int {
  range_list(0, min(plan.points.size, platform.wells.size)).sum(index => {
    plan.points[index].liters * (10_000 - platform.wells[index].water_fraction.units)
  })
}

// The rules, as NOTES.md numbers them.
pub spec fn obeys_rules(network: Network, available_gas: Int, plan: Plan) -> Bool {
  platform = network.platform
  plan.points.size == platform.wells.size
    // Rule 1
    and plan.points.sum(point => point.steps) * platform.valve_step_sm3d <= available_gas
    // Rule 2
    and every index, point in plan.points {
      well = platform.wells[index]
      gas = point.steps * platform.valve_step_sm3d
      (gas == 0 and point.liters == 0)
        or (point.liters > 0
          and well.min_injection_sm3d < gas <= (well.max_injection_sm3d else gas))
    }
    // Rule 3
    and is_stable(network, plan)
    // Rule 4
    and exact_water(platform, plan) <= platform.water_limit_sm3d * 10_000_000
}

spec fn is_stable(network: Network, plan: Plan) -> Bool {
  opaque

  (every well, point in plan.points {
    if point.steps > 0 { comes_back_alone(network, plan, well) }
  }) and every system in network.systems { come_back_together(network, plan, system) }
}

// The numbers here are from NOTES.md, and not from the constants that they judge.
spec fn comes_back_alone(network: Network, plan: Plan, well: Int) -> Bool {
  network.models.get(well) is some(model) and plan.points.get(well) is some(point) and {
    gas = F64(point.gas(network.platform))
    liquid = point.sm3d()
    slower = model.wellhead_bar(gas, liquid * 0.95)
    faster = model.wellhead_bar(gas, liquid * 1.05)
    back = back_bar(network, plan, well, liquid)
    miss = model.wellhead_bar(gas, liquid) - back
    spare = slower - back_bar(network, plan, well, liquid * 0.95)
    short = faster - back_bar(network, plan, well, liquid * 1.05)
    model.takes_gas(liquid)
      and miss.abs() <= 0.05
      // With the back pressure fixed
      and model.is_self_righting(gas, liquid)
      and slower > back > faster
      // With the pipelines' response
      and spare > miss > short
      and spare > 0.0 > short
  }
}

pub fn is_allowed(network: Network, available_gas: Int, plan: Plan) -> Bool {
  claim result == obeys_rules(network, available_gas, plan)

  platform = network.platform
  if plan.points.size != platform.wells.size { return false }
  for index, point in plan.points {
    if not suits_valve(platform, platform.wells[index], point) { return false }
  }

  plan.gas(platform) <= available_gas
    and plan.water(platform) <= platform.water_limit_sm3d * units_per_sm3
    and is_steady(network, plan)
}

fn suits_valve(platform: Platform, well: Well, point: Point) -> Bool {
  if point.steps == 0 or point.liters == 0 { return point == shut }
  is_in_range(platform, well, point.steps)
}

// Whether an open well may have this much gas.
pub fn is_in_range(platform: Platform, well: Well, steps: Size) -> Bool {
  gas = steps * platform.valve_step_sm3d
  gas > well.min_injection_sm3d and gas <= (well.max_injection_sm3d else gas)
}

// The plan that's allowed whatever the limits, from which a search can start.
pub fn all_shut(network: Network) -> Plan {
  claim obeys_rules(network, 0, result)
  claim result.points.all(point => point.steps == 0)

  Plan { points: List.filled(network.platform.wells.size, shut) }
}

pub fn is_steady(network: Network, plan: Plan) -> Bool {
  claim result == is_stable(network, plan)

  for index, point in plan.points {
    if point.steps > 0 and not holds_steady(network, plan, index) { return false }
  }

  network.systems.all(system => hold_together(network, plan, system))
}

// Whether this open well balances its back pressure, and comes back when its rate is disturbed.
// A disturbance moves the back pressure too, and in a riser that can be the way that feeds it.
fn holds_steady(network: Network, plan: Plan, well: Size) -> Bool {
  claim result == comes_back_alone(network, plan, well)

  model = network.models[well]
  gas = F64(plan.points[well].gas(network.platform))
  liquid = plan.points[well].sm3d()
  (low, high) = (liquid * (1.0 - disturbance), liquid * (1.0 + disturbance))
  (slower, faster) = (model.wellhead_bar(gas, low), model.wellhead_bar(gas, high))
  back = back_bar(network, plan, well, liquid)
  steady = model.wellhead_bar(gas, liquid)
  miss = steady - back
  spare = slower - back_bar(network, plan, well, low)
  short = faster - back_bar(network, plan, well, high)

  // On a flat curve, a slower rate can do better than the planned one and still be short.
  model.lets_gas_in(liquid)
    and miss.abs() <= balance_bar
    and slower > steady > faster
    and slower > back > faster
    and spare > miss > short
    and spare > 0.0 > short
}

// The pressure that this well would flow against at this rate, if the others kept to the plan.
fn back_bar(network: Network, plan: Plan, well: Size, liquid: F64) -> F64 {
  system = network.systems[network.system_of[well]]
  member =
    system.members.find_where(each => each.well == well) else panic("a well is in its system")
  var streams = plan.streams(network, system)
  streams[member] = network.models[well].stream(streams[member].lift_gas, liquid)
  system.pressures(streams)[system.members[member].node]
}

// What each of the system's members sends into it.
pub fn Plan.streams(self, network: Network, system: System) -> List<Stream> {
  system.members.map(member => {
    point = @points[member.well]
    network.models[member.well].stream(F64(point.gas(network.platform)), point.sm3d())
  })
}

pub fn Plan.steps(self) -> List<Size> { @points.map(point => point.steps) }

pub fn Plan.steps_in(self, system: System) -> List<Size> {
  system.members.map(member => @points[member.well].steps)
}
