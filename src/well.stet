// One well: what its reservoir supplies, and the pressure that this still has at the wellhead.
import ./flow { Pipe, Stream }
import ./fluid { Properties }
import ./platform { Platform, Well }

// A stable well recovers from having its rate pushed this far up or down.
pub const disturbance = 0.05

// The casing's pressure has to exceed the tubing's by this much to drive gas through the valve.
const valve_drop_bar = 5.0

pub type Model {
  pub readonly water_fraction: F64,
  gas_oil_ratio: F64,
  reservoir_bar: F64,
  productivity: F64,
  bubble_bar: F64,
  casing_bar: F64,  // at the depth of the valve
  below_valve: Pipe,
  above_valve: Pipe,
}

pub fn Model.new(platform: Platform, well: Well) -> Model {
  properties = Properties(platform.fluid, well.temperature_c)
  valve_depth = well.injection_depth_m else well.depth_m
  above_valve = tubing(well, valve_depth, properties)
  Model {
    water_fraction: F64(well.water_fraction.units) / 10_000.0,
    gas_oil_ratio: well.gas_oil_ratio,
    reservoir_bar: well.reservoir_bar,
    productivity: well.productivity_sm3d_per_bar,
    bubble_bar: min(properties.bubble_point_bar(well.gas_oil_ratio), well.reservoir_bar),
    casing_bar: above_valve.inlet_bar(Stream {}, platform.lift_gas_bar),  // a still column of gas
    below_valve: tubing(well, well.depth_m - valve_depth, properties),
    above_valve,
  }
}

// A deviated well is taken to slant evenly from top to bottom.
fn tubing(well: Well, rise_m: F64, properties: Properties) -> Pipe {
  slant = (well.length_m else well.depth_m) / well.depth_m
  Pipe { length_m: rise_m * slant, rise_m, diameter_m: well.tubing_mm / 1000.0, properties }
}

pub fn Model.stream(self, lift_gas: F64, liquid: F64) -> Stream {
  water = liquid * @water_fraction
  oil = liquid - water
  Stream { oil, water, reservoir_gas: oil * @gas_oil_ratio, lift_gas }
}

// A rate that the reservoir can't reach, whatever the lift.
pub fn Model.rate_bound(self) -> F64 { @productivity * @reservoir_bar }

// The bottom-hole pressure at which the reservoir supplies this much liquid, or 0 if it can't.
// Water flows in proportion to the drawdown. So does oil down to the bubble point, and below that
// it follows Vogel's curve. Their sum is a quadratic, which this solves.
pub fn Model.bottom_bar(self, liquid: F64) -> F64 {
  linear_bar = @reservoir_bar - liquid / @productivity
  if linear_bar <= 0.0 { return 0.0 }
  if linear_bar >= @bubble_bar { return linear_bar }
  excess = @bubble_bar - linear_bar
  curvature = (1.0 - @water_fraction) * (0.8 / 1.8) / @bubble_bar
  discriminant = 1.0 - 4.0 * curvature * excess
  if discriminant < 0.0 { return 0.0 }
  max(@bubble_bar - 2.0 * excess / (1.0 + discriminant.sqrt()), 0.0)
}

// The pressure in the tubing where the lift gas comes in.
fn Model.valve_bar(self, liquid: F64) -> F64 {
  if @below_valve.rise_m == 0.0 { return @bottom_bar(liquid) }
  @below_valve.outlet_bar(@stream(0.0, liquid), @bottom_bar(liquid))
}

// The back pressure against which the well would flow at this rate, or 0 if it can't at any.
pub fn Model.wellhead_bar(self, lift_gas: F64, liquid: F64) -> F64 {
  @above_valve.outlet_bar(@stream(lift_gas, liquid), @valve_bar(liquid))
}

// Whether the well can be held at this rate by a steady back pressure. The gas has to get in. And
// a drop in rate has to leave pressure to spare, and a rise has to leave it short. Otherwise the
// well is on the side of its curve where liquid builds up in the tubing until the flow dies.
pub fn Model.can_hold(self, lift_gas: F64, liquid: F64) -> Bool {
  claim result == (@takes_gas(liquid) and @is_self_righting(lift_gas, liquid))

  slower = liquid * (1.0 - disturbance)
  faster = liquid * (1.0 + disturbance)
  @lets_gas_in(liquid)
    and @wellhead_bar(lift_gas, slower)
      > @wellhead_bar(lift_gas, liquid)
      > @wellhead_bar(lift_gas, faster)
}

pub fn Model.lets_gas_in(self, liquid: F64) -> Bool {
  @valve_bar(liquid) + valve_drop_bar <= @casing_bar
}

// These two take their numbers from NOTES.md, and not from the constants that they judge.
pub spec fn Model.takes_gas(self, liquid: F64) -> Bool { @valve_bar(liquid) + 5.0 <= @casing_bar }

pub spec fn Model.is_self_righting(self, lift_gas: F64, liquid: F64) -> Bool {
  @wellhead_bar(lift_gas, liquid * 0.95) > @wellhead_bar(lift_gas, liquid)
    and @wellhead_bar(lift_gas, liquid) > @wellhead_bar(lift_gas, liquid * 1.05)
}
