// The pressure that oil, water and gas lose as they flow together along a tubing or a pipeline.
//
// Gas slips past the liquid as in Ishii's drift-flux model for slug flow, which sets the weight of
// the column, and friction follows Haaland's formula.
import math { pi }
import ./fluid { Properties }

const gravity = 9.80665
const roughness_m = 0.000045  // commercial steel
const gas_viscosity_cp = 0.015
const seconds_per_day = 86_400.0
const pascals_per_bar = 100_000.0
const blocked_bar = 10_000.0  // far more than any reservoir can push against
const spent_bar = 0.1         // far less than any separator holds
const outlet = 0.0
const inlet = 1.0

// An error grows on the way downstream, and shrinks on the way upstream.
const downstream_segments = 8
const upstream_segments = 5

// A step is cut short if it would change the pressure by more than this part of itself.
const steepest_change = 1.0 / 3.0

// Daily rates in Sm3. Only the reservoir's own gas dissolves in the oil.
pub data Stream { oil: F64 = 0.0, water: F64 = 0.0, reservoir_gas: F64 = 0.0, lift_gas: F64 = 0.0 }

pub fn Stream.plus(self, other: Stream) -> Stream {
  Stream {
    oil: @oil + other.oil,
    water: @water + other.water,
    reservoir_gas: @reservoir_gas + other.reservoir_gas,
    lift_gas: @lift_gas + other.lift_gas,
  }
}

pub data Pipe { length_m: F64, rise_m: F64, diameter_m: F64, properties: Properties }

// The pressure that's left at the outlet, or 0 if the stream can't get that far.
pub fn Pipe.outlet_bar(self, stream: Stream, inlet_bar: F64) -> F64 {
  @march(stream, inlet_bar, inlet, downstream_segments) else 0.0
}

// The pressure that it takes at the inlet to deliver the stream to the outlet. On a pipe that's far
// too narrow for the stream the sums run away, and then it's `blocked_bar`.
pub fn Pipe.inlet_bar(self, stream: Stream, outlet_bar: F64) -> F64 {
  @march(stream, outlet_bar, outlet, upstream_segments) else blocked_bar
}

// Follows the pressure from one end to the other by at least `count` Runge-Kutta steps. A position
// runs from 0 at the outlet to 1 at the inlet, and its square is the part of the length. That makes
// the steps shortest near the outlet, where expanding gas changes the gradient fastest.
//
// A step's length changes smoothly with the pressure, so the answer has no jumps for a solver to
// fall into.
fn Pipe.march(self, stream: Stream, start_bar: F64, start: F64, count: Int) -> F64? {
  friction = @friction_factor(stream)
  (end, longest) = (1.0 - start, 1.0 / F64(count))
  var bar = start_bar, at = start
  while spent_bar < bar < blocked_bar {
    if at == end { return bar }
    loss = @loss_bar(stream, friction, bar)
    reach = steepest_change * bar / loss  // as a part of the length
    next = if end == inlet {
      min(min(at + longest, (at * at + reach).sqrt()), inlet)
    } else {
      max(at - longest, max(at * at - reach, outlet).sqrt())
    }

    if next == at { return none }  // The pressure changes too fast to follow.
    step = next - at
    half = step / 2.0
    k1 = 2.0 * at * loss
    k2 = try @slope(stream, friction, at + half, bar + half * k1)
    k3 = try @slope(stream, friction, at + half, bar + half * k2)
    k4 = try @slope(stream, friction, next, bar + step * k3)
    bar += step * (k1 + 2.0 * k2 + 2.0 * k3 + k4) / 6.0
    at = next
  }

  none
}

fn Pipe.slope(self, stream: Stream, friction: F64, position: F64, bar: F64) -> F64? {
  if bar <= 0.0 { return none }
  2.0 * position * @loss_bar(stream, friction, bar)
}

// What the whole pipe would lose if all of it were at this pressure.
fn Pipe.loss_bar(self, stream: Stream, friction: F64, bar: F64) -> F64 {
  dissolved = min(stream.reservoir_gas, stream.oil * @properties.soluble_gas(bar))
  free_gas = stream.reservoir_gas - dissolved + stream.lift_gas
  gas_volume = @properties.gas_volume(bar)
  gas_density = @properties.gas_kg_m3 / gas_volume
  gas_speed = @speed(free_gas * gas_volume)

  var liquid_m3 = stream.water
  if stream.oil > 0.0 {
    liquid_m3 += stream.oil * @properties.oil_volume(dissolved / stream.oil)
  }

  speed = gas_speed + @speed(liquid_m3)

  var density = gas_density
  if liquid_m3 > 0.0 {
    liquid_density = (@liquid_kg(stream) + dissolved * @properties.gas_kg_m3) / liquid_m3
    share = @gas_share(gas_speed, speed, gas_density / liquid_density)
    density = share * gas_density + (1.0 - share) * liquid_density
  }

  mass_flux = @speed(@liquid_kg(stream) + @gas_kg(stream))
  weight = density * gravity * @rise_m
  drag = friction * mass_flux * speed / 2.0 * @length_m / @diameter_m
  (weight + drag) / pascals_per_bar
}

// The part of the pipe that gas fills. That's less than its part of the flow, as it rises faster.
fn Pipe.gas_share(self, gas_speed: F64, speed: F64, density_ratio: F64) -> F64 {
  if density_ratio >= 1.0 { return gas_speed / speed }  // Gas this dense has no buoyancy.
  profile = 1.2 - 0.2 * density_ratio.sqrt()
  drift = 0.35 * (gravity * @diameter_m * (1.0 - density_ratio)).sqrt()
  gas_speed / (profile * speed + drift)
}

// Darcy's friction factor. Taking the larger of the laminar and turbulent ones leaves no jump.
fn Pipe.friction_factor(self, stream: Stream) -> F64 {
  liquid_kg = @liquid_kg(stream)
  gas_kg = @gas_kg(stream)
  if liquid_kg + gas_kg <= 0.0 { return 0.0 }
  liquid_cp = @properties.fluid.liquid_viscosity_cp
  centipoise = (liquid_kg * liquid_cp + gas_kg * gas_viscosity_cp) / (liquid_kg + gas_kg)
  reynolds = @speed(liquid_kg + gas_kg) * @diameter_m / (centipoise / 1000.0)
  laminar = 64.0 / reynolds
  if reynolds < 500.0 { return laminar }
  root = -1.8 * ((roughness_m / @diameter_m / 3.7).pow(1.11) + 6.9 / reynolds).log10()
  max(laminar, 1.0 / (root * root))
}

fn Pipe.liquid_kg(self, stream: Stream) -> F64 {
  stream.oil * @properties.fluid.oil_kg_m3 + stream.water * @properties.fluid.water_kg_m3
}

fn Pipe.gas_kg(self, stream: Stream) -> F64 {
  (stream.reservoir_gas + stream.lift_gas) * @properties.gas_kg_m3
}

// Turns an amount per day into an amount per second through each m2 of the bore.
fn Pipe.speed(self, per_day: F64) -> F64 {
  per_day * (4.0 / (seconds_per_day * pi * @diameter_m * @diameter_m))
}
