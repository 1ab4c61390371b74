import random
import ./platform { Fluid }

fn pipe(length_m: F64, rise_m: F64, fluid: Fluid = Fluid {}) -> Pipe {
  Pipe { length_m, rise_m, diameter_m: 0.1, properties: Properties(fluid, 60.0) }
}

fn lifted(lift_gas: F64) -> Stream {
  Stream { oil: 300.0, water: 600.0, reservoir_gas: 18_000.0, lift_gas }
}

test "a trickle of water weighs what a column of water does" {
  column = 1030.0 * 9.80665 * 2000.0 / 100_000.0
  expect pipe(2000.0, 2000.0).inlet_bar(Stream { water: 0.01 }, 10.0).is_near(10.0 + column, 0.05)
}

test "water's friction agrees with the Moody chart" {
  // At 2 m/s the Reynolds number is 137,000, and the chart's factor is 0.0193.
  loss = 0.0193 * 1000.0 / 0.1 * 1030.0 * 2.0 * 2.0 / 2.0 / 100_000.0
  expect pipe(1000.0, 0.0).inlet_bar(Stream { water: 1357.2 }, 10.0).is_near(10.0 + loss, 0.05)
}

test "a thick liquid's friction agrees with Poiseuille's law" {
  loss = 32.0 * 1.0 * 1000.0 * 0.2 / (0.1 * 0.1) / 100_000.0
  thick = pipe(1000.0, 0.0, Fluid { liquid_viscosity_cp: 1000.0 })
  expect thick.inlet_bar(Stream { water: 135.72 }, 10.0).is_near(10.0 + loss, 0.01)
}

test "an empty level pipe loses nothing" {
  expect pipe(1000.0, 0.0).inlet_bar(Stream {}, 10.0) == 10.0
}

test "gas lightens the column, until its friction costs more than that saves" {
  needs = [0.0, 30_000.0, 100_000.0, 600_000.0].map(gas => {
    pipe(2500.0, 2500.0).inlet_bar(lifted(gas), 15.0)
  })

  expect needs[0] > needs[1] > needs[2]
  expect needs[3] > needs[2]
}

test "a few segments do nearly as well as thousands, in either direction" {
  tubing = pipe(3000.0, each(0.0, 2500.0))
  stream = lifted(each(0.0, 20_000.0, 150_000.0))
  exact = tubing.march(stream, 15.0, outlet, 2000) else panic("it flows")
  expect tubing.inlet_bar(stream, 15.0).is_near(exact, 0.1)
  expect tubing.outlet_bar(stream, exact).is_near(15.0, 0.1)
}

// From a trickle to more than the pipe can carry, into anything from 1 to 30 bar.
test "on drawn pipes, a few segments do nearly as well as hundreds" {
  var rng = random.new(u64(each(0..400)))
  length_m = F64(rng.between(100, 5000))
  rise_m = length_m * F64(rng.below(3)) / 2.0
  drawn = Pipe { ..pipe(length_m, rise_m), diameter_m: 0.05 + 0.25 * rng.float() }
  liquid = 10.0 * F64(500).pow(rng.float())
  stream = Stream {
    oil: 0.3 * liquid,
    water: 0.7 * liquid,
    reservoir_gas: 100.0 * liquid * rng.float(),
    lift_gas: 1000.0 * F64(300).pow(rng.float()),
  }

  outlet_bar = F64(30).pow(rng.float())
  exact = drawn.march(stream, outlet_bar, outlet, 500) else F64.infinity()
  if exact > 500.0 { return }  // No reservoir pushes that hard.
  expect drawn.inlet_bar(stream, outlet_bar).is_near(exact, 0.001 * exact)

  // Downstream an error grows, so this allows for it at the inlet.
  expect drawn.outlet_bar(stream, 0.999 * exact) < outlet_bar
  expect drawn.outlet_bar(stream, 1.001 * exact) > outlet_bar
}

test "as the inlet's pressure falls, the outlet's passes through every pressure down to 1 bar" {
  tubing = pipe(2500.0, each(0.0, 2500.0))
  stream = lifted(each(20_000.0, 150_000.0, 600_000.0))
  outlet_bar = each(1.0, 1.5, 2.0, 4.0)
  var low = 1.0, high = 1000.0
  for _ in 0..50 {
    middle = (low + high) / 2.0
    if tubing.outlet_bar(stream, middle) < outlet_bar { low = middle } else { high = middle }
  }

  expect tubing.outlet_bar(stream, high).is_near(outlet_bar, 1e-6)
}

test "nothing is left of a pressure that can't lift the column" {
  expect pipe(2500.0, 2500.0).outlet_bar(lifted(0.0), 60.0) == 0.0
}

test "a pipe that's far too narrow blocks the flow, and doesn't let it through for nothing" {
  straw = Pipe { ..pipe(1_000_000.0, 0.0), diameter_m: 0.01 }
  expect straw.inlet_bar(lifted(each(1e5, 1e7, 1e9)), 15.0) == blocked_bar
}

test "streams that meet keep all of their oil, water and gas" {
  expect Stream { oil: 1.0, water: 2.0, reservoir_gas: 3.0, lift_gas: 4.0 }.plus(lifted(50.0))
    == Stream { oil: 301.0, water: 602.0, reservoir_gas: 18_003.0, lift_gas: 54.0 }
}
