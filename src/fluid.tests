// Standing's own worked example: 30 API oil at 200 F, with 350 scf/bbl of 0.75 gas.
fn standings_oil() -> Properties {
  Properties(Fluid { oil_kg_m3: 876.2, gas_gravity: 0.75 }, 93.33)
}

test "agrees with Standing's charts" {
  ratio = 350.0 / 5.6146
  expect (standings_oil().bubble_point_bar(ratio) * 14.5038).is_near(1930.0, 50.0)
  expect standings_oil().oil_volume(ratio).is_near(1.22, 0.01)
}

test "oil at its bubble point holds just its own gas" {
  ratio = each(5.0, 60.0, 300.0)
  oil = standings_oil()
  expect oil.soluble_gas(oil.bubble_point_bar(ratio)).is_near(ratio, 1e-9)
}

test "gas is nearly ideal at the surface, and about a seventh denser than that at 140 bar" {
  expect Properties(Fluid {}, 15.0).gas_volume(1.01325).is_near(1.0, 0.01)
  ideal = 1.01325 / 140.0 * 353.15 / 288.15
  expect (Properties(Fluid {}, 80.0).gas_volume(140.0) / ideal).is_near(0.86, 0.03)
}

test "any fluid that the file may describe takes up room" (
  fluid: Fluid,
  celsius: platform.Celsius,
  bar: platform.Bar,
) {
  properties = Properties(fluid, celsius)
  expect properties.gas_volume(bar) > 0.0
  expect properties.oil_volume(properties.soluble_gas(bar)) > 0.9
}
