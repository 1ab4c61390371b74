// How much room oil and gas take at a pressure, by the usual black-oil correlations: Standing's for
// dissolved gas and the swelling that it causes, and Papay's for the gas's compressibility.
import ./platform { Fluid }

const standard_bar = 1.01325
const standard_kelvin = 288.15
const air_kg_m3 = 1.225
const psi_per_bar = 14.5038
const scf_per_barrel = 5.6146  // in one Sm3/Sm3
const standing_exponent = 1.2048

// The platform's fluid at one temperature, with all that doesn't depend on pressure worked out.
pub type Properties {
  pub readonly fluid: Fluid,
  pub readonly gas_kg_m3: F64,  // at standard conditions
  kelvin: F64,
  fahrenheit: F64,
  solubility: F64,
  swelling_per_gas: F64,
  z_linear: F64,
  z_square: F64,
}

pub fn Properties.new(fluid: Fluid, celsius: F64) -> Properties {
  gravity = fluid.gas_gravity
  oil_gravity = fluid.oil_kg_m3 / 1000.0
  api = 141.5 / oil_gravity - 131.5
  fahrenheit = celsius * 1.8 + 32.0
  critical_bar = (677.0 + 15.0 * gravity - 37.5 * gravity * gravity) / psi_per_bar
  critical_rankine = 168.0 + 325.0 * gravity - 12.5 * gravity * gravity
  reduced_temperature = (fahrenheit + 459.67) / critical_rankine
  Properties {
    fluid,
    gas_kg_m3: gravity * air_kg_m3,
    kelvin: celsius + 273.15,
    fahrenheit,
    solubility: ten_to(0.0125 * api - 0.00091 * fahrenheit),
    swelling_per_gas: scf_per_barrel * (gravity / oil_gravity).sqrt(),
    z_linear: 3.53 / ten_to(0.9813 * reduced_temperature) / critical_bar,
    z_square: 0.274 / ten_to(0.8157 * reduced_temperature) / (critical_bar * critical_bar),
  }
}

fn ten_to(exponent: F64) -> F64 { F64(10).pow(exponent) }

// The most gas that oil can hold, in Sm3/Sm3.
pub fn Properties.soluble_gas(self, bar: F64) -> F64 {
  base = (bar * psi_per_bar / 18.2 + 1.4) * @solubility
  @fluid.gas_gravity * base.pow(standing_exponent) / scf_per_barrel
}

// The pressure below which oil with this much gas starts to give it off. It's negative for oil
// that never does.
pub fn Properties.bubble_point_bar(self, gas_oil_ratio: F64) -> F64 {
  base = (gas_oil_ratio * scf_per_barrel / @fluid.gas_gravity).pow(1.0 / standing_exponent)
  (base / @solubility - 1.4) * 18.2 / psi_per_bar
}

// The m3 that one Sm3 of oil fills, with this much gas dissolved in it.
pub fn Properties.oil_volume(self, dissolved: F64) -> F64 {
  0.9759 + 0.00012 * (dissolved * @swelling_per_gas + 1.25 * @fahrenheit).pow(1.2)
}

// The m3 that one Sm3 of free gas fills.
pub fn Properties.gas_volume(self, bar: F64) -> F64 {
  z = 1.0 - @z_linear * bar + @z_square * bar * bar
  z * (standard_bar / bar) * (@kelvin / standard_kelvin)
}
