// The platform as an engineer describes it in a JSON file. Pressures are absolute, and volumes are
// at standard conditions. The ranges keep out values that the flow correlations can't work with.
import json { Json }
import unicode

pub type Name = Text where not looks_of(it).is_empty(), "can't be blank"
pub type Bar = F64 where 1.0 <= it <= 2000.0, "must be 1 to 2000"
pub type Meters = F64 where 0.0 <= it <= 1_000_000.0, "must be 0 to 1000000"
pub type Depth = F64 where 1.0 <= it <= 20_000.0, "must be 1 to 20000"
pub type Bore = F64 where 10.0 <= it <= 2000.0, "must be 10 to 2000"
pub type Celsius = F64 where 0.0 <= it <= 250.0, "must be 0 to 250"
pub type Productivity = F64 where 0.001 <= it <= 10_000.0, "must be 0.001 to 10000"
pub type GasOilRatio = F64 where 0.0 <= it <= 100_000.0, "must be 0 to 100000"
pub type OilDensity = F64 where 700.0 <= it <= 1050.0, "must be 700 to 1050"
pub type WaterDensity = F64 where 950.0 <= it <= 1300.0, "must be 950 to 1300"
pub type GasGravity = F64 where 0.55 <= it <= 1.0, "must be 0.55 to 1"
pub type Viscosity = F64 where 0.1 <= it <= 10_000.0, "must be 0.1 to 10000"

// What the limits are reckoned from is exact, so that no rounding can carry a plan past one.
pub type DailyRate = Int where 0 <= it <= 1_000_000_000
pub type StepSize = Int where 1 <= it <= 1_000_000_000
pub type FourPlaces = Decimal(4)
pub type Fraction = FourPlaces where 0 <= it <= 1

pub data Fluid is Json {
  oil_kg_m3: OilDensity = 850.0,
  water_kg_m3: WaterDensity = 1030.0,
  gas_gravity: GasGravity = 0.7,  // relative to air
  liquid_viscosity_cp: Viscosity = 1.5,
}

pub data Compressor is Json { name: Name, capacity_sm3d: DailyRate }

pub data Pipeline is Json {
  name: Name,
  length_m: Meters,
  rise_m: Meters = 0.0,
  diameter_mm: Bore,
  temperature_c: Celsius = 40.0,
  into: Name?,  // another pipeline, or else the separator
} where rise_m <= length_m, "rise_m is more than length_m"

pub data Well is Json {
  name: Name,
  depth_m: Depth,
  length_m: Depth?,  // along the hole, if the well isn't vertical
  injection_depth_m: Depth?,
  tubing_mm: Bore,
  temperature_c: Celsius = 80.0,
  reservoir_bar: Bar,
  productivity_sm3d_per_bar: Productivity,
  water_fraction: Fraction,
  gas_oil_ratio: GasOilRatio,
  min_injection_sm3d: DailyRate,
  max_injection_sm3d: DailyRate?,
  pipeline: Name?,          // none if the well goes straight to the separator
  steps_now: Size? = none,  // its valve today
  hold: Bool = false,       // whether the plan has to leave it there
}
  where (length_m else depth_m) >= depth_m, "length_m is less than depth_m",
    (injection_depth_m else depth_m) <= depth_m, "injection_depth_m is more than depth_m",
    (max_injection_sm3d else min_injection_sm3d) >= min_injection_sm3d,
    "max_injection_sm3d is less than min_injection_sm3d"

pub data Platform is Json {
  separator_bar: Bar,
  lift_gas_bar: Bar,
  valve_step_sm3d: StepSize,
  water_limit_sm3d: DailyRate,
  max_turns: Size? = none,           // the most valves that the plan may set differently from today
  min_gain_sm3d: DailyRate? = none,  // the least oil that's worth turning valves for
  fluid: Fluid = Fluid {},
  compressors: List<Compressor>,
  pipelines: List<Pipeline> = [],
  wells: List<Well>,
}

// An optional field takes a null, and this one mustn't, so it's also read as a plain number.
data MinGain is Json { min_gain_sm3d: DailyRate = 0 }

// A mistake in the file, in words for its author.
pub data Invalid { message: Text }

pub fn parse(source: [u8]) -> Platform {
  claim if succeeds
      and (result.max_turns is not none
        or result.min_gain_sm3d is not none
        or result.wells.any(well => well.hold or well.steps_now is not none)) {
    result.wells.all(well => well.steps_now is not none)
  }

  platform = json.decode_strict<Platform>(source, accepts_non_finite: false) catch e {
    fail Invalid { message: "{e}" }
  }

  _ = json.decode<MinGain>(source) catch e { fail Invalid { message: "{e}" } }
  refuse_repeats("compressors", platform.compressors.map(compressor => compressor.name))
  refuse_repeats("pipelines", platform.pipelines.map(pipeline => pipeline.name))
  refuse_repeats("wells", platform.wells.map(well => well.name))
  if use_of_today(platform) is some(field) { check_steps_now(platform, field) }
  platform
}

// The field that calls for today's settings, if there is one.
fn use_of_today(platform: Platform) -> Text? {
  if platform.max_turns is not none { return "max_turns" }
  if platform.min_gain_sm3d is not none { return "min_gain_sm3d" }
  if platform.wells.any(well => well.hold) { return "hold" }
  if platform.wells.any(well => well.steps_now is not none) { return "steps_now" }
  none
}

fn check_steps_now(platform: Platform, used: Str) {
  var gas = i128(0)
  for well in platform.wells {
    name = json.quote(well.name)
    steps = well.steps_now else fail Invalid {
      message: "well {name} has no steps_now, which every well needs if {used} is used",
    }

    gas += i128(steps) * platform.valve_step_sm3d
    if gas > 1 << 56 {
      fail Invalid { message: "well {name}: steps_now is too much gas to count" }
    }
  }
}

// The tables know a well only by its name, so no two may look the same there.
fn refuse_repeats(kind: Str, names: [Name]) {
  var seen = Map<Text, Text>()
  for name in names {
    looks = looks_of(name)
    if seen.get(looks) is some(earlier) {
      fail Invalid {
        message: if earlier == name {
          "two {kind} are named {json.quote(name)}"
        } else {
          "{kind} {json.quote(earlier)} and {json.quote(name)} would look the same"
        },
      }
    }

    seen[looks] = name
  }
}

// What tells a name from others in print. Control codes don't, as a table shows each as U+FFFD.
fn looks_of(name: Str) -> Text {
  var shown = ""
  for char in name.chars {
    if char.is_unsafe_to_print() or char == '\u{fffd}' or unicode.is_default_ignorable(char) {
      continue
    }

    shown.push_char(char)
  }

  unicode.nfc(unicode.words(shown).join(" "))
}

pub fn Platform.gas_capacity(self) -> Int {
  claim result == @compressors.sum(compressor => compressor.capacity_sm3d)

  @compressors.sum(compressor => Int(compressor.capacity_sm3d))
}
