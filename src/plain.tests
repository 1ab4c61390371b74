// A slow, plain version of the platform, for the tests of every module. It follows the pipelines by
// their names, and shares only the equations of one well and one pipe with the program.
import ./flow { Pipe, Stream }
import ./fluid { Properties }
import ./plan { Plan }
import ./platform { Name, Pipeline, Platform, Well }
import ./well { Model }

fn pipeline_named(platform: Platform, name: Str) -> read Pipeline {
  platform.pipelines.first_where(pipeline => pipeline.name == name) else panic("it's listed")
}

fn flow_in(platform: Platform, streams: [Stream], name: Str) -> Stream {
  var total = Stream {}
  for index, well in platform.wells {
    if well.pipeline == name { total = total.plus(streams[index]) }
  }

  for feeder in platform.pipelines {
    if feeder.into == name { total = total.plus(flow_in(platform, streams, feeder.name)) }
  }

  total
}

// The pressure at a pipeline's inlet, or with no name at the separator, given each well's stream.
pub fn bar_at(platform: Platform, streams: [Stream], name: Name?) -> F64 {
  pipeline = pipeline_named(platform, name else return platform.separator_bar)
  pipe = Pipe {
    length_m: pipeline.length_m,
    rise_m: pipeline.rise_m,
    diameter_m: pipeline.diameter_mm / 1000.0,
    properties: Properties(platform.fluid, pipeline.temperature_c),
  }

  pipe.inlet_bar(
    flow_in(platform, streams, pipeline.name),
    bar_at(platform, streams, pipeline.into),
  )
}

// A platform whose valves are set, and whose wells' rates are free to move.
pub type Field { platform: Platform, models: List<Model>, gas: List<F64> }

pub fn Field.new(platform: Platform, steps: [Size]) -> Field {
  Field {
    platform,
    models: platform.wells.map(well => Model(platform, well)),
    gas: steps.map(each => F64(each * platform.valve_step_sm3d)),
  }
}

pub fn Field.back_bars(self, rates: [F64]) -> List<F64> {
  streams = List.filled_by(rates.size, well => @models[well].stream(@gas[well], rates[well]))
  @platform.wells.map(well => bar_at(@platform, streams, well.pipeline))
}

// The pressure that each well has to spare at these rates, which is 0 for a shut one.
pub fn Field.surpluses(self, rates: [F64]) -> List<F64> {
  backs = @back_bars(rates)
  List.filled_by(rates.size, well => {
    if @gas[well] == 0.0 { return 0.0 }
    @models[well].wellhead_bar(@gas[well], rates[well]) - backs[well]
  })
}

pub fn field_of(platform: Platform, plan: Plan) -> Field {
  Field(platform, plan.points.map(point => point.steps))
}

pub fn rates_of(plan: Plan) -> List<F64> { plan.points.map(point => F64(point.liters) / 1000.0) }

// The platform with each reservoir's pressure changed so that its well has `miss_bar` to spare in
// this plan. That reaches the unstable balances too, which the program's solver slides away from.
pub fn tuned_to(take platform: Platform, plan: Plan, miss_bar: F64 = 0.0) -> Platform {
  field = field_of(platform, plan)
  rates = rates_of(plan)
  for index, back_bar in field.back_bars(rates) {
    var low = 1.0, high = 2000.0
    for _ in 0..40 {
      platform.wells[index] = Well { ..platform.wells[index], reservoir_bar: (low + high) / 2.0 }
      well = platform.wells[index]
      spare = Model(platform, well).wellhead_bar(field.gas[index], rates[index]) - back_bar
      if spare > miss_bar { high = well.reservoir_bar } else { low = well.reservoir_bar }
    }
  }

  platform
}

// For each of these wells, how much pressure each of them loses as that one speeds up.
fn Field.stiffness(self, rates: [F64], wells: [Size]) -> List<List<F64>> {
  before = @surpluses(rates)
  wells.map(moved => {
    var faster = copy rates
    faster[moved] *= 1.0001
    after = @surpluses(faster)
    wells.map(well => (before[well] - after[well]) / (faster[moved] - rates[moved]))
  })
}

fn Field.open_wells(self) -> List<Size> {
  List.filled_by(@gas.size, well => Size(well)).filter(well => @gas[well] > 0.0)
}

// Of the rows and columns that are listed, by expanding along the first row.
fn determinant(matrix: [List<F64>], rows: [Size], columns: [Size]) -> F64 {
  if rows.is_empty() { return 1.0 }
  var total = 0.0
  for at, column in columns {
    minor = determinant(matrix, rows[1..], columns.filter(other => other != column))
    total += matrix[rows[0]][column] * if at % 2 == 0 { minor } else { -minor }
  }

  total
}

// Whether some group of wells has a small disturbance that grows, if the rest are slow to react.
// This tries every group. One whose stiffness has a negative determinant has such a disturbance.
pub fn Field.can_run_away(self, rates: [F64]) -> Bool {
  matrix = @stiffness(rates, @open_wells())
  for mask in 1..(1 << matrix.size) {
    group = List.filled_by(matrix.size, at => Size(at)).filter(at => ((mask >> at) & 1) == 1)
    if determinant(matrix, group, group) <= 0.0 { return true }
  }

  false
}

// Multiplies every rate by `factor`, and then lets each well speed up while it has pressure to
// spare and slow down while it's short. Returns where the rates end up.
pub fn Field.after_disturbance(self, planned: [F64], factor: F64) -> List<F64> {
  wells = @open_wells()
  matrix = @stiffness(planned, wells)
  var rates = planned.map(rate => rate * factor)
  for _ in 0..200 {
    surpluses = @surpluses(rates)
    for at, well in wells {
      inertia = 2.0 * matrix.sum(column => column[at].abs())  // enough not to overshoot
      rates[well] = max(rates[well] + surpluses[well] / inertia, 0.0)
    }
  }

  rates
}
