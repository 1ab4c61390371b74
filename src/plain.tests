// A slow, plain version of the platform, for the tests of every module. It follows the pipelines by
// their names, and shares only the equations of one well and one pipe with the program.
import ./flow { Pipe, Stream }
import ./fluid { Properties }
import ./plan { Plan }
import ./platform { Name, Pipeline, Platform, Well }
import ./well { Model }

fn pipeline_named(platform: Platform, name: Str) -> read Pipeline {
  platform.pipelines.first_where(pipeline => pipeline.name == name) else panic("it's listed")
}

fn flow_in(platform: Platform, streams: [Stream], name: Str) -> Stream {
  var total = Stream {}
  for index, well in platform.wells {
    if well.pipeline == name { total = total.plus(streams[index]) }
  }

  for feeder in platform.pipelines {
    if feeder.into == name { total = total.plus(flow_in(platform, streams, feeder.name)) }
  }

  total
}

// The pressure at a pipeline's inlet, or with no name at the separator, given each well's stream.
pub fn bar_at(platform: Platform, streams: [Stream], name: Name?) -> F64 {
  pipeline = pipeline_named(platform, name else return platform.separator_bar)
  pipe = Pipe {
    length_m: pipeline.length_m,
    rise_m: pipeline.rise_m,
    diameter_m: pipeline.diameter_mm / 1000.0,
    properties: Properties(platform.fluid, pipeline.temperature_c),
  }

  pipe.inlet_bar(
    flow_in(platform, streams, pipeline.name),
    bar_at(platform, streams, pipeline.into),
  )
}

// A platform whose valves are set, and whose wells' rates are free to move.
pub type Field { platform: Platform, models: List<Model>, gas: List<F64> }

pub fn Field.new(platform: Platform, steps: [Size]) -> Field {
  Field {
    platform,
    models: platform.wells.map(well => Model(platform, well)),
    gas: steps.map(each => F64(each * platform.valve_step_sm3d)),
  }
}

pub fn Field.back_bars(self, rates: [F64]) -> List<F64> {
  streams = List.filled_by(rates.size, well => @models[well].stream(@gas[well], rates[well]))
  @platform.wells.map(well => bar_at(@platform, streams, well.pipeline))
}

// The pressure that each well has to spare at these rates, which is 0 for a shut one.
pub fn Field.surpluses(self, rates: [F64]) -> List<F64> {
  backs = @back_bars(rates)
  List.filled_by(rates.size, well => {
    if @gas[well] == 0.0 { return 0.0 }
    @models[well].wellhead_bar(@gas[well], rates[well]) - backs[well]
  })
}

pub fn field_of(platform: Platform, plan: Plan) -> Field {
  Field(platform, plan.points.map(point => point.steps))
}

pub fn rates_of(plan: Plan) -> List<F64> { plan.points.map(point => F64(point.liters) / 1000.0) }

// The platform with each reservoir's pressure changed so that its well has `miss_bar` to spare in
// this plan. That reaches the unstable balances too, which the program's solver slides away from.
pub fn tuned_to(take platform: Platform, plan: Plan, miss_bar: F64 = 0.0) -> Platform {
  field = field_of(platform, plan)
  rates = rates_of(plan)
  for index, back_bar in field.back_bars(rates) {
    var low = 1.0, high = 2000.0
    for _ in 0..40 {
      platform.wells[index] = Well { ..platform.wells[index], reservoir_bar: (low + high) / 2.0 }
      well = platform.wells[index]
      spare = Model(platform, well).wellhead_bar(field.gas[index], rates[index]) - back_bar
      if spare > miss_bar { high = well.reservoir_bar } else { low = well.reservoir_bar }
    }
  }

  platform
}
