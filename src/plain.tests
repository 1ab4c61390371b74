// A slow, plain version of the platform, for the tests of every module. It follows the pipelines by
// their names, and shares only the equations of one well and one pipe with the program.
import ./flow { Pipe, Stream }
import ./fluid { Properties }
import ./platform { Name, Pipeline, Platform }

fn pipeline_named(platform: Platform, name: Str) -> read Pipeline {
  platform.pipelines.first_where(pipeline => pipeline.name == name) else panic("it's listed")
}

fn flow_in(platform: Platform, streams: [Stream], name: Str) -> Stream {
  var total = Stream {}
  for index, well in platform.wells {
    if well.pipeline == name { total = total.plus(streams[index]) }
  }

  for feeder in platform.pipelines {
    if feeder.into == name { total = total.plus(flow_in(platform, streams, feeder.name)) }
  }

  total
}

// The pressure at a pipeline's inlet, or with no name at the separator, given each well's stream.
pub fn bar_at(platform: Platform, streams: [Stream], name: Name?) -> F64 {
  pipeline = pipeline_named(platform, name else return platform.separator_bar)
  pipe = Pipe {
    length_m: pipeline.length_m,
    rise_m: pipeline.rise_m,
    diameter_m: pipeline.diameter_mm / 1000.0,
    properties: Properties(platform.fluid, pipeline.temperature_c),
  }

  pipe.inlet_bar(
    flow_in(platform, streams, pipeline.name),
    bar_at(platform, streams, pipeline.into),
  )
}
