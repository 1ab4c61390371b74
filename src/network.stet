// How the wells are piped to the separator, and the back pressure that their flows put on each
// other.
import json
import ./flow { Pipe, Stream }
import ./fluid { Properties }
import ./platform { Invalid, Pipeline, Platform }
import ./well { Model }

// A node is a place with a pressure. Node 0 is the separator, and node n + 1 is the inlet of a
// system's line n.
pub data Line { pipeline: Size, pipe: Pipe, outlet_node: Size }
pub data Member { well: Size, node: Size }

// A pipeline into the separator with all that's upstream of it, or one well that has no pipeline.
// The separator's pressure is fixed, so no system affects another. Each line comes after the one
// that it flows into.
pub data System { separator_bar: F64, lines: List<Line> = [], members: List<Member> = [] }

// `models` and `system_of` have an item for each of the platform's wells.
pub type Network {
  pub readonly platform: Platform,
  pub readonly models: List<Model>,
  pub readonly systems: List<System>,
  pub readonly system_of: List<Size>,
}

data Place { system: Size, node: Size }

// Fails if a pipeline is unknown, or doesn't lead to the separator.
pub fn Network.new(take platform: Platform) -> Network {
  var systems = List<System>(), system_of = List<Size>()
  inlets = lay_pipelines(platform, edit systems)
  for index, well in platform.wells {
    place = if well.pipeline is some(name) {
      inlets.get(name) else fail unknown_pipeline("well", well.name, name)
    } else {
      new_system(platform, edit systems)
    }

    systems[place.system].members.push(Member { well: index, node: place.node })
    system_of.push(place.system)
  }

  models = platform.wells.map(well => Model(platform, well))
  Network { platform, models, systems, system_of }
}

// Works upstream from the separator, and returns the inlet of each pipeline by its name.
fn lay_pipelines(platform: Platform, edit systems: List<System>) -> Map<Text, Place> {
  var inlets = Map<Text, Place>(), laid = -1
  while inlets.size > laid {
    laid = inlets.size
    for index, pipeline in platform.pipelines {
      if inlets.has(pipeline.name) { continue }
      outlet = if pipeline.into is some(name) {
        inlets.get(name) else continue
      } else {
        new_system(platform, edit systems)
      }

      edit lines = systems[outlet.system].lines
      pipe = pipe_of(platform, pipeline)
      lines.push(Line { pipeline: index, pipe, outlet_node: outlet.node })
      inlets[pipeline.name] = Place { system: outlet.system, node: lines.size }
    }
  }

  for pipeline in platform.pipelines {
    if pipeline.into is some(name) and not platform.pipelines.any(other => other.name == name) {
      fail unknown_pipeline("pipeline", pipeline.name, name)
    }
  }

  if platform.pipelines.first_where(pipeline => not inlets.has(pipeline.name)) is some(lost) {
    fail Invalid { message: "pipeline {json.quote(lost.name)} leads round in a circle" }
  }

  inlets
}

fn new_system(platform: Platform, edit systems: List<System>) -> Place {
  place = Place { system: systems.size, node: 0 }
  systems.push(System { separator_bar: platform.separator_bar })
  place
}

fn pipe_of(platform: Platform, pipeline: Pipeline) -> Pipe {
  Pipe {
    length_m: pipeline.length_m,
    rise_m: pipeline.rise_m,
    diameter_m: pipeline.diameter_mm / 1000.0,
    properties: Properties(platform.fluid, pipeline.temperature_c),
  }
}

fn unknown_pipeline(kind: Str, user: Str, name: Str) -> Invalid {
  Invalid { message: "{kind} {json.quote(user)}: there's no pipeline named {json.quote(name)}" }
}

// What passes through each node, given each member's stream.
pub fn System.throughputs(self, streams: [Stream]) -> List<Stream> {
  var totals = List.filled(@lines.size + 1, Stream {})
  for index, member in @members {
    totals[member.node] = totals[member.node].plus(streams[index])
  }

  for index, line in reverse @lines {
    totals[line.outlet_node] = totals[line.outlet_node].plus(totals[index + 1])
  }

  totals
}

// The pressure at each node, given each member's stream.
pub fn System.pressures(self, streams: [Stream]) -> List<F64> {
  totals = @throughputs(streams)
  var bars: List<F64> = [@separator_bar]
  for index, line in @lines {
    bars.push(line.pipe.inlet_bar(totals[index + 1], bars[line.outlet_node]))
  }

  bars
}
