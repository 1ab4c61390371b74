// How the wells are piped to the separator, and the back pressure that their flows put on each
// other.
import json
import ./flow { Pipe, Stream }
import ./fluid { Properties }
import ./platform { Invalid, Name, Pipeline, Platform }
import ./well { Model }

// A node is a place with a pressure. Node 0 is the separator, and node n + 1 is the inlet of a
// system's line n.
pub data Line { pipeline: Size, pipe: Pipe, outlet_node: Size }
pub data Member { well: Size, node: Size }

// A pipeline into the separator with all that's upstream of it, or one well that has no pipeline.
// The separator's pressure is fixed, so no system affects another. Each line comes after the one
// that it flows into.
pub data System { separator_bar: F64, lines: List<Line> = [], members: List<Member> = [] }

pub type Network {
  pub readonly platform: Platform,
  pub readonly models: List<Model>,
  pub readonly systems: List<System>,
  pub readonly system_of: List<Size>,
}
  // The check of a plan takes its back pressures from this layout, so it has to be the file's.
  claim @models.size == @system_of.size == @platform.wells.size
  claim lines_are_joined(@platform, @systems) and no_line_is_repeated(@systems)
  claim wells_are_joined(@platform, @systems, @system_of)

// Whether this node is the inlet of the named pipeline, or with no name, the separator.
spec fn is_node_of(platform: Platform, lines: [Line], node: Int, name: Name?) -> Bool {
  if name is none { return node == 0 }
  lines.get(node - 1) is some(line)
    and platform.pipelines.get(line.pipeline) is some(pipeline)
    and pipeline.name == name
}

// Each line flows into what its pipeline names.
spec fn lines_are_joined(platform: Platform, systems: [System]) -> Bool {
  every system in systems {
    every index, line in system.lines {
      line.outlet_node <= index
        and platform.pipelines.get(line.pipeline) is some(pipeline)
        and is_node_of(platform, system.lines, line.outlet_node, pipeline.into)
    }
  }
}

spec fn no_line_is_repeated(systems: [System]) -> Bool {
  every a, first in systems {
    every b, second in systems {
      every i, line in first.lines {
        every j, other in second.lines {
          if line.pipeline == other.pipeline { a == b and i == j }
        }
      }
    }
  }
}

// Each well is a member of just one system, just once, at the pipeline that it names.
spec fn wells_are_joined(platform: Platform, systems: [System], system_of: [Size]) -> Bool {
  (every well, index in system_of {
    systems.get(index) is some(system) and system.members.any(member => member.well == well)
  })
    and every index, system in systems {
      every at, member in system.members {
        system_of.get(member.well) == index
          and platform.wells.get(member.well) is some(well)
          and is_node_of(platform, system.lines, member.node, well.pipeline)
          and every earlier in 0..at { system.members[earlier].well < member.well }
      }
    }
}

data Place { system: Size, node: Size }

// Fails if a pipeline is unknown, or doesn't lead to the separator.
pub fn Network.new(take platform: Platform) -> Network {
  claim if succeeds {
    identical(result.platform, old platform) and every index, model in result.models {
      identical(model, Model(result.platform, result.platform.wells[index]))
    }
  }

  var systems = List<System>(), system_of = List<Size>()
  inlets = lay_pipelines(platform, edit systems)
  for index, well in platform.wells {
    invariant system_of.size == index and wells_are_joined(platform, systems, system_of)

    place = if well.pipeline is some(name) {
      inlets.get(name) else fail unknown_pipeline("well", well.name, name)
    } else {
      new_system(platform, edit systems)
    }

    systems[place.system].members.push(Member { well: index, node: place.node })
    system_of.push(place.system)
  }

  models = platform.wells.map(well => Model(platform, well))
  Network { platform, models, systems, system_of }
}

spec fn finds_inlets(platform: Platform, systems: [System], inlets: Map<Text, Place>) -> Bool {
  every name, place in inlets {
    systems.get(place.system) is some(system)
      and system.lines.get(place.node - 1) is some(line)
      and platform.pipelines.get(line.pipeline) is some(pipeline)
      and pipeline.name == name
  }
}

// What holds after each pipeline is laid.
spec fn is_laid(platform: Platform, systems: [System], inlets: Map<Text, Place>) -> Bool {
  lines_are_joined(platform, systems)
    and no_line_is_repeated(systems)
    and finds_inlets(platform, systems, inlets)
    and every system in systems {
      system.members.size == 0 and every line in system.lines {
        platform.pipelines.get(line.pipeline) is some(pipeline) and inlets.has(pipeline.name)
      }
    }
}

// Works upstream from the separator, and returns the inlet of each pipeline by its name.
fn lay_pipelines(platform: Platform, edit systems: List<System>) -> Map<Text, Place> {
  proved require systems.is_empty()
  claim if succeeds { is_laid(platform, systems, result) }

  var inlets = Map<Text, Place>(), laid = -1
  while inlets.size > laid {
    invariant is_laid(platform, systems, inlets)

    laid = inlets.size
    for index, pipeline in platform.pipelines {
      if inlets.has(pipeline.name) { continue }
      outlet = if pipeline.into is some(name) {
        inlets.get(name) else continue
      } else {
        new_system(platform, edit systems)
      }

      edit lines = systems[outlet.system].lines
      pipe = pipe_of(platform, pipeline)
      lines.push(Line { pipeline: index, pipe, outlet_node: outlet.node })
      inlets[pipeline.name] = Place { system: outlet.system, node: lines.size }
    }
  }

  for pipeline in platform.pipelines {
    if pipeline.into is some(name) and not platform.pipelines.any(other => other.name == name) {
      fail unknown_pipeline("pipeline", pipeline.name, name)
    }
  }

  if platform.pipelines.first_where(pipeline => not inlets.has(pipeline.name)) is some(lost) {
    fail Invalid { message: "pipeline {json.quote(lost.name)} leads round in a circle" }
  }

  inlets
}

fn new_system(platform: Platform, edit systems: List<System>) -> Place {
  place = Place { system: systems.size, node: 0 }
  systems.push(System { separator_bar: platform.separator_bar })
  place
}

fn pipe_of(platform: Platform, pipeline: Pipeline) -> Pipe {
  Pipe {
    length_m: pipeline.length_m,
    rise_m: pipeline.rise_m,
    diameter_m: pipeline.diameter_mm / 1000.0,
    properties: Properties(platform.fluid, pipeline.temperature_c),
  }
}

fn unknown_pipeline(kind: Str, user: Str, name: Str) -> Invalid {
  Invalid { message: "{kind} {json.quote(user)}: there's no pipeline named {json.quote(name)}" }
}

// What passes through each node, given each member's stream.
pub fn System.throughputs(self, streams: [Stream]) -> List<Stream> {
  var totals = List.filled(@lines.size + 1, Stream {})
  for index, member in @members {
    totals[member.node] = totals[member.node].plus(streams[index])
  }

  for index, line in reverse @lines {
    totals[line.outlet_node] = totals[line.outlet_node].plus(totals[index + 1])
  }

  totals
}

// The pressure at each node, given each member's stream.
pub fn System.pressures(self, streams: [Stream]) -> List<F64> {
  totals = @throughputs(streams)
  var bars: List<F64> = [@separator_bar]
  for index, line in @lines {
    bars.push(line.pipe.inlet_bar(totals[index + 1], bars[line.outlet_node]))
  }

  bars
}
