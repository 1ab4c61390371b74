// Writes a plan as tables for the people who will set the valves.
import unicode
import ./network { Network }
import ./plan { Plan, obeys_rules, units_per_sm3 }

pub fn report(network: Network, plan: Plan) -> Text {
  proved require obeys_rules(network, network.platform.gas_capacity(), plan)

  var sections: List<Text> = [totals(network, plan), valve_settings(network, plan)]
  if not network.platform.pipelines.is_empty() { sections.push(pipelines(network, plan)) }
  sections.join("\n")
}

fn totals(network: Network, plan: Plan) -> Text {
  platform = network.platform
  gas = plan.gas(platform).with_commas()
  step = platform.valve_step_sm3d.with_commas()
  """
    Oil       {volume(plan.oil(platform))} Sm3/d
    Water     {volume(plan.water(platform))} of {platform.water_limit_sm3d.with_commas()} Sm3/d
    Lift gas  {gas} of {platform.gas_capacity().with_commas()} Sm3/d, in steps of {step}

    """
}

fn valve_settings(network: Network, plan: Plan) -> Text {
  platform = network.platform
  var wellheads = List.filled(platform.wells.size, 0.0)
  for system in network.systems {
    bars = system.pressures(plan.streams(network, system))
    for member in system.members { wellheads[member.well] = bars[member.node] }
  }

  var rows: List<List<Text>> = [["Well", "Steps", "Gas", "Oil", "Water", "Wellhead", "Bottom"]]
  for index, well in platform.wells {
    point = plan.points[index]
    rows.push(
      if point.steps == 0 {
        [well.name, "shut"]
      } else {
        [
          well.name,
          "{point.steps}",
          point.gas(platform).with_commas(),
          volume(point.oil(well)),
          volume(point.water(well)),
          wellheads[index].to_fixed(1),
          network.models[index].bottom_bar(point.sm3d()).to_fixed(1),
        ]
      }
    )
  }

  "Valve settings (rates in Sm3/d, pressures in bar)\n" + table_of(rows, 6)
}

fn pipelines(network: Network, plan: Plan) -> Text {
  var rows = List.filled(network.platform.pipelines.size + 1, List<Text>())
  rows[0] = ["Pipeline", "Liquid", "Gas", "Inlet", "Outlet"]
  for system in network.systems {
    streams = plan.streams(network, system)
    carried = system.throughputs(streams)
    bars = system.pressures(streams)
    for index, line in system.lines {
      stream = carried[index + 1]
      rows[line.pipeline + 1] = [
        network.platform.pipelines[line.pipeline].name,
        (stream.oil + stream.water).to_fixed(1).with_commas(),
        (stream.reservoir_gas + stream.lift_gas).to_fixed(0).with_commas(),
        bars[index + 1].to_fixed(1),
        bars[line.outlet_node].to_fixed(1),
      ]
    }
  }

  "Pipelines (gas includes the reservoirs' own)\n" + table_of(rows, 4)
}

// A table with a name and then this many numbers in each row.
fn table_of(rows: [List<Text>], numbers: Size) -> Text {
  var alignments: List<unicode.Align> = [:left]
  alignments.grow_by(numbers, :right)
  unicode.format_table(rows, alignments)
}

// An exact amount of oil or water, to the nearest tenth of a Sm3.
fn volume(units: Int) -> Text {
  tenths = (units + units_per_sm3 / 20) / (units_per_sm3 / 10)
  "{(tenths / 10).with_commas()}.{tenths % 10}"
}
