// Writes a plan as tables for the people who will set the valves.
import printf
import unicode
import ./cutback { Cutback, covers_every_loss }
import ./network { Network }
import ./plan { Plan, obeys_rules, units_per_sm3 }
import ./platform { Compressor, Platform }
import ./reasons { why_shut }

pub fn report(network: Network, plan: Plan, cutbacks: [Cutback]) -> Text {
  proved require obeys_rules(network, network.platform.gas_capacity(), plan)
  proved require covers_every_loss(network, plan, cutbacks)

  var sections: List<Text> = [totals(network, plan), valve_settings(network, plan)]
  if plan.points.any(point => point.steps == 0) { sections.push(shut_wells(network, plan)) }
  if not network.platform.pipelines.is_empty() { sections.push(pipelines(network, plan)) }
  for index, lost in network.platform.compressors {
    sections.push(cutback_order(network.platform, plan, lost, cutbacks[index]))
  }

  sections.join("\n")
}

fn totals(network: Network, plan: Plan) -> Text {
  platform = network.platform
  gas = plan.gas(platform).with_commas()
  step = platform.valve_step_sm3d.with_commas()
  """
    Oil       {volume(plan.oil(platform))} Sm3/d
    Water     {volume(plan.water(platform))} of {platform.water_limit_sm3d.with_commas()} Sm3/d
    Lift gas  {gas} of {platform.gas_capacity().with_commas()} Sm3/d, in steps of {step}

    """
}

fn valve_settings(network: Network, plan: Plan) -> Text {
  platform = network.platform
  var wellheads = List.filled(platform.wells.size, 0.0)
  for system in network.systems {
    bars = system.pressures(plan.streams(network, system))
    for member in system.members { wellheads[member.well] = bars[member.node] }
  }

  var rows: List<List<Text>> = [["Well", "Steps", "Gas", "Oil", "Water", "Wellhead", "Bottom"]]
  for index, well in platform.wells {
    point = plan.points[index]
    rows.push(
      if point.steps == 0 {
        [well.name, "shut"]
      } else {
        [
          well.name,
          "{point.steps}",
          point.gas(platform).with_commas(),
          volume(point.oil(well)),
          volume(point.water(well)),
          wellheads[index].to_fixed(1),
          network.models[index].bottom_bar(point.sm3d()).to_fixed(1),
        ]
      }
    )
  }

  "Valve settings (rates in Sm3/d, pressures in bar)\n" + table_of(rows, 6)
}

fn shut_wells(network: Network, plan: Plan) -> Text {
  var rows = List<List<Text>>()
  for index, reason in why_shut(network, plan) {
    if reason is some(why) { rows.push([network.platform.wells[index].name, why.text]) }
  }

  "Why wells are shut, with the other valves as above\n" + table_of(rows, 0)
}

fn pipelines(network: Network, plan: Plan) -> Text {
  var rows = List.filled(network.platform.pipelines.size + 1, List<Text>())
  rows[0] = ["Pipeline", "Liquid", "Gas", "Inlet", "Outlet"]
  for system in network.systems {
    streams = plan.streams(network, system)
    carried = system.throughputs(streams)
    bars = system.pressures(streams)
    for index, line in system.lines {
      stream = carried[index + 1]
      rows[line.pipeline + 1] = [
        network.platform.pipelines[line.pipeline].name,
        (stream.oil + stream.water).to_fixed(1).with_commas(),
        (stream.reservoir_gas + stream.lift_gas).to_fixed(0).with_commas(),
        bars[index + 1].to_fixed(1),
        bars[line.outlet_node].to_fixed(1),
      ]
    }
  }

  "Pipelines (gas includes the reservoirs' own)\n" + table_of(rows, 4)
}

fn cutback_order(platform: Platform, plan: Plan, lost: Compressor, cutback: Cutback) -> Text {
  gas_left = (platform.gas_capacity() - lost.capacity_sm3d).with_commas()
  heading = "If {printf.replace_control_chars(lost.name)} is lost, {gas_left} Sm3/d of gas is left."
  if cutback.stages.is_empty() { return "{heading} That's enough, so cut nothing.\n" }

  var rows: List<List<Text>> = [
    ["Well", "Order", "From", "To", "Total gas", "Total oil", "Total water"],
  ]
  for number, stage in cutback.stages {
    before = if number == 0 { plan } else { cutback.stages[number - 1] }
    for index, well in platform.wells {
      (from, to) = (before.points[index].steps, stage.points[index].steps)
      if from == to { continue }
      rows.push([well.name, "{number + 1}", "{from}", if to == 0 { "shut" } else { "{to}" }])
    }

    edit last = rows[rows.size - 1]
    last.push(stage.gas(platform).with_commas())
    last.push(volume(stage.oil(platform)))
    last.push(volume(stage.water(platform)))
  }

  var text = "{heading} Cut back in this order:\n" + table_of(rows, 6)
  if rows.size - 1 > cutback.stages.size {
    text += "Make cuts with the same number together, as none of them is safe alone.\n"
  }

  text
}

// A table with a name and then this many numbers in each row.
fn table_of(rows: [List<Text>], numbers: Size) -> Text {
  var alignments: List<unicode.Align> = [:left]
  alignments.grow_by(numbers, :right)
  unicode.format_table(rows, alignments)
}

// An exact amount of oil or water, to the nearest tenth of a Sm3.
fn volume(units: Int) -> Text {
  tenths = (units + units_per_sm3 / 20) / (units_per_sm3 / 10)
  "{(tenths / 10).with_commas()}.{tenths % 10}"
}
