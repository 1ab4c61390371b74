// Writes a plan as tables for the people who will set the valves.
import json
import printf
import unicode
import ./cutback { Cutback, covers_every_loss, steps_at, turns_down }
import ./gain { gain_in_tenths, is_passed_up, printed_change }
import ./leeway { leeway_of, valves_turned }
import ./network { Network }
import ./plan { Plan, obeys_rules, to_tenths }
import ./platform { Compressor, Platform, Well }
import ./reasons { why_shut }
import ./route { Route, leads_to }
import ./today { broken_rules, todays_plan }
import ./turns { Turn, lists_the_turns, turns_each_once, turns_of }

pub fn report(
  network: Network,
  plan: Plan,
  passed_up: Plan?,
  route: Route?,
  cutbacks: [Cutback],
) -> Text {
  proved require obeys_rules(network, network.platform.gas_capacity(), plan)
  proved require covers_every_loss(network, plan, cutbacks)
  proved require if route is some(way) { leads_to(network, way, plan) }
  proved require route?.today == todays_plan(network)
  proved require if passed_up is some(best) {
    is_passed_up(network, best)
      and plan == todays_plan(network)
      and best.points.size == plan.points.size
  } else {
    not is_passed_up(network, plan)
  }

  var sections: List<Text> = [
    totals(network, plan),
    "Valve settings (rates in Sm3/d, pressures in bar)\n" + valve_table(network, plan),
  ]
  if plan.points.any(point => point.steps == 0) {
    sections.push(shut_wells(network, plan, passed_up))
  }

  if not network.platform.pipelines.is_empty() { sections.push(pipelines(network, plan)) }
  if route is some(way) {
    sections.push(todays_settings(network, way.today, plan))
    var turns = turn_order(network.platform, way)
    if passed_up is some(best) { turns += passed_up_line(network.platform, way.today, best) }
    sections.push(turns)
  }

  for index, lost in network.platform.compressors {
    sections.push(cutback_order(network.platform, plan, lost, cutbacks[index]))
  }

  sections.join("\n")
}

// What to say in place of the report, if there's no plan.
pub fn no_plan_message(platform: Platform) -> Text {
  var limits: List<Text> = [
    "{platform.gas_capacity().with_commas()} Sm3/d of gas",
    "{platform.water_limit_sm3d.with_commas()} Sm3/d of water",
  ]
  if platform.max_turns is some(turns) { limits.push("max_turns of {turns}") }
  for well in platform.wells {
    if well.hold and well.steps_now is some(steps) {
      setting = if steps == 0 { "shut" } else { "at {steps.with_noun("step", "steps")}" }
      limits.push("{json.quote(well.name)} held {setting}")
    }
  }

  "no plan was found within these limits: {limits.join("; ")}"
}

fn totals(network: Network, plan: Plan) -> Text {
  platform = network.platform
  gas = plan.gas(platform).with_commas()
  step = platform.valve_step_sm3d.with_commas()
  """
    Oil       {volume(plan.oil(platform))} Sm3/d
    Water     {volume(plan.water(platform))} of {platform.water_limit_sm3d.with_commas()} Sm3/d
    Lift gas  {gas} of {platform.gas_capacity().with_commas()} Sm3/d, in steps of {step}

    """
}

fn todays_settings(network: Network, today: Plan, plan: Plan) -> Text {
  proved require today.points.size == network.platform.wells.size

  platform = network.platform
  broken = broken_rules(network, today)
  var text = "Today's settings\n" + valve_table(network, today)
  if not broken.has(:stable_flow) {
    oil = today.oil(platform)
    water_limit = platform.water_limit_sm3d.with_commas()
    text += "Oil       {volume(oil)} Sm3/d, which the plan changes by {change(oil, plan.oil(platform))}\n"
    text += "Water     {volume(today.water(platform))} of {water_limit} Sm3/d\n"
  }

  gas = today.gas(platform).with_commas()
  text += "Lift gas  {gas} of {platform.gas_capacity().with_commas()} Sm3/d\n"
  if not broken.is_empty() {
    text += "Breaks    {broken.map(rule => rule.text).join(", ")}\n"
  }

  text
}

fn valve_table(network: Network, plan: Plan) -> Text {
  // Below the titles, there's a row for each well and no other.
  claim any table_of(rows, _) returned text {
    result == text
      and rows.size == network.platform.wells.size + 1
      and every index, well in network.platform.wells {
        shows_valve(network.platform, well, steps_at(plan, index), rows[index + 1])
      }
  }

  platform = network.platform
  var wellheads = List.filled(platform.wells.size, 0.0)
  for system in network.systems {
    bars = system.pressures(plan.streams(network, system))
    for member in system.members { wellheads[member.well] = bars[member.node] }
  }

  var rows: List<List<Text>> = [["Well", "Steps", "Gas", "Oil", "Water", "Wellhead", "Bottom"]]
  for index, well in platform.wells {
    invariant rows.size == index + 1 and every done in 0..index {
      shows_valve(platform, platform.wells[done], steps_at(plan, done), rows[done + 1])
    }

    point = plan.points[index]
    rows.push(
      if point.steps == 0 {
        [well.name, "shut"]
      } else if point.liters == 0 {
        [well.name, "{point.steps}", point.gas(platform).with_commas(), "-", "-", "-", "-"]
      } else {
        [
          well.name,
          "{point.steps}",
          point.gas(platform).with_commas(),
          volume(point.oil(well)),
          volume(point.water(well)),
          wellheads[index].to_fixed(1),
          network.models[index].bottom_bar(point.sm3d()).to_fixed(1),
        ]
      }
    )
  }

  table_of(rows, 6)
}

spec fn shows_valve(platform: Platform, well: Well, steps: Int, row: [Text]) -> Bool {
  row.size >= 2
    and row[0] == well.name
    and shows_steps(steps, row[1])
    and if steps > 0 {
      row.size > 2 and row[2] == decimal_with_commas(steps * platform.valve_step_sm3d)
    }
}

fn shut_wells(network: Network, plan: Plan, passed_up: Plan?) -> Text {
  var rows = List<List<Text>>()
  for index, reason in why_shut(network, plan, passed_up) {
    if reason is some(why) { rows.push([network.platform.wells[index].name, why.text]) }
  }

  "Why wells are shut, with the other valves as above\n" + table_of(rows, 0)
}

fn pipelines(network: Network, plan: Plan) -> Text {
  var rows = List.filled(network.platform.pipelines.size + 1, List<Text>())
  rows[0] = ["Pipeline", "Liquid", "Gas", "Inlet", "Outlet"]
  for system in network.systems {
    streams = plan.streams(network, system)
    carried = system.throughputs(streams)
    bars = system.pressures(streams)
    for index, line in system.lines {
      stream = carried[index + 1]
      rows[line.pipeline + 1] = [
        network.platform.pipelines[line.pipeline].name,
        (stream.oil + stream.water).to_fixed(1).with_commas(),
        (stream.reservoir_gas + stream.lift_gas).to_fixed(0).with_commas(),
        bars[index + 1].to_fixed(1),
        bars[line.outlet_node].to_fixed(1),
      ]
    }
  }

  "Pipelines (gas includes the reservoirs' own)\n" + table_of(rows, 4)
}

fn turn_order(platform: Platform, route: Route) -> Text {
  proved require turns_each_once(route.today, route.stages)

  if route.stages.is_empty() { return "To reach the plan, turn nothing.\n" }
  turns = turns_of(route.today, route.stages)
  var text = "To reach the plan, turn the valves in this order:\n"
    + turn_table(platform, route.today, route.stages, turns)
  if turns.size > route.stages.size { text += "Make turns with the same number together.\n" }
  text
}

fn passed_up_line(platform: Platform, today: Plan, best: Plan) -> Text {
  proved require platform.wells.all(well => well.steps_now is not none)
  proved require best.points.size == platform.wells.size
  spec turns = valves_turned(platform, best.steps())
  spec tenths = gain_in_tenths(platform, today, best)
  claim if tenths >= 0 and platform.min_gain_sm3d is some(least) {
    result
      == "Turning "
        + decimal_with_commas(turns)
        + (if turns == 1 { " valve" } else { " valves" })
        + " would add "
        + decimal_with_commas(tenths / 10)
        + "."
        + signed_decimal(tenths % 10)
        + " Sm3/d of oil, under the minimum of "
        + decimal_with_commas(least)
        + ".\n"
  }

  valves = leeway_of(platform).turns(best.steps()).with_noun("valve")
  gain = tenths_text(printed_change(today.oil(platform), best.oil(platform)))
  minimum = platform.min_gain_sm3d else panic("only a minimum passes a plan up")
  "Turning {valves} would add {gain} Sm3/d of oil, under the minimum of {minimum.with_commas()}.\n"
}

fn cutback_order(platform: Platform, plan: Plan, lost: Compressor, cutback: Cutback) -> Text {
  proved require plan.points.size == platform.wells.size, turns_down(plan, cutback.stages)

  // It's the cutback for the compressor that the heading names.
  proved require (cutback.stages.last() else plan).points.sum(point => point.steps)
      * platform.valve_step_sm3d
    <= platform.gas_capacity() - lost.capacity_sm3d

  gas_left = (platform.gas_capacity() - lost.capacity_sm3d).with_commas()
  heading = "If {printf.replace_control_chars(lost.name)} is lost, {gas_left} Sm3/d of gas is left."
  if cutback.stages.is_empty() { return "{heading} That's enough, so cut nothing.\n" }

  cuts = turns_of(plan, cutback.stages)
  var text =
    "{heading} Cut back in this order:\n" + turn_table(platform, plan, cutback.stages, cuts)
  if cuts.size > cutback.stages.size {
    text += "Make cuts with the same number together, as none of them is safe alone.\n"
  }

  text
}

fn turn_table(platform: Platform, start: Plan, stages: [Plan], turns: [Turn]) -> Text {
  proved require lists_the_turns(start, stages, turns)

  // Below the titles, there's a row for each turn and no other.
  claim any table_of(rows, _) returned text {
    result == text
      and rows.size == turns.size + 1
      and every at, turn in turns { shows_turn(platform, turn, rows[at + 1]) }
  }

  var rows: List<List<Text>> = [
    ["Well", "Order", "From", "To", "Total gas", "Total oil", "Total water"],
  ]
  for at, turn in turns {
    invariant rows.size == at + 1
      and every done in 0..at { shows_turn(platform, turns[done], rows[done + 1]) }

    (from, to) = (steps_text(turn.from), steps_text(turn.to))
    var row: List<Text> = [platform.wells[turn.well].name, "{turn.stage + 1}", from, to]
    if turns.get(at + 1)?.stage != turn.stage {
      stage = stages[turn.stage]
      row.push(stage.gas(platform).with_commas())
      row.push(volume(stage.oil(platform)))
      row.push(volume(stage.water(platform)))
    }

    rows.push(row)
  }

  table_of(rows, 6)
}

spec fn shows_turn(platform: Platform, turn: Turn, row: [Text]) -> Bool {
  row.size >= 4
    and platform.wells.get(turn.well) is some(well)
    and row[0] == well.name
    and row[1] == signed_decimal(turn.stage + 1)
    and shows_steps(turn.from, row[2])
    and shows_steps(turn.to, row[3])
}

fn steps_text(steps: Size) -> Text {
  if steps == 0 { "shut" } else { "{steps}" }
}

spec fn shows_steps(steps: Int, cell: Text) -> Bool {
  if steps == 0 { cell == "shut" } else { cell == signed_decimal(steps) }
}

// A table with a name and then this many numbers in each row.
fn table_of(rows: [List<Text>], numbers: Size) -> Text {
  var alignments: List<unicode.Align> = [:left]
  alignments.grow_by(numbers, :right)
  unicode.format_table(rows, alignments)
}

// An exact amount of oil or water, to the nearest tenth of a Sm3.
fn volume(units: Int) -> Text { tenths_text(to_tenths(units)) }

fn change(from: Int, to: Int) -> Text {
  tenths = printed_change(from, to)
  (if tenths < 0 { "-" } else { "+" }) + tenths_text(tenths.abs())
}

fn tenths_text(tenths: Int) -> Text { "{(tenths / 10).with_commas()}.{tenths % 10}" }
