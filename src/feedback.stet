// Whether wells that share pipelines come back when they're disturbed together.
//
// A gassy well's flow can lighten a riser. If it slows, the riser gets heavier, which slows it and
// its neighbors some more. Each well may stand that alone, and yet all of them together load up.
import ./network { Network, System }
import ./plan { Plan }
import ./well { disturbance }

// The change in a line's outlet pressure by which its effect on the inlet's is measured.
const nudge_bar = 0.1

// A rise in back pressure has to die away. One well alone is left to `plan.holds_steady`, which is
// exact. The numbers here are from NOTES.md.
pub spec fn come_back_together(network: Network, plan: Plan, system: System) -> Bool {
  system.members.count(member => (plan.points.get(member.well)?.steps else 0) > 0) <= 1
    or ((every gain in loop_gains(network, plan, system, 0.95) { gain < 1.0 })
      and (every gain in loop_gains(network, plan, system, 1.05) { gain < 1.0 }))
}

// Each open well has to be steady by itself already.
pub fn hold_together(network: Network, plan: Plan, system: System) -> Bool {
  claim result == come_back_together(network, plan, system)

  system.members.count(member => plan.points[member.well].steps > 0) <= 1
    or (loop_gains(network, plan, system, 1.0 - disturbance).all(gain => gain < 1.0)
      and loop_gains(network, plan, system, 1.0 + disturbance).all(gain => gain < 1.0))
}

// For each node, the most that its pressure can rise because the wells have slowed under one more
// bar. The slopes are taken between each well's rate and `factor` times that.
//
// A well whose slowing eases a line earns no credit, since it may be slower to react than the rest.
// So this is exact for the worst group of wells on one riser, and errs toward refusing on a tree.
fn loop_gains(network: Network, plan: Plan, system: System, factor: F64) -> List<F64> {
  streams = plan.streams(network, system)
  carried = system.throughputs(streams)
  bars = system.pressures(streams)
  var gains = List.filled(bars.size, 0.0)
  for at, member in system.members {
    point = plan.points[member.well]
    if point.steps == 0 { continue }
    model = network.models[member.well]
    (gas, liquid) = (streams[at].lift_gas, point.sm3d())
    change = model.stream(0.0, liquid * (factor - 1.0))
    var node = member.node
    while node > 0 {
      line = system.lines[node - 1]
      effect_bar =
        line.pipe.inlet_bar(carried[node].plus(change), bars[line.outlet_node]) - bars[node]
      if (effect_bar > 0.0) == (factor < 1.0) {  // The pressure moves against the rate.
        cause_bar = model.wellhead_bar(gas, liquid * factor) - model.wellhead_bar(gas, liquid)
        gains[node] += effect_bar / cause_bar
      }

      node = line.outlet_node
    }
  }

  // A rise downstream is passed up each line, and grows in a riser, whose gas it compresses.
  for index, line in system.lines {
    if gains[line.outlet_node] == 0.0 { continue }
    nudged_bar = line.pipe.inlet_bar(carried[index + 1], bars[line.outlet_node] + nudge_bar)
    gains[index + 1] += gains[line.outlet_node] * (nudged_bar - bars[index + 1]) / nudge_bar
  }

  gains
}
