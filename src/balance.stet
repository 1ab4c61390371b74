// Finds the rates at which a system's wells and pipelines agree, for given valve settings.
import parallel
import ./curve { Curve, trace_curve }
import ./flow { Stream }
import ./network { Network, System }
import ./plan { Plan, Point, all_shut, is_steady, shut }

const tolerance_bar = 0.0001
const usual_iterations = 200
const patient_iterations = 5000

pub data Setting { well: Size, steps: Size }

pub fn settings_of(plan: Plan) -> List<Setting> {
  List.filled_by(plan.points.size, well => Setting { well, steps: plan.points[well].steps })
}

// The wells' curves, each traced when its setting is first needed, since a valve may have
// thousands.
pub type Curves { traced: Map<Setting, Curve?> }

pub fn Curves.new() -> Curves { Curves { traced: Map() } }

pub fn Curves.prepare(edit self, network: Network, settings: [Setting]) {
  missing = settings.filter(setting => setting.steps > 0 and not @traced.has(setting))
  curves = parallel.map(missing, setting => {
    gas = F64(setting.steps * network.platform.valve_step_sm3d)
    trace_curve(network.models[setting.well], gas, network.platform.separator_bar)
  })

  for index, curve in take curves { @traced[missing[index]] = curve }
}

// Whether the well can flow at this setting against the separator alone. It has to be prepared.
pub fn Curves.has_curve(self, setting: Setting) -> Bool { @traced.get(setting) is some(some(_)) }

// The plan with these valves turned, and the systems that they're in balanced again. Returns none
// if one doesn't settle.
pub fn rebalance(network: Network, curves: Curves, plan: Plan, settings: [Setting]) -> Plan? {
  var next = copy plan, touched = Set<Size>()
  for setting in settings {
    next.points[setting.well].steps = setting.steps
    touched.add(network.system_of[setting.well])
  }

  for index in touched {
    system = network.systems[index]
    points = try balance(network, curves, system, next.steps_in(system))
    for at, member in system.members { next.points[member.well] = points[at] }
  }

  next
}

// The plan in which every well that has steps flows, if there is one. Their curves have to be
// prepared.
pub fn all_flowing(network: Network, curves: Curves, steps: [Size]) -> Plan? {
  var plan = all_shut(network)
  for system in network.systems {
    own = system.members.map(member => steps[member.well])
    points = try flowing_points(network, curves, system, own)
    for at, member in system.members { plan.points[member.well] = points[at] }
  }

  plan
}

// The same for this plan's steps, once these valves are turned.
pub fn all_flowing_after(network: Network, curves: Curves, plan: Plan, turns: [Setting]) -> Plan? {
  var steps = plan.steps()
  for turn in turns { steps[turn.well] = turn.steps }
  all_flowing(network, curves, steps)
}

// The same for one system, given its members' steps.
fn flowing_points(network: Network, curves: Curves, system: System, steps: [Size]) -> List<Point>? {
  sources = sources_of(network, curves, system, steps)
  if sources.size < steps.count(each => each > 0) { return none }
  points_at(sources, try hold_open(network, system, sources), steps)
}

// Those points, if they pass the check for stable flow.
pub fn steady_points(
  network: Network,
  curves: Curves,
  system: System,
  steps: [Size],
) -> List<Point>? {
  points = try flowing_points(network, curves, system, steps)
  var alone = all_shut(network)
  for at, member in system.members { alone.points[member.well] = points[at] }
  if is_steady(network, alone) { points } else { none }
}

// A point for each member, even if it can't flow, and for each that can't, how many bars too high
// its back pressure is. It's taken to flow at the end of its curve. Every open well has to have
// one.
pub fn overloaded_points(
  network: Network,
  curves: Curves,
  system: System,
  steps: [Size],
) -> (List<Point>, List<F64>) {
  sources = sources_of(network, curves, system, steps)
  bars = settle(network, system, sources)
    else return (steps.map(each => Point { steps: each, liters: 0 }), sources.map(_ => 0.0))

  (
    points_at(sources, bars, steps),
    sources.map(source => source.overload(bars)).filter(bar => bar > 0.0),
  )
}

// Pressures at which all of these wells flow, if there are any.
//
// Where a well only just flows, a guess can jump past the end of its curve and settle there. And
// where wells are only just stable together, the guesses creep. So a second try keeps each node's
// pressure within what its wells can stand, and goes on for longer.
fn hold_open(network: Network, system: System, sources: [Source]) -> List<F64>? {
  free = settle(network, system, sources)
  if free is some(bars) and sources.all(source => source.overload(bars) <= 0.0) { return bars }

  var ceilings = List.filled(system.lines.size + 1, F64.infinity())
  for source in sources {
    ceilings[source.node] = min(ceilings[source.node], source.curve.highest_bar())
  }

  bars = try settle(network, system, sources, ceilings, patient_iterations)
  if sources.any(source => source.overload(bars) >= -tolerance_bar) { none } else { bars }
}

// An open well, as the solver sees it.
type Source { member: Size, node: Size, well: Size, gas: F64, curve: read Curve }

// Returns a point for each member, given its steps, whose curves have to be prepared. A well that
// can't flow comes back shut. Returns none if the system doesn't settle.
pub fn balance(network: Network, curves: Curves, system: System, steps: [Size]) -> List<Point>? {
  var sources = sources_of(network, curves, system, steps)

  // Shutting the most overpowered well eases the others, so they're shut one at a time.
  var bars = try settle(network, system, sources)
  while sources.find_max_by(source => source.overload(bars)) is some(worst)
      and sources[worst].overload(bars) > 0.0 {
    _ = sources.remove(worst)
    bars = try settle(network, system, sources)
  }

  points_at(sources, bars, steps)
}

// The members that could flow at these steps against the separator alone.
fn sources_of(network: Network, curves: Curves, system: System, steps: [Size]) -> List<Source> {
  var sources = List<Source>()
  for index, member in system.members {
    if steps[index] == 0 { continue }
    traced = curves.traced.get(Setting { well: member.well, steps: steps[index] })
      else panic("a setting's curve is prepared before it's used")
    if traced is some(curve) {
      gas = F64(steps[index] * network.platform.valve_step_sm3d)
      sources.push(Source { member: index, node: member.node, well: member.well, gas, curve })
    }
  }

  sources
}

fn points_at(sources: [Source], bars: [F64], steps: [Size]) -> List<Point> {
  var points = List.filled(steps.size, shut)
  for source in sources {
    liters = (source.curve.liquid_at(bars[source.node]) * 1000.0).round().to_int(0, 1 << 40)
      else panic("a rate is within its reservoir's bound")
    points[source.member] = Point { steps: steps[source.member], liters }
  }

  points
}

fn Source.overload(self, bars: [F64]) -> F64 { bars[@node] - @curve.highest_bar() }

// Finds pressures at which the wells give the flows that cause those same pressures.
//
// Taking each answer as the next guess would swing ever wider on a narrow line, so a guess moves
// only part of the way. Aitken's rule picks that part from the last two misses. Where a curve
// bends sharply that can go round in circles, so each overshoot lowers the most that it may pick.
// A node's pressure stops at its ceiling, if there are any.
fn settle(
  network: Network,
  system: System,
  sources: [Source],
  ceilings: [F64] = [],
  iterations: Int = usual_iterations,
) -> List<F64>? {
  var bars = List.filled(system.lines.size + 1, system.separator_bar)
  var streams = List.filled(system.members.size, Stream {})
  var last_misses = List<F64>(), part = 0.5, most = 1.0
  for _ in 0..iterations {
    for source in sources {
      liquid = source.curve.liquid_at(bars[source.node])
      streams[source.member] = network.models[source.well].stream(source.gas, liquid)
    }

    var misses = system.pressures(streams)
    for node, ceiling in ceilings { misses[node] = min(misses[node], ceiling) }
    for node, bar in bars { misses[node] -= bar }
    if misses.all(miss => miss.abs() <= tolerance_bar) { return bars }
    if not last_misses.is_empty() {
      if has_overshot(last_misses, misses) { most *= 0.75 }
      part = min(next_part(part, last_misses, misses), most)
    }

    for node, miss in misses { bars[node] += part * miss }
    last_misses = misses
  }

  none
}

// Whether the misses have turned the other way, and grown.
fn has_overshot(last_misses: [F64], misses: [F64]) -> Bool {
  var agreement = 0.0, growth = 0.0
  for node, last in last_misses {
    agreement += last * misses[node]
    growth += misses[node] * misses[node] - last * last
  }

  agreement < 0.0 and growth > 0.0
}

fn next_part(part: F64, last_misses: [F64], misses: [F64]) -> F64 {
  var progress = 0.0, change_squared = 0.0
  for node, last in last_misses {
    change = last - misses[node]
    progress += last * change
    change_squared += change * change
  }

  if progress > 0.0 { part * progress / change_squared } else { part }
}
