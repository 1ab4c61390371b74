// A well's rate against its back pressure, at one rate of injection. The search asks for this
// millions of times, so the stable part is worked out once and then read by interpolation.
import ./well { Model, disturbance }

// How far the straight line between two samples may stray from the well's real curve.
const tolerance_bar = 0.005

// Below this many Sm3/d, a well doesn't count as flowing.
const trickle = 0.1

const scan_ratio = 0.9
const bisections = 20
const max_splits = 10

data Sample { liquid: F64, bar: F64 }

// The samples go from the highest rate to the lowest, so their pressures rise.
pub type Curve { samples: List<Sample> } where samples.size >= 2

// Returns none if the well can't be held flowing even against `lowest_bar`.
pub fn trace_curve(model: Model, lift_gas: F64, lowest_bar: F64) -> Curve? {
  fastest = try fastest_rate(model, lift_gas, lowest_bar)
  if not model.can_hold(lift_gas, fastest) { return none }
  var samples: List<Sample> = [sample(model, lift_gas, fastest)], held = fastest
  loop {
    next = held * scan_ratio
    is_last = next < trickle or not model.can_hold(lift_gas, next)
    held = if is_last {
      edge(held, max(next, trickle), liquid => model.can_hold(lift_gas, liquid))
    } else {
      next
    }

    extend(edit samples, model, lift_gas, sample(model, lift_gas, held), max_splits)
    if is_last { return Curve { samples } }
  }
}

// The highest rate that leaves this pressure at the wellhead. A stable well has pressure to spare
// for a whole disturbance below that rate, so steps of that size can't pass over it.
fn fastest_rate(model: Model, lift_gas: F64, bar: F64) -> F64? {
  var too_fast = model.rate_bound()
  while too_fast > trickle {
    next = max(too_fast * (1.0 - disturbance), trickle)
    if model.wellhead_bar(lift_gas, next) >= bar {
      return edge(next, too_fast, liquid => model.wellhead_bar(lift_gas, liquid) >= bar)
    }

    too_fast = next
  }

  none
}

fn sample(model: Model, lift_gas: F64, liquid: F64) -> Sample {
  Sample { liquid, bar: model.wellhead_bar(lift_gas, liquid) }
}

// Finds where `holds` stops being true, between a rate where it is and one where it isn't.
fn edge(inside: F64, outside: F64, holds: fn(F64) -> Bool) -> F64 {
  var good = inside, bad = outside
  for _ in 0..bisections {
    middle = (good + bad) / 2.0
    if holds(middle) { good = middle } else { bad = middle }
  }

  good
}

// Adds `end`, after as many samples on the way as the tolerance calls for.
fn extend(edit samples: List<Sample>, model: Model, lift_gas: F64, end: Sample, splits: Int) {
  start = samples[samples.size - 1]
  middle = sample(model, lift_gas, (start.liquid + end.liquid) / 2.0)
  if splits > 0 and not middle.bar.is_near((start.bar + end.bar) / 2.0, tolerance_bar) {
    extend(edit samples, model, lift_gas, middle, splits - 1)
    extend(edit samples, model, lift_gas, end, splits - 1)
  } else {
    samples.extend([middle, end])
  }
}

// The most back pressure that the well can stand.
pub fn Curve.highest_bar(self) -> F64 { @samples[@samples.size - 1].bar }

// The well's rate at this back pressure. Past either end of the curve it's the rate at that end,
// which spares the network's solver a jump. Callers compare their answer with `highest_bar`.
pub fn Curve.liquid_at(self, bar: F64) -> F64 {
  next = @samples.partition_point(each => each.bar <= bar)
  if next == 0 { return @samples[0].liquid }
  before = @samples[next - 1]
  after = @samples.get(next) else return before.liquid
  before.liquid + (after.liquid - before.liquid) * (bar - before.bar) / (after.bar - before.bar)
}
