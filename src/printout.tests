// Reads a printed report as an operator would, and checks it against the platform's file.
import ./balance { Curves, Setting, all_flowing }
import ./network { Network }
import ./plain { Field, rates_of }
import ./platform { Compressor, Platform }

// A section of the report, as the words on each of its lines.
type Section = List<List<Text>>

fn sections_of(report: Str) -> List<Section> {
  report.split_text("\n\n").map(section => {
    section.lines().map(line => line.words().map(word => "{word}"))
  })
}

fn whole(word: Str) -> Size {
  if word == "shut" { return 0 }
  Size(word.replace(",", "").to_int() else panic("{word} is a whole number"))
}

fn shows_to_a_tenth(word: Str, value: F64) -> Bool {
  word.replace(",", "").to_float() is some(shown) and shown.is_near(value, 0.050001)
}

// What the platform gives with its valves at some settings, in Sm3/d and bar.
data Outcome { gas: Int, oil: List<F64>, water: List<F64>, wellheads: List<F64> }

// Expects the rules to hold with the valves at these steps. The program's solver only suggests the
// rates, and the plain version of the platform judges them.
fn outcome_at(platform: Platform, steps: [Size]) -> Outcome {
  network = Network(platform)
  settings = List.filled_by(steps.size, well => Setting { well, steps: steps[well] })
  var curves = Curves()
  curves.prepare(network, settings)
  rates = rates_of(all_flowing(network, curves, steps) else panic("the open wells flow"))
  field = Field(platform, steps)
  expect field.surpluses(rates).all(bar => bar.abs() <= 0.05) and not field.can_run_away(rates)

  var outcome = Outcome { gas: 0, oil: [], water: [], wellheads: field.back_bars(rates) }
  for index, well in platform.wells {
    gas = steps[index] * platform.valve_step_sm3d
    if gas > 0 {
      expect well.min_injection_sm3d < gas <= (well.max_injection_sm3d else gas)
      expect rates[index] >= 0.1
    }

    water = rates[index] * F64(well.water_fraction.units) / 10_000.0
    outcome.gas += gas
    outcome.oil.push(rates[index] - water)
    outcome.water.push(water)
  }

  expect outcome.water.sum() <= F64(platform.water_limit_sm3d)
  outcome
}

// Returns how many cuts the report lists.
pub fn expect_true_to(platform: Platform, report: Str) -> Int {
  sections = sections_of(report)
  steps = expect_settings(platform, sections[0], sections[1][2..])
  today = sections.find_where(section => section[0][0] == "Today's")
  expect (today is not none) == platform.wells.any(well => well.steps_now is not none)
  if today is some(at) {
    expect_way_to(platform, sections[0][0][1], steps, sections[at], sections[at + 1])
  }

  cutbacks = sections.filter(section => section[0][0] == "If")
  expect cutbacks.size == platform.compressors.size
  var cuts = 0
  for index, lost in platform.compressors {
    cuts += expect_cutback(platform, steps, lost, cutbacks[index])
  }

  cuts
}

// Returns each well's steps.
fn expect_settings(platform: Platform, totals: Section, rows: [List<Text>]) -> List<Size> {
  expect rows.map(row => copy row[0]) == platform.wells.map(well => "{well.name}")
  steps = rows.map(row => whole(row[1]))
  outcome = outcome_at(platform, steps)
  for well, row in rows {
    expect row.size == if steps[well] == 0 { 2 } else { 7 }
    if steps[well] == 0 { continue }
    expect whole(row[2]) == steps[well] * platform.valve_step_sm3d
    expect shows_to_a_tenth(row[3], outcome.oil[well])
    expect shows_to_a_tenth(row[4], outcome.water[well])
    expect shows_to_a_tenth(row[5], outcome.wellheads[well])
  }

  capacity = platform.compressors.sum(compressor => Int(compressor.capacity_sm3d))
  expect shows_to_a_tenth(totals[0][1], outcome.oil.sum())
  expect shows_to_a_tenth(totals[1][1], outcome.water.sum())
  expect whole(totals[2][2]) == outcome.gas <= whole(totals[2][4]) == capacity
  steps
}

// Returns how many cuts the table has.
fn expect_cutback(platform: Platform, planned: [Size], lost: Compressor, section: Section) -> Int {
  others = platform.compressors.filter(other => other.name != lost.name)
  gas_left = others.sum(other => Int(other.capacity_sm3d))
  expect section[0][1] == lost.name and whole(section[0][4]) == gas_left
  is_enough = planned.sum() * platform.valve_step_sm3d <= gas_left
  expect section[0].has("nothing.") == is_enough
  expect (section.size == 1) == is_enough
  if is_enough { return 0 }

  (steps, turns) = follow(platform, planned, section)
  expect every well, own in steps { own <= planned[well] }
  expect steps.sum() * platform.valve_step_sm3d <= gas_left
  turns
}

// Follows a table of turns from the top. Returns where the valves end up, and how many were turned.
fn follow(platform: Platform, start: [Size], section: Section) -> (List<Size>, Int) {
  rows = section[2..].filter(row => row[0] != "Make")
  var steps = copy start, stages = 0
  for at, row in rows {
    well = platform.wells.find_where(each => each.name == row[0]) else panic("{row[0]} is a well")
    expect whole(row[1]) == stages + 1
    expect whole(row[2]) == steps[well] == start[well]
    expect whole(row[3]) != steps[well]
    steps[well] = whole(row[3])

    ends_stage = at + 1 == rows.size or rows[at + 1][1] != row[1]
    expect row.size == if ends_stage { 7 } else { 4 }
    if not ends_stage { continue }
    stages += 1
    outcome = outcome_at(platform, steps)
    expect whole(row[4]) == outcome.gas <= platform.gas_capacity()
    expect shows_to_a_tenth(row[5], outcome.oil.sum())
    expect shows_to_a_tenth(row[6], outcome.water.sum())
  }

  expect section.any(row => row[0] == "Make") == (rows.size > stages)
  (steps, rows.size)
}

// Rules 7 to 9, given the plan's printed oil and steps.
fn expect_way_to(platform: Platform, oil: Str, planned: [Size], today: Section, way: Section) {
  now = platform.wells.filter_map(well => well.steps_now)
  expect today[2..2 + now.size].map(row => whole(row[1])) == now
  (steps, turns) = if way[0].has("nothing.") { (copy now, 0) } else { follow(platform, now, way) }
  expect steps == planned and turns <= (platform.max_turns else turns)
  for index, well in platform.wells { expect not well.hold or planned[index] == now[index] }

  keeps_rules = not today.any(line => line[0] == "Breaks")
  expect keeps_rules or turns > 0
  line = today.first_where(each => each[0] == "Oil") else {
    expect today.any(row => row.has("-")) and today[today.size - 1].has("stable")
    return
  }

  change = line[line.size - 1]
  expect tenths(change) == tenths(oil) - tenths(line[1])
  if keeps_rules {
    expect change.starts_with("+")
      and now.sum() * platform.valve_step_sm3d <= platform.gas_capacity()
    expect shows_to_a_tenth(line[1], outcome_at(platform, now).oil.sum())
  }
}

fn tenths(word: Str) -> Int {
  word.replace(",", "").replace(".", "").to_int() else panic("{word} is a number")
}
