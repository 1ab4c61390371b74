// These tests run the real main on a simulated machine.
import json
import random
import server/scenarios { CommandResult, run_command }
import ./platform { Compressor, Fluid, Pipeline, Platform, Well }
import ./printout { expect_true_to }
import ./samples {
  case_file, deep_water_platform, drawn_with_today, platform_of, random_platform, set_today,
  tired_well, weak_wells_platform,
}

const example: Str = embed "../examples/platform.json"
const example_report: Str = embed "../examples/platform.out"
const replan_example: Str = embed "../examples/replan.json"
const replan_report: Str = embed "../examples/replan.out"

fn with_tool(scene: fn()) {
  scenarios.run(main, autostart: false, files: [("platform.json", example)], scene)
}

test "plans the example, from a file or from standard input" with scenarios {
  with_tool(() => {
    expected = CommandResult { stdout: example_report }
    expect run_command("platform.json") == expected
    expect run_command("-", input: example) == expected
  })
}

test "replans the example from today's settings" {
  expect answer(replan_example) == replan_report
  expect expect_true_to(platform.parse(replan_example), replan_report) == 10
}

test "a mistake in the file exits with 1, and a wrong command with 2" with scenarios {
  with_tool(() => {
    expect run_command("-", input: example.replace("N-2", "N-1"))
      == CommandResult { exit_code: 1, stderr: "liftgas: two wells are named \"N-1\"\n" }
    expect run_command("x")
      == CommandResult { exit_code: 2, stderr: "liftgas: \"x\": no such file or folder\n" }
    expect run_command("").exit_code == 2
    expect run_command("--help").stdout.contains("usage")
  })
}

test "a well that lacks steps_now is named, if the others have it" with scenarios {
  with_tool(() => {
    expect run_command("-", input: case_file("steps_missing.json")) == CommandResult {
      exit_code: 1,
      stderr: "liftgas: well \"N-2\" has no steps_now, which every well needs if steps_now is used\n",
    }
  })
}

test "min_gain_sm3d is refused without steps_now, or below 0" with scenarios {
  with_tool(() => {
    expect run_command("-", input: case_file("gain_without_steps.json")) == CommandResult {
      exit_code: 1,
      stderr: "liftgas: well \"A-1\" has no steps_now, which every well needs if min_gain_sm3d is used\n",
    }

    expect run_command("-", input: case_file("gain_below_zero.json")) == CommandResult {
      exit_code: 1,
      stderr: "liftgas: \"min_gain_sm3d\": must be 0 to 1000000000\n",
    }
  })
}

test "two wells that would print as the same are refused" with scenarios {
  with_tool(() => {
    result = run_command("-", input: example.replace(`"N-2"`, `"N-1 "`))
    expect result.exit_code == 1 and result.stdout == ""
    expect result.stderr == "liftgas: wells \"N-1\" and \"N-1 \" would look the same\n"
  })
}

test "the example's report reads back true" {
  expect expect_true_to(platform.parse(example), example_report) == 10
}

fn expect_report(name: Str) {
  expect answer(case_file("{name}.json")) == case_file("{name}.out")
}

test "lift gas may hold a well back to meet the water limit, unless the valve's maximum stops it" {
  expect_report("gas_as_choke")

  var capped = platform.parse(case_file("gas_as_choke.json"))
  capped.wells[0].max_injection_sm3d = 100_000
  expect search.best_plan(Network(capped)).points[0].steps == 0
}

test "three wells on one riser get the plan and the cutbacks with the most oil" {
  expect_report(each("all_shut", "narrow_window", "one_opened", "deep_cutback", "short_riser"))
}

test "finer valves give those wells no less oil, since the same settings are still open to them" {
  set_time_limit(120s)
  (name, least) = each(("all_shut", 87.6), ("one_opened", 151.3), ("narrow_window", 58.2))
  fine = Platform { ..platform.parse(case_file("{name}.json")), valve_step_sm3d: 1000 }
  printed = answer(json.encode(fine))
  _ = expect_true_to(fine, printed)
  expect printed.words().get(1)?.to_float() is some(oil) and oil >= least
}

test "a cutback keeps the best of the companies that can still flow" {
  expect_report("company_order")
}

test "today's settings are shown, with the rules that they break and the way to the plan" {
  expect_report(each("three_turns", "over_the_limits"))
}

test "the plan keeps to the holds and max_turns, and says which wells they keep shut" {
  expect_report(each("no_turns", "no_stable_flow", "held", "one_turn_left"))
}

test "a gain under the minimum is passed up, and the report is for today's settings" {
  expect_report(each("gain_passed_up", "gain_within_holds", "gain_from_shut_well"))
}

test "nothing is passed up if the gain reaches the minimum, or the plan turns nothing anyway" {
  expect_report(each("gain_just_enough", "gain_of_zero", "gain_with_no_turns"))
}

test "settings that break a rule are left, however small the gain" {
  name = each("over_the_limits", "no_stable_flow")
  min_gain_sm3d = each<platform.DailyRate>(0, 1_000_000_000)
  broken = Platform { ..platform.parse(case_file("{name}.json")), min_gain_sm3d }
  expect answer(json.encode(broken)) == case_file("{name}.out")
}

test "with no plan, it prints nothing, gives the limits in force and exits with 4" with scenarios {
  with_tool(() => {
    start =
      "liftgas: no plan was found within these limits: 260,000 Sm3/d of gas; 400 Sm3/d of water"
    source = case_file("no_plan.json")
    expect run_command("-", input: source)
      == CommandResult { exit_code: 4, stderr: "{start}; \"N-2\" held at 5 steps\n" }

    stuck = source
      .replace(`"steps_now": 2`, `"steps_now": 0, "hold": true`)
      .replace(`"wells"`, `"max_turns": 1, "wells"`)
    expect run_command("-", input: stuck).stderr
      == "{start}; max_turns of 1; \"N-2\" held at 5 steps; \"S-2\" held shut\n"
  })
}

// It has one to four compressors, of which some are alike or idle, and some valves with no maximum.
fn varied(take drawn: Platform, seed: u64) -> Platform {
  var rng = random.new(seed)
  share = drawn.gas_capacity() / 4
  drawn.compressors.clear()
  for number in 1..=rng.between(1, 4) {
    drawn.compressors.push(Compressor { name: "K{number}", capacity_sm3d: share * rng.below(4) })
  }

  for edit well in drawn.wells {
    if rng.chance(0.2) { well.max_injection_sm3d = none }
  }

  drawn
}

test "on drawn platforms, an operator who follows the printed tables keeps every rule" (seed: u64) {
  set_time_limit(120s)
  drawn = varied(
    each(random_platform(seed, 4, 4), deep_water_platform(seed, 4), weak_wells_platform(seed, 4)),
    seed,
  )
  _ = expect_true_to(drawn, answer(json.encode(drawn)))
}

test "from any settings, an operator who follows the printed turns keeps every rule" (seed: u64) {
  set_time_limit(120s)
  drawn = drawn_with_today(seed, 4)

  // Tests of the search check that there's no plan only where there can be none.
  printed = answer(json.encode(drawn)) catch search.NoPlan(_) { return }
  _ = expect_true_to(drawn, printed)
}

// Rules 10 and 11, from nothing but the reports with the minimum and without it.
fn expect_minimum_kept(plain: Platform, before: Str, min_gain_sm3d: platform.DailyRate) {
  described = Platform { ..plain, min_gain_sm3d }
  printed = answer(json.encode(described))
  if before.contains("\nBreaks ") or before.contains("turn nothing.") {
    expect printed == before
    return
  }

  gain = printed_gain(before)
  if gain.replace(",", "").to_float() is some(sm3d) and sm3d >= F64(min_gain_sm3d) {
    expect printed == before
    return
  }

  way = before.split_text("\n\n").first_where(section => section.starts_with("To reach"))
    else panic("there's a way to the plan")
  turns = way.lines().count(line => plain.wells.any(well => line.starts_with("{well.name} ")))
  lines = "To reach the plan, turn nothing.\n"
    + "Turning {turns} {if turns == 1 { "valve" } else { "valves" }} would add {gain} Sm3/d of oil, "
    + "under the minimum of {min_gain_sm3d.with_commas()}.\n"
  expect printed.contains(lines) and printed_gain(printed) == "0.0"
  _ = expect_true_to(described, printed)
}

fn printed_gain(printed: Str) -> Text {
  rest = printed.cut_text("which the plan changes by +").1 else return "0.0"
  rest.cut('\n').0
}

test "a minimum changes the report only if it's over the gain, which is then the one passed up" {
  set_time_limit(120s)
  var drawn = drawn_with_today(u64(each(0..18)), 4)

  // Most drawn settings break a rule, so this also starts from the plan for half of the water.
  if each(false, true) {
    drier = Platform { ..drawn, water_limit_sm3d: drawn.water_limit_sm3d / 2, max_turns: none }
    drawn = set_today(drawn, (search.best_plan(Network(drier)) catch _ { return }).steps())
  }

  before = answer(json.encode(drawn)) catch search.NoPlan(_) {
    expect answer(json.encode(Platform { ..drawn, min_gain_sm3d: 1000 })) fails search.NoPlan { .. }
    return
  }

  whole = printed_gain(before).replace(",", "").cut('.').0.to_int() else panic("it's a number")
  for minimum in [whole, whole + 1] { expect_minimum_kept(drawn, before, minimum) }
}

test "with too many combinations, the gain that's passed up is still the one printed before" {
  set_time_limit(120s)
  expect_minimum_kept(platform.parse(replan_example), replan_report, each(11, 12))
}

test "any well gets a true report from any setting" (well: Well, steps_now: u32) {
  set_time_limit(120s)
  odd = Well { ..well, name: "Odd", pipeline: none, hold: false }
  drawn = set_today(platform_of([odd, tired_well()]), [each<Size>(steps_now, steps_now % 20), 3])
  _ = expect_true_to(drawn, answer(json.encode(drawn)))
}

test "the tables are true where one cut would kill a neighbor" {
  set_time_limit(120s)
  drawn = deep_water_platform(u64(each(58, 170, 253, 345, 593, 672)), 5)
  expect expect_true_to(drawn, answer(json.encode(drawn))) >= 2
}

test "any well and pipeline that a file may describe get a true report" (
  well: Well,
  pipeline: Pipeline,
  fluid: Fluid,
  separator_bar: platform.Bar,
  lift_gas_bar: platform.Bar,
  valve_step_sm3d: platform.StepSize,
) {
  set_time_limit(120s)
  odd = Well {
    ..well,
    name: "Odd",
    min_injection_sm3d: 0,
    max_injection_sm3d: none,
    pipeline: "P",
    steps_now: none,
    hold: false,
  }

  capacity_sm3d = platform.DailyRate(min(3 * valve_step_sm3d, 1_000_000_000))
  drawn = Platform {
    ..platform_of([odd, Well { ..odd, name: "Twin" }, Well { ..tired_well(), pipeline: "P" }]),
    separator_bar,
    lift_gas_bar,
    valve_step_sm3d,
    fluid,
    compressors: ["K1", "K2"].map(name => Compressor { name, capacity_sm3d }),
    pipelines: [Pipeline { ..pipeline, name: "P", into: none }],
  }

  expect expect_true_to(drawn, answer(json.encode(drawn))) <= 6
}
