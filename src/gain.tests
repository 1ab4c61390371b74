import ./cutback { cutbacks }
import ./platform { Compressor, DailyRate, Platform, Well }
import ./samples { platform_of, set_today, tired_well }
import ./search { best_plan }

fn decided(platform: Platform, min_gain_sm3d: DailyRate?) -> Decision {
  network = Network(Platform { ..platform, min_gain_sm3d })
  weigh_gain(network, best_plan(network))
}

test "a gain too small to print is taken, unless the minimum is 1 or more" {
  fine = Platform { ..set_today(platform_of([tired_well()]), [9999]), valve_step_sm3d: 10 }
  taken = decided(fine, each<DailyRate?>(none, 0))
  expect taken.plan.steps() == [10_000] and taken.passed_up is none

  left = decided(fine, 1)
  expect left.plan.steps() == [9999] and left.passed_up == taken.plan
  expect printed_change(left.plan.oil(fine), taken.plan.oil(fine)) == 0
}

test "the gain is judged as it's printed, and not exactly" {
  dry = set_today(platform_of([Well { ..tired_well(), water_fraction: 0 }]), [5])
  network = Network(Platform { ..dry, min_gain_sm3d: 7 })
  today = todays_plan(network) else panic("every well has steps_now")

  // The least that's printed as 7.0 more than today, which is less than 7 more.
  liters = (today.points[0].liters + 50) / 100 * 100 + 6950
  expect liters < today.points[0].liters + 7000

  enough = Plan { points: [plan.Point { steps: 6, liters }] }
  short = Plan { points: [plan.Point { steps: 6, liters: liters - 1 }] }
  expect weigh_gain(network, enough) == Decision { plan: enough }
  expect weigh_gain(network, short) == Decision { plan: today, passed_up: short }
}

test "no minimum keeps settings that break any one rule" {
  one = set_today(platform_of([tired_well()]), [9])
  broken = each(
    Platform { ..one, compressors: [Compressor { name: "K", capacity_sm3d: 80_000 }] },
    set_today(one, [each(1, 11)]),
    set_today(platform_of([Well { ..tired_well(), reservoir_bar: 20.0 }]), [9]),
    Platform { ..one, water_limit_sm3d: 400 },
  )

  decision = decided(broken, each<DailyRate>(0, 1_000_000_000))
  expect decision == Decision { plan: best_plan(Network(broken)) }
  expect decision.plan.points[0].steps != broken.wells[0].steps_now
}

test "a cutback with nothing to cut stays empty, though a turn down was passed up" {
  choked = Well { ..tired_well(), tubing_mm: 50.0, max_injection_sm3d: none }
  compressors = ["K1", "K2"].map(name => Compressor { name, capacity_sm3d: 200_000 })
  spare = set_today(Platform { ..platform_of([choked]), compressors }, [20])
  decision = decided(spare, 1000)
  expect decision.passed_up is some(best) and best.points[0].steps < 20
  expect cutbacks(Network(spare), decision.plan).map(cutback => cutback.stages.size) == [0, 0]
}
