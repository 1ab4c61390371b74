import ./plan { Point, shut }
import ./samples { platform_of, set_today, tired_well }

test "volumes are rounded to a tenth" {
  expect [0, 499_999, 500_000, 12_349_600_000].map(units => volume(units))
    == ["0.0", "0.0", "0.1", "1,235.0"]
}

test "a change is the difference of the printed figures, and always has a sign" {
  expect change(499_999, 500_000) == "+0.1"
  expect change(500_000, 499_999) == "-0.1"
  expect change(1_499_999, 500_000) == "+0.0"
  expect change(12_349_600_000, 0) == "-1,235.0"
}

test "cuts that go together share a number, and the totals follow the last" {
  platform = platform_of([tired_well("A"), tired_well("B")])
  open = Point { steps: 9, liters: 900_000 }
  last = Plan { points: [shut, Point { steps: 4, liters: 500_000 }] }
  lost = Compressor { name: "K", capacity_sm3d: 160_000 }
  expect cutback_order(platform, Plan { points: [open, open] }, lost, Cutback { stages: [last] })
    == """
      If K is lost, 40,000 Sm3/d of gas is left. Cut back in this order:
      Well  Order  From    To  Total gas  Total oil  Total water
      A         1     9  shut
      B         1     9     4     40,000      150.0        350.0
      Make cuts with the same number together, as none of them is safe alone.

      """
}

test "a valve may be turned up, and from shut" {
  start = Plan { points: [shut] }
  stages = [Plan { points: [Point { steps: 4, liters: 500_000 }] }]
  expect turn_table(platform_of([tired_well()]), start, stages, turns_of(start, stages)) == """
    Well  Order  From  To  Total gas  Total oil  Total water
    W         1  shut   4     40,000      150.0        350.0

    """
}

test "the line for a plan that's passed up has commas in its thousands" {
  wells = 1200
  platform = Platform {
    ..set_today(platform_of(List.filled(wells, tired_well())), List.filled(wells, 0)),
    min_gain_sm3d: 1_000_000_000,
  }

  today = Plan { points: List.filled(wells, shut) }
  best = Plan { points: List.filled(wells, Point { steps: 4, liters: 500_000 }) }
  expect passed_up_line(platform, today, best)
    == "Turning 1,200 valves would add 180,000.0 Sm3/d of oil, under the minimum of 1,000,000,000.\n"
}

test "a name can't send control codes to the terminal" {
  lost = Compressor { name: "K\u{1b}[2J\nX", capacity_sm3d: 0 }
  text = cutback_order(platform_of([]), Plan { points: [] }, lost, Cutback { stages: [] })
  expect text.lines().size == 1 and not text.contains("\u{1b}")
  expect text.ends_with("That's enough, so cut nothing.\n")
}
