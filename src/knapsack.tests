import random
import ./balance { Setting }

// Whole numbers keep the sums exact, and make ties common.
fn random_menus(edit rng: random.Rng, wells: Size, has_turns: Bool) -> List<Menu> {
  var menus = List<Menu>()
  for well in 0..wells {
    var menu = List<Move>()
    for steps in 0..rng.below(4) {
      menu.push(Move {
        setting: Setting { well, steps },
        steps: rng.between(-4, 6),
        oil: F64(rng.between(-30, 50)),
        water: F64(rng.between(-60, 90)),
        turns: if has_turns { rng.between(-1, 1) } else { 0 },
      })
    }

    menus.push(menu)
  }

  menus
}

// Tries every pick. It's none if no pick fits.
fn most_oil(menus: [Menu], room: Room) -> F64? {
  if menus.is_empty() {
    return if room.steps >= 0 and room.water >= 0.0 and room.turns >= 0 { 0.0 } else { none }
  }

  var totals = menus[0].filter_map(move => {
    rest = Room {
      steps: room.steps - move.steps,
      water: room.water - move.water,
      turns: room.turns - move.turns,
    }

    move.oil + try most_oil(menus[1..], rest)
  })

  if most_oil(menus[1..], room) is some(oil) { totals.push(oil) }
  totals.max_by(oil => oil)
}

test "the first proposal is the best there is, and each one fits" {
  var rng = random.new(u64(each(0..300)))
  menus = random_menus(edit rng, rng.between(0, 6), has_turns: each(false, true))
  room = Room {
    steps: rng.between(0, 6),
    water: F64(rng.between(0, 100)),
    turns: rng.between(0, 2),
  }

  proposals = rearrangements(menus, room, 5)
  expect (proposals.first()?.oil else 0.0) == most_oil(menus, room)
  for proposal in proposals {
    expect proposal.moves.sum(move => move.oil) == proposal.oil
    expect proposal.moves.sum(move => move.steps) <= room.steps
    expect proposal.moves.sum(move => move.water) <= room.water
    expect proposal.moves.sum(move => move.turns) <= room.turns
    expect Set.of(proposal.moves.map(move => move.setting.well)).size == proposal.moves.size
  }
}

test "finds the lowest point of a convex function" {
  target = each(0.001, 1.0, 300.0)
  expect (lowest_point(price => (price - target).abs()) / target).is_near(1.0, 0.001)
}
