// Picks at most one move for each well, so as to add the most oil within the room for gas, water
// and turns.
//
// That's a knapsack problem with three limits. It first finds a price for each, in oil, at
// which the wells' own choices would about fill the room. Then it goes through the wells, and keeps
// the partial picks that give up the least at those prices. On a small platform it keeps them all.
import ./propose { Proposal, Room }
import ./survey { Menu, Move }

const beam_width = 400
const bisections = 24

data Prices { per_step: F64, per_water: F64, per_turn: F64 }

// The moves that have been picked for the wells so far. The last is `move`, if that well has one,
// and the rest are in the pick at `parent` among those for the well before.
data Pick { steps: Int, oil: F64, water: F64, turns: Int, parent: Size, move: Move? }

// Up to `count` proposals that fit the room and add oil, with the best first.
pub fn rearrangements(menus: [Menu], room: Room, count: Size) -> List<Proposal> {
  prices = find_prices(menus, room)

  // What the wells that are still to come could free, and could earn at those prices.
  var spare = room, prospect = worth_of_room(room, prices)
  for menu in menus {
    most = freed(menu)
    spare = Room {
      steps: spare.steps + most.steps,
      water: spare.water + most.water,
      turns: spare.turns + most.turns,
    }

    prospect += best_profit(menu, prices)
  }

  var layers: List<List<Pick>> = [
    [Pick { steps: 0, oil: 0.0, water: 0.0, turns: 0, parent: 0, move: none }],
  ]
  for menu in menus {
    most = freed(menu)
    spare = Room {
      steps: spare.steps - most.steps,
      water: spare.water - most.water,
      turns: spare.turns - most.turns,
    }

    prospect -= best_profit(menu, prices)
    var picks = extended(layers[layers.size - 1], menu, pick => {
      pick.steps <= spare.steps
        and pick.water <= spare.water
        and pick.turns <= spare.turns
        and pick.profit(prices) + prospect > 0.0
    })

    picks = undominated(picks)
    picks.sort_by(pick => -pick.profit(prices))
    picks.truncate(beam_width)
    layers.push(picks)
  }

  layers[menus.size]
    .filter(pick => pick.oil > 0.0)
    .sorted_by(pick => -pick.oil)
    .first_items(count)
    .map(pick => Proposal { moves: moves_of(layers, pick), oil: pick.oil })
}

fn extended(picks: [Pick], menu: Menu, is_promising: fn(Pick) -> Bool) -> List<Pick> {
  var longer = List<Pick>()
  for parent, pick in picks {
    unmoved = Pick { ..pick, parent, move: none }
    if is_promising(unmoved) { longer.push(unmoved) }
    for move in menu {
      moved = Pick {
        steps: pick.steps + move.steps,
        oil: pick.oil + move.oil,
        water: pick.water + move.water,
        turns: pick.turns + move.turns,
        parent,
        move,
      }

      if is_promising(moved) { longer.push(moved) }
    }
  }

  longer
}

// Drops each pick that another beats on both oil and water with the same gas and turns.
fn undominated(take picks: List<Pick>) -> List<Pick> {
  picks.sort_by(pick => (pick.steps, pick.turns, -pick.oil))
  var kept = List<Pick>()
  for pick in picks {
    is_beaten = kept.last() is some(last)
      and last.steps == pick.steps
      and last.turns == pick.turns
      and last.water <= pick.water
    if not is_beaten { kept.push(pick) }
  }

  kept
}

fn moves_of(layers: [List<Pick>], last: Pick) -> List<Move> {
  var moves = List<Move>(), pick = last
  for layer in reverse layers[..layers.size - 1] {
    if pick.move is some(move) { moves.push(move) }
    pick = layer[pick.parent]
  }

  moves
}

// The most gas, the most water and the most turns that one of these moves gives back.
fn freed(menu: Menu) -> Room {
  var most = Room { steps: 0, water: 0.0 }
  for move in menu {
    most = Room {
      steps: max(most.steps, -move.steps),
      water: max(most.water, -move.water),
      turns: max(most.turns, -move.turns),
    }
  }

  most
}

fn Prices.of(self, steps: Int, water: F64, turns: Int) -> F64 {
  @per_step * F64(steps) + @per_water * water + @per_turn * F64(turns)
}

fn Pick.profit(self, prices: Prices) -> F64 { @oil - prices.of(@steps, @water, @turns) }

fn worth_of_room(room: Room, prices: Prices) -> F64 {
  prices.of(room.steps, room.water, room.turns)
}

fn profit(move: Move, prices: Prices) -> F64 {
  move.oil - prices.of(move.steps, move.water, move.turns)
}

fn best_move(menu: Menu, prices: Prices) -> Move? {
  move = try menu.max_by(each => profit(each, prices))
  if profit(move, prices) > 0.0 { move } else { none }
}

fn best_profit(menu: Menu, prices: Prices) -> F64 {
  if best_move(menu, prices) is some(move) { profit(move, prices) } else { 0.0 }
}

// No pick that fits the room adds more oil than this, whatever the prices.
fn oil_bound(menus: [Menu], room: Room, prices: Prices) -> F64 {
  worth_of_room(room, prices) + menus.sum(menu => best_profit(menu, prices))
}

// The prices that make that bound tightest. It's convex in each. Turns are free if they can't run
// out.
fn find_prices(menus: [Menu], room: Room) -> Prices {
  per_turn = if menus.count(menu => menu.any(move => move.turns > 0)) > room.turns {
    lowest_point(price => oil_bound(menus, room, with_water_price(menus, room, price)))
  } else {
    0.0
  }

  with_water_price(menus, room, per_turn)
}

fn with_water_price(menus: [Menu], room: Room, per_turn: F64) -> Prices {
  per_water =
    lowest_point(price => oil_bound(menus, room, with_gas_price(menus, room, price, per_turn)))
  with_gas_price(menus, room, per_water, per_turn)
}

fn with_gas_price(menus: [Menu], room: Room, per_water: F64, per_turn: F64) -> Prices {
  per_step =
    lowest_point(price => oil_bound(menus, room, Prices { per_step: price, per_water, per_turn }))
  Prices { per_step, per_water, per_turn }
}

// Where a convex function of a price is lowest, by a golden-section search of the price's
// logarithm.
fn lowest_point(cost: fn(F64) -> F64) -> F64 {
  golden = (F64(5).sqrt() - 1.0) / 2.0
  var far = F64(1e-7).ln(), other = F64(1e5).ln()
  var best = far + golden * (other - far), best_cost = cost(best.exp())
  for _ in 0..bisections {
    trial = far + golden * (best - far)
    trial_cost = cost(trial.exp())
    if trial_cost < best_cost {
      (other, best, best_cost) = (best, trial, trial_cost)
    } else {
      (far, other) = (other, trial)
    }
  }

  best.exp()
}
