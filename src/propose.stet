// Picks combinations of moves that look good if their effects are simply added. Wells that share a
// pipeline don't quite add up, so the search solves each proposal properly before it takes one.
import ./plan { Plan, units_per_sm3 }
import ./platform { Platform }
import ./survey { Menu, Move, sm3 }

// What a plan leaves unused, in valve steps, in Sm3/d and in turns.
pub data Room { steps: Int, water: F64, turns: Int = 0 }

pub fn room_left(platform: Platform, gas: Int, plan: Plan) -> Room {
  Room {
    steps: (gas - plan.gas(platform)).floor_div(platform.valve_step_sm3d),
    water: sm3(platform.water_limit_sm3d * units_per_sm3 - plan.water(platform)),
  }
}

// Each move is for a different well.
pub data Proposal { moves: List<Move>, oil: F64 }

// The best-looking pair may turn out to be just over the water limit, so a few are kept.
const kept_per_pair = 3

// Moves of one or two wells that fit the room and add oil.
pub fn small_changes(menus: [Menu], room: Room) -> List<Proposal> {
  var proposals = List<Proposal>()
  for index, menu in menus {
    for move in menu {
      if move.oil > 0.0
          and move.steps <= room.steps
          and move.water <= room.water
          and move.turns <= room.turns {
        proposals.push(Proposal { moves: [move], oil: move.oil })
      }
    }

    for other in menus[..index] { proposals.append(best_pairs(menu, other, room)) }
  }

  proposals
}

fn best_pairs(first: Menu, second: Menu, room: Room) -> List<Proposal> {
  var best = List<Proposal>(), to_beat = 0.0
  for a in first {
    for b in second {
      oil = a.oil + b.oil
      if oil > to_beat
          and a.steps + b.steps <= room.steps
          and a.water + b.water <= room.water
          and a.turns + b.turns <= room.turns {
        best.insert(best.partition_point(each => each.oil >= oil), Proposal { moves: [a, b], oil })
        best.truncate(kept_per_pair)
        if best.size == kept_per_pair { to_beat = best[kept_per_pair - 1].oil }
      }
    }
  }

  best
}
