// Says what stands in the way of opening each shut well, if the other valves stay as they are.
import parallel
import ./balance { Curves, Setting, all_flowing_after, settings_of }
import ./leeway { leeway_of }
import ./network { Network }
import ./plan { Plan, is_allowed }
import ./propose { Room, room_left }
import ./survey { Menu, Surveyor, highest_steps, lowest_steps }

// How many of a fine valve's settings are tried, to see whether its well could be opened.
const settings_tried = 100

pub table Reason | text: Str {
  held           | "it is held shut"
  no_turns       | "no turns are left"
  small_gain     | "it would add too little oil"
  no_setting     | "no valve step is above its minimum and within its maximum and the compressors"
  cannot_flow    | "it has no stable flow against its back pressure, or lift gas can't get into it"
  no_gain        | "it would add no oil, once its push on other wells is counted"
  no_gas         | "too little gas is left"
  no_water_room  | "too little water handling is left"
  no_room        | "too little gas and water handling are left"
  borderline     | "the plan that would open it fails the check for stable flow"
}

// Returns a reason for each well, which is none for an open one. `passed_up` is a better plan whose
// gain was under the minimum.
pub fn why_shut(network: Network, plan: Plan, passed_up: Plan? = none) -> List<Reason?> {
  platform = network.platform
  highest = highest_steps(platform)
  var surveyor = Surveyor(highest)
  menus = surveyor.survey(network, plan)
  room = room_left(platform, platform.gas_capacity(), plan)
  leeway = leeway_of(platform)
  is_out_of_turns = platform.max_turns == leeway.turns(plan.steps())
  var curves = Curves()
  List.filled_by(plan.points.size, index => {
    if plan.points[index].steps > 0 { return none }
    if leeway.is_held(index) { return :held }
    lowest = lowest_steps(platform, platform.wells[index])
    if lowest > highest[index] { return :no_setting }

    // A well that the plan shuts has its turn already.
    needs_a_turn = is_out_of_turns and not leeway.is_turn(index, 0)
    if needs_a_turn or passed_up is not none {
      var settings = spread_over(index, lowest, min(highest[index], room.steps))
        + menus[index].map(move => move.setting)

      // The search may have found a narrow range that lies between those.
      if passed_up is some(best) and best.points[index].steps > 0 {
        settings.push(Setting { well: index, steps: best.points[index].steps })
      }

      if would_add_oil(network, edit curves, plan, settings) {
        return if passed_up is none { :no_turns } else { :small_gain }
      }
    }

    obstacle(menus[index], room)
  })
}

fn spread_over(well: Size, lowest: Int, highest: Int) -> List<Setting> {
  count = min(highest - lowest + 1, settings_tried)
  List.filled_by(max(count, 0), at => {
    Setting { well, steps: lowest + (highest - lowest) * at / max(count - 1, 1) }
  })
}

// Whether one of these settings, with no other change, leads to an allowed plan with more oil.
fn would_add_oil(network: Network, edit curves: Curves, plan: Plan, settings: [Setting]) -> Bool {
  platform = network.platform
  curves.prepare(network, settings_of(plan) + settings)
  parallel.find_where(settings, setting => {
    all_flowing_after(network, curves, plan, [setting]) is some(next)
      and next.oil(platform) > plan.oil(platform)
      and is_allowed(network, platform.gas_capacity(), next)
  }) is not none
}

fn obstacle(menu: Menu, room: Room) -> Reason {
  if menu.is_empty() { return :cannot_flow }
  gains = menu.filter(move => move.oil > 0.0)
  if gains.is_empty() { return :no_gain }

  // The search would have made such a move, unless the plan that it led to failed the check.
  if gains.any(move => move.steps <= room.steps and move.water <= room.water) { return :borderline }
  match (gains.any(move => move.steps <= room.steps), gains.any(move => move.water <= room.water)) {
    (false, true) => :no_gas
    (true, false) => :no_water_room
    else => :no_room
  }
}
