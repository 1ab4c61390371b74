// Says what stands in the way of opening each shut well, if the other valves stay as they are.
import ./network { Network }
import ./plan { Plan }
import ./propose { Room, room_left }
import ./survey { Menu, Surveyor, highest_steps, lowest_steps }

pub table Reason | text: Str {
  no_setting     | "no valve step is above its minimum and within its maximum and the compressors"
  cannot_flow    | "it has no stable flow against its back pressure, or lift gas can't get into it"
  no_gain        | "it would add no oil, once its push on other wells is counted"
  no_gas         | "too little gas is left"
  no_water_room  | "too little water handling is left"
  no_room        | "too little gas and water handling are left"
  borderline     | "the plan that would open it fails the check for stable flow"
}

// Returns a reason for each well, which is none for an open one.
pub fn why_shut(network: Network, plan: Plan) -> List<Reason?> {
  platform = network.platform
  highest = highest_steps(platform)
  var surveyor = Surveyor(highest)
  menus = surveyor.survey(network, plan)
  room = room_left(platform, platform.gas_capacity(), plan)
  List.filled_by(plan.points.size, index => {
    if plan.points[index].steps > 0 { return none }
    if lowest_steps(platform, platform.wells[index]) > highest[index] { return :no_setting }
    obstacle(menus[index], room)
  })
}

fn obstacle(menu: Menu, room: Room) -> Reason {
  if menu.is_empty() { return :cannot_flow }
  gains = menu.filter(move => move.oil > 0.0)
  if gains.is_empty() { return :no_gain }

  // The search would have made such a move, unless the plan that it led to failed the check.
  if gains.any(move => move.steps <= room.steps and move.water <= room.water) { return :borderline }
  match (gains.any(move => move.steps <= room.steps), gains.any(move => move.water <= room.water)) {
    (false, true) => :no_gas
    (true, false) => :no_water_room
    else => :no_room
  }
}
