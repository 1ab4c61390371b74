// How far a plan may stray from today's settings.
import ./platform { Platform }

pub data Valve { steps_now: Size, is_held: Bool }

// It has a valve for each well, or else none, and then no setting counts as a turn.
pub data Leeway { valves: List<Valve>, max_turns: Size }

// For a file without today's settings, and for cutbacks, which may turn any valves.
pub const unbound = Leeway { valves: [], max_turns: 0 }

pub fn leeway_of(platform: Platform) -> Leeway {
  wells = platform.wells
  if wells.any(well => well.steps_now is none) { return unbound }
  Leeway {
    valves: wells.map(well => {
      Valve { steps_now: well.steps_now else panic("every well has it"), is_held: well.hold }
    }),
    max_turns: min(platform.max_turns else wells.size, wells.size),
  }
}

pub fn Leeway.is_held(self, well: Int) -> Bool {
  @valves.get(well) is some(valve) and valve.is_held
}

pub fn Leeway.is_turn(self, well: Int, steps: Int) -> Bool {
  @valves.get(well) is some(valve) and valve.steps_now != steps
}

// How many valves these steps turn. They may be for just the first few wells.
pub fn Leeway.turns(self, steps: [Size]) -> Int {
  var turns = 0
  for well, own in steps {
    if @is_turn(well, own) { turns += 1 }
  }

  turns
}

pub fn Leeway.allows(self, steps: [Size]) -> Bool {
  @turns(steps) <= @max_turns
    and every well, own in steps { not (@is_held(well) and @is_turn(well, own)) }
}
