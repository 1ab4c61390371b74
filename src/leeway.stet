// How far a plan may stray from today's settings.
import ./platform { Platform }

pub data Valve { steps_now: Size, is_held: Bool }

// It has a valve for each well, or else none, and then no setting counts as a turn.
pub data Leeway { valves: List<Valve>, max_turns: Size }

// For a file without today's settings, and for cutbacks, which may turn any valves.
pub const unbound = Leeway { valves: [], max_turns: 0 }

// Rule 8, in the file's own terms.
pub spec fn keeps_to_today(platform: Platform, steps: [Size]) -> Bool {
  steps.size == platform.wells.size
    and (every index, well in platform.wells {
      if well.hold { well.steps_now == steps[index] }
    })
    and if platform.max_turns is some(most) { valves_turned(platform, steps) <= most }
}

pub spec fn valves_turned(platform: Platform, steps: [Size]) -> Int {
  range_list(0, min(steps.size, platform.wells.size))
    .count(well => platform.wells[well].steps_now != steps[well])
}

pub fn leeway_of(platform: Platform) -> Leeway {
  claim if platform.wells.all(well => well.steps_now is not none) {
    every steps: List<Size> {
      if steps.size == platform.wells.size {
        result.turns(steps) == valves_turned(platform, steps)
          and result.allows(steps) == keeps_to_today(platform, steps)
      }
    }
  }

  wells = platform.wells
  if wells.any(well => well.steps_now is none) { return unbound }
  Leeway {
    valves: wells.map(well => {
      Valve { steps_now: well.steps_now else panic("every well has it"), is_held: well.hold }
    }),
    max_turns: min(platform.max_turns else wells.size, wells.size),
  }
}

pub fn Leeway.is_held(self, well: Int) -> Bool {
  @valves.get(well) is some(valve) and valve.is_held
}

pub fn Leeway.is_turn(self, well: Int, steps: Int) -> Bool {
  @valves.get(well) is some(valve) and valve.steps_now != steps
}

// How many valves these steps turn. They may be for just the first few wells.
pub fn Leeway.turns(self, steps: [Size]) -> Int {
  claim result == range_list(0, steps.size).count(well => @is_turn(well, steps[well]))

  var turns = 0
  for well, own in steps {
    if @is_turn(well, own) { turns += 1 }
  }

  turns
}

pub fn Leeway.allows(self, steps: [Size]) -> Bool {
  @turns(steps) <= @max_turns
    and every well, own in steps { not (@is_held(well) and @is_turn(well, own)) }
}
