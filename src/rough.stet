// A rough look at all the ways to set one system's valves, where there are too many to try.
//
// A climb turns a valve or two at a time, so it can't cross from one group of open wells to a
// better one through plans in which they die. These plans give it other places to start from.
import parallel
import ./balance { Setting }
import ./combinations { Choices, Count, combinations, make_at_most }
import ./network { Network, System }
import ./plan { Plan }
import ./propose { room_left }
import ./survey { Surveyor }

// Plans that give each well of this system one of a few settings, as many as make up to `budget`
// combinations. The system has to be shut in `base`. The plans haven't been checked against the
// rules.
pub fn rough_plans(
  network: Network,
  edit surveyor: Surveyor,
  gas: Int,
  base: Plan,
  system: System,
  budget: Int,
) -> List<Plan> {
  live = system.members
    .map(member => surveyor.live_settings(network, member.well))
    .filter(settings => not settings.is_empty())
  choices = few_choices(live, budget) else return []
  room = room_left(network.platform, gas, base).steps

  var tried = Set<List<Size>>()
  for steps in combinations(choices) { tried.extend(within_room(choices, steps, room)) }
  groups = tried.keys().map(steps => {
    List.filled_by(steps.size, at => Setting { well: live[at][0].well, steps: steps[at] })
  })

  surveyor.prepare(network, Set.of(groups.flat_map(group => copy group)).keys())
  parallel.map(groups, group => surveyor.turned(network, base, group)).filter_map(plan => copy plan)
}

// Shut, and a spread of each well's settings from its first to its last. Returns none if there are
// too many wells even for just those ends.
fn few_choices(live: [List<Setting>], budget: Int) -> Choices? {
  longest = try live.map(settings => settings.size).max()
  var choices: Choices? = none
  for count in 2..=max(longest, 2) {
    finer = live.map(settings => {
      var steps = [Size(0)]
        + List.filled_by(count, at => settings[at * (settings.size - 1) / (count - 1)].steps)
      steps.dedup()
      steps
    })

    if not make_at_most(finer.map(steps => Count { staying: steps.size }), 0, budget) { break }
    choices = finer
  }

  choices
}

// These steps, if they fit the room. Otherwise, each way to make them just fit by turning down one
// well that stays open. Weak wells may need every last step between them to lighten their riser.
fn within_room(choices: Choices, steps: [Size], room: Int) -> List<List<Size>> {
  excess = steps.sum() - room
  if excess <= 0 { return [copy steps] }
  var fitted = List<List<Size>>()
  for at, own in steps {
    if own - excess < choices[at][1] { continue }
    var less = copy steps
    less[at] = own - excess
    fitted.push(less)
  }

  fitted
}
