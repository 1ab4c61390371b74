// Ways to open a well that can't flow alone.
//
// Weak wells under a tall riser may have enough gas to lighten it only between them. A survey turns
// one valve at a time, so it never sees that.
import parallel
import ./balance { Setting }
import ./network { Network }
import ./plan { Plan }
import ./propose { room_left }
import ./survey { Surveyor }

// Plans that open this well along with one of its neighbors, or with all of them, with the most oil
// first. Its system has to be shut in `base`. The plans haven't been checked against the rules.
pub fn openings_in_company(
  network: Network,
  edit surveyor: Surveyor,
  gas: Int,
  base: Plan,
  well: Size,
) -> List<Plan> {
  room = room_left(network.platform, gas, base).steps
  neighbors = network.systems[network.system_of[well]].members
    .filter(member => member.well != well)
    .map(member => surveyor.live_settings(network, member.well))
    .filter(settings => not settings.is_empty())

  var groups = Set<List<Setting>>()
  for own in surveyor.live_settings(network, well) {
    // A neighbor gets about as much gas as this well, or all that's left.
    for steps in [own.steps, room - own.steps] {
      for settings in neighbors { groups.add([own, nearest(settings, steps)]) }
    }

    groups.add([own] + neighbors.map(settings => nearest(settings, own.steps)))
  }

  affordable = groups.keys().filter(group => group.sum(setting => setting.steps) <= room)
  parallel
    .map(affordable, group => surveyor.turned(network, base, group))
    .filter_map(plan => copy plan)
    .filter(plan => plan.points[well].steps > 0)
    .sorted_by(plan => -plan.oil(network.platform))
}

// The highest of these settings that's within `steps`, or else the lowest.
fn nearest(settings: [Setting], steps: Int) -> Setting {
  settings.last_where(setting => setting.steps <= steps) else settings[0]
}
