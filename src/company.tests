import ./plan { all_shut }
import ./platform { parse }
import ./samples { case_file, weak_wells_platform }
import ./survey { highest_steps }

// The search starts from the first that's allowed, and may never get from there to a better one.
test "the ways to open a well in company come with the most oil first" {
  platform =
    each(parse(case_file("company_order.json")), weak_wells_platform(u64(each(1, 3, 6)), 3))

  network = Network(platform)
  var surveyor = Surveyor(highest_steps(platform))
  oils = openings_in_company(network, edit surveyor, platform.gas_capacity(), all_shut(network), 0)
    .map(opening => opening.oil(platform))

  expect oils.reversed().is_sorted() and oils[0] > oils[oils.size - 1]
}
