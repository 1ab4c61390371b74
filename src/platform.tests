const example: Str = embed "../examples/platform.json"

// Returns the complaint about the example once `good` has been replaced by `bad`.
fn complaint(good: Str, bad: Str) -> Text {
  _ = parse(example.replace(good, bad)) catch e { return e.message }
  "accepted"
}

test "reads the example, with its defaults" {
  platform = parse(example)
  expect platform.gas_capacity() == 450_000
  expect platform.wells[0].water_fraction == 0.62
  expect platform.wells[0].pipeline is none
  expect platform.pipelines[1].rise_m == 0.0
}

test "the gas is what all of the compressors give, however many there are" {
  (capacities, total) = each<(List<DailyRate>, Int)>(
    ([], 0),
    ([70, 0, 70, 5], 145),
    ([1_000_000_000, 1_000_000_000, 1_000_000_000], 3_000_000_000),
  )

  compressors = capacities.map(capacity_sm3d => Compressor { name: "K", capacity_sm3d })
  expect Platform { ..parse(example), compressors }.gas_capacity() == total
}

test "says where a value is wrong" {
  expect complaint("0.62", "62") == `"wells[0].water_fraction": must be 0 to 1`
  expect complaint("2650", "-1") == `"wells[0].depth_m": must be 1 to 20000`
  expect complaint("5000,", "0,") == `"valve_step_sm3d": must be 1 to 1000000000`
  expect complaint(`"A-1"`, `" "`) == `"wells[0].name": can't be blank`
  expect complaint(`"rise_m": 15`, `"rise": 15`)
    == `"pipelines[2]": line 13: rise isn't allowed here. Did you mean rise_m?`
}

test "refuses values that contradict each other" {
  expect complaint("3900", "2000") == `"wells[1]": length_m is less than depth_m`
  expect complaint("1800,", "3100,") == `"wells[7]": injection_depth_m is more than depth_m`
  expect complaint("150000", "100")
    == `"wells[4]": max_injection_sm3d is less than min_injection_sm3d`
  expect complaint(`"length_m": 180`, `"length_m": 100`)
    == `"pipelines[0]": rise_m is more than length_m`
  expect complaint("K-102", "K-101") == `two compressors are named "K-101"`
  expect complaint(`"name": "South"`, `"name": "North"`) == `two pipelines are named "North"`
}

test "a damaged file is read or refused, and never crashes the reader" (at: u16, byte: u8?) {
  var source = copy example.bytes
  index = Int(at) % source.size
  if byte is some(new_byte) { source[index] = new_byte } else { source.truncate(index) }
  _ = parse(source) catch e {
    expect not e.message.is_empty()
    return
  }
}
