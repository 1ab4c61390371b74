import unicode

const example: Str = embed "../examples/platform.json"

// Returns the complaint about the example once `good` has been replaced by `bad`.
fn complaint(good: Str, bad: Str) -> Text {
  _ = parse(example.replace(good, bad)) catch e { return e.message }
  "accepted"
}

test "reads the example, with its defaults" {
  platform = parse(example)
  expect platform.gas_capacity() == 450_000
  expect platform.wells[0].water_fraction == 0.62
  expect platform.wells[0].pipeline is none
  expect platform.pipelines[1].rise_m == 0.0
}

test "the gas is what all of the compressors give, however many there are" {
  (capacities, total) = each<(List<DailyRate>, Int)>(
    ([], 0),
    ([70, 0, 70, 5], 145),
    ([1_000_000_000, 1_000_000_000, 1_000_000_000], 3_000_000_000),
  )

  compressors = capacities.map(capacity_sm3d => Compressor { name: "K", capacity_sm3d })
  expect Platform { ..parse(example), compressors }.gas_capacity() == total
}

test "says where a value is wrong" {
  expect complaint("0.62", "62") == `"wells[0].water_fraction": must be 0 to 1`
  expect complaint("2650", "-1") == `"wells[0].depth_m": must be 1 to 20000`
  expect complaint("5000,", "0,") == `"valve_step_sm3d": must be 1 to 1000000000`
  expect complaint(`"A-1"`, `" "`) == `"wells[0].name": can't be blank`
  expect complaint(`"rise_m": 15`, `"rise": 15`)
    == `"pipelines[2]": line 13: rise isn't allowed here. Did you mean rise_m?`
}

test "refuses values that contradict each other" {
  expect complaint("3900", "2000") == `"wells[1]": length_m is less than depth_m`
  expect complaint("1800,", "3100,") == `"wells[7]": injection_depth_m is more than depth_m`
  expect complaint("150000", "100")
    == `"wells[4]": max_injection_sm3d is less than min_injection_sm3d`
  expect complaint(`"length_m": 180`, `"length_m": 100`)
    == `"pipelines[0]": rise_m is more than length_m`
  expect complaint("K-102", "K-101") == `two compressors are named "K-101"`
  expect complaint(`"name": "South"`, `"name": "North"`) == `two pipelines are named "North"`
}

test "today's settings are given for every well, or for none" {
  expect complaint(`"A-1"`, `"A-1", "steps_now": 0`)
    == `well "A-2" has no steps_now, which every well needs if steps_now is used`
  expect complaint(`"N-1"`, `"N-1", "hold": true`)
    == `well "A-1" has no steps_now, which every well needs if hold is used`
  expect complaint(`"wells"`, `"max_turns": 0, "wells"`)
    == `well "A-1" has no steps_now, which every well needs if max_turns is used`
  expect complaint(`"wells"`, `"min_gain_sm3d": 0, "wells"`)
    == `well "A-1" has no steps_now, which every well needs if min_gain_sm3d is used`
  expect complaint(`"N-1"`, `"N-1", "hold": false`) == "accepted"
  expect complaint(`"depth_m"`, `"steps_now": 0, "hold": true, "depth_m"`) == "accepted"
}

test "steps_now and max_turns are whole numbers, from 0 up to what can be counted" {
  number = each("-1", "1.5", `"2"`)
  expect complaint(`"depth_m"`, "\"steps_now\": {number}, \"depth_m\"")
    .starts_with(`"wells[0].steps_now": `)
  expect complaint(`"wells"`, "\"max_turns\": {number}, \"wells\"").starts_with(`"max_turns": `)
  expect complaint(`"depth_m"`, `"steps_now": 1000000000000, "depth_m"`) == "accepted"
  expect complaint(`"depth_m"`, `"steps_now": 10000000000000, "depth_m"`)
    == `well "A-2": steps_now is too much gas to count`
}

fn with_min_gain(value: Str) -> Text {
  example
    .replace(`"depth_m"`, `"steps_now": 0, "depth_m"`)
    .replace(`"wells"`, "\"min_gain_sm3d\": {value}, \"wells\"")
}

test "min_gain_sm3d is a whole number from 0 to a billion" {
  minimum = each(0, 16, 1_000_000_000)
  expect parse(with_min_gain("{minimum}")).min_gain_sm3d == minimum
  expect parse(example).min_gain_sm3d is none
}

test "any other min_gain_sm3d is refused by name" {
  value = each("-1", "1000000001", "99999999999999999999", "1.5", `"2"`, "true", "null", "[]")
  _ = parse(with_min_gain(value)) catch e {
    expect e.message.starts_with(`"min_gain_sm3d": `)
    return
  }

  panic("{value} is refused")
}

// What a reader sees of a name in a table.
fn seen_in_table(name: Str) -> Text {
  printed = unicode.format_table([["{name}"]], [])
  var seen = ""
  for char in printed.chars {
    if not unicode.is_default_ignorable(char) {
      seen.push_char(if char.is_space() { ' ' } else { char })
    }
  }

  unicode.nfc(seen.trim())
}

test "a file is accepted only if each name can be seen in the tables, and told from the others" {
  parts: List<Text> = [
    "",
    " ",
    "\u{a0}",
    "\t",
    "\n",
    "\u{200b}",
    "\u{200e}",
    "\u{202e}",
    "\u{fffd}",
  ]
  var names: List<Text> = ["\u{c5}", "A\u{30a}", "A\u{200b}\u{30a}"]
  for part in parts { names.extend([part, "{part}X", "X{part}", "X{part}1"]) }

  for index, name in names {
    for other in names[..index] {
      source = example.replace(`"A-1"`, json.encode(name)).replace(`"A-2"`, json.encode(other))
      _ = parse(source) catch _ { continue }
      (seen, other_seen) = (seen_in_table(name), seen_in_table(other))
      expect seen != other_seen and seen != "" and other_seen != ""
    }
  }
}

test "names that print differently are accepted" {
  expect complaint("A-2", each("a-1", "A 1", "A- 1", "\u{c5}-1", " A-2", "K-101")) == "accepted"
}

test "a name in another alphabet is another name, however alike they look" {
  expect complaint("A-2", "\u{410}-1") == "accepted"
}

test "a damaged file is read or refused, and never crashes the reader" (at: u16, byte: u8?) {
  var source = copy example.bytes
  index = Int(at) % source.size
  if byte is some(new_byte) { source[index] = new_byte } else { source.truncate(index) }
  _ = parse(source) catch e {
    expect not e.message.is_empty()
    return
  }
}
