import ./samples { ardra, ardra_json }

// Returns what's wrong with the example once `before` is changed to `after`.
pub fn complaint(before: Str, after: Str) -> Text {
  _ = parse(ardra_json.replace(before, after)) catch e { return e.message }
  "accepted"
}

test "the example is read" {
  expect ardra().planet.name == "Ardra"
  expect ardra().moon.orbit_days == 23.31
  expect ardra().towns[1] == Town { name: "Oskerry", latitude: 49.0, longitude: -9.0 }
}

test "a bad value is refused with its line and its field" {
  expect complaint("34.5", "91") == `line 21: "towns[0].latitude": must be from -90 to 90`
  expect complaint("1850", "0") == `line 13: "moon.radius_km": must be from 0.001 to 1e13`
  expect complaint("Oskerry", each(" ", `a\nb`))
    == `line 22: "towns[1].name": must be one line that isn't blank`
}

test "a misspelled field is refused, and doesn't fall back on a default" {
  expect complaint("node_degrees", "node_degree")
    == `line 17: "moon": node_degree isn't allowed here. Did you mean node_degrees?`
}

test "bodies that would collide are refused" {
  expect complaint("352000", "7950") == "the moon's orbit is so small that it would hit the planet"
  expect complaint("352000", "7951") == "accepted"
  expect complaint("158000000", "1073850")
    == "the planet's orbit is so small that the moon could hit the sun"
  expect complaint("158000000", "1073851") == "accepted"
}

test "two towns can't share a name, whatever its case" {
  expect complaint("Oskerry", "VELMAR") == "two towns are named VELMAR"
}

test "a wish that can't be judged is refused" {
  expect complaint(`"town": "Velmar"`, `"town": "Velmor"`)
    == "a wish names Velmor, which isn't one of the towns"
  expect complaint(`"town": "Velmar"`, `"town": "velmar"`) == "accepted"
  expect complaint(`"total"`, `"nothing"`).ends_with("a wish to see nothing can't have a minimum")
}

test "a damaged file is read or refused, without a panic" (position: u16, byte: u8) {
  var damaged = copy ardra_json.bytes
  damaged[Int(position) % damaged.size] = byte
  _ = parse(damaged.utf8_lossy()) catch e {
    expect not e.message.is_empty()
    return
  }
}

type Millionths = Int where 0 <= it < 360_000_000

test "a staged file reads back as the very world that was judged" (
  node: Millionths,
  start: Millionths,
) {
  placement = Placement { node_degrees: Angle.units(node), start_degrees: Angle.units(start) }
  expect parse(staged_source(ardra_json, placement)) == ardra().staged(placement)
}

test "a staged file gains the two numbers, and keeps every other value as it was written" {
  planet = `"planet":{"name":"Ærø \"II\"","radius_km":6.1e3,"orbit_radius_km":158000000,`
    + `"year_days":341.25000000000000000001,"day_hours":26.0,"start_degrees":-0.0}`
  moon = `"moon":{"start_degrees":140,"radius_km":1850,"orbit_radius_km":352000,"orbit_days":23.31}`
  source = `{"towns":[],` + moon + "," + planet + `,"sun":{"radius_km":72E4}}`
  staged = source.replace(":140,", ":0.000000,").replace("23.31", `23.31,"node_degrees":12.500000`)

  placement = Placement { node_degrees: 12.5, start_degrees: 0 }
  byte_order_mark = each("", "\u{feff}")
  expect parse(byte_order_mark + source) succeeds
  expect staged_source(byte_order_mark + source, placement) == json.pretty(staged) + "\n"
}
