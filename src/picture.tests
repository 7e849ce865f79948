import ./almanac
import ./calendar { Calendar }
import ./samples { ardra, quick_world }
import ./world { Wish }

test "any number of panels fits beside the globe" {
  count = each(0..=120)
  grid = Grid(count)
  expect grid.columns * grid.rows >= count
  expect grid_top + F64(grid.rows) * panel.cell.y * grid.scale <= height + 0.5
}

test "the names' rooms are inside the picture, and short of the panels" {
  left_of_panels = Box { left: 0, top: 0, right: 700, bottom: 780 }
  expect left_of_panels.holds(each(near_area, far_area).room)
  expect F64(left_of_panels.right) == globe_width and F64(left_of_panels.bottom) == height
}

test "a name of any length has a place, all the way around each globe's rim" {
  area = each(near_area, far_area)
  name = each("I", "Tamarind Bay", "\u{200B}", "W".repeat(5000))
  for degrees in 0..360 {
    angle = F64(degrees).to_radians()
    dot = labels.Dot(name, area, vec2(angle.cos(), angle.sin()) * globe.radius)
    written = labels.names([dot]).xml()
    expect written.contains(">{name}<") and not written.contains("font-size='0'")
  }
}

test "odd worlds are drawn with sound numbers, and a panel for each town" {
  var setting = quick_world(each(0..30))
  setting.towns.truncate(each(0, 4))
  for entry in almanac.compile(setting, Calendar(setting.planet).years(1, 1)).first_items(2) {
    picture = draw(setting, entry, is_still: true)
    expect not picture.contains("NaN") and not picture.contains("Infinity")
    expect picture.count(`class="sky"`) == setting.towns.size
  }
}

// In the last eclipse of year 1, Saltgate sees totality, and Highfold sees nothing.
fn highlighted_towns(take wishes: List<Wish>) -> List<Text> {
  setting = World { ..ardra(), wishes }
  entry = almanac.compile(setting, Calendar(setting.planet).years(1, 1))[2]
  at = Scene(setting, entry).highlight()
  var names = List<Text>()
  for index, town in setting.towns {
    if entry.sightings[index]?.greatest == at { names.push(town.name) }
  }

  names
}

test "a still is for the most wished-on town that sees the eclipse, or else for the darkest" {
  oskerry = Wish { town: "Oskerry", sees: :total, weight: 2 }
  velmar = Wish { town: "Velmar", sees: :partial, weight: 3 }

  expect highlighted_towns([]) == ["Saltgate"]
  expect highlighted_towns([oskerry, velmar]) == ["Velmar"]
  expect highlighted_towns([oskerry, velmar, oskerry]) == ["Oskerry"]
  expect highlighted_towns([oskerry, Wish { ..velmar, town: "Highfold" }]) == ["Oskerry"]
  expect highlighted_towns([oskerry, Wish { ..velmar, sees: :nothing }]) == ["Oskerry"]
}
