import ./almanac
import ./calendar { Calendar }
import ./samples { quick_world }

test "any number of panels fits beside the globe" {
  count = each(0..=120)
  grid = Grid(count)
  expect grid.columns * grid.rows >= count
  expect grid_top + F64(grid.rows) * panel.cell.y * grid.scale <= height + 0.5
}

test "odd worlds are drawn with sound numbers, and a panel for each town" {
  var setting = quick_world(each(0..30))
  setting.towns.truncate(each(0, 4))
  for entry in almanac.compile(setting, Calendar(setting.planet).years(1, 1)).first_items(2) {
    picture = draw(setting, entry, is_still: true)
    expect not picture.contains("NaN") and not picture.contains("Infinity")
    expect picture.count(`class="sky"`) == setting.towns.size
  }
}
