// Draws the key to the map's marks, along the foot of the picture.
import markup
import ./track { Track }

// `has_shadow` is false if the shadow only falls where the horizon cuts the sun, which isn't drawn.
pub fn draw(track: Track, has_shadow: Bool) -> Html {
  var items = List<Html>()
  if has_shadow {
    shades: Html =
      "<path class='penumbra' d='M0,-5h22v10H0z'/><path class='penumbra' d='M8,-5h14v10H8z'/>"
    items.push(item(0, 0, shades, "partial shadow"))
  }

  if band_name(track) is some(name) {
    items.push(item(1, 0, "<ellipse class='core' cx='11' rx='6' ry='3.6'/>", "shadow's core"))
    items.push(item(0, 1, "<path class='band' d='M0,-5h22v10H0z'/>", name))
  }

  if track.center_lines.any(line => line.size > 1) {
    items.push(item(1, 1, "<path class='center-line' d='M0,0h22'/>", "center line"))
  }

  "<g class='key'>{items}</g>"
}

fn band_name(track: Track) -> Str? {
  match (track.phases.has(:total), track.phases.has(:annular)) {
    (true, true) => "band of totality and a ring"
    (true, false) => "band of totality"
    (false, true) => "band of a ring"
    (false, false) => none
  }
}

// A mark has the map's own class, and lies on a patch of daylit ground, so it looks as it does
// there.
fn item(column: Int, row: Int, mark: Html, label: Str) -> Html {
  """
    <g transform="translate({160 + 200 * column} {754 + 15 * row})"><path d="M0,-5h22v10H0z" fill="#284a70"/>{mark}
    <text x="28" y="4" font-size="11" class="muted">{label}</text></g>
    """
}
