// Draws the globe, around (0, 0): what moves on it, and the marks that stay put.
import markup
import ./globe { Globe }
import ./labels { Area, Dot }
import ./shadow { Outline }
import ./sky { Snapshot, Vector, zenith_at, zenith_of }
import ./svg { Point, px }
import ./track { Track }
import ./world { Town }

// Returns nothing if none of the region is in view.
fn region(view: Globe, outline: Outline, class: Str) -> Html {
  shapes = view.region(outline)
  if shapes.is_empty() { "" } else { "<path class='{class}' d='{svg.polygons(shapes)}'/>" }
}

fn lines(view: Globe, places: [List<Vector>], class: Str) -> Html {
  pieces = places.flat_map(line => view.line(line)).map(piece => svg.line(piece))
  "<path class='{class}' d='{pieces.join("")}'/>"
}

// The near and the far globe each have their own band.
pub type Side = near | far

// Defines the track's band once, for `light` to lay under the dark core in every frame.
pub fn band(view: Globe, side: Side, track: Track) -> Html {
  outlines = track.footprints.map(outline => svg.polygons(view.region(outline)))
  "<path id='band-{side}' class='band' d='{outlines.join("")}'/>"
}

// Draws day, night and the shadow. The layers are translucent, so they add up to a gradual change.
pub fn light(view: Globe, side: Side, now: Snapshot) -> Html {
  days = [0.0, 4.0, 10.0, 20.0].map(degrees => {
    region(view, shadow.daylight(now, degrees.to_radians()), "day")
  })

  penumbras = [0.0, 0.2, 0.4, 0.6, 0.8].map(reach => {
    region(view, shadow.footprint(now, reach), "penumbra")
  })

  core = region(view, shadow.core(now), "core")

  """
    <g clip-path="url(#disk)"><circle class="night" r="{globe.radius}"/>{days}{penumbras}
    <use href="#band-{side}"/>{core}</g>
    """
}

// Draws the grid, the center line and the towns' dots.
pub fn marks(view: Globe, track: Track, towns: [Town]) -> Html {
  meridians = List.filled_by(12, index => {
    List.filled_by(61, step => zenith_at(F64(step * 3 - 90), F64(index * 30)))
  })

  parallels = [-60.0, -30.0, 30.0, 60.0].map(latitude => parallel(latitude))
  dots: List<Html> = towns.filter_map(town => {
    spot = try find(view, town)
    "<circle class='town' cx='{px(spot.x)}' cy='{px(spot.y)}' r='4'><title>{town.name}</title></circle>"
  })

  """
    <g clip-path="url(#disk)">
    {lines(view, meridians + parallels, "grid")}{lines(view, [parallel(0.0)], "equator")}
    {lines(view, track.center_lines, "center-line")}
    </g>
    <circle r="{globe.radius}" fill="url(#limb)" class="rim"/>{dots}
    """
}

fn parallel(latitude: F64) -> List<Vector> {
  List.filled_by(121, step => zenith_at(latitude, F64(step * 3)))
}

fn find(view: Globe, town: Town) -> Point? {
  place = zenith_of(town)
  if view.shows(place) { view.project(place) } else { none }
}

// Returns the towns that are in view, to be named on the page.
pub fn dots_to_name(view: Globe, area: Area, towns: [Town]) -> List<Dot> {
  towns.filter_map(town => Dot(town.name, area, try find(view, town)))
}
