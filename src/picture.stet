// Lays out the picture of one eclipse.
import markup
import vectors { vec2 }
import ./almanac { Entry }
import ./calendar
import ./film
import ./globe { Globe }
import ./horizon
import ./key
import ./labels { Area, Box }
import ./lettering
import ./map
import ./panel
import ./search
import ./shadow
import ./sky { Sky, Vector, zenith_of }
import ./svg { px }
import ./track { Track }
import ./world { World }

const style: Html = embed "style.html"

// What stays the same through the eclipse.
type Scene { setting: World, system: Sky, entry: Entry, zeniths: List<Vector>, globe: Globe }
  claim almanac.is_true_to(@setting, @entry) and identical(@system, Sky(@setting))
  claim @zeniths.size == @setting.towns.size
    and every index, town in @setting.towns { identical(@zeniths[index], zenith_of(town)) }

fn Scene.new(setting: World, entry: Entry) -> Scene {
  proved require almanac.is_true_to(setting, entry)
  claim identical(result.setting, setting) and identical(result.entry, entry)

  system = Sky(setting)
  zeniths = setting.towns.map(town => zenith_of(town))

  // The globe faces halfway between the middle of the track and the towns that see the eclipse.
  middle = search.under_shadow(system.snapshot(entry.eclipse.greatest))
  var audience = Vector.zero()
  for index, zenith in zeniths {
    if entry.sightings[index] is not none { audience += zenith }
  }

  facing = (middle + audience.normalize_or_zero()).normalize() else middle
  Scene { setting, system, entry, zeniths, globe: Globe(facing) }
}

// Returns the moment that best sums up the eclipse: its height in the town that has the most wishes
// on it, or else in the town that it darkens most.
fn Scene.highlight(self) -> Int {
  var weights = List.filled(@setting.towns.size, 0)
  for wish in @setting.wishes {
    if wish.sees != :nothing { weights[@setting.wished_town(wish)] += wish.weight }
  }

  var best = (0, -1), at = @entry.eclipse.greatest
  for index, sighting in @entry.sightings {
    seen = sighting else continue
    appeal: (Int, Int) = (weights[index], seen.view.cover())
    if appeal > best {
      best = appeal
      at = seen.greatest
    }
  }

  at
}

// The names' room is under the date, over the clock, and short of the panels.
const near_area = Area {
  middle: vec2(350.0, 418.0),
  scale: 1.0,
  font_size: 14,
  room: Box { left: 6, top: 84, right: 694, bottom: 712 },
}

// The far side is drawn small, in a corner, so that no town and no part of the track is left out.
// Its names' room is over the key, and short of the widest clock.
const far_area = Area {
  middle: vec2(78.0, 690.0),
  scale: 0.18,
  font_size: 10,
  room: Box { left: 6, top: 600, right: 384, bottom: 745 },
}

fn on_globes(near: Html, far: Html) -> Html {
  """
    <g class="near" transform="{transform(near_area)}">{near}</g>
    <g class="far" transform="{transform(far_area)}">{far}</g>
    """
}

fn transform(area: Area) -> Text {
  "translate({area.middle.x} {area.middle.y}) scale({area.scale})"
}

// The panels fill a grid to the right of the globe, and are scaled to fit its height.
data Grid { columns: Int, rows: Int, scale: F64 }

const globe_width = 700.0
const height = 780.0
const grid_top = 92.0

fn Grid.new(count: Int) -> Grid {
  columns = if count <= 3 {
    min(count, 1)
  } else if count <= 6 {
    2
  } else {
    (count - 1).isqrt() + 1
  }

  rows = if count == 0 { 0 } else { count.ceil_div(columns) }
  fit = (height - grid_top) / (F64(max(rows, 2)) * panel.cell.y)
  Grid { columns, rows, scale: fit.round_to(4) }
}

fn Grid.right_edge(self) -> F64 { globe_width + F64(@columns) * panel.cell.x * @scale + 12.0 }

fn Scene.on_panels(self, content: fn(Int) -> Html) -> List<Html> {
  grid = Grid(@zeniths.size)
  cell = panel.cell * grid.scale
  top = (grid_top + height - F64(grid.rows) * cell.y) / 2.0
  List.filled_by(@zeniths.size, index => {
    x = px(globe_width + F64(index % grid.columns) * cell.x)
    y = px(top + F64(index / grid.columns) * cell.y)
    "<g transform='translate({x} {y}) scale({grid.scale})'>{content(index)}</g>"
  })
}

fn Scene.backdrop(self) -> Html {
  // A town's name is only ever written with what that town sees.
  claim before panel.caption(name, sighting, warning, span) {
    span == @entry.eclipse.span and any town in @setting.towns {
      town.name == name
        and identical(sighting, almanac.seen_from(@system, town, @entry.eclipse))
        and warning == horizon.warning(@system, zenith_of(town), span, sighting?.kind() else :clear)
    }
  }

  eclipse = @entry.eclipse
  air: Html = "<circle r='{px(globe.radius * 1.1)}' fill='url(#air)'/>"
  warnings = horizon.warnings(@system, @setting.towns, @entry)
  captions = @on_panels(index => {
    panel.caption(
      @setting.towns[index].name,
      @entry.sightings[index],
      warnings[index],
      eclipse.span,
    )
  })

  title_room = Grid(@zeniths.size).right_edge() - 2.0 * 28.0
  """
    <rect width="100%" height="100%" fill="#070a18"/>
    {lettering.line(@title(), 28.0, 48.0, :start, 27.0, title_room)}
    <text x="28" y="75" font-size="15" class="muted">{@system.calendar.date_text(eclipse.span.first)}</text>
    <text x="78" y="762" font-size="12" class="muted" text-anchor="middle">far side</text>
    {on_globes(air, air)}
    {captions}
    """
}

fn Scene.title(self) -> Text {
  "The {@entry.eclipse.kind.name} eclipse over {@setting.planet.name}"
}

// Draws all that changes, as it is at one instant.
fn Scene.frame(self, at: Int) -> Html {
  claim before map.light(_, _, drawn) { identical(drawn, @system.snapshot(at)) }
  claim before panel.sky(drawn, _, _, _) { identical(drawn, @system.snapshot(at)) }
  claim before panel.sky(_, zenith, index, local_time) {
    @setting.towns.get(index) is some(town)
      and identical(zenith, zenith_of(town))
      and local_time == @system.calendar.local_clock(at, town.longitude)
  }

  claim before panel.cursor(span, shown) { span == @entry.eclipse.span and shown == at }
  claim before calendar.Calendar.clock_since(_, start, shown) {
    start == @entry.eclipse.span.first and shown == at
  }

  now = @system.snapshot(at)
  clock = @system.calendar.clock_since(@entry.eclipse.span.first, now.at)
  skies = @on_panels(index => {
    local_time = @system.calendar.local_clock(now.at, @setting.towns[index].longitude)
    "{panel.sky(now, @zeniths[index], index, local_time)}{panel.cursor(@entry.eclipse.span, now.at)}"
  })

  """
    {on_globes(map.light(@globe, :near, now), map.light(@globe.far_side(), :far, now))}
    <text x="668" y="740" font-size="28" text-anchor="end" class="clock gold">{clock}</text>
    {skies}
    """
}

// The animation is a flip book. One group holds a frame's map and its panels, and is shown or
// hidden as a whole, so the two can't drift apart. A viewer that doesn't animate shows the poster.
fn Scene.flip_book(self) -> List<Html> {
  highlight = @highlight()
  times = film.instants(@entry.eclipse.span, @entry.sightings, highlight)
  poster = times.find(highlight) else panic("the film includes the highlight")
  length = film.frame_count * film.frame_milliseconds

  List.filled_by(times.size, index => {
    class = if index == poster { "frame poster" } else { "frame" }

    // A browser that paints exactly on a change of frame may show both, so changes fall between
    // ticks.
    delay = (F64(index * film.frame_milliseconds - length) - 0.37).round_to(2)
    """
      <g class="{class}" style="animation-duration:{length}ms;animation-delay:{delay}ms">{@frame(times[index])}</g>

      """
  })
}

// Says whether any frame of the animation has the partial shadow on its map.
fn Scene.has_shadow(self) -> Bool {
  times = film.instants(@entry.eclipse.span, @entry.sightings, @highlight())
  times.any(at => not shadow.penumbra(@system.snapshot(at)).is_empty())
}

fn Scene.foreground(self) -> Html {
  claim before Track.new(_, span, sightings) {
    span == @entry.eclipse.span and identical(sightings, @entry.sightings)
  }

  swept = Track(@system, @entry.eclipse.span, @entry.sightings)
  towns = @setting.towns
  far = @globe.far_side()
  dots = map.dots_to_name(@globe, near_area, towns) + map.dots_to_name(far, far_area, towns)

  """
    <defs>{map.band(@globe, :near, swept)}{map.band(far, :far, swept)}</defs>
    {on_globes(map.marks(@globe, swept, towns), map.marks(far, swept, towns))}
    {labels.names(dots)}
    {key.draw(swept, @has_shadow())}
    <text x="668" y="762" font-size="12" text-anchor="end" class="muted">at longitude 0</text>
    """
}

pub fn draw(setting: World, entry: Entry, is_still: Bool) -> Text {
  proved require almanac.is_true_to(setting, entry)

  scene = Scene(setting, entry)
  width = Grid(setting.towns.size).right_edge()
  frames: List<Html> = if is_still { [scene.frame(scene.highlight())] } else { scene.flip_book() }
  picture: Html = """
    <svg xmlns="http://www.w3.org/2000/svg" viewBox="0 0 {px(width)} {height}">
    <title>{scene.title()}</title>
    <defs>{style}<clipPath id="disk"><circle r="{globe.radius}"/></clipPath>
    {panel.definitions(setting.towns.size)}</defs>
    {scene.backdrop()}
    {frames}
    {scene.foreground()}
    </svg>

    """

  picture.xml()
}
