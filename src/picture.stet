// Lays out the picture of one eclipse.
import markup
import ./almanac { Entry }
import ./globe { Globe }
import ./map { Track }
import ./search
import ./sky { Sky, Vector, zenith_at }
import ./svg
import ./world { World }

const style: Html = embed "style.html"

// What stays the same through the eclipse.
data Scene { setting: World, system: Sky, entry: Entry, zeniths: List<Vector>, globe: Globe }

fn Scene.new(setting: World, entry: Entry) -> Scene {
  system = Sky(setting)
  zeniths = setting.towns.map(town => zenith_at(town.latitude, town.longitude))

  // The globe faces halfway between the middle of the track and the towns that see the eclipse.
  middle = search.under_shadow(system.snapshot(entry.eclipse.greatest))
  var audience = Vector.zero()
  for index, zenith in zeniths {
    if entry.sightings[index] is not none { audience += zenith }
  }

  facing = (middle + audience.normalize_or_zero()).normalize() else middle
  Scene { setting, system, entry, zeniths, globe: Globe(facing) }
}

// Returns the moment that best sums up the eclipse: its height in the town that has the most wishes
// on it, or else in the town that it darkens most.
fn Scene.highlight(self) -> Int {
  var best = (0, -1), at = @entry.eclipse.greatest
  for index, sighting in @entry.sightings {
    seen = sighting else continue
    weight = @setting.wishes
      .filter(wish => wish.sees != :nothing and @setting.find_town(wish.town) == index)
      .sum(wish => wish.weight)
    appeal: (Int, Int) = (weight, seen.view.cover())
    if appeal > best {
      best = appeal
      at = seen.greatest
    }
  }

  at
}

// The far side is drawn small, in a corner, so that no town and no part of the track is left out.
fn on_globes(near: Html, far: Html) -> Html {
  """
    <g class="near" transform="translate(350 418)">{near}</g>
    <g class="far" transform="translate(78 690) scale(.18)">{far}</g>
    """
}

fn Scene.backdrop(self) -> Html {
  eclipse = @entry.eclipse
  air: Html = "<circle r='{svg.px(globe.radius * 1.1)}' fill='url(#air)'/>"
  """
    <rect width="100%" height="100%" fill="#070a18"/>
    <text x="28" y="48" font-size="27">{@title()}</text>
    <text x="28" y="75" font-size="15" class="muted">{@system.calendar.date_text(eclipse.span.first)}</text>
    <text x="78" y="762" font-size="12" class="muted" text-anchor="middle">far side</text>
    {on_globes(air, air)}
    """
}

fn Scene.title(self) -> Text {
  "The {@entry.eclipse.kind.name} eclipse over {@setting.planet.name}"
}

// Draws all that changes, as it is at one instant.
fn Scene.frame(self, at: Int) -> Html {
  now = @system.snapshot(at)
  clock = @system.calendar.clock_since(@entry.eclipse.span.first, now.at)
  """
    {on_globes(map.light(@globe, now), map.light(@globe.far_side(), now))}
    <text x="668" y="740" font-size="28" text-anchor="end" class="clock gold">{clock}</text>
    """
}

fn Scene.foreground(self) -> Html {
  track = Track(@system, @entry.eclipse.span)
  towns = @setting.towns
  far = @globe.far_side()
  globes = on_globes(
    "{map.marks(@globe, track, towns)}{map.names(@globe, towns, 14.0)}",
    "{map.marks(far, track, towns)}{map.names(far, towns, 56.0)}",
  )

  """
    {globes}
    <text x="668" y="762" font-size="12" text-anchor="end" class="muted">at longitude 0</text>
    """
}

pub fn draw(setting: World, entry: Entry) -> Text {
  scene = Scene(setting, entry)
  picture: Html = """
    <svg xmlns="http://www.w3.org/2000/svg" viewBox="0 0 700 780">
    <title>{scene.title()}</title>
    <defs>{style}<clipPath id="disk"><circle r="{globe.radius}"/></clipPath></defs>
    {scene.backdrop()}
    {scene.frame(scene.highlight())}
    {scene.foreground()}
    </svg>

    """

  picture.xml()
}
