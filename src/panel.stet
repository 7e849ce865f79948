// Draws one town's sky: a close-up of the sun, with the zenith at the top.
import markup
import random
import vectors { vec2, vec3 }
import ./calendar { Span }
import ./lettering
import ./report
import ./sighting { Sighting }
import ./sky { Snapshot, Vector, away_from, unit }
import ./svg { Point, px }
import ./view { Phase, View, cover_text, is_wholly_covered, is_wholly_risen }

// The room that a panel takes, with its caption and margins.
pub const cell: Point = vec2(286.0, 226.0)

const width = 270.0
const height = 160.0
const horizon = 138.0
const sun_radius = 28.0
const high_sun: Point = vec2(135.0, 64.0)

// The disks on the page. They keep their true sizes and distance, relative to each other.
data Disks { sun: Point, moon: Point, moon_radius: F64 }

fn Disks.new(now: Snapshot, zenith: Vector, seen: View) -> Disks {
  scale = sun_radius / seen.sun_radius
  ahead = unit(now.sun.center - zenith * now.planet_radius)
  up = away_from(ahead, zenith)
  moonward = away_from(ahead, now.moon.center - zenith * now.planet_radius)

  // The close-up follows the sun until it's low enough to be drawn at its true height.
  sun = vec2(high_sun.x, max(high_sun.y, horizon - seen.altitude * scale))
  Disks {
    sun,
    moon: sun + vec2(moonward.dot(ahead.cross(up)), -moonward.dot(up)) * (seen.separation * scale),
    moon_radius: seen.moon_radius * scale,
  }
}

// Returns 0 at `from`, 1 at `to`, and a straight ramp between them.
fn ramp(x: F64, from: F64, to: F64) -> F64 { ((x - from) / (to - from)).clamp(0.0, 1.0) }

// Runs from 0 at night or in totality to 1 in full day. As to the eye, most of the darkening comes
// with the last of the sun.
fn brightness(seen: View) -> F64 {
  ramp(seen.altitude.to_degrees(), -12.0, 10.0) * (1.0 - F64(seen.cover()) / 1000.0).sqrt()
}

// A color's red, green and blue, from 0 to 255.
type Color = vectors.Vec3<F64>

fn blend(dark: Color, bright: Color, light: F64) -> Text {
  color = dark.mix(bright, light)
  "#" + [color.x, color.y, color.z].map(part => part.round().to_int_clamped(0, 255).hex(2)).join("")
}

fn status(seen: View) -> Text {
  claim (result == "totality") == (is_wholly_covered(seen) and is_wholly_risen(seen))

  match seen.phase() {
    :total => "totality"
    :annular => "ring, {cover_text(seen.cover())} covered"
    :partial => "{cover_text(seen.cover())} covered"
    :clear => "full sun"
    :sun_down => if seen.is_cut() { "sun on the horizon" } else { "sun is down" }
  }
}

// `skyline` is the town's position in the world's list.
pub fn sky(now: Snapshot, zenith: Vector, skyline: Int, local_time: Str) -> Html {
  claim before status(described) { identical(described, View(now, zenith)) }

  seen = View(now, zenith)
  light = brightness(seen)
  color = blend(vec3(9.0, 13.0, 40.0), vec3(88.0, 160.0, 228.0), light)
  walls = blend(vec3(3.0, 4.0, 12.0), vec3(30.0, 48.0, 72.0), light)
  windows = blend(vec3(255.0, 206.0, 107.0), vec3(44.0, 66.0, 96.0), ramp(light, 0.2, 0.45))

  // The horizon glows around sunrise and sunset, and in totality, with the daylight beyond it.
  degrees = seen.altitude.to_degrees()
  deep = if degrees > 0.0 { 0.6 * ramp(F64(seen.cover()), 900.0, 1000.0) } else { 0.0 }
  dusk = max(ramp(degrees.abs(), 10.0, 0.0), deep).round_to(2)

  var layers: List<Html> = ["<rect width='{width}' height='{height}' fill='{color}'/>"]
  stars = ramp(light, 0.2, 0.0).round_to(2)
  if stars > 0.0 { layers.push("<use href='#stars' opacity='{stars}'/>") }

  // The glow has to tint a bite just as it does the sky, but it would redden a black moon.
  glow: List<Html> = if dusk > 0.0 { ["<use href='#glow' opacity='{dusk}'/>"] } else { [] }
  disks = bodies(Disks(now, zenith, seen), seen, color)
  layers.append(if seen.overlap() == :total { glow + disks } else { disks + glow })

  """
    <g class="sky" clip-path="url(#above-ground)">{layers}</g>
    <g clip-path="url(#window)"><use href="#skyline{skyline}" fill="{walls}" stroke="{windows}"/>
    <text x="9" y="153" class="status">{status(seen)}</text><text x="261" y="153" class="local">{local_time} local</text></g>
    """
}

// By day the moon is as blue as the sky, so it shows as a bite.
fn bodies(disks: Disks, seen: View, sky_color: Str) -> List<Html> {
  if disks.sun.y > horizon + 4.0 * sun_radius { return [] }

  (x, y) = (px(disks.sun.x), px(disks.sun.y))
  is_covered = seen.overlap() == :total
  var layers = List<Html>()
  if is_covered { layers.push("<use href='#corona' x='{x}' y='{y}'/>") }
  layers.push("<circle class='sun' cx='{x}' cy='{y}' r='{sun_radius}'/>")

  if (disks.moon - disks.sun).length() < disks.moon_radius + width {
    fill = if is_covered { "#03040c" } else { sky_color }
    Point { x: moon_x, y: moon_y } = disks.moon.map(length => px(length))
    layers.push(
      "<circle class='moon' cx='{moon_x}' cy='{moon_y}' r='{px(disks.moon_radius)}' fill='{fill}'/>"
    )
  }

  glare = (1.0 - F64(seen.cover()) / 1000.0).round_to(2)
  layers.push("<circle cx='{x}' cy='{y}' r='95' fill='url(#glare)' opacity='{glare}'/>")
  layers
}

// Under the sky, a bar stands for the whole eclipse, from left to right.
fn along_bar(eclipse: Span, at: Int) -> F64 {
  width * F64(at - eclipse.first) / F64(eclipse.seconds())
}

pub fn cursor(eclipse: Span, at: Int) -> Html {
  "<rect class='cursor' x='{px(along_bar(eclipse, at) - 1.0)}' y='163' width='2' height='11'/>"
}

fn bar(eclipse: Span, first: Int, last: Int, color: Str) -> Html {
  left = along_bar(eclipse, first)
  length = max(along_bar(eclipse, last + 1) - left, 1.5)
  "<rect x='{px(left)}' y='166' width='{px(length)}' height='5' fill='{color}'/>"
}

// Draws the town's name, what it sees in the end, and when on the bar it sees it. A warning only
// shows if there's no sighting.
pub fn caption(name: Str, sighting: Sighting?, warning: Phase?, eclipse: Span) -> Html {
  var visits: List<Html> = [bar(eclipse, eclipse.first, eclipse.last, "#1c2545")]
  var cores = List<Html>()
  var verdict: Text = warning.map(phase => report.warning_text(phase)) else "sees no eclipse"
  var class = "muted"
  if sighting is some(seen) {
    verdict = report.verdict(seen) + if seen.kind() == :partial { " at greatest" } else { "" }
    if seen.kind() != :partial { class = "gold" }

    var visit_start = 0, core_start = 0
    for contact in seen.contacts {
      match contact.event {
        :first_touch | :sunrise => visit_start = contact.at
        :last_touch | :sunset => visits.push(bar(eclipse, visit_start, contact.at, "#5679b5"))
        :totality_begins | :ring_begins => core_start = contact.at
        :totality_ends | :ring_ends => cores.push(bar(eclipse, core_start, contact.at, "#ffd27a"))
        :greatest => {}
      }
    }
  }

  """
    {visits}{cores}{lettering.line(name, 0.0, 192.0, :start, 16.0, width)}
    <text y="209" font-size="12.5" class="{class}">{verdict}</text>
    """
}

// Returns the shapes that the skies share.
pub fn definitions(town_count: Int) -> Html {
  var rng = random.new(0)
  stars: List<Html> = List.filled_by(46, _ => {
    (x, y, size) = (rng.float() * width, rng.float() * horizon, 0.3 + rng.float().powi(3))
    "<circle cx='{px(x)}' cy='{px(y)}' r='{px(size)}'/>"
  })

  // The sky stops just behind the horizon. At the panel's foot, where the last row of pixels is a
  // blend, the ground couldn't hide it.
  """
    <clipPath id="above-ground"><rect width="{width}" height="{horizon + 8.0}" rx="7"/></clipPath>
    <clipPath id="window"><rect width="{width}" height="{height}" rx="7"/></clipPath>
    <rect id="glow" width="{width}" height="{horizon}" fill="url(#dusk)"/>
    <g id="stars" fill="#dfe6ff">{stars}</g>
    {List.filled_by(town_count, index => skyline(index))}
    """
}

// Makes up a town's roofs. They leave a gap in the middle, where the sun meets the horizon.
fn skyline(index: Int) -> Html {
  var rng = random.new(index + 1), roofs = "", windows = ""
  for (from, to) in [(-4, 92), (178, 282)] {
    var left = from
    while left < to - 12 {
      is_tower = rng.chance(0.17)
      span = if is_tower { 8 } else { 10 + 2 * rng.below(4) }
      wall = if is_tower { 20 + rng.below(10) } else { 7 + rng.below(9) }
      gable = if is_tower { 13 } else { 3 * rng.below(3) }
      roofs.add("M{left},{horizon + 1.0}v-{wall}l{span / 2},-{gable} {span / 2},{gable}v{wall}z")
      windows.add("M{left + 3 + rng.below(span - 5)},{horizon - F64(wall - 3)}v3")
      left += span + rng.below(3) - 1
    }
  }

  """
    <g id="skyline{index}"><path stroke="none" d="M0,{horizon}H{width}V{height}H0z{roofs}"/><path stroke-width="2" d="{windows}"/></g>
    """
}
