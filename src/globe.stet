// Projects the ground onto a disk, as the planet looks from far away with north up.
import math { pi, tau }
import vectors { vec2, vec3 }
import ./shadow { Outline }
import ./sky { Vector, away_from, unit }
import ./svg { Point }

// The disk's center is at (0, 0), and y runs down the page.
pub const radius = 290.0

pub type Globe { facing: Vector, right: Vector, up: Vector }

// `facing` is the zenith of the place in the middle of the disk.
pub fn Globe.new(facing: Vector) -> Globe {
  up = away_from(facing, vec3(0.0, 0.0, 1.0))
  Globe { facing, right: up.cross(facing), up }
}

pub fn Globe.far_side(self) -> Globe { Globe(-@facing) }

pub fn Globe.shows(self, place: Vector) -> Bool { place.dot(@facing) >= 0.0 }

pub fn Globe.project(self, place: Vector) -> Point {
  vec2(place.dot(@right), -place.dot(@up)) * radius
}

// Returns where the way between a visible place and a hidden one crosses the rim.
fn Globe.rim_between(self, a: Vector, b: Vector) -> Point {
  @project(unit(a * b.dot(@facing).abs() + b * a.dot(@facing).abs()))
}

// Returns the visible pieces of a line on the ground.
pub fn Globe.line(self, places: [Vector]) -> List<List<Point>> {
  var pieces = List<List<Point>>(), piece = List<Point>()
  for index, place in places {
    if index > 0 and @shows(place) != @shows(places[index - 1]) {
      piece.push(@rim_between(places[index - 1], place))
      if not @shows(place) { pieces.push(replace(edit piece, [])) }
    }

    if @shows(place) { piece.push(@project(place)) }
  }

  if not piece.is_empty() { pieces.push(piece) }
  pieces
}

// Returns polygons that together fill the visible part of a region, by SVG's nonzero rule. Where
// the outline is hidden, they take a detour outside the disk, so they have to be clipped to that.
pub fn Globe.region(self, outline: Outline) -> List<List<Point>> {
  start = outline.find_where(place => @shows(place)) else return []
  var corners = List<Point>(), left_at = vec2(0.0, 0.0), last_seen = left_at, swept = 0.0
  for step in 0..outline.size {
    here = outline[(start + step) % outline.size]
    next = outline[(start + step + 1) % outline.size]
    if @shows(here) {
      corners.push(@project(here))
      if @shows(next) { continue }
      left_at = @rim_between(here, next)
      last_seen = left_at
      swept = 0.0
    }

    point = if @shows(next) { @rim_between(here, next) } else { @project(next) }
    swept += last_seen.cross(point).atan2(last_seen.dot(point))
    last_seen = point
    if @shows(next) { corners.append([left_at] + detour(left_at, swept) + [point]) }
  }

  // A region around the point opposite `facing` comes out inside out, and a whole turn rights it.
  if counterclockwise_area(corners) < -pi * radius * radius / 4.0 {
    return [corners, detour(vec2(radius, 0.0), -tau)]
  }

  [corners]
}

// Goes around the disk by an angle, from a point on its rim, in steps that stay clear of it.
fn detour(from: Point, angle: F64) -> List<Point> {
  steps = angle.abs().to_int_clamped(0, 100) + 1
  List.filled_by(steps + 1, step => {
    turn = angle * F64(step) / F64(steps)
    from.rotate(vec2(turn.cos(), turn.sin())) * 1.2
  })
}

fn counterclockwise_area(corners: [Point]) -> F64 {
  var twice = 0.0
  for index, corner in corners { twice += corners[(index + 1) % corners.size].cross(corner) }
  twice / 2.0
}
