import random
import ./samples { anywhere }
import ./sky { angle_between, zenith_at }

fn circle(center: Vector, size: F64) -> Outline {
  around = Globe(center)
  List.filled_by(100, step => {
    angle = tau * F64(step) / 100.0
    center * size.cos() + (around.right * angle.cos() + around.up * angle.sin()) * size.sin()
  })
}

fn sides(shapes: [List<Point>]) -> List<(Point, Point)> {
  shapes.flat_map(corners => {
    List.filled_by(corners.size, index => (corners[index], corners[(index + 1) % corners.size]))
  })
}

fn is_filled(shapes: [List<Point>], point: Point) -> Bool {
  var turned = 0.0
  for (from, to) in sides(shapes) {
    (a, b) = (from - point, to - point)
    turned += a.cross(b).atan2(a.dot(b))
  }

  turned.abs() > pi
}

test "north is up and east is to the right" {
  globe = Globe(zenith_at(0.0, 40.0))
  places = [zenith_at(0.0, 40.0), zenith_at(30.0, 40.0), zenith_at(0.0, 70.0)]
  expect svg.line(places.map(place => globe.project(place))) == "M0,0 0,-145 145,0"
  expect not globe.shows(zenith_at(0.0, 131.0)) and globe.far_side().shows(zenith_at(0.0, 131.0))
}

test "a globe can face a pole" {
  expect Globe(vec3(0.0, 0.0, each(1.0, -1.0)))
    .project(zenith_at(0.0, 10.0))
    .length()
    .is_near(radius, 1e-9)
}

test "a line stops at the rim, and comes back on the other side" {
  equator = [0.0, 60.0, 120.0, 180.0, 240.0, 300.0].map(east => zenith_at(0.0, east))
  expect Globe(zenith_at(0.0, 0.0)).line(equator).map(piece => svg.line(piece))
    == ["M0,0 251.1,0 290,0", "M-290,0 -251.1,0"]
}

test "a region is filled where it's visible, however it lies across the rim" {
  var rng = random.new(1)
  for _ in 0..600 {
    globe = Globe(anywhere(edit rng))
    (center, size) = (anywhere(edit rng), rng.float().sqrt() * pi / 2.0)
    shapes = globe.region(circle(center, size))
    for _ in 0..50 {
      place = anywhere(edit rng)
      inset = size - angle_between(place, center)

      // Right at the rim, a wide strip of ground shares one pixel.
      if place.dot(globe.facing) < 0.05 or inset.abs() < 0.01 { continue }
      expect is_filled(shapes, globe.project(place)) == (inset > 0.0)
    }
  }
}

test "within the disk, a region's sides only run along its edge" {
  var rng = random.new(2)
  for _ in 0..600 {
    globe = Globe(anywhere(edit rng))
    (center, size) = (anywhere(edit rng), rng.float().sqrt() * pi / 2.0)
    for (from, to) in sides(globe.region(circle(center, size))) {
      for step in 0..4 {
        point = from.mix(to, F64(step) / 4.0) / radius
        if point.length() > 0.98 { continue }
        height = (1.0 - point.length_squared()).sqrt()
        place = globe.right * point.x - globe.up * point.y + globe.facing * height
        expect angle_between(place, center).is_near(size, 0.01)
      }
    }
  }
}
