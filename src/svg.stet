// Small helpers for writing SVG.
import vectors

pub type Point = vectors.Vec2<F64>

// Rounds a length to what the eye can tell, which keeps the file small.
pub fn px(length: F64) -> F64 { length.round_to(1) + 0.0 }  // Adding 0 turns -0 into 0.

// Returns the `d` of a path that joins the points.
pub fn line(points: [Point]) -> Text {
  if points.is_empty() { return "" }
  "M" + points.map(point => "{px(point.x)},{px(point.y)}").join(" ")
}

pub fn polygons(shapes: [List<Point>]) -> Text { shapes.map(points => line(points) + "z").join("") }
