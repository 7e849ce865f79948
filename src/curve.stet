// Turns a closed curve on the ground into straight sides. The curve is given by `point_at`, which
// takes an angle from 0 to a whole turn.
import math { tau }
import ./sky { Vector }

// How far a side may stray from the curve. It's in planet radii, and comes to about half a pixel.
pub const tolerance = 0.002

// A curve starts with this many sides, so that no large bend can hide between the points tried.
const first_sides = 16

// For a circle as large as the planet, this makes the shortest side a fifth of the tolerance.
const unit_halvings = 10

// With any more, the steps would be too many for a float to count exactly.
const most_extra_halvings = 36

// A side that cuts a corner can still meet the curve halfway, so it's also tried a quarter along.
const shares_tried = [0.5, 0.25]

// This finds a corner to 1/65,536 of its side, which is far less than a pixel.
const corner_halvings = 16

pub data Sample { angle: F64, point: Vector }

// Follows a curve, with more samples where it bends or hurries. The last sample is a whole turn
// after the first. The curve is cast by a circle of about `size` planet radii.
pub fn smooth(size: F64, point_at: fn(F64) -> Vector) -> List<Sample> {
  // Each doubling of the circle halves the share of it that meets the ground.
  halvings = unit_halvings + size.log2().ceil().to_int_clamped(0, most_extra_halvings)
  steps = first_sides << halvings
  var here = sample_at(0, steps, point_at), samples: List<Sample> = [here], step = 0
  while step < steps {
    // Each side starts as long as it can be without passing a coarser side's end.
    var stride = step.gcd(1 << halvings)
    var next = sample_at(step + stride, steps, point_at)
    while stride > 1 {
      is_straight = shares_tried.all(share => {
        between = point_at(tau * (F64(step) + F64(stride) * share) / F64(steps))
        (between - here.point.mix(next.point, share)).length() <= tolerance
      })

      if is_straight { break }
      stride /= 2
      next = sample_at(step + stride, steps, point_at)
    }

    samples.push(next)
    here = next
    step += stride
  }

  samples
}

fn sample_at(step: Int, steps: Int, point_at: fn(F64) -> Vector) -> Sample {
  angle = tau * F64(step) / F64(steps)
  Sample { angle, point: point_at(angle) }
}

// Returns the point at which each side begins.
pub fn points(samples: [Sample]) -> List<Vector> {
  samples[..samples.size - 1].map(sample => sample.point)
}

// Like `points`, for a curve that has a corner wherever it leaves a rim or rejoins it. A side would
// cut across such a corner, so each gets a point of its own, which is just on the rim.
pub fn points_with_corners(
  samples: [Sample],
  point_at: fn(F64) -> Vector,
  is_on_rim: fn(Vector) -> Bool,
) -> List<Vector> {
  on_rim = samples.map(sample => is_on_rim(sample.point))
  var found = List<Vector>()
  for index in 1..samples.size {
    (from, to) = (samples[index - 1], samples[index])
    found.push(from.point)
    if on_rim[index - 1] != on_rim[index] {
      (on, off) = if on_rim[index] { (to.angle, from.angle) } else { (from.angle, to.angle) }
      found.push(point_at(last_where(on, off, angle => is_on_rim(point_at(angle)))))
    }
  }

  found
}

// Closes in on the last angle that `holds`, between one that does and one that doesn't.
fn last_where(does: F64, does_not: F64, holds: fn(F64) -> Bool) -> F64 {
  var last = does, step = does_not - does
  for _ in 0..corner_halvings {
    step /= 2.0
    if holds(last + step) { last += step }
  }

  last
}
