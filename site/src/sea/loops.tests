// Measures the loops that the star draws.
import ./geometry { Vector, at }
import ./trail { Step }

// Whether the line from `a` to `b` crosses the one from `c` to `d`.
fn do_cross(a: Vector, b: Vector, c: Vector, d: Vector) -> Bool {
  (b - a).cross(c - a) * (b - a).cross(d - a) < 0.0
    and (d - c).cross(a - c) * (d - c).cross(b - c) < 0.0
}

// The height of the tallest stretch of a path that ends where it crosses itself. That may have
// smaller loops within it.
pub fn tallest_loop(path: [Vector]) -> F64 {
  var tallest = 0.0
  for end in 3..path.size {
    var top = path[end].y, bottom = path[end].y
    for start in reverse 1..end - 1 {
      top = min(top, path[start].y)
      bottom = max(bottom, path[start].y)
      if do_cross(path[start - 1], path[start], path[end - 1], path[end]) {
        tallest = max(tallest, bottom - top)
      }
    }
  }

  tallest
}

// The height of each loop in a trail. A loop is cut out where it closes, so none counts twice.
pub fn loop_heights(steps: [Step]) -> List<F64> {
  var path = List<Vector>(), heights = List<F64>()
  for step in steps {
    for start in reverse 1..max(path.size - 1, 1) {
      if not do_cross(path[start - 1], path[start], path[path.size - 1], step.position) { continue }
      var top = path[start].y, bottom = path[start].y
      for point in path[start..] {
        top = min(top, point.y)
        bottom = max(bottom, point.y)
      }

      heights.push(bottom - top)
      path.truncate(start)
      break
    }

    path.push(step.position)
  }

  heights
}

test "a trail that crosses itself once has one loop, as tall as the part that it closes" {
  points = [at(0.0, 0.0), at(200.0, 0.0), at(200.0, 150.0), at(100.0, 150.0), at(100.0, -900.0)]
  steps = points.map(position => Step { position, motion: :drifting })
  expect loop_heights(steps[..4]) == [] and loop_heights(steps) == [150.0]
}
