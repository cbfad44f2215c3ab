// The star's trail: as a wake behind it at night, and as a chart of the whole reef at dawn.
import browser
import math { tau }
import extra/zoomable { Zoom }
import ../sea/geometry { Vector, at, heading }
import ../sea/night { Night }
import ../sea/reef { deepest }
import ../sea/trail { Step, Trail }
import ./camera { Camera }
import ./drawing { Pen, add_circle, add_line, fill, fill_view, glow, line_to, rgb, stroke }
import ./scenery
import ./water

// The chart is laid out at this size, whatever size it's shown at. A long trail makes it wider.
const least_size = at(1200.0, 220.0)

// It shows this much of the sea beyond each end of the trail.
const margin = 350.0

const drifting_color = rgb(255, 250, 226)
const swinging_color = rgb(255, 196, 64)
const riding_color = rgb(40, 220, 255)
const torn_color = rgb(255, 60, 76)

// The newest part of the trail, which fades toward its tail.
pub fn paint_wake(pen: Pen, trail: Trail) {
  for length in [30, 60, 100, 150] {
    pen.begin_path()
    for step in trail.steps[max(trail.steps.size - length, 0)..] { line_to(pen, step.position) }
    stroke(pen, drifting_color.css(opacity: 0.06), 2.0)
  }
}

// Takes in the whole trail, all of the sea's depth, and enough sky to hold the zoom buttons.
pub fn camera_for(trail: Trail) -> Camera {
  (left, right) = trail.span()
  scale = least_size.y / (deepest + 400.0)
  size = at(max(((right - left + 2.0 * margin) * scale).ceil(), least_size.x), least_size.y)
  Camera { center: at((left + right) / 2.0, deepest + 40.0 - size.y / scale / 2.0), size, scale }
}

// The part of the chart that fills a frame which is `shape` times as wide as it's tall. It has all
// of the sea's depth, and begins where the trail does, unless there's room for the whole trail in
// its middle.
pub fn close_up(trail: Trail, shape: F64) -> Zoom {
  lens = camera_for(trail)
  scale = lens.size.x / lens.size.y / shape
  start = lens.to_screen(at(trail.span().0 - margin, 0.0)).x / lens.size.x
  Zoom.new(scale: scale, x: min(start + 0.5 / scale, 0.5), y: 0.5)
}

pub fn paint_reef(pen: Pen, camera: Camera, night: Night) {
  water.paint(pen, camera, 0.0, 1.0)
  scenery.paint_fans(pen, camera, night.reef, 0.0, 1.0)
  scenery.paint_seabed(pen, camera, night.reef, 0.0, 1.0)

  // A veil over the reef makes the trail stand out.
  pen.fill_style = "rgb(24 24 72 / 0.3)"
  fill_view(pen, camera)
  paint_sunrise(pen, camera)
}

fn paint_sunrise(pen: Pen, camera: Camera) {
  corner = camera.top_left()
  pixel = 1.0 / camera.scale
  pen.save()
  pen.begin_path()
  pen.rect(corner.x, corner.y, camera.size.x * pixel, -corner.y)
  pen.clip()
  sky = pen.create_linear_gradient(0.0, -60.0 * pixel, 0.0, 0.0)
  sky.add_color_stop(0.0, rgb(92, 84, 150).css())
  sky.add_color_stop(0.6, rgb(226, 134, 146).css())
  sky.add_color_stop(1.0, rgb(255, 196, 146).css())
  pen.fill_style = sky
  fill_view(pen, camera)

  sun = at(corner.x + 0.8 * least_size.x * pixel, 4.0 * pixel)
  glow(pen, sun, 220.0 * pixel, rgb(255, 232, 170), 0.85)
  pen.begin_path()
  add_circle(pen, sun, 16.0 * pixel)
  fill(pen, rgb(255, 248, 222).css())
  pen.restore()
}

// Draws a run of steps over what's there, so that the trail can be drawn a piece at a time.
pub fn paint_steps(pen: Pen, camera: Camera, steps: [Step]) {
  for index in 1..steps.size {
    pen.begin_path()
    add_line(pen, steps[index - 1].position, steps[index].position)
    color = match steps[index].motion {
      :drifting => drifting_color
      :swinging => swinging_color
      :riding => riding_color
    }

    stroke(pen, color.css(), 1.7 / camera.scale)
  }
}

// Shows where each fan was caught, where each grip tore, and where the star ended the night.
pub fn paint_symbols(pen: Pen, camera: Camera, trail: Trail) {
  pixel = 1.0 / camera.scale
  pen.begin_path()
  for _, point in trail.landings { add_circle(pen, point, 3.2 * pixel) }
  stroke(pen, swinging_color.css(), 1.3 * pixel)

  pen.begin_path()
  for point in trail.tears { add_circle(pen, point, 1.7 * pixel) }
  fill(pen, torn_color.css())

  paint_resting_star(pen, trail.end(), pixel)
}

fn paint_resting_star(pen: Pen, center: Vector, pixel: F64) {
  glow(pen, center, 20.0 * pixel, drifting_color, 0.8)
  pen.begin_path()
  for arm in 0..5 {
    add_line(pen, center, center + heading(tau * (F64(arm) + 0.25) / 5.0) * (6.0 * pixel))
  }

  stroke(pen, rgb(226, 88, 44).css(), 2.6 * pixel)
}
