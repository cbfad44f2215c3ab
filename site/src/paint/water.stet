// The water, the light that falls through it, and the ridges in the distance. Everywhere here,
// `daylight` runs from 0 at night to 1 at dawn.
import browser
import math { tau }
import ../sea/geometry { Vector, at, heading, mix, scatter }
import ../sea/reef { Eddy, deepest, eddy_radius }
import ./camera { Camera }
import ./drawing {
  Color, Pen, add_skyline, each_column, fill, fill_view, look_through, rgb, stroke,
}

pub fn paint(pen: Pen, camera: Camera, seconds: F64, daylight: F64) {
  look_through(pen, camera)
  paint_depths(pen, camera, daylight)
  paint_ridge(pen, camera, 0.25, 800.0, rgb(10, 40, 72).toward(rgb(96, 122, 156), daylight))
  paint_fish(pen, camera, seconds)
  paint_rays(pen, camera, seconds, daylight)
  paint_ridge(pen, camera, 0.5, 1010.0, rgb(7, 27, 54).toward(rgb(42, 92, 126), daylight))
  paint_sky(pen, camera, seconds, daylight)
}

fn paint_depths(pen: Pen, camera: Camera, daylight: F64) {
  water = pen.create_linear_gradient(0.0, 0.0, 0.0, deepest)
  water.add_color_stop(0.0, rgb(24, 84, 120).toward(rgb(244, 184, 150), daylight).css())
  water.add_color_stop(0.35, rgb(13, 52, 90).toward(rgb(168, 160, 168), daylight).css())
  water.add_color_stop(1.0, rgb(8, 24, 54).toward(rgb(62, 112, 146), daylight).css())
  pen.fill_style = water
  fill_view(pen, camera)
}

// A ridge slides past at `pace` times the speed of the reef, which makes it look far away.
fn paint_ridge(pen: Pen, camera: Camera, pace: F64, depth: F64, color: Color) {
  haze = pen.create_linear_gradient(0.0, depth - 220.0, 0.0, depth + 300.0)
  haze.add_color_stop(0.0, color.css(opacity: 0.55))
  haze.add_color_stop(1.0, color.css(opacity: 0.9))
  pen.begin_path()
  add_skyline(pen, camera, 3.0 * deepest, x => {
    along = x - camera.center.x * (1.0 - pace) + depth
    depth
      + 110.0 * (along / 290.0).sin()
      + 60.0 * (along / 113.0).sin().abs()
      + 14.0 * (along / 37.0).sin()
  })

  pen.fill_style = haze
  pen.fill()
}

// Schools of small fish work their way upstream, between the two ridges.
fn paint_fish(pen: Pen, camera: Camera, seconds: F64) {
  shift = 0.6 * camera.center.x - 26.0 * seconds
  behind = Camera { ..camera, center: camera.center - at(shift, 0.0) }
  pen.begin_path()
  each_column(behind, 900.0, 300.0, school => {
    middle = at(900.0 * F64(school) + shift, mix(160.0, 760.0, scatter(school, 3.0)))
    for fish in 17 * school..17 * (school + 1) {
      bob = 9.0 * (0.9 * seconds + F64(fish)).sin()
      place = heading(tau * scatter(fish, 4.0)) * scatter(fish, 5.0).sqrt()
      add_fish(pen, middle + at(150.0 * place.x + bob, 52.0 * place.y + 0.4 * bob))
    }
  })

  fill(pen, "rgb(4 20 46 / 0.3)")
}

fn add_fish(pen: Pen, nose: Vector) {
  pen.move_to(nose.x, nose.y)
  pen.quadratic_curve_to(nose.x + 8.0, nose.y - 8.0, nose.x + 24.0, nose.y + 4.0)
  pen.line_to(nose.x + 24.0, nose.y - 4.0)
  pen.quadratic_curve_to(nose.x + 8.0, nose.y + 8.0, nose.x, nose.y)
}

fn paint_rays(pen: Pen, camera: Camera, seconds: F64, daylight: F64) {
  color = rgb(150, 215, 255).toward(rgb(255, 228, 180), daylight)
  light = pen.create_linear_gradient(0.0, 0.0, 0.0, mix(1100.0, 1400.0, daylight))
  light.add_color_stop(0.0, color.css(opacity: mix(0.06, 0.2, daylight)))
  light.add_color_stop(1.0, color.css(opacity: 0.0))
  pen.fill_style = light
  each_column(camera, 210.0, 700.0, column => {
    x = 210.0 * (F64(column) + scatter(column, 1.0)) + 30.0 * (0.3 * seconds + F64(column)).sin()
    width = mix(12.0, 70.0, scatter(column, 2.0))
    pen.begin_path()
    pen.move_to(x - width, 0.0)
    pen.line_to(x + width, 0.0)
    pen.line_to(x + 2.4 * width - 480.0, 1400.0)
    pen.line_to(x - 2.4 * width - 480.0, 1400.0)
    pen.fill()
  })
}

fn paint_sky(pen: Pen, camera: Camera, seconds: F64, daylight: F64) {
  if camera.top_left().y > 40.0 { return }
  color = rgb(96, 160, 196).toward(rgb(255, 226, 186), daylight)
  for layer in 0..3 {
    shift = F64(layer)
    pen.begin_path()
    add_skyline(pen, camera, -3.0 * deepest, x => {
      swell = (x / (90.0 + 25.0 * shift) - seconds * (1.1 - 0.3 * shift) + 2.0 * shift).sin()
      10.0 - 18.0 * shift + 9.0 * swell
    })

    fill(pen, color.css(opacity: 0.25))
  }
}

// An eddy shows as turning spirals, which fade while it's slack.
pub fn paint_eddy(pen: Pen, eddy: Eddy, seconds: F64) {
  for (steps, width) in [(30, 16.0), (24, 6.0), (18, 1.5)] {
    pen.begin_path()
    for spiral in 0..5 {
      for step in 3..steps {
        outward = F64(step) / 30.0
        angle = tau * F64(spiral) / 5.0 + eddy.turn * (1.8 * seconds - 3.4 * outward)
        point = eddy.center + heading(angle) * (0.8 * eddy_radius * outward)
        if step == 3 { pen.move_to(point.x, point.y) } else { pen.line_to(point.x, point.y) }
      }
    }

    stroke(pen, rgb(150, 215, 255).css(opacity: 0.035 * eddy.vigor(seconds)), width)
  }
}
