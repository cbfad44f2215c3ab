// The water, the light that falls through it, and the ridges in the distance. Everywhere here,
// `daylight` runs from 0 at night to 1 at dawn.
import browser
import ../sea/geometry { at, mix, scatter }
import ../sea/reef { deepest }
import ./camera { Camera }
import ./drawing { Color, Pen, add_skyline, each_column, fill, fill_view, look_through, rgb }

pub fn paint(pen: Pen, camera: Camera, seconds: F64, daylight: F64) {
  look_through(pen, camera)
  paint_depths(pen, camera, daylight)
  paint_ridge(pen, camera, 0.25, 800.0, rgb(10, 40, 72).toward(rgb(96, 122, 156), daylight))
  paint_rays(pen, camera, seconds, daylight)
  paint_ridge(pen, camera, 0.5, 1010.0, rgb(7, 27, 54).toward(rgb(42, 92, 126), daylight))
  paint_sky(pen, camera, seconds, daylight)
}

fn paint_depths(pen: Pen, camera: Camera, daylight: F64) {
  water = pen.create_linear_gradient(0.0, 0.0, 0.0, deepest)
  water.add_color_stop(0.0, rgb(24, 84, 120).toward(rgb(244, 184, 150), daylight).css())
  water.add_color_stop(0.35, rgb(13, 52, 90).toward(rgb(168, 160, 168), daylight).css())
  water.add_color_stop(1.0, rgb(8, 24, 54).toward(rgb(62, 112, 146), daylight).css())
  pen.fill_style = water
  fill_view(pen, camera)
}

// A ridge slides past at `pace` times the speed of the reef, which makes it look far away.
fn paint_ridge(pen: Pen, camera: Camera, pace: F64, depth: F64, color: Color) {
  haze = pen.create_linear_gradient(0.0, depth - 220.0, 0.0, depth + 300.0)
  haze.add_color_stop(0.0, color.css(opacity: 0.55))
  haze.add_color_stop(1.0, color.css(opacity: 0.9))
  pen.begin_path()
  add_skyline(pen, camera, 3.0 * deepest, x => {
    along = x - camera.center.x * (1.0 - pace) + depth
    depth
      + 110.0 * (along / 290.0).sin()
      + 60.0 * (along / 113.0).sin().abs()
      + 14.0 * (along / 37.0).sin()
  })

  pen.fill_style = haze
  pen.fill()
}

fn paint_rays(pen: Pen, camera: Camera, seconds: F64, daylight: F64) {
  color = rgb(150, 215, 255).toward(rgb(255, 228, 180), daylight)
  light = pen.create_linear_gradient(0.0, 0.0, 0.0, mix(1100.0, 1400.0, daylight))
  light.add_color_stop(0.0, color.css(opacity: mix(0.06, 0.2, daylight)))
  light.add_color_stop(1.0, color.css(opacity: 0.0))
  pen.fill_style = light
  each_column(camera, 210.0, 700.0, column => {
    x = 210.0 * (F64(column) + scatter(column, 1.0)) + 30.0 * (0.3 * seconds + F64(column)).sin()
    width = mix(12.0, 70.0, scatter(column, 2.0))
    pen.begin_path()
    pen.move_to(x - width, 0.0)
    pen.line_to(x + width, 0.0)
    pen.line_to(x + 2.4 * width - 480.0, 1400.0)
    pen.line_to(x - 2.4 * width - 480.0, 1400.0)
    pen.fill()
  })
}

fn paint_sky(pen: Pen, camera: Camera, seconds: F64, daylight: F64) {
  if camera.top_left().y > 40.0 { return }
  color = rgb(96, 160, 196).toward(rgb(255, 226, 186), daylight)
  for layer in 0..3 {
    shift = F64(layer)
    pen.begin_path()
    add_skyline(pen, camera, -3.0 * deepest, x => {
      swell = (x / (90.0 + 25.0 * shift) - seconds * (1.1 - 0.3 * shift) + 2.0 * shift).sin()
      10.0 - 18.0 * shift + 9.0 * swell
    })

    fill(pen, color.css(opacity: 0.25))
  }
}
