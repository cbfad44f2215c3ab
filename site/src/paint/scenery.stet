// The reef: its stacks of rock, its sea fans and its seabed.
import browser
import ../sea/fan { Fan, fan_forks }
import ../sea/geometry { at, mix, scatter }
import ../sea/reef { Reef, deepest }
import ../sea/tide
import ./camera { Camera }
import ./drawing { Pen, add_circle, add_skyline, each_column, fill, glow, rgb, stroke }

// The star passes in front of these.
pub fn paint_fans(pen: Pen, camera: Camera, reef: Reef, seconds: F64, daylight: F64) {
  for index, sea_fan in reef.fans {
    if not camera.spans(sea_fan.root.x, 400.0) { continue }
    glow(pen, sea_fan.heart(), 0.9 * sea_fan.height, rgb(170, 90, 220), 0.16)
    paint_fan(pen, sea_fan, seconds)
    if sea_fan.root.y < reef.floor(sea_fan.root.x) { paint_stack(pen, sea_fan, index, daylight) }
  }
}

fn paint_fan(pen: Pen, sea_fan: Fan, seconds: F64) {
  pen.save()
  pen.transform(1.0, 0.0, -sea_fan.lean(seconds), 1.0, sea_fan.root.x, sea_fan.root.y)
  for depth in 0..=fan_forks {
    pen.begin_path()
    for twig in sea_fan.twigs {
      if twig.depth != depth { continue }

      // A twig leaves its fork sideways, and ends up pointing away from the root.
      bow = twig.to * mix(twig.from.length() / twig.to.length(), 1.0, 0.3)
      pen.move_to(twig.from.x, twig.from.y)
      pen.quadratic_curve_to(bow.x, bow.y, twig.to.x, twig.to.y)
    }

    lightness = 30.0 + 4.2 * F64(depth)
    stroke(pen, "hsl({sea_fan.hue} 52% {lightness}%)", 11.0 * 0.74.powi(depth))
  }

  pen.begin_path()
  for twig in sea_fan.twigs {
    if twig.depth == fan_forks { add_circle(pen, twig.to, 1.7) }
  }

  fill(pen, "hsl({sea_fan.hue} 85% 80%)")
  pen.restore()
}

// A pile of boulders, from the fan's root down to the seabed.
fn paint_stack(pen: Pen, sea_fan: Fan, index: Int, daylight: F64) {
  stone = rgb(13, 30, 58).toward(rgb(44, 72, 104), daylight)
  rim = rgb(34, 68, 104).toward(rgb(128, 140, 156), daylight)
  boulders = ((deepest - sea_fan.root.y) / 52.0).to_int_clamped(1, 30)
  for level in reverse 0..boulders {
    drop = 52.0 * F64(level)
    width = 44.0 + 0.13 * drop + 30.0 * scatter(31 * index + level, 3.0)
    shift = min(drop, 52.0) * (scatter(31 * index + level, 4.0) - 0.5)
    tilt = 0.5 * (scatter(31 * index + level, 5.0) - 0.5)
    center = sea_fan.root + at(shift, drop + 34.0)
    for (lift, color) in [(3.0, rim), (0.0, stone)] {
      pen.begin_path()
      pen.ellipse(center.x + lift, center.y - lift, width, 40.0, tilt, 0.0, 7.0)
      fill(pen, color.css())
    }
  }
}

// The star passes behind this, so that its arms seem to rest on the sand.
pub fn paint_seabed(pen: Pen, camera: Camera, reef: Reef, seconds: F64, daylight: F64) {
  if camera.bottom_right().y < 1000.0 { return }
  paint_weeds(pen, camera, reef, seconds, daylight)
  sand = pen.create_linear_gradient(0.0, 1120.0, 0.0, deepest + 60.0)
  sand.add_color_stop(0.0, rgb(20, 42, 70).toward(rgb(92, 106, 124), daylight).css())
  sand.add_color_stop(1.0, rgb(4, 11, 26).toward(rgb(34, 56, 84), daylight).css())
  pen.begin_path()
  add_skyline(pen, camera, 2.0 * deepest, x => reef.floor(x))
  pen.fill_style = sand
  pen.fill()
  stroke(pen, rgb(48, 90, 124).toward(rgb(170, 168, 168), daylight).css(), 2.5)
}

fn paint_weeds(pen: Pen, camera: Camera, reef: Reef, seconds: F64, daylight: F64) {
  pen.begin_path()
  each_column(camera, 13.0, 100.0, column => {
    x = 13.0 * (F64(column) + scatter(column, 6.0))
    height = 110.0 * scatter(column, 7.0) * ((x / 120.0).sin() + (x / 310.0).sin()) / 2.0
    if height < 10.0 { return }
    lean = 0.3 * tide.strength(seconds) + 0.2 * (1.7 * seconds - x / 70.0).sin()
    root = reef.floor(x) + 4.0
    pen.move_to(x, root)
    pen.quadratic_curve_to(x, root - 0.6 * height, x + lean * height, root - height)
  })

  stroke(pen, rgb(22, 84, 96).toward(rgb(52, 124, 116), daylight).css(), 3.0)
}
