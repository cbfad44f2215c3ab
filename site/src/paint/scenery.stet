// The reef: its stacks of rock, its sea fans and its seabed.
import browser
import ../sea/fan { Fan, fan_forks }
import ../sea/geometry { Vector, at, mix, scatter }
import ../sea/reef { Reef, deepest }
import ../sea/tide
import ./camera { Camera }
import ./drawing {
  Pen, add_circle, add_line, add_skyline, each_column, fill, glow, line_to, rgb, stroke,
}

const ledge_height = 34.0

// The star passes in front of these.
pub fn paint_fans(pen: Pen, camera: Camera, reef: Reef, seconds: F64, daylight: F64) {
  for index, sea_fan in reef.fans {
    if not camera.spans(sea_fan.root.x, 400.0) { continue }
    glow(pen, sea_fan.heart(), 0.9 * sea_fan.height, rgb(170, 90, 220), 0.16)
    paint_fan(pen, sea_fan, seconds)
    if sea_fan.root.y < reef.floor(sea_fan.root.x) { paint_stack(pen, sea_fan, index, daylight) }
  }
}

fn paint_fan(pen: Pen, sea_fan: Fan, seconds: F64) {
  pen.save()
  pen.transform(1.0, 0.0, -sea_fan.lean(seconds), 1.0, sea_fan.root.x, sea_fan.root.y)
  paint_mesh(pen, sea_fan)
  for depth in 0..=fan_forks {
    pen.begin_path()
    for twig in sea_fan.twigs {
      if twig.depth != depth { continue }

      // A twig leaves its fork sideways, and ends up pointing away from the root.
      bow = twig.to * mix(twig.from.length() / twig.to.length(), 1.0, 0.3)
      pen.move_to(twig.from.x, twig.from.y)
      pen.quadratic_curve_to(bow.x, bow.y, twig.to.x, twig.to.y)
    }

    lightness = 30.0 + 4.2 * F64(depth)
    stroke(pen, "hsl({sea_fan.hue} 52% {lightness}%)", 11.0 * 0.74.powi(depth))
  }

  pen.begin_path()
  for twig in sea_fan.twigs {
    if twig.depth == fan_forks { add_circle(pen, twig.to, 1.7) }
  }

  fill(pen, "hsl({sea_fan.hue} 85% 80%)")
  pen.restore()
}

// Fine threads join each twig to its neighbor, which makes the fan a net.
fn paint_mesh(pen: Pen, sea_fan: Fan) {
  var neighbors: List<Vector?> = List.filled(fan_forks + 1, none)
  pen.begin_path()
  for twig in sea_fan.twigs {
    if twig.depth >= 3 and neighbors[twig.depth] is some(neighbor) {
      add_line(pen, neighbor, twig.from.toward(twig.to, 0.45))
    }

    neighbors[twig.depth] = twig.from.toward(twig.to, 0.8)
  }

  stroke(pen, "hsl({sea_fan.hue} 60% 60% / 0.4)", 0.9)
}

// A crag of rock, from the fan's root down to the seabed, which is lit from downstream.
fn paint_stack(pen: Pen, sea_fan: Fan, index: Int, daylight: F64) {
  top = sea_fan.root - at(0.0, 4.0)
  ledges = ((deepest - top.y) / ledge_height).to_int_clamped(1, 40) + 2
  stone = pen.create_linear_gradient(top.x - 110.0, 0.0, top.x + 130.0, 0.0)
  stone.add_color_stop(0.0, rgb(8, 20, 44).toward(rgb(38, 64, 98), daylight).css())
  stone.add_color_stop(1.0, rgb(30, 58, 92).toward(rgb(104, 118, 140), daylight).css())
  pen.begin_path()
  for ledge in reverse 0..ledges { line_to(pen, top + crag_edge(index, ledge, -1.0)) }
  for ledge in 0..ledges { line_to(pen, top + crag_edge(index, ledge, 1.0)) }
  pen.fill_style = stone
  pen.fill()
  stroke(pen, rgb(44, 82, 118).toward(rgb(128, 140, 156), daylight).css(opacity: 0.55), 2.0)

  pen.begin_path()
  for spot in 0..3 * ledges {
    edge = crag_edge(index, spot / 3, 1.0)
    across = 1.3 * (scatter(spot + index, 8.0) - 0.5) * edge.x
    center = top + at(across, edge.y + 12.0 + 30.0 * scatter(spot + index, 9.0))
    add_circle(pen, center, mix(1.0, 3.6, scatter(spot, 10.0)))
  }

  fill(pen, "hsl({sea_fan.hue} 45% 60% / 0.22)")
}

// A corner of a crag, measured from its top. `side` is -1 for upstream and 1 for downstream.
fn crag_edge(crag: Int, ledge: Int, side: F64) -> Vector {
  drop = ledge_height * F64(ledge)
  roughness = min(drop, 30.0) * scatter(41 * crag + ledge, side)
  bulge = 14.0 * (drop / 75.0 + side * F64(crag)).sin() * min(drop / 60.0, 1.0)
  at(side * (16.0 + 3.2 * drop.sqrt() + 0.05 * drop + roughness + bulge), drop + 0.4 * roughness)
}

// The star passes behind this, so that its arms seem to rest on the sand.
pub fn paint_seabed(pen: Pen, camera: Camera, reef: Reef, seconds: F64, daylight: F64) {
  if camera.bottom_right().y < 1000.0 { return }
  paint_weeds(pen, camera, reef, seconds, daylight)
  sand = pen.create_linear_gradient(0.0, 1120.0, 0.0, deepest + 60.0)
  sand.add_color_stop(0.0, rgb(20, 42, 70).toward(rgb(92, 106, 124), daylight).css())
  sand.add_color_stop(1.0, rgb(4, 11, 26).toward(rgb(34, 56, 84), daylight).css())
  pen.begin_path()
  add_skyline(pen, camera, 3.0 * deepest, x => reef.floor(x))
  pen.fill_style = sand
  pen.fill()
  stroke(pen, rgb(48, 90, 124).toward(rgb(170, 168, 168), daylight).css(), 2.5)
  paint_pebbles(pen, camera, reef)
}

fn paint_pebbles(pen: Pen, camera: Camera, reef: Reef) {
  pen.begin_path()
  each_column(camera, 11.0, 20.0, column => {
    x = 11.0 * F64(column)
    depth = 12.0 + 150.0 * scatter(column, 11.0) * scatter(column, 12.0)
    add_circle(pen, at(x, reef.floor(x) + depth), mix(0.8, 3.2, scatter(column, 13.0)))
  })

  fill(pen, "rgb(150 190 220 / 0.12)")
}

fn paint_weeds(pen: Pen, camera: Camera, reef: Reef, seconds: F64, daylight: F64) {
  pen.begin_path()
  each_column(camera, 13.0, 100.0, column => {
    x = 13.0 * (F64(column) + scatter(column, 6.0))
    height = 110.0 * scatter(column, 7.0) * ((x / 120.0).sin() + (x / 310.0).sin()) / 2.0
    if height < 10.0 { return }
    lean = 0.3 * tide.strength(seconds) + 0.2 * (1.7 * seconds - x / 70.0).sin()
    root = reef.floor(x) + 4.0
    pen.move_to(x, root)
    pen.quadratic_curve_to(x, root - 0.6 * height, x + lean * height, root - height)
  })

  stroke(pen, rgb(22, 84, 96).toward(rgb(52, 124, 116), daylight).css(), 3.0)
}
