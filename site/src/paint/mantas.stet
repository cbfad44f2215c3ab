// The manta rays, which are seen from above their backs.
import browser
import ../rules/rides { MantaNumber }
import ../sea/clinging { Clinging }
import ../sea/geometry { Vector, at, mix, scatter }
import ../sea/manta { Posture, half_span, leading_edge, tail_end, trailing_edge }
import ./drawing { Pen, add_circle, fill, glow, line_to, rgb, stroke }

pub const marking_color = rgb(96, 214, 255)
const dark_marking_color = rgb(34, 50, 84)
const back_color = rgb(20, 28, 70)
const wingtip_color = rgb(66, 92, 176)

const sides = [-1.0, 1.0]

// How brightly a manta's markings glow, from 0 to 1. They pulse when it's about to shrug.
pub fn light_of(number: MantaNumber, held: Clinging, seconds: F64) -> F64 {
  if held.rides.is_tired(number) { return 0.0 }
  is_warning = held.rides.is_tiring(number) and held.grips.is_on(number)
  if is_warning { 0.6 + 0.4 * (12.0 * seconds).sin() } else { 1.0 }
}

pub fn paint(pen: Pen, posture: Posture, light: F64) {
  glow(pen, posture.position, 240.0, marking_color, 0.2 * light)
  paint_tail_and_horns(pen, posture, light)
  paint_wings(pen, posture, light)
  paint_back(pen, posture, light)
  paint_spots(pen, posture, light)
}

// A point of a wing. `back` runs from 0 at its leading edge to 1 at its trailing edge.
fn on_wing(side: F64, outward: F64, back: F64) -> Vector {
  at(mix(leading_edge(outward), trailing_edge(outward), back), side * outward * half_span)
}

// Adds a curve on the manta to the path. `point_at` is given shares of its length, from 0 to 1.
fn add_curve(pen: Pen, posture: Posture, point_at: fn(F64) -> Vector) {
  for step in 0..=14 { line_to(pen, posture.place(point_at(F64(step) / 14.0))) }
}

fn edge_color(light: F64) -> Text {
  wingtip_color.toward(marking_color, 0.75 * light).css(opacity: 0.9)
}

// The horns are the two fins that funnel food into its mouth.
fn paint_tail_and_horns(pen: Pen, posture: Posture, light: F64) {
  pen.begin_path()
  add_curve(pen, posture, share => at(mix(-60.0, tail_end, share), 4.0 * (1.0 - share)))
  add_curve(pen, posture, share => at(mix(tail_end, -60.0, share), -4.0 * share))
  fill(pen, back_color.css())
  stroke(pen, edge_color(light), 1.0)

  for side in sides {
    curl = 9.0 + 3.0 * posture.beat.sin()
    pen.begin_path()
    add_curve(
      pen,
      posture,
      it => at(60.0 + 44.0 * it, side * (30.0 + (14.0 - 3.0 * curl * it) * it)),
    )
    add_curve(
      pen,
      posture,
      it => at(104.0 - 44.0 * it, side * mix(44.0 - 3.0 * curl, 15.0, it * it)),
    )
    fill(pen, back_color.toward(wingtip_color, 0.5).css())
    stroke(pen, edge_color(light), 1.4)
  }
}

fn paint_wings(pen: Pen, posture: Posture, light: F64) {
  (left, right) = (posture.place(at(0.0, -half_span)), posture.place(at(0.0, half_span)))
  skin = pen.create_linear_gradient(left.x, left.y, right.x, right.y)

  // The wings catch the moonlight as they rise.
  sheen = back_color.toward(wingtip_color, 0.8 + 0.2 * (posture.beat - 1.5).sin())
  for (share, color) in [(0.0, sheen), (0.38, back_color), (0.62, back_color), (1.0, sheen)] {
    skin.add_color_stop(share, color.css())
  }

  pen.begin_path()
  add_curve(pen, posture, share => on_wing(1.0, share, 0.0))
  add_curve(pen, posture, share => on_wing(1.0, 1.0 - share, 1.0))
  add_curve(pen, posture, share => on_wing(-1.0, share, 1.0))
  add_curve(pen, posture, share => on_wing(-1.0, 1.0 - share, 0.0))
  pen.fill_style = skin
  pen.fill()
  stroke(pen, marking_color.css(opacity: 0.14 * light), 8.0)
  stroke(pen, edge_color(light), 1.6)

  for side in sides {
    for rib in 1..=6 {
      pen.begin_path()
      add_curve(pen, posture, share => on_wing(side, mix(0.2, 0.97, share), F64(rib) / 7.0))
      stroke(pen, wingtip_color.css(opacity: 0.3), 1.0)
    }
  }
}

// The ridge of its back, its eyes, and a bright patch on each shoulder.
fn paint_back(pen: Pen, posture: Posture, light: F64) {
  pen.begin_path()
  for side in sides {
    add_curve(pen, posture, share => {
      forward = if side < 0.0 { share } else { 1.0 - share }
      at(mix(-84.0, 68.0, forward), side * 62.0 * forward * (1.0 - forward).sqrt())
    })
  }

  fill(pen, wingtip_color.css(opacity: 0.3))

  color = dark_marking_color.toward(marking_color, light)
  for side in sides {
    pen.begin_path()
    add_curve(pen, posture, share => on_wing(side, mix(0.1, 0.72, share), mix(0.1, 0.2, share)))
    add_curve(pen, posture, it => on_wing(side, mix(0.72, 0.17, it), 0.2 + 0.2 * it.powi(4)))
    pen.close_path()
    stroke(pen, marking_color.css(opacity: 0.2 * light), 8.0)
    fill(pen, color.toward(rgb(255, 255, 255), 0.45 * light).css(opacity: 0.9))

    pen.begin_path()
    add_circle(pen, posture.place(at(63.0, side * 31.0)), 3.2)
    fill(pen, "rgb(4 8 24)")
    stroke(pen, edge_color(light), 1.2)
  }
}

// Rows of spots, along which a shimmer runs with each beat.
fn paint_spots(pen: Pen, posture: Posture, light: F64) {
  var spots = List<(Vector, F64)>()
  for step in 0..9 {
    share = F64(step) / 9.0
    size = mix(2.6, 1.2, share) * (1.0 + 0.3 * (2.0 * posture.beat - 5.0 * share).sin())
    spots.push((at(mix(34.0, -80.0, share), 0.0), size))
    for side in sides {
      spots.push((on_wing(side, mix(0.2, 0.98, share), 0.82), size))
      spots.push(
        (on_wing(side, mix(0.26, 0.9, share), 0.48 + 0.16 * scatter(step, side)), 0.6 * size)
      )
    }
  }

  for (scale, opacity) in [(3.0, 0.16 * light), (1.0, 1.0)] {
    pen.begin_path()
    for (point, size) in spots { add_circle(pen, posture.place(point), scale * size) }
    fill(pen, dark_marking_color.toward(marking_color, light).css(opacity: opacity))
  }
}
