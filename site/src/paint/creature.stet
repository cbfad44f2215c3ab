// The basket star itself.
import browser
import math { tau }
import ../rules/arms { Arms }
import ../rules/branches { arm_count, first_tip, is_left, ring, ring_count }
import ../sea/geometry { Vector, heading, mix, scatter }
import ../sea/pose { Limb, Stance, disc_radius }
import ./drawing { Pen, add_circle, add_line, fill, glow, rgb, stroke }

// The arms thin and pale from trunk to tip.
const widths = [8.0, 5.6, 3.9, 2.7, 1.8]
const trunk_color = rgb(240, 122, 74)
pub const tip_color = rgb(255, 226, 186)

pub fn paint(pen: Pen, arms: Arms, limbs: [Limb], stance: Stance) {
  glow(pen, stance.position, 170.0, rgb(255, 150, 100), 0.17)
  paint_tendrils(pen, arms, limbs, stance.seconds)
  paint_limbs(pen, limbs)
  paint_disc(pen, stance)
}

pub fn paint_limbs(pen: Pen, limbs: [Limb]) {
  for level in reverse 0..ring_count {
    pen.begin_path()
    for branch, limb in limbs {
      if ring(branch) == level { add_limb(pen, limb) }
    }

    // A dark edge keeps the branches apart where they cross.
    stroke(pen, "rgb(70 22 30 / 0.55)", widths[level] + 1.6)
    stroke(pen, trunk_color.toward(tip_color, F64(level) / F64(ring_count)).css(), widths[level])
  }
}

pub fn add_limb(pen: Pen, limb: Limb) {
  (a, b) = (limb.leaving, limb.arriving)
  pen.move_to(limb.start.x, limb.start.y)
  pen.bezier_curve_to(a.x, a.y, b.x, b.y, limb.end.x, limb.end.y)
}

// Each tip ends in a curl, which winds up as the tip does.
fn paint_tendrils(pen: Pen, arms: Arms, limbs: [Limb], seconds: F64) {
  pen.begin_path()
  for tip in first_tip..limbs.size {
    flutter = 0.06 * (2.6 * seconds + F64(tip)).sin()
    tightness = mix(0.5, 0.13 + 0.14 * scatter(tip, 1.0) + flutter, arms.spread(tip))
    turn = if is_left(tip) { -tightness } else { tightness }
    add_curl(pen, limbs[tip].end, limbs[tip].end_angle, turn)
  }

  stroke(pen, tip_color.css(opacity: 0.9), 1.1)
}

pub fn add_curl(pen: Pen, start: Vector, start_angle: F64, turn: F64) {
  var point = start, angle = start_angle
  pen.move_to(point.x, point.y)
  for step in 1..=7 {
    angle += turn * F64(step)
    point += heading(angle) * (4.2 - 0.35 * F64(step))
    pen.line_to(point.x, point.y)
  }
}

// The disc has five lobes, each with a pair of pale ribs.
pub fn paint_disc(pen: Pen, stance: Stance) {
  center = stance.position
  angles = List.filled_by(arm_count, arm => stance.angle + tau * (F64(arm) + 0.5) / F64(arm_count))
  pen.begin_path()
  add_circle(pen, center, 0.85 * disc_radius)
  for angle in angles { add_circle(pen, center + heading(angle) * 9.0, 7.5) }
  fill(pen, rgb(214, 92, 58).css())

  pen.begin_path()
  for angle in angles {
    for side in [-0.27, 0.27] {
      add_line(pen, center + heading(angle + side) * 5.0, center + heading(angle + side) * 13.5)
    }
  }

  stroke(pen, rgb(255, 196, 146).css(), 1.9)
}
