// What's painted to guide the player: the side that is opening, how the grips are faring, the mark
// for letting go, and the way ahead.
import browser
import ../rules/grips { Grips, grip_strength }
import ../sea/advice
import ../sea/aim { Aim }
import ../sea/geometry { Vector, at, heading, ramp }
import ../sea/night { Night }
import ../sea/pose { Limb }
import ../sea/release
import ./camera { Camera }
import ./drawing { Color, Pen, add_circle, add_line, fill, glow, rgb, stroke }
import ./mantas { marking_color }

pub const easy_color = rgb(255, 244, 200)
pub const strained_color = rgb(255, 72, 84)
const mark_color = rgb(255, 228, 40)
const outline_color = "rgb(5 16 38 / 0.8)"

// A dotted arc round the open side, with a bead in the direction of the aim.
pub fn paint_aim(pen: Pen, center: Vector, aim: Aim) {
  if aim.width == 0.0 { return }
  radius = pose.reach + 6.0
  pen.begin_path()
  for step in -12..=12 {
    direction = aim.direction + aim.half_angle() * F64(step) / 12.0
    add_circle(pen, center + heading(direction) * radius, if step == 0 { 3.6 } else { 1.2 })
  }

  fill(pen, easy_color.css(opacity: 0.4 * ramp(0.0, 0.2, aim.width)))
}

// Open tips light up where they'd catch if they curled now.
pub fn paint_touches(pen: Pen, night: Night, limbs: [Limb]) {
  pen.begin_path()
  for tip in night.star.ready_tips(night.reef, night.seconds()) {
    add_circle(pen, limbs[tip].end, 3.0)
  }

  stroke(pen, easy_color.css(opacity: 0.22), 8.0)
  fill(pen, "white")
}

// Each grip is a knot that reddens as it's strained.
pub fn paint_grips(pen: Pen, grips: Grips, limbs: [Limb]) {
  for grip in grips.all {
    load = ramp(0.45, 1.15, F64(grip.strain) / F64(grip_strength))
    color = easy_color.toward(strained_color, load)
    knot = limbs[grip.tip].end
    glow(pen, knot, 18.0 + 12.0 * load, color, 0.6)
    pen.begin_path()
    add_circle(pen, knot, 4.5)
    stroke(pen, color.css(), 2.6)
  }
}

// The mark looks like a target, which stays big enough for a finger on a small screen.
// The knots show through it.
pub fn paint_mark(pen: Pen, camera: Camera, night: Night, center: Vector) {
  offset = release.mark(night) else return
  place = center + offset
  radius = max(20.0, 14.0 / camera.scale)
  pen.begin_path()
  add_circle(pen, place, radius)
  stroke(pen, outline_color, 0.36 * radius)
  stroke(pen, mark_color.css(), 0.18 * radius)
  pen.begin_path()
  add_circle(pen, place, 0.4 * radius)
  fill(pen, mark_color.css())

  pen.font = "600 {(0.9 * radius).round()}px system-ui, sans-serif"
  pen.text_align = :center
  pen.stroke_style = outline_color
  pen.stroke_text("Let go", place.x, place.y - 1.45 * radius)
  pen.fill_style = "white"
  pen.fill_text("Let go", place.x, place.y - 1.45 * radius)
}

// While the next fan or a nearby manta is out of sight, an arrow at the view's edge points to it.
pub fn paint_way_ahead(pen: Pen, camera: Camera, night: Night) {
  paint_arrow(pen, camera, night.reef.tall_fan(advice.next_stop(night)).heart(), rgb(240, 150, 235))
  if advice.manta_ahead(night) is some(number) {
    paint_arrow(pen, camera, night.reef.mantas[number].position(night.seconds()), marking_color)
  }
}

fn paint_arrow(pen: Pen, camera: Camera, target: Vector, color: Color) {
  gap = target - camera.center
  room = (camera.size / 2.0 - at(26.0, 90.0)) / camera.scale
  overshoot = max(gap.x.abs() / max(room.x, 1.0), gap.y.abs() / max(room.y, 1.0))
  if overshoot <= 1.2 { return }
  point = camera.center + gap / overshoot
  forward = gap.unit() * (11.0 / camera.scale)
  pen.begin_path()
  for side in [-1.0, 1.0] {
    add_line(pen, point, point - forward + forward.turned_clockwise() * side)
  }

  stroke(pen, color.css(opacity: ramp(1.2, 1.5, overshoot)), 3.5 / camera.scale)
}
