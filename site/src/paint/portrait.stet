// The star laid out flat at dawn, with a pearl on each branch that shows what it caught.
import browser
import ../rules/branches {
  Branch, arm_count, branch_count, first_tip, is_left, name_of, parent, ring,
}
import ../sea/aim { bearing }
import ../sea/geometry { Vector, at, heading, mix }
import ../sea/pose { Limb, Stance }
import ./camera { Camera }
import ./creature
import ./drawing { Pen, add_circle, fill, glow, look_through, rgb, stroke }
import ./morsels { morsel_color }

// The portrait is laid out in a square of this size, with the disc in the middle.
pub const side = 520.0
pub const lens = Camera { center: Vector {}, size: at(side, side), scale: 1.0 }

// How far from the middle each ring of branches ends. Every other tip is a little longer, to leave
// room for their pearls.
const ring_ends = [52.0, 98.0, 142.0, 184.0, 220.0]
const stagger = 16.0

// The radius of the pearl for a catch of twelve or more.
const largest_pearl = 10.5

// This turn puts the first arm at the top.
const turn = -2.199

fn end_of(branch: Branch) -> Vector {
  extra = if branch >= first_tip and is_left(branch) { stagger } else { 0.0 }
  heading(turn + bearing(branch)) * (ring_ends[ring(branch)] + extra)
}

fn limb_of(branch: Branch) -> Limb {
  start = parent(branch).map(inner => end_of(inner)) else Vector {}
  end = end_of(branch)
  arriving = end - end.unit() * 24.0
  Limb { start, leaving: start.toward(arriving, 0.5), arriving, end, end_angle: end.angle() }
}

pub fn pearl_of(branch: Branch) -> Vector { limb_of(branch).point(0.78) }

// The branch whose pearl is nearest to a point, unless they're all far from it.
pub fn branch_near(point: Vector) -> Branch? {
  var nearest: Branch? = none, distance = 30.0
  for branch in 0..branch_count {
    if point.is_within(distance, pearl_of(branch)) {
      nearest = branch
      distance = (pearl_of(branch) - point).length()
    }
  }

  nearest
}

pub fn paint(pen: Pen, catches: [Int], chosen: Branch?) {
  require catches.size == branch_count

  // Each branch that caught anything has its own catch written on its own pearl.
  claim every branch: Branch {
    catches[branch] == 0 or write_catch(_, branch, catches[branch]) called
  }

  claim before write_catch(_, branch, caught) { caught == catches[branch] }

  look_through(pen, lens)
  pen.clear_rect(-side, -side, 2.0 * side, 2.0 * side)
  glow(pen, Vector {}, side / 2.0, rgb(255, 170, 120), 0.24)

  limbs = List.filled_by(branch_count, branch => limb_of(branch))
  creature.paint_limbs(pen, limbs)
  paint_curls(pen, limbs)
  paint_way_in(pen, limbs, chosen)
  creature.paint_disc(pen, Stance { position: Vector {}, angle: turn })

  pen.text_align = :center
  pen.text_baseline = :middle
  for branch, caught in catches {
    invariant every done in 0..branch {
      catches[done] == 0 or write_catch(_, done, catches[done]) called
    }

    paint_pearl(pen, branch, caught, chosen == branch)
  }

  paint_letters(pen)
}

fn paint_curls(pen: Pen, limbs: [Limb]) {
  pen.begin_path()
  for tip in first_tip..branch_count {
    creature.add_curl(pen, limbs[tip].end, limbs[tip].end_angle, 0.24)
  }

  stroke(pen, creature.tip_color.css(opacity: 0.8), 1.1)
}

// Lights the forks that the chosen branch's food went through.
fn paint_way_in(pen: Pen, limbs: [Limb], chosen: Branch?) {
  pen.begin_path()
  var line = chosen
  while line is some(branch) {
    creature.add_limb(pen, limbs[branch])
    line = parent(branch)
  }

  stroke(pen, morsel_color.css(opacity: 0.3), 13.0)
  stroke(pen, morsel_color.css(), 3.5)
}

fn paint_pearl(pen: Pen, branch: Branch, caught: Int, is_chosen: Bool) {
  claim caught == 0 or write_catch(_, branch, caught) called

  if caught == 0 { return }
  center = pearl_of(branch)
  richness = min(F64(caught) / 12.0, 1.0).sqrt()
  pen.begin_path()
  add_circle(pen, center, mix(4.6, largest_pearl, richness))
  stroke(pen, if is_chosen { "white" } else { "#10294a" }, 3.0)
  fill(pen, rgb(70, 176, 168).toward(morsel_color, richness).css())
  pen.fill_style = "#04202a"
  pen.font = "700 {mix(8.5, 12.0, richness).round()}px system-ui, sans-serif"
  write_catch(pen, branch, caught)
}

fn write_catch(pen: Pen, branch: Branch, caught: Int) {
  claim write.calls.size == 1
  claim before write(_, text, point) { text == "{caught}" and identical(point, pearl_of(branch)) }

  write(pen, "{caught}", pearl_of(branch))
}

// Digits look centered when they're a little low.
fn write(pen: Pen, text: Str, point: Vector) { pen.fill_text(text, point.x, point.y + 0.6) }

// Each arm's letter goes in the crook of its first fork.
fn paint_letters(pen: Pen) {
  pen.font = "italic 17px Georgia, serif"
  pen.fill_style = creature.tip_color.css()
  for trunk in 0..arm_count {
    place = end_of(trunk) * 1.5
    pen.fill_text(name_of(trunk), place.x, place.y)
  }
}

test "every branch can be picked by its pearl, and open water picks none" {
  for branch in 0..branch_count { expect branch_near(pearl_of(branch)) == branch }
  expect branch_near(at(255.0, 255.0)) is none
}

test "however large the catches, no pearl covers another" {
  for branch in 0..branch_count {
    for other in 0..branch {
      expect not pearl_of(other).is_within(2.0 * largest_pearl, pearl_of(branch))
    }
  }
}
