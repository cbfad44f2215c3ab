// Where the camera looks in a night. It follows the star, and keeps it out from behind the labels
// at the window's foot.
import ../sea/clinging
import ../sea/geometry { Vector, at, mix }
import ../sea/night { Night }
import ../sea/pose { reach }
import ../sea/reef { deepest }
import ./camera { Camera }

// The camera looks this share of the window's width downstream of the star. That shows a player
// what's coming. Behind the title it looks upstream, which moves the star clear of the words.
pub table Shot | lead: F64 {
  playing      | 0.12
  above_title  | -0.1
  beside_title | -0.22
}

// The view usually stays between these depths, which take in a little of the sky and of the sand.
const usual_top = -90.0
const usual_bottom = deepest + 40.0

// The camera closes on the star at this rate for each second.
const camera_rate = 5.0

// A branch that curls beside a grip hangs no further below it than this.
const curl_size = 45.0

// The camera tries to leave this much more room, so that it seldom has to move sharply.
const slack = 35.0

// `clear_to` is the depth down to which the sea has to show above the labels.
pub type Framing { focus: Vector = Vector {}, clear_to: F64 = 0.0 }

pub fn Framing.new() -> Framing { Framing {} }

// A phone shows about as much of the sea as a large screen does.
fn scale_for(size: Vector) -> F64 {
  max((size.x * size.y).sqrt() / 1080.0, size.y / (usual_bottom - usual_top))
}

// Where the camera would like to look, in a frame that's `ahead` seconds after the night's last
// tick.
fn Shot.focus(self, night: Night, ahead: F64, size: Vector) -> Vector {
  night.star.position + night.star.velocity * ahead + at(@lead * size.x, 0.0) / scale_for(size)
}

pub fn cut_to(shot: Shot, night: Night, ahead: F64, size: Vector) -> Framing {
  Framing { focus: shot.focus(night, ahead, size), clear_to: lowest_point(night) + slack }
}

// The camera may lag behind the star, but never so far that the star sinks behind the labels.
pub fn Framing.follow(edit self, shot: Shot, night: Night, ahead: F64, size: Vector, seconds: F64) {
  lag = (-camera_rate * seconds).exp()
  lowest = lowest_point(night)
  @focus = shot.focus(night, ahead, size).toward(@focus, lag)
  @clear_to = max(mix(lowest + slack, @clear_to, lag), lowest)
}

// The star's reach takes in the mark for letting go, but a grip can stretch an arm beyond it.
fn lowest_point(night: Night) -> F64 {
  var lowest = night.star.position.y + reach
  for grip in night.star.clinging.grips.all {
    lowest = max(lowest, clinging.anchor(grip, night.reef, night.seconds()).y + curl_size)
  }

  lowest
}

// The camera starts at the focus, and is then moved three times. Each move outranks those before
// it. The labels begin `labels_top` pixels down the canvas.
pub fn Framing.camera(self, star: Vector, size: Vector, labels_top: F64) -> Camera {
  var lens = Camera { center: @focus, size, scale: scale_for(size) }
  keep_to_usual_depths(edit lens)
  keep_mark_in_window(edit lens, star)
  keep_star_above_labels(edit lens, star, @clear_to, labels_top)
  lens
}

fn keep_to_usual_depths(edit lens: Camera) {
  half = lens.half_view()
  lens.center.y = min(max(lens.center.y, usual_top + half.y), usual_bottom - half.y)
}

// The mark mustn't go off the side of a narrow window, or off the top. Near the surface, that shows
// more of the sky.
fn keep_mark_in_window(edit lens: Camera, star: Vector) {
  half = lens.half_view()
  leeway = max(half.x - reach, 0.0)
  lens.center.x = lens.center.x.clamp(star.x - leeway, star.x + leeway)
  lens.center.y = min(lens.center.y, star.y - reach + half.y)
}

// Near the seabed, this shows more of the sand.
fn keep_star_above_labels(edit lens: Camera, star: Vector, clear_to: F64, labels_top: F64) {
  half = lens.half_view()
  room = max(labels_top / lens.scale, half.y)

  // In a very low window, making room below the star mustn't push it out of the top.
  lowest_shown = min(clear_to, star.y + 0.6 * room)
  lens.center.y = max(lens.center.y, lowest_shown - room + half.y)
}
