// How the camera follows the star, and keeps it out from behind the labels at the window's foot.
import ../sea/clinging
import ../sea/geometry { Vector, at, mix }
import ../sea/night { Night }
import ../sea/pose { reach }
import ./camera { Camera }

// The camera closes on the star at this rate for each second.
const camera_rate = 5.0

// A branch that curls beside a grip hangs no further below it than this.
const curl_size = 45.0

// The camera tries to leave this much more room, so that it seldom has to move sharply.
const slack = 35.0

// `clear_to` is the depth down to which the sea has to show above the labels.
pub type Framing { focus: Vector = Vector {}, clear_to: F64 = 0.0 }

pub fn Framing.new() -> Framing { Framing {} }

pub fn cut_to(focus: Vector, night: Night) -> Framing {
  Framing { focus, clear_to: lowest_point(night) + slack }
}

// The camera may lag behind the star, but never so far that the star sinks behind the labels.
pub fn Framing.follow(edit self, focus: Vector, night: Night, seconds: F64) {
  lag = (-camera_rate * seconds).exp()
  lowest = lowest_point(night)
  @focus = focus.toward(@focus, lag)
  @clear_to = max(mix(lowest + slack, @clear_to, lag), lowest)
}

// The star's reach takes in the mark for letting go, but a grip can stretch an arm beyond it.
fn lowest_point(night: Night) -> F64 {
  var lowest = night.star.position.y + reach
  for grip in night.star.clinging.grips.all {
    lowest = max(lowest, clinging.anchor(grip, night.reef, night.seconds()).y + curl_size)
  }

  lowest
}

// The labels begin `labels_top` pixels down the canvas.
pub fn Framing.camera(self, star: Vector, size: Vector, labels_top: F64) -> Camera {
  plain = camera.looking_at(@focus, size)
  half = size / (2.0 * plain.scale)

  // The mark mustn't go off the side of a narrow window, or off the top near the surface.
  leeway = max(half.x - reach, 0.0)
  x = plain.center.x.clamp(star.x - leeway, star.x + leeway)
  y = min(plain.center.y, star.y - reach + half.y)

  // In a very low window, making room below the star mustn't push it out of the top.
  room = max(labels_top / plain.scale, half.y)
  clear_to = min(@clear_to, star.y + 0.6 * room)
  Camera { ..plain, center: at(x, max(y, clear_to - room + half.y)) }
}
