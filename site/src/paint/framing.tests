import ../sea/aim { Aim }
import ../sea/aims { open_toward }
import ../sea/autopilot
import ../sea/release

// A window, and how far down it the labels begin.
data Screen { size: Vector, labels_top: F64, shows_whole_star: Bool = true }

const screens = [
  Screen { size: at(360.0, 640.0), labels_top: 410.0 },
  Screen { size: at(640.0, 360.0), labels_top: 250.0 },
  Screen { size: at(360.0, 1400.0), labels_top: 1170.0 },
  Screen { size: at(1280.0, 720.0), labels_top: 610.0 },
  Screen { size: at(3840.0, 360.0), labels_top: 270.0, shows_whole_star: false },
]

// Some nights follow the hints. In the others, the star dives, climbs to the surface, and drops.
fn choose(now: Night) -> Aim {
  if now.reef.seed % 2 == 0 { return autopilot.choose_aim(now) }
  match now.ticks / 60 % 20 {
    0..=3 => open_toward(1.2)
    4..=13 => open_toward(-1.3)
    else => aim.curled
  }
}

fn expect_in_sight(screen: Screen, lens: Camera, point: Vector, radius: F64) {
  pixel = lens.to_screen(point)
  expect radius <= pixel.x <= screen.size.x - radius
  expect radius <= pixel.y <= screen.labels_top - radius
}

// A curled star is under 70 units from its middle to its edge.
test "all night, the star and the mark are in the window, and above the labels" {
  set_time_limit(5m)
  var now = Night(each(1, 2, 3, 4, 7, 38))
  var framings = screens.map(screen => cut_to(:playing, now, 0.0, screen.size))
  while not now.is_over() {
    _ = now.advance(choose(now))
    star = now.star.position
    var lowest = star.y
    for limb in now.star.limbs(now.reef, now.star.stance(now.reef, now.seconds())) {
      lowest = max(lowest, limb.end.y)
    }

    for index, screen in screens {
      framings[index].follow(:playing, now, 0.0, screen.size, 1.0 / 60.0)
      lens = framings[index].camera(star, screen.size, screen.labels_top)
      expect_in_sight(screen, lens, star, 70.0 * lens.scale)
      if not screen.shows_whole_star { continue }
      expect lens.to_screen(at(star.x, lowest)).y <= screen.labels_top
      if release.mark(now) is some(offset) { expect_in_sight(screen, lens, star + offset, 14.0) }
    }
  }
}

test "the usual depths stop the camera at the sky and at the seabed, on a screen of any shape" {
  size = each(at(1280.0, 800.0), at(390.0, 800.0), at(200.0, 2000.0))
  var high = Camera { center: at(0.0, -5000.0), size, scale: scale_for(size) }
  var low = Camera { ..high, center: at(0.0, 5000.0) }
  keep_to_usual_depths(edit high)
  keep_to_usual_depths(edit low)
  expect high.top_left().y.is_near(usual_top, 1e-6)
  expect low.bottom_right().y.is_near(usual_bottom, 1e-6)
}
