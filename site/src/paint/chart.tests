// Whether a point of the sea is in view when the chart opens, in a frame that's 1200 wide.
fn is_in_close_up(trail: Trail, frame_height: F64, point: Vector) -> Bool {
  (lens, zoom) = (camera_for(trail), close_up(trail, 1200.0 / frame_height))
  middle = at(zoom.x * lens.size.x, zoom.y * lens.size.y)
  offset = (lens.to_screen(point) - middle) * (zoom.scale * 1200.0 / lens.size.x)
  offset.x.abs() <= 600.0 and offset.y.abs() <= frame_height / 2.0
}

fn straight_trail(length: F64) -> Trail {
  var trail = Trail(at(-1200.0, 600.0))
  trail.extend(Step { position: at(-1200.0 + length, 600.0), motion: :drifting })
  trail
}

// dawn.css makes the frame 1200 by 220, or by 550 on a narrow screen.
test "a close-up shows the first few meters of any trail, from the surface to the seabed" (
  length: u16,
) {
  trail = straight_trail(F64(length))
  for frame_height in [220.0, 550.0] {
    for along in [0.0, min(F64(length), 2500.0)] {
      for depth in [0.0, deepest] {
        expect is_in_close_up(trail, frame_height, at(-1200.0 + along, depth))
      }
    }

    // The sea is at most 1360 deep, so this much sky would be over a third of the frame.
    expect not is_in_close_up(trail, frame_height, at(-1200.0, -660.0))
  }
}

test "the chart has both ends of any trail" (length: u16) {
  trail = straight_trail(F64(length))
  lens = camera_for(trail)
  expect trail.steps.all(step => 40.0 < lens.to_screen(step.position).x < lens.size.x - 40.0)
}
