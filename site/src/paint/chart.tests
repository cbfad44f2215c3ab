// Whether a point of the sea is in a narrow screen's frame, which is 1200 by 550 in dawn.css.
fn is_in_close_up(trail: Trail, point: Vector) -> Bool {
  zoom = close_up(trail)
  middle = at(zoom.x * size.x, zoom.y * size.y)
  offset = (camera_for(trail).to_screen(point) - middle) * zoom.scale
  offset.x.abs() <= 600.0 and offset.y.abs() <= 275.0
}

test "a close-up shows the first few meters of any trail, from the surface to the seabed" (
  length: u16,
) {
  var trail = Trail(at(-1200.0, 600.0))
  trail.extend(Step { position: at(-1200.0 + F64(length), 600.0), is_holding: false })
  for along in [0.0, min(F64(length), 2500.0)] {
    for depth in [0.0, deepest] { expect is_in_close_up(trail, at(-1200.0 + along, depth)) }
  }
}
