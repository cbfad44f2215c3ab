// What the player is doing with the mouse, their fingers and the keys, which all comes down to an
// aim for the star.
import ./sea/aim { Aim }
import ./sea/geometry { Vector, at }

// What the player last steered with, so that advice can name the right gesture.
pub table Device | to_curl: Str       | to_let_go: Str {
  mouse          | "press and hold"   | "point at the yellow mark"
  touch          | "lift your finger" | "hold a finger on the yellow mark"
  keys           | "release the keys" | "hold the keys that point to the yellow mark"
}

// A browser says which of the mouse's buttons has changed by its number, and which are down by a
// bit for each.
const left_button_number = 0
const left_button_bit = 1

data Finger { id: Int, pixel: Vector }

pub type Hands {
  pub readonly device: Device,
  // A mouse aims wherever it rests, until a finger or a key takes over.
  mouse: Vector? = none,
  is_left_down: Bool = false,
  // Those that are down, from oldest to newest. The newest one aims.
  fingers: List<Finger> = [],
  // Keys go by their place on the keyboard, so that W, A, S and D make a cross on any layout.
  held_keys: Set<Text> = Set(),
}

pub fn Hands.new(device: Device) -> Hands { Hands { device } }

table push_of(code: Str) -> Vector? {
  "ArrowLeft" or "KeyA"  => at(-1.0, 0.0)
  "ArrowRight" or "KeyD" => at(1.0, 0.0)
  "ArrowUp" or "KeyW"    => at(0.0, -1.0)
  "ArrowDown" or "KeyS"  => at(0.0, 1.0)
  else                   => none
}

// `star` is where the star is on the screen, and `scale` is the camera's.
pub fn Hands.aim_from(self, star: Vector, scale: F64) -> Aim {
  if @is_left_down { return aim.curled }
  if not @held_keys.is_empty() { return @aim_of_keys() }
  pointer = if @fingers.last() is some(finger) { some(finger.pixel) } else { @mouse }
  pixel = pointer else return aim.curled
  aim.toward((pixel - star) / scale)
}

fn Hands.aim_of_keys(self) -> Aim {
  var push = Vector {}
  for code in @held_keys { push += push_of(code) else Vector {} }
  if push == Vector {} { aim.curled } else { Aim { direction: push.angle(), width: 1.0 } }
}

// A mouse that's nudged doesn't take over from keys or fingers that are down.
pub fn Hands.move_pointer(edit self, event: PointerEvent) {
  if is_finger(event) {
    for edit finger in @fingers {
      if finger.id == event.id { finger.pixel = pixel_of(event) }
    }
  } else if @held_keys.is_empty() and @fingers.is_empty() {
    @mouse = pixel_of(event)
    @device = :mouse
  }
}

pub fn Hands.press(edit self, event: PointerEvent) {
  if is_finger(event) {
    @fingers.push(Finger { id: event.id, pixel: pixel_of(event) })
    @device = :touch
    @mouse = none
  } else {
    if is_left_button(event) { @is_left_down = true }
    @move_pointer(event)
  }
}

// A browser only reports a press for the mouse's first button down, and a lift for its last one up.
// Any change in between comes as a move that names its button.
pub fn Hands.change_buttons(edit self, event: PointerEvent, buttons_down: Int) {
  if is_left_button(event) { @is_left_down = (buttons_down & left_button_bit) != 0 }
}

pub fn Hands.lift(edit self, event: PointerEvent) {
  if is_finger(event) {
    @fingers.retain(finger => finger.id != event.id)
  } else {
    @is_left_down = false
  }
}

// Returns false if the key isn't one that steers.
pub fn Hands.key_down(edit self, code: Str) -> Bool {
  if push_of(code) is none { return false }
  @held_keys.add(code)
  @device = :keys
  @mouse = none
  true
}

pub fn Hands.key_up(edit self, code: Str) { @held_keys.swap_remove(code) }

pub fn Hands.release_all(edit self) {
  @held_keys = Set<Text>()
  @is_left_down = false
  @fingers.clear()
}

// A stylus may not be able to hover, so it steers as a finger does.
pub fn is_finger(event: PointerEvent) -> Bool { event.touch or event.pen }

fn is_left_button(event: PointerEvent) -> Bool {
  event.button == left_button_number and not is_finger(event)
}

fn pixel_of(event: PointerEvent) -> Vector { at(event.client_x, event.client_y) }
