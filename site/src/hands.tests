import math { pi }

type Toucher = thumb | forefinger | stylus

type Gesture =
  | touch(Toucher, x: i8)
  | slide(Toucher, x: i8)
  | lift(Toucher)
  | move_mouse(x: i8)
  | press_left_button
  | release_left_button
  | toggle_right_button
  | press_up
  | release_up

// The star is at the origin, and every place here is well below it.
fn place(x: i8) -> Vector { at(F64(x), 300.0) }

fn mouse_at(x: i8, button: Int = 0) -> PointerEvent {
  PointerEvent { client_x: F64(x), client_y: 300.0, id: 1, button }
}

fn touch_at(toucher: Toucher, x: i8) -> PointerEvent {
  is_stylus = toucher == :stylus
  PointerEvent { ..mouse_at(x), id: 2 + Int(toucher), touch: not is_stylus, pen: is_stylus }
}

// The sea hears a move first, and then the page does.
fn move_over_sea(edit hands: Hands, event: PointerEvent, left: Bool, right: Bool) {
  hands.change_buttons(event, (if left { 1 } else { 0 }) + (if right { 2 } else { 0 }))
  hands.move_pointer(event)
}

test "whatever else comes and goes, the star obeys what the player is still holding" (
  gestures: List<Gesture>,
) {
  var hands = Hands(:mouse), down = List<(Toucher, i8)>()
  var mouse_x: i8 = 0, is_left_held = false, is_up_held = false, is_mouse_aiming = false
  var is_right_held = false
  for gesture in gestures {
    is_mouse_free = down.is_empty() and not is_up_held
    match gesture {
      :touch(toucher, x) => {
        if down.any(it => it.0 == toucher) { continue }
        hands.press(touch_at(toucher, x))
        down.push((toucher, x))
        is_mouse_aiming = false
      }
      // A stylus also slides while it's hovering.
      :slide(toucher, x) => {
        move_over_sea(edit hands, touch_at(toucher, x), down.any(it => it.0 == toucher), false)
        down = down.map(it => if it.0 == toucher { (toucher, x) } else { it })
      }
      :lift(toucher) => {
        hands.lift(touch_at(toucher, 0))
        down.retain(it => it.0 != toucher)
      }
      :move_mouse(x) => {
        move_over_sea(edit hands, mouse_at(x, button: -1), is_left_held, is_right_held)
        mouse_x = x
        is_mouse_aiming = is_mouse_free
      }
      :press_left_button => {
        if is_right_held {
          move_over_sea(edit hands, mouse_at(mouse_x), true, true)
        } else {
          hands.press(mouse_at(mouse_x))
        }

        is_left_held = true
        is_mouse_aiming = is_mouse_free
      }
      :release_left_button => {
        if is_right_held {
          move_over_sea(edit hands, mouse_at(mouse_x), false, true)
          is_mouse_aiming = is_mouse_free
        } else {
          hands.lift(mouse_at(mouse_x))
        }

        is_left_held = false
      }
      :toggle_right_button => {
        event = mouse_at(mouse_x, button: 2)
        is_right_held = not is_right_held
        if is_left_held {
          move_over_sea(edit hands, event, true, is_right_held)
        } else if is_right_held {
          hands.press(event)
        } else {
          hands.lift(event)
        }

        if is_left_held or is_right_held { is_mouse_aiming = is_mouse_free }
      }
      :press_up => {
        expect hands.key_down("ArrowUp")
        is_up_held = true
        is_mouse_aiming = false
      }
      :release_up => {
        hands.key_up("ArrowUp")
        is_up_held = false
      }
    }

    expected = if is_left_held {
      aim.curled
    } else if is_up_held {
      Aim { direction: -pi / 2.0, width: 1.0 }
    } else if down.last() is some((_, x)) {
      aim.toward(place(x))
    } else if is_mouse_aiming {
      aim.toward(place(mouse_x))
    } else {
      aim.curled
    }

    expect hands.aim_from(Vector {}, 1.0) == expected
  }
}
