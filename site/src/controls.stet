// Follows the page's pointer and key events.
import browser
import ./hands { Device, Hands }
import ./sea/aim { Aim }
import ./sea/geometry { Vector }

var player =
  Hands(if Window.matches_media("(pointer: coarse)") { Device.touch } else { Device.mouse })

pub live device = @player.device

pub fn aim_from(star: Vector, scale: F64) -> Aim { @player.aim_from(star, scale) }

// The whole page reports moves, so that the mouse still aims while it's over a button.
pub fn move_pointer(event: PointerEvent) { @player.move_pointer(event) }

// Only the sea reports these three, so that a press on a button doesn't steer.
pub fn press(event: PointerEvent) { @player.press(event) }
pub fn lift(event: PointerEvent) { @player.lift(event) }

pub fn change_buttons(event: PointerEvent) {
  mouse = browser.event_of(event.handle)?.as<MouseEvent>() else return
  @player.change_buttons(event, mouse.buttons)
}

pub fn key_down(event: KeyEvent) {
  if event.ctrl or event.meta or event.alt { return }
  if @player.key_down(event.code) { event.prevent_default() }
}

pub fn key_up(event: KeyEvent) { @player.key_up(event.code) }

pub fn release_all() { @player.release_all() }
