// The canvas that the night is played on, and the loop that runs it.
import browser
import page
import ./controls
import ./game
import ./paint/camera { Camera }
import ./paint/drawing { Pen }
import ./paint/effects { Effects }
import ./paint/framing { Framing, Shot }
import ./paint/scene
import ./sea/aim { Aim }
import ./sea/autopilot
import ./sea/geometry { Vector }

// A frame that takes longer than this slows the night, so that a stutter can't skip part of it.
const longest_frame = 0.25

data Stage { framing: Framing = Framing(), effects: Effects = Effects(), ticks_shown: Int? = none }

pub view Sea() {
  <canvas
    class="sea"
    class.behind-title={game.phase == :title}
    role="img"
    aria-label="A basket star adrift over a reef at night"
    on.mount={await animate(element)}
    on.pointerdown={controls.press(event)}
    on.pointermove={controls.change_buttons(event)}
    on.pointerup={controls.lift(event)}
    on.contextmenu={event.prevent_default()}
    on.pointercancel={controls.lift(event)}
  ></canvas>
}

fn animate(canvas: HTMLCanvasElement) {
  pen = canvas.get_context("2d") else return
  var stage = Stage {}, painted_size = Vector {}, last_frame = await Window.next_frame()
  loop {
    now = await Window.next_frame()
    seconds = min((now - last_frame) / 1000.0, longest_frame)
    last_frame = now

    // A change in the number of its pixels wipes the canvas, even if its size stays the same.
    pixels = (canvas.width, canvas.height)
    size = drawing.fit(canvas)
    if is_moving() {
      stage.play(pen, size, seconds)
    } else if size != painted_size or pixels != (canvas.width, canvas.height) {
      stage.play(pen, size, 0.0)
    }

    painted_size = size
  }
}

fn is_moving() -> Bool {
  match game.phase {
    :title => not Window.matches_media("(prefers-reduced-motion: reduce)")
    :playing => true
    :paused | :dawn => false
  }
}

fn Stage.play(edit self, pen: Pen, size: Vector, seconds: F64) {
  shot = choose_shot()

  // When a new night begins, the camera cuts to it.
  is_new_night = game.tonight.ticks < (@ticks_shown else Int.max_value())
  if is_new_night {
    self = Stage { framing: framing.cut_to(shot, game.tonight, game.spare_seconds, size) }
  }

  labels_top = page.rect(".labels")?.y else size.y
  aim = choose_aim(@framing.camera(game.tonight.star.position, size, labels_top))
  for event in game.advance(seconds, aim) { @effects.show(event) }
  @ticks_shown = game.tonight.ticks
  @framing.follow(shot, game.tonight, game.spare_seconds, size, seconds)

  lens = @framing.camera(game.tonight.star.position, size, labels_top)
  @effects.advance(game.tonight, lens, seconds)
  scene.paint(pen, lens, game.tonight, game.spare_seconds, aim, @effects)
}

fn choose_aim(lens: Camera) -> Aim {
  if game.phase == :title { return autopilot.choose_aim(game.tonight) }
  controls.aim_from(lens.to_screen(game.tonight.star.position), lens.scale)
}

// app.css puts the title at the foot of an upright window, and at the left of any other.
fn choose_shot() -> Shot {
  if game.phase != :title { return :playing }
  if Window.matches_media("(orientation: portrait)") { :above_title } else { :beside_title }
}
