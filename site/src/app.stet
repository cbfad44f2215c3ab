import browser
import ./controls
import ./paint/camera
import ./paint/creature
import ./paint/drawing
import ./paint/scenery
import ./paint/water
import ./sea/geometry { at }
import ./sea/reef { Reef }
import ./sea/star { Star, tick_seconds }

fn animate(canvas: HTMLCanvasElement) {
  pen = canvas.get_context("2d") else return
  sea = Reef(1)
  var body = Star { position: at(-400.0, 600.0) }, seconds = 0.0
  loop {
    _ = await Window.next_frame()
    lens = camera.looking_at(body.position, drawing.fit(canvas))
    _ = body.advance(controls.aim_from(lens.to_screen(body.position), lens.scale), sea, seconds)
    seconds += tick_seconds

    stance = body.stance(sea, seconds)
    water.paint(pen, lens, seconds, 0.0)
    scenery.paint_fans(pen, lens, sea, seconds, 0.0)
    creature.paint(pen, body.arms, body.limbs(sea, stance), stance)
    scenery.paint_seabed(pen, lens, sea, seconds, 0.0)
  }
}

view Page() {
  <main on.keydown={controls.key_down(event)} on.keyup={controls.key_up(event)}>
    <canvas
      class="sea"
      role="img"
      aria-label="The reef"
      on.mount={await animate(element)}
      on.pointermove={controls.move_pointer(event)}
      on.pointerdown={controls.press(event)}
      on.pointerup={controls.lift(event)}
      on.pointercancel={controls.lift(event)}
    ></canvas>
  </main>
}
