import browser
import ./controls
import ./paint/camera
import ./paint/drawing
import ./paint/effects { Effects }
import ./paint/scene
import ./sea/night { Night }

fn animate(canvas: HTMLCanvasElement) {
  pen = canvas.get_context("2d") else return
  var tonight = Night(1), shown = Effects()
  loop {
    _ = await Window.next_frame()
    lens = camera.looking_at(tonight.star.position, drawing.fit(canvas))
    aim = controls.aim_from(lens.to_screen(tonight.star.position), lens.scale)
    for event in tonight.advance(aim) { shown.show(event) }
    shown.advance(tonight, lens, 1.0 / 60.0)
    scene.paint(pen, lens, tonight, 0.0, aim, shown)
  }
}

view Page() {
  <main on.keydown={controls.key_down(event)} on.keyup={controls.key_up(event)}>
    <canvas
      class="sea"
      role="img"
      aria-label="The reef"
      on.mount={await animate(element)}
      on.pointermove={controls.move_pointer(event)}
      on.pointerdown={controls.press(event)}
      on.pointerup={controls.lift(event)}
      on.pointercancel={controls.lift(event)}
    ></canvas>
  </main>
}
