import browser
import ./paint/camera
import ./paint/drawing
import ./paint/scenery
import ./paint/water
import ./sea/reef { Reef }

fn animate(canvas: HTMLCanvasElement) {
  context = canvas.get_context("2d") else return
  reef = Reef(1)
  loop {
    seconds = (await Window.next_frame()) / 1000.0
    lens = camera.looking_at(reef.tall_fan(0).root, drawing.fit(canvas))
    water.paint(context, lens, seconds, 0.0)
    scenery.paint_fans(context, lens, reef, seconds, 0.0)
    scenery.paint_seabed(context, lens, reef, seconds, 0.0)
  }
}

view Page() {
  <main>
    <canvas class="sea" role="img" aria-label="The reef" on.mount={await animate(element)}></canvas>
  </main>
}
