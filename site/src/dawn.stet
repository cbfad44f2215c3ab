// The screen that sums up a night.
import browser
import extra/zoomable { Zoom, Zoomable }
import widgets/toasts
import ./early_clicks
import ./game
import ./haul
import ./paint/chart
import ./saved

// The trail is drawn in this many milliseconds.
const drawing_time = 2500.0

pub view Dawn() {
  var shows_table = false
  live trail = game.tonight.trail
  live rides = game.tonight.star.clinging.rides
  live catches = game.tonight.food.catches

  <section
    class="dawn"
    tabindex="-1"
    autofocus
    aria-label="Dawn"
    on.mount={await early_clicks.ignore(element)}
  >
    <div class="sheet">
      <TrailChart/>
      <haul.Portrait catches={@catches}/>
      <div class="summary">
        <hgroup>
          <p>"Dawn on reef {game.tonight.reef.seed}"</p>
          <h1>"{game.tonight.food.eaten.with_noun("morsel", "morsels")} eaten"</h1>
          <p class="verdict">{verdict(game.tonight.food.eaten)}</p>
        </hgroup>
        <dl class="figures">
          <div><dt>"Trail"</dt><dd>"{@trail.meters().to_fixed(1)} m"</dd></div>
          <div><dt>"Fans caught"</dt><dd>"{@trail.landings.size}"</dd></div>
          <div><dt>"Mantas ridden"</dt><dd>"{@rides.mantas_ridden()}"</dd></div>
          <div><dt>"Time riding"</dt><dd>"{@rides.seconds()} s"</dd></div>
          <div><dt>"Grips torn"</dt><dd>"{@trail.tears.size}"</dd></div>
        </dl>
        <haul.ArmTotals catches={@catches}/>
        <div class="row">
          <button class="primary" on.click={game.begin(game.any_reef())}>"Drift a new reef"</button>
          <button on.click={game.begin(game.tonight.reef.seed)}>"Same reef again"</button>
        </div>
        <div class="row extras">
          <button class="link" on.click={@shows_table = true}>"Every branch"</button>
          <button class="link" on.click={copy_link()}>"Copy a link to this reef"</button>
        </div>
      </div>
    </div>
    if @shows_table {
      <haul.BranchTable catches={@catches} on.close={@shows_table = false}/>
    }
  </section>
}

fn verdict(eaten: Int) -> Text {
  if game.is_best_night { return "{appetite(eaten)} It's your best yet." }
  if saved.best == 0 { appetite(eaten) } else { "{appetite(eaten)} Your best is {saved.best}." }
}

table appetite(eaten: Int) -> Str {
  0..=149   => "A hungry night."
  150..=399 => "A light supper."
  400..=649 => "A good night's feeding."
  650..=849 => "A feast."
  else      => "A night that the reef will remember."
}

action copy_link() {
  skip if running

  link = "{window.location.origin}{window.location.pathname}?reef={game.tonight.reef.seed}"
  if await Clipboard.write(link) {
    toasts.show("Link copied.", kind: :success)
  } else {
    toasts.show("This browser wouldn't copy it. The link is {link}", kind: :warning, duration: 0s)
  }
}

// These are the two shapes that dawn.css gives the chart's frame.
const wide_frame = 1200.0 / 220.0
const narrow_frame = 1200.0 / 550.0

fn is_narrow() -> Bool { Window.matches_media("(max-width: 699px)") }

fn opening_zoom() -> Zoom {
  chart.close_up(game.tonight.trail, if is_narrow() { narrow_frame } else { wide_frame })
}

view TrailChart() {
  var zoom = opening_zoom()
  live size = chart.camera_for(game.tonight.trail).size
  live closest = 5.0 * chart.close_up(game.tonight.trail, wide_frame).scale

  // Turning a phone changes the shape of the frame, which could leave the trail outside it.
  task refit {
    loop {
      was_narrow = is_narrow()
      await Window.wait_for(["resize"])
      if is_narrow() != was_narrow { @zoom = opening_zoom() }
    }
  }

  <figure class="chart">
    <div class="frame">
      <Zoomable label="The night's trail" zoom={edit @zoom} most={@closest} fills>
        <canvas
          class="trail"
          width={(3.0 * @size.x).to_int_clamped()}
          height={(3.0 * @size.y).to_int_clamped()}
          role="img"
          aria-label="The star's trail over the reef"
          on.mount={await draw_trail(element)}
        ></canvas>
      </Zoomable>
    </div>
    <figcaption>
      if @zoom.scale > 1.0 { <small>"Drag the chart to follow the trail."</small> }
      <span class="drifting">"Adrift"</span>
      <span class="swinging">"Swinging"</span>
      <span class="riding">"Riding a manta"</span>
      <span class="landing">"Caught a fan"</span>
      <span class="torn">"Grip torn"</span>
    </figcaption>
  </figure>
}

fn draw_trail(canvas: HTMLCanvasElement) {
  pen = canvas.get_context("2d") else return
  trail = copy game.tonight.trail
  lens = chart.camera_for(trail)
  chart.paint_reef(pen, lens, game.tonight)

  is_instant = Window.matches_media("(prefers-reduced-motion: reduce)")
  start = await Window.next_frame()
  var drawn = 1
  while drawn < trail.steps.size {
    share = if is_instant { 1.0 } else { ((await Window.next_frame()) - start) / drawing_time }
    due = (share * F64(trail.steps.size)).to_int_clamped(drawn, trail.steps.size)
    chart.paint_steps(pen, lens, trail.steps[drawn - 1..due])
    drawn = due
  }

  chart.paint_symbols(pen, lens, trail)
}
