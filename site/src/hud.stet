// The figures that float over the sea while a night is played.
import icons { Icon }
import ./controls
import ./game
import ./hands { Device, is_finger }
import ./rules/ticks { ticks_per_second }
import ./saved
import ./sea/advice { Advice }
import ./sea/night { night_seconds }
import ./sea/tide

pub view Hud() {
  live eaten = game.tonight.food.eaten
  live seconds_left = game.tonight.seconds_left()
  live is_surging = game.tonight.is_dark() and tide.mood(game.tonight.seconds()) != :calm

  <header class="hud">
    <p class="eaten"><b>"{@eaten}"</b>" eaten"</p>
    <div class="clock">
      <Icon name={icons.moon}/>
      <progress
        aria-label="The night"
        max={night_seconds}
        value={night_seconds - @seconds_left}
      ></progress>
      <Icon name={icons.sunrise}/>
      <p role="timer">"{@seconds_left / 60}:{(@seconds_left % 60).zero_pad(2)}"</p>
    </div>
    <div class="tools">
      <Tool
        label={if saved.is_muted { "Turn sound on" } else { "Turn sound off" }}
        on.use={saved.set_muted(not saved.is_muted)}
      >
        <Icon name={if saved.is_muted { icons.volume_x } else { icons.volume_2 }}/>
      </Tool>
      <Tool label="Pause" on.use={game.pause()}><Icon name={icons.pause}/></Tool>
    </div>
  </header>
  <footer class="labels">
    if @is_surging { <p class="surge"><Icon name={icons.waves}/>"Surge"</p> }
    <Ride/>
    <Pull/>
    <p class="hint" role="status">{wording(game.shown_hint.advice, controls.device)}</p>
  </footer>
}

// A browser sends no click for a tap while another finger is down, so this acts as a finger lifts.
// A lone tap's click is canceled, or it could land on whatever the button has just opened.
view Tool(label: Str, children: view(), on.use) {
  <button
    class="icon ghost"
    aria-label={label}
    on.click={if not is_finger(event) { on.use() }}
    on.pointerup={
      is_inside = 0.0 <= event.x <= event.width and 0.0 <= event.y <= event.height
      if is_finger(event) and is_inside { on.use() }
    }
    on.touchend={event.prevent_default()}
  >
    children()
  </button>
}

// How much longer the manta will carry the star, in seconds that are rounded up.
view Ride() {
  live held = game.tonight.star.clinging

  if @held.grips.ridden() is some(manta) {
    is_tiring = @held.rides.is_tiring(manta)
    <p class="ride" class.tiring={is_tiring}>
      if is_tiring { "The manta is tiring! " } else { "Riding: " }
      "{@held.rides.ticks_left(manta).ceil_div(ticks_per_second)} s left"
    </p>
  }
}

// How near the star is to losing a grip.
view Pull() {
  live grips = game.tonight.star.clinging.grips

  if not @grips.is_empty() {
    <label class="pull">
      "Pull on {@grips.all.size.with_noun("grip", "grips")}"
      <meter min="0" max="100" low="70" high="88" optimum="0" value={@grips.percent()}></meter>
    </label>
  }
}

table wording(advice: Advice, device: Device) -> Text {
  :unfurl  | :mouse => "Point where you want to go, and that side opens."
  :unfurl  | :touch => "Hold a finger where you want to go, and that side opens."
  :unfurl  | :keys  => "Hold an arrow key, and that side opens."
  :climb   | _      => "Open upward to climb off the sand."
  :sail    | _      => "Sail for the next sea fan, where the food streams past."
  :whirl   | _      => "An eddy! Stay open, and ride it round for the food that circles here."
  :curl    | _      => "When your tips light up, {device.to_curl} to catch the fan."
  :feed    | _      => "Open downstream to feed, and swing up and down for more."
  :brace   | _      => "To ease the pull, {device.to_curl} until the meter falls."
  :move_on | _      => "The food is thinning here. To let go, {device.to_let_go}."
  :chase   | _      => "A manta! Reach for it, and when your tips light up on it, {device.to_curl}."
  :ride    | _      => "Open away from the manta to feed. To let go, {device.to_let_go}."
  :hop     | _      => "A manta is coming. To let go for a ride, {device.to_let_go}."
  :rest    | _      => "The sun is rising. Time to curl up."
}
