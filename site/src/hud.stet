// The figures that float over the sea while a night is played.
import icons { Icon }
import ./game
import ./sea/night { night_seconds }

pub view Hud() {
  live eaten = game.tonight.food.eaten
  live seconds_left = game.tonight.seconds_left()

  <header class="hud">
    <p class="eaten"><b>"{@eaten}"</b>" eaten"</p>
    <div class="clock">
      <Icon name={icons.moon}/>
      <progress
        aria-label="The night"
        max={night_seconds}
        value={night_seconds - @seconds_left}
      ></progress>
      <Icon name={icons.sunrise}/>
      <p role="timer">"{@seconds_left / 60}:{(@seconds_left % 60).zero_pad(2)}"</p>
    </div>
    <div class="tools">
      <button class="icon ghost" aria-label="Pause" on.click={game.pause()}>
        <Icon name={icons.pause}/>
      </button>
    </div>
  </header>
  <footer class="advice"><Pull/></footer>
}

// How near the star is to losing a grip.
view Pull() {
  live grips = game.tonight.star.clinging.grips
  live percent = if @grips.is_empty() { 0 } else { 100 * @grips.pull() / @grips.limit() }

  if not @grips.is_empty() {
    <label class="pull">
      "Pull on {@grips.all.size.with_noun("grip", "grips")}"
      <meter min="0" max="100" low="70" high="88" optimum="0" value={@percent}></meter>
    </label>
  }
}
