// Basket Star Adrift: a night in the life of a basket star, from the title to dawn.
import icons { Icon }
import widgets/dialog
import widgets/shortcuts
import widgets/toasts
import ./controls
import ./dawn
import ./game
import ./hud
import ./rules/rides { ride_seconds }
import ./saved
import ./stage

type Command = pause | resume | mute

const night_commands = [
  shortcuts.Command { id: Command.pause, label: "Pause", keys: "escape" },
  shortcuts.Command { id: Command.pause, label: "Pause", keys: "p" },
  shortcuts.Command { id: Command.mute, label: "Sound on or off", keys: "m" },
]

const pause_commands = [
  shortcuts.Command { id: Command.resume, label: "Drift on", keys: "escape" },
  shortcuts.Command { id: Command.mute, label: "Sound on or off", keys: "m" },
]

var listener = shortcuts.Listener()

// A shortcut acts once, however long its key is held.
fn run_shortcut(event: KeyEvent, commands: [shortcuts.Command<Command>]) {
  command = @listener.press(event, commands) else return
  if event.repeat { return }
  match command {
    :pause => game.pause()
    :resume => game.resume()
    :mute => saved.set_muted(not saved.is_muted)
  }
}

fn press_key(event: KeyEvent) {
  if game.phase != :playing { return }
  controls.key_down(event)
  run_shortcut(event, night_commands)
}

view Page() {
  <main
    class="dark"
    on.keydown={press_key(event)}
    on.keyup={controls.key_up(event)}
    on.pointermove={controls.move_pointer(event)}
  >
    <stage.Sea/>
    match game.phase {
      :title => <Title/>
      :playing | :paused => <hud.Hud/>
      :dawn => <dawn.Dawn/>
    }
    if game.phase == :paused { <Paused/> }
    <toasts.ToastList/>
  </main>
}

view Title() {
  <section class="title">
    <h1>"Basket Star " <em>"Adrift"</em></h1>
    <p class="lead">"You have five branching arms, a current, and one night to feed."</p>
    <HowToPlay/>
    <button class="primary" autofocus on.click={game.begin(game.first_reef())}>
      "Begin the night"
    </button>
    if saved.best > 0 {
      <p class="muted">"Your best night: {saved.best.with_noun("morsel", "morsels")}"</p>
    }
  </section>
}

view HowToPlay() {
  // New wording could move the buttons below just as the mouse reached for one.
  var device = controls.device

  <ul class="how">
    <li>
      <Icon name={icons.wind}/>
      <p><b>"Point to unfurl. "</b>"That side opens like a sail, and the rest curls up."</p>
    </li>
    <li>
      <Icon name={icons.anchor}/>
      <p>
        <b>"Curl to catch. "</b>
        "Reach into a sea fan, then {@device.to_curl}. To let go, {@device.to_let_go}"
        // Until someone has steered, a player on the keys looks like one with a mouse.
        if @device == :mouse { ", or hold the keys that point to it." } else { "." }
      </p>
    </li>
    <li>
      <Icon name={icons.sparkles}/>
      <p>
        <b>"Open to feed. "</b>
        "Open arms gather the glowing morsels, but they pull hard on your grip."
      </p>
    </li>
    <li>
      <Icon name={icons.fish}/>
      <p>
        <b>"Ride a manta. "</b>
        "Catch it like a fan, and loop through its food for {ride_seconds} seconds."
      </p>
    </li>
  </ul>
}

view Paused() {
  <dialog.Dialog
    aria-label="Paused"
    on.close={game.resume()}
    on.keydown={run_shortcut(event, pause_commands)}
  >
    <h2>"Slack water"</h2>
    <HowToPlay/>
    <p class="muted">"The arrow keys, or W, A, S and D, also steer. Escape pauses, and M mutes."</p>
    <footer class="row">
      <button class="primary" autofocus on.click={game.resume()}>"Drift on"</button>
      <button on.click={game.begin(game.tonight.reef.seed)}>"Start over"</button>
    </footer>
  </dialog.Dialog>
}
