// The controls for his own cord.
import ./playback
import ./rules/knots { Knot }

// The buttons beside the news, which take his cord out and put any cord away.
pub view TakeOutOrPutAway() {
  fn take_out() {
    if not playback.story.can_tie() { return }
    playback.take_out_own_cord()
    Window.focus("own-cord")
    Window.scroll_into_view("pass")
  }

  fn put_away() {
    playback.put_away()
    Window.focus("take-out")
  }

  <div class="controls cord-out-controls">
    if playback.story.cord_out is not some(:tying(_)) {
      <button id="take-out" aria-disabled={not playback.story.can_tie()} on.click={take_out()}>
        "Tie a cord"
      </button>
    }
    if playback.story.cord_out is not none { <button on.click={put_away()}>"Put it away"</button> }
  </div>
}

// These lie over the close view, with each pair of buttons beside its own stretch of the cord.
pub view TyingControls() {
  cord = playback.story.life.own_cord() else return

  <div id="own-cord" class="controls" role="group" aria-label="His own cord" tabindex="-1">
    for knot in Knot.all {
      <div class="steps steps-{knot.name}">
        <button aria-label="Untie a {knot.name}" on.click={playback.take_step(:untie(knot))}>
          "−{knot.worth}"
        </button>
        <button aria-label="Tie a {knot.name}" on.click={playback.take_step(:tie(knot))}>
          "+{knot.worth}"
        </button>
      </div>
    }
    <select aria-label="What it counts" value={cord.good} on.change={playback.choose(value)}>
      for good in playback.story.life.remembered() {
        <option value={good.name}>{good.plural}</option>
      }
    </select>
  </div>
}
