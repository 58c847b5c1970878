// The two canvases, and the buttons that lie over the cords.
import browser
import ./art/close_up { draw_close_up }
import ./art/pass { draw_pass }
import ./art/scenery { Scenery }
import ./canvas
import ./own_cord { TyingControls }
import ./playback
import ./rules/rafter { HungCord }

fn animate_pass(element: HTMLCanvasElement) {
  scenery = Scenery()

  // A paused story doesn't change, so nothing else would repaint a canvas that the browser wiped.
  element.on_contextrestored(_ => canvas.show(element, draw_pass(scenery, playback.story)))
  loop {
    shown = playback.story
    canvas.show(element, draw_pass(scenery, shown))
    await until playback.story != shown
  }
}

fn animate_close_up(element: HTMLCanvasElement) {
  element.on_contextrestored(_ => canvas.show(element, draw_close_up(playback.story)))
  loop {
    shown = playback.story
    canvas.show(element, draw_close_up(shown))
    await until playback.story != shown
  }
}

pub view Stage() {
  <div class="stage">
    // The whole picture is a shortcut for a pointer. A keyboard has the cords' own buttons.
    <div class="pass" role="presentation" on.click={playback.touch_pass()}>
      <canvas
        id="pass"
        width="480"
        height="270"
        role="img"
        aria-label="The mountain pass, and the clouds above it"
        on.mount={await animate_pass(element)}
      ></canvas>
    </div>
    <div class="close-up">
      <canvas
        id="close-up"
        width="128"
        height="270"
        role="img"
        aria-label="A close view of what he has at hand"
        on.mount={await animate_close_up(element)}
      ></canvas>
      match playback.story.cord_out {
        none => <Cords/>
        some(:tying(_)) => <TyingControls/>
        some(:feeling(feeling)) => <HungCordOut hung={feeling.hung}/>
      }
    </div>
  </div>
}

// The buttons stay between bundles, so that a keyboard doesn't lose its place.
view Cords() {
  live is_carrying = playback.story.stage == :carrying

  <div class="cords" class.untouched={@is_carrying and playback.story.reading is none}>
    for index, cord in playback.story.bundle.cords key index {
      <button
        aria-label={
          if @is_carrying { "Feel the cord of {cord.good.plural}" } else { "No cord to feel" }
        }
        aria-disabled={not @is_carrying}
        on.click={playback.touch(cord.good)}
      >
        <div class="outline"></div>
        if @is_carrying { <span>{cord.good.plural}</span> }
      </button>
    }
  </div>
}

view HungCordOut(hung: HungCord) {
  <div class="cords">
    <button
      id="cord-out"
      aria-label="Feel the cord of {hung.cord.good.plural}"
      on.click={playback.touch_hung(hung)}
    >
      <div class="outline"></div>
      <span>{hung.cord.good.plural}</span>
    </button>
  </div>
}
