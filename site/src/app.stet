import ./captions { Captions }
import ./playback
import ./rules/narration
import ./stage { Stage }

view Page() {
  <main>
    <header>
      <h1>"What the Cords Carry"</h1>
      <p class="dateline">{narration.dateline(playback.story)}</p>
      <Controls/>
    </header>
    <Stage/>
    <Captions/>
  </main>
}

view Controls() {
  <div class="controls">
    <button aria-pressed={playback.pace == :paused} on.click={playback.toggle(:paused)}>
      "Pause"
    </button>
    <button aria-pressed={playback.pace == :hurried} on.click={playback.toggle(:hurried)}>
      "Hurry to the next visitor"
    </button>
  </div>
}
