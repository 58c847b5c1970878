import ./captions { Captions }
import ./playback
import ./rules/narration
import ./stage { Stage }

view Page() {
  <main>
    <header>
      <h1>"What the Cords Carry"</h1>
      <p class="dateline">{narration.dateline(playback.story)}</p>
    </header>
    <Stage/>
    <Captions/>
  </main>
}
