import widgets/dialog
import widgets/toasts
import ./audio { BrowserSpeaker, Speaker }
import ./captions { Captions }
import ./hung_cords { HungCords }
import ./own_cord { TakeOutOrPutAway }
import ./playback
import ./rules/narration
import ./saving
import ./stage { Stage }
import ./wall { Wall }

with Speaker = BrowserSpeaker {}

claim before playback.begin_again() { dialog.confirm returned true }

// Nothing else can erase his life behind that question's back.
claim never uses Storage.set except [playback.begin_again, playback.save_changes_since]

// Nor is a save written over until it has been looked at for anything that would be lost.
claim before Storage.set {
  saving.shared_save.tell_of_any_loss called or dialog.confirm returned true
}

action ask_to_begin_again() {
  skip if running

  detail = "Waman will be sixteen, with nothing on his wall, his cord or the rafter."
  if await dialog.confirm(
    "Begin again?",
    detail: detail,
    accept: "Forget it all",
    is_destructive: true,
  ) {
    playback.begin_again()
  }
}

view Page() {
  <main>
    <header>
      <h1>"What the Cords Carry"</h1>
      <p class="dateline">{narration.dateline(playback.story)}</p>
      <Controls/>
    </header>
    <Stage/>
    <TakeOutOrPutAway/>
    <Captions/>
    <Wall life={playback.story.life}/>
    <HungCords rafter={playback.story.life.rafter}/>
    <footer>
      <p class="aside">
        "The runners were called chaskis, their shell a pututu, and the cords a khipu. The way of knotting numbers is real, and the messages are invented."
      </p>
      <div class="controls"><button on.click={ask_to_begin_again()}>"Begin again"</button></div>
    </footer>
    <dialog.ConfirmDialog/>
    <toasts.ToastList/>
  </main>
}

view Controls() {
  live has_cord_out = playback.story.cord_out is not none

  <div class="controls">
    <button
      aria-pressed={playback.pace == :paused}
      aria-disabled={@has_cord_out}
      on.click={playback.toggle(:paused)}
    >
      "Pause"
    </button>
    <button
      aria-pressed={playback.pace == :hurried}
      aria-disabled={@has_cord_out}
      on.click={playback.toggle(:hurried)}
    >
      "Hurry to the next visitor"
    </button>
    <button aria-pressed={audio.is_on} on.click={audio.toggle()}>"Sound"</button>
  </div>
}
