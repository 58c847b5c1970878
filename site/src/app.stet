import browser
import ./art/pass { draw_pass }
import ./art/scenery { Scenery }
import ./canvas
import ./playback

fn animate(element: HTMLCanvasElement) {
  scenery = Scenery()
  loop {
    canvas.show(element, draw_pass(scenery, playback.story))
    _ = await Window.next_frame()
  }
}

view Page() {
  <main>
    <h1>"What the Cords Carry"</h1>
    <canvas
      id="pass"
      width="480"
      height="270"
      role="img"
      aria-label="The pass"
      on.mount={await animate(element)}
    ></canvas>
  </main>
}
