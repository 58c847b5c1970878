// The rafter, and the cords that earlier runners have left on it.
import ./art/khipu { draw_hung_cord, dye_of }
import ./canvas { Drawing }
import ./playback
import ./rules/life { name_of }
import ./rules/rafter { HungCord }

pub view HungCords(rafter: [HungCord]) {
  <section class="rafter">
    <h2>"On the rafter"</h2>
    if rafter.is_empty() {
      <p class="aside">
        "No cords yet. Once he has felt a count to its end, tie a cord of his own. It's hung here when he goes, for later runners to read."
      </p>
    }
    <ul>
      for index, hung in rafter key index { <li><Hung hung={hung}/></li> }
    </ul>
  </section>
}

view Hung(hung: HungCord) {
  fn feel() {
    if not playback.story.can_have_cord_out() { return }
    playback.touch_hung(hung)
    Window.focus("cord-out")
    Window.scroll_into_view("pass")
  }

  (name, things) = (name_of(hung.generation), hung.cord.good.plural)
  dye = dye_of(hung.generation)

  <button
    aria-label="Feel {name}'s cord of {things}"
    aria-disabled={not playback.story.can_have_cord_out()}
    on.click={feel()}
  >
    // A drawing keeps its first picture, so it needs a new key when another cord takes this place.
    <Drawing key="{hung.cord.count} {dye.name}" picture={draw_hung_cord(hung.cord, dye)}/>
    <span>"{name}'s"</span>
    <span>{things}</span>
  </button>
}
