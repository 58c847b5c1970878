// The rafter, and the cords that earlier runners have left on it.
import ./art/cast { tunic_of }
import ./art/khipu { draw_hung_cord }
import ./canvas { Drawing }
import ./rules/life { home_of, name_of }
import ./rules/rafter { HungCord }

pub view HungCords(rafter: [HungCord]) {
  <section class="rafter">
    <h2>"On the rafter"</h2>
    if rafter.is_empty() {
      <p class="aside">
        "No cords yet. Once he has felt a count to its end, tie a cord of his own. It's hung here when he goes, for later runners to read."
      </p>
    }
    <ul>
      for index, hung in rafter key index { <li><Hung hung={hung}/></li> }
    </ul>
  </section>
}

view Hung(hung: HungCord) {
  dye = tunic_of(home_of(hung.generation))

  // A drawing is painted only once, so it needs a new key when another cord takes this place.
  <Drawing key="{hung.cord.count} {dye.name}" picture={draw_hung_cord(hung.cord, dye)}/>
  <span>"{name_of(hung.generation)}'s"</span>
  <span>{hung.cord.good.plural}</span>
}
