// The list of his keepsakes, each with the cloud that it put right.
import ./art/cloud { Vapor }
import ./art/picture { Picture }
import ./canvas { Drawing }
import ./rules/bundle { Subject }
import ./rules/imagination { imagine }
import ./rules/keepsakes { keepsake_for }
import ./rules/life { Life }

fn before_and_after(life: Life, subject: Subject) -> Picture {
  var card = Picture(112, 42)
  card.box(0, 0, card.width, card.height, :sky)
  guess = imagine(Life { ..life, keepsakes: [] }, subject)
  card.paste_centered(Vapor(guess).condense(2, 0), 26, 21)
  card.paste_centered(Picture.parse("s..\nss.\nsss\nss.\ns.."), 56, 21)
  card.paste_centered(Vapor(imagine(life, subject)).condense(2, 0), 86, 19)
  card.enlarged(2)
}

pub view Wall(life: Life) {
  <section class="wall">
    <h2>"On {life.name()}'s wall"</h2>
    if life.keepsakes.is_empty() {
      <p class="aside">
        "Nothing yet. Once in a long while a traveler leaves him something real, and that part of his sky is put right for good."
      </p>
    }
    <ul key={life.generation()}>
      for subject in life.keepsakes key keepsake_for(subject).object {
        <li>
          <Drawing picture={before_and_after(life, subject)}/>
          <p>{keepsake_for(subject).object}</p>
        </li>
      }
    </ul>
  </section>
}
