// The words under the stage: what's happening, and what he makes of it.
import ./art/cloud { sprite_of }
import ./canvas { Drawing }
import ./playback
import ./rules/bundle { Subject }
import ./rules/narration
import ./rules/vision { change_in }

pub view Captions() {
  <p class="news" role="status">{narration.news(playback.story)}</p>
  <div class="thoughts" aria-live="polite" aria-busy={playback.story.is_counting_cord_on_show()}>
    if playback.story.reading_on_show() is some(reading) {
      <section id="count">
        <h2>{narration.headline(reading)}</h2>
        if reading.is_done { <Thought subject={:good(reading.cord.good)}/> }
      </section>
      if reading.is_done {
        <section id="place">
          <h2>"from {reading.cord.good.place.title}"</h2>
          <Thought subject={:place(reading.cord.good.place)}/>
        </section>
      }
    } else {
      <p class="aside">
        "An Inca relay runner carries the news of the whole empire, and has seen none of it. Whatever the cords count, he pictures in the clouds, out of things that he knows."
      </p>
      <p class="aside">
        "A cord is read downward: hundreds, then tens, then a long knot with a turn for each one. A lone one is a figure of eight, and bare cord is zero."
      </p>
    }
  </div>
}

// Describes the shape that the clouds have, or are taking.
view Thought(subject: Subject) {
  figure = change_in(playback.story, subject).to else return

  <ul class="ingredients" aria-label="Pictured from">
    for shape in narration.ingredients(figure) key narration.title_of(shape) {
      <li><Drawing picture={sprite_of(shape).enlarged(2)}/>{narration.title_of(shape)}</li>
    }
  </ul>
  <p>{figure.thought}</p>
}
