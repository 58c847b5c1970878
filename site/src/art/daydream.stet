// Drawing what he imagines: the counted things overhead, and their country along the horizon.
import ../rules/bundle { Place }
import ../rules/flock { arrange, figure_width, sky_height }
import ../rules/guesses { Figure }
import ../rules/story { Story }
import ../rules/vision { Change, change_in, rise_of_place, solidity }
import ./cloud { Vapor, puff }
import ./ink { Ink, Wash, unwashed }
import ./picture { Picture }

const beat_ms = 140
const place_zoom = 3

// A place is tinted, and runs off both edges, so that nobody takes it for part of the count.
table tint_of(place: Place) -> Str {
  :sea    => "ksbbyreg"
  :forest => "ksgggreg"
  :desert => "kseyyreg"
  :cusco  => "ksrryreg"
}

// Gives how many pixels it travels in a second, and how high it heaves.
table motion_of(place: Place) -> (Int, F64) {
  :sea    => (14, 5.0)
  :forest => (0, 2.0)
  :desert => (3, 1.0)
  :cusco  => (0, 0.0)
}

fn vapor_of(figure: Figure?) -> Vapor {
  if figure is some(known) { Vapor(known) } else { puff }
}

fn blend(change: Change) -> Vapor {
  vapor_of(change.from).toward(vapor_of(change.to), change.share)
}

fn rounded(amount: F64) -> Int {
  amount.round().to_int() else panic("an amount isn't a number")
}

pub fn draw_count(edit frame: Picture, story: Story) {
  reading = story.reading_on_show() else return
  beat = story.clock_ms / beat_ms
  spots = arrange(reading.cord.count, reading.tally(), beat)
  zoom = spots.first()?.zoom else return
  vapor = blend(change_in(story, :good(reading.cord.good)))
  sixteenths = rounded(solidity(story) * 16.0)
  clouds = List.filled_by(3, kind => vapor.condense(zoom, beat / 2 + 3 * kind).thinned(sixteenths))
  for index, spot in spots {
    frame.paste(clouds[index % clouds.size], spot.x - 1, spot.y - 1, unwashed)
  }
}

pub fn draw_place(edit frame: Picture, story: Story, camera: Int) {
  rise = rise_of_place(story)
  if rise == 0.0 { return }
  place = story.reading_on_show()?.cord.good.place else return
  (speed, heave) = motion_of(place)
  tile = blend(change_in(story, :place(place))).condense(place_zoom, story.clock_ms / beat_ms / 2)
  wash = unwashed.toward(Wash(tint_of(place)), 4)
  pitch = figure_width * place_zoom - 2
  shift = story.clock_ms * speed / 1000 - camera / 5
  for column in -1..=frame.width / pitch {
    index = column - shift.floor_div(pitch)
    swell = heave * (1.0 + (F64(story.clock_ms) / 600.0 + F64(index) * 1.3).sin())
    top = sky_height + 1 + rounded(swell + (1.0 - rise).pow(2.0) * 75.0)
    left = column * pitch + shift.floor_mod(pitch)
    frame.paste(tile, left, top, wash)
    frame.paste(mist(pitch), left, top + tile.height - 7, wash)
  }
}

// The bank of cloud that a place stands in, which fills the valley behind the hills.
fn mist(width: Int) -> Picture {
  var bank = Picture(width + 16, 40)
  for drop, ink in [Ink.sky, Ink.wool] {
    for lump in 0..5 {
      bank.disc(8 + lump * width / 4, 9 + drop + lump % 2 * 2, 8, ink)
    }
  }

  bank.box(0, 12, bank.width, bank.height, :wool)
  bank
}
