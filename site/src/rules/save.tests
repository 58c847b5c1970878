import json { Json }
import ./bundle { Cord, Good, Subject }
import ./helpers { play, play_until }
import ./narration
import ./rafter { HungCord }
import ./story { Story }
import ./tying { OwnCord }

// None of these is a keepsake, a memory, a cord of his own, a hung cord or a list.
table Junk       | text: Str {
  word           | `"horse"`
  number         | `7`
  empty          | `{}`
  unknown_thing  | `{"good":"horse"}`
  two_things     | `{"good":"fish","good":"crab"}`
  too_many       | `{"good":"crab","count":141}`
  hung_horses    | `{"generation":1,"cord":{"good":"horse","count":5}}`
  hung_bare      | `{"generation":0,"cord":{"good":"fish","count":0}}`
  hung_by_nobody | `{"generation":-1,"cord":{"good":"fish","count":5}}`
}

type Entry<T> = sound(T) | junk(Junk)
type Listed<T> = missing | no_list(Junk) | entries(List<Entry<T>>)

fn written<T: Json>(entry: Entry<T>) -> Text {
  match entry {
    :sound(value) => json.encode(value)
    :junk(junk) => junk.text
  }
}

fn member<T: Json>(name: Str, listed: Listed<T>) -> Text {
  match listed {
    :missing => ""
    :no_list(junk) => ",\"{name}\":{junk.text}"
    :entries(entries) => ",\"{name}\":[{entries.map(entry => written(entry)).join(",")}]"
  }
}

fn sound_ones<T: Copy>(listed: Listed<T>) -> List<T> {
  :entries(entries) = listed else return []
  entries.filter_map(entry => if entry is :sound(value) { some(value) } else { none })
}

fn first_of_each<T: Equal + Copy>(items: [T]) -> List<T> {
  places = List.filled_by(items.size, place => place)
  places.filter(place => items.find(items[place]) == place).map(place => items[place])
}

fn has_junk<T>(listed: Listed<T>) -> Bool {
  listed is :no_list(_) or (listed is :entries(entries) and entries.any(entry => entry is :junk(_)))
}

test "whatever is wrong with a save's entries, the rest are kept in order, and it's known" (
  errand: u16,
  keepsakes: Listed<Subject>,
  felt: Listed<Good>,
  tied: Entry<OwnCord>?,
  rafter: Listed<HungCord>,
) {
  lists = member("keepsakes", keepsakes) + member("felt", felt) + member("rafter", rafter)
  own = if tied is some(entry) { ",\"tied\":{written(entry)}" } else { "" }
  hung = sound_ones(rafter)
  life = Life {
    errand,
    keepsakes: first_of_each(sound_ones(keepsakes)),
    felt: first_of_each(sound_ones(felt)),
    tied: if tied is some(:sound(cord)) { some(cord) } else { none },
    rafter: hung[max(hung.size - 7, 0)..],
  }

  is_damaged = has_junk(keepsakes) or has_junk(felt) or has_junk(rafter) or tied is some(:junk(_))
  expect read_save("\{\"errand\":{errand}{lists}{own}}")
    == Save { life, is_whole: not is_damaged and hung.size <= 7 }

  // What was kept is a sound save.
  expect read_save(json.encode(life)) == Save { life, is_whole: true }
}

test "of more than seven good hung cords, the last seven are kept" {
  cords = List.filled_by(9, runner => HungCord {
    generation: runner,
    cord: Cord { good: :cup, count: 5 },
  })

  entries = cords.flat_map(hung => [Entry.sound(hung), :junk(:hung_horses)])
  for rafter in [json.encode(cords), "[{entries.map(entry => written(entry)).join(",")}]"] {
    expect read_save("\{\"errand\":140,\"rafter\":{rafter}}")
      == Save { life: Life { errand: 140, rafter: cords[2..] }, is_whole: false }
  }
}

test "an unknown or repeated name, a null, or an entry of any depth, loses just that part" {
  deep = "[".repeat(5000) + "]".repeat(5000)
  rest = each(`"raftr":[]`, `"errand":3`, `"felt":[null]`, `"felt":null`, "\"rafter\":[{deep}]")
  expect read_save("\{\"errand\":3,\"keepsakes\":[\{\"place\":\"sea\"}],{rest}}")
    == Save { life: Life { errand: 3, keepsakes: [:place(:sea)] }, is_whole: false }
}

test "a part that's missing, or no cord of his own, is no loss" {
  text = each(`{}`, `{"errand":0,"keepsakes":[]}`, `{"tied":null}`)
  expect read_save(text) == Save { life: Life {}, is_whole: true }
}

test "nothing is kept of a save that isn't one, or whose errand can't be read" {
  for text in ["", "knots", "null", "28", "[]", `{"errand":28,"keepsakes":[`] {
    expect read_save(text) is none
  }

  for errand in ["-3", "2.5", "null", `"two"`, "[2]", "1000000001", "99999999999999999999"] {
    for felt in ["fish", "horse"] {
      expect read_save("\{\"errand\":{errand},\"felt\":[\"{felt}\"]}") is none
    }
  }
}

test "any life that opens can have its cords taken out, and its errand run to the end" (
  life: Life,
) {
  save = read_save(json.encode(life)) else {
    expect life.errand > 1_000_000_000
    return
  }

  var story = Story(save.life)
  for hung in save.life.rafter {
    story.touch_hung(hung)
    play(edit story, 15_000)
    expect narration.news(story).contains(save.life.name())
  }

  story.take_out_own_cord()
  story.take_step(:tie(:one))
  story.put_away()
  play_until(edit story, :resting)
  play_until(edit story, :carrying)
  expect story.life.errand == life.errand + 1
}
