import ../rules/bundle { for_errand }
import ../rules/helpers { picturing, play_until, wamans_fish }
import ../rules/life { Life }
import ../rules/story { Stage }
import ./digits { numeral }
import ./helpers as art_helpers { cropped, read_cord, shows }
import ./ink { unwashed }

// Returns the strip of the close view that one of its three cords hangs in.
fn cord_at(frame: Picture, place: Int) -> Picture {
  cropped(frame, 27 + 35 * place, 0, 15, frame.height)
}

test "the close-up has each cord's own count, and the knots that he has felt turn white" {
  set_time_limit(120s)
  for errand in 0..42 {
    (life, touched) = (Life { errand }, errand % 3)
    cords = Story(life).bundle.cords
    frame = draw_close_up(picturing(life, cords[touched].good))
    for index, dye in [Ink.maize, Ink.berry, Ink.sky] {
      expect read_cord(cord_at(frame, index), if index == touched { :wool } else { dye })
        == cords[index].count
    }
  }
}

test "the knots below his thumb keep their color until he reaches them" {
  var story = Story(Life {})
  play_until(edit story, :carrying)
  for _ in 0..2 { story.touch(:crab) }
  expect read_cord(cord_at(draw_close_up(story), 2), :sky) == 26
  for _ in 0..2 { story.touch(:crab) }
  expect read_cord(cord_at(draw_close_up(story), 2), :sky) == 6
}

test "the margin names the hundreds, the tens and the ones" {
  frame = draw_close_up(picturing(Life {}, :fish))
  for (worth, top) in [(100, 34), (10, 58), (1, 159)] {
    var label = Picture(16, 5)
    label.box(0, 0, 16, 5, :night)
    label.paste(numeral(worth, :sky), 0, 0, unwashed)
    expect cropped(frame, 4, top + 4, 16, 5) == label
  }
}

test "a gift is shown close up" {
  var story = picturing(Life { errand: 1 }, :jaguar)
  play_until(edit story, :gift_given(:good(:jaguar)))
  expect shows(draw_close_up(story), real_sprite(:good(:jaguar)).enlarged(5))
}

test "Mayta's duck has a head that differs from the glow, and from the dark" {
  var story = Story(Life { errand: 27 })
  play_until(edit story, :farewell)
  frame = draw_close_up(story)
  (head, neck, glow) = (frame.at(76, 115), frame.at(76, 127), frame.at(50, 122))
  expect neck == :wool and glow == :slate
  expect head != glow and head != :night
}

// Says whether all of the emblem can be told from what's behind it. Its black can't, so that may
// only be a line or a dot beside a color.
fn stands_out_whole(story: Story) -> Bool {
  emblem = emblem_for(story) else return false
  view = cropped(draw_close_up(story), 0, 15, 128, 240)
  var layer = Picture(view.width, view.height), backdrop = Set<Ink?>()
  layer.paste_centered(emblem.enlarged(5), view.width / 2, view.height / 2)
  for y in 0..view.height {
    for x in 0..view.width {
      if layer.at(x, y) is none { backdrop.add(view.at(x, y)) }
    }
  }

  shows(view, emblem.enlarged(5)) and every y in 0..emblem.height {
    every x in 0..emblem.width {
      if emblem.at(x, y) == :night {
        [(x - 1, y), (x + 1, y), (x, y - 1), (x, y + 1)].any(
          beside => emblem.at(beside.0, beside.1) is some(ink) and ink != :night
        )
      } else {
        not backdrop.has(emblem.at(x, y))
      }
    }
  }
}

test "the trumpet, the fire, every pet and every gift stand out whole in the close view" {
  set_time_limit(120s)
  var scenes: List<(Story, Stage)> = [(Story(Life {}), :announced), (Story(Life {}), :resting)]
  for errand in [13, 27, 41] { scenes.push((Story(Life { errand }), :farewell)) }

  // A traveler ends each of these, and their bundles come from the four places.
  for errand in [1, 4, 11, 18] {
    bundle = for_errand(errand)
    for cord in bundle.cords {
      scenes.push((picturing(Life { errand }, cord.good), :gift_given(:good(cord.good))))
    }

    life = Life { errand, keepsakes: [:good(bundle.cords[0].good)] }
    scenes.push((Story(life), :gift_given(:place(bundle.place))))
  }

  var spoiled = List<(Int, Stage)>()
  for (start, stage) in scenes {
    var story = copy start
    play_until(edit story, stage)
    if not stands_out_whole(story) { spoiled.push((story.bearer.errand, stage)) }
  }

  expect spoiled == []
}

test "his own cord hangs alone, and shows each count as soon as it's tied, with its numeral" {
  set_time_limit(120s)
  var story = Story(Life { felt: [:fish] })
  story.take_out_own_cord()
  for count in 0..=140 {
    frame = draw_close_up(story)
    expect read_cord(cord_at(frame, 1), :wool) == count and frame.at(69, 20) == :berry
    expect read_cord(cord_at(frame, 0), :maize) == 0 and read_cord(cord_at(frame, 2), :sky) == 0

    var foot = Picture(128, 48)
    foot.box(0, 0, foot.width, foot.height, :night)
    foot.paste_centered(numeral(count, :wool).enlarged(2), 69, 8)
    expect cropped(frame, 0, 222, 128, 48) == foot
    story.take_step(:tie(:one))
  }
}

test "Waman's cord is still red in Kusi's hands, and Kusi's own is green" {
  var story = Story(Life { errand: 14, felt: [:crab], rafter: [wamans_fish] })
  story.touch_hung(wamans_fish)
  expect read_cord(cord_at(draw_close_up(story), 1), :berry) == 102
  story.take_out_own_cord()
  expect draw_close_up(story).at(69, 20) == :moss
}
