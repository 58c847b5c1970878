// The panel beside the pass. It shows the bundle or a cord that's out, and an emblem at other
// times.
import ../rules/life { Home }
import ../rules/sights { Thing }
import ../rules/story { Story }
import ./familiar_sprites { familiar_sprite }
import ./ink { Ink, dither }
import ./khipu { draw_khipu, dye_of }
import ./picture { Picture }
import ./real_sprites { real_sprite }

const conch = Picture.parse("""
  .........w...........
  ......w..ww..........
  ......ww.www.........
  ...w.wwwywwwwww......
  ..wwywwwywwwwwwwww...
  yywwywwwywwwwwwwwwwww
  ..wwywwwywwwwwwyyyrrw
  ...y.ywwywwyyyrrrrrw.
  ......yy.wyrrrrrrww..
  ......y..wrrrrrrww...
  .........wrrrrww.....
  ........wwwwww.......
  ........ww...........
  """)

table pet_of(home: Home) -> Thing {
  :herder => :llama
  :weaver => :cavy
  :fowler => :duck
}

fn emblem_for(story: Story) -> Picture? {
  if story.cord_out is not none { return none }
  flame = familiar_sprite(:flame)
  match story.stage {
    :carrying | :handing_over => none
    :announced => conch
    :gift_given(gift) => real_sprite(gift)
    :farewell => familiar_sprite(pet_of(story.life.home()))
    else => if story.clock_ms / 360 % 2 == 0 { flame } else { flame.mirrored() }
  }
}

pub fn draw_close_up(story: Story) -> Picture {
  var frame = Picture(128, 270)
  frame.box(0, 0, frame.width, frame.height, :night)
  dye = dye_of(story.life.generation())
  draw_woven_band(edit frame, 0, dye)
  if emblem_for(story) is some(emblem) {
    draw_glow(edit frame)
    frame.paste_centered(emblem.outlined().enlarged(5), frame.width / 2, frame.height / 2)
    draw_woven_band(edit frame, frame.height - 10, dye)
  } else {
    draw_khipu(edit frame, story)
  }

  frame
}

fn draw_woven_band(edit frame: Picture, top: Int, dye: Ink) {
  for x in 0..frame.width {
    step = 2 * (x / 2 % 8 - 4).abs()
    frame.box(x, top, 1, 10, :slate)
    frame.box(x, top, 1, step, dye)
    frame.box(x, top + step, 1, 2, :maize)
  }
}

fn draw_glow(edit frame: Picture) {
  for y in 0..frame.height {
    for x in 0..frame.width {
      distance_squared = (x - frame.width / 2).pow(2) + (y - frame.height / 2).pow(2)
      if dither(x, y, 20 - distance_squared / 180) { frame.dot(x, y, :slate) }
    }
  }
}
