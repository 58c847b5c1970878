// The parts of the pass that don't move, furnished with everything that a runner knows.
import ../rules/bundle { Subject }
import ../rules/life { Home }
import ../rules/sights { hillside, roadside }
import ./familiar_sprites { familiar_sprite }
import ./ink { dither, speckle, unwashed }
import ./lighting { light_on, light_on_grass }
import ./picture { Picture }
import ./real_sprites { real_sprite }
import ./sky
import ./terrain { hill_top, masonry_ink, road_top }

const hut_centers = [166, 1530]
const cairn_x = 850

// His keepsakes stand on a low wall beside his own hut, which ends here.
const wall_end = 136
const wall_height = 10

// Painting this takes a while, so it's done once and kept.
pub type Scenery { pub readonly sky: Picture, peaks: Picture, hills: Picture, road: Picture }

pub fn Scenery.new() -> Scenery {
  var hills = terrain.paint_hills(), road = terrain.paint_road()
  for sight in hillside {
    sprite = familiar_sprite(sight.thing).outlined()
    ground = hill_top(sight.x + sprite.width / 2) + 3
    hills.paste(sprite, sight.x, ground - sight.lift - sprite.height, unwashed)
  }

  for x in hut_centers { paint_hut(edit road, x) }
  paint_cairn(edit road)
  paint_wall(edit road)
  Scenery { sky: sky.paint_bands(), peaks: terrain.paint_peaks(), hills, road }
}

fn paint_hut(edit road: Picture, center: Int) {
  floor = road_top(center)
  for up in 1..=28 {
    half = 25 - up / 9
    for x in center - half..=center + half {
      is_dark = (x - center - 6).abs() < 7 - up / 10 and up < 24 or (x - center).abs() == half
      road.dot(x, floor - up, if is_dark or up > 26 { :night } else { masonry_ink(x, 30 - up) })
    }
  }

  paint_thatch(edit road, center, floor - 50)
}

fn paint_thatch(edit road: Picture, center: Int, top: Int) {
  for down in 0..23 {
    half = 10 + down - down / 7
    for x in center - half..=center + half {
      is_edge = down == 0 or (x - center).abs() == half
      is_straw_end = down % 7 >= 7 - speckle(x, down / 7, 3)
      is_shaded = x - center > half / 2 and dither(x, down, 6)
      road.dot(
        x,
        top + down,
        if is_edge { :night } else if is_straw_end or is_shaded { :earth } else { :maize },
      )
    }
  }
}

fn paint_wall(edit road: Picture) {
  for x in 22..wall_end {
    for y in 0..wall_height {
      road.dot(x, road_top(x) - wall_height + y, masonry_ink(x, y))
    }
  }
}

// Whoever crosses a pass adds a stone to the heap at its top.
fn paint_cairn(edit road: Picture) {
  for row in 0..5 {
    for stone in 0..=row {
      x = cairn_x + 6 * stone - 3 * row + speckle(stone, row, 2)
      y = road_top(cairn_x) - 19 + 4 * row
      road.disc(x, y, 3, :night)
      road.disc(x, y, 2, if speckle(row, stone, 3) == 0 { :sky } else { :earth })
    }
  }
}

// `camera` is how far the view has moved along the road. The peaks are lowered by `sunk` pixels.
pub fn Scenery.draw_peaks(self, edit frame: Picture, camera: Int, sunk: Int, clock_ms: Size) {
  frame.paste(@peaks, -camera / 10, sunk, light_on(:peaks, clock_ms))
}

pub fn Scenery.draw_land(self, edit frame: Picture, camera: Int, clock_ms: Size) {
  wash = light_on_grass(clock_ms)
  frame.paste(@hills, -camera * 2 / 5, 0, wash)
  frame.paste(@road, -camera, 0, wash)
}

pub fn draw_roadside(edit frame: Picture, home: Home, camera: Int, clock_ms: Size) {
  wash = light_on(:people, clock_ms)
  for sight in roadside(home) {
    has_turned = match sight.thing {
      :flame => clock_ms / 180 % 2 == 0
      :llama | :fox | :cavy | :duck | :frog =>
        speckle(sight.x, (clock_ms + 37 * sight.x) / 2500, 2) == 0
      else => false
    }

    sprite = familiar_sprite(sight.thing).outlined()
    top = road_top(sight.x + sprite.width / 2) - sight.lift - sprite.height + 1
    frame.paste(if has_turned { sprite.mirrored() } else { sprite }, sight.x - camera, top, wash)
  }
}

pub fn draw_keepsakes(edit frame: Picture, keepsakes: [Subject], camera: Int) {
  for index, subject in keepsakes {
    sprite = real_sprite(subject).outlined()
    x = wall_end - 12 - 22 * index - sprite.width / 2
    frame.paste(sprite, x - camera, road_top(x) - wall_height - sprite.height + 1, unwashed)
  }
}
