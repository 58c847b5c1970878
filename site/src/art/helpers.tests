import ../rules/flock { Spot, figure_height, figure_width, sky_height }
import ../rules/guesses { Figure }
import ../rules/sights { Thing }
import ../rules/story { Story }
import ./daydream { draw_count }
import ./familiar_sprites { familiar_sprite }
import ./ink { Ink, unwashed }
import ./picture { Picture }
import ./real_sprites { real_sprite }
import ./terrain { pass_width }

// Counts the separate patches of marked pixels, as an eye would. Corners count as touching.
pub fn count_patches(width: Int, height: Int, is_marked: fn(Int, Int) -> Bool) -> Int {
  var unvisited = List.filled_by(width * height, i => is_marked(i % width, i / width))
  var patches = 0
  for start in 0..width * height {
    if not unvisited[start] { continue }
    patches += 1
    var pending: List<(Int, Int)> = [(start % width, start / width)]
    while pending.pop() is some((x, y)) {
      if not (0 <= x < width and 0 <= y < height and unvisited[y * width + x]) { continue }
      unvisited[y * width + x] = false
      for neighbor in 0..9 { pending.push((x + neighbor % 3 - 1, y + neighbor / 3 - 1)) }
    }
  }

  patches
}

// Counts the separate things that are drawn on a clear layer.
pub fn patches_on(layer: Picture) -> Int {
  count_patches(layer.width, layer.height, (x, y) => layer.at(x, y) is not none)
}

// Returns the counted clouds, with nothing behind them.
pub fn count_layer(story: Story) -> Picture {
  var layer = Picture(pass_width, sky_height)
  draw_count(edit layer, story)
  layer
}

pub fn is_at(frame: Picture, sprite: Picture, left: Int, top: Int) -> Bool {
  every y in 0..sprite.height {
    every x in 0..sprite.width {
      sprite.at(x, y) is none or sprite.at(x, y) == frame.at(left + x, top + y)
    }
  }
}

pub fn shows(frame: Picture, sprite: Picture) -> Bool {
  // Trying one pixel first rules out most places quickly.
  (across, down) = (sprite.width / 2, sprite.height / 2)
  middle = sprite.at(across, down)
  any y in 0..frame.height {
    any x in 0..frame.width {
      (middle is none or frame.at(x + across, y + down) == middle) and is_at(frame, sprite, x, y)
    }
  }
}

pub fn cropped(picture: Picture, left: Int, top: Int, width: Int, height: Int) -> Picture {
  var part = Picture(width, height)
  part.paste(picture, -left, -top, unwashed)
  part
}

// A plain model of a cloud: the drawings from his road and his wall, pasted together. It calls
// nothing in cloud.stet, so that a slip there can't change it too.
pub fn collage(figure: Figure) -> Picture {
  var sheet = Picture(figure_width, figure_height)
  for piece in figure.pieces {
    match piece.shape {
      :familiar(thing) => {
        var sprite = familiar_sprite(thing)
        if piece.turn == :mirrored { sprite = sprite.mirrored() }
        if piece.turn == :upended { sprite = sprite.upended() }
        sheet.paste(sprite, piece.x, piece.y, unwashed)
      }
      :real(subject) => {
        sprite = real_sprite(subject)
        sheet.paste(
          sprite,
          (sheet.width - sprite.width) / 2,
          sheet.height - sprite.height,
          unwashed,
        )
      }
    }
  }

  sheet
}

// Says whether a cloud is lit where a drawing is colored, and dark where it's black or clear. At an
// even zoom no pixel is in the middle of one of the drawing's, so there the edge may billow out.
pub fn has_shape_of(drawing: Picture, zoom: Int, is_lit: fn(Int, Int) -> Bool) -> Bool {
  every y in 0..drawing.height {
    every x in 0..drawing.width {
      is_bright = is_lit(x * zoom + zoom / 2, y * zoom + zoom / 2)
      match drawing.at(x, y) {
        some(ink) => is_bright == (ink != :night)
        none => not is_bright or (zoom % 2 == 0 and cropped(drawing, x, y, 2, 2) != Picture(2, 2))
      }
    }
  }
}

// Says whether the cloud at a spot has a drawing's shape. Nothing else there may be as pale.
pub fn has_cloud_like(frame: Picture, spot: Spot, drawing: Picture) -> Bool {
  has_shape_of(
    drawing,
    spot.zoom,
    (x, y) => frame.at(spot.x + x, spot.y + y) is some(:wool | :maize | :sky),
  )
}

pub fn shows_thing(frame: Picture, thing: Thing) -> Bool {
  sprite = familiar_sprite(thing)

  // The moon is all one color, so unless the yellow has to stop at its edge, thatch would pass for
  // it.
  if thing == :moon {
    moon = sprite.enlarged(2)
    return any top in 0..sky_height {
      any left in 0..pass_width {
        has_shape_of(moon, 1, (x, y) => frame.at(left + x, top + y) == :maize)
      }
    }
  }

  [sprite.outlined(), sprite.outlined().mirrored(), sprite.enlarged(2)].any(
    form => shows(frame, form)
  )
}

// Reads the knots of one ink as a visitor would, from a picture that has just one cord in it. The
// hundreds, the tens and the ones each have a stretch of rows between the dotted lines.
pub fn read_cord(strip: Picture, ink: Ink) -> Int {
  [(100, 34, 58), (10, 58, 159), (1, 159, 222)].sum(((worth, top, bottom)) => {
    stretch = cropped(strip, 0, top, strip.width, bottom - top)
    digit = if worth == 1 { ones_in(stretch, ink) } else { bumps_in(stretch, ink) }
    expect digit <= 9
    worth * digit
  })
}

// A knot is wider than the cord's three strands.
fn bumps_in(stretch: Picture, ink: Ink) -> Int {
  columns = List.filled_by(stretch.width, x => x)
  count_patches(1, stretch.height, (_, y) => columns.count(x => stretch.at(x, y) == ink) > 3)
}

// A lone one has to be a figure of eight. Only that has holes in it, one in each of its two loops.
fn ones_in(stretch: Picture, ink: Ink) -> Int {
  bumps = bumps_in(stretch, ink)
  holes = count_patches(1, stretch.height, (_, y) => any x in 0..stretch.width {
    stretch.at(x, y) == :night and stretch.at(x - 2, y) == ink and stretch.at(x + 2, y) == ink
  })

  eye = Picture.parse("wwkkkww\nwwkkkww").recolored(:wool, ink)
  if (bumps, holes) == (2, 2) and shows(stretch, eye) { return 1 }
  expect holes == 0 and bumps != 1
  bumps
}
