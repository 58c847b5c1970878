import ../rules/flock { figure_height, figure_width }
import ../rules/guesses { Figure }
import ./familiar_sprites { familiar_sprite }
import ./ink { unwashed }
import ./picture { Picture }
import ./real_sprites { real_sprite }

// Counts the separate patches of marked pixels, as an eye would. Corners count as touching.
pub fn count_patches(width: Int, height: Int, is_marked: fn(Int, Int) -> Bool) -> Int {
  var unvisited = List.filled_by(width * height, i => is_marked(i % width, i / width))
  var patches = 0
  for start in 0..width * height {
    if not unvisited[start] { continue }
    patches += 1
    var pending: List<(Int, Int)> = [(start % width, start / width)]
    while pending.pop() is some((x, y)) {
      if not (0 <= x < width and 0 <= y < height and unvisited[y * width + x]) { continue }
      unvisited[y * width + x] = false
      for neighbor in 0..9 { pending.push((x + neighbor % 3 - 1, y + neighbor / 3 - 1)) }
    }
  }

  patches
}

pub fn is_at(frame: Picture, sprite: Picture, left: Int, top: Int) -> Bool {
  every y in 0..sprite.height {
    every x in 0..sprite.width {
      sprite.at(x, y) is none or sprite.at(x, y) == frame.at(left + x, top + y)
    }
  }
}

pub fn shows(frame: Picture, sprite: Picture) -> Bool {
  // Trying one pixel first rules out most places quickly.
  (across, down) = (sprite.width / 2, sprite.height / 2)
  middle = sprite.at(across, down)
  any y in 0..frame.height {
    any x in 0..frame.width {
      (middle is none or frame.at(x + across, y + down) == middle) and is_at(frame, sprite, x, y)
    }
  }
}

pub fn cropped(picture: Picture, left: Int, top: Int, width: Int, height: Int) -> Picture {
  var part = Picture(width, height)
  part.paste(picture, -left, -top, unwashed)
  part
}

// A plain model of a cloud: the drawings from his road and his wall, pasted together. It calls
// nothing in cloud.stet, so that a slip there can't change it too.
pub fn collage(figure: Figure) -> Picture {
  var sheet = Picture(figure_width, figure_height)
  for piece in figure.pieces {
    match piece.shape {
      :familiar(thing) => {
        var sprite = familiar_sprite(thing)
        if piece.turn == :mirrored { sprite = sprite.mirrored() }
        if piece.turn == :upended { sprite = sprite.upended() }
        sheet.paste(sprite, piece.x, piece.y, unwashed)
      }
      :real(subject) => {
        sprite = real_sprite(subject)
        sheet.paste(
          sprite,
          (sheet.width - sprite.width) / 2,
          sheet.height - sprite.height,
          unwashed,
        )
      }
    }
  }

  sheet
}

// Says whether a cloud is lit where a drawing is colored, and dark where it's black or clear. At an
// even zoom no pixel is in the middle of one of the drawing's, so there the edge may billow out.
pub fn has_shape_of(drawing: Picture, zoom: Int, is_lit: fn(Int, Int) -> Bool) -> Bool {
  every y in 0..drawing.height {
    every x in 0..drawing.width {
      is_bright = is_lit(x * zoom + zoom / 2, y * zoom + zoom / 2)
      match drawing.at(x, y) {
        some(ink) => is_bright == (ink != :night)
        none => not is_bright or (zoom % 2 == 0 and cropped(drawing, x, y, 2, 2) != Picture(2, 2))
      }
    }
  }
}
