// Turning a figure into a cloud. Its pieces are laid into a small grid of vapor, which is enlarged
// smoothly, so that its corners round off and its edges can billow.
import ../rules/flock { figure_height, figure_width }
import ../rules/guesses { Figure, Piece }
import ../rules/sights { Shape }
import ./familiar_sprites { familiar_sprite }
import ./ink { Ink, dither }
import ./picture { Picture }
import ./real_sprites { real_sprite }

// Each is from 0 to 1. A crease is an eye or a fold, and a glow marks a piece that was stuck on.
data Wisp { density: F64 = 0.0, crease: F64 = 0.0, glow: F64 = 0.0 }

fn Wisp.toward(self, other: Wisp, share: F64) -> Wisp {
  Wisp {
    density: @density + (other.density - @density) * share,
    crease: @crease + (other.crease - @crease) * share,
    glow: @glow + (other.glow - @glow) * share,
  }
}

pub type Vapor { wisps: List<Wisp> = List.filled(figure_width * figure_height, Wisp {}) }

// A cloud that isn't anything yet.
pub const puff = plain_vapor(Picture.parse("""
  ......www.......
  .....wwwww.ww...
  ..ww.wwwwwwwww..
  .wwwwwwwwwwwww..
  .wwwwwwwwwwwwww.
  wwwwwwwwwwwwwwww
  .wwwwwwwwwwwwww.
  """))

fn plain_vapor(drawing: Picture) -> Vapor {
  var vapor = Vapor {}
  vapor.add(drawing, 2, 4, glow: 0.0)
  vapor
}

pub fn sprite_of(shape: Shape) -> Picture {
  match shape {
    :familiar(thing) => familiar_sprite(thing)
    :real(subject) => real_sprite(subject)
  }
}

fn turned_sprite(piece: Piece) -> Picture {
  sprite = sprite_of(piece.shape)
  match piece.turn {
    :upright => sprite
    :mirrored => sprite.mirrored()
    :upended => sprite.upended()
  }
}

pub fn Vapor.new(figure: Figure) -> Vapor {
  var vapor = Vapor {}
  for index, piece in figure.pieces {
    sprite = turned_sprite(piece)
    if piece.shape is :real(_) {
      vapor.add(sprite, (figure_width - sprite.width) / 2, figure_height - sprite.height, glow: 0.0)
    } else {
      is_stuck_on = index > 0 and piece.shape != figure.pieces[0].shape
      vapor.add(sprite, piece.x, piece.y, glow: if is_stuck_on { 1.0 } else { 0.0 })
    }
  }

  vapor
}

fn Vapor.add(edit self, sprite: Picture, left: Int, top: Int, glow: F64) {
  for y in 0..figure_height {
    for x in 0..figure_width {
      ink = sprite.at(x - left, y - top) else continue
      crease = if ink == :night { 1.0 } else { 0.0 }
      @wisps[y * figure_width + x] = Wisp { density: 1.0, crease, glow }
    }
  }
}

pub fn Vapor.toward(self, other: Vapor, share: F64) -> Vapor {
  Vapor { wisps: List.filled_by(@wisps.size, i => @wisps[i].toward(other.wisps[i], share)) }
}

fn Vapor.at(self, x: Int, y: Int) -> Wisp {
  if 0 <= x < figure_width and 0 <= y < figure_height {
    @wisps[y * figure_width + x]
  } else {
    Wisp {}
  }
}

// Blends the four wisps that are nearest to the middle of an enlarged pixel.
fn Vapor.sample(self, x: Int, y: Int, zoom: Int) -> Wisp {
  (column, across) = locate(x, zoom)
  (row, down) = locate(y, zoom)
  above = @at(column, row).toward(@at(column + 1, row), across)
  below = @at(column, row + 1).toward(@at(column + 1, row + 1), across)
  above.toward(below, down)
}

// Returns the wisp before an enlarged pixel, and how far that pixel lies toward the next one.
fn locate(pixel: Int, zoom: Int) -> (Int, F64) {
  halves = 2 * pixel + 1 + zoom
  (halves / (2 * zoom) - 1, F64(halves % (2 * zoom)) / F64(2 * zoom))
}

// Returns the cloud with an outline, which adds a pixel on every side. It billows as `beat` goes
// up.
pub fn Vapor.condense(self, zoom: Int, beat: Int) -> Picture {
  var body = Picture(figure_width * zoom + 2, figure_height * zoom + 2)
  for y in 0..figure_height * zoom {
    for x in 0..figure_width * zoom {
      wisp = @sample(x, y, zoom)
      billow = (F64(x + beat) * 0.7).sin() * (F64(y) * 0.6 + F64(beat) * 0.3).sin()
      if wisp.density > 0.3 + 0.2 * billow { body.dot(x + 1, y + 1, ink_for(wisp, x, y)) }
    }
  }

  shaded(body, zoom)
}

fn ink_for(wisp: Wisp, x: Int, y: Int) -> Ink {
  if wisp.crease > 0.5 { return :slate }
  if wisp.glow > wisp.density / 2.0 and dither(x, y, 8) { :maize } else { :wool }
}

fn shaded(body: Picture, zoom: Int) -> Picture {
  var cloud = body
  for y in 0..body.height {
    for x in 0..body.width {
      if body.at(x, y) is none {
        if touches(body, x, y) { cloud.dot(x, y, :slate) }
      } else if body.at(x, y) == :wool
          and body.at(x, y + zoom - 1 + zoom / 2) is none
          and dither(x, y, 8) {
        cloud.dot(x, y, :sky)
      }
    }
  }

  cloud
}

fn touches(body: Picture, x: Int, y: Int) -> Bool {
  body.at(x, y - 1) is not none or body.at(x - 1, y) is not none
}
