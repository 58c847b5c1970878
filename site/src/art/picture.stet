// A grid of pixels, some of which may be clear. Drawing past an edge is allowed, and does nothing.
import ./ink { Ink, Wash, dither, for_letter, unwashed }

pub type Picture { pub readonly width: Int, pub readonly height: Int, pixels: List<Ink?> }

pub fn Picture.new(width: Int, height: Int) -> Picture {
  clear: Ink? = none
  Picture { width, height, pixels: List.filled(width * height, clear) }
}

// Reads a drawing that has an ink's letter, or a dot, for each pixel.
pub fn Picture.parse(drawing: Str) -> Picture {
  rows = drawing.lines()
  var picture = Picture(rows[0].size, rows.size)
  for y, row in rows {
    if row.size != picture.width { panic("a drawing's rows differ in length") }
    for x in 0..row.size {
      if for_letter(row[x]) is some(ink) { picture.dot(x, y, ink) }
    }
  }

  picture
}

fn Picture.holds(self, x: Int, y: Int) -> Bool { 0 <= x < @width and 0 <= y < @height }

pub fn Picture.at(self, x: Int, y: Int) -> Ink? {
  if @holds(x, y) { @pixels[y * @width + x] } else { none }
}

pub fn Picture.dot(edit self, x: Int, y: Int, ink: Ink) {
  if @holds(x, y) { @pixels[y * @width + x] = ink }
}

pub fn Picture.box(edit self, left: Int, top: Int, width: Int, height: Int, ink: Ink) {
  for y in top..top + height {
    for x in left..left + width { @dot(x, y, ink) }
  }
}

pub fn Picture.disc(edit self, center_x: Int, center_y: Int, radius: Int, ink: Ink) {
  for y in -radius..=radius {
    for x in -radius..=radius {
      if x * x + y * y < radius * radius + radius { @dot(center_x + x, center_y + y, ink) }
    }
  }
}

pub fn Picture.line(edit self, from: (Int, Int), to: (Int, Int), ink: Ink, width: Int = 1) {
  (across, down) = (to.0 - from.0, to.1 - from.1)
  steps = max(max(across.abs(), down.abs()), 1)
  for step in 0..=steps {
    x = from.0 + (2 * across * step + steps).floor_div(2 * steps)
    y = from.1 + (2 * down * step + steps).floor_div(2 * steps)
    @box(x, y, width, width, ink)
  }
}

pub fn Picture.paste(edit self, other: Picture, left: Int, top: Int, wash: Wash) {
  for y in max(top, 0)..min(top + other.height, @height) {
    for x in max(left, 0)..min(left + other.width, @width) {
      if other.pixels[(y - top) * other.width + x - left] is some(ink) {
        @pixels[y * @width + x] = wash.at(ink, x, y)
      }
    }
  }
}

pub fn Picture.paste_centered(edit self, other: Picture, x: Int, y: Int) {
  @paste(other, x - other.width / 2, y - other.height / 2, unwashed)
}

fn painted(width: Int, height: Int, ink_at: fn(Int, Int) -> Ink?) -> Picture {
  Picture {
    width,
    height,
    pixels: List.filled_by(width * height, i => ink_at(i % width, i / width)),
  }
}

pub fn Picture.mirrored(self) -> Picture {
  painted(@width, @height, (x, y) => @at(@width - 1 - x, y))
}

pub fn Picture.upended(self) -> Picture {
  painted(@width, @height, (x, y) => @at(x, @height - 1 - y))
}

pub fn Picture.enlarged(self, zoom: Int) -> Picture {
  painted(@width * zoom, @height * zoom, (x, y) => @at(x / zoom, y / zoom))
}

pub fn Picture.recolored(self, from: Ink, to: Ink) -> Picture {
  painted(@width, @height, (x, y) => if @at(x, y) == from { to } else { @at(x, y) })
}

// Keeps only `sixteenths` of the pixels, which is how things fade.
pub fn Picture.thinned(self, sixteenths: Int) -> Picture {
  painted(@width, @height, (x, y) => if dither(x, y, sixteenths) { @at(x, y) } else { none })
}

// Returns the picture with a dark line round it, which adds a pixel on every side.
pub fn Picture.outlined(self) -> Picture {
  painted(@width + 2, @height + 2, (x, y) => @at(x - 1, y - 1) else @outline_at(x - 1, y - 1))
}

fn Picture.outline_at(self, x: Int, y: Int) -> Ink? {
  neighbor = @at(x - 1, y) else @at(x + 1, y) else @at(x, y - 1) else @at(x, y + 1)
  neighbor.map(_ => Ink.night)
}

// Writes four bytes for each pixel that isn't clear, as a canvas wants them.
pub fn Picture.write_rgba(self, edit bytes: [u8]) {
  for i, pixel in @pixels {
    ink = pixel else continue
    bytes[4 * i] = ink.red
    bytes[4 * i + 1] = ink.green
    bytes[4 * i + 2] = ink.blue
    bytes[4 * i + 3] = 255
  }
}
