// The snow peaks, the terraced hills and the road, each painted once as a long strip.
import ./ink { Ink, dither, speckle }
import ./picture { Picture }

pub const pass_width = 480
pub const pass_height = 270

const road_length = 1680
const summit_x = 840
const bridge_from = 1050
const bridge_to = 1130

// A wavy line between -size and size, which turns about once in each `wavelength`.
pub fn wander(x: Int, wavelength: Int, size: Int) -> Int {
  (knot, along) = (x.floor_div(wavelength), x.floor_mod(wavelength))
  (from, to) =
    (speckle(knot, wavelength, 2 * size + 1), speckle(knot + 1, wavelength, 2 * size + 1))
  (from * (wavelength - along) + to * along + wavelength / 2) / wavelength - size
}

// Each is the x and y of a summit, from the farthest to the nearest.
const summits = [
  (250, 140), (345, 132), (170, 112), (430, 104), (20, 108), (590, 112), (92, 88), (516, 86),
]

pub fn paint_peaks() -> Picture {
  var peaks = Picture(600, 215)
  for summit in summits {
    for x in 0..peaks.width {
      distance = (x - summit.0).abs()
      crags = (wander(x + summit.1, 17, 7) + wander(x, 5, 2)) * min(distance, 20) / 20
      skyline = summit.1 + distance * 3 / 4 + min(distance, 14) / 2 + crags
      for y in skyline..peaks.height { peaks.dot(x, y, peak_ink(summit, x, y, y - skyline)) }
    }
  }

  peaks
}

fn peak_ink(summit: (Int, Int), x: Int, y: Int, depth: Int) -> Ink {
  drop = y - summit.1
  from_ridge = x - summit.0 - wander(y + summit.0, 9, 7) * min(drop, 12) / 12

  // Gullies fan out from the summit, and hold their snow lower down.
  gully = wander(from_ridge * 60 / (drop + 12) + summit.0, 7, 12)
  is_lit = if from_ridge < 0 { gully > -7 } else { gully > 8 }
  if y < 122 + summit.1 / 5 + gully + speckle(x, y, 4) {
    if is_lit { :wool } else if depth == 0 or dither(x, y, 2) { :slate } else { :sky }
  } else {
    haze = max(y - 165, 0) / 5
    if dither(x, y, if is_lit { max(4, haze) } else { haze }) { :sky } else { :slate }
  }
}

pub fn hill_top(x: Int) -> Int {
  swell = 9.0 * (F64(x - 60) / 42.0).cos() + 4.0 * (F64(x) / 97.0).sin()
  196 - swell.to_int_clamped(-20, 20)
}

pub fn paint_hills() -> Picture {
  var hills = Picture(960, pass_height)
  for x in 0..hills.width {
    for y in hill_top(x)..pass_height { hills.dot(x, y, hill_ink(x, y)) }
  }

  hills
}

fn hill_ink(x: Int, y: Int) -> Ink {
  from_tarn = (x - 450 + wander(y, 2, 6)).pow(2) / 90 + (y - 218).pow(2)
  if from_tarn < 20 {
    return if speckle(x / 5, y, 7) == 0 { :wool } else { :sky }
  }

  // The valley is left in shadow, so that whoever is on the road stands out against it.
  if dither(x, y, (y - 212) * 3 / 4) { return :slate }

  // The terraces wrap round each hill, in steps that widen toward its foot.
  depth = y - hill_top(x)
  from_crest = (x + 72) % 264 - 132
  level = y + from_crest * from_crest / 900
  half_width = (level / 7 - 24) * 11 + speckle(level / 7, x / 264, 14)
  if depth > 3 and (from_crest + 12).abs() < half_width { return terrace_ink(x, level) }

  shade = min(from_crest, 140 - from_crest) / 14
  if depth == 0 or dither(x, y, shade) { :slate } else { :moss }
}

fn terrace_ink(x: Int, level: Int) -> Ink {
  match level % 7 {
    4 | 5 => if speckle(x / 2, level, 6) == 0 { :slate } else { :earth }
    6 => :slate
    2 if x % 4 == 0 => if speckle(x, level, 4) == 0 { :wool } else { :slate }
    else => :moss
  }
}

// The height of the road, which is level by each hut and climbs to a summit between them.
pub fn road_top(x: Int) -> Int {
  climb = F64(max(440 - (x - summit_x).abs(), 0)) / 440.0
  rise = (20.0 * climb * climb * (3.0 - 2.0 * climb)).to_int_clamped(0, 20)
  sag = max((x - bridge_from) * (bridge_to - x), 0) / 300
  246 - rise + sag
}

pub fn paint_road() -> Picture {
  var road = Picture(road_length, pass_height)
  for x in 0..road_length {
    top = road_top(x)
    for y in top..pass_height {
      cliff = (y - top) / 3 + wander(y, 4, 2)
      if not (bridge_from + cliff < x < bridge_to - cliff) {
        road.dot(x, y, road_ink(x, y, y - top))
      }
    }

    if bridge_from <= x <= bridge_to {
      paint_bridge(edit road, x)
    } else {
      paint_grass(edit road, x)
    }
  }

  road
}

// From the top down there are paving stones, a wall that holds them up, and a bank in shadow.
fn road_ink(x: Int, y: Int, depth: Int) -> Ink {
  if depth < 3 {
    return if (x + depth) % 11 == 0 or speckle(x, y, 14) == 0 { :earth } else { :maize }
  }

  if depth < 12 + wander(x, 23, 4) { return masonry_ink(x, depth - 3) }
  if dither(x, y, 22 - depth / 2 - (y - 240) / 3) { :moss } else { :night }
}

pub fn masonry_ink(x: Int, y: Int) -> Ink {
  along = x + speckle(y / 5, 0, 9) + wander(x + y / 5 * 31, 13, 2)
  if y % 5 == 0 or along % 9 == 0 { return :night }
  if y % 5 == 1 and along % 9 < 4 and speckle(along / 9, y, 3) == 0 { :maize } else { :earth }
}

fn paint_bridge(edit road: Picture, x: Int) {
  deck = road_top(x)
  road.box(x, deck, 1, 3, if x % 3 == 0 { :earth } else { :maize })
  road.dot(x, deck + 3, :night)
  road.box(x, deck - 10, 1, if x % 5 == 0 { 10 } else { 1 }, :earth)
  road.dot(x, deck - 11, :maize)
  if x == bridge_from or x == bridge_to { road.box(x - 2, deck - 14, 3, 14, :night) }
}

fn paint_grass(edit road: Picture, x: Int) {
  if speckle(x, 1, 22) != 0 or bridge_to <= x < bridge_to + 16 { return }
  root = (x - 7, min(road_top(x) + 19 + speckle(x, 2, 22), pass_height))
  for blade in -2..=2 {
    tip = (root.0 + 3 * blade, root.1 - 9 + blade * blade + speckle(x, blade, 3))
    road.line(root, tip, if blade % 2 == 0 { :moss } else { :maize })
  }
}
