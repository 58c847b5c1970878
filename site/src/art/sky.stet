// The sky when nobody is imagining anything in it, and the weather that falls from it.
import math { pi }
import ../rules/calendar { day_ms, lighting_at, season_at }
import ../rules/sights { Thing }
import ./familiar_sprites { familiar_sprite }
import ./ink { Ink, dither, speckle, unwashed }
import ./lighting { light_on }
import ./picture { Picture }
import ./terrain { pass_height, pass_width }

const sunset_ms = 51_000

// Paints eight bands that melt into each other, one in each ink, for the hour's wash to color.
pub fn paint_bands() -> Picture {
  var bands = Picture(pass_width, 215)
  for y in 0..bands.height {
    for x in 0..bands.width {
      band = y / 28 + if dither(x, y, y % 28 * 16 / 28) { 1 } else { 0 }
      bands.dot(x, y, Ink.all[min(band, 7)])
    }
  }

  bands
}

pub fn draw_stars(edit frame: Picture, clock_ms: Size) {
  time = clock_ms % day_ms
  stars = max(time - 46_000, 5000 - time).clamp(0, 5000) / 40
  for star in 0..stars {
    is_bright = speckle(star, clock_ms / 700, 5) == 0
    frame.dot(
      speckle(star, 1, pass_width),
      speckle(star, 2, 150),
      if is_bright { :maize } else { :sky },
    )
  }
}

// Draws all that could be mistaken for part of a count. It fades out as `sixteenths` falls to 0.
pub fn draw_passers_by(edit frame: Picture, clock_ms: Size, sixteenths: Int) {
  if sixteenths == 0 { return }
  time = clock_ms % day_ms
  light = lighting_at(clock_ms).nearest()
  if light != :overcast { draw_sun_or_moon(edit frame, time, sixteenths) }

  wash = light_on(:weather, clock_ms)
  for index in 0..5 {
    x = (index * 137 + clock_ms / (210 + 40 * index)) % (pass_width + 110) - 110
    frame.paste(cumulus(index).thinned(sixteenths), x, 6 + index * 37 % 80, wash)
  }

  if light != :night {
    glide = time / 70
    condor = familiar_sprite(:condor).outlined().thinned(sixteenths)
    frame.paste(condor, glide - 120, 40 + (glide - 350).pow(2) / 2500, unwashed)
  }
}

fn draw_sun_or_moon(edit frame: Picture, time: Int, sixteenths: Int) {
  (thing, share) = if time < sunset_ms {
    (Thing.sun, F64(time) / F64(sunset_ms))
  } else {
    (Thing.moon, F64(time - sunset_ms) / F64(day_ms - sunset_ms))
  }

  x = (230.0 + 170.0 * (share * pi).cos()).to_int_clamped(0, pass_width)
  y = (175.0 - 160.0 * (share * pi).sin()).to_int_clamped(0, pass_height)
  frame.paste(familiar_sprite(thing).enlarged(2).thinned(sixteenths), x, y, unwashed)
}

fn cumulus(index: Int) -> Picture {
  var cloud = Picture(110, 28)
  lumps = 5 + index % 3 * 2
  for layer, ink in [Ink.sky, Ink.wool] {
    for lump in 0..lumps {
      radius = 6 + 2 * min(lump, lumps - 1 - lump) + speckle(lump, index, 4)
      cloud.disc(12 + lump * 10 - layer, 29 - radius / 2 - 2 * layer, radius - layer, ink)
    }
  }

  cloud
}

pub fn draw_weather(edit frame: Picture, camera: Int, clock_ms: Size) {
  time = clock_ms % day_ms
  match season_at(clock_ms) {
    :rains => for drop in 0..min(time - 11_000, 44_000 - time).clamp(0, 4000) / 25 {
      fallen = speckle(drop, 3, pass_height) + clock_ms / 5
      x = (speckle(drop, 4, pass_width) - fallen / 3 - camera).floor_mod(pass_width)
      frame.line((x, fallen % pass_height), (x - 1, fallen % pass_height + 4), :sky)
    }
    :frosts => for glint in 0..14 {
      moment = (clock_ms + glint * 131) / 600
      (x, y) = (
        (speckle(glint, moment, pass_width) - camera).floor_mod(pass_width),
        215 + speckle(moment, glint, 55),
      )
      frame.line((x - 1, y), (x + 1, y), :wool)
      frame.line((x, y - 1), (x, y + 1), :wool)
    }
    else => {}
  }
}
