// The sky when nobody is imagining anything in it, and the weather that falls from it.
import math { pi }
import ../rules/calendar { day_ms, lighting_at, season_at }
import ./familiar_sprites { familiar_sprite }
import ./ink { Ink, dither, speckle, unwashed }
import ./lighting { light_on }
import ./picture { Picture }
import ./terrain { pass_height, pass_width }

const sunset_ms = 51_000

// Paints eight bands that melt into each other, one in each ink, for the hour's wash to color.
pub fn paint_bands() -> Picture {
  var bands = Picture(pass_width, 215)
  for y in 0..bands.height {
    for x in 0..bands.width {
      band = y / 28 + if dither(x, y, y % 28 * 16 / 28) { 1 } else { 0 }
      bands.dot(x, y, Ink.all[min(band, 7)])
    }
  }

  bands
}

pub fn draw_sun_and_stars(edit frame: Picture, clock_ms: Size) {
  time = clock_ms % day_ms
  stars = max(time - 46_000, 5000 - time).clamp(0, 5000) / 40
  for star in 0..stars {
    is_bright = speckle(star, clock_ms / 700, 5) == 0
    frame.dot(
      speckle(star, 1, pass_width),
      speckle(star, 2, 150),
      if is_bright { :maize } else { :sky },
    )
  }

  if lighting_at(clock_ms).nearest() == :overcast { return }
  if time < sunset_ms {
    draw_on_arc(edit frame, familiar_sprite(:sun), F64(time) / F64(sunset_ms))
  } else {
    draw_on_arc(edit frame, familiar_sprite(:moon), F64(time - sunset_ms) / F64(day_ms - sunset_ms))
  }
}

fn draw_on_arc(edit frame: Picture, sprite: Picture, share: F64) {
  x = 230.0 + 170.0 * (share * pi).cos()
  y = 175.0 - 160.0 * (share * pi).sin().abs().sqrt()
  frame.paste(
    sprite.enlarged(2),
    x.to_int_clamped(0, pass_width),
    y.to_int_clamped(0, pass_height),
    unwashed,
  )
}

// The ordinary clouds and the condor are raised by `lift` pixels, which takes them out of sight.
pub fn draw_passers_by(edit frame: Picture, clock_ms: Size, lift: Int) {
  wash = light_on(:weather, clock_ms)
  for index in 0..5 {
    x = (index * 137 + clock_ms / (210 + 40 * index)) % (pass_width + 110) - 110
    frame.paste(cumulus(index), x, 6 + index * 37 % 80 - lift, wash)
  }

  if lighting_at(clock_ms).nearest() != :night {
    glide = clock_ms % day_ms / 70
    frame.paste(
      familiar_sprite(:condor),
      glide - 120,
      40 + (glide - 350).pow(2) / 2500 - lift,
      wash,
    )
  }
}

fn cumulus(index: Int) -> Picture {
  var cloud = Picture(110, 24)
  lumps = 5 + index % 3 * 2
  for layer, ink in [Ink.sky, Ink.wool] {
    for lump in 0..lumps {
      radius = 4 + 2 * min(lump, lumps - 1 - lump) + speckle(lump, index, 4)
      cloud.disc(12 + lump * 10 - layer, 25 - radius / 2 - 2 * layer, radius - layer, ink)
    }
  }

  cloud
}

pub fn draw_weather(edit frame: Picture, camera: Int, clock_ms: Size) {
  time = clock_ms % day_ms
  match season_at(clock_ms) {
    :rains => for drop in 0..min(time - 11_000, 44_000 - time).clamp(0, 4000) / 25 {
      fallen = speckle(drop, 3, pass_height) + clock_ms / 5
      x = (speckle(drop, 4, pass_width) - fallen / 3 - camera).floor_mod(pass_width)
      frame.line((x, fallen % pass_height), (x - 1, fallen % pass_height + 4), :sky)
    }
    :frosts => for glint in 0..14 {
      moment = (clock_ms + glint * 131) / 600
      (x, y) = (
        (speckle(glint, moment, pass_width) - camera).floor_mod(pass_width),
        215 + speckle(moment, glint, 55),
      )
      frame.line((x - 1, y), (x + 1, y), :wool)
      frame.line((x, y - 1), (x, y + 1), :wool)
    }
    else => {}
  }
}
