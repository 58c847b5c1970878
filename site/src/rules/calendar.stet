// The light and the weather. A day lasts a minute, and each dawn brings the next season.

pub const day_ms = 60_000

pub table Season | title: Str {
  sowing         | "at sowing time"
  rains          | "in the rains"
  harvest        | "at harvest"
  frosts         | "in the frosts"
}

pub table Light | title: Str {
  night         | "Night"
  dawn          | "Dawn"
  day           | "Day"
  overcast      | "Day"
  dusk          | "Dusk"
}

// The light is `sixteenths` of the way from one kind to another.
pub data Lighting { from: Light, to: Light, sixteenths: Int }

pub fn Lighting.nearest(self) -> Light {
  if @sixteenths < 8 { @from } else { @to }
}

pub fn season_at(clock_ms: Size) -> Season { Season.all[clock_ms / day_ms % Season.all.size] }

pub fn lighting_at(clock_ms: Size) -> Lighting {
  time = clock_ms % day_ms
  daylight = if season_at(clock_ms) == :rains { Light.overcast } else { Light.day }
  (from, to, start) = match time {
    0..=10_999 => (Light.night, Light.dawn, 0)
    11_000..=41_999 => (Light.dawn, daylight, 11_000)
    42_000..=49_999 => (daylight, Light.dusk, 42_000)
    else => (Light.dusk, Light.night, 50_000)
  }

  Lighting { from, to, sixteenths: min((time - start) / 150, 16) }
}

expect [0, 1, 2, 3, 4].map(day => season_at(day * day_ms))
  == [:sowing, :rains, :harvest, :frosts, :sowing]

expect [5, 30, 46, 55, 65, 90].map(second => lighting_at(second * 1000).nearest())
  == [:dawn, :day, :dusk, :night, :dawn, :overcast]

test "the light never jumps" {
  for step in 0..4800 {
    earlier = lighting_at(step * 50)
    later = lighting_at(step * 50 + 50)
    expect earlier.to == later.to
      or (earlier.to, earlier.sixteenths, later.sixteenths) == (later.from, 16, 0)
  }
}
