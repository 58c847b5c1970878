// How the hour and the season recolor each layer of the picture. Everything is painted once, for a
// green noon, and a wash gives the new colors for these inks: k s b w y r e g.
import ../rules/calendar { Light, Season, day_ms, lighting_at, season_at }
import ./ink { Wash }

pub type Layer = sky | peaks | land | people | weather

table letters_for(layer: Layer, light: Light) -> Str {
  :sky     | :night    => "kkkkksss"
  :sky     | :dawn     => "ssssrryw"
  :sky     | :day      => "sbbbbbbw"
  :sky     | :overcast => "kssssbbb"
  :sky     | :dusk     => "kksserry"
  :peaks   | :night    => "kksbbkkk"
  :peaks   | :dawn     => "ksbwyreg"
  :peaks   | :dusk     => "kksyyreg"
  :peaks   | :overcast => "ksswyreg"
  :land    | :night    => "kksbsees"
  :land    | :dawn     => "ksrwyreg"
  :land    | :dusk     => "kksyrree"
  :people  | :night    => "ksbbyreg"
  :weather | :night    => "kkksssss"
  :weather | :dawn     => "krywyreg"
  :weather | :dusk     => "keryyreg"
  :weather | :overcast => "kksbbreg"
  _        | _         => "ksbwyreg"
}

pub fn light_on(layer: Layer, clock_ms: Size) -> Wash {
  lighting = lighting_at(clock_ms)
  Wash(letters_for(layer, lighting.from))
    .toward(Wash(letters_for(layer, lighting.to)), lighting.sixteenths)
}

table growth_in(season: Season) -> Str {
  :sowing  => "ksbwyreg"
  :rains   => "ksbwyreg"
  :harvest => "ksbwyrey"
  :frosts  => "ksbwbrew"
}

// The grass turns in the first moments of each day.
pub fn light_on_grass(clock_ms: Size) -> Wash {
  yesterday = Wash(growth_in(season_at(clock_ms + 3 * day_ms)))
  today = Wash(growth_in(season_at(clock_ms)))
  yesterday.toward(today, clock_ms % day_ms / 150).then(light_on(:land, clock_ms))
}
