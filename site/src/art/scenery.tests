import ../rules/sights { Thing, is_around }
import ./terrain { pass_height, pass_width }

fn is_at(frame: Picture, sprite: Picture, left: Int, top: Int) -> Bool {
  every y in 0..sprite.height {
    every x in 0..sprite.width {
      sprite.at(x, y) is none or sprite.at(x, y) == frame.at(left + x, top + y)
    }
  }
}

fn shows(frame: Picture, sprite: Picture) -> Bool {
  any y in 0..frame.height {
    any x in 0..frame.width { is_at(frame, sprite, x, y) }
  }
}

test "the things that a runner is said to have seen are just those that are drawn on his pass" {
  set_time_limit(120s)
  home = each(Home.all)
  scenery = Scenery()
  views = [(0, 20_000), (400, 20_000), (800, 20_000), (1200, 20_000), (0, 55_000)].map(
    ((camera, clock)) => {
      var frame = Picture(pass_width, pass_height)
      sky.draw_passers_by(edit frame, clock, 16)
      scenery.draw_land(edit frame, camera, clock)
      draw_roadside(edit frame, home, camera, clock)
      frame
    }
  )

  drawn = Thing.all.filter(thing => {
    sprite = familiar_sprite(thing)
    [sprite.outlined(), sprite.outlined().mirrored(), sprite.enlarged(2)].any(
      form => views.any(frame => shows(frame, form))
    )
  })

  expect drawn == Thing.all.filter(thing => is_around(home, thing))
}
