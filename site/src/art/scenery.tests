import ../rules/sights { Thing, is_around }
import ./helpers { shows_thing }
import ./terrain { pass_height, pass_width }

test "the things that a runner is said to have seen are just those that are drawn on his pass" {
  set_time_limit(120s)
  home = each(Home.all)
  scenery = Scenery()
  views = [(0, 20_000), (400, 20_000), (800, 20_000), (1200, 20_000), (0, 55_000)].map(
    ((camera, clock)) => {
      var frame = Picture(pass_width, pass_height)
      sky.draw_passers_by(edit frame, clock, 16)
      scenery.draw_land(edit frame, camera, clock)
      draw_roadside(edit frame, home, camera, clock)
      frame
    }
  )

  drawn = Thing.all.filter(thing => views.any(frame => shows_thing(frame, thing)))
  expect drawn == Thing.all.filter(thing => is_around(home, thing))
}
