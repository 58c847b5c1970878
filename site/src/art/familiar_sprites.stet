// The things that he knows. One drawing of each serves both the landscape and the clouds.
import ../rules/sights { Thing }
import ./picture { Picture }

pub table familiar_sprite(thing: Thing) -> Picture {
  :sun     => sun
  :moon    => moon
  :condor  => condor
  :terrace => terrace
  :hut     => hut
  :farmer  => farmer
  :llama   => llama
  :fox     => fox
  :potato  => potato
  :leaf    => leaf
  :tuft    => tuft
  :feather => feather
  :flame   => flame
  :pot     => pot
  :bowl    => bowl
  :sandal  => sandal
  :cloak   => cloak
  :staff   => staff
  :rope    => rope
  :cavy    => cavy
  :yarn    => yarn
  :spindle => spindle
  :comb    => comb
  :cloth   => cloth
  :duck    => duck
  :frog    => frog
  :egg     => egg
  :reed    => reed
  :nest    => nest
}

const sun = Picture.parse("""
  ....y....
  .y.yyy.y.
  ..yyyyy..
  .yyeyeyy.
  yyyyyyyyy
  .yyyeyyy.
  ..yyyyy..
  .y.yyy.y.
  ....y....
  """)

const moon = Picture.parse("""
  ..yyy
  .yyy.
  yyy..
  yy...
  yyy..
  .yyyy
  ..yy.
  """)

const condor = Picture.parse("""
  s.s......rr.....s.s
  sssss....rky..sssss
  .sssssss.ww.ssssss.
  s.sssssssssssssss.s
  ...sssssssssssss...
  .......sssss.......
  ........sss........
  .......sssss.......
  """)

const terrace = Picture.parse("""
  ........g...g.......
  .......ggg.ggg......
  ........g...g.......
  ......ggggggggg.....
  ...g..eeeeeeeee..g..
  ..ggg.ekkkkkkke.ggg.
  ...ggggggggggggggg..
  ...eeeeeeeeeeeeeee..
  ...ekkkkkkkkkkkkke..
  gggggggggggggggggggg
  eeeeeeeeeeeeeeeeeeee
  kkkkkkkkkkkkkkkkkkkk
  gggggggggggggggggggg
  """)

const hut = Picture.parse("""
  ......y......
  .....yyy.....
  ....yyyyy....
  ..yyyyyyyyy..
  .yyyyyyyyyyy.
  yyyyyyyyyyyyy
  ..eeeeeeeee..
  ..eeeekeeee..
  ..eeekkkeee..
  ..eeekkkeee..
  ..eeekkkeee..
  """)

const farmer = Picture.parse("""
  ..rrr..
  .rrrrr.
  .ekeke.
  .eeeee.
  ..eee..
  .rrrrr.
  rrrrrrr
  r.yyy.r
  e.rrr.e
  .rrrrr.
  .ee.ee.
  .ee.ee.
  .ee.ee.
  """)

const llama = Picture.parse("""
  ........w.w..
  ........wwww.
  ........wwkww
  ........wwwww
  ........www..
  ........www..
  wwwwwwwwwww..
  wwwwwwwwwww..
  .wwwwwwwwww..
  .wwwwwwwww...
  .ww.....ww...
  .ww.....ww...
  .ee.....ee...
  """)

const fox = Picture.parse("""
  ............r..r..
  ............rrrr..
  ............rrkrr.
  ....rrrrrrrrrrrrre
  ..rrrrrrrrrrrww...
  rrrr.rrrrrrrrw....
  wrr..rrrrrrrr.....
  ww...rr....rr.....
  .....ee....ee.....
  """)

const potato = Picture.parse("""
  ...yyyyy...
  .yyyyyykyy.
  yyykyyyyyyy
  yyyyyyyyyye
  yyyyyykyyye
  eykyyyyyyee
  .eeyyyyeee.
  ...eeeee...
  """)

const leaf = Picture.parse("""
  gg...
  gggg.
  .gggg
  .gggg
  ...gg
  """)

const tuft = Picture.parse("""
  ....y....
  .y..y..y.
  .yy.y.yy.
  y.y.y.y.y
  yyyyyyyyy
  ..yyyyy..
  ...yey...
  """)

const feather = Picture.parse("""
  .wwww...
  wwwwwwww
  ..wwww..
  """)

const flame = Picture.parse("""
  ...r...
  ...rr..
  ..rrr..
  r.rrr.r
  rrryrrr
  rryyyrr
  ryywyyr
  ryywyyr
  .ryyyr.
  """)

const pot = Picture.parse("""
  ..rrrrrrr..
  ...ekkke...
  r.rrrrrrr.r
  rrrrrrrrrrr
  .rykyyykyr.
  .rrrrrrrrr.
  ..rrrrrrr..
  ...eeeee...
  """)

const bowl = Picture.parse("""
  rrrrrrrrrrrrr
  ryrkrykyrkryr
  .rrrrrrrrrrr.
  ..rrrrrrrrr..
  ....eeeee....
  """)

const sandal = Picture.parse("""
  y...........yy....
  yy.........y..y..e
  eeeeeeeeeeeeeeeeee
  eekeekeekeekeekeee
  .eeeeeeeeeeeeeeee.
  """)

const cloak = Picture.parse("""
  rrrrrrrrr
  rrrrrrrrr
  ykykykyky
  rrrrrrrrr
  rrrrrrrrr
  wwwwwwwww
  rrrrrrrrr
  r.r.r.r.r
  """)

const staff = Picture.parse("""
  e
  e
  e
  e
  e
  e
  e
  e
  e
  e
  e
  e
  e
  """)

const rope = Picture.parse("""
  .yyyy..
  yy..yy.
  y..yyy.
  y......
  yy.....
  .yy....
  ..yy...
  ...yyyy
  ....yyy
  """)

const cavy = Picture.parse("""
  ........ee...
  ...wwwyyeey..
  .wwwwwyyyyyy.
  wwwwwwyyyykyy
  wwwwwwyyyyyyy
  wwwwwwyyyyww.
  .wwwwwyyyyy..
  ..ee....ee...
  """)

const yarn = Picture.parse("""
  ..rrrr..
  .rrkrrr.
  rrkrrkrr
  rkrrkrrr
  rrrkrrkr
  rrkrrkrr
  .rrrrrr.
  ..rrrr..
  """)

const spindle = Picture.parse("""
  ..e..
  ..e..
  ..e..
  .www.
  wwwww
  wkkww
  wwwww
  wwkkw
  .www.
  ..e..
  rrrrr
  ..e..
  ..e..
  ..e..
  """)

const comb = Picture.parse("""
  yyyyyyy
  yyyyyyy
  y.y.y.y
  y.y.y.y
  y.y.y.y
  """)

const cloth = Picture.parse("""
  r.r.r.r.r.r.r.r.r.r.
  rrrrrrrrrrrrrrrrrrrr
  rrkrrrrkrrrrkrrrrkrr
  rkykrrkykrrkykrrkykr
  kyyykkyyykkyyykkyyyk
  yyyyyyyyyyyyyyyyyyyy
  rrrrrrrrrrrrrrrrrrrr
  """)

const duck = Picture.parse("""
  ........ggg...
  .......gggkg..
  .......wwwwwbb
  ........www...
  w.......ww....
  wwwwwwwwwww...
  wwkwwwkwwwww..
  .wwkkkwwwwww..
  ..wwwwwwwww...
  .....y..y.....
  """)

const frog = Picture.parse("""
  ......gg.gg.
  .....gkgggkg
  .....ggggggg
  ..gggggggkkg
  .gggggggyyy.
  ggggkggyyy..
  gggggkgyyg..
  .ggggg...g..
  gggggggg.ggg
  """)

const egg = Picture.parse("""
  ..ww..
  .wwww.
  .wwkw.
  wwwwww
  wkwwww
  wwwwww
  wwwkww
  .wwww.
  """)

const reed = Picture.parse("""
  ..e..
  .eee.
  .eee.
  .eee.
  ..g..
  ..g.g
  g.g.g
  g.ggg
  ggg..
  .gg..
  ..g..
  ..g..
  ..g..
  """)

const nest = Picture.parse("""
  y.y.......y.y
  yyyyyyyyyyyyy
  .ykkyykkyykyy
  yyyykkyykkyy.
  ...yyyyyyy...
  """)
